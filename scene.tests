import vectors { vec2 }
import ./helpers { at, frame, hidden, usual }

fn scene_of(frame: Frame<Text>) -> Scene<Text> { Scene.of_frame(frame, usual) }

fn best_of(candidates: [Candidate<Text>]) -> Text? { scene_of(frame(candidates)).best()?.id }

test "a score is the priority, less the costs of being off the aim and far away" {
  scene = scene_of(frame([at("door", 650.0, distance: 5.0, priority: 2.0)]))
  expect scene.sightings["door"].score == 2.0 - 0.5 - 0.25
}

test "a score is the same at any resolution, and in any units of distance" {
  zoom = each(0.25, 1.0, 8.0)
  range = each(2.0, 10.0, 4000.0)
  door = at("door", 650.0 * zoom, 300.0 * zoom, distance: range / 2.0, priority: 2.0)
  zoomed = Frame { ..frame([door]), screen: vec2(800.0, 600.0).scale(zoom) }
  expect Scene.of_frame(zoomed, Settings { range }).sightings["door"].score == 2.0 - 0.5 - 0.25
}

test "each weight is the cost of being in the screen's corner, or at the edge of the range" {
  settings = Settings { range: 40.0, aim_weight: 3.0, distance_weight: 7.0 }
  candidates = [at("corner", 0.0, 0.0, distance: 0.0), at("edge", 250.0, 600.0, distance: 40.0)]
  scene = Scene.of_frame(Frame { ..frame(candidates), screen: vec2(500.0, 1200.0) }, settings)
  expect scene.sightings["corner"].score == -3.0
  expect scene.sightings["edge"].score == -7.0
}

test "aim, distance and priority can each decide which is best" {
  expect best_of([at("aside", 600.0), at("ahead", 420.0)]) == "ahead"
  expect best_of([at("far", 400.0, distance: 9.0), at("near", 400.0, distance: 1.0)]) == "near"
  expect best_of([at("crate", 400.0), at("boss", 700.0, priority: 1.0)]) == "boss"
}

test "a tie goes to the earlier candidate" {
  expect best_of([at("right", 500.0), at("left", 300.0)]) == "right"
}

test "the aim can be moved from the middle" {
  aimed = Frame { ..frame([at("middle", 400.0), at("edge", 50.0)]), aim: vec2(100.0, 300.0) }
  expect scene_of(aimed).best()?.id == "edge"
}

test "nothing that's hidden, off the screen or out of range is chosen" {
  expect best_of([]) is none
  expect best_of([hidden(at("a", 400.0)), at("b", 400.0, distance: 10.1)]) is none
  expect best_of([at("a", -1.0), at("b", 800.0), at("c", 1.0, -1.0), at("d", 1.0, 600.0)]) is none
  expect best_of([at("corner", 0.0, 0.0, distance: 10.0)]) == "corner"
}

test "a minimized window shows nothing" {
  expect scene_of(Frame { ..frame([at("a", 0.0, 0.0)]), screen: vec2(0.0, 0.0) }).best() is none
}

test "a frame with a number that isn't finite is refused" {
  bad = each(0.0 / 0.0, F64.infinity(), -F64.infinity())
  expect best_of([at("a", 1.0), at("b", bad)]) fails :bad_position(1)
  expect best_of([at("a", 1.0, bad)]) fails :bad_position(0)
  expect best_of([at("a", 1.0, distance: bad)]) fails :bad_distance(0)
  expect best_of([at("a", 1.0, priority: bad)]) fails :bad_priority(0)
  expect scene_of(Frame { ..frame([]), screen: vec2(800.0, bad) }) fails :bad_screen
  expect scene_of(Frame { ..frame([]), aim: vec2(bad, 0.0) }) fails :bad_aim
}

test "a frame with a negative amount or a repeated id is refused" {
  expect scene_of(frame([], elapsed: -1ms)) fails :negative_elapsed
  expect scene_of(Frame { ..frame([]), screen: vec2(-800.0, 600.0) }) fails :bad_screen
  expect best_of([at("a", 1.0, distance: -1.0)]) fails :bad_distance(0)
  expect best_of([at("a", 1.0), at("b", 2.0), at("a", 3.0)]) fails :duplicate_id(2)
}
