// What a game sees when a frame or its settings are refused.
import targetlock { BadFrame, BadSetting, Candidate, Frame, Marker, Settings, Targeter }
import vectors { vec2 }
import ../helpers { at, frame, hidden, looking_at, suggested, usual }

const door = at("door", 400.0)
const crate = at("crate", 700.0)

test "a refused frame changes nothing" {
  var targeter = looking_at([door])
  expect targeter.update(frame([crate, crate])) fails :duplicate_id(1)
  expect targeter.target() == suggested("door")
}

test "a refusal names the candidate that's at fault" {
  far = F64.infinity()
  (culprit, problem) = each(
    (at("z", far), BadFrame.bad_position(2)),
    (at("z", 500.0, distance: -1.0), BadFrame.bad_distance(2)),
    (at("z", 500.0, priority: 0.0 / 0.0), BadFrame.bad_priority(2)),
    (hidden(at("z", far, distance: -1.0)), BadFrame.bad_distance(2)),
    (hidden(at("z", far, priority: 0.0 / 0.0)), BadFrame.bad_priority(2)),
  )

  var targeter = looking_at([door])
  expect targeter.update(frame([crate, at("guard", 600.0), culprit])) fails refusal
    and refusal == problem
  expect targeter.press() == "door"
  expect targeter.display()
    == Marker { target: suggested("door"), position: door.position, opacity: 1.0 }
}

expect Targeter<Int>.new(Settings { range: 0.0 }) fails BadSetting { name: "range", .. }

test "a bad own range is named by its candidate's place in the list" {
  (a, b, c) = (at("a", 400.0), at("b", 500.0), at("c", 700.0))
  var targeter = Targeter<Text>.new(usual)
  expect targeter.update(frame([Candidate { ..a, range: 0.0 }, b, c])) fails :bad_range(0)
  expect targeter.update(frame([a, Candidate { ..b, range: 0.0 }, c])) fails problem
    and problem == :bad_range(1)
    and "{problem}" == "candidate 1 has a range that isn't finite and over 0"
}

test "a bad setting prints as its name and what it must be" {
  expect Targeter<Int>.new(Settings { range: 0.0 }) fails problem
    and "{problem}" == "the setting range must be finite and over 0"
}

test "the first faulty candidate is named, for its position, then distance, then priority" {
  nan = 0.0 / 0.0
  var targeter = Targeter<Text>.new(usual)
  var first = at("a", nan, distance: -1.0, priority: nan)
  second = at("b", nan)
  expect targeter.update(frame([first, second])) fails :bad_position(0)
  first.position.x = 400.0
  expect targeter.update(frame([first, second])) fails :bad_distance(0)
  first.distance = 3.0
  expect targeter.update(frame([first, second])) fails :bad_priority(0)
}

test "a frame's faults are named in order: elapsed time, screen, aim and then candidates" {
  var targeter = Targeter<Text>.new(usual)
  var next = Frame {
    elapsed: -1ms,
    screen: vec2(-800.0, 600.0),
    aim: vec2(0.0 / 0.0, 300.0),
    candidates: [at("a", 400.0, distance: -1.0)],
  }

  expect targeter.update(next) fails :negative_elapsed
  next.elapsed = 16ms
  expect targeter.update(next) fails :bad_screen
  next.screen = vec2(800.0, 600.0)
  expect targeter.update(next) fails :bad_aim
  next.aim = vec2(400.0, 300.0)
  expect targeter.update(next) fails :bad_distance(0)
}
