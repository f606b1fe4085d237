// Candidates whose position isn't finite, as a projection gives for what's level with the camera.
import targetlock { Candidate, Change, Marker, Settings, Targeter }
import vectors { vec2 }
import ../helpers {
  at, frame, hidden, left, locked, locked_in, looking_at, right, suggested, usual,
}

const infinity = F64.infinity()
const nan = 0.0 / 0.0

const a = at("a", 400.0)
const b = at("b", 600.0)
const c = at("c", 750.0)
const unplaced_a = hidden(at("a", 100.0, nan))

test "something hidden with no finite position doesn't hold up the frame" {
  var targeter = looking_at([a, b])
  z = hidden(each(at("z", infinity), at("z", nan), at("z", 400.0, -infinity)))
  expect targeter.update(frame([b, z]))
    == Change { from: suggested("a"), to: suggested("b"), reason: :lost(:removed) }
  expect targeter.press() is none
}

// Returns a targeter whose lock went out of view at x = 650, and has used up half of its grace.
fn holding_an_unplaced_lock() -> Targeter<Text> {
  var targeter = locked_in([a, b, c])
  expect targeter.update(frame([hidden(at("a", 650.0)), b, c]))?.reason == :obstructed
  expect targeter.update(frame([unplaced_a, b, c], 375ms)) is none
  expect targeter.display()
    == Marker { target: locked("a", true), position: vec2(650.0, 300.0), opacity: 0.5 }
  expect targeter.press() == "a"
  targeter
}

test "a flick starts from a lock's last finite position" {
  var targeter = holding_an_unplaced_lock()
  expect targeter.flick(left)?.to == locked("b")
}

test "cycling starts from a lock's last finite position" {
  var targeter = holding_an_unplaced_lock()
  expect targeter.cycle()?.to == locked("c")
}

test "a lock with no finite position is lost when its grace runs out" {
  var targeter = holding_an_unplaced_lock()
  expect targeter.update(frame([unplaced_a, b, c], 375ms))
    == Change { from: locked("a", true), to: suggested("b"), reason: :lost(:hidden_too_long) }
}

test "a lock with no finite position is lost when it's too far away" {
  var targeter = holding_an_unplaced_lock()
  expect targeter.update(frame([Candidate { ..unplaced_a, distance: 12.6 }, b, c]))?.reason
    == :lost(:out_of_range)
}

test "a lock that had no finite position can come back into view" {
  var targeter = holding_an_unplaced_lock()
  expect targeter.update(frame([at("a", 420.0), b, c]))?.reason == :revealed
  expect targeter.display()
    == Marker { target: locked("a"), position: vec2(420.0, 300.0), opacity: 1.0 }
}

test "a position in a refused frame is never the last finite one" {
  var targeter = holding_an_unplaced_lock()
  expect targeter.update(frame([a, b, at("z", nan)])) fails :bad_position(2)
  _ = targeter.update(frame([unplaced_a, b, c]))
  expect targeter.display()?.position == vec2(650.0, 300.0)
}

test "what was displayed keeps its last finite position after the suggestion has left it" {
  var targeter = looking_at([a, b, c])
  _ = targeter.update(frame([at("a", 650.0), b, c]))
  for _ in 0..2 { _ = targeter.update(frame([unplaced_a, b, c], 150ms)) }
  expect targeter.target() == suggested("b")

  if each(true, false) {
    expect targeter.flick(right)?.to == locked("c")
  } else {
    expect targeter.lock()?.to == locked("a", true)
    expect targeter.display()?.position == vec2(650.0, 300.0)
  }
}

test "a suggestion with no finite position is outscored after the delay" {
  settings = Settings { ..usual, aim_weight: each(1.0, 0.0) }
  var targeter = looking_at([at("a", 400.0, priority: 5.0), b], settings)
  crowd = [hidden(at("a", each(nan, infinity), priority: 5.0)), b]
  expect targeter.update(frame(crowd))?.reason == :obstructed
  expect targeter.update(frame(crowd, 149ms)) is none
  expect targeter.update(frame(crowd, 1ms))
    == Change { from: suggested("a", true), to: suggested("b"), reason: :outscored }
}

test "even a rival whose score has overflowed leads a suggestion with no finite position" {
  huge = F64.max_value()
  settings = Settings { ..usual, distance_weight: huge, switch_margin: huge, switch_delay: 0s }
  var targeter = looking_at([a], settings)
  expect targeter.update(frame([unplaced_a, at("b", 600.0, priority: -huge)]))?.to == suggested("b")
}

test "a suggestion with no finite position stays for its grace if nothing else is selectable" {
  var targeter = looking_at([a])
  crowd = [unplaced_a, hidden(b), at("c", 750.0, distance: 11.0)]
  expect targeter.update(frame(crowd))?.reason == :obstructed
  expect targeter.update(frame(crowd, 749ms)) is none
}
