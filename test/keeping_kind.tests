import targetlock { Candidate, Targeter }
import ../helpers {
  at, cycled, doorway, frame, hidden, left, locked, locked_in, looking_at, loot, right,
}
import ./room { a, b, c, p, q, room, room_with }

test "a flick from a lock keeps to its kind" {
  var targeter = locked_in(room)
  expect targeter.flick(right)?.to == locked("b")
  expect targeter.flick(right) is none and targeter.target() == locked("b")
}

test "cycling from a lock keeps to its kind" {
  var targeter = locked_in(room)
  expect cycled(edit targeter, 4) == "bcab"
}

test "a hidden lock keeps to its kind too" {
  var targeter = locked_in(room)
  _ = targeter.update(frame([hidden(a), p, q]))
  expect targeter.flick(right) is none and targeter.cycle() is none
}

test "with no lock a flick considers every kind, and then it keeps to the one that it locked" {
  var targeter = looking_at(room)
  expect targeter.flick(right)?.to == locked("p", kind: loot)
  expect targeter.flick(left)?.to == locked("q", kind: loot)
  expect targeter.flick(left) is none
}

test "with no lock and nothing to press, cycling considers every kind" {
  var targeter = locked_in(room)
  _ = targeter.update(frame([b, c, p, q]))
  expect cycled(edit targeter, 3) == "pqp"
}

test "a round remembers turns by id, whatever the kinds" {
  var targeter = locked_in(room)
  _ = targeter.update(frame(room_with(at("a", 400.0, kind: loot))))
  _ = targeter.display()
  expect cycled(edit targeter, 4) == "pqap"
}

// Three enemies, with a door that comes next after the first, both by place and by score.
const first = at("a", 400.0)
const second = at("b", 500.0)
const third = at("c", 700.0)
const exit = at("door", 450.0, kind: doorway)

// Returns a targeter that has cycled to the second enemy, and has then displayed what's left.
fn looking_at_survivors(survivors: [Candidate<Text>]) -> Targeter<Text> {
  var targeter = looking_at([first, second, third, exit])
  expect cycled(edit targeter, 2) == "ab"
  _ = targeter.update(frame(survivors))
  _ = targeter.display()
  targeter
}

test "after a kill, cycling keeps to the kind of what was displayed" {
  var targeter = looking_at_survivors([first, third, exit])
  expect targeter.press() == "a"
  expect cycled(edit targeter, 3) == "cac"
}

test "cycling keeps to the displayed kind even while another kind waits for a turn" {
  var targeter = looking_at_survivors([first, exit])
  expect targeter.cycle()?.to == locked("a")
}

test "cycling follows the display to another kind" {
  var targeter = looking_at_survivors([third, exit])
  expect targeter.press() == "door"
  expect targeter.cycle()?.to == locked("door", kind: doorway)
}

test "cycling keeps to a hidden suggestion's kind, unless nothing of that is selectable" {
  var targeter = looking_at([first, second, third, exit])
  (crowd, next) =
    each(([hidden(first), second, third, exit].list(), "b"), ([hidden(first), exit].list(), "door"))

  _ = targeter.update(frame(crowd))
  expect targeter.display()?.target.id == "a"
  expect cycled(edit targeter, 1) == next
}
