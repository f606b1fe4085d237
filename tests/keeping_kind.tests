import ../helpers { cycled, hidden, locked, looking_at }
import ./room { a, b, c, left, locked_in, loot, p, q, right, room, room_with, show, thing }

test "a flick from a lock keeps to its kind" {
  var targeter = locked_in(room)
  expect targeter.flick(right)?.to == locked("b")
  expect targeter.flick(right) is none and targeter.target() == locked("b")
}

test "cycling from a lock keeps to its kind" {
  var targeter = locked_in(room)
  expect cycled(edit targeter, 4) == "bcab"
}

test "a hidden lock keeps to its kind too" {
  var targeter = locked_in(room)
  _ = show(edit targeter, [hidden(a), p, q])
  expect targeter.flick(right) is none and targeter.cycle() is none
}

test "with no lock a flick considers every kind, and then it keeps to the one that it locked" {
  var targeter = looking_at(room)
  expect targeter.flick(right)?.to == locked("p", kind: loot)
  expect targeter.flick(left)?.to == locked("q", kind: loot)
  expect targeter.flick(left) is none
}

test "with no lock, cycling considers every kind" {
  var targeter = locked_in(room)
  _ = show(edit targeter, [b, c, p, q])
  expect cycled(edit targeter, 3) == "pqp"
}

test "a round remembers turns by id, whatever the kinds" {
  var targeter = locked_in(room)
  _ = show(edit targeter, room_with(thing("a", 400.0, loot)))
  _ = targeter.display()
  expect cycled(edit targeter, 4) == "pqap"
}
