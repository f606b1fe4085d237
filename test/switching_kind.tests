import targetlock { Change, Targeter }
import ../helpers {
  at, cycled, doorway, frame, hidden, left, locked, locked_in, looking_at, loot, right, suggested,
  usual,
}
import ./room { a, b, c, door, p, q, room }

test "switching goes up through the kinds, and wraps around" {
  var targeter = locked_in(room)
  expect targeter.switch_kind()
    == Change { from: locked("a"), to: locked("p", kind: loot), reason: :switched_kind }
  expect targeter.press() == "a"
  expect cycled(edit targeter, 2) == "qp"

  expect targeter.switch_kind()?.to == locked("door", kind: doorway)
  expect targeter.cycle() is none
  expect targeter.flick(left) is none and targeter.flick(right) is none
  expect targeter.switch_kind()?.to == locked("a")
}

test "switching passes over a kind that has nothing selectable" {
  var targeter = locked_in([a, b, c, hidden(p), hidden(q), door])
  expect targeter.switch_kind()?.to == locked("door", kind: doorway)
}

test "with no other kind, switching changes nothing" {
  var targeter = locked_in([a, b, c])
  expect cycled(edit targeter, 1) == "b"
  expect targeter.switch_kind() is none and targeter.target() == locked("b")
  expect cycled(edit targeter, 2) == "ca"

  var unlocked = looking_at([a, b, c])
  expect unlocked.switch_kind() is none and unlocked.target() == suggested("a")
}

test "with no lock, switching starts from the kind of what a press acts on" {
  var targeter = looking_at(room)
  expect targeter.switch_kind()?.to == locked("p", kind: loot)

  // The suggestion moves on to an enemy, but the player has seen only the loot.
  targeter = looking_at([q])
  for _ in 0..2 { _ = targeter.update(frame(room, 150ms)) }
  expect targeter.target() == suggested("a")
  expect targeter.switch_kind()?.to == locked("door", kind: doorway)
}

test "with no starting kind, switching goes to the lowest" {
  var targeter = Targeter<Text>.new(usual)
  expect targeter.switch_kind() is none

  // Something that was displayed and then lost gives no starting kind.
  if each(false, true) { targeter = looking_at([at("gone", 400.0, kind: loot)]) }
  _ = targeter.update(frame(room))
  expect targeter.switch_kind()
    == Change { from: suggested("a"), to: locked("a"), reason: :switched_kind }
}

test "switching starts a new round" {
  var targeter = locked_in([a, b, c, p])
  expect cycled(edit targeter, 1) == "b"
  for _ in 0..2 { _ = targeter.switch_kind() }
  expect cycled(edit targeter, 3) == "bca"
}

test "a switch's tie goes to the earlier candidate" {
  twin = at("twin", 350.0, kind: loot)
  (crowd, winner) = each(([a, p, twin], "p"), ([a, twin, p], "twin"))
  var targeter = locked_in(crowd)
  expect targeter.switch_kind()?.to?.id == winner
}

test "a kind can be any Int" {
  lowest = Int.min_value()
  highest = Int.max_value()
  var targeter = locked_in([
    a,
    at("x", 100.0, kind: highest),
    at("y", 200.0, kind: -1),
    at("z", 300.0, kind: lowest),
  ])
  for kind in [highest, lowest, -1, 0] { expect targeter.switch_kind()?.to?.kind == kind }
}

test "switching leaves a hidden lock, and doesn't come back to it" {
  chest = at("p", 500.0, kind: loot)
  var targeter = locked_in([a, chest])
  expect targeter.update(frame([hidden(a), chest]))?.to == locked("a", true)
  expect targeter.switch_kind()?.to == locked("p", kind: loot)
  expect targeter.switch_kind() is none and targeter.target() == locked("p", kind: loot)
}
