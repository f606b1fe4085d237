import targetlock { Candidate, Change }
import ../helpers { at, doorway, frame, hidden, locked, locked_in, looking_at, loot, suggested }
import ./room { a, b, door, room, room_with }

const fallen = Candidate { ..a, kind: loot }

test "targets, markers and changes give the kind" {
  var targeter = looking_at([])
  expect targeter.update(frame([door]))?.to?.kind == doorway
  expect targeter.target()?.kind == doorway and targeter.display()?.target.kind == doorway
}

test "a lock is lost when its kind changes, and can't be pressed until it's displayed again" {
  var targeter = locked_in(room)
  expect targeter.update(frame(room_with(fallen)))
    == Change { from: locked("a"), to: suggested("a", kind: loot), reason: :lost(:changed_kind) }
  expect targeter.press() is none and targeter.lock() is none

  expect targeter.update(frame(room))
    == Change { from: suggested("a", kind: loot), to: suggested("a"), reason: :lost(:changed_kind) }
  expect targeter.press() is none
  _ = targeter.display()
  expect targeter.press() == "a"
}

test "a change of kind outranks being out of range" {
  var targeter = locked_in(room)
  expect targeter.update(frame(room_with(Candidate { ..fallen, range: 2.0 })))
    == Change { from: locked("a"), to: suggested("p", kind: loot), reason: :lost(:changed_kind) }
}

test "a hidden target is lost when its kind changes, and that outranks the grace" {
  var targeter = locked_in(room)
  _ = targeter.update(frame(room_with(hidden(a))))
  expect targeter.update(frame(room_with(hidden(fallen)), each(16ms, 1s))) == Change {
    from: locked("a", true),
    to: suggested("p", kind: loot),
    reason: :lost(:changed_kind),
  }
}

test "what was displayed is lost when its kind changes, even after the suggestion has left it" {
  var targeter = looking_at([b])
  for _ in 0..2 { _ = targeter.update(frame([a, b], 150ms)) }
  expect targeter.target() == suggested("a") and targeter.press() == "b"
  expect targeter.update(frame([a, at("b", 600.0, kind: loot)])) is none
  expect targeter.press() is none
}

test "a rival that changes kind keeps its lead" {
  var targeter = looking_at([b])
  expect targeter.update(frame([a, b])) is none
  expect targeter.update(frame([fallen, b], 150ms))
    == Change { from: suggested("b"), to: suggested("a", kind: loot), reason: :outscored }
}
