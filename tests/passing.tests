import targetlock { Candidate, Change, Settings, Targeter }
import ../helpers { cycled, frame, hidden, locked, looking_at, suggested, usual }
import ./room { a, b, c, door, locked_in, loot, p, q, room, room_with, show, thing }

const passing = Settings { ..usual, passes_lock: true }

test "a lock passes to the best of its kind, until none is left" {
  var targeter = locked_in(room, passing)
  expect show(edit targeter, [b, c, p, q, door])
    == Change { from: locked("a"), to: locked("b"), reason: :lost(:removed) }
  expect show(edit targeter, [c, p, q, door])
    == Change { from: locked("b"), to: locked("c"), reason: :lost(:removed) }
  expect show(edit targeter, [p, q, door])
    == Change { from: locked("c"), to: suggested("p", kind: loot), reason: :lost(:removed) }
}

test "passing gives a press nothing new to act on" {
  var targeter = locked_in(room, passing)
  _ = show(edit targeter, [b, c, p, q, door])
  expect targeter.press() is none and targeter.toggle_lock() is none
  _ = targeter.display()
  expect targeter.press() == "b"
}

test "a lock passes when its target changes kind, even if that's hidden or too far away" {
  fallen = Candidate { ..a, kind: loot }
  changed = each(fallen, hidden(fallen), Candidate { ..fallen, distance: 20.0 })
  var targeter = locked_in(room, passing)
  expect show(edit targeter, room_with(changed))
    == Change { from: locked("a"), to: locked("b"), reason: :lost(:changed_kind) }
}

test "a lock doesn't pass after any other loss" {
  (gone, loss) = each(
    (Candidate { ..a, distance: 20.0 }, targetlock.Loss.out_of_range),
    (hidden(a), targetlock.Loss.hidden_too_long),
  )

  var targeter = locked_in(room, passing)
  if loss is :hidden_too_long { _ = targeter.update(frame(room_with(gone))) }
  change = targeter.update(frame(room_with(gone), 750ms))
  expect change?.reason == :lost(loss) and change?.to == suggested("p", kind: loot)
}

test "nothing passes with no lock, or with passing off" {
  var targeter = if each(true, false) { looking_at(room, passing) } else { locked_in(room) }
  expect show(edit targeter, [b, c, p, q, door])?.to == suggested("p", kind: loot)
}

test "a lock passes only to what's selectable, and a tie goes to the earlier" {
  var targeter = locked_in(room, passing)
  distant = Candidate { ..thing("distant", 400.0), range: 2.9 }
  crowd = [hidden(thing("hidden", 400.0)), distant, b, thing("twin", 200.0)]
  expect show(edit targeter, crowd)?.to == locked("b")
}

test "passing counts as a turn, and the round goes on" {
  b_at_500 = thing("b", 500.0)
  d = thing("d", 700.0)
  var targeter = Targeter<Text>.new(passing)
  _ = show(edit targeter, [a, b_at_500, thing("c", 600.0), d, p])
  for id in ["a", "b", "c"] {
    _ = targeter.display()
    expect targeter.cycle()?.to == locked(id)
  }

  _ = targeter.display()
  expect show(edit targeter, [a, b_at_500, d, p])?.to == locked("a")
  expect cycled(edit targeter, 3) == "dba"
}
