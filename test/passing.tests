import targetlock { Candidate, Change, Settings, Targeter }
import ../helpers {
  at, cycled, frame, hidden, left, locked, locked_in, looking_at, loot, right, suggested, usual,
}
import ./room { a, b, c, door, p, q, room, room_with }

const passing = Settings { ..usual, passes_lock: true }

test "a lock passes to the best of its kind, until none is left" {
  var targeter = locked_in(room, passing)
  expect targeter.update(frame([b, c, p, q, door]))
    == Change { from: locked("a"), to: locked("b"), reason: :lost(:removed) }
  expect targeter.update(frame([c, p, q, door]))
    == Change { from: locked("b"), to: locked("c"), reason: :lost(:removed) }
  expect targeter.update(frame([p, q, door]))
    == Change { from: locked("c"), to: suggested("p", kind: loot), reason: :lost(:removed) }
}

test "passing gives a press nothing new to act on" {
  var targeter = locked_in(room, passing)
  _ = targeter.update(frame([b, c, p, q, door]))
  expect targeter.press() is none and targeter.toggle_lock() is none
  _ = targeter.display()
  expect targeter.press() == "b"
}

test "a lock passes when its target changes kind, even if that's hidden or too far away" {
  fallen = Candidate { ..a, kind: loot }
  changed = each(fallen, hidden(fallen), Candidate { ..fallen, distance: 20.0 })
  var targeter = locked_in(room, passing)
  expect targeter.update(frame(room_with(changed)))
    == Change { from: locked("a"), to: locked("b"), reason: :lost(:changed_kind) }
}

test "a lock doesn't pass after any other loss" {
  (gone, loss) = each(
    (Candidate { ..a, distance: 20.0 }, targetlock.Loss.out_of_range),
    (hidden(a), targetlock.Loss.hidden_too_long),
  )

  var targeter = locked_in(room, passing)
  if loss is :hidden_too_long { _ = targeter.update(frame(room_with(gone))) }
  change = targeter.update(frame(room_with(gone), 750ms))
  expect change?.reason == :lost(loss) and change?.to == suggested("p", kind: loot)
}

test "nothing passes with no lock, or with passing off" {
  var targeter = if each(true, false) { looking_at(room, passing) } else { locked_in(room) }
  expect targeter.update(frame([b, c, p, q, door]))?.to == suggested("p", kind: loot)
}

test "a lock passes only to what's selectable, and a tie goes to the earlier" {
  var targeter = locked_in(room, passing)
  distant = Candidate { ..at("distant", 400.0), range: 2.9 }
  crowd = [hidden(at("hidden", 400.0)), distant, b, at("twin", 200.0)]
  expect targeter.update(frame(crowd))?.to == locked("b")
}

test "passing counts as a turn, and the round goes on" {
  b_at_500 = at("b", 500.0)
  d = at("d", 700.0)
  var targeter = Targeter<Text>.new(passing)
  _ = targeter.update(frame([a, b_at_500, at("c", 600.0), d, p]))
  for id in ["a", "b", "c"] {
    _ = targeter.display()
    expect targeter.cycle()?.to == locked(id)
  }

  _ = targeter.display()
  expect targeter.update(frame([a, b_at_500, d, p]))?.to == locked("a")
  expect cycled(edit targeter, 3) == "dba"
}

const boss = at("a", 700.0, priority: 1.0)
const middle = at("b", 400.0)
const between = at("c", 550.0)
const beyond = at("d", 780.0)
const chest = at("p", 740.0, kind: loot)
const survivors = [middle, between, beyond, chest]

// Returns a targeter whose lock was drawn at x = 700, and has just passed to b at x = 400.
fn with_a_passed_lock(remaining: [Candidate<Text>] = survivors) -> Targeter<Text> {
  var targeter = locked_in([boss, middle, between, beyond, chest], passing)
  expect targeter.update(frame(remaining))?.to == locked("b")
  targeter
}

test "a flick from a passed lock starts where the marker was drawn, and keeps to its kind" {
  var targeter = with_a_passed_lock()
  (direction, id) = each((right, "d"), (left, "c"))
  expect targeter.flick(direction) == Change { from: locked("b"), to: locked(id), reason: :flicked }
}

test "once a passed lock has been displayed, a flick starts from it" {
  var targeter = with_a_passed_lock()
  _ = targeter.display()
  expect targeter.flick(right)?.to == locked("c")
}

test "a flick that picks a passed lock's own target changes nothing" {
  var targeter = with_a_passed_lock([middle, beyond, chest])
  expect targeter.flick(left) is none and targeter.target() == locked("b")

  // It doesn't end the round, so a, which has had its turn, comes last.
  _ = targeter.update(frame([boss, middle, between, beyond, chest]))
  if each(true, false) {
    expect cycled(edit targeter, 3) == "cda"
  } else {
    expect targeter.flick(right)?.to == locked("d")
  }
}

test "once the player has moved a passed lock, a flick starts from the lock" {
  var targeter = with_a_passed_lock()
  change = if each(true, false) { targeter.flick(left) } else { targeter.cycle() }
  expect change?.to == locked("c")
  expect targeter.flick(left)?.to == locked("b")
}

test "a flick starts where the marker was drawn however often the lock has passed since" {
  var targeter = with_a_passed_lock()
  expect targeter.update(frame([between, at("e", 600.0), beyond]))?.to == locked("c")
  expect targeter.update(frame([between, at("e", 600.0), beyond])) is none
  expect targeter.flick(right)?.to == locked("d")
}

test "a flick from a passed lock starts from what was displayed, if that's still there" {
  var targeter = locked_in([a, b, c, p], passing)
  expect targeter.switch_kind()?.to == locked("p", kind: loot)
  crowd = [at("a", 650.0), q, at("r", 600.0, kind: loot), at("s", 700.0, kind: loot)]
  expect targeter.update(frame(crowd))?.to == locked("q", kind: loot)
  expect targeter.flick(right)?.to == locked("s", kind: loot) and targeter.press() == "a"
}

test "a flick from a passed lock starts from the aim, if nothing has been displayed" {
  var targeter = Targeter<Text>.new(passing)
  _ = targeter.update(frame([a]))
  _ = targeter.cycle()
  crowd = [at("boss", 700.0, priority: 1.0), between]
  expect targeter.update(frame(crowd))?.to == locked("boss")
  expect targeter.flick(right)?.to == locked("c")
}

test "switching kinds starts from a passed lock's kind" {
  var targeter = with_a_passed_lock()
  expect targeter.switch_kind()?.to == locked("p", kind: loot)
}
