import targetlock { Change }
import ../helpers { at, frame, hidden, locked, locked_in, looking_at, suggested }

const guard = at("guard", 600.0)
const boss = at("boss", 400.0, priority: 1000.0)

test "the button locks the suggestion, and then releases it" {
  var targeter = looking_at([guard])
  expect targeter.toggle_lock()
    == Change { from: suggested("guard"), to: locked("guard"), reason: :locked }
  expect targeter.lock() is none
  expect targeter.toggle_lock()
    == Change { from: locked("guard"), to: suggested("guard"), reason: :released }
  expect targeter.release() is none
}

test "there's nothing to lock in an empty scene" {
  var targeter = looking_at([])
  expect targeter.lock() is none and targeter.toggle_lock() is none
}

test "a higher score never breaks a lock, even while its target is hidden" {
  var targeter = locked_in([guard])
  for _ in 0..100 { expect targeter.update(frame([guard, boss], 1h)) is none }
  for _ in 0..7 { _ = targeter.update(frame([hidden(guard), boss], 100ms)) }
  expect targeter.update(frame([guard, boss]))
    == Change { from: locked("guard", true), to: locked("guard"), reason: :revealed }
}

test "a lost lock doesn't pass to the next suggestion" {
  var targeter = locked_in([guard])
  expect targeter.update(frame([boss]))
    == Change { from: locked("guard"), to: suggested("boss"), reason: :lost(:removed) }

  // The player meant to release the guard, and hasn't seen the boss.
  expect targeter.toggle_lock() is none
}

test "locking takes what was displayed back from a suggestion that the player hasn't seen" {
  var targeter = looking_at([guard])
  for _ in 0..2 { _ = targeter.update(frame([guard, boss], 150ms)) }
  expect targeter.toggle_lock()
    == Change { from: suggested("boss"), to: locked("guard"), reason: :locked }
}

test "locking a hidden target doesn't renew its grace" {
  var targeter = looking_at([guard])
  for _ in 0..2 { _ = targeter.update(frame([hidden(guard)], 700ms)) }
  expect targeter.lock()?.to == locked("guard", true)
  expect targeter.update(frame([hidden(guard)], 50ms))?.reason == :lost(:hidden_too_long)
}

test "after a release, a rival has to lead for the whole delay" {
  var targeter = looking_at([guard])
  for _ in 0..2 { _ = targeter.update(frame([guard, boss], 100ms)) }
  _ = targeter.lock()
  _ = targeter.release()
  for _ in 0..2 { expect targeter.update(frame([guard, boss], 100ms)) is none }
  expect targeter.update(frame([guard, boss], 50ms))?.to == suggested("boss")
}
