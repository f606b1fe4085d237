import targetlock { Change, Settings }
import ../helpers { at, frame, hidden, looking_at, suggested, usual }

const door = at("door", 400.0)
const crate = at("crate", 700.0)

test "the best candidate is suggested as soon as there is one" {
  var targeter = looking_at([])
  expect targeter.target() is none
  expect targeter.update(frame([crate, door]))
    == Change { from: none, to: suggested("door"), reason: :found }
  expect targeter.update(frame([door, crate])) is none
}

test "a target is held through a brief obstruction" {
  var targeter = looking_at([door, crate])
  expect targeter.update(frame([hidden(door), crate]))
    == Change { from: suggested("door"), to: suggested("door", true), reason: :obstructed }
  expect targeter.update(frame([hidden(door), crate], 749ms)) is none
  expect targeter.update(frame([door, crate]))
    == Change { from: suggested("door", true), to: suggested("door"), reason: :revealed }

  // The next obstruction gets the whole grace again.
  _ = targeter.update(frame([hidden(door), crate]))
  expect targeter.update(frame([hidden(door), crate], 749ms)) is none
  expect targeter.update(frame([hidden(door), crate], 1ms)) == Change {
    from: suggested("door", true),
    to: suggested("crate"),
    reason: :lost(:hidden_too_long),
  }
}

test "leaving the screen is an obstruction" {
  var targeter = looking_at([door])
  expect targeter.update(frame([at("door", 900.0)]))?.reason == :obstructed
}

test "one slow frame doesn't use up the grace" {
  var targeter = looking_at([door])
  expect targeter.update(frame([hidden(door)], 5s))?.reason == :obstructed
}

test "with no grace, a hidden target is lost at once" {
  var targeter = looking_at([door], Settings { ..usual, grace: 0s })
  expect targeter.update(frame([hidden(door)]))?.reason == :lost(:hidden_too_long)
}

test "a target that's left out of a frame is lost at once" {
  var targeter = looking_at([door, crate])
  expect targeter.update(frame([crate]))
    == Change { from: suggested("door"), to: suggested("crate"), reason: :lost(:removed) }
  expect targeter.update(frame([]))
    == Change { from: suggested("crate"), to: none, reason: :lost(:removed) }
}

test "a target is kept a little past the range, but isn't found again there" {
  var targeter = looking_at([door])
  expect targeter.update(frame([at("door", 400.0, distance: 12.5)])) is none
  expect targeter.update(frame([at("door", 400.0, distance: 12.6)]))?.reason == :lost(:out_of_range)
  expect targeter.update(frame([at("door", 400.0, distance: 10.1)])) is none
  expect targeter.update(frame([at("door", 400.0, distance: 10.0)]))?.reason == :found
}
