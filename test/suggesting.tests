import targetlock { Change, Settings }
import ../helpers { at, frame, hidden, looking_at, suggested, usual }

const door = at("door", 600.0)
const guard = at("guard", 400.0)

test "a rival takes the suggestion once it has led for the delay" {
  var targeter = looking_at([door])
  expect targeter.update(frame([door, guard], 5s)) is none
  expect targeter.update(frame([door, guard], 149ms)) is none
  expect targeter.update(frame([door, guard], 1ms))
    == Change { from: suggested("door"), to: suggested("guard"), reason: :outscored }
}

test "a rival that leads by no more than the margin never takes it" {
  var targeter = looking_at([guard], Settings { ..usual, switch_margin: 0.5 })
  for _ in 0..10 {
    expect targeter.update(frame([guard, at("twin", 400.0, priority: 0.5)], 1s)) is none
  }
}

test "a lead that's interrupted starts again" {
  var targeter = looking_at([door])
  interruption =
    each(hidden(at("guard", 400.0, distance: 11.0)), at("guard", 590.0), at("bystander", 799.0))
  for _ in 0..10 {
    expect targeter.update(frame([door, guard], 100ms)) is none
    expect targeter.update(frame([door, guard], 100ms)) is none
    expect targeter.update(frame([door, interruption])) is none
  }
}

test "rivals that take turns to be best don't keep a poor suggestion in place" {
  var targeter = looking_at([door])
  _ = targeter.update(frame([door, at("a", 400.0), at("b", 450.0)], 100ms))
  _ = targeter.update(frame([door, at("a", 450.0), at("b", 400.0)], 100ms))
  _ = targeter.update(frame([door, at("b", 450.0), at("a", 400.0)], 100ms))
  expect targeter.target() == suggested("a")
}

test "a newcomer can't win on another rival's time" {
  var targeter = looking_at([door])
  _ = targeter.update(frame([door, guard]))
  _ = targeter.update(frame([door, guard, at("bird", 400.0, priority: 9.0)], 150ms))
  expect targeter.target() == suggested("guard")
}

test "a new suggestion gets the whole delay too" {
  var targeter = looking_at([door])
  boss = at("boss", 400.0, priority: 9.0)
  _ = targeter.update(frame([door, guard]))
  expect targeter.update(frame([door, guard, boss], 150ms))?.to == suggested("guard")
  expect targeter.update(frame([door, guard, boss], 150ms)) is none
  expect targeter.update(frame([door, guard, boss], 150ms))?.to == suggested("boss")
}

test "with no margin and no delay, the best is always suggested" {
  var targeter = looking_at([door], Settings { ..usual, switch_margin: 0.0, switch_delay: 0s })
  expect targeter.update(frame([door, at("guard", 599.0)]))?.to == suggested("guard")
}
