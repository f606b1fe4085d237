import targetlock { Marker, Settings, Targeter }
import vectors { vec2 }
import ../helpers { at, frame, hidden, looking_at, suggested, usual }

const door = at("door", 600.0)
const guard = at("guard", 400.0)

test "the marker follows its target, and fades while that's hidden" {
  var targeter = looking_at([door])
  _ = targeter.update(frame([at("door", 610.0, 290.0)]))
  expect targeter.display()
    == Marker { target: suggested("door"), position: vec2(610.0, 290.0), opacity: 1.0 }

  _ = targeter.update(frame([hidden(door)]))
  _ = targeter.update(frame([hidden(door)], 187_500us))
  expect targeter.display()
    == Marker { target: suggested("door", true), position: door.position, opacity: 0.75 }

  _ = targeter.update(frame([]))
  expect targeter.display() is none
}

test "the marker fades over the whole grace, whatever that's set to" {
  grace = each(250ms, 4s)
  var targeter = looking_at([door], Settings { ..usual, grace })
  for opacity in [1.0, 0.75, 0.5, 0.25] {
    _ = targeter.update(frame([hidden(door)], grace / 4))
    expect targeter.display()?.opacity == opacity
  }

  _ = targeter.update(frame([hidden(door)], grace / 4))
  expect targeter.display() is none
}

test "a press does nothing until a target has been displayed" {
  var targeter = Targeter<Text>.new(usual)
  _ = targeter.update(frame([door]))
  expect targeter.press() is none
  _ = targeter.display()
  expect targeter.press() == "door"
}

test "a press acts on what was displayed, even if the suggestion has moved since" {
  var targeter = looking_at([door])
  for _ in 0..3 { _ = targeter.update(frame([door, guard], 150ms)) }
  expect targeter.target() == suggested("guard")
  expect targeter.press() == "door"
  _ = targeter.display()
  expect targeter.press() == "guard"
}

test "a press acts on nothing if what was displayed is gone" {
  var targeter = looking_at([door])
  gone = each(at("bystander", 700.0), hidden(door), at("door", 600.0, distance: 13.0))
  for _ in 0..2 { _ = targeter.update(frame([gone, guard], 1s)) }
  expect targeter.target() == suggested("guard")
  expect targeter.press() is none
}

test "what was displayed can be lost after the suggestion has left it" {
  var targeter = looking_at([door])
  for _ in 0..2 { _ = targeter.update(frame([door, guard], 150ms)) }
  _ = targeter.update(frame([guard]))
  expect targeter.press() is none
}

test "a press doesn't act on something new that has a lost target's id" {
  var targeter = looking_at([door])
  _ = targeter.update(frame([]))
  _ = targeter.update(frame([door]))
  expect targeter.press() is none
}

test "a press acts on a target that's being held through an obstruction" {
  var targeter = looking_at([door])
  _ = targeter.update(frame([hidden(door)]))
  expect targeter.press() == "door"
}
