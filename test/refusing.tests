// What a game sees when a frame or its settings are refused.
import targetlock { BadFrame, BadSetting, Marker, Settings, Targeter }
import ../helpers { at, frame, hidden, looking_at, suggested }

const door = at("door", 400.0)
const crate = at("crate", 700.0)

test "a refused frame changes nothing" {
  var targeter = looking_at([door])
  expect targeter.update(frame([crate, crate])) fails :duplicate_id(1)
  expect targeter.target() == suggested("door")
}

test "a refusal names the candidate that's at fault" {
  far = F64.infinity()
  (culprit, problem) = each(
    (at("z", far), BadFrame.bad_position(2)),
    (at("z", 500.0, distance: -1.0), BadFrame.bad_distance(2)),
    (at("z", 500.0, priority: 0.0 / 0.0), BadFrame.bad_priority(2)),
    (hidden(at("z", far, distance: -1.0)), BadFrame.bad_distance(2)),
    (hidden(at("z", far, priority: 0.0 / 0.0)), BadFrame.bad_priority(2)),
  )

  var targeter = looking_at([door])
  expect targeter.update(frame([crate, at("guard", 600.0), culprit])) fails refusal
    and refusal == problem
  expect targeter.press() == "door"
  expect targeter.display()
    == Marker { target: suggested("door"), position: door.position, opacity: 1.0 }
}

expect Targeter<Int>.new(Settings { range: 0.0 }) fails BadSetting { name: "range", .. }
