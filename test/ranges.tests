// Candidates that give their own range.
import targetlock { Candidate, Change, Targeter }
import vectors { vec2 }
import ../helpers { at, frame, hidden, locked, locked_in, looking_at, suggested, usual }

const nan = 0.0 / 0.0

fn within(range: F64, candidate: Candidate<Text>) -> Candidate<Text> {
  Candidate { ..candidate, range }
}

fn door(distance: F64) -> Candidate<Text> { within(2.0, at("door", 400.0, distance: distance)) }

test "a candidate is found within its own range, and kept within that range's slack" {
  var targeter = Targeter<Text>.new(usual)
  expect targeter.update(frame([door(2.1)])) is none
  expect targeter.update(frame([door(2.0)]))
    == Change { from: none, to: suggested("door"), reason: :found }
  expect targeter.update(frame([door(2.5)])) is none
  expect targeter.update(frame([door(2.6)]))
    == Change { from: suggested("door"), to: none, reason: :lost(:out_of_range) }
}

test "an own range can be longer than the settings' range" {
  range = each(30.0, F64.max_value())
  var targeter = Targeter<Text>.new(usual)
  expect targeter.update(frame([within(range, at("tower", 400.0, distance: range))]))
    == Change { from: none, to: suggested("tower"), reason: :found }
}

test "scores use the settings' range" {
  expect looking_at([at("enemy", 400.0, distance: 4.0), door(2.0)]).target() == suggested("door")
}

test "flicks and cycling pass over what's outside its own range" {
  tower = within(30.0, at("tower", 600.0, distance: 30.0))
  var targeter = locked_in([at("enemy", 300.0), door(2.1), tower])
  change = if each(true, false) { targeter.flick(vec2(1.0, 0.0)) } else { targeter.cycle() }
  expect change?.to == locked("tower")
}

test "a round goes on just while something is inside its own range and slack" {
  crowd = [at("a", 400.0), at("b", 600.0)]
  var targeter = looking_at(crowd)
  _ = targeter.cycle()

  tower = within(30.0, at("tower", 600.0, distance: 37.5))
  (bystander, next) = each((tower, "b"), (door(2.6), "a"))
  _ = targeter.update(frame([bystander]))
  _ = targeter.update(frame(crowd))
  expect targeter.cycle()?.to == locked(next)
}

test "a bad own range is refused after the priority and before the id, and changes nothing" {
  bad = within(each(0.0, -1.0, F64.infinity(), nan), at(each("z", "a"), 700.0))
  culprit = each(bad, hidden(bad))
  good = [at("a", 500.0), at("b", 600.0)].list()

  var targeter = looking_at([door(2.0)])
  expect targeter.update(frame(good + [culprit])) fails :bad_range(2)
  expect targeter.update(
    frame(good + [Candidate { ..culprit, priority: nan }])
  ) fails :bad_priority(2)
  expect targeter.target() == suggested("door") and targeter.press() == "door"
}
