// A rival's lead is paused while it's hidden.
import targetlock { Candidate, Change, Settings, Targeter }
import ../helpers { at, frame, hidden, looking_at, suggested, usual }

const s = at("s", 700.0)
const r = at("r", 400.0, priority: 5.0)

// Hides r in every ninth frame for ten seconds, and returns the frame that first changes anything.
fn behind_railings(settings: Settings) -> (Int, Change<Text>)? {
  var targeter = looking_at([s], settings)
  for count in 1..=625 {
    crowd = [s, if count % 9 == 0 { hidden(r) } else { r }]
    if targeter.update(frame(crowd)) is some(change) { return (count, change) }
  }

  none
}

test "a rival behind railings takes the suggestion" {
  expect behind_railings(usual)
    == (12, Change { from: suggested("s"), to: suggested("r"), reason: :outscored })
}

test "with no grace, a hidden frame ends a lead" {
  expect behind_railings(Settings { ..usual, grace: 0s }) is none
}

// Shows r for three frames of 50 ms, and then has each of these in its place for one. It returns
// how many more frames have to show r for it to take the suggestion.
fn frames_to_win_after(stand_ins: [Candidate<Text>]) -> Int? {
  var targeter = looking_at([s])
  for other in List.filled(3, r) + stand_ins {
    expect targeter.update(frame([s, other], 50ms)) is none
  }

  for count in 1..=10 {
    if targeter.update(frame([s, r], 50ms))?.to == suggested("r") { return count }
  }

  none
}

test "a lead is paused until the rival has been hidden for the whole grace" {
  expect frames_to_win_after(List.filled(15, hidden(r))) == 1
  expect frames_to_win_after(List.filled(16, hidden(r))) == 4
}

test "a hidden rival's lead is paused whatever its score, and wherever it is" {
  unseen =
    each(hidden(Candidate { ..r, priority: -5.0 }), hidden(at("r", 0.0 / 0.0)), at("r", 900.0))

  expect frames_to_win_after([unseen]) == 1
}

test "a lead ends when the rival is left out, out of range or seen not to lead" {
  ending = each(
    at("bystander", 799.0),
    hidden(Candidate { ..r, distance: 11.0 }),
    hidden(Candidate { ..r, range: 2.0 }),
    Candidate { ..r, distance: 11.0 },
    Candidate { ..r, priority: -5.0 },
  )

  expect frames_to_win_after([ending]) == 4
  expect frames_to_win_after([hidden(r), ending, hidden(r)]) == 4
}

test "being shown again renews a rival's whole grace" {
  var targeter = looking_at([s])
  for _ in 0..3 {
    for other in [r].list() + List.filled(15, hidden(r)) {
      expect targeter.update(frame([s, other], 50ms)) is none
    }
  }

  expect targeter.update(frame([s, r], 50ms))?.to == suggested("r")
}

test "a lock ends a paused lead" {
  var targeter = looking_at([s])
  for other in [r, r, r, hidden(r)] { _ = targeter.update(frame([s, other], 50ms)) }
  _ = targeter.lock()
  _ = targeter.release()
  expect targeter.update(frame([s, r], 50ms)) is none
}
