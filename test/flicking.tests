import targetlock { Change, Settings, Targeter }
import vectors { vec2 }
import ../helpers {
  at, frame, hidden, left, locked, locked_in, looking_at, right, suggested, usual,
}

const middle = at("middle", 400.0)

// Returns what a flick from the middle of the screen locks.
fn flicked_to(
  others: [targetlock.Candidate<Text>],
  direction: targetlock.Point,
  settings: Settings = usual,
) -> Text? {
  var targeter = looking_at([middle], settings)
  _ = targeter.update(frame([middle].list() + others))
  targeter.flick(direction)?.to?.id
}

test "a flick locks the neighbor in its direction" {
  others = [
    at("west", 300.0),
    at("east", 500.0),
    at("north", 400.0, 200.0),
    at("south", 400.0, 400.0),
  ]
  expect flicked_to(others, left) == "west"
  expect flicked_to(others, right) == "east"
  expect flicked_to(others, vec2(0.0, -0.3)) == "north"
  expect flicked_to(others, vec2(20.0, 50.0)) == "south"
}

test "a flick prefers what's near and in line, whatever its score" {
  expect flicked_to([at("boss", 700.0, priority: 9.0), at("near", 500.0)], right) == "near"
  expect flicked_to([at("askew", 480.0, 380.0), at("in line", 600.0)], right) == "in line"
}

test "a pixel to the side of a flick costs as much as two along it" {
  askew = at("askew", 500.0, each(200.0, 400.0))
  expect flicked_to([askew, at("in line", 699.0)], right) == "in line"
  expect flicked_to([at("in line", 701.0), askew], right) == "askew"
}

test "a flick's tie goes to the earlier candidate" {
  above = at("above", 500.0, 250.0)
  below = at("below", 500.0, 350.0)
  expect flicked_to([above, below], right) == "above"
  expect flicked_to([below, above], right) == "below"
}

test "a flick reaches only as far to the side as it's set to" {
  expect flicked_to([at("at 59 degrees", 460.0, 400.0)], right) is not none
  expect flicked_to([at("at 61 degrees", 455.0, 400.0)], right) is none

  widest = Settings { ..usual, flick_degrees: 90.0 }
  expect flicked_to([at("almost above", 401.0, 0.0)], right, widest) is not none
  expect flicked_to([at("above", 400.0, 0.0), at("same place", 400.0)], right, widest) is none
}

test "a flick passes over what's hidden or out of range" {
  others = [hidden(at("hidden", 450.0)), at("distant", 500.0, distance: 11.0), at("seen", 700.0)]
  expect flicked_to(others, right) == "seen"
}

test "a flick toward nothing, or with no direction, changes nothing" {
  var targeter = looking_at([middle, at("east", 500.0)])
  expect targeter.flick(each(left, vec2(0.0, 0.0), vec2(0.0 / 0.0, 0.0))) is none
  expect targeter.target() == suggested("middle")
}

test "flicks go by where things are now, after they've changed places" {
  var targeter = looking_at([middle, at("other", 500.0)])
  _ = targeter.update(frame([middle, at("other", 300.0)]))
  expect targeter.flick(right) is none
  expect targeter.flick(left)
    == Change { from: suggested("middle"), to: locked("other"), reason: :flicked }
}

test "a flick starts from the suggestion that the player saw" {
  var targeter = looking_at([at("seen", 200.0)])
  for _ in 0..2 {
    _ = targeter.update(frame([at("seen", 200.0), middle, at("east", 600.0)], 150ms))
  }

  expect targeter.flick(right)
    == Change { from: suggested("middle"), to: locked("middle"), reason: :flicked }
}

test "two flicks between displays take two steps" {
  var targeter = looking_at([middle, at("next", 500.0), at("last", 600.0)])
  _ = targeter.flick(right)
  expect targeter.flick(right)?.to == locked("last")
  expect targeter.press() == "middle"
}

test "with no marker, a flick starts from the aim" {
  var targeter = Targeter<Text>.new(usual)
  expect targeter.flick(right) is none
  _ = targeter.update(frame([at("west", 300.0), at("east", 420.0), at("far east", 600.0)]))
  expect targeter.flick(right)?.to == locked("east")
}

const enemy = at("a", 700.0, priority: 1.0)
const bystanders: List<targetlock.Candidate<Text>> = [at("b", 500.0), at("c", 780.0)]

test "after a lock is lost, a flick starts where its marker was drawn" {
  var targeter = locked_in([enemy].list() + bystanders)
  expect targeter.update(frame(bystanders))
    == Change { from: locked("a"), to: suggested("b"), reason: :lost(:removed) }
  expect targeter.press() is none

  (direction, id) = each((right, "c"), (left, "b"))
  expect targeter.flick(direction)?.to == locked(id)
}

test "after a loss, a flick doesn't fall back on what's behind the marker" {
  var targeter = locked_in([enemy, at("b", 500.0)])
  _ = targeter.update(frame([at("b", 500.0)]))
  expect targeter.flick(right) is none
  expect targeter.target() == suggested("b")
}

test "a flick starts where a lost target was drawn, and not where it went after that" {
  var targeter = looking_at([enemy].list() + bystanders)
  moved = at("a", 450.0, priority: 1.0)
  _ = targeter.update(frame([moved].list() + bystanders))

  (gone, loss) = each(
    (at("a", 450.0, distance: 20.0, priority: 1.0), targetlock.Loss.out_of_range),
    (hidden(moved), targetlock.Loss.hidden_too_long),
  )

  if loss is :hidden_too_long { _ = targeter.update(frame([gone].list() + bystanders)) }
  expect targeter.update(frame([gone].list() + bystanders, 750ms))?.reason == :lost(loss)
  expect targeter.flick(right)?.to == locked("c")
}

test "a flick starts where a lost target was drawn, even if its id has come back" {
  var targeter = looking_at([enemy].list() + bystanders)
  _ = targeter.update(frame([]))
  _ = targeter.update(frame([at("a", 450.0, priority: 1.0)].list() + bystanders))
  expect targeter.target() == suggested("a")
  expect targeter.flick(right)?.to == locked("c")
}

test "a lost marker's place outlasts any number of frames" {
  var targeter = looking_at([at("a", 700.0)])
  _ = targeter.update(frame([]))
  _ = targeter.update(frame([at("b", 500.0), at("d", 300.0)]))
  expect targeter.flick(right) is none
  expect targeter.flick(left)?.to == locked("b")
}

test "after a display with no marker, a flick starts from the aim again" {
  var targeter = looking_at([at("a", 700.0)])
  _ = targeter.update(frame([]))
  expect targeter.display() is none
  _ = targeter.update(frame([at("b", 500.0), at("d", 300.0)]))
  expect targeter.flick(right)?.to == locked("b")
}
