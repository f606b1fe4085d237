import targetlock { Change, Targeter }
import vectors { vec2 }
import ../helpers { at, cycled, frame, hidden, locked, locked_in, looking_at, suggested, usual }

const a = at("a", 100.0)
const b = at("b", 400.0)
const c = at("c", 500.0)
const d = at("d", 700.0)

test "cycling locks the suggestion, and then sweeps right and wraps around" {
  var targeter = looking_at([d, b, a, c])
  expect targeter.cycle() == Change { from: suggested("b"), to: locked("b"), reason: :cycled }
  expect cycled(edit targeter, 7) == "cdabcda"
}

test "a column is swept downward, and what's above the start comes last" {
  column = [
    at("5", 400.0, 50.0),
    at("2", 400.0, 550.0),
    at("6", 400.0, 200.0),
    at("1", 400.0, 400.0),
  ]

  var targeter = looking_at([at("0", 400.0), at("3", 600.0, 0.0), at("4", 100.0)].list() + column)
  expect cycled(edit targeter, 8) == "01234560"
}

test "cycling from a lock moves on from it" {
  var targeter = locked_in([a, b, c])
  expect cycled(edit targeter, 3) == "cab"
}

test "candidates that change places each get one turn" {
  var targeter = looking_at([a, b, c, d])
  expect cycled(edit targeter, 2) == "bc"
  _ = targeter.update(frame([a, at("b", 600.0), c, at("d", 50.0)]))
  expect cycled(edit targeter, 6) == "dabcda"
}

test "candidates in the same place each get one turn" {
  var targeter = looking_at([at("x", 400.0), at("y", 400.0), at("z", 400.0, priority: 1.0)])
  expect cycled(edit targeter, 6) == "zxyzxy"
}

test "a newcomer gets its turn before anything gets a second" {
  var targeter = looking_at([b, c])
  expect cycled(edit targeter, 2) == "bc"
  _ = targeter.update(frame([a, b, c]))
  expect cycled(edit targeter, 3) == "abc"
}

test "one that's hidden is passed over, and gets its turn when it's back" {
  var targeter = looking_at([a, b, hidden(c), d])
  expect cycled(edit targeter, 5) == "bdabd"
  _ = targeter.update(frame([a, b, c, d]))
  expect cycled(edit targeter, 4) == "cabd"
}

test "being passed over doesn't earn a second turn before another's first" {
  var targeter = looking_at([a, b, c, d])
  expect cycled(edit targeter, 3) == "bcd"

  // These two keep going behind a pillar together, and come out for one turn at a time.
  var turns = ""
  for _ in 0..4 {
    _ = targeter.update(frame([hidden(a), b, c, hidden(d)]))
    expect cycled(edit targeter, 4) == "bcbc"
    _ = targeter.update(frame([a, b, c, d]))
    turns.add(cycled(edit targeter, 1))
  }

  expect turns == "adad"
}

test "leaving and coming back doesn't earn a second turn" {
  var targeter = looking_at([a, b, c, d])
  expect cycled(edit targeter, 2) == "bc"
  _ = targeter.update(frame([a, c, d]))
  _ = targeter.update(frame([a, at("b", 600.0), c, d]))
  expect cycled(edit targeter, 3) == "dab"
}

test "a round outlasts a lost target" {
  var targeter = looking_at([a, b, c, d])
  expect cycled(edit targeter, 2) == "bc"
  _ = targeter.update(frame([a, b, d]))
  expect targeter.display()?.target == suggested("b")
  expect cycled(edit targeter, 4) == "dabd"
}

test "a round outlasts a target that's lost while all the others are hidden" {
  var targeter = looking_at([a, b, c, d])
  expect cycled(edit targeter, 2) == "bc"
  _ = targeter.update(frame([hidden(a), hidden(b), hidden(d)]))
  expect targeter.display() is none
  _ = targeter.update(frame([a, b, d]))
  _ = targeter.display()
  expect cycled(edit targeter, 4) == "dabd"
}

test "a round ends when there's nothing left nearby" {
  var targeter = looking_at([a, b, c, d])
  expect cycled(edit targeter, 2) == "bc"
  _ = targeter.update(each(frame([]), frame([at("a", 100.0, distance: 12.6)])))
  _ = targeter.update(frame([a, b, c, d]))
  _ = targeter.display()
  expect cycled(edit targeter, 4) == "bcda"
}

test "a round goes on while its target is held, even with nothing to select" {
  var targeter = looking_at([a, b, c, d])
  expect cycled(edit targeter, 2) == "bc"
  _ = targeter.update(frame([hidden(c)]))
  _ = targeter.update(frame([a, at("b", 600.0), c, d]))
  expect cycled(edit targeter, 3) == "dab"
}

test "a flick or a release starts a new round" {
  var targeter = looking_at([a, b, c, d])
  expect cycled(edit targeter, 3) == "bcd"
  _ = targeter.flick(vec2(-1.0, 0.0))
  expect cycled(edit targeter, 2) == "da"
  _ = targeter.release()
  _ = targeter.display()
  expect cycled(edit targeter, 4) == "abcd"
}

test "input that changes nothing doesn't end a round" {
  var targeter = looking_at([a, b, c, d])
  expect cycled(edit targeter, 2) == "bc"
  _ = targeter.update(frame([a, at("b", 600.0), c, d]))
  _ = targeter.display()
  expect targeter.lock() is none and targeter.flick(vec2(0.0, 1.0)) is none
  expect cycled(edit targeter, 2) == "da"
}

test "cycling while all the others are hidden doesn't forget who has had a turn" {
  var targeter = looking_at([a, b, c, d])
  expect cycled(edit targeter, 2) == "bc"
  _ = targeter.update(frame([hidden(a), hidden(b), c, hidden(d)]))
  expect cycled(edit targeter, 1) == "."
  _ = targeter.update(frame([a, at("b", 600.0), c, d]))
  expect cycled(edit targeter, 3) == "dab"
}

test "with nothing else to go to, cycling changes nothing" {
  var targeter = looking_at([])
  expect cycled(edit targeter, 1) == "."
  _ = targeter.update(frame([a]))
  expect cycled(edit targeter, 3) == "a.."
  _ = targeter.update(frame([hidden(a)]))
  expect cycled(edit targeter, 1) == "." and targeter.target() == locked("a", true)
}

test "once what was displayed is lost, cycling starts at the best" {
  var targeter = looking_at([c])
  _ = targeter.update(frame([a, b, d]))
  expect cycled(edit targeter, 3) == "bda"
}

test "with no marker, cycling starts at the best" {
  var targeter = Targeter<Text>.new(usual)
  _ = targeter.update(frame([a, b, c]))
  expect cycled(edit targeter, 3) == "bca"
}

test "cycling passes over a suggestion that's a little out of range, though a lock takes it" {
  var targeter = looking_at([at("a", 400.0), at("b", 500.0)])
  expect targeter.update(frame([at("a", 400.0, distance: 11.0), at("b", 500.0)])) is none
  if each(true, false) {
    expect targeter.cycle()?.to == locked("b")
  } else {
    expect targeter.lock()?.to == locked("a")
  }
}

test "cycling starts from what was displayed, even if the suggestion has moved since" {
  var targeter = looking_at([at("c", 700.0)])
  later = frame([at("c", 700.0), at("a", 400.0)], 150ms)
  expect targeter.update(later) is none
  expect targeter.update(later)?.to == suggested("a")
  expect targeter.cycle()?.to == locked("c")
  expect targeter.cycle()?.to == locked("a")
}

test "with nothing displayed, cycling starts at the best and not at a steady suggestion" {
  var targeter = Targeter<Text>.new(usual)
  _ = targeter.update(frame([at("s", 430.0)]))
  expect targeter.update(frame([at("s", 430.0), at("t", 400.0)])) is none
  expect targeter.target() == suggested("s")
  expect targeter.cycle()?.to == locked("t")
}
