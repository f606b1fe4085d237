import targetlock { Candidate, Change, Settings, Targeter }
import vectors { vec2 }
import ../helpers { at, cycled, frame, locked, looking_at, suggested, usual }
import ./room { left, locked_in, right, show }

// A flick right from a goes to b, but an ordinary flick left from b goes to c.
const a = at("a", 400.0, 300.0, distance: 3.0)
const b = at("b", 600.0, 400.0, distance: 3.0)
const c = at("c", 450.0, 400.0, distance: 3.0)
const yard = [a, b, c]

// Returns a targeter that has locked a, and has then flicked right to b.
fn slip(settings: Settings = usual, crowd: [Candidate<Text>] = yard) -> Targeter<Text> {
  var targeter = locked_in(crowd, settings)
  expect targeter.flick(right) == Change { from: locked("a"), to: locked("b"), reason: :flicked }
  targeter
}

test "a flick back locks the earlier target, starts a new round and isn't a display" {
  var targeter = slip()
  _ = targeter.display()
  expect targeter.flick(left) == Change { from: locked("b"), to: locked("a"), reason: :flicked }
  expect targeter.press() == "b"
  expect cycled(edit targeter, 3) == "cba"
}

test "the earlier target may have been only suggested" {
  var targeter = looking_at(yard)
  expect targeter.flick(right) == Change { from: suggested("a"), to: locked("b"), reason: :flicked }
  expect targeter.flick(left)?.to == locked("a")
}

test "the frames since the flick have to add up to less than 600 ms" {
  (second, id) = each((299ms, "a"), (300ms, "c"))
  var targeter = slip()
  _ = targeter.update(frame(yard, 300ms))
  _ = targeter.update(frame(yard, second))
  expect targeter.flick(left)?.to == locked(id)
}

test "a refused frame takes no time" {
  var targeter = slip()
  expect targeter.update(frame([a, b, c, a], 1s)) fails :duplicate_id(3)
  expect targeter.flick(left)?.to == locked("a")
}

test "the time to take back a flick is a setting" {
  (elapsed, id) = each((999ms, "a"), (1s, "c"))
  var targeter = slip(Settings { ..usual, take_back_time: 1s })
  _ = targeter.update(frame(yard, elapsed))
  expect targeter.flick(left)?.to == locked(id)
}

test "a time of 0 turns taking back off" {
  var targeter = slip(Settings { ..usual, take_back_time: 0s })
  expect targeter.flick(left)?.to == locked("c")
}

test "going back can be taken back, with the time counted afresh" {
  var targeter = slip()
  _ = targeter.update(frame(yard, 400ms))
  expect targeter.flick(left)?.to == locked("a")
  _ = targeter.update(frame([a, b, c, at("d", 500.0, 300.0, distance: 3.0)], 400ms))
  expect targeter.flick(right)?.to == locked("b")
  expect targeter.flick(left)?.to == locked("a")
}

test "a flick back is within 30 degrees of opposite, whatever its length" {
  (x, y, id) = each(
    (-1.0, 0.5, "a"),
    (-0.01, 0.0, "a"),
    (-1.0, 0.6, "c"),
    (-1.0, 0.5773, "a"),
    (-1.0, 0.5774, "c"),
  )

  var targeter = slip()
  expect targeter.flick(vec2(x, y))?.to == locked(id)
}

test "a flick goes back even outside its cone" {
  var targeter = slip()
  _ = show(edit targeter, [Candidate { ..a, position: vec2(560.0, 200.0) }, b, c])
  expect targeter.flick(left)?.to == locked("a")
}

test "a flick is ordinary if the earlier target is left out or out of range" {
  var targeter = slip()
  if each(true, false) {
    _ = show(edit targeter, [b, c])
  } else {
    _ = show(edit targeter, [Candidate { ..a, distance: 11.0 }, b, c])
  }

  expect targeter.flick(left)?.to == locked("c")
}

test "the earlier target may have been away in between" {
  var targeter = slip()
  _ = show(edit targeter, [b, c])
  _ = show(edit targeter, yard)
  expect targeter.flick(left)?.to == locked("a")
}

test "an input that changes nothing leaves the chance" {
  var targeter = slip()
  expect targeter.flick(right) is none
  _ = targeter.display()
  expect targeter.lock() is none and targeter.switch_kind() is none
  expect targeter.flick(left)?.to == locked("a")
}

test "releasing ends the chance" {
  var targeter = slip()
  _ = targeter.display()
  _ = targeter.release()
  if each(true, false) { expect targeter.lock()?.to == locked("b") }
  expect targeter.flick(left)?.to == locked("c")
}

test "cycling ends the chance" {
  var targeter = slip()
  expect cycled(edit targeter, 3) == "acb"
  expect targeter.flick(left)?.to == locked("c")
}

test "a flick from the aim can't be taken back" {
  var targeter = Targeter<Text>.new(usual)
  _ = show(edit targeter, yard)
  expect targeter.flick(right)?.to == locked("b")
  expect targeter.flick(left)?.to == locked("c")
}

test "only the latest flick can be taken back" {
  var targeter = slip(crowd: [a, b, c, at("e", 750.0, 400.0, distance: 3.0)])
  expect targeter.flick(right)?.to == locked("e")
  expect targeter.flick(left)?.to == locked("b")
  expect targeter.flick(left)?.to == locked("c")
}

test "losing the lock's target ends the chance, even if the lock is passed on" {
  passes_lock = each(false, true)
  var targeter = slip(Settings { ..usual, passes_lock })
  _ = targeter.display()
  expect show(edit targeter, [a, c])?.to == if passes_lock { locked("a") } else { suggested("a") }
  expect targeter.flick(left)?.to == locked("c")
}
