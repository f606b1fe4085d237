import random
import targetlock { Candidate, Change, Settings, Stick, Targeter }
import vectors { vec2 }
import ../helpers {
  at, cycled, frame, hidden, left, locked, locked_in, looking_at, loot, right, suggested, usual,
}

// A flick right from a goes to b, but an ordinary flick left from b goes to c.
const a = at("a", 400.0, 300.0)
const b = at("b", 600.0, 400.0)
const c = at("c", 450.0, 400.0)
const yard = [a, b, c]

// Returns a targeter that has locked a, and has then flicked right to b.
fn slip(settings: Settings = usual, crowd: [Candidate<Text>] = yard) -> Targeter<Text> {
  var targeter = locked_in(crowd, settings)
  expect targeter.flick(right) == Change { from: locked("a"), to: locked("b"), reason: :flicked }
  targeter
}

test "a flick back locks the earlier target, starts a new round and isn't a display" {
  var targeter = slip()
  _ = targeter.display()
  expect targeter.flick(left) == Change { from: locked("b"), to: locked("a"), reason: :flicked }
  expect targeter.press() == "b"
  expect cycled(edit targeter, 3) == "cba"
}

test "swinging the stick straight over takes a flick back" {
  var targeter = locked_in(yard), stick = Stick.new(), visits = ""
  for tilt in [0.0, 1.0, 1.0, 0.0, 0.0, -1.0, -1.0, -1.0] {
    _ = targeter.update(frame(yard))
    direction = stick.read(vec2(tilt, 0.0), 16ms) else continue
    visits.add(targeter.flick(direction)?.to?.id else ".")
  }

  expect visits == "ba"
}

test "the earlier target may have been only suggested" {
  var targeter = looking_at(yard)
  expect targeter.flick(right) == Change { from: suggested("a"), to: locked("b"), reason: :flicked }
  expect targeter.flick(left)?.to == locked("a")
}

test "the frames since the flick have to add up to less than 600 ms" {
  (second, id) = each((299ms, "a"), (300ms, "c"))
  var targeter = slip()
  _ = targeter.update(frame(yard, 300ms))
  _ = targeter.update(frame(yard, second))
  expect targeter.flick(left)?.to == locked(id)
}

test "a refused frame takes no time" {
  var targeter = slip()
  expect targeter.update(frame([a, b, c, a], 1s)) fails :duplicate_id(3)
  expect targeter.flick(left)?.to == locked("a")
}

test "the time to take back a flick is a setting" {
  (elapsed, id) = each((999ms, "a"), (1s, "c"))
  var targeter = slip(Settings { ..usual, take_back_time: 1s })
  _ = targeter.update(frame(yard, elapsed))
  expect targeter.flick(left)?.to == locked(id)
}

test "a time of 0 turns taking back off" {
  var targeter = slip(Settings { ..usual, take_back_time: 0s })
  expect targeter.flick(left)?.to == locked("c")
}

test "going back can be taken back, with the time counted afresh" {
  var targeter = slip()
  _ = targeter.update(frame(yard, 400ms))
  expect targeter.flick(left)?.to == locked("a")
  _ = targeter.update(frame([a, b, c, at("d", 500.0, 300.0)], 400ms))
  expect targeter.flick(right)?.to == locked("b")
  expect targeter.flick(left)?.to == locked("a")
}

test "a flick back is within 30 degrees of opposite, whatever its length" {
  (x, y, id) = each(
    (-1.0, 0.5, "a"),
    (-0.01, 0.0, "a"),
    (-1.0, 0.6, "c"),
    (-1.0, 0.5773, "a"),
    (-1.0, 0.5774, "c"),
  )

  var targeter = slip()
  expect targeter.flick(vec2(x, y))?.to == locked(id)
}

test "a flick goes back even outside its cone" {
  var targeter = slip()
  _ = targeter.update(frame([Candidate { ..a, position: vec2(560.0, 200.0) }, b, c]))
  expect targeter.flick(left)?.to == locked("a")
}

test "a flick is ordinary if the earlier target is left out or out of range" {
  var targeter = slip()
  if each(true, false) {
    _ = targeter.update(frame([b, c]))
  } else {
    _ = targeter.update(frame([Candidate { ..a, distance: 11.0 }, b, c]))
  }

  expect targeter.flick(left)?.to == locked("c")
}

test "the earlier target may have been away in between" {
  var targeter = slip()
  _ = targeter.update(frame([b, c]))
  _ = targeter.update(frame(yard))
  expect targeter.flick(left)?.to == locked("a")
}

test "an input that changes nothing leaves the chance" {
  var targeter = slip()
  expect targeter.flick(right) is none
  _ = targeter.display()
  expect targeter.lock() is none and targeter.switch_kind() is none
  expect targeter.flick(left)?.to == locked("a")
}

test "releasing ends the chance" {
  var targeter = slip()
  _ = targeter.display()
  _ = targeter.release()
  if each(true, false) { expect targeter.lock()?.to == locked("b") }
  expect targeter.flick(left)?.to == locked("c")
}

test "cycling ends the chance" {
  var targeter = slip()
  expect cycled(edit targeter, 3) == "acb"
  expect targeter.flick(left)?.to == locked("c")
}

test "a flick from the aim can't be taken back" {
  var targeter = Targeter<Text>.new(usual)
  _ = targeter.update(frame(yard))
  expect targeter.flick(right)?.to == locked("b")
  expect targeter.flick(left)?.to == locked("c")
}

test "only the latest flick can be taken back" {
  var targeter = slip(crowd: [a, b, c, at("e", 750.0, 400.0)])
  expect targeter.flick(right)?.to == locked("e")
  expect targeter.flick(left)?.to == locked("b")
  expect targeter.flick(left)?.to == locked("c")
}

test "losing the lock's target ends the chance, even if the lock is passed on" {
  passes_lock = each(false, true)
  var targeter = slip(Settings { ..usual, passes_lock })
  _ = targeter.display()
  expect targeter.update(frame([a, c]))?.to
    == if passes_lock { locked("a") } else { suggested("a") }
  expect targeter.flick(left)?.to == locked("c")
}

test "locking what's still displayed ends the chance" {
  var targeter = slip()
  expect targeter.lock()?.to == locked("a")

  // With the chance left over, this would pick a, which is locked already.
  _ = targeter.update(frame([a, b, at("west", 300.0)]))
  expect targeter.flick(left)?.to == locked("west")
}

test "switching kinds ends the chance" {
  chest = at("chest", 100.0, kind: loot)
  var targeter = slip()
  _ = targeter.update(frame([
    Candidate { ..a, priority: -9.0 },
    Candidate { ..b, priority: 9.0 },
    c,
    chest,
  ]))
  expect targeter.switch_kind()?.to == locked("chest", kind: loot)
  expect targeter.switch_kind()?.to == locked("b")
  expect targeter.flick(left)?.to == locked("c")
}

test "the chance outlasts an obstruction of the lock's target, wherever that's put" {
  position = each(b.position, vec2(0.0 / 0.0, 0.0))
  var targeter = slip()
  expect targeter.update(frame([a, hidden(Candidate { ..b, position }), c]))?.reason == :obstructed
  expect targeter.flick(left)?.to == locked("a")
}

test "a flick from a lost marker can't be taken back, even if its id has come back" {
  var targeter = locked_in(yard)
  _ = targeter.update(frame([b, c]))
  _ = targeter.update(frame(yard))
  expect targeter.flick(right)?.to == locked("b")
  expect targeter.flick(left)?.to == locked("c")
}

test "a flick from a newly passed lock is taken back to what was displayed" {
  var targeter = slip(Settings { ..usual, passes_lock: true })
  heir = at("heir", 100.0, priority: 9.0)
  expect targeter.update(frame([a, c, heir, Candidate { ..b, id: "d" }]))?.to == locked("heir")
  expect targeter.flick(right)?.to == locked("d")
  expect targeter.flick(left)?.to == locked("a")
}

test "a flick doesn't go back to something that's hidden or off the screen" {
  var targeter = slip()
  _ = targeter.update(frame([
    each(hidden(a), Candidate { ..a, position: vec2(-1.0, 300.0) }),
    b,
    c,
  ]))
  expect targeter.flick(left)?.to == locked("c")
}

test "a flick goes back to what's exactly beside the marker, but never against its direction" {
  (x, y, id) =
    each((600.0, 300.0, "a"), (600.0, 400.0, "a"), (600.5, 300.0, "c"), (700.0, 400.0, "c"))
  var targeter = slip()
  _ = targeter.update(frame([Candidate { ..a, position: vec2(x, y) }, b, c]))
  expect targeter.flick(left)?.to == locked(id)
}

test "a flick doesn't go back to a suggestion of another kind" {
  var targeter = looking_at([Candidate { ..a, kind: loot }, b, c])
  expect targeter.flick(right)?.to == locked("b")
  expect targeter.flick(left)?.to == locked("c")
}

test "a flick goes back only if the latest frame has the earlier target as the lock's kind" {
  has_changed_back = each(false, true)
  var targeter = slip()
  _ = targeter.update(frame([Candidate { ..a, kind: loot }, b, c]))
  if has_changed_back { _ = targeter.update(frame(yard)) }
  expect targeter.flick(left)?.to == locked(if has_changed_back { "a" } else { "c" })
}

test "a flick with no direction doesn't go back, and leaves the chance" {
  var targeter = slip()
  expect targeter.flick(each(vec2(0.0, 0.0), vec2(0.0 / 0.0, 0.0), vec2(-1e200, 0.0))) is none
  expect targeter.flick(left)?.to == locked("a")
}

// Returns five to twenty enemies in the open. They stand on a grid, so some line up or coincide.
fn standing_crowd(edit rng: random.Rng) -> List<Candidate<Text>> {
  List.filled_by(5 + rng.below(16), id => {
    at("{id}", 50.0 * F64(rng.below(16)), 50.0 * F64(rng.below(12)), 10.0 * rng.float())
  })
}

test "in a standing crowd, a prompt flick straight back always returns" (seed: u64) {
  var rng = random.new(seed)
  crowd = standing_crowd(edit rng)
  var targeter = looking_at(crowd, Settings { ..usual, flick_degrees: each(20.0, 60.0, 90.0) })
  for _ in 0..50 {
    start = targeter.target()?.id else panic("everything is selectable")
    direction = vec2(F64(rng.below(9) - 4), F64(rng.below(9) - 4)).scale(0.1 + rng.float())
    if targeter.flick(direction) is none { continue }
    _ = targeter.update(frame(crowd, 1ms * rng.below(600)))
    if rng.chance(0.5) { _ = targeter.display() }
    expect targeter.flick(-direction)?.to == locked(start)
    if rng.chance(0.5) { _ = targeter.cycle() }
  }
}

test "a flick that's late or isn't opposite goes where it would with taking back off" (seed: u64) {
  var rng = random.new(seed)
  crowd = standing_crowd(edit rng)
  var targeter = looking_at(crowd)
  var plain = looking_at(crowd, Settings { ..usual, take_back_time: 0s })
  var last_degrees = 0.0
  for _ in 0..50 {
    is_late = rng.chance(0.5)
    next = frame(crowd, if is_late { 600ms } else { 16ms })
    expect targeter.update(next) == plain.update(next)

    degrees = last_degrees + if is_late { 180.0 } else { 299.8 * rng.float() - 149.9 }
    direction = vec2(degrees.to_radians().cos(), degrees.to_radians().sin())
    change = targeter.flick(direction)
    expect change == plain.flick(direction)
    if change is not none { last_degrees = degrees }
  }
}
