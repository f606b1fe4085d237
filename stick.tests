import vectors { vec2 }

// Returns the indexes of the readings that complete a flick.
fn flicks_in(tilts: [F64], elapsed: Duration = 20ms) -> List<Int> {
  var stick = Stick.new(), found = List<Int>()
  for index, tilt in tilts {
    if stick.read(vec2(tilt, 0.0), elapsed) is not none { found.push(index) }
  }

  found
}

test "a quick push is one flick, however long it's held" {
  expect flicks_in([0.0, 0.5, 0.7, 1.0, 1.0, 1.0], each(1ms, 150ms)) == [2]
}

test "a flick has the stick's direction" {
  var stick = Stick.new()
  expect stick.read(vec2(0.5, -0.5), 1s) == vec2(0.5, -0.5)
}

test "a slow push isn't a flick" {
  expect flicks_in([0.0, 0.4, 0.5, 0.6, 1.0], 50ms) == [4]
  expect flicks_in([0.0, 0.4, 0.5, 0.6, 1.0], 51ms).is_empty()
}

test "wobbling near the rim doesn't flick again" {
  expect flicks_in([0.8, 0.6, 0.4, 0.4, 0.4, 0.8, 0.6, 0.8]) == [0]
}

test "a stick that springs past the middle doesn't flick back" {
  expect flicks_in([1.0, 0.1, -0.8, -0.2, 0.1, -0.8, 0.0]) == [0]
}

test "a stick that has settled can flick again" {
  expect flicks_in([1.0, 0.3, 0.0, -1.0, 0.0, 0.0, -1.0], 30ms) == [0, 3, 6]
}

test "a nudge doesn't get in the way of the next flick" { expect flicks_in([0.5, 0.0, 1.0]) == [2] }

test "bad readings and settings are refused" {
  expect flicks_in([0.0 / 0.0]) fails :bad_tilt
  expect flicks_in([0.0], -1ms) fails :negative_elapsed
  expect Stick.new(StickSettings { flick_tilt: 1.1 }) fails BadSetting { name: "flick_tilt", .. }
  expect Stick.new(StickSettings { rest_tilt: 0.7 }) fails BadSetting { name: "rest_tilt", .. }
  expect Stick.new(StickSettings { flick_time: -1ms }) fails BadSetting { name: "flick_time", .. }
  expect Stick.new(StickSettings { settle_time: -1ms }) fails BadSetting { name: "settle_time", .. }
}
