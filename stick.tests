import random
import vectors { vec2 }

// Gives these tilts to a new stick, and returns the readings that flick, counting from 1.
fn flicks_at(
  tilts: [Point],
  elapsed: Duration = 16ms,
  settings: StickSettings = StickSettings {},
) -> List<Int> {
  var stick = Stick.new(settings), found = List<Int>()
  for index, tilt in tilts {
    flick = stick.read(tilt, elapsed) else continue
    expect flick == tilt
    found.push(index + 1)
  }

  found
}

fn along_x(tilts: [F64]) -> List<Point> { tilts.map(x => vec2(x, 0.0)) }

test "a quick push is one flick, however long it's held" {
  expect flicks_at(along_x([0.0, 0.5, 0.7, 1.0, 1.0, 1.0]), each(1ms, 150ms)) == [3]
}

test "a flick has the stick's direction" {
  var stick = Stick.new()
  expect stick.read(vec2(0.5, -0.5), 1s) == vec2(0.5, -0.5)
}

test "a slow push isn't a flick" {
  expect flicks_at(along_x([0.0, 0.4, 0.5, 0.6, 1.0]), 50ms) == [5]
  expect flicks_at(along_x([0.0, 0.4, 0.5, 0.6, 1.0]), 51ms).is_empty()
}

test "wobbling near the rim doesn't flick again" {
  expect flicks_at(along_x([0.8, 0.6, 0.4, 0.4, 0.4, 0.8, 0.6, 0.8]), 20ms) == [1]
}

test "a stick that springs past the middle doesn't flick back" {
  expect flicks_at(along_x([1.0, 0.1, -0.8, -0.2, 0.1, -0.8, 0.0]), 20ms) == [1]
}

test "a stick that has settled can flick again" {
  expect flicks_at(along_x([1.0, 0.3, 0.0, -1.0, 0.0, 0.0, -1.0]), 30ms) == [1, 4, 7]
}

test "a nudge doesn't get in the way of the next flick" {
  expect flicks_at(along_x([0.5, 0.0, 1.0]), 20ms) == [3]
}

test "rest_tilt says how far the stick has to come back" {
  settings = StickSettings { rest_tilt: each(0.125, 0.5) }
  rest = settings.rest_tilt
  expect flicks_at(along_x([1.0, rest, rest, 1.0]), 30ms, settings) == [1, 4]
  expect flicks_at(along_x([1.0, rest + 0.01, rest + 0.01, 1.0]), 30ms, settings) == [1]
}

test "flick_tilt says how far a flick has to go" {
  flick_tilt = each(0.5, 1.0)
  expect flicks_at(along_x([flick_tilt - 0.01, flick_tilt]), 20ms, StickSettings { flick_tilt })
    == [2]
}

test "a push to the rim reaches a flick_tilt of 1 in any direction" {
  angle = F64(each(0..360)).to_radians()
  tilts = [vec2(0.0, 0.0), vec2(angle.cos(), angle.sin())]
  expect flicks_at(tilts, settings: StickSettings { flick_tilt: 1.0 }) == [2]
}

test "a tilt may be short of flick_tilt by less than a millionth" {
  settings = StickSettings { flick_tilt: 1.0 }
  expect flicks_at(along_x([0.0, 0.9999995]), settings: settings) == [2]
  expect flicks_at(along_x([0.0, 0.999998]), settings: settings).is_empty()
}

test "a tilt that's at rest never reaches flick_tilt, however near that is" {
  settings = StickSettings { rest_tilt: 0.5, flick_tilt: 0.5000001 }
  expect flicks_at(along_x([0.0, 0.5, 1.0, -0.5, -0.5, -0.5, -0.5]), settings: settings) == [3]
}

test "flick_time says how quick a flick has to be" {
  settings = StickSettings { flick_time: each(0s, 40ms, 2s) }
  expect flicks_at(along_x([0.5, 1.0]), settings.flick_time, settings) == [2]
  expect flicks_at(along_x([0.5, 1.0]), settings.flick_time + 1us, settings).is_empty()
}

test "settle_time says how long the stick has to rest" {
  settings = StickSettings { settle_time: each(5ms, 2s) }
  expect flicks_at(along_x([1.0, 0.0, 0.0, -1.0]), settings.settle_time, settings) == [1, 4]
  expect flicks_at(along_x([1.0, 0.0, 0.0, -1.0]), settings.settle_time - 1us, settings) == [1]
}

test "a stick that's swung across and held flicks back, and can be swung back again" {
  tilts = [0.0, 1.0, 1.0, 0.0, 0.0, -1.0, -1.0, -1.0, -1.0, 1.0, 1.0, 1.0]
  expect flicks_at(along_x(tilts)) == [2, 8, 12]
}

test "a swing has to be within 30 degrees of opposite" {
  expect flicks_at(along_x([0.0, 1.0]) + List.filled(3, vec2(-0.8, 0.4))) == [2, 5]
  expect flicks_at(along_x([0.0, 1.0]) + List.filled(5, vec2(-0.8, 0.5))) == [2]
}

test "a swing that settles on the way is one ordinary flick" {
  expect flicks_at(along_x([0.0, 1.0, 1.0, 0.0, 0.0, 0.0, -1.0, -1.0, -1.0, -1.0])) == [2, 7]
}

test "a break starts a swing's time again" {
  expect flicks_at(along_x([0.0, 1.0, 0.0, -0.8, -0.8, -0.2, -0.8, -0.8, 0.0])) == [2]
}

test "settle_time says how long a swing has to be held" {
  settings = StickSettings { settle_time: each(5ms, 2s) }
  expect flicks_at(along_x([1.0, -1.0, -1.0]), settings.settle_time, settings) == [1, 3]
  expect flicks_at(along_x([1.0, -1.0, -1.0]), settings.settle_time - 1us, settings) == [1]
}

test "a slow push across isn't a swing once the stick has settled" {
  tilts = List.filled(12, -0.4) + List.filled(5, -1.0)
  expect flicks_at(along_x([0.0, 1.0, 0.0, 0.0, 0.0]) + along_x(tilts)) == [2]
}

test "a slow push gives nothing to swing back from" {
  tilts = [0.0].list() + List.filled(12, 0.4) + [1.0].list() + List.filled(5, -1.0)
  expect flicks_at(along_x(tilts)).is_empty()
}

test "a tilt that's at rest breaks a swing, however near it is to flick_tilt" {
  settings = StickSettings { rest_tilt: 0.5, flick_tilt: 0.5000001 }
  expect flicks_at(along_x([0.0, 1.0, -1.0, -0.5, -0.5]), settings: settings) == [2]
  expect flicks_at(along_x([0.0, 1.0, -1.0, -0.6, -0.6]), settings: settings) == [2, 5]
}

test "a roll round the rim is a swing only if it stays across" {
  (up, down) = (vec2(0.0, -1.0), vec2(0.0, 1.0))
  half_turn = along_x([0.0, 1.0]) + [down] + along_x([-1.0, -1.0])
  expect flicks_at(half_turn + along_x([-1.0])) == [2, 6]
  expect flicks_at(half_turn + [up] + along_x([1.0, 1.0, 1.0])) == [2]
}

test "with no settle time, every swing flicks at once" {
  settings = StickSettings { settle_time: 0s }
  expect flicks_at(along_x([0.0, 1.0, -1.0, 1.0]), settings: settings) == [2, 3, 4]
}

test "a reading's tilt is checked before its elapsed time" {
  expect flicks_at(along_x([0.0 / 0.0]), -1ms) fails :bad_tilt
}

test "bad readings and settings are refused" {
  expect flicks_at(along_x([0.0 / 0.0]), 20ms) fails :bad_tilt
  expect flicks_at(along_x([0.0]), -1ms) fails :negative_elapsed
  expect Stick.new(StickSettings { flick_tilt: 1.1 }) fails BadSetting { name: "flick_tilt", .. }
  expect Stick.new(StickSettings { rest_tilt: 0.7 }) fails BadSetting { name: "rest_tilt", .. }
  expect Stick.new(StickSettings { flick_time: -1ms }) fails BadSetting { name: "flick_time", .. }
  expect Stick.new(StickSettings { settle_time: -1ms }) fails BadSetting { name: "settle_time", .. }
}

fn tilt_toward(degrees: Int, amount: F64 = 1.0) -> Point {
  angle = F64(degrees).to_radians()
  vec2(angle.cos(), angle.sin()).scale(amount)
}

data Sample { index: Int, time: Duration, amount: F64, degrees: Int }

fn Sample.reaches(self, settings: StickSettings) -> Bool {
  @amount > max(settings.flick_tilt - 1e-6, settings.rest_tilt)
}

fn Sample.is_across(self, flick: Sample, settings: StickSettings) -> Bool {
  turn = (@degrees - flick.degrees).floor_mod(360)
  @index > flick.index and @reaches(settings) and 150 <= turn <= 210
}

// Returns the first sample of a push that completes a swing back from this flick.
fn swing_in(push: [Sample], flick: Sample, settings: StickSettings) -> Sample? {
  for run in push.chunks_by(sample => sample.is_across(flick, settings)) {
    end = run.first_where(sample => sample.time - run[0].time >= settings.settle_time)
    if run[0].is_across(flick, settings) and end is some(sample) { return sample }
  }

  none
}

// A model that looks at the whole recording, one push at a time. It returns each flick's index.
fn modeled_flicks(samples: [Sample], settings: StickSettings) -> List<Int> {
  var found = List<Int>(), is_armed = true, unsettled: Sample? = none
  for run in samples.chunks_by(sample => sample.amount <= settings.rest_tilt) {
    start = run[0].time
    length = run[run.size - 1].time - start
    if run[0].amount <= settings.rest_tilt {
      is_armed = is_armed or length >= settings.settle_time
      if is_armed { unsettled = none }
      continue
    }

    peak = run.first_where(sample => sample.reaches(settings))
    if is_armed and peak is some(sample) and sample.time - start <= settings.flick_time {
      found.push(sample.index)
      unsettled = sample
    }

    while unsettled is some(flick) and swing_in(run, flick, settings) is some(swing) {
      found.push(swing.index)
      unsettled = swing
    }

    is_nudge = peak is none and length <= settings.flick_time
    is_armed = is_armed and is_nudge
  }

  found
}

// Some pairs of these are a degree inside 30 of opposite, and some are a degree outside.
const headings = [0, 29, 149, 180, 211, 270]

test "a stick agrees with the model, at any settings" (seed: u64) {
  var rng = random.new(seed)
  rest_step = rng.below(8)
  settings = StickSettings {
    rest_tilt: F64(rest_step) / 8.0,
    flick_tilt: F64(rng.between(rest_step + 1, 8)) / 8.0,
    flick_time: 10ms * rng.below(8),
    settle_time: 10ms * rng.below(8),
  }

  var stick = Stick.new(settings), samples = List<Sample>(), found = List<Int>()
  var time = 0s, step = 0, degrees = 0
  for index in 0..200 {
    // The stick mostly drifts, and sometimes jumps. The grid makes it land right on the limits.
    step = if rng.chance(0.3) { rng.below(9) } else { (step + rng.between(-1, 1)).clamp(0, 8) }
    if rng.chance(0.3) { degrees = headings[rng.below(headings.size)] }
    tilt = tilt_toward(degrees, F64(step) / 8.0)
    elapsed = 10ms * rng.below(4)
    time += elapsed
    samples.push(Sample { index, time, amount: tilt.length(), degrees })
    if stick.read(tilt, elapsed) is some(direction) {
      expect direction == tilt
      found.push(index)
    }
  }

  expect found == modeled_flicks(samples, settings)
}

test "a push or a swing to any flick_tilt flicks, even if a driver has rounded it" (seed: u64) {
  var rng = random.new(seed)
  flick_tilt = min(0.31 + rng.float(), 1.0)
  degrees = rng.below(360)
  (there, back) = (tilt_toward(degrees, flick_tilt), tilt_toward(degrees + 180, flick_tilt))
  tilts = [there, back, back, back].map(tilt => vec2(F64(F32(tilt.x)), F64(F32(tilt.y))))
  expect flicks_at(tilts, settings: StickSettings { flick_tilt }) == [1, 4]
}

test "a stick that springs past the middle for less than the settle time never flicks back" (
  seed: u64,
) {
  var rng = random.new(seed)
  settle_ms = rng.between(1, 100)
  var stick = Stick.new(StickSettings { settle_time: 1ms * settle_ms })
  degrees = rng.below(360)
  expect stick.read(tilt_toward(degrees), 16ms) is not none
  for _ in 0..20 {
    // However long it was since the last reading, it has only just been seen past the middle.
    var elapsed_ms = rng.below(200), past_ms = 0
    while past_ms < settle_ms {
      tilt = tilt_toward(degrees + 180 + rng.between(-40, 40), min(rng.float() * 3.0, 1.0))
      expect stick.read(tilt, 1ms * elapsed_ms) is none
      elapsed_ms = rng.below(40)
      past_ms += elapsed_ms
    }

    rebound = tilt_toward(degrees, 0.4 + rng.float() * 0.6)
    expect stick.read(rebound, 1ms * rng.below(200)) is none
  }
}
