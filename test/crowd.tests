// Makes random settings, and the frames of a random crowd that moves.
import random { Rng }
import targetlock { Candidate, Frame, Point, Settings }
import vectors { vec2 }

const crowd_size = 7

pub fn pick<T: Copy>(edit rng: Rng, choices: [T]) -> T { choices[rng.below(choices.size)] }

// Each setting is sometimes its default, and sometimes the least that it can be.
pub fn random_settings(edit rng: Rng, passes_lock: Bool) -> Settings {
  Settings {
    range: pick(edit rng, [0.5, 10.0, 3000.0]),
    range_slack: pick(edit rng, [0.0, 0.125, 0.25]),
    grace: pick(edit rng, [0s, 225ms, 750ms, 2s]),
    aim_weight: pick(edit rng, [0.0, 1.0, 2.5]),
    distance_weight: pick(edit rng, [0.0, 0.5, 3.0]),
    switch_margin: pick(edit rng, [0.0, 0.1, 0.4]),
    switch_delay: pick(edit rng, [0s, 150ms, 600ms]),
    flick_degrees: pick(edit rng, [20.0, 60.0, 90.0]),
    passes_lock,
    take_back_time: pick(edit rng, [0s, 225ms, 600ms, 5s]),
  }
}

pub const screens = [vec2(800.0, 600.0), vec2(1920.0, 1080.0), vec2(3.0, 8.0)]

// Places come from a coarse grid, so that candidates often line up or coincide. Some are on the
// screen's edges, and some are past them.
fn random_place(edit rng: Rng, screen: Point) -> Point {
  x = pick(edit rng, [-1.0, 0.0, 1.0, 2.0, 2.0, 3.0, 4.0, 4.0, 4.0, 5.0, 6.0, 6.0, 7.0, 8.0])
  y = pick(edit rng, [-1.0, 0.0, 0.0, 1.0, 1.0, 1.0, 4.0, 4.0, 4.0, 4.0, 7.0, 7.0, 7.0, 8.0])
  vec2(x, y).times(screen).scale(0.125)
}

const not_finite = [F64.infinity(), -F64.infinity(), 0.0 / 0.0]

// Something that isn't visible may have no finite x, or y, or either.
fn random_member(
  edit rng: Rng,
  id: Int,
  screen: Point,
  range: F64,
  kinds: [Int],
) -> Candidate<Int> {
  is_visible = rng.below(5) > 0
  var position = random_place(edit rng, screen)
  if not is_visible and rng.chance(0.3) { position.x = pick(edit rng, not_finite) }
  if not is_visible and rng.chance(0.3) { position.y = pick(edit rng, not_finite) }
  Candidate {
    id,
    position,
    distance: range * F64(rng.below(23)) / 16.0,
    priority: rng.float() * 0.3,
    is_visible,
    range: if rng.chance(0.2) { range * pick(edit rng, [0.5, 2.0]) } else { none },
    kind: pick(edit rng, kinds),
  }
}

// Some of the crowd move, some leave and some arrive, and they're listed in a new order. Now and
// then the window is resized.
pub fn next_frame(edit rng: Rng, previous: Frame<Int>, range: F64, kinds: [Int]) -> Frame<Int> {
  screen = if rng.chance(0.02) { pick(edit rng, screens) } else { previous.screen }
  var aim = previous.aim
  if rng.chance(0.1) {
    aim = if rng.chance(0.5) { random_place(edit rng, screen) } else { none }
  }

  var candidates = List<Candidate<Int>>()
  for id in 0..crowd_size {
    roll = rng.below(30)
    if roll < 4 {
      candidates.push(random_member(edit rng, id, screen, range, kinds))
    } else if roll > 4
        and previous.candidates.first_where(member => member.id == id) is some(member) {
      candidates.push(member)
    }
  }

  rng.shuffle(edit candidates)
  Frame { elapsed: 75ms * rng.below(6), screen, aim, candidates }
}
