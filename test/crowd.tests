// Plays long random games in a moving crowd, while a referee checks each rule in NOTES.md. The
// referee keeps its own records, and shares no code with the package.
import random { Rng }
import targetlock { Candidate, Change, Frame, Marker, Point, Reason, Settings, Target, Targeter }
import vectors { vec2 }

const crowd_size = 7

// A flick that moved the lock. It's from none if it started from the aim or from a lost marker.
data Flick { from: Int?, direction: Point, at: Duration }

type Referee {
  settings: Settings,
  screen: Point = vec2(0.0, 0.0),
  aim: Point = vec2(0.0, 0.0),
  crowd: List<Candidate<Int>> = [],
  now: Duration = 0s,
  elapsed: Duration = 0s,
  hidden_since: Map<Int, Duration> = Map(),
  // The last finite position that each candidate was given.
  places: Map<Int, Point> = Map(),
  // The candidates whose kind the latest frame changed.
  transformed: List<Int> = [],
  // When each candidate began to lead the suggestion by the margin, moved on by the time of each
  // frame that has hidden it since.
  leading_since: Map<Int, Duration> = Map(),
  // The target, going only by the changes that were reported.
  told: Target<Int>? = none,
  seen: Int? = none,
  // Whether the latest lock was passed on, and there's been no display since.
  is_surprised: Bool = false,
  // Where the latest display put the marker.
  drawn_at: Point? = none,
  // The number of each one's latest turn in this round, and how many turns there have been.
  last_turn: Map<Int, Int> = Map(),
  turns: Int = 0,
  // The flick that made the lock, if one did.
  last_flick: Flick? = none,
}

fn Referee.is_in_view(self, member: Candidate<Int>) -> Bool {
  place = member.position
  member.is_visible and min(place.x, place.y) >= 0.0 and place.x < @screen.x and place.y < @screen.y
}

fn Referee.score(self, member: Candidate<Int>) -> F64 {
  per_pixel = 2.0 * @settings.aim_weight / @screen.length()
  per_unit = @settings.distance_weight / @settings.range
  member.priority - per_pixel * (member.position - @aim).length() - per_unit * member.distance
}

fn Referee.member(self, id: Int) -> Candidate<Int>? {
  @crowd.first_where(member => member.id == id)
}

fn Referee.range_of(self, member: Candidate<Int>) -> F64 { member.range else @settings.range }

fn Referee.selectable(self) -> List<Candidate<Int>> {
  @crowd.filter(member => @is_in_view(member) and member.distance <= @range_of(member))
}

// Returns what a flick may go to.
fn Referee.reachable(self) -> List<Candidate<Int>> {
  @selectable().filter(member => @locked_id() is none or @told?.kind == member.kind)
}

// Returns what cycling may go to.
fn Referee.cyclable(self) -> List<Candidate<Int>> {
  alike = @selectable().filter(member => @seen is some(id) and @kind_of(id) == member.kind)
  if @locked_id() is not none or alike.is_empty() { @reachable() } else { alike }
}

fn Referee.is_too_far(self, member: Candidate<Int>) -> Bool {
  member.distance - @range_of(member) > @range_of(member) * @settings.range_slack
}

fn Referee.loss(self, id: Int) -> targetlock.Loss? {
  member = @member(id) else return :removed
  if @transformed.has(id) { return :changed_kind }
  if @is_too_far(member) { return :out_of_range }
  if @hidden_since.get(id) is some(since) and @now - since >= @settings.grace {
    return :hidden_too_long
  }

  none
}

fn Referee.kind_of(self, id: Int) -> Int { @member(id)?.kind else panic("it isn't in the crowd") }

fn Referee.as_target(self, id: Int, is_locked: Bool) -> Target<Int> {
  Target { id, is_locked, is_obstructed: @hidden_since.has(id), kind: @kind_of(id) }
}

fn Referee.best_of(self, members: [Candidate<Int>]) -> Target<Int>? {
  members.max_by(member => @score(member)).map(member => @as_target(member.id, false))
}

// Checks that a call moved the target to `to`, and reported that exactly if it's a change.
fn Referee.expect_move(edit self, change: Change<Int>?, to: Target<Int>?, reason: Reason) {
  if to == @told {
    expect change is none
    return
  }

  expect change == Change { from: @told, to, reason }
  if reason is :lost(_) or to?.id != @told?.id or to?.is_locked == true { @leading_since.clear() }
  if reason is :locked | :released | :flicked | :switched_kind { @last_turn.clear() }
  if reason is not :obstructed | :revealed { @last_flick = none }
  if reason is :cycled and to is some(target) { @expect_fair_turn(target.id) }
  if reason is not :obstructed | :revealed and to is some(target) and target.is_locked {
    @is_surprised = reason is :lost(_)
    @turns += 1
    @last_turn[target.id] = @turns
  }

  @told = to
}

fn Referee.expect_fair_turn(self, id: Int) {
  // Nothing gets another turn while one that could be reached hasn't had a turn since.
  if @last_turn.get(id) is some(previous) {
    expect @cyclable().all(member => @last_turn.get(member.id) is some(turn) and turn >= previous)
  }
}

fn Referee.observe(edit self, frame: Frame<Int>) {
  @transformed = frame.candidates
    .filter(member => @member(member.id) is some(before) and before.kind != member.kind)
    .map(member => member.id)

  @crowd = frame.candidates
  @screen = frame.screen
  @aim = frame.aim else vec2(@screen.x / 2.0, @screen.y / 2.0)
  @now += frame.elapsed
  @elapsed = frame.elapsed
  for member in frame.candidates {
    if member.position.is_finite() { @places[member.id] = member.position }
  }

  hiding = @crowd.filter(member => not @is_in_view(member))
  @hidden_since = Map.of(hiding, member => (member.id, @hidden_since.get(member.id) else @now))
  if @seen is some(id) and @loss(id) is not none { @seen = none }
  if @crowd.all(member => @is_too_far(member)) { @last_turn.clear() }
}

// Whether this candidate is in range, and hidden for less than the grace.
fn Referee.is_paused(self, id: Int) -> Bool {
  member = @member(id) else return false
  since = @hidden_since.get(id) else return false
  member.distance <= @range_of(member) and @now - since < @settings.grace
}

fn Referee.check_update(edit self, change: Change<Int>?) {
  before = @told else return @expect_move(change, @best_of(@selectable()), :found)
  if @loss(before.id) is some(loss) { return @check_loss(change, before, loss) }

  if not before.is_locked {
    holder = @member(before.id) else panic("it isn't lost")
    margin = @settings.switch_margin
    leaders = @selectable().filter(member => {
      not holder.position.is_finite() or @score(member) - @score(holder) > margin
    })

    var starts = Map.of(leaders, member => (member.id, @leading_since.get(member.id) else @now))
    for id, since in @leading_since {
      if @is_paused(id) { starts[id] = since + @elapsed }
    }

    @leading_since = starts
    delay = @settings.switch_delay
    winner = @best_of(leaders.filter(member => @now - @leading_since[member.id] >= delay))
    if winner is not none { return @expect_move(change, winner, :outscored) }
  }

  held = @as_target(before.id, before.is_locked)
  @expect_move(change, held, if held.is_obstructed { :obstructed } else { :revealed })
}

fn Referee.check_loss(edit self, change: Change<Int>?, lost: Target<Int>, loss: targetlock.Loss) {
  heir = @best_of(@selectable().filter(member => member.kind == lost.kind))
  is_denied =
    not @settings.passes_lock or not lost.is_locked or loss is :out_of_range | :hidden_too_long
  if is_denied or heir is none {
    return @expect_move(change, @best_of(@selectable()), :lost(loss))
  }

  @expect_move(change, heir.map(target => @as_target(target.id, true)), :lost(loss))
}

fn Referee.check_display(edit self, marker: Marker<Int>?) {
  @seen = @told?.id
  @is_surprised = false
  @drawn_at = marker?.position
  expect marker?.target == @told
  drawn = marker else return
  expect @places[drawn.target.id] == drawn.position
  expect 0.0 < drawn.opacity <= 1.0
  if @hidden_since.get(drawn.target.id) is some(since) {
    time_left = since + @settings.grace - @now
    expect (drawn.opacity - F64(time_left.ms()) / F64(@settings.grace.ms())).abs() < 1e-12
  } else {
    expect drawn.opacity == 1.0
  }
}

fn Referee.locked_id(self) -> Int? {
  if @told?.is_locked == true { @told?.id } else { none }
}

fn Referee.check_lock(edit self, change: Change<Int>?) {
  @expect_move(change, @seen.map(id => @as_target(id, true)) else @told, :locked)
}

fn Referee.check_release(edit self, change: Change<Int>?) {
  @expect_move(change, @told.map(target => @as_target(target.id, false)), :released)
}

// Returns the candidate that a flick or a turn of cycling starts from, if there is one.
fn Referee.start(self) -> Int? { @locked_id() else @seen }

fn flick_cost(offset: Point, direction: Point) -> F64 {
  angle = offset.y.atan2(offset.x) - direction.y.atan2(direction.x)
  offset.length() * (angle.cos() + 2.0 * angle.sin().abs())
}

// Returns the earlier target, if this flick should go back to it.
fn Referee.taken_back_to(self, origin: Point, direction: Point) -> Int? {
  first = try @last_flick
  earlier = try @reachable().first_where(member => first.from == member.id)
  is_soon = @now - first.at < @settings.take_back_time
  cosine = direction.dot(first.direction) / (direction.length() * first.direction.length())
  is_opposite = cosine <= -(0.75.sqrt())
  is_against = (earlier.position - origin).dot(direction) < 0.0
  if is_soon and is_opposite and not is_against { earlier.id } else { none }
}

fn Referee.check_flick(edit self, change: Change<Int>?, direction: Point) {
  start = if @is_surprised { @seen } else { @start() }
  origin = start.map(id => @places[id]) else @drawn_at else @aim
  if @taken_back_to(origin, direction) is some(id) {
    @expect_move(change, @as_target(id, true), :flicked)
  } else {
    @check_ordinary_flick(change, origin, direction)
  }

  if change is not none { @last_flick = Flick { from: start, direction, at: @now } }
}

fn Referee.check_ordinary_flick(edit self, change: Change<Int>?, origin: Point, direction: Point) {
  cosine = @settings.flick_degrees.to_radians().cos()
  in_cone = @reachable().filter(member => {
    offset = member.position - origin
    offset.dot(direction) > cosine * offset.length() * direction.length()
  })

  if in_cone.is_empty() {
    expect change is none
    return
  }

  // A flick into a cone that isn't empty changes nothing only by picking a passed lock's target.
  expect change is not none or @is_surprised
  id = change?.to?.id else @locked_id() else panic("the flick went nowhere")
  place = @member(id)?.position else panic("it isn't in the crowd")
  expect in_cone.first_where(member => member.position == place)?.id == id

  // Two places on the grid can cost the same, and then rounding decides between them.
  cost = flick_cost(place - origin, direction)
  expect in_cone.all(member => flick_cost(member.position - origin, direction) > cost - 1e-9)
  @expect_move(change, @as_target(id, true), :flicked)
}

fn Referee.whose_turn(self) -> Int? {
  newcomers = @cyclable().filter(member => not @last_turn.has(member.id))
  if newcomers.is_empty() {
    return @cyclable().min_by(member => @last_turn[member.id])?.id
  }

  start = @start() else return @best_of(newcomers)?.id
  if newcomers.any(member => member.id == start) { return start }

  in_order = newcomers.sorted_by(member => member.position.y).sorted_by(member => member.position.x)
  from = @places[start]
  onward = in_order.first_where(member => {
    if member.position.x == from.x {
      member.position.y >= from.y
    } else {
      member.position.x > from.x
    }
  })

  onward?.id else in_order[0].id
}

fn Referee.check_cycle(edit self, change: Change<Int>?) {
  others = @cyclable().filter(member => @locked_id() != member.id)
  expect (change is none) == others.is_empty()
  id = change?.to?.id else return
  expect others.any(member => member.id == id)
  expect @whose_turn() == id
  @expect_move(change, @as_target(id, true), :cycled)
}

fn Referee.check_switch(edit self, change: Change<Int>?) {
  start = @start().map(id => @kind_of(id))
  kinds = @selectable().map(member => member.kind).filter(kind => start != kind).sorted()
  next = kinds.first_where(kind => start is some(from) and kind > from) else kinds.first()
  best = @best_of(@selectable().filter(member => next == member.kind))
  @expect_move(change, best.map(target => @as_target(target.id, true)) else @told, :switched_kind)
}

fn pick<T: Copy>(edit rng: Rng, choices: [T]) -> T { choices[rng.below(choices.size)] }

// Each setting is sometimes its default, and sometimes the least that it can be.
fn random_settings(edit rng: Rng, passes_lock: Bool) -> Settings {
  Settings {
    range: pick(edit rng, [0.5, 10.0, 3000.0]),
    range_slack: pick(edit rng, [0.0, 0.125, 0.25]),
    grace: pick(edit rng, [0s, 225ms, 750ms, 2s]),
    aim_weight: pick(edit rng, [0.0, 1.0, 2.5]),
    distance_weight: pick(edit rng, [0.0, 0.5, 3.0]),
    switch_margin: pick(edit rng, [0.0, 0.1, 0.4]),
    switch_delay: pick(edit rng, [0s, 150ms, 600ms]),
    flick_degrees: pick(edit rng, [20.0, 60.0, 90.0]),
    passes_lock,
    take_back_time: pick(edit rng, [0s, 225ms, 600ms, 5s]),
  }
}

const screens = [vec2(800.0, 600.0), vec2(1920.0, 1080.0), vec2(3.0, 8.0)]

// Places come from a coarse grid, so that candidates often line up or coincide. Some are on the
// screen's edges, and some are past them.
fn random_place(edit rng: Rng, screen: Point) -> Point {
  x = pick(edit rng, [-1.0, 0.0, 1.0, 2.0, 2.0, 3.0, 4.0, 4.0, 4.0, 5.0, 6.0, 6.0, 7.0, 8.0])
  y = pick(edit rng, [-1.0, 0.0, 0.0, 1.0, 1.0, 1.0, 4.0, 4.0, 4.0, 4.0, 7.0, 7.0, 7.0, 8.0])
  vec2(x, y).times(screen).scale(0.125)
}

const not_finite = [F64.infinity(), -F64.infinity(), 0.0 / 0.0]

// Something that isn't visible may have no finite x, or y, or either.
fn random_member(
  edit rng: Rng,
  id: Int,
  screen: Point,
  range: F64,
  kinds: [Int],
) -> Candidate<Int> {
  is_visible = rng.below(5) > 0
  var position = random_place(edit rng, screen)
  if not is_visible and rng.chance(0.3) { position.x = pick(edit rng, not_finite) }
  if not is_visible and rng.chance(0.3) { position.y = pick(edit rng, not_finite) }
  Candidate {
    id,
    position,
    distance: range * F64(rng.below(23)) / 16.0,
    priority: rng.float() * 0.3,
    is_visible,
    range: if rng.chance(0.2) { range * pick(edit rng, [0.5, 2.0]) } else { none },
    kind: pick(edit rng, kinds),
  }
}

// Some of the crowd move, some leave and some arrive, and they're listed in a new order. Now and
// then the window is resized.
fn next_frame(edit rng: Rng, previous: Frame<Int>, range: F64, kinds: [Int]) -> Frame<Int> {
  screen = if rng.chance(0.02) { pick(edit rng, screens) } else { previous.screen }
  var aim = previous.aim
  if rng.chance(0.1) {
    aim = if rng.chance(0.5) { random_place(edit rng, screen) } else { none }
  }

  var candidates = List<Candidate<Int>>()
  for id in 0..crowd_size {
    roll = rng.below(30)
    if roll < 4 {
      candidates.push(random_member(edit rng, id, screen, range, kinds))
    } else if roll > 4
        and previous.candidates.first_where(member => member.id == id) is some(member) {
      candidates.push(member)
    }
  }

  rng.shuffle(edit candidates)
  Frame { elapsed: 75ms * rng.below(6), screen, aim, candidates }
}

type Move = update | display | lock | release | toggle_lock | flick | cycle | switch_kind

fn play(seed: u64, moves: [Move], kinds: [Int] = [0], passes_lock: Bool = false) {
  var rng = random.new(seed)
  settings = random_settings(edit rng, passes_lock)
  var targeter = Targeter<Int>.new(settings), referee = Referee { settings }
  var frame = Frame<Int> { elapsed: 0s, screen: pick(edit rng, screens), candidates: [] }
  for _ in 0..300 {
    match moves[rng.below(moves.size)] {
      :update => {
        frame = next_frame(edit rng, frame, settings.range, kinds)
        referee.observe(frame)
        referee.check_update(targeter.update(frame))
      }
      :display => referee.check_display(targeter.display())
      :lock => referee.check_lock(targeter.lock())
      :release => referee.check_release(targeter.release())
      :toggle_lock => if referee.seen is not none and referee.seen == referee.locked_id() {
        referee.check_release(targeter.toggle_lock())
      } else {
        referee.check_lock(targeter.toggle_lock())
      }
      :flick => {
        direction = vec2(rng.float() - 0.5, rng.float() - 0.5)
        referee.check_flick(targeter.flick(direction), direction)
      }
      :cycle => referee.check_cycle(targeter.cycle())
      :switch_kind => referee.check_switch(targeter.switch_kind())
    }

    expect targeter.target() == referee.told
    expect targeter.press() == referee.seen
  }
}

test "the rules hold for a player who tries everything" (seed: u64) { play(seed, Move.all) }

test "the rules hold for a player who mostly watches" (seed: u64) {
  play(seed, List.filled(20, Move.update) + Move.all)
}

test "the rules hold for a player who only cycles" (seed: u64) {
  play(seed, [:update, :update, :display, :cycle])
}

// One kind is common, so that it often has several members.
const mixed_kinds = [0, 0, 0, 0, 1, 1, Int.min_value(), Int.max_value()]

test "the rules hold among several kinds" (seed: u64) { play(seed, Move.all, mixed_kinds) }

test "the rules hold for a player who only cycles among several kinds" (seed: u64) {
  play(seed, [:update, :update, :display, :cycle], mixed_kinds)
}

test "the rules hold for a player who only cycles, with passing on" (seed: u64) {
  play(seed, [:update, :update, :display, :cycle], mixed_kinds, passes_lock: true)
}

test "the rules hold for a player who tries everything, with passing on" (seed: u64) {
  play(seed, Move.all, mixed_kinds, passes_lock: true)
}

test "the rules hold for a player who flicks through a fight" (seed: u64) {
  play(seed, [:update, :update, :update, :display, :flick, :flick], mixed_kinds, passes_lock: true)
}

test "the rules hold for a player who flicks back and forth" (seed: u64) {
  moves = List.filled(16, Move.flick) + List.filled(4, Move.update) + Move.all
  play(seed, moves, mixed_kinds, passes_lock: each(false, true))
}
