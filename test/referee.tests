// Works out what each of a Targeter's calls should return. It keeps its own records, and shares no
// code with the package, so that one slip can't change both.
import targetlock { Candidate, Change, Frame, Marker, Point, Reason, Settings, Target }
import vectors { vec2 }

// A flick that moved the lock. It's from none if it started from the aim or from a lost marker.
data Flick { from: Int?, direction: Point, at: Duration }

pub type Referee {
  settings: Settings,
  screen: Point = vec2(0.0, 0.0),
  aim: Point = vec2(0.0, 0.0),
  crowd: List<Candidate<Int>> = [],
  now: Duration = 0s,
  elapsed: Duration = 0s,
  hidden_since: Map<Int, Duration> = Map(),
  // The last finite position that each candidate was given.
  places: Map<Int, Point> = Map(),
  // The candidates whose kind the latest frame changed.
  transformed: List<Int> = [],
  // When each candidate began to lead the suggestion by the margin, moved on by the time of each
  // frame that has hidden it since.
  leading_since: Map<Int, Duration> = Map(),
  // The target, going only by the changes that were reported.
  pub readonly told: Target<Int>? = none,
  pub readonly seen: Int? = none,
  // Whether the latest lock was passed on, and there's been no display since.
  is_surprised: Bool = false,
  // Where the latest display put the marker.
  drawn_at: Point? = none,
  // The number of each one's latest turn in this round, and how many turns there have been.
  last_turn: Map<Int, Int> = Map(),
  turns: Int = 0,
  // The flick that made the lock, if one did.
  last_flick: Flick? = none,
}

pub fn Referee.new(settings: Settings) -> Referee { Referee { settings } }

fn Referee.is_in_view(self, member: Candidate<Int>) -> Bool {
  place = member.position
  member.is_visible and min(place.x, place.y) >= 0.0 and place.x < @screen.x and place.y < @screen.y
}

fn Referee.score(self, member: Candidate<Int>) -> F64 {
  per_pixel = 2.0 * @settings.aim_weight / @screen.length()
  per_unit = @settings.distance_weight / @settings.range
  member.priority - per_pixel * (member.position - @aim).length() - per_unit * member.distance
}

fn Referee.member(self, id: Int) -> Candidate<Int>? {
  @crowd.first_where(member => member.id == id)
}

fn Referee.range_of(self, member: Candidate<Int>) -> F64 { member.range else @settings.range }

fn Referee.selectable(self) -> List<Candidate<Int>> {
  @crowd.filter(member => @is_in_view(member) and member.distance <= @range_of(member))
}

// Returns what a flick may go to.
fn Referee.reachable(self) -> List<Candidate<Int>> {
  @selectable().filter(member => @locked_id() is none or @told?.kind == member.kind)
}

// Returns what cycling may go to.
fn Referee.cyclable(self) -> List<Candidate<Int>> {
  alike = @selectable().filter(member => @seen is some(id) and @kind_of(id) == member.kind)
  if @locked_id() is not none or alike.is_empty() { @reachable() } else { alike }
}

fn Referee.is_too_far(self, member: Candidate<Int>) -> Bool {
  member.distance - @range_of(member) > @range_of(member) * @settings.range_slack
}

fn Referee.loss(self, id: Int) -> targetlock.Loss? {
  member = @member(id) else return :removed
  if @transformed.has(id) { return :changed_kind }
  if @is_too_far(member) { return :out_of_range }
  if @hidden_since.get(id) is some(since) and @now - since >= @settings.grace {
    return :hidden_too_long
  }

  none
}

fn Referee.kind_of(self, id: Int) -> Int { @member(id)?.kind else panic("it isn't in the crowd") }

fn Referee.as_target(self, id: Int, is_locked: Bool) -> Target<Int> {
  Target { id, is_locked, is_obstructed: @hidden_since.has(id), kind: @kind_of(id) }
}

fn Referee.best_of(self, members: [Candidate<Int>]) -> Target<Int>? {
  members.max_by(member => @score(member)).map(member => @as_target(member.id, false))
}

// Checks that a call moved the target to `to`, and reported that exactly if it's a change.
fn Referee.expect_move(edit self, change: Change<Int>?, to: Target<Int>?, reason: Reason) {
  if to == @told {
    expect change is none
    return
  }

  expect change == Change { from: @told, to, reason }
  if reason is :lost(_) or to?.id != @told?.id or to?.is_locked == true { @leading_since.clear() }
  if reason is :locked | :released | :flicked | :switched_kind { @last_turn.clear() }
  if reason is not :obstructed | :revealed { @last_flick = none }
  if reason is :cycled and to is some(target) { @expect_fair_turn(target.id) }
  if reason is not :obstructed | :revealed and to is some(target) and target.is_locked {
    @is_surprised = reason is :lost(_)
    @turns += 1
    @last_turn[target.id] = @turns
  }

  @told = to
}

fn Referee.expect_fair_turn(self, id: Int) {
  // Nothing gets another turn while one that could be reached hasn't had a turn since.
  if @last_turn.get(id) is some(previous) {
    expect @cyclable().all(member => @last_turn.get(member.id) is some(turn) and turn >= previous)
  }
}

pub fn Referee.observe(edit self, frame: Frame<Int>) {
  @transformed = frame.candidates
    .filter(member => @member(member.id) is some(before) and before.kind != member.kind)
    .map(member => member.id)

  @crowd = frame.candidates
  @screen = frame.screen
  @aim = frame.aim else vec2(@screen.x / 2.0, @screen.y / 2.0)
  @now += frame.elapsed
  @elapsed = frame.elapsed
  for member in frame.candidates {
    if member.position.is_finite() { @places[member.id] = member.position }
  }

  hiding = @crowd.filter(member => not @is_in_view(member))
  @hidden_since = Map.of(hiding, member => (member.id, @hidden_since.get(member.id) else @now))
  if @seen is some(id) and @loss(id) is not none { @seen = none }
  if @crowd.all(member => @is_too_far(member)) { @last_turn.clear() }
}

// Whether this candidate is in range, and hidden for less than the grace.
fn Referee.is_paused(self, id: Int) -> Bool {
  member = @member(id) else return false
  since = @hidden_since.get(id) else return false
  member.distance <= @range_of(member) and @now - since < @settings.grace
}

pub fn Referee.check_update(edit self, change: Change<Int>?) {
  before = @told else return @expect_move(change, @best_of(@selectable()), :found)
  if @loss(before.id) is some(loss) { return @check_loss(change, before, loss) }

  if not before.is_locked {
    holder = @member(before.id) else panic("it isn't lost")
    margin = @settings.switch_margin
    leaders = @selectable().filter(member => {
      not holder.position.is_finite() or @score(member) - @score(holder) > margin
    })

    var starts = Map.of(leaders, member => (member.id, @leading_since.get(member.id) else @now))
    for id, since in @leading_since {
      if @is_paused(id) { starts[id] = since + @elapsed }
    }

    @leading_since = starts
    delay = @settings.switch_delay
    winner = @best_of(leaders.filter(member => @now - @leading_since[member.id] >= delay))
    if winner is not none { return @expect_move(change, winner, :outscored) }
  }

  held = @as_target(before.id, before.is_locked)
  @expect_move(change, held, if held.is_obstructed { :obstructed } else { :revealed })
}

fn Referee.check_loss(edit self, change: Change<Int>?, lost: Target<Int>, loss: targetlock.Loss) {
  heir = @best_of(@selectable().filter(member => member.kind == lost.kind))
  is_denied =
    not @settings.passes_lock or not lost.is_locked or loss is :out_of_range | :hidden_too_long
  if is_denied or heir is none {
    return @expect_move(change, @best_of(@selectable()), :lost(loss))
  }

  @expect_move(change, heir.map(target => @as_target(target.id, true)), :lost(loss))
}

pub fn Referee.check_display(edit self, marker: Marker<Int>?) {
  @seen = @told?.id
  @is_surprised = false
  @drawn_at = marker?.position
  expect marker?.target == @told
  drawn = marker else return
  expect @places[drawn.target.id] == drawn.position
  expect 0.0 < drawn.opacity <= 1.0
  if @hidden_since.get(drawn.target.id) is some(since) {
    time_left = since + @settings.grace - @now
    expect (drawn.opacity - F64(time_left.ms()) / F64(@settings.grace.ms())).abs() < 1e-12
  } else {
    expect drawn.opacity == 1.0
  }
}

pub fn Referee.locked_id(self) -> Int? {
  if @told?.is_locked == true { @told?.id } else { none }
}

pub fn Referee.check_lock(edit self, change: Change<Int>?) {
  @expect_move(change, @seen.map(id => @as_target(id, true)) else @told, :locked)
}

pub fn Referee.check_release(edit self, change: Change<Int>?) {
  @expect_move(change, @told.map(target => @as_target(target.id, false)), :released)
}

// Returns the candidate that a flick or a turn of cycling starts from, if there is one.
fn Referee.start(self) -> Int? { @locked_id() else @seen }

fn flick_cost(offset: Point, direction: Point) -> F64 {
  angle = offset.y.atan2(offset.x) - direction.y.atan2(direction.x)
  offset.length() * (angle.cos() + 2.0 * angle.sin().abs())
}

// Returns the earlier target, if this flick should go back to it.
fn Referee.taken_back_to(self, origin: Point, direction: Point) -> Int? {
  first = try @last_flick
  earlier = try @reachable().first_where(member => first.from == member.id)
  is_soon = @now - first.at < @settings.take_back_time
  cosine = direction.dot(first.direction) / (direction.length() * first.direction.length())
  is_opposite = cosine <= -(0.75.sqrt())
  is_against = (earlier.position - origin).dot(direction) < 0.0
  if is_soon and is_opposite and not is_against { earlier.id } else { none }
}

pub fn Referee.check_flick(edit self, change: Change<Int>?, direction: Point) {
  start = if @is_surprised { @seen } else { @start() }
  origin = start.map(id => @places[id]) else @drawn_at else @aim
  if @taken_back_to(origin, direction) is some(id) {
    @expect_move(change, @as_target(id, true), :flicked)
  } else {
    @check_ordinary_flick(change, origin, direction)
  }

  if change is not none { @last_flick = Flick { from: start, direction, at: @now } }
}

fn Referee.check_ordinary_flick(edit self, change: Change<Int>?, origin: Point, direction: Point) {
  cosine = @settings.flick_degrees.to_radians().cos()
  in_cone = @reachable().filter(member => {
    offset = member.position - origin
    offset.dot(direction) > cosine * offset.length() * direction.length()
  })

  if in_cone.is_empty() {
    expect change is none
    return
  }

  // A flick into a cone that isn't empty changes nothing only by picking a passed lock's target.
  expect change is not none or @is_surprised
  id = change?.to?.id else @locked_id() else panic("the flick went nowhere")
  place = @member(id)?.position else panic("it isn't in the crowd")
  expect in_cone.first_where(member => member.position == place)?.id == id

  // Two places on the grid can cost the same, and then rounding decides between them.
  cost = flick_cost(place - origin, direction)
  expect in_cone.all(member => flick_cost(member.position - origin, direction) > cost - 1e-9)
  @expect_move(change, @as_target(id, true), :flicked)
}

fn Referee.whose_turn(self) -> Int? {
  newcomers = @cyclable().filter(member => not @last_turn.has(member.id))
  if newcomers.is_empty() {
    return @cyclable().min_by(member => @last_turn[member.id])?.id
  }

  start = @start() else return @best_of(newcomers)?.id
  if newcomers.any(member => member.id == start) { return start }

  in_order = newcomers.sorted_by(member => member.position.y).sorted_by(member => member.position.x)
  from = @places[start]
  onward = in_order.first_where(member => {
    if member.position.x == from.x {
      member.position.y >= from.y
    } else {
      member.position.x > from.x
    }
  })

  onward?.id else in_order[0].id
}

pub fn Referee.check_cycle(edit self, change: Change<Int>?) {
  others = @cyclable().filter(member => @locked_id() != member.id)
  expect (change is none) == others.is_empty()
  id = change?.to?.id else return
  expect others.any(member => member.id == id)
  expect @whose_turn() == id
  @expect_move(change, @as_target(id, true), :cycled)
}

pub fn Referee.check_switch(edit self, change: Change<Int>?) {
  start = @start().map(id => @kind_of(id))
  kinds = @selectable().map(member => member.kind).filter(kind => start != kind).sorted()
  next = kinds.first_where(kind => start is some(from) and kind > from) else kinds.first()
  best = @best_of(@selectable().filter(member => next == member.kind))
  @expect_move(change, best.map(target => @as_target(target.id, true)) else @told, :switched_kind)
}
