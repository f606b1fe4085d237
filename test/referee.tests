// Works out what each of a Targeter's calls should return. It keeps its own records, and shares no
// code with the package, so that one slip can't change both.
import targetlock { Candidate, Change, Frame, Marker, Point, Reason, Settings, Target }
import vectors { vec2 }

// A call that may change the target.
pub type Call = update | lock | release | toggle_lock | flick(Point) | cycle | switch_kind

// A flick that moved the lock. It's from none if it started from the aim or from a lost marker.
data Flick { from: Int?, direction: Point, at: Duration }

pub type Referee {
  settings: Settings,
  screen: Point = vec2(0.0, 0.0),
  aim: Point = vec2(0.0, 0.0),
  crowd: List<Candidate<Int>> = [],
  now: Duration = 0s,
  hidden_since: Map<Int, Duration> = Map(),
  // The last finite position that each candidate was given.
  places: Map<Int, Point> = Map(),
  // The candidates whose kind the latest frame changed.
  transformed: List<Int> = [],
  // How long each rival has been seen to lead the suggestion by the margin.
  led_for: Map<Int, Duration> = Map(),
  // The target, going only by the changes that were reported.
  pub readonly told: Target<Int>? = none,
  pub readonly seen: Int? = none,
  // Whether there's a lock that was passed on, and there's been no display since.
  is_surprised: Bool = false,
  // Where the latest display put the marker.
  drawn_at: Point? = none,
  // The number of each one's latest turn in this round, and how many turns there have been.
  last_turn: Map<Int, Int> = Map(),
  turns: Int = 0,
  // The flick that made the lock, if one did.
  last_flick: Flick? = none,
}

pub fn Referee.new(settings: Settings) -> Referee { Referee { settings } }

fn Referee.is_in_view(self, member: Candidate<Int>) -> Bool {
  place = member.position
  member.is_visible and min(place.x, place.y) >= 0.0 and place.x < @screen.x and place.y < @screen.y
}

fn Referee.score(self, member: Candidate<Int>) -> F64 {
  per_pixel = 2.0 * @settings.aim_weight / @screen.length()
  per_unit = @settings.distance_weight / @settings.range
  member.priority - per_pixel * (member.position - @aim).length() - per_unit * member.distance
}

fn Referee.member(self, id: Int) -> Candidate<Int>? {
  @crowd.first_where(member => member.id == id)
}

fn Referee.range_of(self, member: Candidate<Int>) -> F64 { member.range else @settings.range }

fn Referee.selectable(self) -> List<Candidate<Int>> {
  @crowd.filter(member => @is_in_view(member) and member.distance <= @range_of(member))
}

// Returns what a flick may go to.
fn Referee.reachable(self) -> List<Candidate<Int>> {
  @selectable().filter(member => @locked_id() is none or @told?.kind == member.kind)
}

// Returns what cycling may go to.
fn Referee.cyclable(self) -> List<Candidate<Int>> {
  alike = @selectable().filter(member => @seen is some(id) and @kind_of(id) == member.kind)
  if @locked_id() is not none or alike.is_empty() { @reachable() } else { alike }
}

fn Referee.is_too_far(self, member: Candidate<Int>) -> Bool {
  member.distance - @range_of(member) > @range_of(member) * @settings.range_slack
}

fn Referee.loss(self, id: Int) -> targetlock.Loss? {
  member = @member(id) else return :removed
  if @transformed.has(id) { return :changed_kind }
  if @is_too_far(member) { return :out_of_range }
  if @hidden_since.get(id) is some(since) and @now - since >= @settings.grace {
    return :hidden_too_long
  }

  none
}

fn Referee.kind_of(self, id: Int) -> Int { @member(id)?.kind else panic("it isn't in the crowd") }

fn Referee.as_target(self, id: Int, is_locked: Bool) -> Target<Int> {
  Target { id, is_locked, is_obstructed: @hidden_since.has(id), kind: @kind_of(id) }
}

fn Referee.best_of(self, members: [Candidate<Int>]) -> Target<Int>? {
  members.max_by(member => @score(member)).map(member => @as_target(member.id, false))
}

// Takes note of a frame, before the Targeter's answer to it is judged.
pub fn Referee.observe(edit self, frame: Frame<Int>) {
  @transformed = frame.candidates
    .filter(member => @member(member.id) is some(before) and before.kind != member.kind)
    .map(member => member.id)

  @crowd = frame.candidates
  @screen = frame.screen
  @aim = frame.aim else vec2(@screen.x / 2.0, @screen.y / 2.0)
  @now += frame.elapsed
  for member in frame.candidates {
    if member.position.is_finite() { @places[member.id] = member.position }
  }

  hiding = @crowd.filter(member => not @is_in_view(member))
  @hidden_since = Map.of(hiding, member => (member.id, @hidden_since.get(member.id) else @now))
  if @seen is some(id) and @loss(id) is not none { @seen = none }
  if @crowd.all(member => @is_too_far(member)) { @last_turn.clear() }

  var led_for = Map.of(@leaders(), member => {
    (member.id, @led_for.get(member.id).map(time => time + frame.elapsed) else 0s)
  })

  for id, time in @led_for {
    if @is_paused(id) { led_for[id] = time }
  }

  @led_for = led_for
}

// Returns what leads the suggestion by the margin, if there's a suggestion.
fn Referee.leaders(self) -> List<Candidate<Int>> {
  if @locked_id() is not none { return [] }
  holder = @crowd.first_where(member => @told?.id == member.id) else return []
  @selectable().filter(member => {
    not holder.position.is_finite() or @score(member) - @score(holder) > @settings.switch_margin
  })
}

// Whether this candidate is in range, and hidden for less than the grace.
fn Referee.is_paused(self, id: Int) -> Bool {
  member = @member(id) else return false
  since = @hidden_since.get(id) else return false
  member.distance <= @range_of(member) and @now - since < @settings.grace
}

// Checks what a call returned, and then takes note of it.
pub fn Referee.judge(edit self, call: Call, change: Change<Int>?) {
  match call {
    :update => @check_update(change)
    :toggle_lock if @seen is not none and @seen == @locked_id() => @check_release(change)
    :lock | :toggle_lock => @check_lock(change)
    :release => @check_release(change)
    :flick(direction) => @check_flick(change, direction)
    :cycle => @check_cycle(change)
    :switch_kind => @check_switch(change)
  }

  if change is some(made) { @record(call, made) }
}

fn Referee.record(edit self, call: Call, change: Change<Int>) {
  match change.reason {
    // It's the same target, held in the same way.
    :obstructed | :revealed => @told = change.to
    :found | :outscored | :lost(_) | :cycled => @record_new_target(call, change.to)
    :locked | :released | :flicked | :switched_kind => {
      @last_turn.clear()
      @record_new_target(call, change.to)
    }
  }
}

fn Referee.record_new_target(edit self, call: Call, target: Target<Int>?) {
  @last_flick = match call {
    :flick(direction) => some(Flick { from: @flick_start(), direction, at: @now })
    else => none
  }

  @told = target
  @led_for.clear()
  @is_surprised = call is :update and @locked_id() is not none
  if @locked_id() is some(id) {
    @turns += 1
    @last_turn[id] = @turns
  }
}

// Checks that a call moved the target to `to`, and reported that exactly if it's a change.
fn Referee.expect_move(self, change: Change<Int>?, to: Target<Int>?, reason: Reason) {
  if to == @told {
    expect change is none
  } else {
    expect change == Change { from: @told, to, reason }
  }
}

fn Referee.check_update(self, change: Change<Int>?) {
  before = @told else return @expect_move(change, @best_of(@selectable()), :found)
  if @loss(before.id) is some(loss) { return @check_loss(change, before, loss) }

  winner = @best_of(@leaders().filter(member => @led_for[member.id] >= @settings.switch_delay))
  if winner is not none { return @expect_move(change, winner, :outscored) }

  held = @as_target(before.id, before.is_locked)
  @expect_move(change, held, if held.is_obstructed { :obstructed } else { :revealed })
}

fn Referee.check_loss(self, change: Change<Int>?, lost: Target<Int>, loss: targetlock.Loss) {
  heir = @best_of(@selectable().filter(member => member.kind == lost.kind))
  is_denied =
    not @settings.passes_lock or not lost.is_locked or loss is :out_of_range | :hidden_too_long
  if is_denied or heir is none {
    return @expect_move(change, @best_of(@selectable()), :lost(loss))
  }

  @expect_move(change, heir.map(target => @as_target(target.id, true)), :lost(loss))
}

// Checks what a display returned, and then takes note of it.
pub fn Referee.judge_display(edit self, marker: Marker<Int>?) {
  @seen = @told?.id
  @is_surprised = false
  @drawn_at = marker?.position
  expect marker?.target == @told
  drawn = marker else return
  expect @places[drawn.target.id] == drawn.position
  expect 0.0 < drawn.opacity <= 1.0
  if @hidden_since.get(drawn.target.id) is some(since) {
    time_left = since + @settings.grace - @now
    expect (drawn.opacity - F64(time_left.ms()) / F64(@settings.grace.ms())).abs() < 1e-12
  } else {
    expect drawn.opacity == 1.0
  }
}

fn Referee.locked_id(self) -> Int? {
  if @told?.is_locked == true { @told?.id } else { none }
}

fn Referee.check_lock(self, change: Change<Int>?) {
  @expect_move(change, @seen.map(id => @as_target(id, true)) else @told, :locked)
}

fn Referee.check_release(self, change: Change<Int>?) {
  @expect_move(change, @told.map(target => @as_target(target.id, false)), :released)
}

// Returns the candidate that cycling or a switch of kinds starts from, if there is one.
fn Referee.start(self) -> Int? { @locked_id() else @seen }

fn Referee.flick_start(self) -> Int? {
  if @is_surprised { @seen } else { @start() }
}

fn flick_cost(offset: Point, direction: Point) -> F64 {
  angle = offset.y.atan2(offset.x) - direction.y.atan2(direction.x)
  offset.length() * (angle.cos() + 2.0 * angle.sin().abs())
}

// Returns the earlier target, if this flick should go back to it.
fn Referee.taken_back_to(self, origin: Point, direction: Point) -> Int? {
  first = try @last_flick
  earlier = try @reachable().first_where(member => first.from == member.id)
  is_soon = @now - first.at < @settings.take_back_time
  cosine = direction.dot(first.direction) / (direction.length() * first.direction.length())
  is_opposite = cosine <= -(0.75.sqrt())
  is_against = (earlier.position - origin).dot(direction) < 0.0
  if is_soon and is_opposite and not is_against { earlier.id } else { none }
}

fn Referee.check_flick(self, change: Change<Int>?, direction: Point) {
  origin = @flick_start().map(id => @places[id]) else @drawn_at else @aim
  if @taken_back_to(origin, direction) is some(id) {
    @expect_move(change, @as_target(id, true), :flicked)
  } else {
    @check_ordinary_flick(change, origin, direction)
  }
}

fn Referee.check_ordinary_flick(self, change: Change<Int>?, origin: Point, direction: Point) {
  cosine = @settings.flick_degrees.to_radians().cos()
  in_cone = @reachable().filter(member => {
    offset = member.position - origin
    offset.dot(direction) > cosine * offset.length() * direction.length()
  })

  if in_cone.is_empty() {
    expect change is none
    return
  }

  // A flick into a cone that isn't empty changes nothing only by picking a passed lock's target.
  expect change is not none or @is_surprised
  id = change?.to?.id else @locked_id() else panic("the flick went nowhere")
  place = @member(id)?.position else panic("it isn't in the crowd")
  expect in_cone.first_where(member => member.position == place)?.id == id

  // Two places on the grid can cost the same, and then rounding decides between them.
  cost = flick_cost(place - origin, direction)
  expect in_cone.all(member => flick_cost(member.position - origin, direction) > cost - 1e-9)
  @expect_move(change, @as_target(id, true), :flicked)
}

fn Referee.whose_turn(self) -> Int? {
  newcomers = @cyclable().filter(member => not @last_turn.has(member.id))
  if newcomers.is_empty() {
    return @cyclable().min_by(member => @last_turn[member.id])?.id
  }

  start = @start() else return @best_of(newcomers)?.id
  if newcomers.any(member => member.id == start) { return start }

  in_order = newcomers.sorted_by(member => member.position.y).sorted_by(member => member.position.x)
  from = @places[start]
  onward = in_order.first_where(member => {
    if member.position.x == from.x {
      member.position.y >= from.y
    } else {
      member.position.x > from.x
    }
  })

  onward?.id else in_order[0].id
}

fn Referee.check_cycle(self, change: Change<Int>?) {
  others = @cyclable().filter(member => @locked_id() != member.id)
  expect (change is none) == others.is_empty()
  id = change?.to?.id else return
  expect others.any(member => member.id == id)
  expect @whose_turn() == id
  @expect_move(change, @as_target(id, true), :cycled)

  // Nothing gets another turn while one that could be reached hasn't had a turn since.
  if @last_turn.get(id) is some(previous) {
    expect @cyclable().all(member => @last_turn.get(member.id) is some(turn) and turn >= previous)
  }
}

fn Referee.check_switch(self, change: Change<Int>?) {
  start = @start().map(id => @kind_of(id))
  kinds = @selectable().map(member => member.kind).filter(kind => start != kind).sorted()
  next = kinds.first_where(kind => start is some(from) and kind > from) else kinds.first()
  best = @best_of(@selectable().filter(member => next == member.kind))
  @expect_move(change, best.map(target => @as_target(target.id, true)) else @told, :switched_kind)
}
