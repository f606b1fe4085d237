// Plays long random games in a moving crowd, while a referee checks each rule in NOTES.md. The
// referee keeps its own records, and shares no code with the package.
import random { Rng }
import targetlock { Candidate, Change, Frame, Point, Reason, Settings, Target, Targeter }
import vectors { vec2 }

const crowd_size = 6

type Referee {
  crowd: List<Candidate<Int>> = [],
  now: Duration = 0s,
  hidden_since: Map<Int, Duration> = Map(),
  // When each candidate began to lead the suggestion by the margin.
  leading_since: Map<Int, Duration> = Map(),
  // The target, going only by the changes that were reported.
  told: Target<Int>? = none,
  seen: Int? = none,
  // For each one that has had a turn, the others that have been waiting ever since.
  waiting: Map<Int, List<Int>> = Map(),
}

fn is_in_view(member: Candidate<Int>) -> Bool { member.is_visible and member.position.x < 800.0 }

fn score(member: Candidate<Int>) -> F64 {
  member.priority - (member.position - vec2(400.0, 300.0)).length() / 500.0 - member.distance / 20.0
}

fn Referee.member(self, id: Int) -> Candidate<Int>? {
  @crowd.first_where(member => member.id == id)
}

fn Referee.selectable(self) -> List<Candidate<Int>> {
  @crowd.filter(member => is_in_view(member) and member.distance <= 10.0)
}

fn Referee.loss(self, id: Int) -> targetlock.Loss? {
  member = @member(id) else return :removed
  if member.distance > 12.5 { return :out_of_range }
  if @hidden_since.get(id) is some(since) and @now - since >= 750ms { return :hidden_too_long }
  none
}

fn Referee.as_target(self, id: Int, is_locked: Bool) -> Target<Int> {
  Target { id, is_locked, is_obstructed: @hidden_since.has(id) }
}

fn Referee.best_of(self, members: [Candidate<Int>]) -> Target<Int>? {
  members.max_by(score).map(member => @as_target(member.id, false))
}

// Checks that a call moved the target to `to`, and reported that exactly if it's a change.
fn Referee.expect_move(edit self, change: Change<Int>?, to: Target<Int>?, reason: Reason) {
  if to == @told {
    expect change is none
    return
  }

  expect change == Change { from: @told, to, reason }
  if to?.id != @told?.id or to?.is_locked == true { @leading_since.clear() }
  if reason is :locked | :released | :flicked { @waiting.clear() }
  if reason is :locked | :flicked | :cycled and to is some(target) { @record_turn(target.id) }
  @told = to
}

fn Referee.record_turn(edit self, id: Int) {
  // Nothing gets a second turn while another is still waiting.
  if @waiting.get(id) is some(others) { expect others.is_empty() }
  @waiting[id] = @selectable().map(member => member.id)
  for turned in @waiting.keys() { @waiting[turned].retain(other => other != id) }
}

fn Referee.observe(edit self, frame: Frame<Int>) {
  @crowd = frame.candidates
  @now += frame.elapsed
  hiding = @crowd.filter(member => not is_in_view(member))
  @hidden_since = Map.of(hiding, member => (member.id, @hidden_since.get(member.id) else @now))
  if @seen is some(id) and @loss(id) is not none { @seen = none }

  remaining = @selectable().map(member => member.id)
  for turned in @waiting.keys() { @waiting[turned].retain(other => remaining.has(other)) }
}

fn Referee.check_update(edit self, change: Change<Int>?) {
  before = @told else return @expect_move(change, @best_of(@selectable()), :found)
  if @loss(before.id) is some(loss) {
    return @expect_move(change, @best_of(@selectable()), :lost(loss))
  }

  if not before.is_locked {
    holder = @member(before.id) else panic("it isn't lost")
    leaders = @selectable().filter(member => score(member) > score(holder) + 0.1)
    @leading_since = Map.of(leaders, member => (member.id, @leading_since.get(member.id) else @now))
    winner = @best_of(leaders.filter(member => @now - @leading_since[member.id] >= 150ms))
    if winner is not none { return @expect_move(change, winner, :outscored) }
  }

  held = @as_target(before.id, before.is_locked)
  @expect_move(change, held, if held.is_obstructed { :obstructed } else { :revealed })
}

fn Referee.locked_id(self) -> Int? {
  if @told?.is_locked == true { @told?.id } else { none }
}

fn Referee.check_lock(edit self, change: Change<Int>?) {
  @expect_move(change, @seen.map(id => @as_target(id, true)) else @told, :locked)
}

fn Referee.check_release(edit self, change: Change<Int>?) {
  @expect_move(change, @told.map(target => @as_target(target.id, false)), :released)
}

fn Referee.check_flick(edit self, change: Change<Int>?, direction: Point) {
  start = (@locked_id() else @seen).map(id => @member(id) else panic("it isn't lost"))
  origin = start?.position else vec2(400.0, 300.0)

  // The cosine of 60 degrees is a half.
  in_cone = @selectable().filter(member => {
    offset = member.position - origin
    offset.dot(direction) > 0.5 * offset.length() * direction.length()
  })

  expect (change is none) == in_cone.is_empty()
  id = change?.to?.id else return
  expect in_cone.any(member => member.id == id)
  @expect_move(change, @as_target(id, true), :flicked)
}

fn Referee.check_cycle(edit self, change: Change<Int>?) {
  others = @selectable().filter(member => @locked_id() != member.id)
  expect (change is none) == others.is_empty()
  id = change?.to?.id else return
  expect others.any(member => member.id == id)
  @expect_move(change, @as_target(id, true), :cycled)
}

// Coordinates come from a coarse grid, so that candidates often line up or coincide.
fn random_member(edit rng: Rng, id: Int) -> Candidate<Int> {
  Candidate {
    id,
    position: vec2(F64(rng.below(9)) * 100.0, F64(rng.below(3)) * 250.0),
    distance: F64(rng.below(15)),
    priority: rng.float() * 0.3,
    is_visible: rng.below(5) > 0,
  }
}

// Some of the crowd move, some leave and some arrive, and they're listed in a new order.
fn next_frame(edit rng: Rng, crowd: [Candidate<Int>]) -> Frame<Int> {
  var candidates = List<Candidate<Int>>()
  for id in 0..crowd_size {
    roll = rng.below(30)
    if roll < 4 {
      candidates.push(random_member(edit rng, id))
    } else if roll > 4 and crowd.first_where(member => member.id == id) is some(member) {
      candidates.push(member)
    }
  }

  rng.shuffle(edit candidates)
  Frame { elapsed: 75ms * rng.below(6), screen: vec2(800.0, 600.0), candidates }
}

type Move = update | display | lock | release | toggle_lock | flick | cycle

fn play(seed: u64, moves: [Move]) {
  var rng = random.new(seed), referee = Referee {}
  var targeter = Targeter<Int>.new(Settings { range: 10.0 })
  for _ in 0..300 {
    match moves[rng.below(moves.size)] {
      :update => {
        frame = next_frame(edit rng, referee.crowd)
        referee.observe(frame)
        referee.check_update(targeter.update(frame))
      }
      :display => {
        marker = targeter.display()
        referee.seen = referee.told?.id
        expect marker?.target == referee.told
        if marker is some(drawn) {
          expect referee.member(drawn.target.id)?.position == drawn.position
          expect 0.0 < drawn.opacity <= 1.0
        }
      }
      :lock => referee.check_lock(targeter.lock())
      :release => referee.check_release(targeter.release())
      :toggle_lock => if referee.seen is not none and referee.seen == referee.locked_id() {
        referee.check_release(targeter.toggle_lock())
      } else {
        referee.check_lock(targeter.toggle_lock())
      }
      :flick => {
        direction = vec2(rng.float() - 0.5, rng.float() - 0.5)
        referee.check_flick(targeter.flick(direction), direction)
      }
      :cycle => referee.check_cycle(targeter.cycle())
    }

    expect targeter.target() == referee.told
    expect targeter.press() == referee.seen
  }
}

test "the rules hold for a player who tries everything" (seed: u64) { play(seed, Move.all) }

test "the rules hold for a player who mostly watches" (seed: u64) {
  play(seed, List.filled(20, Move.update) + Move.all)
}

test "the rules hold for a player who only cycles" (seed: u64) {
  play(seed, [:update, :update, :display, :cycle])
}
