// Rules that span several calls. This file is only here for its proofs, and users can't import it.
import vectors { Vec2 }
import ./flicks { is_not_against, is_opposite, reverses }
import ./targetlock {
  Change, Frame, Point, Reason, Settings, Stick, StickSettings, Target, Targeter,
}

// Anything that a game can do with a Targeter.
pub type Call = update(Frame<Int>) | display | input(Input)
pub type Input = lock | release | toggle_lock | flick(Point) | cycle | switch_kind

fn Input.send_to(self, edit targeter: Targeter<Int>) -> Change<Int>? {
  match self {
    :lock => targeter.lock()
    :release => targeter.release()
    :toggle_lock => targeter.toggle_lock()
    :flick(direction) => targeter.flick(direction)
    :cycle => targeter.cycle()
    :switch_kind => targeter.switch_kind()
  }
}

// Whether a count is the time from `since` to `now`, which are in microseconds.
spec fn is_time_since(count: Duration?, since: Int?, now: Int) -> Bool {
  if count is some(time) { since == now - time.micros() } else { since is none }
}

// In any game, the lock, the suggestion and the press each hold on to a candidate exactly until
// it's gone, or has changed kind. That's judged from the frames alone, by a clock that the package
// never sees.
pub fn a_target_lasts_until_it_is_gone(
  settings: Settings,
  watched: Int,
  calls: [Call],
) -> ProofOnly<Bool> {
  claim result

  var targeter = Targeter<Int>.new(settings) catch _ { return proof_only(true) }
  spec var has_held = true, is_pressable = false, shown_as = 0
  spec var now = 0, hidden_since: Int? = none
  for call in calls {
    invariant has_held and identical(targeter.settings, settings)
    invariant (targeter.press() == watched) == is_pressable
    invariant if targeter.can_select(watched) { hidden_since is none }
    invariant if is_pressable {
      is_time_since(targeter.displayed_hidden_for(), hidden_since, now)
        and targeter.displayed_kind() == shown_as
    }

    invariant if targeter.target()?.id == watched {
      is_time_since(targeter.target_hidden_for(), hidden_since, now)
    }

    before = targeter.target()
    match call {
      :update(frame) => {
        change = targeter.update(frame) catch _ { continue }
        spec now += frame.elapsed.micros()
        spec hidden_since = if frame.shows(watched) { none } else { some(hidden_since else now) }
        spec is_gone = not frame.has_nearby(watched, settings)
          or (hidden_since is some(since) and now - since >= settings.grace.micros())

        spec is_pressable = is_pressable and not is_gone and frame.has_as(watched, shown_as)
        spec has_held = has_held
          and if before is some(held) and held.id == watched {
            is_lost = is_gone or not frame.has_as(watched, held.kind)
            ends_as_it_should(held, targeter.target(), change?.reason, is_lost, settings)
          }
      }
      :display => {
        marker = targeter.display()
        spec is_pressable = marker?.target.id == watched
        spec shown_as = marker?.target.kind else 0
      }
      :input(input) => _ = input.send_to(edit targeter)
    }
  }

  proof_only(has_held and (targeter.press() == watched) == is_pressable)
}

// A target that's gone is lost, and leaves a lock only by passing one on. Any other stays, unless
// it's a suggestion and is outscored.
spec fn ends_as_it_should(
  before: Target<Int>,
  after: Target<Int>?,
  reason: Reason?,
  is_gone: Bool,
  settings: Settings,
) -> Bool {
  match reason {
    some(:lost(loss)) => is_gone
      and (after?.id != before.id or after?.kind != before.kind)
      and if after?.is_locked == true {
        settings.passes_lock and before.is_locked and loss is :removed | :changed_kind
      }
    some(:outscored) => not is_gone and not before.is_locked
    else => not is_gone and after?.id == before.id and after?.is_locked == before.is_locked
  }
}

// Something that passes in front of my lock for less than the grace doesn't lose it, however that
// time is cut into frames and whatever else is in them.
pub fn a_lock_outlasts_a_brief_obstruction(
  edit targeter: Targeter<Int>,
  id: Int,
  kind: Int,
  frames: [Frame<Int>],
) {
  proved require targeter.target() == Target { id, is_locked: true, is_obstructed: false, kind }
  proved require every frame in frames {
    frame.is_valid() and frame.has_nearby(id, targeter.settings) and frame.has_as(id, kind)
  }

  proved require frames.sum(frame => frame.elapsed.micros()) < targeter.settings.grace.micros()

  claim succeeds and targeter.target() is some(target) and target.id == id and target.is_locked

  for index, frame in frames {
    invariant targeter.target() is some(target) and target.id == id and target.is_locked
    invariant targeter.target()?.kind == kind
    invariant (targeter.target_hidden_for() else 0s).micros()
      <= frames[..index].sum(each => each.elapsed.micros())

    _ = targeter.update(frame)
  }
}

// In any game, a rival takes the suggestion only in a frame that shows it leading by more than the
// margin, once such frames add up to the whole delay, and the suggestion never outlasts that. The
// only frames that may come between are those that hide it in range, for less than the grace. So
// the marker can't flicker: nothing is outscored until it has been the suggestion for at least the
// delay. One that changes kind is lost, so it's a new suggestion even if it's suggested again at
// once.
pub fn the_suggestion_is_steady(settings: Settings, rival: Int, calls: [Call]) -> ProofOnly<Bool> {
  claim result

  var targeter = Targeter<Int>.new(settings) catch _ { return proof_only(true) }
  spec delay = settings.switch_delay.micros()
  spec grace = settings.grace.micros()
  spec var is_steady = true
  spec var now = 0, suggested_since = 0, led_for: Int? = none, hidden_since: Int? = none
  for call in calls {
    invariant is_steady and identical(targeter.settings, settings)
    invariant targeter.lead_of(rival)?.time.micros() == led_for
    invariant if targeter.lead_of(rival) is some(lead) {
      is_time_since(lead.hidden_for, hidden_since, now)
    }

    invariant 0 <= (led_for else 0) <= now - suggested_since

    spec before = targeter.suggested_id()
    spec var is_new = false
    match call {
      :update(frame) => {
        change = targeter.update(frame) catch _ { continue }
        spec now += frame.elapsed.micros()
        spec is_ahead = before is some(holder) and frame.puts_ahead(rival, holder, settings)
        spec hidden_since = if frame.shows(rival) { none } else { some(hidden_since else now) }
        spec is_paused =
          frame.hides_in_range(rival, settings) and now - (hidden_since else now) < grace
        spec longer = if led_for is some(time) { time + frame.elapsed.micros() } else { 0 }
        spec led_for = if is_ahead { some(longer) } else if is_paused { led_for } else { none }
        spec is_due = is_ahead and longer >= delay
        spec has_won = change?.reason == :outscored and targeter.suggested_id() == rival
        spec is_new = change?.reason == :lost(:changed_kind)
        spec is_steady = is_steady
          and (if has_won { is_due and now - suggested_since >= delay })
          and (if is_due { is_new or targeter.suggested_id() != before })
      }
      :display => _ = targeter.display()
      :input(input) => _ = input.send_to(edit targeter)
    }

    spec is_new = is_new or targeter.suggested_id() != before
    spec suggested_since = if is_new { now } else { suggested_since }
    spec led_for = if is_new { none } else { led_for }
  }

  proof_only(is_steady)
}

// Returns the candidate that an update says that it has passed the lock to, if any.
spec fn heir_in(change: Change<Int>?) -> Int? {
  if change?.reason is some(:lost(_)) and change?.to?.is_locked == true {
    change?.to?.id
  } else {
    none
  }
}

// In any game, cycling doesn't come back to `served` in the same round while `waiting` is
// selectable, is of the kind that cycling keeps to if there's one, and hasn't had a turn since,
// wherever and whatever either of them has been in between. Being passed the lock is a turn. Only
// the player or a frame with nothing nearby, hidden or not, can end the round.
pub fn cycling_is_fair(
  settings: Settings,
  waiting: Int,
  served: Int,
  kind: Int,
  calls: [Call],
) -> ProofOnly<Bool> {
  claim result

  var targeter = Targeter<Int>.new(settings) catch _ { return proof_only(true) }
  spec var is_fair = true, is_owed = false, is_selectable = false
  for call in calls {
    invariant is_fair and identical(targeter.settings, settings)
    invariant if is_selectable {
      targeter.can_select(waiting) and targeter.kind_of(waiting) == kind
    }

    invariant if is_owed { targeter.owes_turn(waiting, served) }

    match call {
      :update(frame) => {
        change = targeter.update(frame) catch _ { continue }
        spec is_selectable = frame.can_select(waiting, settings) and frame.has_as(waiting, kind)
        spec turn = heir_in(change)
        spec was_owed = is_owed and frame.has_anything_nearby(settings)
        spec is_owed = turn != waiting and (turn == served or was_owed)
      }
      :display => _ = targeter.display()
      :input(input) => {
        spec pressed_kind = targeter.displayed_kind()
        change = input.send_to(edit targeter) else continue
        spec turn = if change.reason is :released { none } else { change.to?.id }
        spec was_owed = is_owed and change.reason is :cycled

        // With no lock, it only leaves the kind of what a press acts on if it considers them all.
        spec is_open = change.from?.is_locked != true and change.to?.kind != pressed_kind
        spec is_eligible = is_selectable and (is_open or change.to?.kind == kind)
        spec is_fair = is_fair and not (turn == served and was_owed and is_eligible)
        spec is_owed = turn != waiting and (turn == served or was_owed)
      }
    }
  }

  proof_only(is_fair)
}

// In any game, no flick, cycle or frame takes a lock to another kind, and a press never acts on
// something whose kind has changed since it was displayed, even if it has changed back. A target's
// kind is always the one that the latest frame gave it.
pub fn kinds_are_never_mixed_up(
  settings: Settings,
  watched: Int,
  kind: Int,
  calls: [Call],
) -> ProofOnly<Bool> {
  claim result

  var targeter = Targeter<Int>.new(settings) catch _ { return proof_only(true) }
  spec var is_right = true, is_of_kind = false, has_changed = false
  for call in calls {
    invariant is_right and targeter.is_up_to_date()
    invariant (targeter.kind_of(watched) == kind) == is_of_kind
    invariant if has_changed { targeter.press() != watched }

    spec before = targeter.target()
    match call {
      :update(frame) => {
        _ = targeter.update(frame) catch _ { continue }
        spec has_changed = has_changed or frame.has_as(watched, kind) != is_of_kind
        spec is_of_kind = frame.has_as(watched, kind)
      }
      :display => {
        _ = targeter.display()
        spec has_changed = false
      }
      :input(input) => _ = input.send_to(edit targeter)
    }

    spec after = targeter.target()
    spec is_held = before?.is_locked == true and after?.is_locked == true
    spec is_right = is_right
      and (if is_held and call is :update(_) | :input(:flick(_) | :cycle) {
        after?.kind == before?.kind
      })
      and (if has_changed { targeter.press() != watched })
      and (if after?.id == watched { (after?.kind == kind) == is_of_kind })
  }

  proof_only(is_right)
}

// In any game, a flick with nothing left to press starts where the latest display put the marker,
// or from the aim if it gave none, and only goes forward from there. That's so with no lock, and
// with one that was passed on and hasn't been displayed or moved since.
pub fn a_flick_goes_on_from_a_lost_marker(settings: Settings, calls: [Call]) -> ProofOnly<Bool> {
  claim result

  var targeter = Targeter<Int>.new(settings) catch _ { return proof_only(true) }
  spec var is_right = true, drawn_at: Point? = none, aim: Point = Vec2.zero(), is_passed = false
  for call in calls {
    invariant is_right and targeter.is_up_to_date() and targeter.remembers(drawn_at, aim)
    invariant targeter.has_newly_passed_lock() == is_passed

    match call {
      :update(frame) => {
        change = targeter.update(frame) catch _ { continue }
        spec aim = frame.aim_point()
        spec is_passed = if change?.reason is some(:lost(_)) {
          heir_in(change) is not none
        } else {
          is_passed
        }
      }
      :display => {
        marker = targeter.display()
        spec drawn_at = marker?.position
        spec is_passed = false
      }
      :input(:flick(direction)) => {
        spec is_adrift =
          (is_passed or targeter.target()?.is_locked != true) and targeter.press() is none
        spec start = drawn_at else aim
        spec is_right = is_right and if is_adrift { identical(targeter.flick_origin(), start) }
        change = targeter.flick(direction) else continue
        spec is_passed = false
        spec is_right = is_right
          and if is_adrift {
            change.to is some(target)
              and targeter.position_of(target.id) is some(end)
              and direction.normalize() is some(heading)
              and (end - start).dot(heading) > 0.0
          }
      }
      :input(input) => {
        change = input.send_to(edit targeter)
        spec is_passed = is_passed and change is none
      }
    }
  }

  proof_only(is_right)
}

// In any game, a flick that's soon after the one that made the lock, and opposite to it, locks the
// target that that one started from. That has to be selectable, of the lock's kind and not against
// the flick's direction. Any other flick is an ordinary one. This is judged from the changes that
// were reported, by a clock that the package never sees.
pub fn a_flick_can_be_taken_back(settings: Settings, calls: [Call]) -> ProofOnly<Bool> {
  claim result

  var targeter = Targeter<Int>.new(settings) catch _ { return proof_only(true) }
  spec limit = settings.take_back_time.micros()
  spec var is_right = true, earlier: Int? = none, first: Point = Vec2.zero(), waited = 0
  for call in calls {
    invariant is_right and targeter.is_up_to_date() and identical(targeter.settings, settings)
    invariant targeter.has_way_back(earlier, first, limit - waited)

    match call {
      :update(frame) => {
        change = targeter.update(frame) catch _ { continue }
        spec waited += frame.elapsed.micros()
        spec earlier = if change?.reason is some(:lost(_)) { none } else { earlier }
      }
      :display => _ = targeter.display()
      :input(:flick(direction)) => {
        spec before = targeter
        spec is_due = waited < limit
          and is_opposite(first, direction)
          and earlier is some(id)
          and before.can_select(id)
          and before.kind_of(id) == before.target()?.kind
          and before.position_of(id) is some(place)
          and is_not_against(place - before.flick_origin(), direction)

        change = targeter.flick(direction)
        spec is_back = targeter.target()?.id == earlier and targeter.target()?.is_locked == true
        spec is_right = is_right
          and if is_due { is_back } else { before.flicked_as_usual(direction, targeter, change) }

        if change is none { continue }
        spec is_known = before.target()?.is_locked == true and not before.has_newly_passed_lock()
        spec earlier = if is_known { before.target()?.id } else { before.press() }
        spec first = direction
        spec waited = 0
      }
      :input(input) => {
        change = input.send_to(edit targeter)
        spec earlier = if change is none { earlier } else { none }
      }
    }
  }

  proof_only(is_right)
}

// In any game, wherever hidden things are put, a marker's position is finite. It's the last finite
// one that an accepted frame gave its target, and a flick from that target starts there too.
pub fn a_target_stays_at_its_last_finite_position(
  settings: Settings,
  watched: Int,
  calls: [Call],
) -> ProofOnly<Bool> {
  claim result

  var targeter = Targeter<Int>.new(settings) catch _ { return proof_only(true) }
  spec var is_right = true, place: Point? = none
  for call in calls {
    invariant is_right and targeter.is_up_to_date() and targeter.has_at(watched, place)
    invariant if place is some(known) { known.is_finite() }

    match call {
      :update(frame) => {
        _ = targeter.update(frame) catch _ { continue }
        spec place = frame.finite_position_of(watched) else place
        prove targeter.has_at(watched, place)
      }
      :display => {
        marker = targeter.display() else continue
        spec is_right = is_right
          and if marker.target.id == watched {
            marker.position.is_finite() and identical(some(marker.position), place)
          }
      }
      :input(input) => _ = input.send_to(edit targeter)
    }
  }

  spec target = targeter.target()
  spec is_known = target?.is_locked == true and not targeter.has_newly_passed_lock()
  spec start = if is_known { target?.id } else { targeter.press() }
  proof_only(is_right and if start == watched { identical(some(targeter.flick_origin()), place) })
}

// Returns how long something has been true without a break, counting from the first time that it
// was seen to be. Keep this apart from `timing.lasted`, which it checks.
fn streak(so_far: Duration?, is_true: Bool, elapsed: Duration) -> Duration? {
  if is_true { so_far.map(time => time + elapsed) else 0s } else { none }
}

// With any settings and readings, a stick flicks exactly when it reaches flick_tilt while it's
// armed, or has been held across from its last flick for settle_time without being armed since. A
// flick or a slow push disarms it, and only resting for settle_time arms it again. A tilt that
// isn't at rest reaches flick_tilt if it's short by less than a millionth.
pub fn stick_obeys_its_settings(settings: StickSettings, readings: [(Point, Duration)]) -> Bool {
  claim result

  var stick = Stick.new(settings) catch _ { return true }
  var is_armed = true, rested_for: Duration? = none, pushed_for: Duration? = none
  var last_flick: Point? = none, across_for: Duration? = none
  for (tilt, elapsed) in readings {
    invariant settings.is_valid() and stick.fits(settings, is_armed, rested_for, pushed_for)
    invariant stick.has_swing(last_flick, across_for) and if is_armed { last_flick is none }

    flick = stick.read(tilt, elapsed) catch _ { continue }
    is_at_rest = tilt.length() <= settings.rest_tilt
    rested_for = streak(rested_for, is_at_rest, elapsed)
    pushed_for = streak(pushed_for, not is_at_rest, elapsed)
    if rested_for is some(time) and time >= settings.settle_time { is_armed = true }
    if pushed_for is some(time) and time > settings.flick_time { is_armed = false }
    if is_armed { last_flick = none }

    is_reached = not is_at_rest and settings.flick_tilt - tilt.length() < 0.000001
    is_across = is_reached and last_flick is some(first) and reverses(first, tilt)
    across_for = streak(across_for, is_across, elapsed)
    is_held_across = across_for is some(time) and time >= settings.settle_time
    is_due = (is_armed and is_reached) or is_held_across
    if (flick is not none) != is_due { return false }
    if is_due {
      is_armed = false
      last_flick = tilt
      across_for = none
    }
  }

  true
}

// Whatever a stick did before, a flick is never followed by another in less than settle_time,
// wherever it springs to. The next reading's own time doesn't count, so a slow frame is no help.
pub fn flicks_are_a_settle_time_apart(
  edit stick: Stick,
  settle_time: Duration,
  flick: (Point, Duration),
  spring: [(Point, Duration)],
) -> Bool {
  proved require stick.settles_in(settle_time)

  claim result

  _ = (stick.read(flick.0, flick.1) catch _ { none }) else return true
  var waited: Duration? = none
  for (tilt, elapsed) in spring {
    invariant stick.settles_in(settle_time) and stick.has_waited_at_most(waited)

    second = stick.read(tilt, elapsed) catch _ { continue }
    waited = streak(waited, true, elapsed)
    if waited is some(time) and time >= settle_time { break }
    if second is not none { return false }
  }

  true
}
