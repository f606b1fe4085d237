// What `Targeter.update` claims of a frame that it accepts. In each rule, `before` is the Targeter
// that was given the frame, and self is what that became.
part of targetlock

// The latest scene says what the frame does.
spec fn Targeter.knows_candidates_of(self, frame: Frame<Id>) -> Bool {
  has_same_choices = every id: Id { @can_select(id) == frame.can_select(id, @settings) }
  has_same_kinds = every id: Id, kind: Int { (@kind_of(id) == kind) == frame.has_as(id, kind) }
  has_same_places = every candidate in frame.candidates {
    identical(@position_of(candidate.id), some(candidate.position))
  }

  // The best of a kind, which a switch takes, is the frame's best of that kind.
  has_same_best = every id: Id, kind: Int? {
    if @latest.favors(id, kind) { frame.favors(id, kind, @settings) }
  }

  identical(@latest.aim, frame.aim_point())
    and has_same_choices
    and has_same_kinds
    and has_same_places
    and has_same_best
}

// A press acts on what it did before, unless that's gone, and then it acts on nothing.
spec fn Targeter.follows_press(self, before: Targeter<Id>, frame: Frame<Id>) -> Bool {
  if before.displayed is some(seen) and seen.survives(frame, @settings) {
    @press() == seen.id
  } else {
    @press() is none
  }
}

// The target has the frame's kind, and is obstructed just if the frame hides it. Its grace is
// counted from the first hidden frame.
spec fn Targeter.follows_target(self, before: Targeter<Id>, frame: Frame<Id>) -> Bool {
  is_as_framed = if @target() is some(target) {
    target.is_obstructed != frame.shows(target.id) and frame.has_as(target.id, target.kind)
  }

  is_in_grace = if @target_hidden_for() is some(time) {
    @target()?.id == before.target()?.id
      and time == (before.target_hidden_for().map(so_far => so_far + frame.elapsed) else 0s)
      and time < @settings.grace
  }

  is_as_framed and is_in_grace
}

// A lock lasts exactly as long as its target does, and the chance to take back its flick runs down.
// No frame makes a new lock but by passing one to the best of the kind that it had.
spec fn Targeter.follows_lock(self, before: Targeter<Id>, frame: Frame<Id>) -> Bool {
  if before.passes_lock_in(frame) {
    @locked_id() is some(heir)
      and @locked_kind() == before.locked_kind()
      and frame.can_select(heir, @settings)
      and frame.favors(heir, before.locked_kind(), @settings)
      and @has_newly_passed_lock()
      and @way_back() is none
  } else if before.keeps_target_in(frame) {
    @locked_id() == before.locked_id()
      and @has_newly_passed_lock() == before.has_newly_passed_lock()
      and identical(@way_back(), before.way_back()?.after(frame.elapsed))
  } else {
    @locked_id() is none and not @has_newly_passed_lock() and @way_back() is none
  }
}

// A suggestion that's still there gives way only to a rival whose lead has lasted. With no target
// to keep and no lock to pass, the best candidate is suggested, if there is one.
spec fn Targeter.follows_suggestion(
  self,
  before: Targeter<Id>,
  frame: Frame<Id>,
  reason: Reason?,
) -> Bool {
  are_rivals_judged = every id: Id {
    is_ahead = before.suggested_id() is some(held) and frame.puts_ahead(id, held, @settings)
    is_hidden = frame.hides_in_range(id, @settings)
    lead = lead_after(before.lead_of(id), is_ahead, is_hidden, frame.elapsed, @settings)
    @judged_rival(id, lead, reason)
  }

  is_kept = before.keeps_target_in(frame)
  is_steady = if is_kept { @target()?.id == before.target()?.id or reason == :outscored }
  is_best = if not is_kept and not before.passes_lock_in(frame) {
    if @target() is some(target) {
      frame.can_select(target.id, @settings) and frame.favors(target.id, none, @settings)
    } else {
      every id: Id { not frame.can_select(id, @settings) }
    }
  }

  are_rivals_judged and is_steady and is_best
}

// Being passed the lock is a turn. A round of cycling goes on for as long as anything is nearby,
// even if it's all hidden.
spec fn Targeter.follows_round(self, before: Targeter<Id>, frame: Frame<Id>) -> Bool {
  if before.passes_lock_in(frame) {
    @locked_id() is some(heir) and @cycling.adds_turn_to(before.cycling, heir)
  } else if frame.has_anything_nearby(@settings) {
    identical(@cycling, before.cycling)
  } else {
    @cycling.is_empty()
  }
}

// The change is reported, and its reason is true of the frame. A target is reported as lost exactly
// when it's gone, and then it isn't kept.
spec fn Targeter.explains_change(
  self,
  before: Targeter<Id>,
  frame: Frame<Id>,
  change: Change<Id>?,
) -> Bool {
  is_loss = change?.reason is some(:lost(_))
  reports(change, before.target(), @target())
    and (if change is some(told) { told.is_explained_by(frame, @settings) })
    and (if before.target() is not none { is_loss != before.keeps_target_in(frame) })
    and (if is_loss {
      change?.to?.id != change?.from?.id or change?.to?.kind != change?.from?.kind
    })
}

// Whether there's a target, and it's still there after a frame.
spec fn Targeter.keeps_target_in(self, frame: Frame<Id>) -> Bool {
  @track() is some(held) and held.survives(frame, @settings)
}

// Whether a frame should pass the lock on. This is worded from the frame itself.
spec fn Targeter.passes_lock_in(self, frame: Frame<Id>) -> Bool {
  @settings.passes_lock
    and @is_locked()
    and @track() is some(held)
    and not frame.has_as(held.id, held.kind)
    and frame.can_select_kind(held.kind, @settings)
}

// Whether an update's reason is what really happened. The player's reasons never are.
spec fn Change.is_explained_by(self, frame: Frame<Id>, settings: Settings) -> Bool {
  before = @from else return @reason is :found
  is_same = @to is some(after) and after == Target { ..before, is_obstructed: after.is_obstructed }
  match @reason {
    :outscored => not before.is_locked and @to is some(rival) and rival.id != before.id
    :obstructed => is_same and @to?.is_obstructed == true
    :revealed => is_same and @to?.is_obstructed == false
    :lost(:removed) => every each in frame.candidates { each.id != before.id }
    :lost(:changed_kind) => any each in frame.candidates {
      each.id == before.id and each.kind != before.kind
    }
    :lost(:out_of_range) => any each in frame.candidates {
      each.id == before.id and each.kind == before.kind and not each.is_nearby(settings)
    }
    :lost(:hidden_too_long) => frame.has_as(before.id, before.kind)
      and frame.has_nearby(before.id, settings)
      and not frame.shows(before.id)
    :found | :locked | :released | :flicked | :cycled | :switched_kind => false
  }
}
