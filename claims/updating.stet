// What `Targeter.update` claims of a frame that it accepts. In each rule, `before` is the Targeter
// that was given the frame, and self is what that became.
part of targetlock

// Whether a frame should pass the lock on. This is worded from the frame itself.
spec fn Targeter.passes_lock_in(self, frame: Frame<Id>) -> Bool {
  @settings.passes_lock
    and @is_locked()
    and @track() is some(held)
    and not frame.has_as(held.id, held.kind)
    and frame.can_select_kind(held.kind, @settings)
}

// Whether an update's reason is what really happened. The player's reasons never are.
spec fn Change.is_explained_by(self, frame: Frame<Id>, settings: Settings) -> Bool {
  before = @from else return @reason is :found
  is_same = @to is some(after) and after == Target { ..before, is_obstructed: after.is_obstructed }
  match @reason {
    :outscored => not before.is_locked and @to is some(rival) and rival.id != before.id
    :obstructed => is_same and @to?.is_obstructed == true
    :revealed => is_same and @to?.is_obstructed == false
    :lost(:removed) => every each in frame.candidates { each.id != before.id }
    :lost(:changed_kind) => any each in frame.candidates {
      each.id == before.id and each.kind != before.kind
    }
    :lost(:out_of_range) => any each in frame.candidates {
      each.id == before.id and each.kind == before.kind and not each.is_nearby(settings)
    }
    :lost(:hidden_too_long) => frame.has_as(before.id, before.kind)
      and frame.has_nearby(before.id, settings)
      and not frame.shows(before.id)
    :found | :locked | :released | :flicked | :cycled | :switched_kind => false
  }
}
