// What a frame does to the target, once `update` has accepted it.
part of targetlock

// Moves the target on to the latest scene. It returns why that changed the target or its state, or
// none if it didn't.
fn Targeter.advance(edit self, elapsed: Duration) -> Reason? {
  spec followed = old @track().map(held => held.follow(@latest, elapsed, @settings.grace))
  spec kind = (old self).locked_kind()
  spec is_passed = (old @settings).passes_lock
    and kind is not none
    and followed is some(:lost(:removed | :changed_kind))
    and any _, sighting in (old @latest).sightings { sighting.is_selectable(kind) }

  claim if @track() is some(held) { held.is_true_to(@latest) }
  claim identical(
    @way_back(),
    if followed is some(:kept(_)) { (old self).way_back()?.after(elapsed) } else { none },
  )

  claim if not is_passed { identical(@cycling, old @cycling) }

  claim match followed {
    none => @suggests_the_best() and result == @track().map(_ => Reason.found)
    some(:lost(loss)) => result == :lost(loss)
      and if is_passed {
        @locked_id() is some(heir)
          and @has_newly_passed_lock()
          and @latest.favors(heir, kind)
          and @cycling.adds_turn_to(old @cycling, heir)
      } else {
        @suggests_the_best()
      }
    some(:kept(kept)) => @is_locked() == (old self).is_locked()
      and @has_newly_passed_lock() == (old self).has_newly_passed_lock()
      and if result == :outscored {
        not @is_locked()
          and @track() is some(rival)
          and rival.id != kept.id
          and @can_select(rival.id)
      } else {
        identical(@track(), some(kept))
          and match ((old self).target_hidden_for(), kept.hidden_for) {
            (none, some(_)) => result == :obstructed
            (some(_), none) => result == :revealed
            else => result is none
          }
      }
  }

  claim every id: Id {
    is_ahead = (old self).suggested_id() is some(held) and @latest.puts_ahead(id, held, @settings)
    is_hidden = @latest.hides_in_range(id)
    lead = lead_after((old self).lead_of(id), is_ahead, is_hidden, elapsed, @settings)
    @judged_rival(id, lead, result)
  }

  edit held = @current else {
    @suggest(try @latest.best())
    return :found
  }

  match held.track.follow(@latest, elapsed, @settings.grace) {
    :lost(loss) => {
      can_pass = @settings.passes_lock and held.is_locked() and loss is :removed | :changed_kind
      if can_pass and @latest.best(held.track.kind) is some(heir) {
        @pass_lock_to(heir)
      } else {
        @suggest(@latest.best())
      }

      :lost(loss)
    }
    :kept(kept) => {
      was_hidden = held.track.hidden_for is not none
      is_hidden = kept.hidden_for is not none
      held.track = kept
      if held.count_frame(@latest, elapsed, @settings) is some(winner) {
        @suggest(winner)
        return :outscored
      }

      if is_hidden == was_hidden { none } else if is_hidden { :obstructed } else { :revealed }
    }
  }
}

fn Targeter.suggest(edit self, choice: Choice<Id>?) {
  proved require if choice is some(made) { made.is_picked_from(@latest, none) }

  @current = choice.map(made => Held { track: Track.start(made), hold: :suggested(Rivals.new()) })
}

fn Targeter.pass_lock_to(edit self, heir: Choice<Id>) {
  proved require @is_locked() and heir.is_picked_from(@latest, none)

  @cycling.visit(heir.id)
  @current = Held { track: Track.start(heir), hold: :newly_passed }
}
