// Keeps a suggestion steady, by making its rivals earn its place.
import ./scene { Choice, Scene }
import ./settings { Settings }
import ./timing { lasted }

// How long each candidate that's clearly better than the suggestion has been so. Each is timed
// separately, so two that take turns to be best can't keep a poor suggestion in place, and one
// that's best for a moment can't win on another's time.
pub type Rivals<Id: Key + Copy + Owned> { leads: Map<Id, Lead> }

pub data Lead {
  // The total time of the frames that have shown it leading, apart from the first.
  time: Duration,
  // The time since the first frame that it was hidden in, or none if it's in view.
  hidden_for: Duration? = none,
}

pub fn Rivals.new() -> Rivals<Id> { Rivals { leads: Map() } }

// Counts one more frame, and returns the best of the rivals that have now led for long enough.
internal fn Rivals.advance(
  edit self,
  suggestion: Id,
  scene: Scene<Id>,
  elapsed: Duration,
  settings: Settings,
) -> Choice<Id>? {
  proved require scene.sightings.has(suggestion)

  // Nothing that's only about as good ever wins.
  claim if result is some(winner) {
    winner.is_picked_from(scene, none) and scene.puts_ahead(winner.id, suggestion, settings)
  }

  claim if settings.is_valid() { result?.id != suggestion }

  // Each lead is paused while it's hidden, and timed afresh after any other break. The first to
  // last for the delay wins.
  claim every id: Id {
    @lead_of(id) == lead_after(
      (old self).lead_of(id),
      scene.puts_ahead(id, suggestion, settings),
      scene.hides_in_range(id),
      elapsed,
      settings,
    )
  }

  claim if result is some(winner) { is_long_enough(@lead_of(winner.id), settings) }
  claim every id: Id {
    if is_long_enough(@lead_of(id), settings) {
      result is some(winner) and not (scene.sightings[id].score > winner.sighting.score)
    }
  }

  // With no finite position, the suggestion has no score to defend, and any rival leads it.
  score_to_beat = match scene.sightings.get(suggestion) {
    some(holder) if holder.position.is_finite() => some(holder.score + settings.switch_margin)
    else => none
  }

  var leads = Map<Id, Lead>()
  for id, sighting in scene.sightings {
    invariant every other: Id {
      leads.get(other) == lead_after(
        @lead_of(other),
        scene.puts_ahead(other, suggestion, settings) and not _rest.has(other),
        scene.hides_in_range(other) and not _rest.has(other),
        elapsed,
        settings,
      )
    }

    if not sighting.is_in_range { continue }
    if sighting.is_in_view {
      if score_to_beat is some(score) and not (sighting.score > score) { continue }
      leads[id] = Lead { time: lasted(@leads.get(id)?.time, elapsed) }
    } else if @leads.get(id) is some(lead) {
      hidden_for = lasted(lead.hidden_for, elapsed)
      if hidden_for < settings.grace { leads[id] = Lead { ..lead, hidden_for } }
    }
  }

  @leads = leads
  scene.cheapest(none, (id, sighting) => {
    lead = try @leads.get(id)
    if lead.time >= settings.switch_delay { some(-sighting.score) } else { none }
  })
}

// The rest is for claims.

pub spec fn Rivals.lead_of(self, id: Id) -> Lead? { @leads.get(id) }

// What a lead becomes after one more frame, which may show it ahead, or else hide it in range.
pub spec fn lead_after(
  lead: Lead?,
  is_ahead: Bool,
  is_hidden: Bool,
  elapsed: Duration,
  settings: Settings,
) -> Lead? {
  if is_ahead {
    return Lead { time: lead.map(so_far => so_far.time + elapsed) else 0s }
  }

  paused = try lead
  hidden_for = paused.hidden_for.map(so_far => so_far + elapsed) else 0s
  if is_hidden and hidden_for < settings.grace { Lead { ..paused, hidden_for } } else { none }
}

// Whether a lead has lasted for the delay, and isn't paused.
pub spec fn is_long_enough(lead: Lead?, settings: Settings) -> Bool {
  lead is some(held) and held.hidden_for is none and held.time >= settings.switch_delay
}
