// Keeps a suggestion steady, by making its rivals earn its place.
import ./scene { Choice, Scene }
import ./settings { Settings }

// How long each candidate that's clearly better than the suggestion has been so. Each is timed
// separately, so two that take turns to be best can't keep a poor suggestion in place, and one
// that's best for a moment can't win on another's time.
pub type Rivals<Id: Key + Copy + Owned> { leads: Map<Id, Duration> }

pub fn Rivals.new() -> Rivals<Id> { Rivals { leads: Map() } }

// Counts one more frame, and returns the best of the rivals that have now led for long enough.
internal fn Rivals.advance(
  edit self,
  suggestion: Id,
  scene: Scene<Id>,
  elapsed: Duration,
  settings: Settings,
) -> Choice<Id>? {
  proved require scene.sightings.has(suggestion)

  // Nothing that's only about as good ever wins.
  claim if result is some(winner) {
    scene.offers(winner, none) and scene.puts_ahead(winner.id, suggestion, settings)
  }

  claim if settings.is_valid() { result?.id != suggestion }

  // Each lead is timed afresh after a break, and the first to last for the delay wins.
  claim every id: Id {
    @lead_of(id)
      == lengthen((old self).lead_of(id), scene.puts_ahead(id, suggestion, settings), elapsed)
  }

  claim if result is some(winner) { is_long_enough(@lead_of(winner.id), settings) }
  claim every id: Id {
    if is_long_enough(@lead_of(id), settings) {
      result is some(winner) and not (scene.sightings[id].score > winner.sighting.score)
    }
  }

  // With no finite position, the suggestion has no score to defend, and any rival leads it.
  score_to_beat = if scene.sightings.get(suggestion) is some(holder)
      and holder.position.is_finite() {
    some(holder.score + settings.switch_margin)
  } else {
    none
  }

  var leads = Map<Id, Duration>()
  for id, sighting in scene.sightings {
    invariant every leader, _ in leads { scene.puts_ahead(leader, suggestion, settings) }
    invariant every other: Id {
      leads.get(other) == lengthen(
        @lead_of(other),
        scene.puts_ahead(other, suggestion, settings) and not _rest.has(other),
        elapsed,
      )
    }

    is_beaten = score_to_beat is some(score) and not (sighting.score > score)
    if sighting.is_selectable() and not is_beaten {
      leads[id] = if @leads.get(id) is some(lead) { lead + elapsed } else { 0s }
    }
  }

  @leads = leads
  scene.cheapest(none, (id, sighting) => {
    lead = try @leads.get(id)
    if lead >= settings.switch_delay { some(-sighting.score) } else { none }
  })
}

// The rest is for claims.

pub spec fn Rivals.lead_of(self, id: Id) -> Duration? { @leads.get(id) }

// What a lead becomes after one more frame.
pub spec fn lengthen(lead: Duration?, is_ahead: Bool, elapsed: Duration) -> Duration? {
  if is_ahead { lead.map(so_far => so_far + elapsed) else 0s } else { none }
}

pub spec fn is_long_enough(lead: Duration?, settings: Settings) -> Bool {
  lead is some(time) and time >= settings.switch_delay
}
