// Keeps a suggestion steady, by making its rivals earn its place.
import ./scene { Scene }
import ./settings { Settings }

// How long each candidate that's clearly better than the suggestion has been so. Each is timed
// separately, so two that take turns to be best can't keep a poor suggestion in place, and one
// that's best for a moment can't win on another's time.
pub type Rivals<Id: Key + Copy + Owned> { leads: Map<Id, Duration> }

pub fn Rivals.new() -> Rivals<Id> { Rivals { leads: Map() } }

// Counts one more frame, and returns the best of the rivals that have now led for long enough.
pub fn Rivals.advance(
  edit self,
  suggestion: Id,
  scene: Scene<Id>,
  elapsed: Duration,
  settings: Settings,
) -> Id? {
  proved require scene.sightings.has(suggestion)

  // Nothing that's only about as good ever wins.
  claim if result is some(winner) {
    scene.can_select(winner)
      and scene.sightings[winner].score > scene.sightings[suggestion].score + settings.switch_margin
  }

  claim if settings.is_valid() { result != suggestion }

  score_to_beat = scene.sightings[suggestion].score + settings.switch_margin
  var leads = Map<Id, Duration>()
  for id, sighting in scene.sightings {
    invariant every leader, _ in leads {
      scene.sightings.get(leader) is some(seen) and seen.score > score_to_beat
    }

    if sighting.is_selectable() and sighting.score > score_to_beat {
      leads[id] = if @leads.get(id) is some(lead) { lead + elapsed } else { 0s }
    }
  }

  @leads = leads
  scene.cheapest((id, sighting) => {
    lead = try @leads.get(id)
    if lead >= settings.switch_delay { some(-sighting.score) } else { none }
  })
}
