// Follows one candidate from frame to frame, and decides when it's lost.
import ./frame { Frame, Point }
import ./scene { Choice, Scene }
import ./settings { Settings }
import ./timing { lasted }

pub data Track<Id: Key + Copy + Owned> {
  id: Id,
  // This never changes, since a candidate that changes kind is lost.
  kind: Int,
  // The last finite position that it was given.
  position: Point,
  // The time since the first frame that it was hidden in, or none if it's in view.
  hidden_for: Duration? = none,
}

pub type Loss = removed | out_of_range | hidden_too_long | changed_kind
pub type Followed<Id: Key + Copy + Owned> = kept(Track<Id>) | lost(Loss)

pub fn Followed.track(self) -> Track<Id>? {
  if self is :kept(track) { track } else { none }
}

// Starts to follow a selectable candidate.
internal fn Track.start(choice: Choice<Id>) -> Track<Id> {
  proved require choice.sighting.is_selectable()

  Track { id: choice.id, kind: choice.sighting.kind, position: choice.sighting.position }
}

pub fn Track.follow(self, scene: Scene<Id>, elapsed: Duration, grace: Duration) -> Followed<Id> {
  // Coming back into view renews the whole grace.
  claim if result is :kept(track) {
    (track.hidden_for is none) == scene.sightings[@id].is_in_view
  }

  claim if result is :kept(track) {
    track.id == @id and track.kind == @kind and track.is_true_to(scene)
  }

  sighting = scene.sightings.get(@id) else return :lost(:removed)
  if sighting.kind != @kind { return :lost(:changed_kind) }
  if not sighting.is_nearby { return :lost(:out_of_range) }
  if sighting.is_in_view {
    return :kept(Track { id: @id, kind: @kind, position: sighting.position })
  }

  hidden_for = lasted(@hidden_for, elapsed)
  if hidden_for >= grace { return :lost(:hidden_too_long) }
  position = if sighting.position.is_finite() { sighting.position } else { @position }
  :kept(Track { id: @id, kind: @kind, position, hidden_for })
}

// Returns the fraction of the grace that hasn't been used.
pub fn Track.grace_left(self, grace: Duration) -> F64 {
  hidden_for = @hidden_for else return 1.0
  1.0 - hidden_for.float_seconds() / grace.float_seconds()
}

// Whether this is where the scene has the candidate, unless it's hidden there with no finite
// position, and is of the same kind, and is hidden just if it's hidden there.
pub spec fn Track.is_true_to(self, scene: Scene<Id>) -> Bool {
  scene.sightings.get(@id) is some(sighting)
    and (if sighting.position.is_finite() { identical(@position, sighting.position) })
    and @kind == sighting.kind
    and (@hidden_for is none) == sighting.is_in_view
}

// Whether the candidate is still there after a frame. This is worded from the frame itself, and
// says nothing of priorities, scores or other candidates.
pub spec fn Track.survives(self, frame: Frame<Id>, settings: Settings) -> Bool {
  is_in_grace = if @hidden_for is some(time) {
    time + frame.elapsed < settings.grace
  } else {
    settings.grace > 0s
  }

  any candidate in frame.candidates {
    candidate.id == @id
      and candidate.kind == @kind
      and candidate.is_nearby(settings)
      and (is_in_grace or candidate.shows_in(frame))
  }
}
