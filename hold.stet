// The ways in which a target can be held, and what each of them has to remember.
import ./flicks { WayBack }
import ./rivals { Rivals }
import ./scene { Choice, Scene }
import ./settings { Settings }
import ./track { Track }

pub type Hold<Id: Key + Copy + Owned> =
  // A suggestion, which one of its rivals may take.
  | suggested(Rivals<Id>)
  // A lock that the player knows of. If a flick made it, that may still be taken back.
  | locked(WayBack<Id>?)
  // A lock that was passed on, and that the player hasn't seen or moved since.
  | newly_passed

// A target. A new one replaces the whole of this, so nothing is left over from the last.
pub data Held<Id: Key + Copy + Owned> { track: Track<Id>, hold: Hold<Id> }

pub fn Held.is_locked(self) -> Bool { @hold is :locked(_) | :newly_passed }

// Counts one more frame in which the target was kept. It returns the rival that has now won the
// suggestion, if one has.
internal fn Held.count_frame(
  edit self,
  scene: Scene<Id>,
  elapsed: Duration,
  settings: Settings,
) -> Choice<Id>? {
  proved require scene.sightings.has(@track.id)

  match edit @hold {
    :suggested(rivals) => return rivals.advance(@track.id, scene, elapsed, settings)
    :locked(way_back) => way_back = way_back?.after(elapsed)
    :newly_passed => {}
  }

  none
}
