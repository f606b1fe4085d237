// Decides which candidate a flick means.
import ./scene { Point, Scene }

// A pixel to the side of a flick's line costs as much as this many along it.
const sideways_cost = 2.0

// Returns the nearest candidate that's within `degrees` of the direction, favoring those in line
// with it. Scores play no part, or a flick would jump over the neighbor that the player is after.
pub fn choose<Id: Key + Copy + Owned>(
  scene: Scene<Id>,
  origin: Point,
  direction: Point,
  degrees: F64,
) -> Id? {
  heading = try direction.normalize()
  scene.cheapest((_, sighting) => {
    offset = sighting.position - origin
    ahead = offset.dot(heading)
    aside = offset.cross(heading).abs()
    is_in_cone = ahead > 0.0 and aside.atan2(ahead) <= degrees.to_radians()
    if is_in_cone { some(ahead + sideways_cost * aside) } else { none }
  })
}
