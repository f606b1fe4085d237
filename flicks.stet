// Decides which candidate a flick means.
import ./scene { Point, Scene }

// A pixel to the side of a flick's line costs as much as this many along it.
const sideways_cost = 2.0

// Returns the nearest candidate that's within `degrees` of the direction, favoring those in line
// with it. Scores play no part, or a flick would jump over the neighbor that the player is after.
pub fn choose<Id: Key + Copy + Owned>(
  scene: Scene<Id>,
  only_kind: Int?,
  origin: Point,
  direction: Point,
  degrees: F64,
) -> Id? {
  claim if result is some(id) {
    is_best(scene, only_kind, id, origin, direction, degrees)
  } else {
    not has_choice(scene, only_kind, origin, direction, degrees)
  }

  heading = try direction.normalize()
  scene.cheapest(only_kind, (_, sighting) => {
    offset = sighting.position - origin
    ahead = offset.dot(heading)
    aside = offset.cross(heading).abs()
    is_in_cone = ahead > 0.0 and aside.atan2(ahead) <= degrees.to_radians()
    if is_in_cone { some(ahead + sideways_cost * aside) } else { none }
  })
}

// The rest is for claims.

// What a flick pays to go this far, or none if that's outside its cone. Keep this apart from
// `choose`, which it checks.
spec fn cost(offset: Point, direction: Point, degrees: F64) -> F64? {
  heading = try direction.normalize()
  ahead = offset.dot(heading)
  aside = offset.cross(heading).abs()
  if ahead > 0.0 and aside.atan2(ahead) <= degrees.to_radians() {
    ahead + 2.0 * aside
  } else {
    none
  }
}

// Whether anything that's selectable is in the cone.
pub spec fn has_choice<Id: Key + Copy + Owned>(
  scene: Scene<Id>,
  only_kind: Int?,
  origin: Point,
  direction: Point,
  degrees: F64,
) -> Bool {
  any _, sighting in scene.sightings {
    sighting.is_selectable(only_kind)
      and cost(sighting.position - origin, direction, degrees) is not none
  }
}

// Whether this candidate is selectable and in the cone, and no other such one costs less.
pub spec fn is_best<Id: Key + Copy + Owned>(
  scene: Scene<Id>,
  only_kind: Int?,
  id: Id,
  origin: Point,
  direction: Point,
  degrees: F64,
) -> Bool {
  scene.can_select(id, only_kind)
    and cost(scene.sightings[id].position - origin, direction, degrees) is some(lowest)
    and every _, other in scene.sightings {
      if other.is_selectable(only_kind)
          and cost(other.position - origin, direction, degrees) is some(paid) {
        not (paid < lowest)
      }
    }
}
