// Decides which candidate a flick means.
import ./frame { Point }
import ./scene { Choice, Scene }

// A pixel to the side of a flick's line costs as much as this many along it.
const sideways_cost = 2.0

// How far from exactly opposite a flick may be, and still take another back or be a swing.
const opposite_degrees = 30.0

// Returns the nearest candidate that's within `degrees` of the direction, favoring those in line
// with it. Scores play no part, or a flick would jump over the neighbor that the player is after.
pub fn choose<Id: Key + Copy + Owned>(
  scene: Scene<Id>,
  only_kind: Int?,
  origin: Point,
  direction: Point,
  degrees: F64,
) -> Choice<Id>? {
  claim if result is some(choice) {
    choice.is_picked_from(scene, none)
      and is_best(scene, only_kind, choice.id, origin, direction, degrees)
  } else {
    not has_choice(scene, only_kind, origin, direction, degrees)
  }

  heading = try direction.normalize()
  scene.cheapest(only_kind, (_, sighting) => {
    offset = sighting.position - origin
    ahead = offset.dot(heading)
    aside = offset.cross(heading).abs()
    is_in_cone = ahead > 0.0 and aside.atan2(ahead) <= degrees.to_radians()
    if is_in_cone { some(ahead + sideways_cost * aside) } else { none }
  })
}

// Whether a flick in the `second` direction reverses one in the `first`.
pub fn reverses(first: Point, second: Point) -> Bool {
  claim result == is_opposite(first, second)

  there = first.normalize() else return false
  back = second.normalize() else return false
  back.cross(there).abs().atan2(-back.dot(there)) <= opposite_degrees.to_radians()
}

// The chance to take back a flick, which went from the `earlier` target in this direction.
pub data WayBack<Id: Key + Copy + Owned> { earlier: Id, direction: Point, time_left: Duration }

// Returns what's left of the chance after some time, if anything.
pub fn WayBack.after(self, elapsed: Duration) -> WayBack<Id>? {
  if elapsed < @time_left { WayBack { ..self, time_left: @time_left - elapsed } } else { none }
}

// Returns the earlier target, if this flick goes back to it. The cone doesn't apply. But like any
// flick, it keeps to the lock's kind and to what's selectable, and never goes against its
// direction.
pub fn WayBack.choose(
  self,
  scene: Scene<Id>,
  only_kind: Int?,
  origin: Point,
  direction: Point,
) -> Choice<Id>? {
  claim (result is not none) == @is_taken(scene, only_kind, origin, direction)
  claim if result is some(choice) { choice.id == @earlier and choice.is_picked_from(scene, none) }

  sighting = try scene.sightings.get(@earlier)
  if not sighting.is_selectable(only_kind) { return none }
  heading = try direction.normalize()
  ahead = (sighting.position - origin).dot(heading)
  is_back = reverses(@direction, direction) and ahead >= 0.0
  if is_back { Choice { id: @earlier, sighting } } else { none }
}

// The rest is for claims.

// What a flick pays to go this far, or none if that's outside its cone. Keep this apart from
// `choose`, which it checks.
spec fn cost(offset: Point, direction: Point, degrees: F64) -> F64? {
  heading = try direction.normalize()
  ahead = offset.dot(heading)
  aside = offset.cross(heading).abs()
  if ahead > 0.0 and aside.atan2(ahead) <= degrees.to_radians() {
    ahead + 2.0 * aside
  } else {
    none
  }
}

// Whether anything that's selectable is in the cone.
pub spec fn has_choice<Id: Key + Copy + Owned>(
  scene: Scene<Id>,
  only_kind: Int?,
  origin: Point,
  direction: Point,
  degrees: F64,
) -> Bool {
  any _, sighting in scene.sightings {
    sighting.is_selectable(only_kind)
      and cost(sighting.position - origin, direction, degrees) is not none
  }
}

// Whether this candidate is selectable and in the cone, and no other such one costs less.
pub spec fn is_best<Id: Key + Copy + Owned>(
  scene: Scene<Id>,
  only_kind: Int?,
  id: Id,
  origin: Point,
  direction: Point,
  degrees: F64,
) -> Bool {
  scene.can_select(id, only_kind)
    and cost(scene.sightings[id].position - origin, direction, degrees) is some(lowest)
    and every _, other in scene.sightings {
      if other.is_selectable(only_kind)
          and cost(other.position - origin, direction, degrees) is some(paid) {
        not (paid < lowest)
      }
    }
}

// Whether `second` is within 30 degrees of exactly opposite to `first`. Keep this apart from
// `reverses`, which it checks.
pub spec fn is_opposite(first: Point, second: Point) -> Bool {
  first.normalize() is some(there)
    and second.normalize() is some(back)
    and back.cross(there).abs().atan2(-back.dot(there)) <= 30.0.to_radians()
}

// Whether a flick in this direction could go this far without going against it.
pub spec fn is_not_against(offset: Point, direction: Point) -> Bool {
  direction.normalize() is some(heading) and offset.dot(heading) >= 0.0
}

pub spec fn WayBack.is_taken(
  self,
  scene: Scene<Id>,
  only_kind: Int?,
  origin: Point,
  direction: Point,
) -> Bool {
  is_opposite(@direction, direction)
    and scene.can_select(@earlier, only_kind)
    and is_not_against(scene.sightings[@earlier].position - origin, direction)
}
