// Checks the frame that a game supplies, and scores each of its candidates.
import vectors { Vec2 }
import ./frame { BadFrame, Candidate, Frame, Point, are_valid }
import ./settings { Settings, slack_never_shortens_a_range }

// What one frame says about one candidate.
pub data Sighting {
  // If it's hidden, the position may not be finite, and then the score means nothing.
  position: Point,
  score: F64,
  kind: Int,
  is_in_view: Bool,
  // Whether it's near enough to become the target.
  is_in_range: Bool,
  // Whether it's inside the range and its slack, and so near enough to stay the target.
  is_nearby: Bool,
} where position.is_finite() or not is_in_view

// Whether it can become the target. Here and elsewhere, `only_kind` leaves out every other kind,
// unless it's none.
pub fn Sighting.is_selectable(self, only_kind: Int? = none) -> Bool {
  @is_in_view and @is_in_range and (only_kind is none or only_kind == @kind)
}

// A frame that has been checked and scored. Its sightings are in the order of the candidates.
pub data Scene<Id: Key + Copy + Owned> { aim: Point, sightings: Map<Id, Sighting> }

// A candidate that was picked from a scene. Its sighting comes with it, since looking that up by id
// would leave a guard that a game's release may not be able to prove.
pub data Choice<Id: Key + Copy + Owned> { id: Id, sighting: Sighting }

// The scene before the first frame.
pub fn Scene.empty() -> Scene<Id> { Scene { aim: Vec2.zero(), sightings: Map() } }

pub fn Scene.of_frame(frame: Frame<Id>, settings: Settings) -> Scene<Id> fails BadFrame {
  claim succeeds == frame.is_valid()
  claim if fails problem { problem.is_true_of(frame) }
  claim if succeeds {
    describes(result.sightings, frame.candidates, frame, settings)
      and identical(result.aim, frame.aim_point())
  }

  claim if succeeds {
    every id: Id {
      result.can_select(id) == frame.can_select(id, settings)
        and (result.sightings.get(id)?.is_in_view == true) == frame.shows(id)
        and (result.sightings.get(id)?.is_nearby == true) == frame.has_nearby(id, settings)
        and result.hides_in_range(id) == frame.hides_in_range(id, settings)
    }
  }

  claim if succeeds {
    every id: Id, kind: Int {
      result.can_select(id, kind) == (frame.can_select(id, settings) and frame.has_as(id, kind))
    }
  }

  claim if succeeds {
    every rival: Id, holder: Id {
      result.puts_ahead(rival, holder, settings) == frame.puts_ahead(rival, holder, settings)
    }
  }

  claim if succeeds {
    every id: Id, only_kind: Int? {
      if result.favors(id, only_kind) { frame.favors(id, only_kind, settings) }
    }
  }

  // Whatever is near enough to become the target is near enough to stay it.
  claim if succeeds and settings.is_valid() {
    every _, sighting in result.sightings { sighting.is_nearby or not sighting.is_in_range }
  } by {
    slack_never_shortens_a_range(settings)
  }

  if frame.elapsed < 0s { fail :negative_elapsed }
  if not (is_length(frame.screen.x) and is_length(frame.screen.y)) { fail :bad_screen }
  aim = frame.aim else frame.screen.scale(0.5)
  if not aim.is_finite() { fail :bad_aim }

  var sightings = Map<Id, Sighting>()
  sightings.reserve(frame.candidates.size)
  for index, candidate in frame.candidates {
    invariant describes(sightings, frame.candidates[..index], frame, settings)
    invariant are_valid(frame.candidates[..index])

    if candidate.is_visible and not candidate.position.is_finite() { fail :bad_position(index) }
    if not is_length(candidate.distance) { fail :bad_distance(index) }
    if not candidate.priority.is_finite() { fail :bad_priority(index) }
    if candidate.range is some(own) and not (own.is_finite() and own > 0.0) {
      fail :bad_range(index)
    }

    range = candidate.range else settings.range
    sighting = Sighting {
      position: candidate.position,
      score: score(candidate, aim, frame.screen, settings),
      kind: candidate.kind,
      is_in_view: candidate.is_visible and is_on_screen(candidate.position, frame.screen),
      is_in_range: candidate.distance <= range,
      is_nearby: candidate.distance <= range * (1.0 + settings.range_slack),
    }

    if sightings.put(candidate.id, sighting) is not none { fail :duplicate_id(index) }
  }

  Scene { aim, sightings }
}

fn is_length(length: F64) -> Bool { length.is_finite() and length >= 0.0 }

// A screen with no area, such as a minimized window's, shows nothing.
fn is_on_screen(position: Point, screen: Point) -> Bool {
  0.0 <= position.x < screen.x and 0.0 <= position.y < screen.y
}

// Both costs are ratios, so the score doesn't depend on the resolution or on the game's units.
fn score<Id: Key + Copy + Owned>(
  candidate: Candidate<Id>,
  aim: Point,
  screen: Point,
  settings: Settings,
) -> F64 {
  off_aim = (candidate.position - aim).length() / (screen.length() / 2.0)
  remoteness = candidate.distance / settings.range
  candidate.priority - settings.aim_weight * off_aim - settings.distance_weight * remoteness
}

pub fn Scene.can_select(self, id: Id, only_kind: Int? = none) -> Bool {
  @sightings.get(id) is some(sighting) and sighting.is_selectable(only_kind)
}

// Whether nothing is nearby, hidden or not.
pub fn Scene.is_deserted(self) -> Bool { not @sightings.any((_, sighting) => sighting.is_nearby) }

// Returns the selectable candidate that has the lowest cost, or the first of those that tie. One
// whose cost is none is left out.
pub fn Scene.cheapest<Id: Key + Copy + Owned, Cost: Ordered + Plain>(
  self,
  only_kind: Int?,
  cost_of: pure fn(Id, Sighting) -> Cost?,
) -> Choice<Id>? {
  claim if result is some(choice) {
    choice.is_picked_from(self, only_kind) and cost_of(choice.id, choice.sighting) is not none
  }

  claim every id, sighting in @sightings {
    if sighting.is_selectable(only_kind) and cost_of(id, sighting) is not none {
      result is not none
    }
  }

  claim if result is some(choice) and cost_of(choice.id, choice.sighting) is some(lowest) {
    every other, sighting in @sightings {
      if sighting.is_selectable(only_kind) and cost_of(other, sighting) is some(cost) {
        not (cost < lowest)
      }
    }
  }

  var best: (Choice<Id>, Cost)? = none
  for id, sighting in @sightings {
    invariant if best is some((leader, lowest)) {
      leader.is_picked_from(self, only_kind)
        and identical(cost_of(leader.id, leader.sighting), some(lowest))
    }

    invariant every other, seen in @sightings {
      if not _rest.has(other)
          and seen.is_selectable(only_kind)
          and cost_of(other, seen) is some(cost) {
        best is some((_, lowest)) and not (cost < lowest)
      }
    }

    if not sighting.is_selectable(only_kind) { continue }
    cost = cost_of(id, sighting) else continue
    if best is some((_, lowest)) and not (cost < lowest) { continue }
    best = (Choice { id, sighting }, cost)
  }

  best.map(((choice, _)) => choice)
}

// Returns the selectable candidate that has the highest score.
pub fn Scene.best(self, only_kind: Int? = none) -> Choice<Id>? {
  claim if result is some(choice) {
    choice.is_picked_from(self, none) and @favors(choice.id, only_kind)
  } else {
    every id: Id { not @can_select(id, only_kind) }
  }

  @cheapest(only_kind, (_, sighting) => some(-sighting.score))
}

// Returns the next kind above `start` that has a selectable candidate, wrapping around to the
// lowest. It's never `start` itself. With no start, it's the lowest.
pub fn Scene.kind_after(self, start: Int?) -> Int? {
  claim if result is some(kind) {
    @has_next(start, kind) and any _, sighting in @sightings { sighting.is_selectable(kind) }
  } else {
    @has_no_other_kind(start)
  }

  // False sorts before true, so every kind above the start comes before any that's below it.
  example = try @cheapest(none, (_, sighting) => {
    has_wrapped = start is some(kind) and sighting.kind < kind
    if start == sighting.kind { none } else { some((has_wrapped, sighting.kind)) }
  })

  example.sighting.kind
}

// The rest is for claims.

// Whether there's a true sighting of each candidate, and of nothing else.
spec fn describes<Id: Key + Copy + Owned>(
  sightings: Map<Id, Sighting>,
  candidates: [Candidate<Id>],
  frame: Frame<Id>,
  settings: Settings,
) -> Bool {
  (every id, _ in sightings {
    any candidate in candidates { candidate.id == id }
  })
    and every candidate in candidates {
      sightings.get(candidate.id) is some(sighting)
        and identical(sighting.position, candidate.position)
        and identical(sighting.score, candidate.score_in(frame, settings))
        and sighting.kind == candidate.kind
        and sighting.is_in_view == candidate.shows_in(frame)
        and sighting.is_in_range == candidate.is_in_range(settings)
        and sighting.is_nearby == candidate.is_nearby(settings)
    }
}

// Whether this is one of the scene's selectable candidates, with its own sighting.
pub spec fn Choice.is_picked_from(self, scene: Scene<Id>, only_kind: Int?) -> Bool {
  scene.can_select(@id, only_kind) and identical(scene.sightings[@id], @sighting)
}

pub spec fn Scene.hides_in_range(self, id: Id) -> Bool {
  @sightings.get(id) is some(sighting) and sighting.is_in_range and not sighting.is_in_view
}

pub spec fn Scene.favors(self, id: Id, only_kind: Int?) -> Bool {
  @can_select(id, only_kind) and every _, other in @sightings {
    if other.is_selectable(only_kind) { not (other.score > @sightings[id].score) }
  }
}

pub spec fn Scene.puts_ahead(self, rival: Id, holder: Id, settings: Settings) -> Bool {
  @sightings.get(rival) is some(leader)
    and @sightings.get(holder) is some(other)
    and leader.is_selectable()
    and if other.position.is_finite() { leader.score > other.score + settings.switch_margin }
}

pub spec fn Scene.has_no_other_kind(self, start: Int?) -> Bool {
  every _, sighting in @sightings {
    if sighting.is_selectable() { start == sighting.kind }
  }
}

// Whether going up from `start` to another kind, `next`, skips no kind that's selectable.
pub spec fn Scene.has_next(self, start: Int?, next: Int) -> Bool {
  start != next and every _, sighting in @sightings {
    is_skipped = match start {
      none => sighting.kind < next
      some(from) if from < next => from < sighting.kind < next
      some(from) => from < sighting.kind or sighting.kind < next
    }

    not (is_skipped and sighting.is_selectable())
  }
}
