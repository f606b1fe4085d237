// What a game says of its candidates on each frame.
import vectors { Vec2 }
import ./settings { Settings }

// A place or a direction on the screen, whose top left corner is (0, 0).
pub type Point = Vec2<F64>

pub data Candidate<Id: Key + Copy + Owned> {
  // This has to mean the same thing from one frame to the next.
  id: Id,
  // This has to be finite only if it's visible.
  position: Point,
  // How far it is from the player, in the units of the range.
  distance: F64,
  // This is added to its score.
  priority: F64 = 0.0,
  // False if something is in the way, or it's behind the camera.
  is_visible: Bool = true,
  // How near it has to be, if that isn't the settings' range. This doesn't affect its score.
  range: F64? = none,
  // What sort of thing it is, such as an enemy or a door. The game chooses the numbers.
  kind: Int = 0,
}

pub data Frame<Id: Key + Copy + Owned> {
  // The time since the previous frame.
  elapsed: Duration,
  // The screen's width and height, in the units of the positions.
  screen: Point,
  // Where the player is pointing, if that isn't the middle of the screen.
  aim: Point? = none,
  candidates: List<Candidate<Id>>,
}

// A number here is the index of the candidate that's at fault.
pub type BadFrame =
  | negative_elapsed
  | bad_screen
  | bad_aim
  | bad_position(Int)
  | bad_distance(Int)
  | bad_priority(Int)
  | bad_range(Int)
  | duplicate_id(Int)

BadFrame is Shown {
  fn text(self) -> Text {
    match self {
      :negative_elapsed => "the elapsed time is negative"
      :bad_screen => "the screen's size is negative or isn't finite"
      :bad_aim => "the aim isn't finite"
      :bad_position(index) => "candidate {index} has a position that isn't finite"
      :bad_distance(index) => "candidate {index} has a distance that's negative or isn't finite"
      :bad_priority(index) => "candidate {index} has a priority that isn't finite"
      :bad_range(index) => "candidate {index} has a range that isn't finite and over 0"
      :duplicate_id(index) => "candidate {index} has the same id as an earlier one"
    }
  }
}

// The rest is for claims. It's worded from the frame itself, apart from the Scene that it checks.

pub spec fn Frame.is_valid(self) -> Bool {
  @elapsed >= 0s
    and @screen.is_finite()
    and @screen.x >= 0.0
    and @screen.y >= 0.0
    and @aim_point().is_finite()
    and are_valid(@candidates)
}

internal spec fn are_valid<Id: Key + Copy + Owned>(candidates: [Candidate<Id>]) -> Bool {
  every index, candidate in candidates {
    (if candidate.is_visible { candidate.position.is_finite() })
      and candidate.priority.is_finite()
      and candidate.distance.is_finite()
      and candidate.distance >= 0.0
      and (if candidate.range is some(own) { 0.0 < own < F64.infinity() })
      and every earlier in 0..index { candidates[earlier].id != candidate.id }
  }
}

// Whether what a refusal names is really wrong with the frame.
pub spec fn BadFrame.is_true_of<Id: Key + Copy + Owned>(self, frame: Frame<Id>) -> Bool {
  match self {
    :negative_elapsed => frame.elapsed < 0s
    :bad_screen => not frame.screen.is_finite() or frame.screen.x < 0.0 or frame.screen.y < 0.0
    :bad_aim => not frame.aim_point().is_finite()
    :bad_position(index) => frame.candidates.get(index) is some(named)
      and named.is_visible
      and not named.position.is_finite()
    :bad_distance(index) =>
      frame.candidates.get(index) is some(named) and not (0.0 <= named.distance < F64.infinity())
    :bad_priority(index) =>
      frame.candidates.get(index) is some(named) and not named.priority.is_finite()
    :bad_range(index) =>
      frame.candidates.get(index)?.range is some(own) and not (0.0 < own < F64.infinity())
    :duplicate_id(index) => frame.candidates.get(index) is some(named)
      and any earlier in 0..index { frame.candidates[earlier].id == named.id }
  }
}

pub spec fn Frame.aim_point(self) -> Point { @aim else @screen.scale(0.5) }

pub spec fn Candidate.shows_in(self, frame: Frame<Id>) -> Bool {
  @is_visible and 0.0 <= @position.x < frame.screen.x and 0.0 <= @position.y < frame.screen.y
}

pub spec fn Candidate.is_of(self, only_kind: Int?) -> Bool { (only_kind else @kind) == @kind }

internal spec fn Candidate.is_in_range(self, settings: Settings) -> Bool {
  @distance <= (@range else settings.range)
}

// Whether it's inside its range and the slack.
pub spec fn Candidate.is_nearby(self, settings: Settings) -> Bool {
  @distance <= (@range else settings.range) * (1.0 + settings.range_slack)
}

pub spec fn Candidate.is_selectable_in(self, frame: Frame<Id>, settings: Settings) -> Bool {
  @shows_in(frame) and @is_in_range(settings)
}

// The score as README.md defines it. Keep this apart from scene.stet's `score`, which it checks.
pub spec fn Candidate.score_in(self, frame: Frame<Id>, settings: Settings) -> F64 {
  half_diagonal = frame.screen.length() / 2.0
  @priority
    - settings.aim_weight * ((@position - frame.aim_point()).length() / half_diagonal)
    - settings.distance_weight * (@distance / settings.range)
}

pub spec fn Frame.shows(self, id: Id) -> Bool {
  any candidate in @candidates { candidate.id == id and candidate.shows_in(self) }
}

pub spec fn Frame.hides_in_range(self, id: Id, settings: Settings) -> Bool {
  any candidate in @candidates {
    candidate.id == id and candidate.is_in_range(settings) and not candidate.shows_in(self)
  }
}

pub spec fn Frame.has_as(self, id: Id, kind: Int) -> Bool {
  any candidate in @candidates { candidate.id == id and candidate.kind == kind }
}

pub spec fn Frame.has_nearby(self, id: Id, settings: Settings) -> Bool {
  any candidate in @candidates { candidate.id == id and candidate.is_nearby(settings) }
}

pub spec fn Frame.has_anything_nearby(self, settings: Settings) -> Bool {
  any candidate in @candidates { candidate.is_nearby(settings) }
}

pub spec fn Frame.can_select(self, id: Id, settings: Settings) -> Bool {
  any candidate in @candidates {
    candidate.id == id and candidate.is_selectable_in(self, settings)
  }
}

pub spec fn Frame.can_select_kind(self, kind: Int, settings: Settings) -> Bool {
  any candidate in @candidates {
    candidate.kind == kind and candidate.is_selectable_in(self, settings)
  }
}

pub spec fn Frame.finite_position_of(self, id: Id) -> Point? {
  @candidates.first_where(each => each.id == id and each.position.is_finite())?.position
}

// Whether nothing that can be selected scores higher than this candidate.
pub spec fn Frame.favors(self, id: Id, only_kind: Int?, settings: Settings) -> Bool {
  every chosen in @candidates {
    every other in @candidates {
      if chosen.id == id and other.is_selectable_in(self, settings) and other.is_of(only_kind) {
        not (other.score_in(self, settings) > chosen.score_in(self, settings))
      }
    }
  }
}

// Whether `rival` can be selected, and leads `holder` by more than the margin. It always does if
// `holder` has no finite position.
pub spec fn Frame.puts_ahead(self, rival: Id, holder: Id, settings: Settings) -> Bool {
  any leader in @candidates {
    any other in @candidates {
      leader.id == rival
        and other.id == holder
        and leader.is_selectable_in(self, settings)
        and if other.position.is_finite() {
          leader.score_in(self, settings) > other.score_in(self, settings) + settings.switch_margin
        }
    }
  }
}
