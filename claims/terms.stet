// The words that Targeter's claims use. Where one reads the package's own record of something,
// proved.stet shows that the record is right.
part of targetlock

// The latest frame.

// Whether the latest frame has this candidate in view and in range.
pub spec fn Targeter.can_select(self, id: Id) -> Bool { @latest.can_select(id) }

internal spec fn Targeter.position_of(self, id: Id) -> Point? {
  @latest.sightings.get(id)?.position
}

internal spec fn Targeter.kind_of(self, id: Id) -> Int? { @latest.sightings.get(id)?.kind }

// Whether the target and what was displayed are both as the latest frame has them. That's so for a
// new Targeter and after every call, though not partway through an update.
pub spec fn Targeter.is_up_to_date(self) -> Bool {
  (if @track() is some(held) { held.is_true_to(@latest) })
    and (if @displayed is some(seen) { seen.is_true_to(@latest) })
}

// The target, and what was displayed.

spec fn Targeter.track(self) -> Track<Id>? { @current?.track }

internal spec fn Targeter.suggested_id(self) -> Id? {
  if @is_locked() { none } else { @track()?.id }
}

internal spec fn Targeter.has_newly_passed_lock(self) -> Bool {
  @current?.hold is some(:newly_passed)
}

// The package's own count of how long the target has been hidden.
internal spec fn Targeter.target_hidden_for(self) -> Duration? { @track()?.hidden_for }

internal spec fn Targeter.displayed_kind(self) -> Int? { @displayed?.kind }

spec fn Targeter.suggests_the_best(self) -> Bool {
  not @is_locked()
    and if @track() is some(held) {
      @latest.favors(held.id, none)
    } else {
      every id: Id { not @can_select(id) }
    }
}

// Rivals.

// The package's own count of how long a candidate has led the suggestion by the margin.
internal spec fn Targeter.lead_of(self, id: Id) -> Lead? {
  if @current?.hold is some(:suggested(rivals)) { rivals.lead_of(id) } else { none }
}

// Whether an update let a candidate with this lead win only if the lead has lasted, and kept the
// suggestion only if it hasn't. A new suggestion starts every lead afresh.
spec fn Targeter.judged_rival(self, id: Id, lead: Lead?, reason: Reason?) -> Bool {
  is_due = is_long_enough(lead, @settings)
  match reason {
    some(:lost(_)) => @lead_of(id) is none
    some(:outscored) => @lead_of(id) is none and (is_due or @target()?.id != id)
    else => @lead_of(id) == lead and not is_due
  }
}

// Flicks.

// Keep this apart from `known_target`, which it checks.
spec fn Targeter.flick_start(self) -> Track<Id>? {
  if @is_locked() and not @has_newly_passed_lock() { @track() } else { @displayed }
}

// A flick starts from the lock unless that's newly passed, or else from what was displayed, or else
// from where that was drawn before it was lost, or else from the aim.
internal spec fn Targeter.flick_origin(self) -> Point {
  start = @flick_start() else return @drawn_at else @latest.aim
  if @position_of(start.id) is some(given) and given.is_finite() { given } else { start.position }
}

spec fn Targeter.goes_back(self, origin: Point, direction: Point) -> Bool {
  @way_back() is some(way) and way.is_taken(@latest, @locked_kind(), origin, direction)
}

// The package's own record of the flick that can be taken back.
internal spec fn Targeter.has_way_back(self, earlier: Id?, first: Point, micros_left: Int) -> Bool {
  if @way_back() is some(way) {
    earlier == way.earlier
      and identical(way.direction, first)
      and 0 < way.time_left.micros() == micros_left
  } else {
    earlier is none or micros_left <= 0
  }
}

// Whether a flick with this result did what it would if nothing could be taken back.
internal spec fn Targeter.flicked_as_usual(
  self,
  direction: Point,
  after: Targeter<Id>,
  change: Change<Id>?,
) -> Bool {
  if flicks.has_choice(
    @latest,
    @locked_kind(),
    @flick_origin(),
    direction,
    @settings.flick_degrees,
  ) {
    after.locked_id() is some(id)
      and flicks.is_best(
        @latest,
        @locked_kind(),
        id,
        @flick_origin(),
        direction,
        @settings.flick_degrees,
      )
  } else {
    change is none
  }
}

// Cycling.

// Whether a new round of cycling has begun with the lock.
spec fn Targeter.is_on_first_turn(self) -> Bool {
  @locked_id() is some(id) and @cycling.has_only(id)
}

// What the game is told.

// Whether a call's result tells its caller exactly what became of the target.
spec fn reports<Id: Key + Copy + Owned>(
  change: Change<Id>?,
  before: Target<Id>?,
  after: Target<Id>?,
) -> Bool {
  if change is some(told) {
    told.from == before and told.to == after and before != after
  } else {
    before == after
  }
}
