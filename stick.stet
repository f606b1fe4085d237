// Picks out flicks from the readings of an analog stick.
import ./flicks { reverses }
import ./frame { Point }
import ./settings { BadSetting, check_setting, check_time }
import ./timing { lasted }

// A tilt that's short of flick_tilt by less than this has reached it. A stick at the rim often has
// a length that rounds to just under 1.
const tilt_tolerance = 1e-6

// A tilt is 0 in the middle and 1 at the rim.
pub data StickSettings {
  // The stick is at rest when it's tilted no more than this.
  rest_tilt: F64 = 0.3,
  // A flick goes from rest to this tilt.
  flick_tilt: F64 = 0.7,
  // A push that takes longer than this to get there isn't a flick.
  flick_time: Duration = 150ms,
  // How long the stick has to rest after a push. Without this, a stick that's let go would flick
  // the other way as it springs past the middle. A stick that's swung across and held there for
  // this long does flick back.
  settle_time: Duration = 30ms,
}

pub type BadReading = bad_tilt | negative_elapsed

BadReading is Shown {
  fn text(self) -> Text {
    match self {
      :bad_tilt => "the stick's tilt isn't finite"
      :negative_elapsed => "the elapsed time is negative"
    }
  }
}

// A Duration is the time since the first reading in that phase. A Point is the tilt of the flick
// that the stick could swing back from, and a slow push leaves none.
type Phase =
  // It's at rest and has settled, so the next push can be a flick.
  | ready
  // It has left rest, and can still reach flick_tilt in time.
  | pushing(Duration)
  // It hasn't settled since a flick or a slow push, and is neither at rest nor across.
  | spent(Point?)
  // It's being held opposite to its flick.
  | across(Point, Duration)
  // It's back at rest, but not yet for long enough.
  | settling(Point?, Duration)

pub type Stick { settings: StickSettings, phase: Phase = :ready }

pub fn Stick.new(settings: StickSettings = StickSettings {}) -> Stick fails BadSetting {
  claim succeeds == settings.is_valid()

  check_setting("flick_tilt", 0.0 < settings.flick_tilt <= 1.0, "over 0 and at most 1")
  check_setting(
    "rest_tilt",
    0.0 <= settings.rest_tilt < settings.flick_tilt,
    "at least 0 and under flick_tilt",
  )
  check_time("flick_time", settings.flick_time)
  check_time("settle_time", settings.settle_time)
  Stick { settings }
}

// Takes the stick's tilt on each frame, along the screen's axes. It returns the tilt if this
// reading completes a flick.
pub fn Stick.read(edit self, tilt: Point, elapsed: Duration) -> Point? fails BadReading {
  claim succeeds == (tilt.is_finite() and elapsed >= 0s)
  claim if fails { identical(self, old self) }
  claim if succeeds and result is some(flick) { identical(flick, tilt) }

  if not tilt.is_finite() { fail :bad_tilt }
  if elapsed < 0s { fail :negative_elapsed }

  amount = tilt.length()
  if amount <= @settings.rest_tilt {
    @phase = @after_rest(elapsed)
    return none
  }

  is_far_enough = @settings.flick_tilt - amount < tilt_tolerance
  @phase = @after_push(tilt, is_far_enough, elapsed)
  is_quick_push = @phase is :pushing(_) and is_far_enough
  is_swing = @phase is :across(_, time) and time >= @settings.settle_time
  if not (is_quick_push or is_swing) { return none }
  @phase = :spent(tilt)
  tilt
}

fn Stick.after_rest(self, elapsed: Duration) -> Phase {
  if @phase is :ready | :pushing(_) { return :ready }
  so_far = if @phase is :settling(_, time) { some(time) } else { none }
  rested = lasted(so_far, elapsed)
  if rested >= @settings.settle_time { :ready } else { :settling(@phase.last_flick(), rested) }
}

fn Stick.after_push(self, tilt: Point, is_far_enough: Bool, elapsed: Duration) -> Phase {
  if @phase is :ready | :pushing(_) {
    so_far = if @phase is :pushing(time) { some(time) } else { none }
    pushed = lasted(so_far, elapsed)
    return if pushed <= @settings.flick_time { :pushing(pushed) } else { :spent(none) }
  }

  flick = @phase.last_flick() else return :spent(none)
  if not (is_far_enough and reverses(flick, tilt)) { return :spent(flick) }
  so_far = if @phase is :across(_, time) { some(time) } else { none }
  :across(flick, lasted(so_far, elapsed))
}

fn Phase.last_flick(self) -> Point? {
  match self {
    :ready | :pushing(_) => none
    :spent(flick) | :settling(flick, _) => flick
    :across(flick, _) => flick
  }
}

// The rest is for claims.

pub spec fn StickSettings.is_valid(self) -> Bool {
  0.0 <= @rest_tilt < @flick_tilt <= 1.0 and @flick_time >= 0s and @settle_time >= 0s
}

// Whether the stick has these settings, and its phase fits what proved.stet has seen of it.
internal spec fn Stick.fits(
  self,
  settings: StickSettings,
  is_armed: Bool,
  rested_for: Duration?,
  pushed_for: Duration?,
) -> Bool {
  identical(@settings, settings) and match @phase {
    :ready => is_armed and pushed_for is none
    :pushing(time) => is_armed and pushed_for == time and rested_for is none
    :spent(_) | :across(_, _) => not is_armed and rested_for is none
    :settling(_, time) => not is_armed and rested_for == time
  }
}

// The stick's own records of a swing, which proved.stet shows to be right.
internal spec fn Stick.has_swing(self, last_flick: Point?, across_for: Duration?) -> Bool {
  match @phase {
    :ready | :pushing(_) => last_flick is none and across_for is none
    :spent(flick) | :settling(flick, _) => identical(flick, last_flick) and across_for is none
    :across(flick, time) => identical(some(flick), last_flick) and across_for == time
  }
}

internal spec fn Stick.settles_in(self, time: Duration) -> Bool { @settings.settle_time == time }

// Whether the stick isn't armed, and has counted no more than this toward settling or a swing.
internal spec fn Stick.has_waited_at_most(self, waited: Duration?) -> Bool {
  (if waited is some(most) { most >= 0s }) and match @phase {
    :ready | :pushing(_) => false
    :spent(_) => true
    :across(_, time) | :settling(_, time) => waited is some(most) and time <= most
  }
}
