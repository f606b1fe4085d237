// The choices that decide how targeting feels.

pub data Settings {
  // How near a candidate has to be to become the target, in the game's own units. A candidate
  // may give its own range in place of this.
  range: F64,
  // How far past the range a target is kept, as a fraction of the range.
  range_slack: F64 = 0.25,
  // A target is lost, and a rival's lead ends, once it has been hidden for this long.
  grace: Duration = 750ms,
  // What it costs a candidate's score to be half of the screen's diagonal away from the aim.
  aim_weight: F64 = 1.0,
  // What it costs a candidate's score to be at the edge of the range.
  distance_weight: F64 = 0.5,
  // To take the suggestion, a rival has to lead it by more than this much score…
  switch_margin: F64 = 0.1,
  // …for this long, on every frame that shows it.
  switch_delay: Duration = 150ms,
  // How far to either side of a flick's direction a candidate may lie.
  flick_degrees: F64 = 60.0,
  // Whether a lock passes to the best of its kind when its target is removed or changes kind.
  passes_lock: Bool = false,
  // A flick can be taken back by an opposite one until this much time has passed. 0 turns that off.
  take_back_time: Duration = 600ms,
}

pub data BadSetting { name: Text, must_be: Text }

BadSetting is Shown {
  fn text(self) -> Text { "the setting {@name} must be {@must_be}" }
}

pub fn Settings.check(self) fails BadSetting {
  claim succeeds == @is_valid()

  check_setting("range", @range.is_finite() and @range > 0.0, "finite and over 0")
  check_amount("range_slack", @range_slack)
  check_time("grace", @grace)
  check_amount("aim_weight", @aim_weight)
  check_amount("distance_weight", @distance_weight)
  check_amount("switch_margin", @switch_margin)
  check_time("switch_delay", @switch_delay)
  check_setting("flick_degrees", 0.0 < @flick_degrees <= 90.0, "over 0 and at most 90")
  check_time("take_back_time", @take_back_time)
}

fn check_amount(name: Str, amount: F64) fails BadSetting {
  check_setting(name, amount.is_finite() and amount >= 0.0, "finite and at least 0")
}

pub fn check_time(name: Str, time: Duration) fails BadSetting {
  check_setting(name, time >= 0s, "at least 0")
}

pub fn check_setting(name: Str, is_valid: Bool, must_be: Str) fails BadSetting {
  if not is_valid { fail BadSetting { name, must_be } }
}

// The rest is for claims.

pub spec fn Settings.is_valid(self) -> Bool {
  0.0 < @range < F64.infinity()
    and 0.0 <= @range_slack < F64.infinity()
    and 0.0 <= @aim_weight < F64.infinity()
    and 0.0 <= @distance_weight < F64.infinity()
    and 0.0 <= @switch_margin < F64.infinity()
    and 0.0 < @flick_degrees <= 90.0
    and @grace >= 0s
    and @switch_delay >= 0s
    and @take_back_time >= 0s
}

pub proof fn slack_never_shortens_a_range(settings: Settings) {
  claim every range: F64 {
    if settings.is_valid() and range > 0.0 { range <= range * (1.0 + settings.range_slack) }
  }
}
