test "a range is the only setting that a game has to give" { Settings { range: 10.0 }.check() }

test "a bad amount is refused by its name" {
  bad = each(-1.0, F64.infinity(), 0.0 / 0.0)
  good = Settings { range: 10.0 }
  expect Settings { range: bad }.check() fails BadSetting { name: "range", .. }
  expect Settings { ..good, range_slack: bad }.check() fails BadSetting { name: "range_slack", .. }
  expect Settings { ..good, switch_margin: bad }.check() fails BadSetting {
    name: "switch_margin",
    ..,
  }

  expect Settings { ..good, aim_weight: bad }.check() fails BadSetting { name: "aim_weight", .. }
  expect Settings { ..good, distance_weight: bad }.check() fails BadSetting {
    name: "distance_weight",
    ..,
  }
}

expect Settings { range: 0.0 }.check() fails BadSetting { name: "range", .. }
expect Settings { range: 1.0, grace: -1ms }.check() fails BadSetting { name: "grace", .. }

expect Settings { range: 1.0, switch_delay: -1ms }.check() fails BadSetting {
  name: "switch_delay",
  ..,
}

test "a negative time to take back a flick is refused, after the other settings" {
  bad = Settings { range: 10.0, take_back_time: -1ms }
  expect bad.check() fails BadSetting { name: "take_back_time", .. }
  expect Settings { ..bad, flick_degrees: 0.0 }.check() fails BadSetting {
    name: "flick_degrees",
    ..,
  }
}

test "a flick can't be set to reach backward, or nowhere" {
  flick_degrees = each(0.0, 90.1, 0.0 / 0.0)
  expect Settings { range: 1.0, flick_degrees }.check() fails BadSetting {
    name: "flick_degrees",
    ..,
  }
}
