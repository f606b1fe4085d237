// Times something that's only seen on frames, or on a stick's readings.

// Returns how long something has lasted, now that one more frame shows it. `so_far` is none if this
// is the first to show it. That frame counts for nothing, since the thing may have begun at its
// very end. So one slow frame can't use up a grace, a delay or a settle time.
pub fn lasted(so_far: Duration?, elapsed: Duration) -> Duration {
  if so_far is some(time) { time + elapsed } else { 0s }
}

expect lasted(none, 5s) == 0s
expect lasted(some(0s), 5s) == 5s
expect lasted(some(100ms), 16ms) == 116ms
