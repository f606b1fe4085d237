// Rules that span several calls. This file is only here for its proofs, and users can't import it.
import ./targetlock { Frame, Point, Stick, StickSettings, Targeter }

pub type Step = update(Frame<Int>) | display | cycle

// From any lock, through any frames, cycling doesn't come back to that target while another that
// has been selectable all along is still waiting for its turn.
pub fn cycling_is_fair(edit targeter: Targeter<Int>, waiting: Int, steps: [Step]) -> Bool {
  proved require targeter.can_select(waiting)
  proved require every step in steps {
    if step is :update(frame) { frame.offers(waiting, targeter.settings) }
  }

  claim result

  served = targeter.target() else return true
  if not served.is_locked or served.id == waiting { return true }
  for step in steps {
    invariant targeter.can_select(waiting) and targeter.owes_turn(waiting, served.id)

    match step {
      :update(frame) => _ = targeter.update(frame) catch _ { continue }
      :display => _ = targeter.display()
      :cycle => {
        visited = targeter.cycle()?.to?.id
        if visited == waiting { return true }
        if visited == served.id { return false }
      }
    }
  }

  true
}

// Returns how long something has been true without a break, counting from the first time that it
// was seen to be.
fn streak(so_far: Duration?, is_true: Bool, elapsed: Duration) -> Duration? {
  if is_true { so_far.map(time => time + elapsed) else 0s } else { none }
}

// With any settings and readings, a stick flicks exactly when it reaches flick_tilt while it's
// armed. A flick or a slow push disarms it, and only resting for settle_time arms it again.
pub fn stick_obeys_its_settings(settings: StickSettings, readings: [(Point, Duration)]) -> Bool {
  claim result

  var stick = Stick.new(settings) catch _ { return true }
  var is_armed = true, rested_for: Duration? = none, pushed_for: Duration? = none
  for (tilt, elapsed) in readings {
    invariant stick.fits(settings, is_armed, rested_for, pushed_for)

    flick = stick.read(tilt, elapsed) catch _ { continue }
    is_at_rest = tilt.length() <= settings.rest_tilt
    rested_for = streak(rested_for, is_at_rest, elapsed)
    pushed_for = streak(pushed_for, not is_at_rest, elapsed)
    if rested_for is some(time) and time >= settings.settle_time { is_armed = true }
    if pushed_for is some(time) and time > settings.flick_time { is_armed = false }

    is_due = is_armed and tilt.length() >= settings.flick_tilt
    if (flick is not none) != is_due { return false }
    if is_due { is_armed = false }
  }

  true
}
