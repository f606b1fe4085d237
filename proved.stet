// Rules that span several calls. This file is only here for its proofs, and users can't import it.
import ./targetlock { Frame, Targeter }

pub type Step = update(Frame<Int>) | display | cycle

// From any lock, through any frames, cycling doesn't come back to that target while another that
// has been selectable all along is still waiting for its turn.
pub fn cycling_is_fair(edit targeter: Targeter<Int>, waiting: Int, steps: [Step]) -> Bool {
  proved require targeter.can_select(waiting)
  proved require every step in steps {
    if step is :update(frame) { frame.offers(waiting, targeter.settings) }
  }

  claim result

  served = targeter.target() else return true
  if not served.is_locked or served.id == waiting { return true }
  for step in steps {
    invariant targeter.can_select(waiting) and targeter.owes_turn(waiting, served.id)

    match step {
      :update(frame) => _ = targeter.update(frame) catch _ { continue }
      :display => _ = targeter.display()
      :cycle => {
        visited = targeter.cycle()?.to?.id
        if visited == waiting { return true }
        if visited == served.id { return false }
      }
    }
  }

  true
}
