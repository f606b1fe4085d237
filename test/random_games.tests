// Plays long random games in a moving crowd, while the referee checks each of a Targeter's answers.
// They have no Stick, which stick.tests covers, and release.sh checks that a game can be released.
import random
import targetlock { Frame, Targeter }
import vectors { vec2 }
import ./crowd { next_frame, pick, random_settings, screens }
import ./referee { Referee }

type Move = update | display | lock | release | toggle_lock | flick | cycle | switch_kind

fn play(seed: u64, moves: [Move], kinds: [Int] = [0], passes_lock: Bool = false) {
  var rng = random.new(seed)
  settings = random_settings(edit rng, passes_lock)
  var targeter = Targeter<Int>.new(settings), referee = Referee.new(settings)
  var frame = Frame<Int> { elapsed: 0s, screen: pick(edit rng, screens), candidates: [] }
  for _ in 0..300 {
    match moves[rng.below(moves.size)] {
      :update => {
        frame = next_frame(edit rng, frame, settings.range, kinds)
        referee.observe(frame)
        referee.judge(:update, targeter.update(frame))
      }
      :display => referee.judge_display(targeter.display())
      :lock => referee.judge(:lock, targeter.lock())
      :release => referee.judge(:release, targeter.release())
      :toggle_lock => referee.judge(:toggle_lock, targeter.toggle_lock())
      :flick => {
        direction = vec2(rng.float() - 0.5, rng.float() - 0.5)
        referee.judge(:flick(direction), targeter.flick(direction))
      }
      :cycle => referee.judge(:cycle, targeter.cycle())
      :switch_kind => referee.judge(:switch_kind, targeter.switch_kind())
    }

    expect targeter.target() == referee.told
    expect targeter.press() == referee.seen
  }
}

test "the rules hold for a player who tries everything" (seed: u64) { play(seed, Move.all) }

test "the rules hold for a player who mostly watches" (seed: u64) {
  play(seed, List.filled(20, Move.update) + Move.all)
}

test "the rules hold for a player who only cycles" (seed: u64) {
  play(seed, [:update, :update, :display, :cycle])
}

// One kind is common, so that it often has several members.
const mixed_kinds = [0, 0, 0, 0, 1, 1, Int.min_value(), Int.max_value()]

test "the rules hold among several kinds" (seed: u64) { play(seed, Move.all, mixed_kinds) }

test "the rules hold for a player who only cycles among several kinds" (seed: u64) {
  play(seed, [:update, :update, :display, :cycle], mixed_kinds)
}

test "the rules hold for a player who only cycles, with passing on" (seed: u64) {
  play(seed, [:update, :update, :display, :cycle], mixed_kinds, passes_lock: true)
}

test "the rules hold for a player who tries everything, with passing on" (seed: u64) {
  play(seed, Move.all, mixed_kinds, passes_lock: true)
}

test "the rules hold for a player who flicks through a fight" (seed: u64) {
  play(seed, [:update, :update, :update, :display, :flick, :flick], mixed_kinds, passes_lock: true)
}

test "the rules hold for a player who flicks back and forth" (seed: u64) {
  moves = List.filled(16, Move.flick) + List.filled(4, Move.update) + Move.all
  play(seed, moves, mixed_kinds, passes_lock: each(false, true))
}
