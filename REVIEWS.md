# Reviews

## 2027-01-09, after "Let me take back a flick"
**No bug found.**

### What I tried
I added the package to a separate project, and called it from there.
- README.md's example, the demo and the benchmark do what README.md says.
- 6,000 random games (600,000 calls) matched a model of the rules, written for this review, on every call. They had ties on a grid, shuffled lists, extreme kinds, own ranges, passing, refused frames, and hidden things at NaN or infinity. Each was played with Int, Text, variant, record and optional ids, since the proofs use only Ints.
- In standing crowds of one kind, all of 19,227 flicks were undone by a flick straight back, at any angle and with cones of 60 and 90 degrees.
- 5,000 candidates on one spot each got one turn, and then a second in the same order. A million on one spot took under a second. The longest Durations didn't panic.

### For the owner to decide
Each of these follows README.md or NOTES.md, but could hurt a player. The likeliest come first. Settings are the defaults with a range of 10, the screen is 800 by 600, and distances are 3. *The slip* is the ticket's: a at (400, 300), b at (600, 400) and c at (450, 400), a display, locking a, and a flick right to b.

1. **Swinging the stick straight back doesn't take a flick back.** Give `Stick` the tilts 0, 1, 1, 0, 0, -1, -1 along x, 16 ms apart. It reports the flick right and no flick left, so the lock stays on b. It takes three readings at rest, or two at 30 frames a second. That's `settle_time` ignoring a spring past the middle, but it's also how a hurried player would correct a slip.
2. **After a kill, cycling can leave the enemies and stick on a door.** Enemies are at x = 400, 500 and 700, and a door of kind 5 is at 450, all at y = 300. Display, and cycle twice, to the enemy at 500. Remove it, and display, which shows the enemy at 400. A cycle skips that one, since it has had its turn, and locks the door. More cycles do nothing, so the enemy at 700 is never visited.
3. **A round outlasts a lost lock for as long as anything is nearby.** Cycle to a, and let it go out of range while something else stays near. Ten minutes later a is back, suggested and displayed. A cycle locks the other one, though README.md's table says that `cycle` locks the suggestion.
4. **The open question in NOTES.md.** In each of these, the flick left locks c, a third target, and not a:
   - The slip, with a of kind 1 and only suggested. The ticket's first "must hold" makes no exception for enemies of two kinds.
   - The slip, and one frame with a hidden. A lock would have been held through that.
   - The slip, and a frame with a at (610, 300).
   - Nothing has to move if `flick_degrees` is wide. At 90, with b at (420, 500) and c at (300, 400), flick right from a, and then (-1, 0.2), which is 11 degrees from opposite.
5. **Rounding decides what's exactly sideways.** NOTES.md says that such a target is gone back to. With a locked at (400, 300) and b at (420, 315), flick (4, 3), move a to (405, 335), and flick (-4, -3). The lock stays on b. This happened in 36 of 468 such layouts.
6. **A hidden target at a huge finite position does worse than one at infinity.** Lock one, with others at x = 100 and 700, listed in that order. Hide it at x = 3.4e38, the largest F32. A flick left locks the one at 100, where from x = 1e6 it locks the one at 700. And with `aim_weight` 0, a suggestion hidden at x = 1e200 keeps its place for the whole grace, even against a rival of priority 100.
