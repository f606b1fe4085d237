# Reviews

## 2027-01-09, after "Let me take back a flick"
**No bug found.**

### What I tried
I added the package to a separate project, and called it from there.
- README.md's example, the demo and the benchmark do what README.md says.
- 6,000 random games (600,000 calls) matched a model of the rules, written for this review, on every call. They had ties on a grid, shuffled lists, extreme kinds, own ranges, passing, refused frames, and hidden things at NaN or infinity. Each was played with Int, Text, variant, record and optional ids, since the proofs use only Ints.
- In standing crowds of one kind, all of 19,227 flicks were undone by a flick straight back, at any angle and with cones of 60 and 90 degrees.
- 5,000 candidates on one spot each got one turn, and then a second in the same order. A million on one spot took under a second. The longest Durations didn't panic.

### For the owner to decide
Each of these follows README.md or NOTES.md, but could hurt a player. The likeliest come first. Settings are the defaults with a range of 10, the screen is 800 by 600, and distances are 3. *The slip* is the ticket's: a at (400, 300), b at (600, 400) and c at (450, 400), a display, locking a, and a flick right to b.

1. **Swinging the stick straight back doesn't take a flick back.** Give `Stick` the tilts 0, 1, 1, 0, 0, -1, -1 along x, 16 ms apart. It reports the flick right and no flick left, so the lock stays on b. It takes three readings at rest, or two at 30 frames a second. That's `settle_time` ignoring a spring past the middle, but it's also how a hurried player would correct a slip.
2. **After a kill, cycling can leave the enemies and stick on a door.** Enemies are at x = 400, 500 and 700, and a door of kind 5 is at 450, all at y = 300. Display, and cycle twice, to the enemy at 500. Remove it, and display, which shows the enemy at 400. A cycle skips that one, since it has had its turn, and locks the door. More cycles do nothing, so the enemy at 700 is never visited.
3. **A round outlasts a lost lock for as long as anything is nearby.** Cycle to a, and let it go out of range while something else stays near. Ten minutes later a is back, suggested and displayed. A cycle locks the other one, though README.md's table says that `cycle` locks the suggestion.
4. **The open question in NOTES.md.** In each of these, the flick left locks c, a third target, and not a:
   - The slip, with a of kind 1 and only suggested. The ticket's first "must hold" makes no exception for enemies of two kinds.
   - The slip, and one frame with a hidden. A lock would have been held through that.
   - The slip, and a frame with a at (610, 300).
   - Nothing has to move if `flick_degrees` is wide. At 90, with b at (420, 500) and c at (300, 400), flick right from a, and then (-1, 0.2), which is 11 degrees from opposite.
5. **Rounding decides what's exactly sideways.** NOTES.md says that such a target is gone back to. With a locked at (400, 300) and b at (420, 315), flick (4, 3), move a to (405, 335), and flick (-4, -3). The lock stays on b. This happened in 36 of 468 such layouts.
6. **A hidden target at a huge finite position does worse than one at infinity.** Lock one, with others at x = 100 and 700, listed in that order. Hide it at x = 3.4e38, the largest F32. A flick left locks the one at 100, where from x = 1e6 it locks the one at 700. And with `aim_weight` 0, a suggestion hidden at x = 1e200 keeps its place for the whole grace, even against a rival of priority 100.

## 2027-01-09, a second look
**One bug found.**

### Bug: a game that imports the package can't be released
- **Input.** Make a project with `stet new game tool`, and remove its src/main.tests. In it, run `stet add DIR local/targetlock`, put README.md's example in src/main.stet, and run `stet release`.
- **The right answer** is a release in out/. SPEC.md asks for "a package that other programs import", these are README.md's own steps, and `stet release` is how a Stet program ships.
- **What it did.** It exits with 1, and builds nothing. It gives this error for track.stet:26:14 too:

      deps/local.targetlock/rivals.stet:40:12: error: unproved: This index may be out of range, and `must only panic explicitly` covers it. This is in package `local/targetlock`. Its author needs to fix it.

- **How far it goes.** It's the same with Int ids, with the demo as the importing program, and with a `main` that only makes a `Targeter` and gives it one empty frame. A program that uses only `Stick` is released. The package as of 086aaf7, before kinds, fails in the same way.
- **What doesn't show it.** In the importing project, `stet check`, `stet build` and `stet prove` pass, and the example runs. In this folder, `stet prove`, `stet release` and `stet release demo/main.stet` pass. So try a fix from a separate project.

### What else I tried
All of this was from separate projects, and found nothing wrong.
- **The tickets' promises that nothing else changes.** 9,000 random games without kinds gave the same answers as 086aaf7. Another 9,000, with kinds, own ranges and passing, gave the same as a48c58a, before taking back. In each game, taking back was off, or every flick was too late, or none was opposite. A third had huge numbers.
- **JavaScript.** A `--js` build gave the same answers as the native one in those last 9,000.
- **Changing one thing.** 10,000 games kept their answers with the screen and distances rescaled, with kinds shifted to the lowest Int, and with distant candidates, refused frames and zero, NaN or infinite flicks mixed in. Without cycling, they also kept them when mirrored, and with x and y swapped.
- **Time and memory.** Nine patterns of id, such as multiples of 2^32, handles and long paths, took 3 to 17 ms for a frame of 100,000. Memory stayed flat over three million frames of changing Text ids.
- **`Stick`,** at 15 to 1,000 readings a second. Every steady push that reached the rim within a third of a second flicked, and none of 2,200 simulated springs past the middle did.

### For the owner to decide
These add to the first review's list, with the same settings and screen. Each follows README.md or NOTES.md. Candidates are at y = 300 and distance 3, unless it says otherwise.

1. **The open question matters in any walking crowd.** In 18,615 crowds of five to twenty, all of one kind and in the open, I flicked, waited 400 ms and flicked straight back. It failed to return 1% of the time at 50 pixels a second, 4% at 100 and 12% at 200. Each time, the two had crossed, and it nearly always locked a third enemy.
2. **One hidden frame stops a lock from passing.** With passing on, lock a at x = 400, with b at 500 and a door of kind 5 at 700. The frame that removes a has b hidden. The lock ends and the door is suggested, though b is back in the next frame.
3. **A rival that blinks never takes the suggestion.** The suggestion is at x = 700. A rival of priority 5 is at the aim, and is hidden for one frame in nine, as it might be behind railings. After 10 seconds it still isn't suggested.
4. **`cycle` doesn't always lock the suggestion,** even in a new round. If the displayed suggestion has drifted to distance 11, `lock` takes it, but `cycle` locks another. Before the first display, `cycle` locks the best scorer, which may not be `target()`.
5. **A hidden thing's distance can still freeze targeting.** A frame that removes the target, and has a hidden thing at an infinite distance, is refused, so a press still gives the removed target. An earlier ticket asked for that refusal.
6. **`Stick` drops some real flicks, and adds one.** A thumb that leans at 0.35 for half a second and then snaps to 1 gives none. Nor do the tilts 0, 0.5 and 1 in frames of 160 ms. With `flick_tilt` at 1, rounding loses 69 of 360 directions on the rim. A new `Stick` flicks at once if the stick is already held over.
