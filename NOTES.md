# Notes

## Open questions
None.

## Rules that must always hold
1. My press acts on what I was last shown, or on nothing if that's gone. It never acts on something else, or on something whose kind has changed since I was shown it.
2. Cycling takes me to everything of my lock's kind that's still there before it takes me anywhere twice, however things move.
3. Nothing steals my lock by scoring higher. It ends only when I end it, or when its target leaves, changes kind, gets too far away or stays hidden.
4. Something passing in front of my target for a moment doesn't lose it.
5. The suggestion doesn't flicker between things that are about as good.
6. A flick never takes me against the direction that I flicked in, even if my target has just gone. It never takes me to something that I can't see.
7. Whenever the target or its marker's state changes, the game is told why.
8. Wherever the game puts something that it marks as not visible, my targeting goes on working, and my marker's position is finite.
9. While I hold a lock, no flick, cycle or frame takes it to another kind.
10. When enemies of one kind stand in the open and in range, a flick from one and a prompt flick straight back return me to it.
11. A flick that's too late to take another back, or isn't opposite to it, is an ordinary one.
12. A game that imports the package can be released, whichever calls it uses.
13. A stick that springs past the middle for less than the settle time never flicks back.
14. A rival takes the suggestion only after it has been seen to lead for the whole delay, and was never seen not to lead in between.

## Other rules that a player would notice
- An own range must be finite and above 0, visible or not. It's checked after the priority, and before the id.
- A target, or what was last displayed, is lost when its kind changes, even if it's locked or hidden. That reason outranks being out of range or hidden too long.
- A rival that changes kind keeps the time that it has led for.
- When a lost lock isn't passed on, the best of any kind is only suggested.
- Passing is a turn in the round, and isn't a display. So if what was displayed is gone, a press, `lock` and `toggle_lock` do nothing until the next display, though `release` still works.
- A passed lock is newly passed until the next display, or until I move it. A flick from it still keeps to its kind, and changes nothing if it picks the lock's own target. Cycling and switching kinds treat it as any lock.
- A suggestion gets the same grace as a lock, but a rival can still take it while it's hidden.
- While a suggestion has no finite position, everything selectable leads it by more than the margin, whatever the priorities and weights. The switch delay still applies.
- The grace and a rival's lead are timed from the first frame that shows them, so one slow frame can't use up either.
- A hidden target can be pressed during its grace, since its marker is still on the screen.
- The game decides whether a press uses the target or locks it. Both act on what was displayed.
- An id that was lost and comes back can't be pressed until it has been displayed again.
- A flick starts from the lock unless that's newly passed, or else from what was last displayed. It goes by the latest frame's positions, and ignores scores.
- With no lock or a newly passed one, if what was last displayed has been lost, a flick starts where that marker was drawn. That holds until the next display, even if the id comes back. With no lock, cycling starts at the best instead.
- A flick starts from the aim only if there's no lock or a newly passed one, and nothing has been displayed yet or the last display gave no marker.
- Rules 6 and 9 outrank taking back. So the flick is an ordinary one if the earlier target is hidden or off the screen, lies behind the marker, or isn't of the lock's kind, even if both stand in the open.
- An earlier target on the same spot as the marker is gone back to. For one that's exactly to the side, rounding decides.
- Only the latest frame says whether the earlier target can be gone back to. It may have been away, hidden or of another kind in between.
- A flick from a newly passed lock starts from what was displayed, so taking it back goes there, and not to what the lock was passed to.
- To a flick, a pixel to the side costs as much as two along its direction.
- A nudge of the stick, which is back at rest before it's a flick or a slow push, needs no time to settle.
- Once the stick has rested for the settle time, going past the middle is a new push and not a spring, however brief it is.
- A slow push gives nothing to swing back from.
- Cycling sweeps down each column before it moves right, and what's above its start comes last.
- In cycling, a newcomer gets its turn before anything gets a second. One that's hidden is passed over, and keeps its place in the queue until it's back.
- A flick, a new lock, a switch of kinds or a release starts a new round of cycling. A loss doesn't, even if the lock is passed on, so killing one of five leaves the other four to visit.
- A round remembers turns by id, whatever the kinds.
- Hidden candidates that are nearby keep a round alive, however long they stay hidden. A frame ends one only if nothing is inside the range and its slack.
- Cycling with nowhere else to go isn't a turn, and leaves the round as it was.
- A tie goes to the candidate that's earlier in the frame's list.
- Huge finite numbers are accepted, though the choice may then mean little. README.md gives the limit.
