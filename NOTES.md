# Notes

## Open questions
None.

## Rules that must always hold
1. My press acts on what I was last shown, or on nothing if that's gone or its kind has changed since. It never acts on something else.
2. Cycling takes me to everything of my lock's kind that's still there before it takes me anywhere twice, however things move.
3. Nothing steals my lock by scoring higher. It ends only when I end it, or when its target leaves, changes kind, gets too far away or stays hidden.
4. Something passing in front of my target for a moment doesn't lose it.
5. The suggestion doesn't flicker between things that are about as good. A rival takes it only after it has been seen to lead for the whole delay, and was never seen not to lead in between.
6. A flick never takes me against the direction that I flicked in, even if my target has just gone. It never takes me to something that I can't see.
7. Whenever the target or its marker's state changes, the game is told why.
8. Wherever the game puts something that it marks as not visible, my targeting goes on working, and my marker's position is finite.
9. While I hold a lock, no flick, cycle or frame takes it to another kind.
10. When enemies of one kind stand in the open and in range, a flick from one and a prompt flick straight back return me to it. Only a prompt and opposite flick takes another back, and never by breaking rule 6 or rule 9.
11. A game that imports the package can be released, whichever calls it uses, unless the game says `must not panic`.
12. A stick that hasn't settled since a flick, and springs past the middle for less than the settle time, never flicks back. Once it has settled, going past the middle is a new push, however brief.

## Other rules that a player would notice
- A tie goes to the candidate that's earlier in the frame's list.
- Of several faults in a frame, the first is named. The order is the elapsed time, the screen, the aim, and then each candidate's position, distance, priority, own range and id. A stick reading's tilt comes before its elapsed time.
- If a target is lost for several reasons at once, a change of kind outranks being out of range, and both outrank being hidden too long.
- A rival that changes kind keeps the time that it has led for.
- A flick from a newly passed lock changes nothing if it picks the lock's own target.
- A flick can go back to an earlier target that's on the same spot as the marker.
- Cycling sweeps down each column before it moves right, and what's above its start comes last.
