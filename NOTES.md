# Notes

## Open questions
SPEC.md leaves these open. Each is followed by what the package does today.
- Is a target that's behind a pillar "gone" for a press? Not until its grace runs out, since its marker is still on the screen.
- Does a round of cycling survive a flick? No. A flick, a new lock or a release starts a new round. Losing the target doesn't, so that killing one of five leaves the other four to visit.
- Does a press use the target or lock it? The game decides, and both act on what was displayed.

## Rules that must always hold
1. My press acts on what I was last shown, or on nothing if that's gone. It never acts on something else.
2. Cycling takes me to everything that's still there before it takes me anywhere twice, however things move.
3. Nothing steals my lock by scoring higher. It ends only when I end it, or when its target leaves, gets too far away or stays hidden.
4. Something passing in front of my target for a moment doesn't lose it.
5. The suggestion doesn't flicker between things that are about as good.
6. A flick never takes me against the direction that I flicked in, or to something that I can't see.
7. Whenever the target or its marker's state changes, the game is told why.
