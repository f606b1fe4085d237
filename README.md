# targetlock

A Stet package that chooses which nearby thing a player means to face or use. On each frame, your game lists the candidates. The package suggests the best one without flickering, holds a lock through brief obstruction, and switches by flicks and cycling. It tells you the target, how to draw its marker, and the reason for every change. It uses no clock, input device or other port.

## Getting started
Add the package to your project, where DIR is this folder:

    stet add DIR local/targetlock

```stet
import local/targetlock { Candidate, Frame, Settings, Stick, Targeter }
import vectors { vec2 }

fn main() {
  // An id can be an Int, a Text, a handle or anything else that can be a Map's key.
  var targeter = Targeter<Text>.new(Settings { range: 10.0 }), stick = Stick.new()

  // This stands in for your game loop. The player flicks right, and then presses the button.
  for (tilt, is_pressed) in [(0.0, false), (1.0, false), (0.0, true)] {
    // 1. Say what's there.
    frame = Frame {
      elapsed: 16ms,
      screen: vec2(800.0, 600.0),
      candidates: [
        Candidate { id: "door", position: vec2(390.0, 300.0), distance: 3.0 },
        Candidate { id: "guard", position: vec2(600.0, 320.0), distance: 7.0, priority: 0.2 },
      ],
    }

    if targeter.update(frame) is some(change) { Console.print("{change.reason}") }

    // 2. Handle the button, and then the stick.
    if is_pressed and targeter.press() is some(id) { Console.print("use the {id}") }
    if stick.read(vec2(tilt, 0.0), frame.elapsed) is some(direction) {
      if targeter.flick(direction) is some(change) { Console.print("{change.reason}") }
    }

    // 3. Draw the marker.
    if targeter.display() is some(marker) { Console.print("marker on the {marker.target.id}") }
  }
}
```
It prints:

    found
    marker on the door
    flicked
    marker on the guard
    use the guard
    marker on the guard

Your game can be released with any of the calls, and any type of id. The package promises `must only panic explicitly`, and has no `panic` call. That's less than `must not panic`, which a game can't ask of it, since it counts cycling's turns in an Int.

demo/main.stet plays a longer scene, with a moving crowd and a pillar. To see it, run `stet build demo/main.stet -o tmp/demo && tmp/demo`.

## Calls
| Call | What it does |
|-|-|
| `update(frame)` | Takes in the candidates. It fails, and changes nothing, if an id is repeated, a number isn't finite, a distance, a size or the elapsed time is negative, or an own range isn't above 0. The one exception is the position of a candidate that's marked as not visible. |
| `display()` | Returns the `Marker` to draw: its target, position and opacity. Call it only when you do draw, since it records what the player saw. |
| `press()` | Returns the id that was last displayed, or none if that has been lost since. |
| `lock()`, `release()`, `toggle_lock()` | Lock what `press` returns, or end the lock. A released target stays as the suggestion. |
| `flick(direction)` | Locks the nearest candidate in that direction from the marker, favoring those in line. A lock keeps to its kind. If the marker's target has been lost, it starts where the marker was last drawn. If there's none that way, nothing changes. A prompt flick in the opposite direction takes it back, as described below. |
| `cycle()` | Locks the suggestion, with the exceptions below, and after that each other candidate of the lock's kind in turn, from left to right. Later rounds keep the same order. |
| `switch_kind()` | Locks the best candidate of the next higher kind that has anything selectable, wrapping round to the lowest. It starts from the lock's kind, or else from the kind of what `press` returns. With neither, it goes to the lowest. If there's no other kind to go to, nothing changes. |
| `target()` | Returns the current `Target`: its `id`, `kind`, `is_locked` and `is_obstructed`. |
| `Stick.read(tilt, elapsed)` | Turns analog readings into flicks. It ignores slow pushes, wobble and a stick that springs briefly past the middle. Swinging it back is a flick, as described below. `StickSettings` tunes it. A tilt that's short of `flick_tilt` by less than a millionth counts as reaching it, unless it's at rest. |

A call that changes the target or its state returns a `Change`, with `from`, `to` and a `reason`: `found`, `outscored`, `obstructed`, `revealed`, `lost(removed)`, `lost(out_of_range)`, `lost(hidden_too_long)`, `lost(changed_kind)`, `locked`, `released`, `flicked`, `cycled` or `switched_kind`.

- **Positions** start at the screen's top left corner, with y downward. Flicks use the same axes, so negate your stick's y if up is positive.
- **Keep a hidden thing in the list,** with `is_visible: false`. One that's off the screen counts as hidden too. One that's left out is lost at once.
- **A thing that's marked as not visible can have any position,** even an infinite or NaN one. If it's the target or was last displayed, it stays at its last wholly finite position, for the marker, flicks and cycling. Its distance and the grace count as usual.
- **Only what's in view and in range is selectable.** A target that's hidden, or a little out of range, is only held.
- **A frame that hides a rival of the suggestion only pauses its lead,** whatever its score, so long as it's in range and its grace hasn't run out. So something behind railings can still be suggested.

## Kinds and ranges
A candidate may give a `kind`, which is any Int and is 0 by default, and its own `range`:

    Candidate { id: "door", position: vec2(390.0, 300.0), distance: 1.5, kind: 5, range: 2.0 }

- **An own range** replaces the settings' range for being selectable, and for the slack. Scores still use the settings' range.
- **A lock keeps to its kind** through flicks and cycling. With no lock, a flick considers every kind.
- **With no lock, cycling keeps to the kind of what `press` returns,** even if another kind is still waiting for a turn. If that's none, or nothing of that kind is selectable, it considers every kind.
- **A target whose kind changes is lost,** and so is what was last displayed. The same id may be suggested at once as its new kind, but can't be pressed until it has been displayed again.
- **With `passes_lock` on,** a lock whose target is removed or changes kind passes to the best selectable candidate of the kind that it had. You get one `Change`, whose reason is the loss and whose `to` is locked. That's a turn of cycling, but isn't a display. Until the next display, or until the player moves the lock, a flick starts where it would with no lock.

## When cycling doesn't lock the suggestion
With no lock, `cycle` starts from what `press` returns, which is what the player last saw. So it may lock something other than `target()` when:

- **The suggestion has had its turn.** A round outlasts a lost lock for as long as anything is nearby, so that turn may have been minutes ago. Whatever has had none, or has waited longer, goes first.
- **The suggestion isn't selectable,** since it's hidden or a little out of range. Cycling passes over it, though `lock` would take it.
- **The suggestion has moved since the last display.** Cycling starts from what was displayed.
- **A press acts on nothing,** as before the first display or once what was displayed is lost. Cycling starts at the best scorer that hasn't had a turn, which a steady suggestion may not be.

## Taking back a flick
A flick that comes soon after another, and in the opposite direction, locks the earlier target again, even if something else is nearer or it's outside the cone.

- **The earlier target** is the one whose marker the first flick started from, locked or only suggested. There's none if it started from the aim or from a lost marker.
- **Soon** means that the frames accepted since add up to less than `take_back_time`. **Opposite** means within 30 degrees of exactly opposite.
- **Only the latest flick that moved the lock** can be taken back. Locking, releasing, cycling, switching kinds or losing the lock's target ends the chance, even if the lock is passed on. An input that changes nothing leaves it.
- **The flick is an ordinary one** unless the latest frame has the earlier target selectable and of the lock's kind, and going there isn't against the flick's direction.
- **Going back is a flick like any other.** Its reason is `flicked`, it starts a new round of cycling, and it can be taken back in its turn.

## Swinging the stick back
After a flick, the stick has to rest for `settle_time` (30ms by default) before a push can be another. Until it has, holding it *across* is a flick too.

- **Across** means reaching `flick_tilt`, within 30 degrees of exactly opposite to that flick.
- **It has to last for `settle_time` without a break,** timed from the first such reading. The reading that completes it gives the flick, with its own tilt, and that can be swung back from in its turn.
- **`Stick` can't tell why it's across.** A spring, or a roll round the rim, that stays across for that long counts too. Raise `settle_time` if your players' sticks spring for longer.

## Settings
A candidate's score is its `priority`, less a cost for being away from the aim and another for its distance. The aim is the middle of the screen, unless the frame gives one.

| Setting | Default | Meaning |
|-|-|-|
| `range` | required | How near a candidate has to be, in your units, unless it gives its own range. |
| `range_slack` | 0.25 | How far past the range a target is kept, as a fraction of it. |
| `grace` | 750ms | A target is lost, and a rival's lead ends, once it has been hidden for this long. |
| `aim_weight` | 1 | The cost of being half of the screen's diagonal from the aim. |
| `distance_weight` | 0.5 | The cost of being at the edge of the range. |
| `switch_margin` | 0.1 | To take the suggestion, a rival has to lead by more than this… |
| `switch_delay` | 150ms | …for this long, on every frame that shows it. |
| `flick_degrees` | 60 | How far to either side of a flick a candidate may lie. |
| `passes_lock` | false | Whether a lock passes on when its target is removed or changes kind. |
| `take_back_time` | 600ms | A flick can be taken back until this much time has passed. 0 turns that off. |

An update takes time in proportion to the crowd. bench/main.stet measured about 0.02 ms for 1,000 candidates and 3 ms for 100,000. A round of cycling keeps the id of each candidate that it has visited or passed the lock to, until the round ends. That takes memory, but doesn't slow later calls.

## What's proved
These rules hold through any game, at any settings. proved.stet has the claims that span several calls. The rules use a few words in a fixed sense:
- A candidate is *selectable* when it's in view and in range. Its range is its own, if it gives one.
- A target is *gone* when a frame leaves it out, changes its kind, has it past its range and the slack, or has had it hidden for the whole grace.
- An *input* is a call of `lock`, `release`, `toggle_lock`, `flick`, `cycle` or `switch_kind`.
- An *ordinary* flick is one that doesn't take another back. Its *cone* reaches `flick_degrees` to either side of its direction.
- A *round* is cycling's memory of which candidates have had a turn.

Being hidden, leading, and a stick's push, rest or time across are each timed from the first frame or reading that shows them. That one's own elapsed time doesn't count, so with slow frames each can really last longer than its setting.

**Pressing and locking**
- A press acts on what was last displayed until that's gone, and then on nothing. It never acts on something whose kind has changed since it was displayed, even if it has changed back.
- `lock` and `toggle_lock` go only to what a press acts on. A frame never starts a lock, and moves one only by passing it on.
- A frame takes a lock off its target exactly when that's gone, whatever the scores are. So an obstruction that's shorter than the grace never loses it.
- A lock is passed on exactly when `passes_lock` is on, its target is removed or changes kind, and something of the kind that it had is selectable. It goes to the best scoring of those.
- No flick, cycle or frame takes a lock to another kind. A target's kind is the one that the latest frame gave it.

**The suggestion**
- Scores follow the formula under Settings. When there's no target to keep and no lock to pass on, the best scoring selectable candidate is suggested. There's no suggestion then only if nothing is selectable.
- A suggestion stays until it's gone or outscored, or the player acts.
- A rival *leads* in a frame where it's selectable and scores more than `switch_margin` above the suggestion. Anything selectable leads a suggestion that has no finite position.
- A rival takes the suggestion only in a frame where it leads, once it has led for the whole `switch_delay`, all of it since the suggestion was made. Once a rival has led for that long, the suggestion does move.
- A frame that hides a rival, but has it in range, pauses its lead, and that frame's time doesn't count. The lead ends once it has been hidden for the whole grace. Any other frame in which it doesn't lead ends it at once.

**Flicks**
- A flick starts from the lock. With no lock, it starts from what was last displayed, or from where that was drawn if it has been lost. If the last display gave no marker, or there hasn't been one, it starts from the aim.
- After a lock is passed on, a flick starts where it would with no lock, until the next display or until the player moves the lock.
- A flick goes only to what's selectable, and with a lock, only to the lock's kind. It never goes backward from where it starts.
- An ordinary flick leaves the lock on the nearest such candidate that the latest frame has ahead and in its cone, counting sideways distance double. If there's none, nothing changes.
- A flick goes back to the earlier target whenever the rules under Taking back a flick say so. Any other, such as one that's too late or isn't opposite, is an ordinary one.
- `Stick` flicks exactly when it reaches `flick_tilt` within `flick_time` of leaving rest, provided that it has rested for `settle_time` since the last flick or slow push, or else when it completes a swing, as described under Swinging the stick back.
- A flick of the stick is never followed by another in less than `settle_time`, wherever it springs to.

**Cycling and switching kinds**
- Cycling goes only to what's selectable, and with a lock, only to the lock's kind. With no lock, it keeps to the kind of what a press acts on whenever something of that kind is selectable. It moves whenever there's somewhere else to go.
- Within a round, it doesn't come back to a target while the rule above lets it go to another that hasn't had a turn since. That's so even if either was hidden, away or of another kind in between. Being passed the lock is a turn.
- Any input but `cycle` ends the round, if it changes the target or its state. So does a frame with nothing inside its range and the slack. Nothing else does, not even losing the lock.
- Switching kinds goes to the next kind as described under Calls, and locks its best scoring selectable candidate. It changes nothing exactly when no other kind is selectable.

**What your game is told**
- A frame or an input returns a `Change` exactly when the target or its state changed, with the right `from`, `to` and `reason`. An input that returns none changes nothing at all.
- The marker is on the target. It's obstructed exactly when the latest frame hides it.
- The marker's position is finite. It's the last finite one that an accepted frame gave its target, and a flick from that target starts there too.
- Exactly the bad settings, frames and stick readings are refused. The position of something that's marked as not visible never gets a frame refused. A refused frame or reading changes nothing.
- The fault that a refused frame names is real, and belongs to the candidate that it names, if any.

**Where the proofs stop**
- They're checked with Int ids, and can't tell whether your game calls `display` just when it draws.
- They're about scores and angles as F64s round them, with the same vector functions as the code uses. So a case that's exactly on an edge can fall either way, such as the edge of a cone, or an earlier target that's exactly to the side.
- Any finite number is accepted, but huge ones make the choice mean little. That happens if the aim or the marker is some 1e16 pixels away or more, or if an own range lets in a distance some 1e308 times the settings' range. A flick whose direction is as long as 1e200, or as short as 1e-200, does nothing.

## What's only tested
- The order in which candidates get their first turn of a round, and where it starts.
- Which rival wins if several have led for long enough, and who wins a tie.
- That a flick straight back always returns in a standing crowd of one kind. The proofs don't show that a reversed direction counts as opposite, and as not against the flick, once it's rounded.
- That a stick which springs past the middle again and again, each time for less than `settle_time`, never flicks back. The proofs don't show that a tilt within 30 degrees of opposite is past the middle.
- That the millionth is enough for a push to the rim to flick in any direction.
- The marker's opacity.
- That a game which imports the package can be released. test/release.sh releases the example above, the demo, and games that use every call, with several types of id.
- Which setting a refusal names, and which fault it names if a frame has several.

test/ has examples of each rule, and random games in a moving crowd, at random settings, screens, aims, kinds and ranges. A separate referee works out what each call should return. stick.tests compares `Stick` with a model, on random readings and settings.
