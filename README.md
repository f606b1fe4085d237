# targetlock

This Stet package chooses which nearby thing a player means to face or use. It's for games in which a player with only a stick and a button has to pick one door, character or object out of a moving crowd.

On each frame, your game lists the things that could be picked, which are the *candidates*. The package chooses one of them as the *target*, and tells you where to draw a *marker* on it. The target starts as a *suggestion*, which moves to a better candidate without flickering. The player can make it a *lock*, which stays put, and can move the lock with a quick push of the stick, which is a *flick*. The package reads no clock or input device, and uses no other port.

## A first game
Add the package to your project, where DIR is this folder:

    stet add DIR local/targetlock

```stet
import local/targetlock { Candidate, Frame, Settings, Stick, Targeter }
import vectors { vec2 }

fn main() {
  // An id can be an Int, a Text, a handle or anything else that can be a Map's key.
  var targeter = Targeter<Text>.new(Settings { range: 10.0 }), stick = Stick.new()

  // This stands in for your game loop. The player flicks right, and then presses the button.
  for (tilt, is_pressed) in [(0.0, false), (1.0, false), (0.0, true)] {
    // 1. Say what's there.
    frame = Frame {
      elapsed: 16ms,
      screen: vec2(800.0, 600.0),
      candidates: [
        Candidate { id: "door", position: vec2(390.0, 300.0), distance: 3.0 },
        Candidate { id: "guard", position: vec2(600.0, 320.0), distance: 7.0, priority: 0.2 },
      ],
    }

    if targeter.update(frame) is some(change) { Console.print("{change.reason}") }

    // 2. Handle the button, and then the stick.
    if is_pressed and targeter.press() is some(id) { Console.print("use the {id}") }
    if stick.read(vec2(tilt, 0.0), frame.elapsed) is some(direction) {
      if targeter.flick(direction) is some(change) { Console.print("{change.reason}") }
    }

    // 3. Draw the marker.
    if targeter.display() is some(marker) { Console.print("marker on the {marker.target.id}") }
  }
}
```
It prints:

    found
    marker on the door
    flicked
    marker on the guard
    use the guard
    marker on the guard

Three things are easy to get wrong in a first game.
- Positions start at the screen's top left corner, with y downward. Flicks use the same axes, so negate your stick's y if up is positive.
- Keep a thing in the list while something is in front of it, with `is_visible: false`. The package then holds on to it for a moment, but it loses at once a target that's left out.
- Call `display` only when you do draw, since that's how the package knows what the player saw.

demo/main.stet plays a longer scene, with a moving crowd and a pillar. To see it, run `stet build demo/main.stet -o tmp/demo && tmp/demo`.

## Candidates and calls
A `Frame` has the time that has `elapsed` since the last one, the size of the `screen` and the `candidates`. It may also give an `aim`, which is where the player is pointing, and is otherwise the middle of the screen. A `Candidate` has these fields.

| Field | Default | Meaning |
|-|-|-|
| `id` | required | It names the same thing from one frame to the next. |
| `position` | required | This is where it is on the screen. |
| `distance` | required | This is how far it is from the player, in your own units. |
| `priority` | 0 | A higher priority makes it a better choice. |
| `is_visible` | true | Make this false if something is in the way, or it's behind the camera. |
| `kind` | 0 | This is any Int that you choose for its sort of thing, such as an enemy or a door. |
| `range` | the settings' | This is how near it has to be for the player to pick it. |

A `Targeter` keeps one player's choice, and has these calls. It's up to your game which buttons make them.

| Call | What it does |
|-|-|
| `update(frame)` | It takes in the candidates. |
| `display()` | It returns the `Marker` to draw, which has a `target`, a `position` and an `opacity`. |
| `press()` | It returns the id of the thing that a press of the button should use. |
| `lock()`, `release()`, `toggle_lock()` | They make a lock, end it, or do whichever of those fits. |
| `flick(direction)` | It locks a neighbor in that direction. `Stick.read(tilt, elapsed)` finds the flicks in an analog stick's readings. |
| `cycle()` | It locks each candidate in turn. |
| `switch_kind()` | It locks a candidate of another kind. |
| `target()` | It returns the current `Target`, which has `id`, `kind`, `is_locked` and `is_obstructed`. |

The player's *inputs* are `lock`, `release`, `toggle_lock`, `flick`, `cycle` and `switch_kind`. An input or an update returns a `Change` exactly when the target or its state has changed, and an input that returns none has changed nothing at all. A `Change` has the target that it went `from`, the one that it went `to`, and a `reason`.
- An update's reason is `found`, `outscored`, `obstructed`, `revealed`, `lost(removed)`, `lost(changed_kind)`, `lost(out_of_range)` or `lost(hidden_too_long)`.
- An input's reason is `locked`, `released`, `flicked`, `cycled` or `switched_kind`.

## Settings
`Targeter.new` takes `Settings`. Several of them are about a candidate's *score*, which is its `priority`, less one cost in proportion to how far it is from the aim, and another in proportion to its distance.

| Setting | Default | Meaning |
|-|-|-|
| `range` | required | This is the range of a candidate that doesn't give its own. |
| `range_slack` | 0.25 | A target is kept this far past its range, as a fraction of that range. |
| `grace` | 750ms | A target that's out of sight is kept for this long. |
| `aim_weight` | 1 | This is the cost of being half of the screen's diagonal from the aim. |
| `distance_weight` | 0.5 | This is the cost of being as far away as the settings' `range`, whatever the candidate's own range is. |
| `switch_margin` | 0.1 | To take the suggestion, a candidate has to beat its score by more than this. |
| `switch_delay` | 150ms | It also has to keep that up for this long. |
| `flick_degrees` | 60 | A flick reaches this far to either side of its direction. |
| `take_back_time` | 600ms | An opposite flick can undo a flick until this much time has passed. 0 turns that off. |
| `passes_lock` | false | If this is on, a lock can pass on to another candidate, such as the next enemy after a kill. |

`Stick.new` may be given `StickSettings`. A tilt is 0 in the middle and 1 at the rim.

| Setting | Default | Meaning |
|-|-|-|
| `rest_tilt` | 0.3 | The stick is at rest when it's tilted no more than this. |
| `flick_tilt` | 0.7 | A flick has to reach this tilt. |
| `flick_time` | 150ms | A push that takes longer than this to get there is a slow push, and not a flick. |
| `settle_time` | 30ms | The stick has to rest for this long between pushes, so that it doesn't flick as it springs back. |

That's all that a first game needs. The next section is for when you want to know exactly what a call will do.

## The rules
The rules use a few words in a fixed sense.
- A candidate is *hidden* when it's marked as not visible, or is off the screen.
- It's *selectable* when it's in range and isn't hidden.
- It's *nearby* when it's inside its range and the slack, hidden or not.
- The target, or what was last displayed, is *lost* when a frame leaves it out, changes its kind, no longer has it nearby, or has had it hidden for the whole grace.

Anything that has to last for some time is timed from the first frame or reading that shows it. That one's own elapsed time doesn't count, so with slow frames it can really last longer than its setting.

### The suggestion
- When there's no target to keep and no lock to pass on, the selectable candidate with the best score is suggested, of any kind. If nothing is selectable, there's no target.
- A suggestion stays until it's lost or outscored, or the player acts.
- A candidate *leads* in a frame where it's selectable and scores more than `switch_margin` above the suggestion, even a hidden one. Anything selectable leads a suggestion that has no finite position.
- The suggestion is outscored in the first frame where a candidate leads, and has led for the whole `switch_delay` since the suggestion was made. If several have, the best of them takes it.
- A frame that hides a candidate, but has it in range, only pauses its lead, and that frame's time doesn't count. So something behind railings can still be suggested. The lead ends once the candidate has been hidden for the whole grace, or in any other frame where it doesn't lead.

### The marker
- The marker is on the target, which has the kind that the latest frame gave it, and is obstructed exactly when that frame hides it.
- Its opacity is 1 while the target is in view, and falls toward 0 as the grace runs out.
- A candidate that's marked as not visible may have any position, even an infinite or NaN one. The target, and what was last displayed, each stay at the last wholly finite position that an accepted frame gave them. The marker, flicks and cycling all use that.

### Pressing and locking
- `press` returns what was last displayed, even if that's hidden or the target has moved on since. Once that's lost, it returns none until the next display, even if the id comes back or its kind changes back.
- `lock` locks what `press` returns. `toggle_lock` does the same, but releases it if it's locked already. If `press` returns none, they do nothing.
- `release` ends any lock, and its target stays as the suggestion.
- A frame never starts a lock. It takes a lock off its target exactly when that's lost, whatever the scores are.
- With `passes_lock` on, a lock whose target is removed or changes kind is *passed* to the best selectable candidate of the kind that it had, if there is one. You get one `Change`, whose reason is the loss and whose `to` is locked. Passing isn't a display, so it gives `press` nothing new to return.

### Flicks
- A flick starts from the lock, unless that was passed and hasn't been displayed or moved by the player since. Otherwise it starts from what was last displayed, or from where that was drawn if it has been lost. If the last display gave no marker, or there hasn't been one, it starts from the aim.
- It goes only to what's selectable, and with a lock, only to the lock's kind. It never goes backward from where it starts.
- An *ordinary* flick locks the nearest such candidate that the latest frame has ahead of it and within `flick_degrees` of its direction. Distance to the side counts double, and scores play no part. If there's no such candidate, nothing changes.

### Taking back a flick
A flick that's soon after another, and opposite to it, locks the earlier target again, even if something else is nearer or it's outside `flick_degrees`. Every other flick is an ordinary one.
- The earlier target is the one that the first flick started from, whether it was locked or only displayed. There's none if that flick started from the aim or from a lost marker.
- A flick is *soon* if the frames accepted since add up to less than `take_back_time`. It's *opposite* if it's within 30 degrees of exactly opposite.
- The latest frame has to have the earlier target where any flick may go, so it must be selectable, of the lock's kind and not behind the flick's start. It doesn't matter where or what it was in between.
- Only the latest flick that moved the lock can be taken back. Any other input that changes something ends the chance, and so does losing the lock's target, even if the lock is passed.
- Going back is a flick like any other, so it can be taken back in its turn.

### Cycling
Cycling gives each candidate a *turn* as the lock, and remembers by id which have had one in the current *round*.
- It goes only to what's selectable, and it moves whenever there's somewhere else to go.
- With a lock, it keeps to the lock's kind. With no lock, it keeps to the kind of what `press` returns, even if another kind is still waiting for a turn. If that's none, or nothing of that kind is selectable, it considers every kind.
- Of the candidates that it may go to, those that have had no turn go first, and then the one that has waited longest. That's so even if they were hidden, away or of another kind in between. Being passed the lock is a turn.
- First turns start at the lock, or else at what `press` returns, and sweep from left to right, wrapping around. With neither, the best scorer that has had no turn goes first.
- Any other input ends the round if it changes something, and a lock that it makes is the first turn of the next. A frame with nothing nearby ends the round too. Nothing else does, not even losing the lock.

So with no lock, `cycle` usually locks the suggestion, but not always. It may lock something else if the suggestion isn't selectable, isn't what `press` returns, or has had its turn, which may have been minutes ago.

### Switching kinds
- `switch_kind` locks the best selectable candidate of the next higher kind that has one, wrapping around to the lowest.
- It starts from the lock's kind, or else from the kind of what `press` returns. With neither, it goes to the lowest. If there's no other kind to go to, nothing changes.

### The stick
`Stick.read` returns a reading's tilt if that completes a flick, which happens in just two ways.
- A *push* is a flick if it reaches `flick_tilt` within `flick_time` of leaving rest, and the stick has *settled*, by resting for `settle_time` since the last flick or slow push. A nudge that's back at rest before it's either of those needs no time to settle.
- A *swing* is a flick if the stick hasn't settled since its last flick, and is held opposite to that, in the sense given above and at `flick_tilt` or more, for `settle_time` without a break. A swing can be swung back from in its turn, but a slow push can't.

A tilt that's short of `flick_tilt` by less than a millionth counts as reaching it, unless it's at rest. `Stick` can't tell a swing from a spring, or a roll round the rim, that stays opposite for as long. So raise `settle_time` if your players' sticks spring for longer.

### What's refused
A call fails on just these values, and then changes nothing.
- `Targeter.new` and `Stick.new` fail with a `BadSetting` if a number or a time is negative, or a number isn't finite. Besides that, `range` has to be over 0, `flick_degrees` over 0 and at most 90, and `flick_tilt` over `rest_tilt` and at most 1.
- `update` fails with a `BadFrame` if an id is repeated, a number isn't finite, a candidate's own range isn't over 0, or a distance, the screen's size or the elapsed time is negative. The one exception is the position of a candidate that's marked as not visible. The failure names a real fault, and the index of the candidate that has it, if any.
- `Stick.read` fails with a `BadReading` if the tilt isn't finite or the elapsed time is negative.

NOTES.md has a few finer points, such as who wins a tie.

## Limits
- Your game can be released with any of the calls, and any type of id. The package promises `must only panic explicitly`, and has no `panic` call. That's less than `must not panic`, which a game can't ask of it, since it counts cycling's turns in an Int.
- An update takes time in proportion to the crowd. bench/main.stet measured about 0.02 ms for 1,000 candidates and 3 ms for 100,000.
- A round of cycling keeps the id of each candidate that has had a turn, until the round ends. That takes memory, but doesn't slow later calls.
- Any finite number is accepted, but huge ones make the choice mean little. That happens if the aim or the marker is some 1e16 pixels away or more, or if an own range lets in a distance some 1e308 times the settings' range. A flick whose direction is as long as 1e200, or as short as 1e-200, does nothing.

## What's proved
Everything under "The rules" is proved, for any game and any settings, apart from what the next section lists. So are the formula for a score, and that each `Change` is returned when it should be, with the right `from`, `to` and `reason`. It's also proved that a lock outlasts any obstruction that's shorter than the grace, and that the stick never gives two flicks less than `settle_time` apart.

The claims about one call are at the top of its function, and proved.stet has those that span several. `stet prove` checks them all. The proofs stop short in two ways.
- They're checked with Int ids, and can't tell whether your game calls `display` just when it draws.
- They're about scores and angles as F64s round them, with the same vector functions as the code uses. So a case that's exactly on an edge can fall either way, such as a candidate at just `flick_degrees`, or an earlier target that's exactly to the side.

## What's only tested
These are tested, but aren't proved.
- The tests check the order in which candidates get their first turn of a round, and where that starts.
- They check which candidate takes the suggestion if several have led for long enough, and the marker's opacity.
- They check which setting a refusal names, and the finer points in NOTES.md, such as who wins a tie and which of a frame's several faults is named.
- They check that a flick straight back always returns in a standing crowd of one kind. The proofs don't show that a reversed direction counts as opposite, and as not going backward, once it's rounded.
- They check that a stick which hasn't settled, and springs past the middle again and again, each time for less than `settle_time`, never flicks back. The proofs don't show that a tilt within 30 degrees of opposite is past the middle.
- They check that the millionth is enough for a push to the rim to flick in any direction.
- test/release.sh checks that a game which imports the package can be released. It releases and runs the example above, the demo, and games that use every call, with several types of id.

`stet test --scripts` runs them all. test/ has examples of the rules, and random games in a moving crowd, at random settings, screens, aims, kinds and ranges, in which a separate referee works out what each call should return. stick.tests compares `Stick` with a model, on random readings and settings.
