// Chooses which nearby thing a player means to face or use.

pub module

must only panic explicitly

part advancing, claims/terms, claims/updating, claims/windows

import ./flicks { WayBack }
import ./frame
import ./hold { Held }
import ./rivals { Lead, Rivals, is_long_enough, lead_after }
import ./round { Round }
import ./scene { Choice, Scene }
import ./settings as tuning
import ./stick
import ./track { Track }

pub type Point = frame.Point
pub type Candidate<Id: Key + Copy + Owned> = frame.Candidate<Id>
pub type Frame<Id: Key + Copy + Owned> = frame.Frame<Id>
pub type BadFrame = frame.BadFrame
pub type Loss = track.Loss
pub type Settings = tuning.Settings
pub type BadSetting = tuning.BadSetting
pub type Stick = stick.Stick
pub type StickSettings = stick.StickSettings
pub type BadReading = stick.BadReading

// What's chosen, and the state of its marker.
pub data Target<Id: Key + Copy + Owned> {
  id: Id,
  is_locked: Bool,
  is_obstructed: Bool,
  kind: Int = 0,
}

// What to draw.
pub data Marker<Id: Key + Copy + Owned> {
  target: Target<Id>,
  position: Point,
  // This is 1 while the target is in view, and falls toward 0 as its grace runs out.
  opacity: F64,
}

// Every call that changes the target or its state returns one of these.
pub data Change<Id: Key + Copy + Owned> { from: Target<Id>?, to: Target<Id>?, reason: Reason }

pub type Reason =
  // There was no target, and now something can be suggested.
  | found
  // A rival led the suggestion by the margin for long enough.
  | outscored
  // The target went out of view, and is being held.
  | obstructed
  // The target came back into view.
  | revealed
  // The target is gone. In the same change, the lock is passed on if it can be, or else the best
  // that's left, if any, is suggested.
  | lost(Loss)
  // The rest are the player's doing.
  | locked
  | released
  | flicked
  | cycled
  | switched_kind

// One player's choice of target.
pub type Targeter<Id: Key + Copy + Owned> {
  pub readonly settings: Settings,
  latest: Scene<Id>,
  current: Held<Id>? = none,
  cycling: Round<Id> = Round.new(),
  // What the player last saw, until it's lost. The target may have moved on since.
  displayed: Track<Id>? = none,
  // Where the latest display put the marker. This outlasts the loss of what was displayed.
  drawn_at: Point? = none,
}
  claim @settings.is_valid()
  claim if @locked_id() is some(id) { @cycling.ends_with(id) }

  claim every pub method {
    if (old self).is_up_to_date() { @is_up_to_date() }
  }

  // Only `update` changes what's known of the candidates, and nothing changes the settings.
  claim every pub method except [update] { identical(@latest, old @latest) }
  claim every pub method { identical(@settings, old @settings) }
  claim every pub method except [display] { identical(@drawn_at, old @drawn_at) }

  // Any other call ends the chance to take back a flick exactly if it changes the target.
  claim every pub method except [flick, update] {
    identical(
      @way_back(),
      if @target() == (old self).target() { (old self).way_back() } else { none },
    )
  }

pub fn Targeter.new(settings: Settings) -> Targeter<Id> fails BadSetting {
  claim succeeds == settings.is_valid()
  claim if succeeds {
    identical(result.settings, settings) and result.is_up_to_date()
  }

  claim if succeeds { result.target() is none and result.press() is none }

  settings.check()
  Targeter { settings, latest: Scene.empty() }
}

// Returns the target as it is now, which the player may not have seen yet.
pub fn Targeter.target(self) -> Target<Id>? {
  @current.map(held => Target {
    id: held.track.id,
    is_locked: held.is_locked(),
    is_obstructed: held.track.hidden_for is not none,
    kind: held.track.kind,
  })
}

// Returns the marker to draw, and records that the player has seen it.
pub fn Targeter.display(edit self) -> Marker<Id>? {
  claim result?.target == @target() and @target() == (old self).target()
  claim @press() == result?.target.id and identical(@drawn_at, result?.position)
  claim identical(@cycling, old @cycling) and not @has_newly_passed_lock()
  claim if (old self).is_up_to_date() and result is some(marker) {
    @position_of(marker.target.id) is some(given)
      and if given.is_finite() { identical(given, marker.position) }
  }

  if edit @current is some(held) and held.hold is :newly_passed { held.hold = :locked(none) }
  @displayed = @current?.track
  @drawn_at = @displayed?.position
  shown = try @displayed
  Marker {
    target: try @target(),
    position: shown.position,
    opacity: shown.grace_left(@settings.grace),
  }
}

// Returns what a press of the button acts on: the target that was last displayed, or none if that
// has been lost since.
pub fn Targeter.press(self) -> Id? { @displayed?.id }

// Locks the target that a press acts on, if there is one.
pub fn Targeter.lock(edit self) -> Change<Id>? {
  claim reports(result, (old self).target(), @target())
  claim @press() == (old self).press()
  claim if @press() is none { result is none } else { @locked_id() == @press() }
  claim if result is some(change) { change.reason is :locked }
  claim if result is none { identical(self, old self) }
  claim if result is not none { @is_on_first_turn() }

  choice = try @displayed
  if @locked_id() == choice.id { return none }
  @lock_onto(choice, :locked)
}

// Ends the lock. Its target stays as the suggestion, so the marker doesn't jump.
pub fn Targeter.release(edit self) -> Change<Id>? {
  claim reports(result, (old self).target(), @target())
  claim @press() == (old self).press()
  claim @locked_id() is none and @target()?.id == (old self).target()?.id
  claim if result is some(change) { change.reason is :released }
  claim if result is none { identical(self, old self) }
  claim if result is not none { @cycling.is_empty() }

  if not @is_locked() { return none }
  before = @target()
  edit held = try @current
  held.hold = :suggested(Rivals.new())
  @cycling = Round.new()
  @change_from(before, :released)
}

// Locks the target that a press acts on, or releases it if it's locked already.
pub fn Targeter.toggle_lock(edit self) -> Change<Id>? {
  claim reports(result, (old self).target(), @target())
  claim @press() == (old self).press()
  claim (result is none) == (@press() is none)
  claim if result is none { identical(self, old self) }
  claim if result is not none { @target()?.id == @press() }
  claim if result is some(change) {
    if (old self).locked_id() == @press() {
      change.reason is :released and @locked_id() is none and @cycling.is_empty()
    } else {
      change.reason is :locked and @locked_id() == @press() and @is_on_first_turn()
    }
  }

  pressed = try @press()
  if @locked_id() == pressed { @release() } else { @lock() }
}

// Locks the candidate that lies in a direction on the screen from the marker, even one whose target
// has been lost, or from the aim if there's no marker. A lock keeps to its kind. If nothing lies
// that way, nothing changes. A flick that's soon after another, and opposite to it, prefers the
// target that the other started from.
pub fn Targeter.flick(edit self, direction: Point) -> Change<Id>? {
  spec kind = (old self).locked_kind()

  claim reports(result, (old self).target(), @target())
  claim @press() == (old self).press()
  claim if result is some(change) {
    change.reason is :flicked and @locked_id() is some(id) and @latest.can_select(id, kind)
  }

  claim if (old self).is_up_to_date() and result is none { identical(self, old self) }
  claim if result is not none { @is_on_first_turn() }

  // It never goes backward, and only going back can be exactly sideways.
  spec marked = (old self).flick_start()?.position else (old @drawn_at) else (old @latest.aim)
  claim if result is not none {
    @track() is some(held)
      and direction.normalize() is some(heading)
      and if (old self).goes_back(marked, direction) {
        (held.position - marked).dot(heading) >= 0.0
      } else {
        (held.position - marked).dot(heading) > 0.0
      }
  }

  // It goes back if it can, or else takes the best in its cone, going by where things are in the
  // latest frame.
  claim if (old self).is_up_to_date() {
    if (old self).goes_back((old self).flick_origin(), direction) {
      @locked_id() == (old self).way_back()?.earlier
    } else {
      (old self).flicked_as_usual(direction, self, result)
    }
  }

  // It can be taken back to the target that it started from, if there is one, for the whole time.
  claim if result is not none {
    @has_way_back((old self).flick_start()?.id, direction, @settings.take_back_time.micros())
  }

  seen = @known_target()
  origin = seen?.position else @drawn_at else @latest.aim
  choice = @way_back()?.choose(@latest, @locked_kind(), origin, direction)
    else flicks.choose(@latest, @locked_kind(), origin, direction, @settings.flick_degrees)
    else return none
  if @locked_id() == choice.id { return none }

  way_back = if seen is some(earlier) and @settings.take_back_time > 0s {
    some(WayBack { earlier: earlier.id, direction, time_left: @settings.take_back_time })
  } else {
    none
  }

  @lock_onto(Track.start(choice), :flicked, way_back)
}

// Locks the next candidate of the lock's kind in turn. With no lock, it starts with what a press
// acts on and keeps to that kind, but any will do if there's nothing of it to select. A round of
// turns outlasts a lost target, and any other change by the player ends it.
pub fn Targeter.cycle(edit self) -> Change<Id>? {
  spec kind = (old self).locked_kind()

  claim reports(result, (old self).target(), @target())
  claim @press() == (old self).press()
  claim if result is some(change) {
    change.reason is :cycled and @locked_id() is some(id) and @latest.can_select(id, kind)
  }

  claim if result is none { identical(self, old self) }

  // It never strands the player on another kind than they were looking at, if it can help it.
  spec meant = kind else (old self).displayed_kind()
  claim every id: Id {
    if meant is not none and @latest.can_select(id, meant) { @locked_kind() == meant }
  }

  // It moves whenever there's somewhere to go.
  claim every id: Id {
    if @latest.can_select(id, kind) and (old self).locked_id() != id { result is not none }
  }

  choice = try @cycling.next(@latest, @kind_to_cycle(), @lock_or_displayed())

  // Staying put isn't a turn.
  if @locked_id() == choice.id { return none }
  @lock_onto(Track.start(choice), :cycled)
}

// Locks the best candidate of the next higher kind that has anything selectable, wrapping around to
// the lowest. It starts from the lock's kind, or else from the kind of what a press acts on, or
// else goes to the lowest. If there's no other kind to go to, nothing changes.
pub fn Targeter.switch_kind(edit self) -> Change<Id>? {
  claim reports(result, (old self).target(), @target())
  claim @press() == (old self).press()
  claim if result is some(change) { change.reason is :switched_kind and @is_on_first_turn() }
  claim if result is none { identical(self, old self) }

  spec start = (old self).locked_kind() else (old self).displayed_kind()
  claim (result is none) == @latest.has_no_other_kind(start)
  claim if result is not none {
    @locked_id() is some(id)
      and @locked_kind() is some(next)
      and @latest.has_next(start, next)
      and @latest.favors(id, next)
  }

  kind = try @latest.kind_after(@lock_or_displayed()?.kind)
  choice = try @latest.best(kind)
  @lock_onto(Track.start(choice), :switched_kind)
}

// Takes in a frame. One that's refused changes nothing.
pub fn Targeter.update(edit self, frame: Frame<Id>) -> Change<Id>? fails BadFrame {
  claim succeeds == frame.is_valid()
  claim if fails problem { problem.is_true_of(frame) and identical(self, old self) }

  // These rules are spelled out in claims/updating.stet.
  claim if succeeds { @knows_candidates_of(frame) }
  claim if succeeds { @follows_press(old self, frame) }
  claim if succeeds { @follows_target(old self, frame) }
  claim if succeeds { @follows_lock(old self, frame) }
  claim if succeeds { @follows_suggestion(old self, frame, result?.reason) }
  claim if succeeds { @follows_round(old self, frame) }
  claim if succeeds { @explains_change(old self, frame, result) }

  before = @target()
  @latest = Scene.of_frame(frame, @settings)
  prove if @track() is some(held) {
    (held.follow(@latest, frame.elapsed, @settings.grace) is :kept(_))
      == held.survives(frame, @settings)
  }

  // The scene has the lock pass on, and has an heir for it, just if the frame does.
  prove if @track() is some(held) {
    (held.follow(@latest, frame.elapsed, @settings.grace) is :lost(:removed | :changed_kind))
      != frame.has_as(held.id, held.kind)
  }

  prove if @track() is some(held) {
    frame.can_select_kind(held.kind, @settings)
      == any _, sighting in @latest.sightings { sighting.is_selectable(held.kind) }
  }

  if @displayed is some(displayed) {
    @displayed = displayed.follow(@latest, frame.elapsed, @settings.grace).track()
  }

  reason = @advance(frame.elapsed)
  if @latest.is_deserted() { @cycling = Round.new() }
  @change_from(before, try reason)
}

fn Targeter.lock_onto(
  edit self,
  take track: Track<Id>,
  reason: Reason,
  take way_back: WayBack<Id>? = none,
) -> Change<Id> {
  before = @target()
  if reason is not :cycled { @cycling = Round.new() }
  @cycling.visit(track.id)
  @current = Held { track, hold: :locked(way_back) }
  @change_from(before, reason)
}

// Returns the target as the player knows it, which is where a flick starts. They know of a lock as
// soon as they make it, but of a suggestion or a passed lock only once it has been displayed.
fn Targeter.known_target(self) -> Track<Id>? {
  if @current is some(held) and held.hold is :locked(_) { held.track } else { @displayed }
}

// Returns where cycling and switching kinds start. They go on from any lock, seen or not.
fn Targeter.lock_or_displayed(self) -> Track<Id>? {
  if @is_locked() { @current?.track } else { @displayed }
}

// Returns the kind that cycling keeps to, or none if any will do.
fn Targeter.kind_to_cycle(self) -> Int? {
  kind = try @lock_or_displayed()?.kind
  if @is_locked() or @latest.best(kind) is not none { kind } else { none }
}

fn Targeter.is_locked(self) -> Bool { @current is some(held) and held.is_locked() }

fn Targeter.locked_id(self) -> Id? {
  if @is_locked() { @current?.track.id } else { none }
}

fn Targeter.locked_kind(self) -> Int? {
  claim result == if @target()?.is_locked == true { @target()?.kind } else { none }

  if @is_locked() { @current?.track.kind } else { none }
}

fn Targeter.way_back(self) -> WayBack<Id>? {
  if @current?.hold is some(:locked(way_back)) { way_back } else { none }
}

fn Targeter.change_from(self, take before: Target<Id>?, reason: Reason) -> Change<Id> {
  Change { from: before, to: @target(), reason }
}
