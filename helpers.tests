// The small world that most tests share. Its screen is 800 by 600, so a candidate loses 0.2 of its
// score for each 100 pixels that it is from the middle, at (400, 300).
import vectors { vec2 }
import ./targetlock { Candidate, Frame, Settings, Target, Targeter }

pub const usual = Settings { range: 10.0 }

pub const left = vec2(-1.0, 0.0)
pub const right = vec2(1.0, 0.0)

// Kinds. A candidate that isn't given one is an enemy, of kind 0.
pub const loot = 1
pub const doorway = 5

pub fn at(
  id: Str,
  x: F64,
  y: F64 = 300.0,
  distance: F64 = 3.0,
  priority: F64 = 0.0,
  kind: Int = 0,
) -> Candidate<Text> {
  Candidate { id, position: vec2(x, y), distance, priority, kind }
}

pub fn hidden(candidate: Candidate<Text>) -> Candidate<Text> {
  Candidate { ..candidate, is_visible: false }
}

pub fn frame(candidates: [Candidate<Text>], elapsed: Duration = 16ms) -> Frame<Text> {
  Frame { elapsed, screen: vec2(800.0, 600.0), candidates }
}

// Returns a targeter that has had one frame, and has displayed it.
pub fn looking_at(candidates: [Candidate<Text>], settings: Settings = usual) -> Targeter<Text> {
  var targeter = Targeter<Text>.new(settings)
  _ = targeter.update(frame(candidates))
  _ = targeter.display()
  targeter
}

// Returns a targeter that has also locked what it displayed.
pub fn locked_in(candidates: [Candidate<Text>], settings: Settings = usual) -> Targeter<Text> {
  var targeter = looking_at(candidates, settings)
  _ = targeter.lock()
  targeter
}

// Cycles some number of times, and returns the ids that it went to, or a dot where it didn't move.
pub fn cycled(edit targeter: Targeter<Text>, times: Int) -> Text {
  var visits = ""
  for _ in 0..times { visits.add(targeter.cycle()?.to?.id else ".") }
  visits
}

pub fn suggested(id: Str, is_obstructed: Bool = false, kind: Int = 0) -> Target<Text> {
  Target { id, is_locked: false, is_obstructed, kind }
}

pub fn locked(id: Str, is_obstructed: Bool = false, kind: Int = 0) -> Target<Text> {
  Target { id, is_locked: true, is_obstructed, kind }
}
