// The room that the tests of kinds share. It has three enemies, two pieces of loot and a door.
import targetlock { Candidate, Change, Settings, Targeter }
import vectors { vec2 }
import ../helpers { at, frame, usual }

pub const enemy = 0
pub const loot = 1
pub const doorway = 5

pub const left = vec2(-1.0, 0.0)
pub const right = vec2(1.0, 0.0)

pub fn thing(id: Str, x: F64, kind: Int = enemy, priority: F64 = 0.0) -> Candidate<Text> {
  Candidate { ..at(id, x, distance: 3.0, priority: priority), kind }
}

pub const a = thing("a", 400.0)
pub const b = thing("b", 600.0)
pub const c = thing("c", 150.0)
pub const p = thing("p", 450.0, loot)
pub const q = thing("q", 300.0, loot)
pub const door = thing("door", 700.0, doorway)
pub const room = [a, b, c, p, q, door]

// Returns the room with this candidate in place of a.
pub fn room_with(changed: Candidate<Text>) -> List<Candidate<Text>> { [changed, b, c, p, q, door] }

// Sends one frame.
pub fn show(edit targeter: Targeter<Text>, candidates: [Candidate<Text>]) -> Change<Text>? {
  targeter.update(frame(candidates, 16ms))
}

// Returns a targeter that has had one frame, has displayed it, and has locked the suggestion.
pub fn locked_in(candidates: [Candidate<Text>], settings: Settings = usual) -> Targeter<Text> {
  var targeter = Targeter<Text>.new(settings)
  _ = show(edit targeter, candidates)
  _ = targeter.display()
  _ = targeter.lock()
  targeter
}
