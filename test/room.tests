// The room that the tests of kinds share. It has three enemies, two pieces of loot and a door.
import targetlock { Candidate }
import ../helpers { at, doorway, loot }

pub const a = at("a", 400.0)
pub const b = at("b", 600.0)
pub const c = at("c", 150.0)
pub const p = at("p", 450.0, kind: loot)
pub const q = at("q", 300.0, kind: loot)
pub const door = at("door", 700.0, kind: doorway)
pub const room = [a, b, c, p, q, door]

// Returns the room with this candidate in place of a.
pub fn room_with(changed: Candidate<Text>) -> List<Candidate<Text>> { [changed, b, c, p, q, door] }
