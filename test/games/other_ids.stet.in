// A game with ids of several other types, for test/release.sh to release.
import local/targetlock { Candidate, Frame, Settings, Targeter }
import vectors { vec2 }

data Handle { slot: Int, name: Text }
type Thing = door | enemy(Int)

// Returns whether a press acts on the only candidate, once the player has tried everything.
fn is_pressed<Id: Key + Copy + Owned>(id: Id) -> Bool {
  var targeter = Targeter<Id>.new(Settings { range: 10.0 })
  candidate = Candidate { id, position: vec2(400.0, 300.0), distance: 3.0 }
  _ = targeter.update(Frame { elapsed: 16ms, screen: vec2(800.0, 600.0), candidates: [candidate] })
  _ = targeter.display()
  _ = targeter.lock()
  _ = targeter.release()
  _ = targeter.toggle_lock()
  _ = targeter.flick(vec2(1.0, 0.0))
  _ = targeter.cycle()
  _ = targeter.switch_kind()
  targeter.press() == some(id)
}

fn main() {
  Console.print("optional: {is_pressed<Int?>(none)}")
  Console.print("record: {is_pressed(Handle { slot: 1, name: "guard" })}")
  Console.print("variant: {is_pressed(Thing.door) and is_pressed(Thing.enemy(1))}")
  Console.print("tuple: {is_pressed((1, 2))}")
}
