// Decides where cycling goes next.
//
// It goes by which candidates have had their turn, and uses their positions only to order those
// that haven't. So however they move, none is skipped and none gets two turns.
import ./frame { Point }
import ./scene { Choice, Scene, Sighting }
import ./track { Track }

// The number of each candidate's latest turn, and how many turns there have been. A round can hold
// far more ids than the crowd does, so nothing here may go through them all.
pub type Round<Id: Key + Copy + Owned> { last_turn: Map<Id, Int>, turns: Int }
  claim every _, turn in @last_turn { turn <= @turns }

pub fn Round.new() -> Round<Id> { Round { last_turn: Map(), turns: 0 } }

// Returns the selectable candidate whose turn is next. Those that haven't had one come first,
// starting with `start` and sweeping right from it, or with the best if there's no start. After
// those comes the one that has waited longest.
pub fn Round.next(self, scene: Scene<Id>, only_kind: Int?, start: Track<Id>?) -> Choice<Id>? {
  claim if result is some(choice) { choice.is_picked_from(scene, only_kind) }
  claim every waiting: Id {
    if scene.can_select(waiting, only_kind) {
      result is some(choice) and not @owes_turn(waiting, choice.id)
    }
  }

  newcomer = if start is some(from) {
    @first_newcomer(scene, only_kind, (id, sighting) => sweep_order(from, id, sighting.position))
  } else {
    @first_newcomer(scene, only_kind, (_, sighting) => -sighting.score)
  }

  newcomer else scene.cheapest(only_kind, (id, _) => @last_turn.get(id))
}

// Returns the selectable candidate that comes first in some order, of those that have had no turn.
fn Round.first_newcomer<Id: Key + Copy + Owned, Place: Ordered + Plain>(
  self,
  scene: Scene<Id>,
  only_kind: Int?,
  place_of: pure fn(Id, Sighting) -> Place,
) -> Choice<Id>? {
  scene.cheapest(only_kind, (id, sighting) => {
    if @last_turn.has(id) { none } else { some(place_of(id, sighting)) }
  })
}

// Orders the screen from left to right and then downward, beginning at `start` and wrapping around.
// False sorts before true, so each Bool sends something to the back. The first puts the start ahead
// of anything else on its spot, and the second leaves what's behind the start until last.
fn sweep_order<Id: Key + Copy + Owned>(
  start: Track<Id>,
  id: Id,
  position: Point,
) -> (Bool, Bool, F64, F64) {
  is_another = id != start.id
  has_wrapped = (position.x, position.y) < (start.position.x, start.position.y)
  (is_another, has_wrapped, position.x, position.y)
}

// Records a turn.
pub fn Round.visit(edit self, id: Id) {
  claim @adds_turn_to(old self, id)

  // A turn that's owed stays owed until it's taken, even to one that has to be passed over.
  claim every waiting: Id, served: Id {
    if (old self).owes_turn(waiting, served) and id != waiting { @owes_turn(waiting, served) }
  }

  @turns += 1
  @last_turn[id] = @turns
}

// The rest is for claims.

pub spec fn Round.is_empty(self) -> Bool { @last_turn.is_empty() }
pub spec fn Round.has_only(self, id: Id) -> Bool { @last_turn.has(id) and @last_turn.size == 1 }

// Whether the latest turn was this candidate's.
pub spec fn Round.ends_with(self, id: Id) -> Bool {
  @last_turn.get(id) is some(latest)
    and every other, turn in @last_turn { other == id or turn < latest }
}

// Whether this is the round `before`, with one more turn, which was this candidate's.
pub spec fn Round.adds_turn_to(self, before: Round<Id>, id: Id) -> Bool {
  @ends_with(id) and every other: Id {
    other == id or @last_turn.get(other) == before.last_turn.get(other)
  }
}

// Whether `served` has had a turn, and `waiting` hasn't had one since.
pub spec fn Round.owes_turn(self, waiting: Id, served: Id) -> Bool {
  @last_turn.get(served) is some(turn) and if @last_turn.get(waiting) is some(own) { own < turn }
}
