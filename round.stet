// Decides where cycling goes next.
//
// It goes by which candidates have had their turn, and uses their positions only to order those
// that haven't. So however they move, none is skipped and none gets two turns.
import ./scene { Point, Scene }
import ./track { Track }

// The candidates that have had a turn, with the most recent last.
pub type Round<Id: Key + Copy + Owned> { visited: List<Id> }
  claim every i in 0..@visited.size {
    every j in 0..i { @visited[i] != @visited[j] }
  }

pub fn Round.new() -> Round<Id> { Round { visited: [] } }

// Returns the selectable candidate whose turn is next. Those that haven't had one come first,
// starting with `start` and sweeping right from it, or with the best if there's no start. After
// those comes the one that has waited longest.
pub fn Round.next(self, scene: Scene<Id>, only_kind: Int?, start: Track<Id>?) -> Id? {
  claim if result is some(id) { scene.can_select(id, only_kind) }
  claim every waiting: Id {
    if scene.can_select(waiting, only_kind) { result is some(id) and not @owes_turn(waiting, id) }
  }

  visited = Set.of(@visited)
  newcomer = if start is some(from) {
    scene.cheapest(only_kind, (id, sighting) => {
      if visited.has(id) {
        none
      } else {
        some((id != from.id, sweep_order(from.position, sighting.position)))
      }
    })
  } else {
    scene.cheapest(only_kind, (id, sighting) => if visited.has(id) {
      none
    } else {
      some(-sighting.score)
    })
  }

  newcomer else @visited.first_where(id => scene.can_select(id, only_kind))
}

// Orders the screen from left to right and then downward, beginning at `start` and wrapping around.
fn sweep_order(start: Point, position: Point) -> (Bool, F64, F64) {
  has_wrapped = (position.x, position.y) < (start.x, start.y)
  (has_wrapped, position.x, position.y)
}

// Records a turn.
pub fn Round.visit(edit self, id: Id) {
  claim @ends_with(id)

  // A turn that's owed stays owed until it's taken, even to one that has to be passed over.
  claim every waiting: Id, served: Id {
    if (old self).owes_turn(waiting, served) and id != waiting { @owes_turn(waiting, served) }
  }

  if @visited.find(id) is some(index) { _ = @visited.remove(index) }
  @visited.push(id)
}

// The rest is for claims.

pub spec fn Round.turns(self) -> [Id] { @visited }
pub spec fn Round.ends_with(self, id: Id) -> Bool { @visited.last() == id }

// Whether `served` has had a turn, and `waiting` hasn't had one since.
pub spec fn Round.owes_turn(self, waiting: Id, served: Id) -> Bool {
  any i in 0..@visited.size {
    @visited[i] == served and every later in i..@visited.size { @visited[later] != waiting }
  }
}
