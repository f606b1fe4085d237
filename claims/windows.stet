// Views of a Targeter's private fields, which proved.stet compares with records of its own. No
// claim of a single call uses them.
part of targetlock

// The package's own count of how long what was displayed has been hidden.
internal spec fn Targeter.displayed_hidden_for(self) -> Duration? { @displayed?.hidden_for }

// Whether the package has a candidate at this place, as the target, as what was displayed and as
// something to select, wherever it's any of those.
internal spec fn Targeter.has_at(self, id: Id, place: Point?) -> Bool {
  (if @track()?.id == id { identical(@track()?.position, place) })
    and (if @displayed?.id == id { identical(@displayed?.position, place) })
    and (if @can_select(id) { identical(@position_of(id), place) })
}

// The package's own records of the marker's last place and of the aim.
internal spec fn Targeter.remembers(self, drawn_at: Point?, aim: Point) -> Bool {
  identical(@drawn_at, drawn_at) and identical(@latest.aim, aim)
}

// Whether cycling owes `waiting` a turn before it gives `served` another.
pub spec fn Targeter.owes_turn(self, waiting: Id, served: Id) -> Bool {
  @cycling.owes_turn(waiting, served)
}
