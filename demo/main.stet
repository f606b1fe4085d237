// Plays a few seconds of a game at 50 frames a second, and draws the screen whenever something
// happens. A guard and a thief cross a courtyard in front of a door, and each passes behind a
// pillar.
import targetlock { Candidate, Change, Frame, Marker, Settings, Stick, Targeter }
import vectors { vec2 }

// An id can be any type that a Map's key can.
table Thing | letter: Char {
  door      | 'D'
  guard     | 'G'
  thief     | 'T'
}

const width = 48
const frame_time = 20ms

fn is_behind_pillar(x: F64) -> Bool { 28.0 <= x < 31.0 }

fn candidates_at(tick: Int) -> List<Candidate<Thing>> {
  walked = F64(tick) / 8.0
  var candidates: List<Candidate<Thing>> = [
    candidate(:door, 8.0, distance: 6.0),
    candidate(:guard, 12.0 + walked, distance: 4.0),
  ]

  if tick < 240 {
    candidates.push(candidate(:thief, 46.0 - walked, distance: 5.0))
  }

  candidates
}

fn candidate(id: Thing, x: F64, distance: F64) -> Candidate<Thing> {
  Candidate { id, position: vec2(x, 0.5), distance, is_visible: not is_behind_pillar(x) }
}

type Button = lock | cycle | use

// These two stand in for the player.
table button_at(tick: Int) -> Button? {
  100               => :lock
  200 or 205 or 210 => :cycle
  240 or 250        => :use
  else              => none
}

table tilt_at(tick: Int) -> F64 {
  180..=184 => -1.0
  else      => 0.0
}

fn draw(candidates: [Candidate<Thing>], marker: Marker<Thing>?) -> Text {
  var cells =
    List.filled_by(width, x => if is_behind_pillar(F64(x)) { Char('#') } else { Char(' ') })
  for each in candidates {
    if each.is_visible { cells[column(each.position.x)] = each.id.letter }
  }

  if marker is some(drawn) {
    middle = column(drawn.position.x)
    cells[middle - 1] = if drawn.target.is_locked { '[' } else { '(' }
    cells[middle + 1] = if drawn.target.is_locked { ']' } else { ')' }
  }

  var row = ""
  for cell in cells { row.push_char(cell) }
  row
}

fn column(x: F64) -> Int { x.to_int_clamped(1, width - 2) }

fn note(edit events: List<Text>, change: Change<Thing>?) {
  if change is some(made) {
    events.push("{made.reason}: {made.to?.id.name else "nothing"}")
  }
}

fn main() {
  var targeter = Targeter<Thing>.new(Settings { range: 10.0 }), stick = Stick.new()
  Console.print("( ) is a suggestion, [ ] is a lock, and ### is a pillar.")
  for tick in 0..=250 {
    var events = List<Text>()
    frame = Frame {
      elapsed: frame_time,
      screen: vec2(F64(width), 1.0),
      candidates: candidates_at(tick),
    }

    note(edit events, targeter.update(frame))

    match button_at(tick) {
      some(:lock) => note(edit events, targeter.toggle_lock())
      some(:cycle) => note(edit events, targeter.cycle())
      some(:use) => events.push("pressed: {targeter.press()?.name else "nothing"}")
      none => {}
    }

    if stick.read(vec2(tilt_at(tick), 0.0), frame_time) is some(direction) {
      note(edit events, targeter.flick(direction))
    }

    row = draw(frame.candidates, targeter.display())
    seconds = (frame_time * tick).float_seconds().to_fixed(2)
    if not events.is_empty() { Console.print("{seconds}s |{row}| {events.join(", ")}") }
  }
}
