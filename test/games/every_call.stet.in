// A game with Int ids that uses every call, for test/release.sh to release.
import local/targetlock { Candidate, Change, Frame, Settings, Stick, Targeter }
import vectors { vec2 }

fn report(change: Change<Int>?) {
  if change is some(made) { Console.print("{made.reason}: {made.to?.id else 0}") }
}

fn main() {
  var targeter = Targeter<Int>.new(Settings { range: 10.0 }), stick = Stick.new()
  frame = Frame {
    elapsed: 16ms,
    screen: vec2(800.0, 600.0),
    candidates: [
      Candidate { id: 1, position: vec2(400.0, 300.0), distance: 3.0 },
      Candidate { id: 2, position: vec2(500.0, 300.0), distance: 3.0 },
      Candidate { id: 3, position: vec2(700.0, 300.0), distance: 3.0, kind: 5 },
    ],
  }

  report(targeter.update(frame))
  Console.print("display: {targeter.display()?.target.id else 0}")
  Console.print("press: {targeter.press() else 0}")
  report(targeter.lock())
  report(targeter.release())
  report(targeter.toggle_lock())
  if stick.read(vec2(1.0, 0.0), frame.elapsed) is some(direction) {
    report(targeter.flick(direction))
  }

  report(targeter.cycle())
  report(targeter.switch_kind())
  Console.print("target: {targeter.target()?.id else 0}")
}
