// Times a frame, a flick and a step of cycling in moving crowds of several sizes, and then a frame
// in fights of several lengths.
import random
import targetlock { Candidate, Frame, Settings, Targeter }
import vectors { vec2 }

const frames = 200

fn measure(crowd_size: Int) {
  var rng = random.new(1), targeter = Targeter<Int>.new(Settings { range: 10.0 })
  var updating = 0s, flicking = 0s, cycling = 0s
  for tick in 0..frames {
    candidates = List.filled_by(crowd_size, id => Candidate {
      id,
      position: vec2(rng.float() * 1920.0, rng.float() * 1080.0),
      distance: rng.float() * 10.0,
    })

    // An update does the most work when there's no lock, since it times every rival.
    _ = targeter.release()
    frame = Frame { elapsed: 16ms, screen: vec2(1920.0, 1080.0), candidates }
    start = Clock.monotonic()
    _ = targeter.update(frame)
    updated = Clock.monotonic()
    _ = targeter.flick(vec2(if tick % 2 == 0 { 1.0 } else { -1.0 }, 0.0))
    flicked = Clock.monotonic()
    _ = targeter.cycle()
    cycling += Clock.monotonic() - flicked
    flicking += flicked - updated
    updating += updated - start
  }

  Console.print(
    "{crowd_size}: update {updating / frames}, flick {flicking / frames}, cycle {cycling / frames}"
  )
}

// Each frame removes the locked enemy and brings in a new one, so the round grows and the crowd
// doesn't. The time for a frame shouldn't depend on the number of kills.
fn measure_fight(kills: Int) {
  var targeter = Targeter<Int>.new(Settings { range: 10.0, passes_lock: true })
  start = Clock.monotonic()
  for oldest in 0..kills {
    candidates = List.filled_by(10, place => Candidate {
      id: oldest + place,
      position: vec2(960.0, 540.0),
      distance: F64(place),
    })

    _ = targeter.update(Frame { elapsed: 16ms, screen: vec2(1920.0, 1080.0), candidates })
    if oldest == 0 { _ = targeter.cycle() }
  }

  Console.print("{kills} kills: 1,000 updates {(Clock.monotonic() - start) * 1000 / kills}")
}

fn main() {
  for crowd_size in [100, 1000, 10_000, 100_000] { measure(crowd_size) }
  for kills in [1000, 1_000_000] { measure_fight(kills) }
}
