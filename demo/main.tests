import system { FakeLog, FakeStdout }

test "the demo holds a lock past the pillar, and wastes a press on the thief that vanished" {
  var stdout = FakeStdout.new()
  code = with Console = edit stdout, Log = FakeLog.new() { main() }
  expect code == 0
  expect stdout.out.utf8_lossy() == """
    ( ) is a suggestion, [ ] is a lock, and ### is a pillar.
    0.00s |        D  (G)              ###               T | found: guard
    2.00s |        D              [G]  ###  T              | locked: guard
    2.56s |        D                  [#]#                 | obstructed: guard
    3.04s |        D                  T##[G]               | revealed: guard
    3.60s |        D             [T]   ###   G             | flicked: thief
    4.00s |        D            T      ###     [G]         | cycled: guard
    4.10s |       [D]          T       ###      G          | cycled: door
    4.20s |        D         [T]       ###       G         | cycled: thief
    4.80s |        D                   ###          (G)    | lost(removed): guard, pressed: nothing
    5.00s |        D                   ###           (G)   | pressed: guard

    """
}
