import system { FakeLog, FakeStdout }

test "one board is solved, and the other is shown to be impossible" {
  var stdout = FakeStdout.new()
  code = with Console = edit stdout, Log = FakeLog.new() { main() }
  expect code == 0
  expect stdout.out.utf8_lossy() == """
    To turn off
      # . . . #
      . . . . .
      . . # . .
      . . . . .
      # . . . #
    press these 11, the fewest of 4 ways:
      # # . . .
      # . # . #
      . # # . #
      . . . . .
      . # # . #
    Every way presses the switches [12].

    To turn off
      # . . . .
      . . . . .
      . . . . .
      . . . . .
      . . . . .
    is impossible. An odd number of these are on, and no press changes that:
      # . # . #
      # . # . #
      . . . . .
      # . # . #
      # . # . #

    """
}
