import system { FakeLog, FakeStdout }

test "moving the wash to noon makes the battery last" {
  var stdout = FakeStdout.new()
  code = with Console = edit stdout, Log = FakeLog.new() { main() }
  expect code == 0
  expect stdout.out.utf8_lossy() == """
    00:00  1100 Wh
    03:00   400 Wh
    06:00  2200 Wh
    09:00  7400 Wh
    12:00  8000 Wh, 3500 spilled
    15:00  7400 Wh
    18:00  2100 Wh
    21:00     0 Wh, 800 short
    It runs out in the 21:00 period, and wastes 3500 Wh.
    Now with the 1500 Wh wash moved from 18:00 to 12:00:
    It lasts all day, and wastes 2000 Wh.

    """
}
