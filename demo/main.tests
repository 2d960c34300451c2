import system { FakeLog, FakeStdout }

test "trading, or moving the wash to noon, makes the battery last" {
  var stdout = FakeStdout.new()
  code = with Console = edit stdout, Log = FakeLog.new() { main() }
  expect code == 0
  expect stdout.out.utf8_lossy() == """
    00:00  1100 Wh
    03:00   400 Wh
    06:00  2200 Wh
    09:00  7400 Wh
    12:00  8000 Wh, 3500 spilled
    15:00  7400 Wh
    18:00  2100 Wh
    21:00     0 Wh, 800 short
    It runs out in the 21:00 period, and wastes 3500 Wh.
    Its low point is 0 Wh, in the 21:00 period.
    Its high point is 8000 Wh, in the 12:00 period.
    It first dips into the reserve in the 03:00 period.
    It's back above the reserve in the 06:00 period.
    At 00:00, it's safe to sell up to 400 Wh, or to buy up to 0 Wh.
    Sell 3500 Wh at 12:00.
    Buy 800 Wh at 21:00.
    It lasts all day, and wastes 0 Wh.
    Now with no trades, and the 1500 Wh wash moved from 18:00 to 12:00:
    It lasts all day, and wastes 2000 Wh.

    """
}
