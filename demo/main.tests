import system { FakeLog, FakeStdout }

test "the curator's last theme is refused, and the vase still gets to the door" {
  var stdout = FakeStdout.new()
  code = with Console = edit stdout, Log = FakeLog.new() { main() }
  expect code == 0
  expect stdout.out.utf8_lossy().lines() == [
    "Bronze leaves 144 orders: ((coin mask sword) harp urn vase)",
    "Burial leaves 24 orders: ([coin (mask sword) urn] harp vase)",
    "Pottery leaves 8 orders: ([coin (mask sword) urn vase] harp)",
    "Trade is refused: no order could do that and meet the accepted demands",
    "coin can go at [0, 1, 4, 5]",
    "mask can go at [1, 2, 3, 4]",
    "sword can go at [1, 2, 3, 4]",
    "urn can go at [1, 2, 3, 4]",
    "vase can go at [0, 1, 4, 5]",
    "harp can go at [0, 5]",
    "With the vase by the door: vase, urn, mask, sword, coin, harp",
  ]
}
