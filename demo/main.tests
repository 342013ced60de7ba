import system { FakeLog, FakeStdout }

test "a theme is refused, the vase gets to the door, another theme gives way, and a loan comes" {
  var stdout = FakeStdout.new()
  code = with Console = edit stdout, Log = FakeLog.new() { main() }
  expect code == 0
  expect stdout.out.utf8_lossy().lines() == [
    "Bronze leaves 144 orders: ((coin mask sword) harp urn vase)",
    "Burial leaves 24 orders: ([coin (mask sword) urn] harp vase)",
    "Pottery leaves 8 orders: ([coin (mask sword) urn vase] harp)",
    "Trade is refused: no order could do that and meet the accepted demands",
    "coin can go at [0, 1, 4, 5]",
    "mask can go at [1, 2, 3, 4]",
    "sword can go at [1, 2, 3, 4]",
    "urn can go at [1, 2, 3, 4]",
    "vase can go at [0, 1, 4, 5]",
    "harp can go at [0, 5]",
    "With the vase by the door: vase, urn, mask, sword, coin, harp",
    `Trade clashes with [["coin", "mask", "sword"], ["mask", "sword", "urn"], ["urn", "vase"]], `
      + `and costs [["urn", "vase"]]`,
    "Trade leaves 8 orders: ([vase coin (mask sword) urn] harp)",
    `The themes are now [["coin", "mask", "sword"], ["mask", "sword", "urn"], ["coin", "vase"]]`,
    "The drum at 1 is refused: no order could do that and meet the accepted demands",
    "The drum at 5 leaves 24 orders: ([vase coin (mask sword) urn] drum harp)",
  ]
}
