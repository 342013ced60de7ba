test totals {
  []           => [0]
  [2, 2, 2]    => [0, 2, 4, 6]
  [1, 1, 5]    => [0, 1, 2, 5, 6, 7]
  [3, 0, 2, 3] => [0, 2, 3, 5, 6, 8]
}

test pick {
  [], 0              => []
  [2, 2, 2], 3       => none
  [2, 2, 2], -2      => none
  [2, 2, 2], 8       => none
  [2, 2, 2, 3, 3], 7 => [3, 1, 0]
}

// No machine could make a table of every number up to this.
const huge = 1 << 50

test "a long step is as easy to take as a short one" {
  expect totals([huge]) == [0, huge]
  expect pick([huge], 1) is none
}

// Any work that grows with the sizes, and not with the number of totals, never ends here.
test "sizes of any magnitude make the totals that trying every choice does" (drawn: List<u8>) {
  sizes = drawn.first_items(8).map(bits => Size(bits % 4 + Int(bits) / 4 % 3 * huge)).sorted()
  var expected: List<Size> = [0]
  for size in sizes { expected = expected.flat_map(total => [total, total + size]) }
  expected.sort()
  expected.dedup()

  expect totals(sizes) == expected
  for total in expected {
    expect pick(sizes, total)?.sum(index => sizes[index]) == total
    expect (pick(sizes, total + 1) is not none) == expected.has(total + 1)
  }
}
