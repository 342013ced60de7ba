test totals {
  []           => [0]
  [2, 2, 2]    => [0, 2, 4, 6]
  [1, 1, 5]    => [0, 1, 2, 5, 6, 7]
  [3, 0, 2, 3] => [0, 2, 3, 5, 6, 8]
}

fn try_pick(sizes: [Size], total: Int) -> List<Size>? {
  needed = needs_of(sizes)
  if needed.get(total) is some(some(_)) { pick(sizes, needed, total) } else { none }
}

test try_pick {
  [], 0              => []
  [2, 2, 2], 3       => none
  [2, 2, 2], -2      => none
  [2, 2, 2], 8       => none
  [2, 2, 2, 3, 3], 7 => [3, 1, 0]
}

// No machine could make a table of every number up to this.
const huge = 1 << 50

test "a long step is as easy to take as a short one" { expect totals([huge]) == [0, huge] }

// Any work that grows with the sizes, and not with the number of totals, never ends here.
test "sizes of any magnitude make the totals that trying every choice does" (drawn: List<u8>) {
  sizes = drawn.first_items(8).map(bits => Size(bits % 4 + Int(bits) / 4 % 3 * huge)).sorted()
  var expected: List<Size> = [0]
  for size in sizes { expected = expected.flat_map(total => [total, total + size]) }
  expected.sort()
  expected.dedup()

  expect totals(sizes) == expected
}

test needs_of {
  []           => [0]
  [2, 2]       => [0, none, 1, none, 2]
  [2, 0, 2, 1] => [0, 4, 1, 4, 3, 4]
}

test "a total needs the shortest prefix that makes it, and the first of equal sizes" (
  drawn: List<u8>,
) {
  sizes = drawn.first_items(12).map(bits => Size(bits % 7))
  needed = needs_of(sizes)
  by_count = List.filled_by(sizes.size + 1, count => totals(sizes[..count]))
  expect needed.size == sizes.sum() + 1
  for total, count in needed {
    expect count == by_count.find_where(made => made.has(total))
    if count is none { continue }

    picked = pick(sizes, needed, total)
    expect picked.sum(index => sizes[index]) == total and Set.of(picked).size == picked.size
    expect picked.max().map(last => last + 1) == if total == 0 { none } else { count }
    for index in picked {
      for earlier in 0..index { expect sizes[earlier] != sizes[index] or picked.has(earlier) }
    }
  }
}

test "one total can be made just if it's among all the totals" (small: List<u8>) {
  sizes: List<Size> = small.first_items(12).map(size => Size(size % 16))
  all = totals(sizes)
  for total in -2..sizes.sum() + 3 { expect makes(sizes, total) == all.any(made => made == total) }
}
