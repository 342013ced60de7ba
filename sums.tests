test totals {
  []           => [0]
  [2, 2, 2]    => [0, 2, 4, 6]
  [1, 1, 5]    => [0, 1, 2, 5, 6, 7]
  [3, 0, 2, 3] => [0, 2, 3, 5, 6, 8]
}

test pick {
  [], 0              => []
  [2, 2, 2], 3       => none
  [2, 2, 2], -2      => none
  [2, 2, 2], 8       => none
  [2, 2, 2, 3, 3], 7 => [3, 1, 0]
}

// No machine could make a table of every number up to this.
const huge = 1 << 50

test "a long step is as easy to take as a short one" {
  expect totals([huge]) == [0, huge]
  expect pick([huge], 1) is none
}
