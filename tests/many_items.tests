// What it costs to add many items.

import pqtree { Order }
import random
import sim
import /support/items { numbers, numbers_from }

// Making the tree is most of the work, and allocates as it goes, so bytes stand in for time.
test "adding many items costs about as much as adding one more after them" (seed: u64) {
  var rng = random.new(seed)
  size = 2 * rng.below(150)
  var order = Order.new(numbers(size))
  for first in 0..size by 2 {
    if rng.chance(0.5) { order.keep_together([first, first + 1]) }
  }

  items = numbers_from(size, rng.below(300))
  position = 2 * rng.between(0, size / 2)
  for_many = sim.bytes_allocated(() => order.add_all_at(items, position))
  for_one = sim.bytes_allocated(() => order.add_at(-1, position))
  expect for_many <= 2 * for_one
}
