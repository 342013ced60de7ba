// The items of the tests and the timed scripts.

import random

// Lists the numbers from 0.
pub fn numbers(count: Int) -> List<Int> { numbers_from(0, count) }

pub fn numbers_from(start: Int, count: Int) -> List<Int> {
  List.filled_by(count, nth => start + nth)
}

// The same seed always gives the same order.
pub fn shuffled<T: Copy + Owned>(take items: List<T>, seed: u64) -> List<T> {
  var rng = random.new(seed)
  rng.shuffle(edit items)
  items
}
