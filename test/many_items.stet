// Adds many items, in the way that the README gives. It checks the answers and the times.

import pqtree { Order }
import /support/items { numbers, numbers_from }
import /support/timing { check, timed }

// Adding the items one at a time would take minutes.
const limit = 10s

fn add_to_nothing() {
  var order = Order<Int>.new([])
  timed("add 100,000 items to none", limit, () => order.add_all_at(numbers(100_000), 0))
  check(order.items() == numbers(100_000), "each number is at its own position")
}

// The list goes between two of 20,000 separate fives.
fn add_list_among_fives() {
  var order = Order.new(numbers(100_000))
  fives = List.filled_by(20_000, nth => numbers_from(5 * nth, 5))
  for set in fives { order.keep_together(set) }
  timed("add 10,000 items among fives", limit, () => {
    order.add_all_at(numbers_from(100_000, 10_000), 50_000)
  })

  check(order.position_of(100_000) == 50_000, "the first new item is where I said")
  check(order.position_of(50_000) == 60_000, "the later items have moved on")
  check(order.demands() == fives, "the demands are as they were")
}

fn main() {
  add_to_nothing()
  add_list_among_fives()
}
