// Adds many items, in the way that the README gives. It checks the answers and the times.

import pqtree { Order }

fn span(start: Int, count: Int) -> List<Int> { List.filled_by(count, nth => start + nth) }

fn check(is_right: Bool, what: Str) {
  if not is_right { panic("wrong: {what}") }
}

fn timed_addition(what: Str, edit order: Order<Int>, items: [Int], position: Int) {
  start = Clock.monotonic()
  order.add_all_at(items, position)
  took = Clock.monotonic() - start
  Console.print("{took.ms().with_commas().pad_start(7)} ms  {what}")
  if took > 10s { panic("too slow: {what}") }
}

// Case 6 of the ticket on copies.
fn add_to_nothing() {
  var order = Order<Int>.new([])
  timed_addition("add 100,000 items to none", edit order, span(0, 100_000), 0)
  check(order.items() == span(0, 100_000), "each number is at its own position")
}

// Its case 7.
fn add_among_fives() {
  var order = Order.new(span(0, 100_000))
  fives = List.filled_by(20_000, nth => span(5 * nth, 5))
  for set in fives { order.keep_together(set) }
  timed_addition("add 10,000 items among fives", edit order, span(100_000, 10_000), 50_000)
  check(order.position_of(100_000) == 50_000, "the first new item is where I said")
  check(order.position_of(50_000) == 60_000, "the later items have moved on")
  check(order.demands() == fives, "the demands are as they were")
}

fn main() {
  add_to_nothing()
  add_among_fives()
}
