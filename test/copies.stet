// Copies an order before each of many wide demands, as a program does to undo them. It checks the
// answers and the time.

import pqtree { Order }
import /support/items { numbers, numbers_from }
import /support/timing { check, timed_each }

// The demands are overlapping runs of about 500 items, like the rows of a consecutive-ones matrix.
fn main() {
  var order = Order.new(numbers(2000))
  var previous = copy order
  timed_each("copy before each of 20,000 demands", 10s, 20_000, nth => {
    previous = copy order
    order.keep_together(numbers_from(nth % 1500, 500 - nth / 1500))
  })

  check(order.count().to_u64() == 4, "four orders are left")
  check(order.demands().size == 20_000, "every demand stands")
  check(previous.demands().size == 19_999, "the copy lacks the last")
}
