// What a copy of an order costs, and that it goes its own way.

import pqtree { Order }
import sim
import ./model { numbers }

fn run(start: Int, count: Int) -> List<Int> { List.filled_by(count, offset => start + offset) }

test "a history of 1,000 wide demands takes under 300 MB" {
  var order = Order.new(numbers(2000)), history = List<Order<Int>>(), bytes = 0
  for nth in 0..1000 {
    bytes += sim.bytes_allocated(() => history.push(copy order))
    expect bytes < 300_000_000
    order.keep_together(run(nth, 500))
  }

  expect history[0].demands().is_empty() and history[999].demands().size == 999
}
