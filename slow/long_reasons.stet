// Times the long reasons that the README warns of, and the cheap ways to learn just whether a move
// would be refused. It takes several minutes, so run it by hand, after `stet build`.

import pqtree { Order }
import /support/items { numbers, numbers_from }
import /support/timing { no_limit, timed_check }

// The items are in separate sets of these sizes, apart from one more that's added at `from`. No
// choice of the sets fills just the positions ahead of `to`.
fn refused_move(what: Str, sizes: [Int], from: Int, to: Int) {
  item = sizes.sum()
  var order = Order.new(numbers(item)), start = 0
  for size in sizes {
    order.keep_together(numbers_from(start, size))
    start += size
  }

  order.add_at(item, from)
  Console.print(what)
  timed_check("positions", no_limit, () => {
    order.positions(item)?.any(position => position == to) == false
  })

  timed_check("move_to on a copy", no_limit, () => {
    var preview = copy order
    preview.move_to(item, to) catch :conflict { return true }
    false
  })

  timed_check("why_not_move_to", no_limit, () => {
    reason = order.why_not_move_to(item, to) else return false
    Console.print("The reason has {reason.size.with_commas()} demands")
    not reason.is_empty()
  })
}

fn refused_demand() {
  var order = Order.new(numbers(100_000))
  for start in 0..20_000 { order.keep_together(numbers_from(start, 2)) }
  Console.print("Closing a chain of 20,000 pairs")
  timed_check("why_not_keep_together", no_limit, () => {
    order.why_not_keep_together([0, 20_000])?.size == 20_000
  })
}

fn main() {
  refused_demand()
  fives = List.filled(20_000, 5)
  refused_move("To the middle of 20,000 fives", fives, 50_000, 50_001)
  refused_move("To near the start of them", fives, 0, 1)
  evens = List.filled_by(14 * 250, nth => 4 + nth / 250 * 2) + List.filled(20_250, 2)
  refused_move("To the middle of sets of 15 even sizes", evens, 0, 50_001)
}
