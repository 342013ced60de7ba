// Compares `move_to` with a slide that's made by hand. No claim says which valid order it picks.

import pqtree { Order }
import random
import /support/items { numbers }

// Slides an item a part at a time, to the far end of each group around it in turn.
fn expect_slides(start: Order<Int>, item: Int, direction: Int) {
  var order = copy start
  from = start.position_of(item) else panic("the item is in the order")
  for group in start.groups()
      .filter(group => group.span.start <= from < group.span.end)
      .reversed() {
    var index = group.parts.find_where(part => from < part.end) else panic("a part has the item")
    (before, after) =
      (group.parts[index].start - group.span.start, group.span.end - group.parts[index].end)
    if group.kind == :reversible and (after - before).sign() == direction {
      order.reverse(group.span)
      expect_same_move(start, order, item)
    }

    while group.kind == :free and 0 <= index + direction < group.parts.size {
      order.move_part(group.span, index, index + direction)
      index += direction
      expect_same_move(start, order, item)
    }
  }
}

fn expect_same_move(start: Order<Int>, slid: Order<Int>, item: Int) {
  var order = copy start
  order.move_to(item, slid.position_of(item) else panic("the item is in the order"))
  expect order.items() == slid.items()
}

test "move_to slides an item to every position that a slide can stop at" (seed: u64) {
  var rng = random.new(seed), order = Order.new(numbers(20))
  for _ in 0..rng.below(12) {
    order.keep_together(order.items()[rng.below(20)..].first_items(rng.between(2, 10)))
    order.shuffle(edit rng)
  }

  for direction in [-1, 1] { expect_slides(order, rng.below(20), direction) }
}
