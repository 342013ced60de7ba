// Compares the answers to why a change would be refused with the ticket's words, on the list of all
// orders.

import pqtree { Order }
import random
import ./against_model { rearrange }
import ./model { all_orders, is_together, numbers }
import ./standing_model { meeting, some_items }

// Makes an order of up to six items, with a history of demands, withdrawals and rearrangements.
fn some_order(edit rng: random.Rng) -> Order<Int> {
  var items = numbers(if rng.chance(0.8) { 6 } else { rng.below(6) })
  rng.shuffle(edit items)
  var order = Order.new(items)
  for _ in 0..rng.below(12) {
    set = some_items(items.size, edit rng)
    if order.can_keep_together(set) { order.keep_together(set) }
    if rng.chance(0.1) { order.withdraw(order.demands().filter(_ => rng.chance(0.3))) }
    rearrange(edit order, edit rng)
  }

  order
}

test "an arrangement is refused for just the demands that it splits" (seed: u64) {
  var rng = random.new(seed)
  order = some_order(edit rng)
  demands = order.demands()
  for items in all_orders(order.size()) {
    split = demands.filter(set => not is_together(items, set))
    expect order.why_not_arrange(items) == split and split.is_empty() == order.allows(items)
  }
}

test "what to give up is each demand that can't join the new one and those kept" (seed: u64) {
  var rng = random.new(seed)
  start = some_order(edit rng)
  for _ in 0..5 {
    items = some_items(start.size(), edit rng)
    var model = meeting(start.size(), [items]) else panic("one demand can always be met")
    var expected = List<List<Int>>()
    for set in start.demands() {
      if not model.keep_together(set) { expected.push(set) }
    }

    expect start.to_give_up_for(items) == expected
    expect expected.is_empty() == start.can_keep_together(items)

    var order = copy start
    order.withdraw(expected)
    order.keep_together(items)
    for set in expected { expect order.keep_together(set) fails :conflict }
  }
}
