// Compares the answers to why a change would be refused with the ticket's words, on the list of all
// orders.

import pqtree { Order }
import random
import ./against_model { rearrange }
import ./model { all_orders, is_together, numbers }
import ./standing_model { some_items }

// Makes an order of up to six items, with a history of demands, withdrawals and rearrangements.
fn some_order(edit rng: random.Rng) -> Order<Int> {
  var items = numbers(if rng.chance(0.8) { 6 } else { rng.below(6) })
  rng.shuffle(edit items)
  var order = Order.new(items)
  for _ in 0..rng.below(12) {
    set = some_items(items.size, edit rng)
    if order.can_keep_together(set) { order.keep_together(set) }
    if rng.chance(0.1) { order.withdraw(order.demands().filter(_ => rng.chance(0.3))) }
    rearrange(edit order, edit rng)
  }

  order
}

test "an arrangement is refused for just the demands that it splits" (seed: u64) {
  var rng = random.new(seed)
  order = some_order(edit rng)
  demands = order.demands()
  for items in all_orders(order.size()) {
    split = demands.filter(set => not is_together(items, set))
    expect order.why_not_arrange(items) == split and split.is_empty() == order.allows(items)
  }
}
