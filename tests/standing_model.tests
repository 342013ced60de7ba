// Compares the standing demands, and what withdrawing them or adding items leaves, with a plain
// list of sets and the list of all orders that meet them.

import pqtree { Order }
import random
import /support/items { numbers, numbers_from }
import ./helpers { demand, expect_agreement, rearrange, some_items, with_only }
import ./model { Model }

fn is_same_set(a: [Int], b: [Int]) -> Bool {
  a.all(item => b.has(item)) and b.all(item => a.has(item))
}

test "demands, withdrawals, additions and rearrangements agree with the model" (seed: u64) {
  var rng = random.new(seed), standing = List<List<Int>>()
  var size = rng.between(0, 6)
  var order = Order.new(numbers(size)), model = Model.new(size)
  for _ in 0..20 {
    if rng.chance(0.75) {
      items = some_items(size, edit rng)
      is_new = order.can_keep_together(items) and not standing.any(set => is_same_set(set, items))
      demand(edit order, edit model, items)
      if is_new {
        var set = List<Int>()
        for item in items { set.push_unique(item) }
        standing.push(set)
      }
    } else {
      var named = standing.filter(_ => rng.chance(0.3)).map(set => set.reversed() + set)
      if rng.chance(0.3) { named.push(some_items(size, edit rng)) }
      before = order.items()
      if named.all(items => standing.any(set => is_same_set(set, items))) {
        order.withdraw(named)
        standing.retain(set => not named.any(items => is_same_set(set, items)))
        model = Model.meeting(size, standing) else panic("fewer demands can be met too")
      } else {
        expect order.withdraw(named) fails :not_standing
      }

      expect order.items() == before

      // The groups are those of an order that never had the other demands.
      expect order == with_only(order, standing)
    }

    expect order.demands() == standing
    expect_agreement(order, model)
    rearrange(edit order, edit rng)
    if size < 6 and rng.chance(0.2) {
      is_list = rng.chance(0.5)
      var added = numbers_from(size, if is_list { rng.between(0, 6 - size) } else { 1 })
      rng.shuffle(edit added)
      size += added.size
      model = Model.meeting(size, standing) else panic("the new items can go at an end")
      accepted = additions(order, model, added, is_list)
      order = rng.choice(accepted) else panic("an end is never refused")
    }
  }
}

fn add(edit order: Order<Int>, items: [Int], position: Int, is_list: Bool) {
  if is_list { order.add_all_at(items, position) } else { order.add_at(items[0], position) }
}

// Tries the items at each position, and returns the orders that took them. The model has them
// already.
fn additions(start: Order<Int>, model: Model, items: [Int], is_list: Bool) -> List<Order<Int>> {
  var accepted = List<Order<Int>>()
  before = start.items()
  for position in 0..=start.size() {
    var order = copy start
    wanted = before[..position] + items + before[position..]
    if model.orders.has(wanted) {
      add(edit order, items, position, is_list)
      expect order.items() == wanted and order.demands() == start.demands()
      expect_agreement(order, model)
      expect order == with_only(order, start.demands())
      accepted.push(order)
    } else {
      expect add(edit order, items, position, is_list) fails :conflict
      expect order == start and order.demands() == start.demands()
      expect not items.any(item => order.has(item))
    }
  }

  accepted
}
