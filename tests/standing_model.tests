// Compares the standing demands, and what withdrawing them or adding an item leaves, with a plain
// list of sets and the list of all orders that meet them.

import pqtree { Order }
import random
import ./against_model { demand, expect_agreement, rearrange }
import ./model { Model, numbers }

// Returns none if no order meets all the sets.
pub fn meeting(size: Int, sets: [List<Int>]) -> Model? {
  var model = Model.new(size)
  if sets.all(set => model.keep_together(set)) { model } else { none }
}

// Most sets are small. Their items come in any order, and may repeat.
pub fn some_items(size: Int, edit rng: random.Rng) -> List<Int> {
  if size == 0 { return [] }
  length = if rng.chance(0.8) { rng.between(2, 3) } else { rng.below(2 * size) }
  List.filled_by(length, _ => rng.below(size))
}

fn is_same_set(a: [Int], b: [Int]) -> Bool {
  a.all(item => b.has(item)) and b.all(item => a.has(item))
}

test "demands, withdrawals, additions and rearrangements agree with the model" (seed: u64) {
  var rng = random.new(seed), standing = List<List<Int>>()
  var size = rng.between(0, 6)
  var order = Order.new(numbers(size)), model = Model.new(size)
  for _ in 0..20 {
    if rng.chance(0.75) {
      items = some_items(size, edit rng)
      is_new = order.can_keep_together(items) and not standing.any(set => is_same_set(set, items))
      demand(edit order, edit model, items)
      if is_new {
        var set = List<Int>()
        for item in items { set.push_unique(item) }
        standing.push(set)
      }
    } else {
      var named = standing.filter(_ => rng.chance(0.3)).map(set => set.reversed() + set)
      if rng.chance(0.3) { named.push(some_items(size, edit rng)) }
      before = order.items()
      if named.all(items => standing.any(set => is_same_set(set, items))) {
        order.withdraw(named)
        standing.retain(set => not named.any(items => is_same_set(set, items)))
        model = meeting(size, standing) else panic("fewer demands can be met too")
      } else {
        expect order.withdraw(named) fails :not_standing
      }

      expect order.items() == before
      expect_as_if_new(order, standing)
    }

    expect order.demands() == standing
    expect_agreement(order, model)
    rearrange(edit order, edit rng)
    if size < 6 and rng.chance(0.1) {
      model = meeting(size + 1, standing) else panic("the new item can go at an end")
      order = rng.choice(additions(order, model, size)) else panic("an end is never refused")
      size += 1
    }
  }
}

// Tries the item at each position, and returns the orders that took it. The model has it already.
fn additions(start: Order<Int>, model: Model, item: Int) -> List<Order<Int>> {
  var accepted = List<Order<Int>>()
  for position in 0..=start.size() {
    var order = copy start, wanted = start.items()
    wanted.insert(position, item)
    if model.orders.has(wanted) {
      order.add_at(item, position)
      expect order.items() == wanted and order.demands() == start.demands()
      expect_agreement(order, model)
      expect_as_if_new(order, start.demands())
      accepted.push(order)
    } else {
      expect order.add_at(item, position) fails :conflict
      expect order == start and order.demands() == start.demands() and not order.has(item)
    }
  }

  accepted
}

// The groups are those of an order that never had the other demands.
fn expect_as_if_new(order: Order<Int>, standing: [List<Int>]) {
  var fresh = Order.new(order.items())
  for set in standing { fresh.keep_together(set) }
  expect order == fresh
}
