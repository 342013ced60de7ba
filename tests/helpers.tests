// What the tests in this folder share, apart from the list of all orders in model.tests.

import pqtree { Order }
import random
import ./model { Model, is_together }

// ## Making orders and arguments

// Most sets are small. Their items come in any order, and may repeat.
pub fn some_items(size: Int, edit rng: random.Rng) -> List<Int> {
  if size == 0 { return [] }
  length = if rng.chance(0.8) { rng.between(2, 3) } else { rng.below(2 * size) }
  List.filled_by(length, _ => rng.below(size))
}

// Takes one step that's picked at random from those that should be allowed.
pub fn rearrange(edit order: Order<Int>, edit rng: random.Rng) {
  group = rng.choice(order.groups()) else return
  if rng.chance(0.2) {
    order.shuffle(edit rng)
  } else if group.kind == :free and rng.chance(0.5) {
    order.move_part(group.span, rng.below(group.parts.size), rng.below(group.parts.size))
  } else {
    order.reverse(group.span)
  }
}

// Makes an order of the same items, in the same arrangement, with just these demands.
pub fn with_only(order: Order<Int>, demands: [List<Int>]) -> Order<Int> {
  var fresh = Order.new(order.items())
  for set in demands { fresh.keep_together(set) }
  fresh
}

// ## Comparing an order with the model

// Makes a demand of both, and expects the same answer.
pub fn demand(edit order: Order<Int>, edit model: Model, set: [Int]) {
  before = order.items()
  is_possible = model.keep_together(set)
  expect order.can_keep_together(set) == is_possible
  if is_possible {
    order.keep_together(set)
  } else {
    expect order.keep_together(set) fails :conflict
  }

  if not is_possible or is_together(before, set) { expect order.items() == before }
}

// Expects the model's count and positions, and an arrangement that's one of its orders.
pub fn expect_agreement(order: Order<Int>, model: Model) {
  items = order.items()
  expect model.orders.has(items)
  expect order.count().to_u64() == u64(model.orders.size)
  for position, item in items {
    expect order.get(position) == item and order.position_of(item) == position
    positions = model.positions(item)
    expect order.earliest(item) == positions.first() and order.latest(item) == positions.last()
    expect order.positions(item) == positions
  }
}
