// Compares the package, as its users see it, with the list of all valid orders.

import pqtree { Order }
import ./model { Model, is_together, numbers, subset }

// Makes a demand of both, and expects the same answer.
pub fn demand(edit order: Order<Int>, edit model: Model, set: [Int]) {
  before = order.items()
  is_possible = model.keep_together(set)
  expect order.can_keep_together(set) == is_possible
  if is_possible {
    order.keep_together(set)
  } else {
    expect order.keep_together(set) fails :conflict
  }

  if not is_possible or is_together(before, set) { expect order.items() == before }
}

pub fn expect_agreement(order: Order<Int>, model: Model) {
  items = order.items()
  expect model.orders.has(items)
  for position, item in items {
    expect order.get(position) == item and order.position_of(item) == position
  }
}

// Two masks are combined so that most sets are small enough to be accepted.
test "generated demands agree with the model" (masks: List<(u8, u8)>) {
  var order = Order.new(numbers(6)), model = Model.new(6)
  for (a, b) in masks {
    demand(edit order, edit model, subset(6, a & ~(b & (b >> 2))))
    expect_agreement(order, model)
  }
}
