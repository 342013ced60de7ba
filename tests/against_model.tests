// Compares the package, as its users see it, with the list of all valid orders.

import pqtree { Order }
import random
import /support/items { numbers }
import ./helpers { demand, expect_agreement, rearrange }
import ./model { Model, all_orders, is_together, subset }

// Two masks are combined so that most sets are small enough to be accepted.
test "generated demands agree with the model" (masks: List<(u8, u8)>, seed: u64) {
  var order = Order.new(numbers(6)), model = Model.new(6), rng = random.new(seed)
  for (a, b) in masks {
    demand(edit order, edit model, subset(6, a & ~(b & (b >> 2))))
    expect_agreement(order, model)
    rearrange(edit order, edit rng)
    expect_agreement(order, model)
  }
}

test "just the valid orders are allowed, and each can be adopted" (masks: List<u8>) {
  var order = Order.new(numbers(5)), model = Model.new(5)
  for mask in masks { demand(edit order, edit model, subset(5, mask)) }
  for items in all_orders(5) {
    expect order.allows(items) == model.orders.has(items)
    if model.orders.has(items) {
      order.arrange(items)
      expect order.items() == items
    } else {
      expect order.arrange(items) fails :conflict
    }

    expect_agreement(order, model)
  }
}

test "an item moves to just the positions that it can take" (masks: List<u8>) {
  var order = Order.new(numbers(6)), model = Model.new(6)
  for mask in masks { demand(edit order, edit model, subset(6, mask)) }
  for item in 0..6 {
    positions = model.positions(item)
    for position in 0..6 {
      before = order.items()
      if positions.has(position) {
        order.move_to(item, position)
        expect order.get(position) == item and model.orders.has(order.items())
        if before[position] == item { expect order.items() == before }
      } else {
        expect order.move_to(item, position) fails :conflict
      }
    }
  }

  expect_agreement(order, model)
}

test "the count doesn't depend on the order of the demands" (seed: u64) {
  var rng = random.new(seed), hidden = numbers(40)
  rng.shuffle(edit hidden)

  // Stretches of one hidden order can all be met together.
  var sets = List.filled_by(rng.below(30), _ => {
    start = rng.below(40)
    copy hidden[start..].first_items(rng.between(2, 12))
  })

  var first = Order.new(numbers(40)), second = Order.new(numbers(40))
  for set in sets { first.keep_together(set) }
  rng.shuffle(edit sets)
  for set in sets { second.keep_together(set) }
  expect first.count() == second.count()
  expect sets.all(set => is_together(first.items(), set) and is_together(second.items(), set))
}

// Makes an order from a shuffled list, by the demands in a shuffled order and a few rearrangements.
fn by_some_route(size: Int, masks: [u8], edit rng: random.Rng) -> (Order<Int>, Model) {
  var items = numbers(size), sets = masks.map(mask => subset(size, mask))
  rng.shuffle(edit items)
  rng.shuffle(edit sets)
  var order = Order.new(items), model = Model.new(size)
  for set in sets {
    demand(edit order, edit model, set)
    rearrange(edit order, edit rng)
  }

  (order, model)
}

test "orders are equal just if their arrangements and valid orders are" (
  masks: List<u8>,
  seed: u64,
) {
  var rng = random.new(seed)
  size = rng.between(0, 5)
  (first, first_model) = by_some_route(size, masks.first_items(4), edit rng)
  for demand_count in 0..=4 {
    var (second, second_model) = by_some_route(size, masks.first_items(demand_count), edit rng)
    has_same_orders = first_model == second_model
    expect (first == second) == (has_same_orders and first.items() == second.items())
    if second_model.orders.has(first.items()) {
      second.arrange(first.items())
      expect (first == second) == has_same_orders
    }
  }
}
