// Tries every demand and every move on every tree of a few items. Any tree can be relabeled so that
// its items are in rising order, and it's then made by demands for stretches of that order.

import pqtree { Order }
import /support/items { numbers }
import ./helpers { demand, expect_agreement }
import ./model { Model, is_together, subset }
import ./stretches { expect_shortest_moves }

// Returns how many trees there were.
fn try_every_tree(size: Int) -> Int {
  var waiting: List<(Order<Int>, Model)> = [(Order.new(numbers(size)), Model.new(size))]
  var seen = Set.of([Model.new(size).orders])
  while waiting.pop() is some((start, start_model)) {
    expect_agreement(start, start_model)
    expect_shortest_moves(start, start_model)
    for mask in 0..(1 << size) {
      set = subset(size, mask)
      var order = copy start, model = copy start_model
      demand(edit order, edit model, set)
      if order == start and model == start_model { continue }

      expect order.count().to_u64() == u64(model.orders.size)
      expect model.orders.all(items => order.allows(items))
      if is_together(numbers(size), set) and not seen.has(model.orders) {
        seen.add(model.orders)
        waiting.push((order, model))
      }
    }
  }

  seen.size
}

// The expected numbers count ordered trees whose nodes of three or more parts come in two kinds.
test "every demand and move on every tree of up to seven items agrees with the model" {
  set_time_limit(120s)
  expect numbers(8).map(try_every_tree) == [1, 1, 1, 4, 17, 82, 422, 2274]
}
