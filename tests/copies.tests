// What a copy of an order costs, and that it goes its own way.

import cores
import pqtree { Order }
import random
import sim
import /support/items { numbers, numbers_from }

test "a history of 1,000 wide demands takes under 300 MB" {
  var order = Order.new(numbers(2000)), history = List<Order<Int>>(), bytes = 0
  for nth in 0..1000 {
    bytes += sim.bytes_allocated(() => history.push(copy order))
    expect bytes < 300_000_000
    order.keep_together(numbers_from(nth, 500))
  }

  expect history[0].demands().is_empty() and history[999].demands().size == 999
}

// Makes an order with anything from no demands to thousands, which may be narrow or wide.
fn crowded_order(seed: u64) -> Order<Int> {
  var rng = random.new(seed)
  (size, widest) = (rng.between(2, 300), 2 << rng.below(8))
  var order = Order.new(numbers(size))
  for _ in 0..rng.below(40_000 / max(widest, 8)) {
    width = rng.between(1, min(widest, size))
    order.keep_together(numbers_from(rng.between(0, size - width), width))
  }

  order
}

// What a copy may spend on the demands, however many and wide they are.
const demands_allowance = 8000

fn bytes_to_copy(order: Order<Int>) -> Int {
  var kept: Order<Int>? = none
  bytes = sim.bytes_allocated(() => kept = copy order)
  expect kept == order
  bytes
}

test "a copy costs about what it would with no demands" (seed: u64) {
  order = crowded_order(seed)

  // The demands can make a group for each item.
  expect bytes_to_copy(order) <= 2 * bytes_to_copy(Order.new(order.items())) + demands_allowance
}

// Putting the cost off until one of them changes would be no better.
test "a demand costs about the same whether or not the order has a copy" (seed: u64) {
  var alone = crowded_order(seed), original = crowded_order(seed), rng = random.new(seed)
  for _ in 0..5 {
    set = numbers_from(0, rng.below(alone.size()))
    before = copy original
    usual = sim.bytes_allocated(() => alone.keep_together(set))
    expect sim.bytes_allocated(() => original.keep_together(set)) <= usual + demands_allowance
    expect before.size() == original.size()
  }
}

type Change = demand(Int, Int) | withdraw(Int) | add | shuffle

// Makes the change in an order, and in a plain list of its demands.
fn apply(change: Change, edit order: Order<Int>, edit demands: List<List<Int>>, seed: u64) {
  match change {
    :demand(start, width) => {
      set = copy order.items()[start.floor_mod(order.size())..].first_items(width.floor_mod(40))
      if not demands.any(other => other.sorted() == set.sorted()) { demands.push(set) }
      order.keep_together(set)
    }
    :withdraw(age) => if demands.size > 0 {
      order.withdraw([demands.remove(age.floor_mod(demands.size))])
    }
    :add => order.add_at(order.size(), 0)
    :shuffle => {
      var rng = random.new(seed)
      order.shuffle(edit rng)
    }
  }
}

test "changing an order never changes its copy, nor the other way around" (
  changes: List<(u8, Change)>,
  seed: u64,
) {
  var orders: List<Order<Int>> = [crowded_order(seed)]
  var seen = orders.map(order => (order.outline(), order.demands()))
  for (pick, change) in changes.first_items(8) {
    // Either the copy or its original is changed.
    original = Int(pick / 2) % orders.size
    orders.push(copy orders[original])
    seen.push(copy seen[original])
    changed = if pick % 2 == 0 { original } else { orders.size - 1 }
    apply(change, edit orders[changed], edit seen[changed].1, seed)
    seen[changed].0 = orders[changed].outline()
    expect orders.map(order => (order.outline(), order.demands())) == seen
  }
}

test "copies can be changed on several cores at once" {
  var start = Order.new(numbers(300))
  for first in 0..200 { start.keep_together(numbers_from(first, 20)) }
  before = start.demands()
  listed = cores.map(numbers(8), nth => {
    var order = copy start
    for first in 0..100 { order.keep_together(numbers_from(first, 2 + nth)) }
    order.withdraw([before[nth]])
    order.demands()
  })

  expect start.demands() == before
  for nth, demands in listed {
    added = List.filled_by(100, first => numbers_from(first, 2 + nth))
    expect demands == before[..nth] + before[nth + 1..] + added
  }
}

fn with_eights(count: Int) -> Order<Int> {
  var order = Order.new(numbers(100))
  for first in 0..count { order.keep_together(numbers_from(first, 8)) }
  order
}

// This is as many demands, and as many items in them, as the README allows a constant.
const built_in: Order<Int> = with_eights(64)

test "an order with a few demands can be a constant" {
  var order = copy built_in
  order.keep_together(numbers_from(64, 8))
  expect order.demands() == with_eights(65).demands() and built_in.demands().size == 64
}
