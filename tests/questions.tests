// Compares the answers to why a change would be refused with what README.md says they are, worked
// out on the list of all orders.

import pqtree { Order, Span }
import random
import /support/items { numbers }
import ./helpers { rearrange, some_items, with_only }
import ./model { Model, all_orders, is_together, subset }

// Makes an order of up to six items, with a history of demands, withdrawals and rearrangements.
fn small_order(edit rng: random.Rng) -> Order<Int> {
  var items = numbers(if rng.chance(0.8) { 6 } else { rng.below(6) })
  rng.shuffle(edit items)
  var order = Order.new(items)
  for _ in 0..rng.below(12) {
    set = some_items(items.size, edit rng)
    if order.can_keep_together(set) { order.keep_together(set) }
    if rng.chance(0.1) { order.withdraw(order.demands().filter(_ => rng.chance(0.3))) }
    rearrange(edit order, edit rng)
  }

  order
}

test "an arrangement is refused for just the demands that it splits" (seed: u64) {
  var rng = random.new(seed)
  order = small_order(edit rng)
  demands = order.demands()
  for items in all_orders(order.size()) {
    split = demands.filter(set => not is_together(items, set))
    expect order.why_not_arrange(items) == split and split.is_empty() == order.allows(items)
  }
}

test "an addition is refused until every demand that it would split is withdrawn" (seed: u64) {
  var rng = random.new(seed)
  start = small_order(edit rng)
  item = start.size()
  for position in 0..=start.size() {
    var wanted = start.items()
    wanted.insert(position, item)
    split = start.demands().filter(set => not is_together(wanted, set))
    expect start.why_not_add_at(item, position) == split

    for kept in split {
      var order = copy start
      order.withdraw(start.demands().filter(set => set != kept))
      expect order.add_at(item, position) fails :conflict
    }

    var order = copy start
    order.withdraw(split)
    order.add_at(item, position)
    expect order.items() == wanted
  }
}

test "what to give up is each demand that can't join the new one and those kept" (seed: u64) {
  var rng = random.new(seed)
  start = small_order(edit rng)
  for _ in 0..5 {
    items = some_items(start.size(), edit rng)
    var model = Model.meeting(start.size(), [items]) else panic("one demand can always be met")
    var expected = List<List<Int>>()
    for set in start.demands() {
      if not model.keep_together(set) { expected.push(set) }
    }

    expect start.to_give_up_for(items) == expected
    expect expected.is_empty() == start.can_keep_together(items)

    var order = copy start
    order.withdraw(expected)
    order.keep_together(items)
    for set in expected { expect order.keep_together(set) fails :conflict }
  }
}

// Tries every choice of the demands against the orders that would grant a wish. Each choice is a
// mask, with the newest demand as its highest bit, so the first reason is the one to give.
fn first_reason(demands: [List<Int>], granting: [List<Int>]) -> List<List<Int>> {
  met = Set.of(granting.map(items => {
    numbers(demands.size).sum(age => if is_together(items, demands[age]) { 1 << age } else { 0 })
  }))

  rules_out = List.filled_by(1 << demands.size, mask => not met.any(own => (own & mask) == mask))
  for mask, is_enough in rules_out {
    ages = subset(demands.size, mask)
    if is_enough and ages.all(age => not rules_out[mask - (1 << age)]) {
      return ages.map(age => demands[age])
    }
  }

  []
}

test "the reason against a demand is the oldest of all its reasons" (seed: u64) {
  var rng = random.new(seed)
  order = small_order(edit rng)
  orders = all_orders(order.size())
  for _ in 0..5 {
    set = some_items(order.size(), edit rng)
    expected = first_reason(order.demands(), orders.filter(items => is_together(items, set)))
    expect order.why_not_keep_together(set) == expected
    expect expected.is_empty() == order.can_keep_together(set)
  }
}

test "the reason against a move is the oldest of all its reasons" (seed: u64) {
  var rng = random.new(seed)
  order = small_order(edit rng)
  orders = all_orders(order.size())
  for item in 0..order.size() {
    places = order.positions(item) else panic("the item is in the order")
    for position in 0..order.size() {
      expected = first_reason(order.demands(), orders.filter(items => items[position] == item))
      expect order.why_not_move_to(item, position) == expected
      expect expected.is_empty() == places.has(position)
    }
  }
}

// Every call that can be refused as a conflict.
type Request =
  | keep_together(List<Int>)
  | move_to(Int, Int)
  | move_part(Span, List<Span>, Int, Int)
  | arrange(List<Int>)
  | add_at(Int, Int)
  | add_all_at(List<Int>, Int)

// Makes a request of each kind, with good arguments.
fn some_requests(order: Order<Int>, edit rng: random.Rng) -> List<Request> {
  var shuffled = order.items()
  rng.shuffle(edit shuffled)
  size = order.size()
  var requests: List<Request> = [
    :keep_together(some_items(size, edit rng)),
    :arrange(shuffled),
    :add_at(size, rng.between(0, size)),
    :add_all_at([size, size + 1], rng.between(0, size)),
  ]

  if size > 0 { requests.push(:move_to(rng.below(size), rng.below(size))) }
  if rng.choice(order.groups()) is some(group) {
    count = group.parts.size
    requests.push(:move_part(group.span, group.parts, rng.below(count), rng.below(count)))
  }

  requests
}

fn is_accepted(take order: Order<Int>, request: Request) -> Bool {
  {
    match request {
      :keep_together(items) => order.keep_together(items)
      :move_to(item, position) => order.move_to(item, position)
      :move_part(group, _, from, to) => order.move_part(group, from, to)
      :arrange(items) => order.arrange(items)
      :add_at(item, position) => order.add_at(item, position)
      :add_all_at(items, position) => order.add_all_at(items, position)
    }
  } catch :conflict {
    return false
  }

  true
}

fn in_the_way(order: Order<Int>, request: Request) -> List<List<Int>>? {
  items = order.items()
  match request {
    :keep_together(set) => order.why_not_keep_together(set)
    :move_to(item, position) => order.why_not_move_to(item, position)
    :move_part(group, parts, from, to) => {
      var pieces = parts.map(part => copy items[part.start..part.end])
      moved = pieces.remove(from)
      pieces.insert(to, moved)
      order.why_not_arrange(items[..group.start] + pieces.flat_map(p => p) + items[group.end..])
    }
    :arrange(wanted) => order.why_not_arrange(wanted)
    :add_at(item, position) => order.why_not_add_at(item, position)
    :add_all_at(added, position) => order.why_not_add_at(added[0], position)
  }
}

test "whatever is refused as a conflict, I can ask which demands are in the way" (seed: u64) {
  var rng = random.new(seed)
  order = small_order(edit rng)
  for request in some_requests(order, edit rng) {
    answer = in_the_way(order, request)
    expect answer is not none
    expect answer?.is_empty() == is_accepted(order, request)
  }
}

// The reason rules the wish out. Without any one of its demands the rest don't, even with the help
// of every demand that's older than that one.
fn expect_reason(order: Order<Int>, reason: [List<Int>], grants: fn(Order<Int>) -> Bool) {
  demands = order.demands()
  ages = reason.map(set => demands.find(set) else panic("a reason has only standing demands"))
  expect ages.is_sorted() and reason.is_empty() == grants(order)
  expect reason.is_empty() or not grants(with_only(order, reason))
  for nth, age in ages {
    expect grants(with_only(order, demands[..age] + reason[nth + 1..]))
  }
}

test "reasons among 40 items and 40 demands have none to spare, and none older" (seed: u64) {
  var rng = random.new(seed), hidden = numbers(40), order = Order.new(numbers(40))
  rng.shuffle(edit hidden)
  for _ in 0..40 {
    order.keep_together(hidden[rng.below(40)..].first_items(rng.between(2, 6)))
  }

  set = some_items(40, edit rng)
  against_set = order.why_not_keep_together(set) else panic("the items are known")
  expect_reason(order, against_set, other => other.can_keep_together(set))

  (item, position) = (rng.below(40), rng.below(40))
  against_move = order.why_not_move_to(item, position) else panic("the arguments are good")
  expect_reason(order, against_move, other => other.positions(item)?.has(position) == true)
}
