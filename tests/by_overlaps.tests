// Compares irregular orders of up to 200 items with a third model, which keeps no tree. It works
// each answer out afresh from the accepted sets, by how they overlap (Fulkerson and Gross, 1965).

import big { Nat }
import pqtree { Order, Span }
import random
import /support/items { numbers }
import ./helpers { rearrange }
import ./model { Model, is_together, subset }

// Some items, as the stretches that they have to fall into. If `is_chained` is false, those can go
// in any order.
data Division { pieces: List<Set<Int>>, is_chained: Bool }

// Returns none if the sets that hold all these items together can't be laid in a row.
fn divide(items: Set<Int>, sets: [Set<Int>]) -> Division? {
  var pieces = List<Set<Int>>()
  for set in sets {
    var merged = copy set
    for piece in pieces.filter(piece => piece.has_any(set)) { merged.add_all(piece) }
    pieces.retain(piece => not piece.has_any(set))
    pieces.push(merged)
  }

  for item in items {
    if not pieces.any(piece => piece.has(item)) { pieces.push(Set.of([item])) }
  }

  if pieces.size > 1 { return Division { pieces, is_chained: false } }

  // The largest set begins a chain of overlaps that reaches every item.
  var rest = sets.sorted_by(set => set.size)
  var laid: List<Set<Int>> = [try rest.pop()]
  pieces = copy laid
  while rest.find_where(set => laid.any(other => overlap(set, other))) is some(index) {
    set = rest.remove(index)
    pieces = try (lay(pieces, set) else lay(pieces.reversed(), set))
    laid.push(set)
  }

  Division { pieces, is_chained: true }
}

fn overlap(a: Set<Int>, b: Set<Int>) -> Bool {
  a.has_any(b) and not a.has_all(b) and not b.has_all(a)
}

// Cuts the pieces at the set's two ends, with its new items on the right, and sees if that worked.
fn lay(pieces: [Set<Int>], set: Set<Int>) -> List<Set<Int>>? {
  var cut = List<Set<Int>>(), new_items = copy set
  first = try pieces.find_where(piece => piece.has_any(set))
  for index, piece in pieces {
    (inside, outside) = (piece.intersection(set), piece.difference(set))
    cut.append(if index == first { [outside, inside] } else { [inside, outside] })
    new_items = new_items.difference(piece)
  }

  cut.push(new_items)
  cut.retain(piece => not piece.is_empty())
  if is_together(cut.flat_map(piece => piece.keys()), set.keys()) { cut } else { none }
}

fn within(items: Set<Int>, sets: [Set<Int>]) -> List<Set<Int>> {
  sets.filter(set => 1 < set.size < items.size and items.has_all(set))
}

// Returns none if there's no valid order.
fn count(items: Set<Int>, all_sets: [Set<Int>]) -> Nat? {
  var total = Nat.from_u64(1)
  if items.size < 2 { return total }
  sets = within(items, all_sets)
  division = try divide(items, sets)
  for index, piece in division.pieces {
    total = total.mul(try count(piece, sets))
    if index == 1 or not division.is_chained { total = total.mul(Nat.from_u64(u64(index + 1))) }
  }

  total
}

// Lists an item's positions among these items, in rising order.
fn positions(items: Set<Int>, all_sets: [Set<Int>], item: Int) -> List<Int> {
  if items.size == 1 { return [0] }
  sets = within(items, all_sets)
  Division { pieces, is_chained } = divide(items, sets) else panic("the sets were accepted")
  own = pieces.find_where(piece => piece.has(item)) else panic("the pieces cover the items")
  sizes = pieces.map(piece => piece.size)
  var found = positions(pieces[own], sets, item)
  choices: List<(Int, Int)> = if is_chained {
    [(sizes[..own].sum(), sizes[own + 1..].sum())]
  } else {
    (sizes[..own] + sizes[own + 1..]).map(size => (0, size))
  }

  for (one, other) in choices {
    found = Set.of(found.map(at => at + one) + found.map(at => at + other)).keys()
  }

  found.sorted()
}

test "this model agrees with the list of all orders" (masks: List<(u8, u8)>) {
  var model = Model.new(6), sets = List<Set<Int>>()
  items = Set.of(numbers(6))
  for (a, b) in masks {
    set = subset(6, a & ~(b & (b >> 2)))
    total = count(items, sets + [Set.of(set)])
    expect model.keep_together(set) == (total is not none)
    if total is some(orders) {
      sets.push(Set.of(set))
      expect orders.to_u64() == u64(model.orders.size)
    }
  }

  for item in 0..6 { expect positions(items, sets, item) == model.positions(item) }
}

// Picks a stretch of a valid order, short or long, and often spoils it by an item from nearby.
fn near_miss(order: Order<Int>, edit rng: random.Rng) -> Set<Int> {
  var other = copy order
  other.shuffle(edit rng)
  items = other.items()
  start = rng.below(items.size - 1)
  length = rng.between(2, if rng.chance(0.3) { items.size } else { 6 })
  var set = Set.of(items[start..].first_items(length))
  if rng.chance(0.5) and items.get(start + rng.between(-4, set.size + 4)) is some(item) {
    if set.has(item) { _ = set.swap_remove(item) } else { set.add(item) }
  }

  set
}

// Returns how many demands were refused.
fn compare(size: Int, demand_count: Int, seed: u64) -> Int {
  var rng = random.new(seed), order = Order.new(numbers(size)), sets = List<Set<Int>>()
  items = Set.of(numbers(size))
  for _ in 0..demand_count {
    set = near_miss(order, edit rng)
    expected = count(items, sets + [set])
    expect order.can_keep_together(set.keys()) == (expected is not none)
    if expected is none {
      expect order.keep_together(set.keys()) fails :conflict
      continue
    }

    before = order.items()
    order.keep_together(set.keys())
    sets.push(set)
    expect order.count() == expected
    if is_together(before, set.keys()) { expect order.items() == before }
    expect_group(edit order, sets, edit rng)

    rearrange(edit order, edit rng)
    expect_places(edit order, sets, edit rng)
    arrangement = order.items()
    expect arrangement.sorted() == numbers(size)
    expect sets.all(accepted => is_together(arrangement, accepted.keys()))
    expect_swap(order, sets, edit rng)
  }

  // The same demands in another order leave the same count.
  var again = Order.new(numbers(size))
  rng.shuffle(edit sets)
  for set in sets { again.keep_together(set.keys()) }
  expect again.count() == count(items, sets)
  demand_count - sets.size
}

// Checks one group against the model, then reverses it and moves one of its parts.
fn expect_group(edit order: Order<Int>, sets: [Set<Int>], edit rng: random.Rng) {
  group = rng.choice(order.groups()) else panic("two or more items make a group")
  items = order.items()
  Span { start, end } = group.span
  var parts = group.parts.map(part => copy items[part.start..part.end])
  own = Set.of(items[start..end])
  division = divide(own, within(own, sets)) else panic("the sets were accepted")
  expect (group.kind == :reversible) == division.is_chained
  expect parts.size == division.pieces.size and parts.all(part => division.pieces.has(Set.of(part)))

  order.reverse(group.span)
  parts.reverse()
  expect order.items() == items[..start] + parts.join([]) + items[end..]

  (from, to) = (rng.below(parts.size), rng.below(parts.size))
  if division.is_chained and from != to {
    expect order.move_part(group.span, from, to) fails :conflict
  } else {
    order.move_part(group.span, from, to)
    moved = parts.remove(from)
    parts.insert(to, moved)
  }

  expect order.items() == items[..start] + parts.join([]) + items[end..]
}

// Checks where one item can go, and tries to move it.
fn expect_places(edit order: Order<Int>, sets: [Set<Int>], edit rng: random.Rng) {
  (item, position) = (rng.below(order.size()), rng.below(order.size()))
  places = positions(Set.of(numbers(order.size())), sets, item)
  expect order.positions(item) == places
  expect order.earliest(item) == places.first() and order.latest(item) == places.last()
  if places.has(position) {
    order.move_to(item, position)
    expect order.get(position) == item and order.position_of(item) == position

    // Asking again moves nothing.
    moved = order.items()
    order.move_to(item, position)
    expect order.items() == moved
  } else {
    expect order.move_to(item, position) fails :conflict
  }
}

// Swaps two neighbors, which is allowed just if that splits no set.
fn expect_swap(order: Order<Int>, sets: [Set<Int>], edit rng: random.Rng) {
  var swapped = order.items()
  at = rng.below(swapped.size - 1)
  swapped.swap(at, at + 1)
  expect order.allows(swapped) == sets.all(set => is_together(swapped, set.keys()))
}

test "15 to 46 items agree with the overlaps of their sets" (seed: u64, extra: u8) {
  set_time_limit(120s)
  size = 15 + Int(extra) % 32
  _ = compare(size, size, seed)
}

test "100 and 200 items agree with the overlaps of their sets" {
  set_time_limit(120s)
  expect 10 <= compare(each(100, 200), 120, each(u64(1), 2)) <= 110
}
