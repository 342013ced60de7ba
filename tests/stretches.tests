// Checks which valid order `move_to` picks: one with the shortest stretch, that disturbs no more
// inside that stretch than README.md allows.

import pqtree { Order, Span }
import random
import /support/items { numbers }
import ./model { Model }

// Counts the positions from the first whose item changes to the last.
fn stretch(before: [Int], after: [Int]) -> Int {
  changed = numbers(before.size).filter(position => before[position] != after[position])
  if changed.is_empty() { 0 } else { changed[changed.size - 1] - changed[0] + 1 }
}

// Makes a move, expects it to keep the limits on what else may change, and returns its stretch.
fn checked_move(start: Order<Int>, item: Int, position: Int) -> Int {
  var order = copy start
  order.move_to(item, position)
  (before, after) = (start.items(), order.items())
  expect after[position] == item and start.allows(after)

  from = start.position_of(item) else panic("the item is in the order")
  moved = before.map(other => after.find(other) else panic("no item is lost"))
  for group in start.groups() {
    Span { start: first, end } = group.span
    if not first <= from < end {
      expect after[moved[first]..].first_items(end - first) == before[first..end]
    } else if group.kind == :free {
      others = group.parts.filter(part => not part.start <= from < part.end)
      for index, b in others {
        for a in others[..index] {
          is_same_side = (moved[a.start] < position) == (moved[b.start] < position)
          is_same_size = a.end - a.start == b.end - b.start
          if is_same_side or is_same_size { expect moved[a.start] < moved[b.start] }
        }
      }
    }
  }

  stretch(before, after)
}

// Makes every move that there is, each from the same arrangement.
pub fn expect_shortest_moves(start: Order<Int>, model: Model) {
  before = start.items()
  var shortest = Map<(Int, Int), Int>()
  for order in model.orders {
    length = stretch(before, order)
    for position, item in order {
      edit known = shortest.get_or_insert((item, position), length)
      known = min(known, length)
    }
  }

  for (item, position), length in shortest { expect checked_move(start, item, position) == length }
}

// Lists the positions that an item can take while all that's outside the span stays where it is.
// That's asked of another order, in which more demands pin those items. It begins with padding, so
// that its mirror images have the item out of range.
fn positions_within(items: [Int], sets: [List<Int>], span: Span, item: Int) -> List<Int> {
  padded = numbers(items.size).map(nth => -1 - nth) + items
  var pinned = Order.new(padded)
  for set in sets { pinned.keep_together(set) }
  for cut in 0..items.size {
    if span.start < cut < span.end { continue }
    pinned.keep_together(padded[..items.size + cut])
    pinned.keep_together(items[cut..])
  }

  positions = pinned.positions(item) else panic("the item is in the order")
  positions.map(position => position - items.size).filter(position => position >= 0)
}

// Says whether a move could be made inside some span of this length.
fn can_move_within(items: [Int], sets: [List<Int>], from: Int, to: Int, length: Int) -> Bool {
  numbers(items.size - length + 1).any(start => {
    span = Span { start, end: start + length }
    span.start <= min(from, to)
      and max(from, to) < span.end
      and positions_within(items, sets, span, items[from]).has(to)
  })
}

// Few items are left loose, so that many moves can't slide.
test "no shorter stretch would do, among 30 items in nested groups" (seed: u64) {
  set_time_limit(120s)
  var rng = random.new(seed), order = Order.new(numbers(30)), sets = List<List<Int>>()
  widest = rng.between(3, 20)
  for _ in 0..rng.between(4, 16) {
    set = copy order.items()[rng.below(29)..].first_items(rng.between(2, widest))
    is_nested = sets.all(other => {
      shared = set.count(item => other.has(item))
      shared == 0 or shared == min(set.size, other.size)
    })

    if not is_nested and rng.chance(0.7) { continue }
    order.keep_together(set)
    sets.push(set)
  }

  for _ in 0..3 {
    order.shuffle(edit rng)
    (items, from) = (order.items(), rng.below(30))
    item = items[from]
    for position in order.positions(item) else panic("the item is in the order") {
      length = checked_move(order, item, position)
      if length == 0 or rng.chance(0.8) { continue }
      expect can_move_within(items, sets, from, position, length)
      expect not can_move_within(items, sets, from, position, length - 1)
    }
  }
}
