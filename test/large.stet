// Runs the package on large orders of awkward shapes, checks the answers and prints the times. Its
// argument is the number of items.

import pqtree { Order, Span }
import random
import /support/items { numbers, numbers_from, shuffled }
import /support/timing { check, no_limit, number_argument, timed, timed_each }

// Times many calls that should each be quick. They're allowed 0.5 ms apiece, which is far more than
// they need, and far less than a pass over 100,000 items takes.
fn timed_quick<E>(what: Str, calls: Int, call: fn(Int) fails E) fails E {
  timed_each(what, 1s + 500us * calls, calls, call)
}

// Times a move that can't slide. It's allowed a few seconds among 100,000 items, which is far more
// than it needs.
fn timed_move(what: Str, edit order: Order<Int>, item: Int, position: Int) {
  timed(what, 30us * max(order.size(), 100_000), () => order.move_to(item, position))
  check(order.get(position) == item, "the item has moved")
}

// Neighbors are demanded in random order, until one long reversible group is left.
fn chain(size: Int) {
  var order = Order.new(shuffled(numbers(size), 1))
  lefts = shuffled(numbers(size - 1), 2)
  timed_quick("demand each pair of neighbors", lefts.size, nth => {
    order.keep_together([lefts[nth], lefts[nth] + 1])
  })

  check(order.count().to_u64() == 2, "a chain has two orders")
  if order.get(0) != 0 { order.reverse(Span { start: 0, end: size }) }
  items = shuffled(numbers(size), 3)
  timed_quick("get and position_of each item", size, nth => {
    item = items[nth]
    check(order.get(item) == item and order.position_of(item) == item, "the chain is in order")
  })

  timed_quick("earliest and latest of each item", size, item => {
    check(order.earliest(item) == min(item, size - 1 - item), "the earliest place in a chain")
    check(order.latest(item) == max(item, size - 1 - item), "the latest place in a chain")
  })

  timed_quick("positions of each item", size / 2, item => {
    ends: List<Int> = [item, size - 1 - item]
    for end in ends {
      check(order.positions(end) == ends, "the two places in a chain")
    }
  })

  timed_quick("refuse a demand for each item", size - 2, item => {
    check(not order.can_keep_together([item, item + 2]), "a gap is refused")
  })

  timed_quick("refuse a move for each item", size / 2 - 1, item => {
    order.move_to(item, item + 1) catch :conflict { return }
    panic("wrong: an item in a chain has only two places")
  })
}

// Every item is in a small group of one kind or the other, and those are in one long free group.
fn small_groups(size: Int) {
  count = size / 3
  var order = Order.new(shuffled(numbers(3 * count), 8)), rng = random.new(9)
  timed_quick("demand each small group", count, nth => {
    (a, b, c) = (3 * nth, 3 * nth + 1, 3 * nth + 2)
    order.keep_together([a, b, c])
    if nth % 2 == 0 {
      order.keep_together([a, b])
      order.keep_together([b, c])
    }
  })

  timed_quick("reverse a group for each item", size, _ => {
    start = 3 * rng.below(count)
    order.reverse(Span { start, end: start + 3 })
    order.reverse(Span { start: 0, end: 3 * count })
  })

  // An item goes to the leading side of its group, which then slides on. Asking again moves
  // nothing.
  timed_quick("slide each small group", count, nth => {
    from = order.position_of(3 * nth) else panic("the item is in the order")
    start = 3 * rng.below(count)
    to = if start < from { start } else { start + 2 }
    for _ in 0..2 { order.move_to(3 * nth, to) }
    check(order.get(to) == 3 * nth, "the item has slid")
  })
}

// Each of the last demands unpacks a pair into the middle of one long reversible group.
fn splices(size: Int) {
  var order = Order.new(shuffled(numbers(size / 2 * 2), 4))
  pairs = shuffled(numbers(size / 2 - 1), 5)
  for pair in pairs { order.keep_together(numbers_from(2 * pair, 4)) }
  timed_quick("splice pairs into a long group", pairs.size, nth => {
    order.keep_together([2 * pairs[nth] + 1, 2 * pairs[nth] + 2])
  })

  check(order.count().to_u64() == 2, "every pair is settled")
}

// Sets that each hold the last make a deep tree, which one more demand then flattens.
fn nest(size: Int) {
  depth = 2 * size.isqrt()
  items = numbers(depth + 1)
  var order = Order.new(shuffled(numbers(depth + 1), 6))
  timed("demand {depth} nested sets", no_limit, () => {
    for end in 1..=depth { order.keep_together(items[..end]) }
  })

  check(order.count().bit_length() == depth + 1, "each level doubles the count")
  check(order.positions(0) == items, "the innermost item can go anywhere")
  order.keep_together([0, depth])
  check(order.count().to_u64() == 2, "the nest is flat")
}

// Groups of every size from 2 up are the slowest case for finding an item's positions.
fn uneven_groups(size: Int) {
  var order = Order.new(numbers(size)), start = 1, width = 2
  while start + width <= size {
    order.keep_together(numbers_from(start, width))
    start += width
    width += 1
  }

  timed("positions among uneven groups", no_limit, () => {
    check(order.positions(0)?.size == size, "the loose items fill every gap")
  })

  timed_move("move_to among uneven groups", edit order, 0, size / 2 + 1)
}

// Only the last item has an odd size, so it has to be fetched whenever the first moves an odd way.
fn pairs_and_fours(size: Int) {
  last = (size - 2) / 6 * 6 + 1
  var start = Order.new(numbers(last + 1))
  for first in 1..last by 6 {
    start.keep_together([first, first + 1])
    start.keep_together(numbers_from(first + 2, 4))
  }

  var order = copy start
  timed_move("move_to by one, past pairs and fours", edit order, 0, 1)
  check(order.items() == [last] + numbers(last), "only the last item has come forward")

  middle = (last / 2) | 1
  order = start
  timed_move("move_to the middle of pairs and fours", edit order, 0, middle)
  check(order.get(middle - 1) == last, "the last item is just ahead")
  sets = order.items().filter(item => 0 < item < last)
  check(sets.filter(item => (item - 1) % 6 < 2).is_sorted(), "the pairs are in their order")
  check(sets.filter(item => (item - 1) % 6 >= 2).is_sorted(), "the fours are in their order")
}

// The slowest case for a move has many totals, and then many sizes to add to each. Here the sizes
// are even, and are the same on both sides of the item, apart from one loose item at the far end.
fn mirrored_groups(size: Int) {
  var widths = List.filled(size / 8, 2), half = size / 8 * 2, width = 4
  while half + width < size / 2 {
    widths.push(width)
    half += width
    width += 2
  }

  var order = Order.new(numbers(2 * half + 2)), near = 1
  for own in widths {
    order.keep_together(List.filled_by(own, nth => half - near - nth))
    order.keep_together(numbers_from(half + near, own))
    near += own
  }

  timed_move("move_to between mirrored groups", edit order, half, half + 1)
  expected = numbers(half) + [2 * half + 1] + numbers_from(half, half + 1)
  check(order.items() == expected, "only the loose item has come forward")
}

fn no_demands(size: Int) {
  var order = Order.new(numbers(size)), rng = random.new(7)
  timed("count with no demands", no_limit, () => {
    twos = size - u64(size).count_ones()
    check(order.count().trailing_zeros() == twos, "the power of two in a factorial")
  })

  timed_quick("move_part for each item", size, _ => {
    order.move_part(Span { start: 0, end: size }, rng.below(size), rng.below(size))
  })

  timed_quick("move_to for each item", size, item => order.move_to(item, rng.below(size)))
  timed("shuffle", no_limit, () => order.shuffle(edit rng))
  timed("arrange", no_limit, () => order.arrange(numbers(size)))
  check(order.items() == numbers(size), "the arrangement was adopted")
  timed("outline", no_limit, () => check(order.outline().starts_with("(0 1 2 "), "the outline"))
}

fn main() {
  size = number_argument() else 100_000
  chain(size)
  small_groups(size)
  splices(size)
  nest(size)
  uneven_groups(size)
  pairs_and_fours(size)
  mirrored_groups(size)
  no_demands(size)
}
