// Withdraws demands, asks why and adds items, among 100,000 items with 20,000 demands of awkward
// shapes. It checks the answers and the times. Its argument is a number to multiply those sizes by.

import pqtree { Order }
import /support/items { numbers, numbers_from, shuffled }
import /support/timing { check, few_seconds, number_argument, timed_check }

// What NOTES.md allows a reason of up to five demands.
const reason_limit = 10s

// The items are shuffled, so that a set's are far apart in memory.
fn demanded(size: Int, sets: [List<Int>]) -> Order<Int> {
  var order = Order.new(shuffled(numbers(size), 1))
  for set in sets { order.keep_together(set) }
  order
}

// Each demand overlaps the next. Closing a chain has every link as its reason, and reaching into
// the middle of one has just two.
fn chains(size: Int, scale: Int) {
  pairs = List.filled_by(999, start => numbers_from(start, 2))
  short = demanded(1000, pairs)
  timed_check("a reason of 999 pairs", reason_limit, () => {
    short.why_not_keep_together([0, 999]) == pairs
  })

  var order = demanded(size, List.filled_by(size / 5 - 1, nth => numbers_from(5 * nth, 10)))
  (pair, before, after) =
    ([size / 2, size - 1], numbers_from(size / 2 - 5, 10), numbers_from(size / 2, 10))
  timed_check("a reason of two in a chain of tens", reason_limit * scale, () => {
    order.why_not_keep_together(pair) == [before, after]
  })

  timed_check("what to give up there", few_seconds * scale, () => {
    order.to_give_up_for(pair) == [after]
  })

  timed_check("withdraw it", few_seconds * scale, () => {
    order.withdraw([after])
    order.can_keep_together(pair)
  })
}

// Spreads five culprits evenly among the other sets, each as late as it can be.
fn hiding(culprits: [List<Int>], others: [List<Int>]) -> List<List<Int>> {
  var sets = copy others
  for nth, culprit in reverse culprits { sets.insert(others.size * (nth + 1) / 5, culprit) }
  sets
}

// Every demand but five has 30 items, and they come in random order. The five chain the items 0 to
// 5, which nothing else touches.
fn wide_demands(size: Int, scale: Int) {
  others = shuffled(List.filled_by(size / 5 - 8, nth => numbers_from(6 + 5 * nth, 30)), 2)
  links = List.filled_by(5, start => numbers_from(start, 2))
  sets = hiding(links, others)
  var order = demanded(size, sets)
  timed_check("a reason of five among demands of 30", reason_limit * scale, () => {
    order.why_not_keep_together([0, 5]) == links
  })

  timed_check("a reason against a demand for nearly all", reason_limit * scale, () => {
    order.why_not_keep_together([0, 1] + numbers_from(4, size - 4)) == links[1..4]
  })

  timed_check("what to give up for every other item", few_seconds * scale, () => {
    (order.to_give_up_for(List.filled_by(size / 2, nth => 2 * nth))?.size else 0) > size / 6
  })

  timed_check("why not the odd items, then the even", few_seconds * scale, () => {
    order.why_not_arrange(numbers(size).sorted_by(item => 1 - item % 2)) == sets
  })

  before = order.items()
  for count in [1, sets.size / 2, sets.size] {
    named = copy order.demands().first_items(count)
    timed_check("withdraw {named.size} demands", few_seconds * scale, () => {
      order.withdraw(named)
      order.items() == before
    })
  }

  check(order == Order.new(before), "no demand is left")
}

// Groups of every size are the slowest case for asking where an item can go. Here they're chains of
// wide demands. The five links put four items on each side of the item 4.
fn uneven_groups(size: Int, scale: Int) {
  var others = List<List<Int>>(), start = 9, width = 31
  while start + width <= size {
    for offset in 0..width - 30 by 4 { others.push(numbers_from(start + offset, 30)) }
    others.push(numbers_from(start + width - 30, 30))
    start += width
    width += 1
  }

  links = [numbers(5)] + List.filled_by(4, nth => numbers_from(4 + nth, 2))
  order = demanded(size, hiding(links, others.first_items(size / 5 - 5)))
  for position in [3, size - 4] {
    what = "a reason against moving to {position} among uneven groups"
    timed_check(what, reason_limit * scale, () => order.why_not_move_to(4, position) == links)
  }
}

// The items are in separate fives, so a new one fits between two of those and nowhere else.
fn add_one_among_fives(size: Int, scale: Int) {
  var order = Order.new(numbers(size))
  for start in 0..size by 5 { order.keep_together(numbers_from(start, 5)) }
  middle = size / 2
  timed_check("why not add an item inside a five", 1s * scale, () => {
    order.why_not_add_at(size, middle + 1) == [numbers_from(middle, 5)]
  })

  timed_check("add an item among fives", few_seconds * scale, () => {
    order.add_at(size, middle)
    order.items() == numbers(middle) + [size] + numbers_from(middle, size - middle)
  })

  check(order.earliest(size) == 0 and order.latest(size) == size, "the new item can go at the ends")

  // The reason against this move is every demand. slow/long_reasons.stet times asking for it.
  timed_check("learn just that it can't move one place on", 1s * scale, () => {
    var preview = copy order
    preview.move_to(size, middle + 1) catch :conflict { return true }
    false
  })
}

// The demands come in random order, and chain all the items together.
fn add_to_wide_demands(size: Int, scale: Int) {
  sets = shuffled(List.filled_by(size / 5 - 5, nth => numbers_from(5 * nth, 30)), 3)
  var order = demanded(size, sets)
  before = order.items()
  timed_check("refuse an item among demands of 30", few_seconds * scale, () => {
    order.add_at(size, size / 2) catch :conflict { return order.items() == before }
    false
  })

  timed_check("add it ahead of them", few_seconds * scale, () => {
    order.add_at(size, 0)
    order.items() == [size] + before
  })

  check(order.demands() == sets, "the demands are as they were")
}

fn main() {
  scale = number_argument() else 1
  size = 100_000 * scale
  chains(size, scale)
  wide_demands(size, scale)
  uneven_groups(size, scale)
  add_one_among_fives(size, scale)
  add_to_wide_demands(size, scale)
}
