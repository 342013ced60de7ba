// Withdraws demands, asks why and adds items, among 100,000 items with 20,000 demands of awkward
// shapes. It checks the answers and the times. Its argument is a number to multiply those sizes by.

import pqtree { Order }
import random

// The tickets allow "a few seconds", and ten for a short reason.
const few_seconds = 5s
const reason_limit = 10s

fn span(start: Int, count: Int) -> List<Int> { List.filled_by(count, nth => start + nth) }

fn check(is_right: Bool, what: Str) {
  if not is_right { panic("wrong: {what}") }
}

fn timed<E>(what: Str, limit: Duration, work: fn() -> Bool fails E) fails E {
  start = Clock.monotonic()
  check(work(), what)
  took = Clock.monotonic() - start
  Console.print("{took.ms().with_commas().pad_start(7)} ms  {what}")
  if took > limit { panic("too slow: {what}") }
}

// The items are shuffled, so that a set's are far apart in memory.
fn demanded(size: Int, sets: [List<Int>]) -> Order<Int> {
  var items = span(0, size), rng = random.new(1)
  rng.shuffle(edit items)
  var order = Order.new(items)
  for set in sets { order.keep_together(set) }
  order
}

// The last two cases of the ticket on withdrawals.
fn chains(size: Int, scale: Int) {
  pairs = List.filled_by(999, start => span(start, 2))
  short = demanded(1000, pairs)
  timed("a reason of 999 pairs", reason_limit, () => short.why_not_keep_together([0, 999]) == pairs)

  var order = demanded(size, List.filled_by(size / 5 - 1, nth => span(5 * nth, 10)))
  (pair, before, after) = ([size / 2, size - 1], span(size / 2 - 5, 10), span(size / 2, 10))
  timed("a reason of two in a chain of tens", reason_limit * scale, () => {
    order.why_not_keep_together(pair) == [before, after]
  })

  timed("what to give up there", few_seconds * scale, () => order.to_give_up_for(pair) == [after])
  timed("withdraw it", few_seconds * scale, () => {
    order.withdraw([after])
    order.can_keep_together(pair)
  })
}

// Spreads five culprits evenly among the other sets, each as late as it can be.
fn hiding(culprits: [List<Int>], others: [List<Int>]) -> List<List<Int>> {
  var sets = copy others
  for nth, culprit in reverse culprits { sets.insert(others.size * (nth + 1) / 5, culprit) }
  sets
}

// Every demand but five has 30 items, and they come in random order. The five chain the items 0 to
// 5, which nothing else touches.
fn wide_demands(size: Int, scale: Int) {
  var others = List.filled_by(size / 5 - 8, nth => span(6 + 5 * nth, 30)), rng = random.new(2)
  rng.shuffle(edit others)
  links = List.filled_by(5, start => span(start, 2))
  sets = hiding(links, others)
  var order = demanded(size, sets)
  timed("a reason of five among demands of 30", reason_limit * scale, () => {
    order.why_not_keep_together([0, 5]) == links
  })

  timed("a reason against a demand for nearly all", reason_limit * scale, () => {
    order.why_not_keep_together([0, 1] + span(4, size - 4)) == links[1..4]
  })

  timed("what to give up for every other item", few_seconds * scale, () => {
    (order.to_give_up_for(List.filled_by(size / 2, nth => 2 * nth))?.size else 0) > size / 6
  })

  timed("why not the odd items, then the even", few_seconds * scale, () => {
    order.why_not_arrange(span(0, size).sorted_by(item => 1 - item % 2)) == sets
  })

  before = order.items()
  for count in [1, sets.size / 2, sets.size] {
    named = copy order.demands().first_items(count)
    timed("withdraw {named.size} demands", few_seconds * scale, () => {
      order.withdraw(named)
      order.items() == before
    })
  }

  check(order == Order.new(before), "no demand is left")
}

// Groups of every size are the slowest case for asking where an item can go. Here they're chains of
// wide demands. The five links put four items on each side of the item 4.
fn uneven_groups(size: Int, scale: Int) {
  var others = List<List<Int>>(), start = 9, width = 31
  while start + width <= size {
    for offset in 0..width - 30 by 4 { others.push(span(start + offset, 30)) }
    others.push(span(start + width - 30, 30))
    start += width
    width += 1
  }

  links = [span(0, 5)] + List.filled_by(4, nth => span(4 + nth, 2))
  order = demanded(size, hiding(links, others.first_items(size / 5 - 5)))
  for position in [3, size - 4] {
    timed("a reason against moving to {position} among uneven groups", reason_limit * scale, () => {
      order.why_not_move_to(4, position) == links
    })
  }
}

// The last case of the ticket on late items, and case 7 of the ticket on copies.
fn add_among_fives(size: Int, scale: Int) {
  var order = Order.new(span(0, size))
  for start in 0..size by 5 { order.keep_together(span(start, 5)) }
  middle = size / 2
  timed("why not add an item inside a five", 1s * scale, () => {
    order.why_not_add_at(size, middle + 1) == [span(middle, 5)]
  })

  timed("add an item among fives", few_seconds * scale, () => {
    order.add_at(size, middle)
    order.items() == span(0, middle) + [size] + span(middle, size - middle)
  })

  check(order.earliest(size) == 0 and order.latest(size) == size, "the new item can go at the ends")

  // The reason against this move is every demand. slow/long_reasons.stet times asking for it.
  timed("learn just that it can't move one place on", 1s * scale, () => {
    var preview = copy order
    preview.move_to(size, middle + 1) catch :conflict { return true }
    false
  })
}

// The demands come in random order, and chain all the items together.
fn add_to_wide_demands(size: Int, scale: Int) {
  var sets = List.filled_by(size / 5 - 5, nth => span(5 * nth, 30)), rng = random.new(3)
  rng.shuffle(edit sets)
  var order = demanded(size, sets)
  before = order.items()
  timed("refuse an item among demands of 30", few_seconds * scale, () => {
    order.add_at(size, size / 2) catch :conflict { return order.items() == before }
    false
  })

  timed("add it ahead of them", few_seconds * scale, () => {
    order.add_at(size, 0)
    order.items() == [size] + before
  })

  check(order.demands() == sets, "the demands are as they were")
}

fn main() {
  scale = match Env.args() {
    [] => 1
    [number, ..] => number.to_int() else panic("the argument should be a whole number")
  }

  size = 100_000 * scale
  chains(size, scale)
  wide_demands(size, scale)
  uneven_groups(size, scale)
  add_among_fives(size, scale)
  add_to_wide_demands(size, scale)
}
