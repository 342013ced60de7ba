// Compares trees that are too large for a list of all orders with a second model, which counts the
// ways to lay items down from the left. An item may go next if it's in every set that has been
// begun and not finished. Sets of items are bit masks.

import pqtree { Order }
import random
import /support/items { numbers }
import ./helpers { rearrange }
import ./model { is_together, subset }

const size = 14
const everything = (1 << size) - 1

fn allowed_next(sets: [Int], laid: Int) -> List<Int> {
  var allowed = everything & ~laid
  for set in sets {
    if set & laid != 0 and set & laid != set { allowed &= set }
  }

  subset(size, allowed)
}

// Counts the valid orders that begin with the items that are laid.
fn count_from(sets: [Int], laid: Int, edit known: Map<Int, Int>) -> Int {
  if laid == everything { return 1 }
  if known.get(laid) is some(count) { return count }
  var count = 0
  for item in allowed_next(sets, laid) { count += count_from(sets, laid | (1 << item), edit known) }
  known[laid] = count
  count
}

fn count(sets: [Int]) -> Int {
  var known = Map<Int, Int>()
  count_from(sets, 0, edit known)
}

// Returns each item's positions, in rising order.
fn positions(sets: [Int]) -> List<List<Int>> {
  var known = Map<Int, Int>(), found = List.filled(size, Set<Int>())
  _ = count_from(sets, 0, edit known)
  for laid in known.keys() {
    for item in allowed_next(sets, laid) {
      if count_from(sets, laid | (1 << item), edit known) > 0 {
        found[item].add(subset(size, laid).size)
      }
    }
  }

  found.map(set => set.keys().sorted())
}

// Picks a stretch of a valid order, which is sure to be accepted, and often spoils it a little.
fn near_miss(order: Order<Int>, edit rng: random.Rng) -> Int {
  var other = copy order
  other.shuffle(edit rng)
  stretch = copy other.items()[rng.below(size - 1)..].first_items(rng.between(2, 7))
  set = stretch.sum(item => 1 << item)
  if rng.chance(0.5) { set } else { set ^ (1 << rng.below(size)) }
}

test "fourteen items agree with a count by prefixes" (seed: u64) {
  set_time_limit(120s)
  var rng = random.new(seed), order = Order.new(numbers(size)), sets = List<Int>()
  for _ in 0..14 {
    set = near_miss(order, edit rng)
    expected = count(sets + [set])
    if expected == 0 {
      expect order.keep_together(subset(size, set)) fails :conflict
      continue
    }

    order.keep_together(subset(size, set))
    sets.push(set)
    expect order.count().to_u64() == u64(expected)

    rearrange(edit order, edit rng)
    expect sets.all(accepted => is_together(order.items(), subset(size, accepted)))
    if sets.size % 4 != 0 { continue }
    for item, places in positions(sets) {
      expect order.positions(item) == places
      expect order.earliest(item) == places.first() and order.latest(item) == places.last()

      position = rng.choice(places) else panic("every item has a position")
      order.move_to(item, position)
      expect order.get(position) == item
    }
  }
}
