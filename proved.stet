// Rules about several calls, as functions that make them. This file is only here for its proofs,
// and the package's users can't import it.

import ./lists { has_set, others_are_unnamed }
import ./pqtree { Order }

// The count depends only on which items there are and which sets stand, and not on the order that
// either came in.
pub proof fn count_ignores_history(a: Order<Int>, b: Order<Int>) {
  require a.is_listed_by(b.arrangement())
  require (every set in a.accepted.all { has_set(b.accepted.all, set) }),
    every set in b.accepted.all { has_set(a.accepted.all, set) }
  claim a.count().value() == b.count().value()

  pqtree.count_ignores_history(a, b)
}

// If I withdraw what I'm told to give up, my demand is accepted, and none of those withdrawn could
// then be accepted again.
pub fn giving_up_makes_room(take order: Order<Int>, items: [Int], nth: Int) -> Bool {
  claim result

  given = order.to_give_up_for(items) else return true
  if given.is_empty() {
    // With nothing to give up, it's accepted without a withdrawal too.
    var untouched = copy order
    untouched.keep_together(items) catch _ { return false }
  }

  spec before = order
  proof pqtree.listed_can_be_withdrawn(before, given)
  order.withdraw(given) catch _ { return false }
  spec between = order
  order.keep_together(items) catch _ { return false }

  again = given.get(nth) else return true
  proof pqtree.given_up_stays_out(before, between, order, items, given, nth)
  order.keep_together(again) catch _ { return true }
  false
}

// If I withdraw the demands that I'm told an addition would split, it's accepted.
pub fn withdrawing_allows_addition(take order: Order<Int>, item: Int, position: Int) -> Bool {
  claim result

  split = order.why_not_add_at(item, position) else return true
  spec before = order
  proof pqtree.listed_can_be_withdrawn(before, split)
  order.withdraw(split) catch _ { return false }
  proof others_are_unnamed(before.accepted.all, split)
  prove order.size() == before.size() and order.has(item) == before.has(item)
  order.add_at(item, position) catch _ { return false }
  true
}

// If any one of them still stands, it's refused, whatever else I've withdrawn.
pub fn one_split_refuses_addition(
  take order: Order<Int>,
  item: Int,
  position: Int,
  withdrawn: [List<Int>],
) -> Bool {
  claim result

  split = order.why_not_add_at(item, position) else return true
  order.withdraw(withdrawn) catch _ { return true }
  demands = order.demands()
  if not split.any(set => demands.has(set)) { return true }
  order.add_at(item, position) catch refusal { return refusal == :conflict }
  false
}
