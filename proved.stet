// Rules about several calls, as functions that make them. This file is only here for its proofs,
// and the package's users can't import it.

import ./pqtree { Order }

// If I withdraw what I'm told to give up, my demand is accepted, and none of those withdrawn could
// then be accepted again.
pub fn giving_up_makes_room(take order: Order<Int>, items: [Int], nth: Int) -> Bool {
  claim result

  given = order.to_give_up_for(items) else return true
  if given.is_empty() {
    // With nothing to give up, it's accepted without a withdrawal too.
    var untouched = copy order
    untouched.keep_together(items) catch _ { return false }
  }

  spec before = order
  proof pqtree.given_up_can_be_withdrawn(before, given)
  order.withdraw(given) catch _ { return false }
  spec between = order
  order.keep_together(items) catch _ { return false }

  again = given.get(nth) else return true
  proof pqtree.given_up_stays_out(before, between, order, items, given, nth)
  order.keep_together(again) catch _ { return true }
  false
}
