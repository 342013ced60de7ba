// How the orders that are left change as sets are added to a tree.

part of conflicts

proof fn open_after_adding(
  before: Shape,
  after: Shape,
  spot: Spot?,
  sets: [List<Id>],
  added: [Size],
  picked: [Size],
) {
  require has_added(before, after, sets, added)
  claim is_open(after, spot, sets, picked) == is_open(before, spot, sets, added + picked)

  prove every order: List<Id> {
    keeps(order, sets, added + picked) == (keeps(order, sets, added) and keeps(order, sets, picked))
  }
}

// Deciding on one more set leaves the earlier decisions as they were.
proof fn deciding_goes_on(refused: [Size], more_refused: [Size], age: Size) {
  require age < 1 << 56, are_rising(refused, age)
  require more_refused == refused or more_refused == refused + [age]
  claim every earlier in 0..=age { kept(more_refused, earlier) == kept(refused, earlier) } by {
    kept_is_unchanged(refused, more_refused, earlier)
  }

  claim kept(more_refused, age + 1)
    == if more_refused == refused { kept(refused, age) + [age] } else { kept(refused, age) }
}

proof fn kept_is_unchanged(refused: [Size], more_refused: [Size], count: Int) {
  require 0 <= count <= 1 << 56, every age in 0..count { more_refused.has(age) == refused.has(age) }
  claim kept(more_refused, count) == kept(refused, count)

  if count > 0 { kept_is_unchanged(refused, more_refused, count - 1) }
}
