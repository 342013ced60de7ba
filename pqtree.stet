// A sequence whose order is only partly settled. It accepts demands that certain items stay side by
// side, and keeps track of the orders that are left.
//
// Positions count from 0.

pub module

import big { Nat }
import random { Rng }
import ./core/layout
import ./core/refusal
import ./core/tree { Tree }

pub type Group = layout.Group
pub type Kind = layout.Kind
pub type Refusal = refusal.Refusal
pub type Span = layout.Span

// A fixed set of different items, the demands that it has accepted, and one arrangement that meets
// them all. An item's leaf in the tree is its index in the list that the order was made from.
pub type Order<Item: Key + Copy + Owned> {
  by_leaf: List<Item>,
  leaves: Map<Item, Size>,
  tree: Tree,
}
  claim @tree.is_valid() and @by_leaf.size == @tree.size
  claim every item, leaf in @leaves { leaf < @by_leaf.size and @by_leaf[leaf] == item }
  claim every leaf, item in @by_leaf { @leaves.get(item) == leaf }

// Makes an order with no demands, arranged as the items are listed.
pub fn Order.new(items: [Item]) -> Order<Item> fails Refusal {
  claim fails == not items.all_distinct(item => item)
  claim if succeeds { result.size() == items.size }
  claim if succeeds {
    every item: Item { result.has(item) == items.has(item) }
  }

  var leaves = Map<Item, Size>()
  for leaf, item in items {
    invariant every known, at in leaves { at < leaf and items[at] == known }
    invariant every at in 0..leaf { leaves.get(items[at]) == at }

    if leaves.has(item) { fail :repeated_item }
    leaves[item] = leaf
  }

  Order { by_leaf: copy items, leaves, tree: Tree.new(items.size) }
}

pub fn Order.size(self) -> Size { @tree.size }

pub fn Order.has(self, item: Item) -> Bool { @leaves.has(item) }

// Returns the item at this position of the current arrangement, or none if it's out of range.
pub fn Order.get(self, position: Int) -> read Item? {
  if not 0 <= position < @size() { return none }
  @by_leaf[@tree.leaf_at(position)]
}

// Returns an item's position in the current arrangement, or none if it isn't one of the items.
pub fn Order.position_of(self, item: Item) -> Size? { @tree.position_of(try @leaves.get(item)) }

// Returns the current arrangement.
pub fn Order.items(self) -> List<Item> { @tree.leaves().map(leaf => @by_leaf[leaf]) }

// Demands that these items stay side by side, in any order among themselves. An item that's listed
// twice counts once. If they're side by side already, nothing moves.
//
// Fails with `conflict` if no order could meet this demand along with the earlier ones.
pub fn Order.keep_together(edit self, items: [Item]) fails Refusal {
  claim if fails { identical(self, old self) }
  claim succeeds == (old self).can_keep_together(items)
  claim (fails :unknown_item) == items.any(item => not (old self).has(item))

  plan = @tree.plan(@leaves_of(items)) else fail :conflict
  @tree.tighten(plan)
}

// Says whether `keep_together` would accept these items.
pub fn Order.can_keep_together(self, items: [Item]) -> Bool {
  leaves = @leaves_of(items) catch _ { return false }
  @tree.plan(leaves) is not none
}

// Counts the valid orders. An order and its mirror image count as two.
pub fn Order.count(self) -> Nat { @tree.order_count() }

// Lists the groups of the current arrangement from left to right, with each ahead of those inside
// it. The first covers all the items, unless there are fewer than two, which make no group.
pub fn Order.groups(self) -> List<Group> { @tree.layout() }

// Shows the arrangement to a person, with ( ) around each free group and [ ] around each reversible
// one, as in "([a (b c) d] e)".
pub fn Order.outline<Item: Key + Copy + Owned + Shown>(self) -> Text {
  layout.outline(@items().map(item => "{item}"), @groups())
}

// Returns the first position that any valid order gives an item, or none if it isn't one of the
// items.
pub fn Order.earliest(self, item: Item) -> Size? { @tree.earliest(try @leaves.get(item)) }

// Returns the last such position.
pub fn Order.latest(self, item: Item) -> Size? { @tree.latest(try @leaves.get(item)) }

// Lists every position that some valid order gives an item, in rising order. There may be gaps
// between its earliest and its latest.
pub fn Order.positions(self, item: Item) -> List<Size>? { @tree.positions(try @leaves.get(item)) }

// Adopts a valid order that has the item at this position, and fails with `conflict` if there's
// none. Other items may have to move too, but if it's there already, nothing does.
pub fn Order.move_to(edit self, item: Item, position: Int) fails Refusal {
  claim if fails { identical(self, old self) }

  leaf = @leaves.get(item) else fail :unknown_item
  @tree.move_to(leaf, position)
}

// Reverses the parts of the group that covers this span. Each part keeps its own order.
pub fn Order.reverse(edit self, group: Span) fails Refusal {
  claim if fails { identical(self, old self) }

  @tree.reverse(group)
}

// Moves a part of the group that covers this span from one index among its parts to another. The
// other parts keep their order. Fails with `conflict` if the group can only be reversed.
pub fn Order.move_part(edit self, group: Span, from: Int, to: Int) fails Refusal {
  claim if fails { identical(self, old self) }

  @tree.move_part(group, from, to)
}

// Adopts this arrangement, which has to list each item once. Fails with `conflict` if it would
// split an accepted set.
pub fn Order.arrange(edit self, items: [Item]) fails Refusal {
  claim if fails { identical(self, old self) }
  claim succeeds == (old self).allows(items)

  @tree.arrange(@leaves_of(items))
}

// Says whether this is a valid order, which `arrange` would accept.
pub fn Order.allows(self, items: [Item]) -> Bool {
  _ = @tree.starts_in(@leaves_of(items)) catch _ { return false }
  true
}

// Adopts a valid order at random. Each is equally likely.
pub fn Order.shuffle(edit self, edit rng: Rng) { @tree.shuffle(edit rng) }

fn Order.leaves_of(self, items: [Item]) -> List<Size> fails Refusal {
  claim if succeeds {
    every leaf in result { leaf < @tree.size }
  }

  items.map(item => @leaves.get(item) else fail Refusal.unknown_item)
}
