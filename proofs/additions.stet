// What's left as it was when an order gains items, and its tree leaves.

part of pqtree

// The new leaves are numbered on from the old ones.
spec fn are_next(new: [Id], size: Int) -> Bool {
  every nth, leaf in new { leaf == size + nth }
}

proof fn new_leaves_make_order(order: [Id], new: [Id], position: Int) {
  require order.size + new.size <= 1 << 48, 0 <= position <= order.size
  require is_order_of(order, Size(order.size)), are_next(new, order.size)
  claim is_order_of(inserted(order, position, new), Size(order.size + new.size))
}

// Leaves that are in no set split none from either end, so the sets can still be met.
proof fn new_leaves_can_be_met(order: [Id], new: [Id], sets: [List<Id>]) {
  require order.size + new.size <= 1 << 48

  spec (size, total) = (Size(order.size), Size(order.size + new.size))

  require is_order_of(order, size),
    are_next(new, size),
    are_below(sets, size),
    meets_all(order, sets)

  claim meets_all(inserted(order, 0, new), sets) and meets_all(inserted(order, size, new), sets)
  claim any longer: List<Id> { is_order_of(longer, total) and meets_all(longer, sets) }
}

// The old leaves stand for the items that they did, and the new ones for the new items.
proof fn new_leaves_are_named<T: Exact>(
  by_leaf: [T],
  items: [T],
  sets: [List<Id>],
  demands: [List<T>],
  order: [Id],
  new: [Id],
  position: Int,
) {
  require by_leaf.size <= 1 << 48, 0 <= position <= by_leaf.size
  require are_named(by_leaf, sets, demands), is_order_of(order, Size(by_leaf.size))
  require new.size == items.size, are_next(new, by_leaf.size)

  spec more = by_leaf + items
  claim are_named(more, sets, demands)
  claim named(more, inserted(order, position, new))
    == inserted(named(by_leaf, order), position, items)
}

// A new item splits a set that was side by side just if it comes between two of the set's own.
proof fn split_is_between<T: Exact>(order: [T], position: Int, item: T, set: [T]) {
  require is_together(order, set), not set.has(item), 0 <= position <= order.size
  claim is_together(inserted(order, position, [item]), set)
    != (0 < position < order.size and set.has(order[position - 1]) and set.has(order[position]))
}

proof fn split_has_neighbors<Item: Key + Copy + Owned>(
  order: Order<Item>,
  item: Item,
  position: Int,
) {
  require not order.has(item), 0 <= position <= order.size()

  spec leaves = order.tree.shape.arrangement()
  spec wanted = inserted(order.arrangement(), position, [item])
  claim leaves.size == order.size()
  claim every age, set in order.standing.all() {
    is_together(wanted, order.accepted.all[age])
      != (0 < position < leaves.size
        and set.has(leaves[position - 1])
        and set.has(leaves[position]))
  } by {
    prove not order.by_leaf.has(item)
    prove order.arrangement().size == order.size()
    prove every at, leaf in leaves {
      order.accepted.all[age].has(order.arrangement()[at]) == set.has(leaf)
    }

    split_is_between(order.arrangement(), position, item, order.accepted.all[age])
  }

  arrangement_is_valid(order)
}
