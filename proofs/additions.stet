// What's left as it was when an order gains an item, and its tree a leaf.

part of pqtree

// A leaf that's in no set splits none from either end, so the sets can still be met.
proof fn new_leaf_can_be_met(order: [Id], sets: [List<Id>]) {
  require order.size < 1 << 48

  spec leaf = Id(order.size)

  require is_order_of(order, leaf), are_below(sets, leaf), meets_all(order, sets)

  claim meets_all(inserted(order, 0, leaf), sets) and meets_all(inserted(order, leaf, leaf), sets)
  claim any longer: List<Id> { is_order_of(longer, leaf + 1) and meets_all(longer, sets) }
}

// The old leaves stand for the items that they did, and the new one for the new item.
proof fn new_leaf_is_named<T: Exact>(
  by_leaf: [T],
  item: T,
  sets: [List<Id>],
  demands: [List<T>],
  order: [Id],
  position: Int,
) {
  require by_leaf.size < 1 << 48, 0 <= position <= by_leaf.size

  spec (leaf, more) = (Id(by_leaf.size), by_leaf + [item])

  require are_named(by_leaf, sets, demands), is_order_of(order, leaf)

  claim are_named(more, sets, demands)
  claim is_order_of(inserted(order, position, leaf), leaf + 1)
  claim named(more, inserted(order, position, leaf))
    == inserted(named(by_leaf, order), position, item)
}

// A new item splits a set that was side by side just if it comes between two of the set's own.
proof fn split_is_between<T: Exact>(order: [T], position: Int, item: T, set: [T]) {
  require is_together(order, set), not set.has(item), 0 <= position <= order.size
  claim is_together(inserted(order, position, item), set)
    != (0 < position < order.size and set.has(order[position - 1]) and set.has(order[position]))
}

proof fn split_has_neighbors<Item: Key + Copy + Owned>(
  order: Order<Item>,
  item: Item,
  position: Int,
) {
  require not order.has(item), 0 <= position <= order.size()

  spec leaves = order.tree.shape.arrangement()
  spec wanted = inserted(order.arrangement(), position, item)
  claim leaves.size == order.size()
  claim every age, set in order.standing.known.all {
    is_together(wanted, order.accepted.all[age])
      != (0 < position < leaves.size
        and set.has(leaves[position - 1])
        and set.has(leaves[position]))
  } by {
    prove not order.by_leaf.has(item)
    prove not order.accepted.all[age].has(item)
    prove order.accepted.all.has(order.accepted.all[age])
    prove is_together(order.arrangement(), order.accepted.all[age])
    prove order.arrangement().size == order.size()
    prove every at, leaf in leaves {
      order.accepted.all[age].has(order.arrangement()[at]) == set.has(leaf)
    }

    split_is_between(order.arrangement(), position, item, order.accepted.all[age])
  }

  arrangement_is_valid(order)
}
