// What's left as it was when an order gains an item, and its tree a leaf.

part of pqtree

// A leaf that's in no set splits none from either end, so the sets can still be met.
proof fn new_leaf_can_be_met(order: [Id], sets: [List<Id>]) {
  require order.size < 1 << 48

  spec leaf = Id(order.size)

  require is_order_of(order, leaf), are_below(sets, leaf), meets_all(order, sets)

  claim meets_all(inserted(order, 0, leaf), sets) and meets_all(inserted(order, leaf, leaf), sets)
  claim any longer: List<Id> { is_order_of(longer, leaf + 1) and meets_all(longer, sets) }
}

// The old leaves stand for the items that they did, and the new one for the new item.
proof fn new_leaf_is_named<T: Exact>(
  by_leaf: [T],
  item: T,
  sets: [List<Id>],
  demands: [List<T>],
  order: [Id],
  position: Int,
) {
  require by_leaf.size < 1 << 48, 0 <= position <= by_leaf.size

  spec (leaf, more) = (Id(by_leaf.size), by_leaf + [item])

  require are_named(by_leaf, sets, demands), is_order_of(order, leaf)

  claim are_named(more, sets, demands)
  claim is_order_of(inserted(order, position, leaf), leaf + 1)
  claim named(more, inserted(order, position, leaf))
    == inserted(named(by_leaf, order), position, item)
}
