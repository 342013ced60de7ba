// Turns what's proved about sets that are in the way into the same about the user's demands.

part of pqtree

// The orders of this tree that have the spot filled are those that grant the wish.
spec fn Order.is_wish_of(self, wish: Wish<Item>, tree: Shape, spot: Spot?) -> Bool {
  every leaves: List<Id> {
    (tree.admits(leaves) and is_filled(spot, leaves))
      == (is_order_of(leaves, @tree.size) and wish.is_granted_by(named(@by_leaf, leaves)))
  }
}

proof fn demand_is_wish<Item: Key + Copy + Owned>(
  order: Order<Item>,
  items: [Item],
  set: [Id],
  tree: Shape,
) {
  require are_leaves(order.by_leaf, set), named(order.by_leaf, set) == items
  require every leaves: List<Id> {
    tree.admits(leaves) == (is_order_of(leaves, order.tree.size) and meets_all(leaves, [set]))
  }

  claim order.is_wish_of(:together(items), tree, none)

  prove every leaves: List<Id> {
    if is_order_of(leaves, order.tree.size) {
      is_together(named(order.by_leaf, leaves), items) == meets_all(leaves, [set])
    }
  } by {
    naming_keeps_together(order.by_leaf, leaves, set)
  }
}

// Whether the wish could be granted if only the demands of these ages stood.
spec fn Order.could_grant(self, wish: Wish<Item>, ages: [Size]) -> Bool {
  any order: List<Item> { @grants(order, wish) and keeps(order, @accepted.all, ages) }
}

proof fn open_is_granted<Item: Key + Copy + Owned>(
  order: Order<Item>,
  wish: Wish<Item>,
  tree: Shape,
  spot: Spot?,
  ages: [Size],
) {
  require order.is_wish_of(wish, tree, spot)

  spec (sets, all) = (order.standing.known.all, order.accepted.all)
  claim order.could_grant(wish, ages) == is_open(tree, spot, sets, ages)

  prove every leaves: List<Id> {
    if are_leaves(order.by_leaf, leaves) {
      keeps(named(order.by_leaf, leaves), all, ages) == keeps(leaves, sets, ages)
    }
  } by {
    naming_keeps_met(order.by_leaf, sets, all, leaves)
  }

  prove every leaves: List<Id> {
    if tree.admits(leaves) and is_filled(spot, leaves) and keeps(leaves, sets, ages) {
      order.could_grant(wish, ages)
    }
  } by {
    valid_is_admitted(order, leaves)
  }

  prove every items: List<Item> {
    if order.grants(items, wish) and keeps(items, all, ages) { is_open(tree, spot, sets, ages) }
  } by {
    leaves = numbered(order.by_leaf, items)
    valid_is_admitted(order, leaves)
    prove tree.admits(leaves) and is_filled(spot, leaves) and keeps(leaves, sets, ages)
  }
}

proof fn kept_are_others<T: Exact>(
  order: [T],
  all: [List<T>],
  given: [List<T>],
  ages: [Size],
  count: Int,
) {
  require are_distinct_sets(all),
    is_picked(all, ages, given),
    0 <= count <= all.size,
    count <= 1 << 56
  claim meets_all(order, other_sets(all[..count], given)) == keeps(order, all, kept(ages, count))

  prove every age, demand in all { has_set(given, demand) == ages.has(age) }
  prove every age in 0..count {
    other_sets(all[..count], given).has(all[age]) == not ages.has(age)
  }
}

proof fn left_out_is_given_up<Item: Key + Copy + Owned>(
  order: Order<Item>,
  items: [Item],
  tree: Shape,
  ages: [Size],
  given: [List<Item>],
) {
  spec (sets, all) = (order.standing.known.all, order.accepted.all)
  spec wish = Wish<Item>.together(items)

  require order.is_wish_of(wish, tree, none), is_picked(all, ages, given)
  require conflicts.are_left_out(tree, sets, ages, all.size),
    is_open(tree, none, sets, kept(ages, all.size))
  require every age, demand in all { given.has(demand) == ages.has(age) }

  claim order.is_given_up(given, wish)
  claim if given.size == 0 { order.could_keep(items) }

  naming_keeps_distinct(order.by_leaf, sets, all)
  open_is_granted(order, wish, tree, none, kept(ages, all.size))
  prove every other: List<Item> {
    meets_all(other, other_sets(all, given)) == keeps(other, all, kept(ages, all.size))
  } by {
    kept_are_others(other, all, given, ages, all.size)
  }

  prove every age in 0..all.size { ages.has(age) == not order.can_join(age, given, wish) } by {
    open_is_granted(order, wish, tree, none, kept(ages, age) + [age])
    prove every other: List<Item> {
      (meets_all(other, other_sets(all[..age], given)) and is_together(other, all[age]))
        == keeps(other, all, kept(ages, age) + [age])
    } by {
      kept_are_others(other, all, given, ages, age)
    }
  }
}
