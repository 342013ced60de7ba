// Turns what's proved about sets that are in the way into the same about the user's demands.

part of pqtree

// The orders of this tree that have the spot filled are those that grant the wish.
spec fn Order.is_wish_of(self, wish: Wish<Item>, tree: Shape, spot: Spot?) -> Bool {
  every leaves: List<Id> {
    (tree.admits(leaves) and is_filled(spot, leaves))
      == (is_order_of(leaves, @tree.size) and wish.is_granted_by(named(@by_leaf, leaves)))
  }
}

proof fn demand_is_wish<Item: Key + Copy + Owned>(
  order: Order<Item>,
  items: [Item],
  set: [Id],
  tree: Shape,
) {
  require are_leaves(order.by_leaf, set), named(order.by_leaf, set) == items
  require every leaves: List<Id> {
    tree.admits(leaves) == (is_order_of(leaves, order.tree.size) and meets_all(leaves, [set]))
  }

  claim order.is_wish_of(:together(items), tree, none)

  prove every leaves: List<Id> {
    if is_order_of(leaves, order.tree.size) {
      is_together(named(order.by_leaf, leaves), items) == meets_all(leaves, [set])
    }
  } by {
    naming_keeps_together(order.by_leaf, leaves, set)
  }
}

// Whether the wish could be granted if only the demands of these ages stood.
spec fn Order.could_grant(self, wish: Wish<Item>, ages: [Size]) -> Bool {
  any order: List<Item> { @grants(order, wish) and keeps(order, @accepted.all, ages) }
}

proof fn open_is_granted<Item: Key + Copy + Owned>(
  order: Order<Item>,
  wish: Wish<Item>,
  tree: Shape,
  spot: Spot?,
  ages: [Size],
) {
  require order.is_wish_of(wish, tree, spot)

  spec (sets, demands) = (order.standing.all(), order.accepted.all)
  claim order.could_grant(wish, ages) == is_open(tree, spot, sets, ages)

  prove every leaves: List<Id> {
    if are_leaves(order.by_leaf, leaves) {
      keeps(named(order.by_leaf, leaves), demands, ages) == keeps(leaves, sets, ages)
    }
  } by {
    naming_keeps_met(order.by_leaf, sets, demands, leaves)
  }

  prove every leaves: List<Id> {
    if tree.admits(leaves) and is_filled(spot, leaves) and keeps(leaves, sets, ages) {
      order.could_grant(wish, ages)
    }
  } by {
    valid_is_admitted(order, leaves)
  }

  prove every items: List<Item> {
    if order.grants(items, wish) and keeps(items, demands, ages) { is_open(tree, spot, sets, ages) }
  } by {
    leaves = numbered(order.by_leaf, items)
    valid_is_admitted(order, leaves)
  }
}

proof fn kept_are_others<T: Exact>(
  order: [T],
  demands: [List<T>],
  given: [List<T>],
  ages: [Size],
  count: Int,
) {
  require are_distinct_sets(demands),
    is_picked(demands, ages, given),
    0 <= count <= demands.size,
    count <= 1 << 56
  claim meets_all(order, other_sets(demands[..count], given))
    == keeps(order, demands, kept(ages, count))

  prove every age, demand in demands { has_set(given, demand) == ages.has(age) }
  prove every age in 0..count {
    other_sets(demands[..count], given).has(demands[age]) == not ages.has(age)
  }
}

proof fn left_out_is_given_up<Item: Key + Copy + Owned>(
  order: Order<Item>,
  items: [Item],
  tree: Shape,
  ages: [Size],
  given: [List<Item>],
) {
  spec (sets, demands) = (order.standing.all(), order.accepted.all)
  spec wish = Wish<Item>.together(items)

  require order.is_wish_of(wish, tree, none), is_picked(demands, ages, given)
  require conflicts.are_left_out(tree, sets, ages, demands.size),
    is_open(tree, none, sets, kept(ages, demands.size))
  require every age, demand in demands { given.has(demand) == ages.has(age) }

  claim order.is_given_up(given, wish)
  claim if given.size == 0 { order.could_keep(items) }

  naming_keeps_distinct(order.by_leaf, sets, demands)
  open_is_granted(order, wish, tree, none, kept(ages, demands.size))
  prove every other: List<Item> {
    meets_all(other, other_sets(demands, given)) == keeps(other, demands, kept(ages, demands.size))
  } by {
    kept_are_others(other, demands, given, ages, demands.size)
  }

  prove every age in 0..demands.size { ages.has(age) == not order.can_join(age, given, wish) } by {
    open_is_granted(order, wish, tree, none, kept(ages, age) + [age])
    prove every other: List<Item> {
      (meets_all(other, other_sets(demands[..age], given)) and is_together(other, demands[age]))
        == keeps(other, demands, kept(ages, age) + [age])
    }
  }
}

// The wish could be granted with no demands, and can't be with all that stand.
spec fn Order.is_refused(self, wish: Wish<Item>, tree: Shape, spot: Spot?) -> Bool {
  sets = @standing.all()
  sets.size <= 1 << 56
    and @is_wish_of(wish, tree, spot)
    and is_open(tree, spot, sets, [])
    and not is_open(tree, spot, sets, ids_below(sets.size))
}

proof fn all_are_kept<Item: Key + Copy + Owned>(order: Order<Item>) {
  spec demands = order.accepted.all
  claim demands.size <= 1 << 56 and every items: List<Item> {
    keeps(items, demands, ids_below(demands.size)) == meets_all(items, demands)
  }
}

proof fn demand_is_refused<Item: Key + Copy + Owned>(
  order: Order<Item>,
  items: [Item],
  tree: Shape,
) {
  require order.is_wish_of(:together(items), tree, none),
    tree.is_tree(),
    not order.could_keep(items)
  claim order.is_refused(:together(items), tree, none)

  shape.arrangement_is_valid(tree)
  all_are_kept(order)
  open_is_granted(order, :together(items), tree, none, ids_below(order.accepted.all.size))
}

proof fn move_is_refused<Item: Key + Copy + Owned>(
  order: Order<Item>,
  item: Item,
  spot: Spot,
  tree: Shape,
) {
  spec (size, wish) = (order.tree.size, Wish<Item>.at(item, spot.position))

  require spot.leaf < size, spot.position < size, order.by_leaf[spot.leaf] == item
  require every leaves: List<Id> { tree.admits(leaves) == is_order_of(leaves, size) }
  require not order.can_be_at(item, spot.position)

  claim order.is_refused(wish, tree, spot)

  swapped =
    ids_below(size).with_item_at(spot.position, spot.leaf).with_item_at(spot.leaf, spot.position)
  filling = if spot.leaf == spot.position { ids_below(size) } else { swapped }
  prove tree.admits(filling)
  all_are_kept(order)
  open_is_granted(order, wish, tree, spot, ids_below(order.accepted.all.size))
}

proof fn rivals_are_met<T: Exact>(
  order: [T],
  demands: [List<T>],
  ages: [Size],
  reason: [List<T>],
  nth: Int,
) {
  require demands.size <= 1 << 56,
    are_rising(ages, demands.size),
    is_picked(demands, ages, reason),
    0 <= nth < ages.size
  require keeps(order, demands, conflicts.rivals(ids_below(demands.size), ages, ages[nth]))
  claim meets_all(order, reason.without(nth)) and meets_all(order, demands[..ages[nth]])

  rivals = conflicts.rivals(ids_below(demands.size), ages, ages[nth])
  prove every age in 0..ages[nth] { ids_below(demands.size)[age] == age and rivals.has(age) }
}

proof fn blamed_are_reason<Item: Key + Copy + Owned>(
  order: Order<Item>,
  wish: Wish<Item>,
  tree: Shape,
  spot: Spot?,
  ages: [Size],
  reason: [List<Item>],
) {
  spec (sets, demands) = (order.standing.all(), order.accepted.all)

  require order.is_refused(wish, tree, spot),
    is_picked(demands, ages, reason),
    order.has_in_order(reason)
  require conflicts.are_to_blame(tree, spot, sets, ids_below(sets.size), ages)

  claim order.is_reason(reason, wish) and reason.size > 0

  open_is_granted(order, wish, tree, spot, ages)
  prove every nth in 0..reason.size { order.needs(reason, nth, wish) } by {
    rivals = conflicts.rivals(ids_below(demands.size), ages, ages[nth])
    open_is_granted(order, wish, tree, spot, rivals)
    prove every items: List<Item> {
      if order.grants(items, wish) and keeps(items, demands, rivals) {
        order.needs(reason, nth, wish)
      }
    } by {
      rivals_are_met(items, demands, ages, reason, nth)
    }
  }
}

internal proof fn listed_can_be_withdrawn<Item: Key + Copy + Owned>(
  order: Order<Item>,
  given: [List<Item>],
) {
  require order.has_in_order(given)
  claim every demand in given {
    has_set(order.accepted.all, demand) and demand.all(item => order.has(item))
  } by {
    age = order.age_of(demand)
    prove 0 <= age < order.accepted.all.size and order.accepted.all[age] == demand
    prove every item in demand { order.by_leaf.has(item) }
  }
}

internal proof fn given_up_stays_out<Item: Key + Copy + Owned>(
  before: Order<Item>,
  between: Order<Item>,
  after: Order<Item>,
  items: [Item],
  given: [List<Item>],
  nth: Int,
) {
  require between.by_leaf == before.by_leaf, after.by_leaf == before.by_leaf
  require between.accepted.all == other_sets(before.accepted.all, given)
  require every order: List<Item> {
    if after.is_valid(order) { between.is_valid(order) and is_together(order, items) }
  }

  require before.has_in_order(given),
    before.is_given_up(given, :together(items)),
    0 <= nth < given.size
  claim not after.could_keep(given[nth])

  (demands, age) = (before.accepted.all, before.age_of(given[nth]))
  prove 0 <= age < demands.size
    and demands[age] == given[nth]
    and not before.can_join(age, given, :together(items))
}
