// Turns what's proved about the tree's leaves into the same about the user's items.
//
// In all of pqtree's proofs, `demands` are the standing demands as lists of items, which an order
// has as `accepted`, and `sets` are the same as lists of leaves, which it has as `standing`.

part of pqtree

pub spec fn are_leaves<T: Exact>(by_leaf: [T], leaves: [Id]) -> Bool {
  every leaf in leaves { leaf < by_leaf.size }
}

// The items that these leaves stand for.
pub spec fn named<T: Exact>(by_leaf: [T], leaves: [Id]) -> [T] {
  opaque

  claim if are_leaves(by_leaf, leaves) {
    result.size == leaves.size
      and every index, item in result { identical(item, by_leaf[leaves[index]]) }
  }

  if are_leaves(by_leaf, leaves) { leaves.map(leaf => by_leaf[leaf]) } else { [] }
}

spec fn numbered<T: Exact>(by_leaf: [T], items: [T]) -> [Id] {
  opaque

  require by_leaf.size <= 1 << 56
  claim if every item in items { by_leaf.has(item) } {
    are_leaves(by_leaf, result) and named(by_leaf, result) == items
  }

  items.map(item => Id(by_leaf.find_where(other => other == item) else 0))
}

spec fn is_tree_of<T: Exact>(tree: Shape, by_leaf: [T], demands: [List<T>]) -> Bool {
  every order: List<Id> {
    tree.admits(order)
      == (is_order_of(order, tree.size)
        and every set in demands { is_together(named(by_leaf, order), set) })
  }
}

proof fn naming_keeps_together<T: Exact>(by_leaf: [T], order: [Id], set: [Id]) {
  require by_leaf.all_distinct(item => item), are_leaves(by_leaf, order), are_leaves(by_leaf, set)
  claim is_together(named(by_leaf, order), named(by_leaf, set)) == is_together(order, set)
}

proof fn valid_is_admitted<Item: Key + Copy + Owned>(order: Order<Item>, leaves: [Id]) {
  require are_leaves(order.by_leaf, leaves)

  spec items = named(order.by_leaf, leaves)
  claim order.is_listed_by(items) == is_order_of(leaves, order.tree.size)
  claim order.is_valid(items) == order.tree.shape.admits(leaves)
}

proof fn arrangement_is_valid<Item: Key + Copy + Owned>(order: Order<Item>) {
  spec (tree, items) = (order.tree.shape, order.arrangement())
  claim order.is_valid(items)
  claim every position, item in items {
    tree.arrangement()[position] < tree.size and item == order.by_leaf[tree.arrangement()[position]]
  }

  claim every leaf, item in order.by_leaf {
    0 <= tree.start(leaf) < items.size and items[tree.start(leaf)] == item
  }

  shape.arrangement_is_valid(tree)
  valid_is_admitted(order, tree.arrangement())
}

proof fn demand_is_possible<Item: Key + Copy + Owned>(order: Order<Item>, set: [Id]) {
  require are_leaves(order.by_leaf, set)

  spec (tree, items) = (order.tree.shape, named(order.by_leaf, set))
  claim order.could_keep(items) == not tree.rules_out(set)

  prove order.by_leaf.all_distinct(item => item)
  prove every leaves: List<Id> {
    if tree.admits(leaves) and is_together(leaves, set) { order.could_keep(items) }
  } by {
    shape.admitted_is_order(tree, leaves)
    valid_is_admitted(order, leaves)
    naming_keeps_together(order.by_leaf, leaves, set)
  }

  prove every other: List<Item> {
    if order.is_valid(other) and is_together(other, items) { not tree.rules_out(set) }
  } by {
    leaves = numbered(order.by_leaf, other)
    valid_is_admitted(order, leaves)
    naming_keeps_together(order.by_leaf, leaves, set)
  }
}

proof fn demand_is_accepted<T: Exact>(
  before: Shape,
  after: Shape,
  by_leaf: [T],
  demands: [List<T>],
  more_demands: [List<T>],
  set: [Id],
) {
  require is_tree_of(before, by_leaf, demands),
    by_leaf.all_distinct(item => item),
    are_leaves(by_leaf, set)
  require before.size == by_leaf.size, after.size == before.size
  require every order: List<Id> {
    after.admits(order) == (before.admits(order) and is_together(order, set))
  }

  require adds_set(demands, more_demands, named(by_leaf, set))
  claim is_tree_of(after, by_leaf, more_demands)

  prove every order: List<Id> {
    if is_order_of(order, before.size) {
      meets_all(named(by_leaf, order), more_demands)
        == (meets_all(named(by_leaf, order), demands) and is_together(order, set))
    }
  } by {
    naming_keeps_together(by_leaf, order, set)
    added_set_is_met(named(by_leaf, order), demands, more_demands, named(by_leaf, set))
  }
}

proof fn places_are_known<Item: Key + Copy + Owned>(order: Order<Item>, leaf: Id) {
  require leaf < order.by_leaf.size

  spec (tree, item) = (order.tree.shape, order.by_leaf[leaf])
  spec (first, last) = (tree.reach(leaf, []), tree.size - 1 - tree.reach(leaf, []))
  claim every position: Int {
    order.can_be_at(item, position) == tree.can_be_at(leaf, position)
  }

  claim order.can_be_at(item, first) and order.can_be_at(item, last)
  claim every position: Int {
    if order.can_be_at(item, position) { 0 <= first <= position <= last < tree.size }
  }

  prove every leaves: List<Id> {
    every position, other in leaves {
      if tree.admits(leaves) and other == leaf { order.can_be_at(item, position) }
    }
  } by {
    valid_is_admitted(order, leaves)
  }

  prove every items: List<Item> {
    every position, other in items {
      if order.is_valid(items) and other == item { tree.can_be_at(leaf, position) }
    }
  } by {
    leaves = numbered(order.by_leaf, items)
    valid_is_admitted(order, leaves)
  }

  shape.first_and_last_places(tree, leaf)
}

proof fn naming_keeps_stretch<T: Exact>(by_leaf: [T], a: [Id], b: [Id]) {
  require by_leaf.all_distinct(item => item), are_leaves(by_leaf, a), are_leaves(by_leaf, b)
  claim stretch(named(by_leaf, a), named(by_leaf, b)) == stretch(a, b)
}

proof fn nearest_is_named<Item: Key + Copy + Owned>(order: Order<Item>, after: Shape, leaf: Id) {
  require leaf < order.by_leaf.size, after.is_tree(), after.size == order.tree.size
  require after.is_nearest_to(order.tree.shape, leaf)

  spec (was, now) = (order.arrangement(), named(order.by_leaf, after.arrangement()))
  claim every other: List<Item> {
    if order.is_valid(other) and other.get(after.start(leaf)) == order.by_leaf[leaf] {
      stretch(was, now) <= stretch(was, other)
    }
  } by {
    if order.is_valid(other) and other.get(after.start(leaf)) == order.by_leaf[leaf] {
      leaves = numbered(order.by_leaf, other)
      valid_is_admitted(order, leaves)
      prove leaves[after.start(leaf)] == leaf
      naming_keeps_stretch(order.by_leaf, order.tree.shape.arrangement(), after.arrangement())
    }
  }

  shape.arrangement_is_valid(after)
}

proof fn count_is_known<Item: Key + Copy + Owned>(order: Order<Item>, count: Int) {
  require order.tree.shape.has_count(count)
  claim order.has_count(count)

  prove every orders: Lists<Id> {
    if order.tree.shape.has_orders(orders.all) { order.has_count(orders.all.size) }
  } by {
    orders_are_named(order, orders.all)
  }
}

proof fn orders_are_named<Item: Key + Copy + Owned>(order: Order<Item>, all: [List<Id>]) {
  require order.tree.shape.has_orders(all)
  claim order.has_count(all.size)

  orders = Lists<Item> { all: all.map(leaves => named(order.by_leaf, leaves)) }
  prove order.by_leaf.all_distinct(item => item)
  prove every leaves in all { is_order_of(leaves, order.tree.size) }

  prove every i, leaves in all { order.is_valid(orders.all[i]) } by {
    valid_is_admitted(order, leaves)
  }

  prove every j in 0..all.size {
    every i in 0..j { orders.all[i] != orders.all[j] }
  }

  prove every items: List<Item> {
    if order.is_valid(items) { orders.all.has(items) }
  } by {
    valid_is_admitted(order, numbered(order.by_leaf, items))
  }
}

proof fn counts_agree<Item: Key + Copy + Owned>(
  a: Order<Item>,
  b: Order<Item>,
  a_count: Int,
  b_count: Int,
) {
  require a.is_listed_by(b.arrangement()), a.has_count(a_count), b.has_count(b_count)
  require (every set in a.accepted.all { has_set(b.accepted.all, set) }),
    every set in b.accepted.all { has_set(a.accepted.all, set) }
  claim a_count == b_count

  arrangement_is_valid(b)
  pigeonhole(b.arrangement(), item => item, a.by_leaf)
  prove every item: Item { a.by_leaf.has(item) == b.by_leaf.has(item) }
  prove every order: List<Item> {
    meets_all(order, a.accepted.all) == meets_all(order, b.accepted.all)
  } by {
    fewer_sets_are_met(order, a.accepted.all, b.accepted.all)
    fewer_sets_are_met(order, b.accepted.all, a.accepted.all)
  }

  prove every first: Lists<Item> {
    every second: Lists<Item> {
      if a.has_orders(first.all) and b.has_orders(second.all) { first.all.size == second.all.size }
    }
  } by {
    pigeonhole(first.all, order => order, second.all)
    pigeonhole(second.all, order => order, first.all)
  }
}
