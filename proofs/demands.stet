// Turns what's proved about the standing sets of leaves into the same about the user's demands.

part of pqtree

// Each demand has the items that its set's leaves stand for.
spec fn are_named<T: Exact>(by_leaf: [T], sets: [List<Id>], demands: [List<T>]) -> Bool {
  demands.size == sets.size and every age, set in sets {
    are_leaves(by_leaf, set) and demands[age] == named(by_leaf, set)
  }
}

spec fn all_named<T: Exact>(by_leaf: [T], sets: [List<Id>]) -> [List<T>] {
  opaque

  claim result.size == sets.size
  claim every age, set in sets { result[age] == named(by_leaf, set) }

  sets.map(set => named(by_leaf, set))
}

proof fn fewer_sets_are_met<T: Exact>(order: [T], fewer: [List<T>], sets: [List<T>]) {
  require every set in fewer { has_set(sets, set) }
  claim if meets_all(order, sets) { meets_all(order, fewer) }
}

proof fn added_set_is_met<T: Exact>(order: [T], before: [List<T>], after: [List<T>], set: [T]) {
  require adds_set(before, after, set)
  claim meets_all(order, after) == (meets_all(order, before) and is_together(order, set))
}

proof fn naming_keeps_has<T: Exact>(by_leaf: [T], sets: [List<Id>], demands: [List<T>], set: [Id]) {
  require by_leaf.all_distinct(item => item),
    are_named(by_leaf, sets, demands),
    are_leaves(by_leaf, set)
  claim has_set(demands, named(by_leaf, set)) == has_set(sets, set)
}

proof fn naming_keeps_distinct<T: Exact>(by_leaf: [T], sets: [List<Id>], demands: [List<T>]) {
  require by_leaf.all_distinct(item => item),
    are_named(by_leaf, sets, demands),
    are_distinct_sets(sets)
  claim are_distinct_sets(demands)
}

proof fn demand_stands<T: Exact>(
  by_leaf: [T],
  sets: [List<Id>],
  more_sets: [List<Id>],
  demands: [List<T>],
  more_demands: [List<T>],
  set: [Id],
) {
  require by_leaf.all_distinct(item => item),
    are_named(by_leaf, sets, demands),
    are_leaves(by_leaf, set)
  require adds_set(sets, more_sets, set), more_demands == all_named(by_leaf, more_sets)
  claim are_named(by_leaf, more_sets, more_demands)
  claim adds_set(demands, more_demands, named(by_leaf, set))

  naming_keeps_has(by_leaf, sets, demands, set)
}

proof fn naming_keeps_standing<T: Exact>(
  by_leaf: [T],
  sets: [List<Id>],
  demands: [List<T>],
  some_sets: [List<Id>],
  some_demands: [List<T>],
) {
  require by_leaf.all_distinct(item => item)
  require are_named(by_leaf, sets, demands), are_named(by_leaf, some_sets, some_demands)
  claim every nth, set in some_sets { has_set(demands, some_demands[nth]) == has_set(sets, set) }
}

proof fn others_are_named<T: Exact>(
  by_leaf: [T],
  sets: [List<Id>],
  demands: [List<T>],
  gone_sets: [List<Id>],
  gone_demands: [List<T>],
) {
  require by_leaf.all_distinct(item => item)
  require are_named(by_leaf, sets, demands), are_named(by_leaf, gone_sets, gone_demands)
  claim are_named(by_leaf, other_sets(sets, gone_sets), other_sets(demands, gone_demands))

  if sets.size > 0 {
    last = sets.size - 1
    others_are_named(by_leaf, sets[..last], demands[..last], gone_sets, gone_demands)
    naming_keeps_has(by_leaf, gone_sets, gone_demands, sets[last])
  }
}

// A list of leaves is an order that meets a set just if its items are one that meets the demand.
proof fn naming_keeps_met<T: Exact>(
  by_leaf: [T],
  sets: [List<Id>],
  demands: [List<T>],
  order: [Id],
) {
  require by_leaf.all_distinct(item => item),
    are_named(by_leaf, sets, demands),
    are_leaves(by_leaf, order)
  claim every age, set in sets {
    is_together(named(by_leaf, order), demands[age]) == is_together(order, set)
  } by {
    naming_keeps_together(by_leaf, order, set)
  }
}

// The list has each leaf once, and some order of those leaves meets the sets.
spec fn can_rebuild(sets: [List<Id>], leaves: [Id]) -> Bool {
  size = Size.of(leaves.size) else return false
  is_order_of(leaves, size)
    and are_below(sets, size)
    and any order: List<Id> { is_order_of(order, size) and meets_all(order, sets) }
}

proof fn rebuilt_is_tree_of<T: Exact>(
  tree: Shape,
  by_leaf: [T],
  sets: [List<Id>],
  demands: [List<T>],
) {
  require by_leaf.all_distinct(item => item),
    are_named(by_leaf, sets, demands),
    tree.size == by_leaf.size
  require every order: List<Id> {
    tree.admits(order) == (is_order_of(order, tree.size) and meets_all(order, sets))
  }

  claim is_tree_of(tree, by_leaf, demands)

  prove every order: List<Id> {
    if is_order_of(order, tree.size) {
      meets_all(named(by_leaf, order), demands) == meets_all(order, sets)
    }
  } by {
    naming_keeps_met(by_leaf, sets, demands, order)
  }
}

spec fn is_picked<T: Exact>(demands: [List<T>], ages: [Size], picked: [List<T>]) -> Bool {
  picked.size == ages.size
    and every nth, age in ages { age < demands.size and picked[nth] == demands[age] }
}

proof fn ages_are_known<Item: Key + Copy + Owned>(order: Order<Item>) {
  claim every age, demand in order.accepted.all { order.age_of(demand) == age }

  naming_keeps_distinct(order.by_leaf, order.standing.all(), order.accepted.all)
}

proof fn arrangement_meets_sets<Item: Key + Copy + Owned>(order: Order<Item>) {
  spec leaves = order.tree.shape.arrangement()
  claim is_order_of(leaves, order.tree.size) and meets_all(leaves, order.standing.all())

  shape.arrangement_is_valid(order.tree.shape)
  naming_keeps_met(order.by_leaf, order.standing.all(), order.accepted.all, leaves)
}

// An order of the leaves below the count, with the set's ahead of the rest.
spec fn set_first(count: Size, set: [Id]) -> [Id] {
  claim is_order_of(result, count)
  claim every j in 0..result.size {
    every i in 0..j {
      if set.has(result[j]) { set.has(result[i]) }
    }
  }

  if count == 0 { return [] }
  last = Id(count - 1)
  if set.has(last) { [last] + set_first(last, set) } else { set_first(last, set) + [last] }
}

proof fn one_set_can_be_met(size: Size, set: [Id]) {
  require size <= Size.max_items()
  claim any order: List<Id> { is_order_of(order, size) and meets_all(order, [set]) }

  prove is_order_of(set_first(size, set), size) and meets_all(set_first(size, set), [set])
}
