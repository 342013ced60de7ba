// The climb from the demanded leaves to the top, which makes a plan.

part of tree

type Touches = Map<Id, List<Touch>>

// Nodes come up in the order of their keys, which is that of (weight, id).
spec fn key(tree: Shape, node: Id) -> Int { tree.weight(node) * (1 << 57) + node }

proof fn keys_rise(tree: Shape) {
  require tree.is_tree()
  claim every node: Id {
    if tree.is_part(node) { key(tree, node) < key(tree, tree.at(node).owner) }
  } by {
    if node > tree.size { group_is_lighter(tree, node) }
  }
}

// Of two nodes with a leaf in common, the one with the lower key is inside the other.
proof fn owner_comes_first(tree: Shape, a: Id, b: Id, leaf: Id) {
  require tree.is_tree(),
    tree.at(a).is_live,
    tree.at(b).is_live,
    tree.holds(a, leaf),
    tree.holds(b, leaf),
    key(tree, a) < key(tree, b)
  decreases tree.height(a) + tree.height(b)
  claim tree.is_part(a) and key(tree, tree.at(a).owner) <= key(tree, b)

  keys_rise(tree)
  (above_a, above_b) = (tree.at(a).owner, tree.at(b).owner)
  if key(tree, b) < key(tree, above_a) {
    owner_comes_first(tree, b, above_a, leaf)
    owner_comes_first(tree, a, above_b, leaf)
  }
}

spec fn is_waiting(tree: Shape, waiting: [(Size, Id)], node: Id) -> Bool {
  waiting.has((tree.weight(node), node))
}

// The touched nodes whose keys are up to `floor` have come up, and each is in its owner's list.
spec fn is_climbing(
  tree: Shape,
  set: [Id],
  touches: Touches,
  waiting: [(Size, Id)],
  floor: Int,
) -> Bool {
  opaque
  are_waiting(tree, set, touches, waiting, floor)
    and are_noted(tree, set, touches, floor)
    and are_covered(tree, set, waiting)
    and (waiting.size != 1 or touches.get(waiting[0].1) is none or touches[waiting[0].1].size >= 2)
}

spec fn are_waiting(
  tree: Shape,
  set: [Id],
  touches: Touches,
  waiting: [(Size, Id)],
  floor: Int,
) -> Bool {
  waiting.all_distinct(entry => entry)
    and (every entry in waiting { entry.0 == tree.weight(entry.1) })
    and every node: Id {
      is_waiting(tree, waiting, node)
        == (key(tree, node) > floor and (set.has(node) or touches.has(node)))
    }
}

spec fn are_noted(tree: Shape, set: [Id], touches: Touches, floor: Int) -> Bool {
  (every group: Id {
    if touches.get(group) is some(own) { are_touches_so_far(tree, set, group, own, floor) }
  })
    and (every node: Id {
      if tree.at(node).is_live and tree.is_touched(node, set) and key(tree, node) <= floor {
        tree.is_part(node)
          and touches.get(tree.at(node).owner) is some(own)
          and has_touch(own, node)
          and (tree.is_full(node, set) or is_planned(tree, set, touches, node))
      }
    })
}

spec fn are_touches_so_far(tree: Shape, set: [Id], group: Id, own: [Touch], floor: Int) -> Bool {
  own.size > 0 and own.all_distinct(touch => touch.node) and every touch in own {
    is_touch_of(tree, set, group, touch) and key(tree, touch.node) <= floor
  }
}

proof fn climb_begins(tree: Shape, set: [Id], touches: Touches, waiting: [(Size, Id)]) {
  require tree.is_tree(), touches.size == 0, every leaf in set { leaf < tree.size }
  require waiting.all_distinct(entry => entry),
    every entry: (Size, Id) { waiting.has(entry) == (entry.0 == 1 and set.has(entry.1)) }
  claim is_climbing(tree, set, touches, waiting, -1) and (waiting.size > 0 or set.size == 0)

  prove every leaf in set { waiting.has((1, leaf)) and tree.holds(leaf, leaf) }
  prove are_waiting(tree, set, touches, waiting, -1)
}

// The node has the lowest key of those that are waiting, and these are the rest.
spec fn is_next(tree: Shape, waiting: [(Size, Id)], node: Id, rest: [(Size, Id)]) -> Bool {
  is_waiting(tree, waiting, node)
    and rest.all_distinct(entry => entry)
    and rest.size == waiting.size - 1
    and (every entry: (Size, Id) { rest.has(entry) == (waiting.has(entry) and entry.1 != node) })
    and every entry in rest { key(tree, node) < key(tree, entry.1) }
}

proof fn popped_is_next(
  tree: Shape,
  set: [Id],
  touches: Touches,
  waiting: [(Size, Id)],
  floor: Int,
  popped: (Size, Id),
  rest: [(Size, Id)],
) {
  require is_climbing(tree, set, touches, waiting, floor),
    is_permutation(rest + [popped], waiting),
    every entry in waiting { not entry < popped }
  claim is_next(tree, waiting, popped.1, rest)
}

// No touched node is passed over.
proof fn none_is_skipped(
  tree: Shape,
  set: [Id],
  touches: Touches,
  waiting: [(Size, Id)],
  floor: Int,
  next: Id,
  rest: [(Size, Id)],
  node: Id,
) {
  require tree.is_tree(),
    is_climbing(tree, set, touches, waiting, floor),
    is_next(tree, waiting, next, rest)
  require tree.at(node).is_live, tree.is_touched(node, set), key(tree, node) < key(tree, next)
  decreases key(tree, node)
  claim key(tree, node) <= floor

  keys_rise(tree)
  prove not is_waiting(tree, waiting, node)
  if node >= tree.size {
    shape.marks_follow_parts(tree, node, set)
    prove every part: Id {
      if tree.is_part_of(part, node) and tree.is_touched(part, set) { touches.has(node) }
    } by {
      none_is_skipped(tree, set, touches, waiting, floor, next, rest, part)
    }
  }
}

proof fn node_comes_up(
  tree: Shape,
  set: [Id],
  touches: Touches,
  waiting: [(Size, Id)],
  floor: Int,
  node: Id,
  rest: [(Size, Id)],
) {
  require tree.is_tree(), every leaf in set { leaf < tree.size }
  require is_climbing(tree, set, touches, waiting, floor), is_next(tree, waiting, node, rest)
  claim tree.at(node).is_live and tree.is_touched(node, set)
  claim tree.misses_some(node, set) == (rest.size > 0)
  claim if rest.size > 0 { tree.is_part(node) }
  claim if touches.get(node) is some(own) {
    are_all_touches(tree, set, node, own) and (rest.size > 0 or own.size >= 2)
  } else {
    tree.is_full(node, set)
  }

  claim every group: Id {
    if tree.is_group(group)
        and tree.is_partial(group, set)
        and tree.weight(group) < tree.weight(node) {
      is_planned(tree, set, touches, group)
    }
  }

  prove every other: Id {
    if tree.at(other).is_live
        and tree.is_touched(other, set)
        and key(tree, other) < key(tree, node) {
      key(tree, other) <= floor
    }
  } by {
    none_is_skipped(tree, set, touches, waiting, floor, node, rest, other)
  }

  prove set.has(node) or touches.has(node)

  if touches.get(node) is some(own) { prove is_touch_of(tree, set, node, own[0]) }

  prove tree.at(node).is_live and tree.is_touched(node, set)
  if rest.size > 0 {
    other_is_outside(tree, set, touches, waiting, floor, node, rest[0].1)
  } else {
    prove waiting[0].1 == node
  }
}

proof fn other_is_outside(
  tree: Shape,
  set: [Id],
  touches: Touches,
  waiting: [(Size, Id)],
  floor: Int,
  node: Id,
  other: Id,
) {
  require tree.is_tree(), every leaf in set { leaf < tree.size }
  require is_climbing(tree, set, touches, waiting, floor),
    tree.at(node).is_live,
    is_waiting(tree, waiting, other),
    floor < key(tree, node) < key(tree, other)
  claim tree.misses_some(node, set) and tree.is_part(node)

  if touches.get(other) is some(own) {
    part = own[0].node
    prove is_touch_of(tree, set, other, own[0]) and key(tree, part) <= floor
    prove every leaf: Id {
      if tree.holds(part, leaf) { leaf < tree.size and not tree.holds(node, leaf) }
    } by {
      shape.holds_only_leaves(tree, part, leaf)
      if tree.holds(node, leaf) { owner_comes_first(tree, part, node, leaf) }
    }
  }
}

// The list has the group's touched parts, in some order.
spec fn are_all_touches(tree: Shape, set: [Id], group: Id, own: [Touch]) -> Bool {
  own.size > 0
    and own.all_distinct(touch => touch.node)
    and (every touch in own { is_touch_of(tree, set, group, touch) })
    and every part: Id {
      if tree.is_part_of(part, group) and tree.is_touched(part, set) { has_touch(own, part) }
    }
}

proof fn sorted_touches(tree: Shape, set: [Id], group: Id, own: [Touch], sorted: [Touch]) {
  require tree.is_tree(), are_all_touches(tree, set, group, own), is_permutation(sorted, own)
  require every j in 0..sorted.size {
    every i in 0..j { sorted[i].index <= sorted[j].index }
  }

  claim lists(tree, set, group, sorted) and sorted.size == own.size

  prove is_touch_of(tree, set, group, own[0])
}

// The node's own list has been sorted and checked, and nothing else has changed.
spec fn is_checked(tree: Shape, set: [Id], before: Touches, touches: Touches, node: Id) -> Bool {
  (every other: Id { other == node or touches.get(other) == before.get(other) })
    and touches.has(node) == before.has(node)
    and (not touches.has(node) or touches[node].size > 0 and lists(tree, set, node, touches[node]))
    and (tree.is_full(node, set) or is_planned(tree, set, touches, node))
}

proof fn climb_goes_on(
  tree: Shape,
  set: [Id],
  before: Touches,
  checked: Touches,
  after: Touches,
  waiting: [(Size, Id)],
  rest: [(Size, Id)],
  next: [(Size, Id)],
  floor: Int,
  touch: Touch,
) {
  spec (node, owner) = (touch.node, tree.at(touch.node).owner)

  require tree.is_tree(), every leaf in set { leaf < tree.size }
  require is_climbing(tree, set, before, waiting, floor),
    is_next(tree, waiting, node, rest),
    rest.size > 0
  require is_checked(tree, set, before, checked, node), is_touch_of(tree, set, owner, touch)
  require every other: Id { other == owner or after.get(other) == checked.get(other) }
  require after.get(owner) is some(own) and own == (checked.get(owner) else []) + [touch]
  require if (checked.get(owner) else []).size > 0 {
    next == rest
  } else {
    is_permutation(next, rest + [(tree.weight(owner), owner)])
  }

  claim is_climbing(tree, set, after, next, key(tree, node)) and next.size > 0

  keys_rise(tree)
  entry = (tree.weight(owner), owner)
  prove floor < key(tree, node) < key(tree, owner) and not set.has(owner)
  prove ((checked.get(owner) else []).size > 0) == before.has(owner)
    and before.has(owner) == rest.has(entry)
  if not before.has(owner) { permutation_has_same_items(next, rest + [entry]) }

  prove next.all_distinct(other => other)
    and every other: (Size, Id) { next.has(other) == (rest.has(other) or other == entry) }
  prove are_waiting(tree, set, after, next, key(tree, node))
  noting_goes_on(tree, set, before, checked, after, waiting, rest, floor, touch)
  leaves_stay_covered(tree, set, waiting, rest, next, node)
}

spec fn are_covered(tree: Shape, set: [Id], waiting: [(Size, Id)]) -> Bool {
  opaque
  every leaf in set {
    any entry in waiting { tree.holds(entry.1, leaf) }
  }
}

proof fn leaves_stay_covered(
  tree: Shape,
  set: [Id],
  waiting: [(Size, Id)],
  rest: [(Size, Id)],
  next: [(Size, Id)],
  node: Id,
) {
  spec owner = tree.at(node).owner

  require tree.is_nested(),
    tree.is_part(node),
    are_covered(tree, set, waiting),
    is_next(tree, waiting, node, rest)
  require next.has((tree.weight(owner), owner)), every entry in rest { next.has(entry) }

  claim are_covered(tree, set, next)
}

proof fn noting_goes_on(
  tree: Shape,
  set: [Id],
  before: Touches,
  checked: Touches,
  after: Touches,
  waiting: [(Size, Id)],
  rest: [(Size, Id)],
  floor: Int,
  touch: Touch,
) {
  spec (node, owner) = (touch.node, tree.at(touch.node).owner)

  require tree.is_tree(),
    is_climbing(tree, set, before, waiting, floor),
    is_next(tree, waiting, node, rest)
  require is_checked(tree, set, before, checked, node), is_touch_of(tree, set, owner, touch)
  require every other: Id { other == owner or after.get(other) == checked.get(other) }
  require after.get(owner) is some(own) and own == (checked.get(owner) else []) + [touch]

  claim are_noted(tree, set, after, key(tree, node))

  keys_rise(tree)
  prove floor < key(tree, node) < key(tree, owner) and are_noted(tree, set, before, floor)
  prove every other: Id {
    if tree.at(other).is_live
        and tree.is_touched(other, set)
        and key(tree, other) < key(tree, node) {
      key(tree, other) <= floor
    }
  } by {
    none_is_skipped(tree, set, before, waiting, floor, node, rest, other)
  }

  prove are_touches_so_far(tree, set, owner, after[owner], key(tree, node))
  prove every group: Id {
    if after.get(group) is some(list) {
      are_touches_so_far(tree, set, group, list, key(tree, node))
    }
  }

  prove every group: Id {
    if group != owner and is_planned(tree, set, checked, group) {
      is_planned(tree, set, after, group)
    }
  }

  prove every group: Id {
    if group != node and is_planned(tree, set, before, group) {
      is_planned(tree, set, checked, group)
    }
  }
}
