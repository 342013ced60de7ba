// What a group's list of touches says about its parts.

part of tree

spec fn is_touch_of(tree: Shape, set: [Id], group: Id, touch: Touch) -> Bool {
  tree.is_part_of(touch.node, group)
    and touch.index == tree.at(touch.node).index
    and tree.is_touched(touch.node, set)
    and touch.is_full == tree.is_full(touch.node, set)
}

spec fn has_touch(touches: [Touch], node: Id) -> Bool {
  any touch in touches { touch.node == node }
}

// The list has the group's touched parts, from left to right.
spec fn lists(tree: Shape, set: [Id], group: Id, touches: [Touch]) -> Bool {
  tree.is_group(group)
    and (every touch in touches { is_touch_of(tree, set, group, touch) })
    and (every j in 0..touches.size {
      every i in 0..j { touches[i].index < touches[j].index }
    })
    and every part: Id {
      if tree.is_part_of(part, group) and tree.is_touched(part, set) { has_touch(touches, part) }
    }
}

proof fn indexes_spread(touches: [Touch]) {
  require every j in 0..touches.size {
    every i in 0..j { touches[i].index < touches[j].index }
  }

  claim every j in 0..touches.size {
    every i in 0..j { touches[j].index - touches[i].index >= j - i }
  }

  if touches.size > 0 { indexes_spread(touches[..touches.size - 1]) }
}

// If the first and last touches have no untouched part between them, their indexes count up.
proof fn unbroken_touches(tree: Shape, set: [Id], group: Id, touches: [Touch]) {
  require tree.is_tree(), lists(tree, set, group, touches), touches.size > 0

  spec (first, last) = (touches[0].index, touches[touches.size - 1].index)
  spec is_solid = (every part: Id {
    if tree.is_part_of(part, group) and first < tree.at(part).index < last {
      tree.is_touched(part, set)
    }
  })

  claim is_solid == (last - first == touches.size - 1)
  claim if is_solid {
    every i, touch in touches { touch.index == first + i }
  }

  claim every part: Id {
    if is_solid and tree.is_part_of(part, group) and first <= tree.at(part).index <= last {
      touches[tree.at(part).index - first].node == part
    }
  }

  indexes_spread(touches)
  parts = tree.at(group).parts
  if is_solid {
    prove every i in 1..touches.size { touches[i].index == touches[i - 1].index + 1 } by {
      prove tree.is_part_of(parts[touches[i - 1].index + 1], group)
    }

    prove every i in 0..touches.size { touches[i].index == first + i }
  }

  if last - first == touches.size - 1 {
    prove every part: Id {
      if tree.is_part_of(part, group) and first <= tree.at(part).index <= last {
        touches[tree.at(part).index - first].node == part
      }
    }
  }
}

proof fn full_groups(tree: Shape, set: [Id], group: Id, touches: [Touch]) {
  require tree.is_tree(), lists(tree, set, group, touches)

  spec parts = tree.at(group).parts
  claim tree.is_full(group, set)
    == (touches.size == parts.size and touches.all(touch => touch.is_full))

  shape.marks_follow_parts(tree, group, set)
  shape.full_is_touched(tree, set)
  indexes_spread(touches)
  if parts.size > 0 {
    prove tree.is_part_of(parts[0], group) and tree.is_part_of(parts[parts.size - 1], group)
  }

  if touches.size > 0 { unbroken_touches(tree, set, group, touches) }
}

proof fn runs_of_touches(tree: Shape, set: [Id], group: Id, touches: [Touch]) {
  require tree.is_tree(), lists(tree, set, group, touches), touches.size > 0

  spec last = touches.size - 1
  claim tree.has_run(group, set)
    == (touches[last].index - touches[0].index == last
      and every i in 1..last { touches[i].is_full })

  shape.full_is_touched(tree, set)
  unbroken_touches(tree, set, group, touches)
  prove is_touch_of(tree, set, group, touches[0]) and is_touch_of(tree, set, group, touches[last])
  prove every part: Id {
    if tree.is_part_of(part, group) and tree.is_touched(part, set) {
      touches[0].index <= tree.at(part).index <= touches[last].index
    }
  }
}

proof fn sides_of_touches(tree: Shape, set: [Id], group: Id, touches: [Touch]) {
  require tree.is_tree(), lists(tree, set, group, touches), touches.size > 0

  spec (last, parts) = (touches.size - 1, tree.at(group).parts)
  spec is_solid = touches[last].index - touches[0].index == last
  claim tree.leans(group, :start, set)
    == (is_solid and touches[0].index == 0 and every i in 0..last { touches[i].is_full })
  claim tree.leans(group, :end, set)
    == (is_solid
      and touches[last].index == parts.size - 1
      and every i in 1..touches.size { touches[i].is_full })

  shape.full_is_touched(tree, set)
  unbroken_touches(tree, set, group, touches)
  prove is_touch_of(tree, set, group, touches[0]) and is_touch_of(tree, set, group, touches[last])
  prove tree.is_part_of(parts[0], group) and tree.is_part_of(parts[parts.size - 1], group)
  prove every part: Id {
    if tree.is_part_of(part, group) and tree.is_touched(part, set) {
      touches[0].index <= tree.at(part).index <= touches[last].index
    }
  }
}

proof fn counts_of_partial(touches: [Touch]) {
  spec count = touches.count(touch => not touch.is_full)
  claim (count >= 1) == any i in 0..touches.size { not touches[i].is_full }
  claim (count >= 2) == any j in 0..touches.size {
    not touches[j].is_full and any i in 0..j { not touches[i].is_full }
  }

  claim (count >= 3) == any k in 0..touches.size {
    not touches[k].is_full and any j in 0..k {
      not touches[j].is_full and any i in 0..j { not touches[i].is_full }
    }
  }

  if touches.size > 0 { counts_of_partial(touches[..touches.size - 1]) }
}

proof fn partial_counts(tree: Shape, set: [Id], group: Id, touches: [Touch]) {
  require tree.is_tree(), lists(tree, set, group, touches)

  spec count = touches.count(touch => not touch.is_full)
  claim if tree.at(group).kind == :free { tree.can_gather(group, set, false) == (count <= 1) }
  claim if tree.at(group).kind == :free { tree.can_gather(group, set, true) == (count <= 2) }

  counts_of_partial(touches)
  prove every touch in touches {
    tree.is_partial_part(touch.node, group, set) == not touch.is_full
  }
}

spec fn are_partial_ends(touches: [Touch], left: Id?, right: Id?) -> Bool {
  first = touches.find_where(touch => not touch.is_full) else return left is none and right is none
  skipped = touches[first + 1..].find_where(touch => not touch.is_full)
  if skipped is some(count) {
    return left == touches[first].node and right == touches[first + 1 + count].node
  }

  if first == 0 {
    left == touches[0].node and right is none
  } else {
    left is none and right == touches[first].node
  }
}

proof fn only_partial(tree: Shape, set: [Id], group: Id, touches: [Touch], next: Id?) {
  require tree.is_tree(), lists(tree, set, group, touches), tree.can_gather(group, set, false)
  require if next is some(node) {
    any touch in touches { touch.node == node and not touch.is_full }
  } else {
    every touch in touches { touch.is_full }
  }

  claim tree.has_partial_parts(group, none, next, set)
}

// The touches from `done` on have been taken out of the group's row, which leaves this list.
spec fn is_pulled_out(tree: Shape, group: Id, touches: [Touch], done: Int, rest: [Id]) -> Bool {
  opaque
  parts = tree.at(group).parts
  if not 0 <= done <= touches.size { return false }
  intact = if done < touches.size { touches[done].index } else { parts.size }
  intact <= rest.size <= parts.size
    and (every i in 0..intact { rest[i] == parts[i] })
    and rest.all_distinct(part => part)
    and every part: Id {
      rest.has(part)
        == (tree.is_part_of(part, group)
          and every i in done..touches.size { touches[i].node != part })
    }
}

proof fn pulling_goes_on(tree: Shape, set: [Id], group: Id, touches: [Touch], at: Int, rest: [Id]) {
  require tree.is_tree(),
    lists(tree, set, group, touches),
    0 <= at < touches.size,
    is_pulled_out(tree, group, touches, at + 1, rest)

  spec touch = touches[at]
  claim touch.index < rest.size and rest[touch.index] == touch.node and tree.at(touch.node).is_live
  claim is_pulled_out(tree, group, touches, at, rest.without(touch.index))

  distinct_without(rest, touch.index, part => part)
  prove every part: Id {
    rest.without(touch.index).has(part) == (rest.has(part) and part != touch.node)
  }
}

proof fn pulling_ends(tree: Shape, set: [Id], group: Id, touches: [Touch], rest: [Id], full: [Id]) {
  require tree.is_tree(),
    lists(tree, set, group, touches),
    touches.size > 0,
    is_pulled_out(tree, group, touches, 0, rest)
  require full == touches.filter(touch => touch.is_full).map(touch => touch.node)
  claim tree.is_sorted_out(group, rest, full, set) and rest.size >= touches[0].index

  shape.full_is_touched(tree, set)
  full_nodes(touches)
}

proof fn full_nodes(touches: [Touch]) {
  require touches.all_distinct(touch => touch.node)

  spec full = touches.filter(touch => touch.is_full).map(touch => touch.node)
  claim full.all_distinct(part => part)
  claim every part: Id {
    full.has(part) == any touch in touches { touch.is_full and touch.node == part }
  }

  if touches.size > 0 { full_nodes(touches[..touches.size - 1]) }
}
