// What a plan knows about the tree, and how that stays true as it's carried out.

part of tree

// A plan that has no top is for a demand that the tree meets already.
pub spec fn Plan.suits(self, tree: Shape) -> Bool {
  top = @top else return tree.meets(@set)
  @touches.get(top) is some(own)
    and own.size >= 2
    and lists(tree, @set, top, own)
    and tree.can_gather(top, @set, true)
    and not tree.is_full(top, @set)
    and not tree.misses_some(top, @set)
    and @covers(tree, tree.weight(top), top)
}

spec fn is_planned(tree: Shape, set: [Id], touches: Map<Id, List<Touch>>, group: Id) -> Bool {
  opaque
  touches.get(group) is some(own)
    and own.size > 0
    and lists(tree, set, group, own)
    and tree.can_gather(group, set, false)
}

// The plan is right about each partial group that's lighter than this, apart from one.
spec fn Plan.covers(self, tree: Shape, weight: Int, except: Id) -> Bool {
  every group: Id {
    if tree.is_group(group)
        and tree.is_partial(group, @set)
        and tree.weight(group) < weight
        and group != except {
      is_planned(tree, @set, @touches, group)
    }
  }
}

// All that's left is to dissolve the ends of a run. The first one's demanded leaves go to this
// side.
spec fn Plan.is_unpacking(self, tree: Shape, side: Side, end: Id?, other: Id?) -> Bool {
  part = (end else other) else return tree.meets(@set)
  @has_run(tree, tree.at(part).owner, side, end, other)
}

spec fn Plan.has_run(self, tree: Shape, run: Id, side: Side, end: Id?, other: Id?) -> Bool {
  tree.is_run(run, @set)
    and @covers(tree, tree.weight(run), run)
    and tree.is_ragged_end(end, run, side, @set)
    and tree.is_ragged_end(other, run, opposite(side), @set)
}

proof fn run_is_unpacking(tree: Shape, plan: Plan, run: Id, side: Side, end: Id?, other: Id?) {
  require tree.is_tree(), plan.has_run(tree, run, side, end, other)
  claim plan.is_unpacking(tree, side, end, other)

  if end is none and other is none { shape.run_meets(tree, run, plan.set) }
}

proof fn ends_of_top(tree: Shape, plan: Plan, top: Id, touches: [Touch], left: Id?, right: Id?) {
  require tree.is_tree(),
    plan.suits(tree),
    plan.top == top,
    plan.touches.get(top) is some(own) and own == touches,
    are_partial_ends(touches, left, right)
  claim tree.has_partial_parts(top, left, right, plan.set)
  claim if tree.at(top).kind == :reversible { plan.is_unpacking(tree, :start, right, left) }

  last = touches.size - 1

  if tree.at(top).kind == :reversible {
    runs_of_touches(tree, plan.set, top, touches)
    prove left == if touches[0].is_full { none } else { touches[0].node }
    prove right == if touches[last].is_full { none } else { touches[last].node }
    prove is_touch_of(tree, plan.set, top, touches[0])
      and is_touch_of(tree, plan.set, top, touches[last])

    prove tree.has_partial_parts(top, left, right, plan.set)
    run_is_unpacking(tree, plan, top, :start, right, left)
  }
}

proof fn group_is_still_planned(before: Shape, after: Shape, plan: Plan, group: Id) {
  require before.is_tree(),
    after.is_tree(),
    is_planned(before, plan.set, plan.touches, group),
    after.is_group(group)
  require after.at(group).kind == before.at(group).kind,
    after.at(group).parts == before.at(group).parts
  require every part: Id {
    if before.is_part_of(part, group) { after.at(part).leaves == before.at(part).leaves }
  }

  claim is_planned(after, plan.set, plan.touches, group)

  prove every part: Id {
    after.is_part_of(part, group) == before.is_part_of(part, group)
  }

  prove every part: Id {
    if before.is_part_of(part, group) {
      after.at(part).index == before.at(part).index
        and after.is_touched(part, plan.set) == before.is_touched(part, plan.set)
        and after.is_full(part, plan.set) == before.is_full(part, plan.set)
    }
  }

  prove after.can_gather(group, plan.set, false)
}

proof fn plan_is_kept(before: Shape, after: Shape, plan: Plan, changed: Id, weight: Int) {
  require before.is_tree(),
    after.is_tree(),
    after.is_change_of(before, changed),
    after.adds_no_partial(before, plan.set),
    plan.covers(before, weight, changed)
  claim plan.covers(after, weight, changed)

  prove every group: Id {
    if after.is_group(group)
        and after.is_partial(group, plan.set)
        and after.weight(group) < weight
        and group != changed {
      is_planned(after, plan.set, plan.touches, group)
    }
  } by {
    group_is_still_planned(before, after, plan, group)
  }
}

proof fn plan_is_wrapped(before: Shape, after: Shape, plan: Plan, top: Id, run: Id) {
  require before.is_tree(),
    after.is_tree(),
    after.is_change_of(before, top),
    before.is_group(top),
    plan.covers(before, before.weight(top), top)
  require after.weight(run) <= after.weight(top),
    every node: Id {
      after.at(node).is_live == (node == run or before.at(node).is_live)
    }

  claim plan.covers(after, after.weight(run), run)

  prove every group: Id {
    if after.is_group(group)
        and after.is_partial(group, plan.set)
        and after.weight(group) < after.weight(run) {
      is_planned(after, plan.set, plan.touches, group)
    }
  } by {
    group_is_still_planned(before, after, plan, group)
  }
}

proof fn end_is_planned(tree: Shape, plan: Plan, side: Side, end: Id, other: Id?) {
  require tree.is_tree(), plan.is_unpacking(tree, side, end, other)
  claim plan.touches.get(end) is some(own) and own.size > 0 and lists(tree, plan.set, end, own)
  claim tree.can_gather(end, plan.set, false)
    and tree.is_partial(end, plan.set)
    and tree.misses_some(end, plan.set)

  prove tree.is_group(end)

  group_is_lighter(tree, end)
  prove is_planned(tree, plan.set, plan.touches, end)
  prove every part: Id {
    every leaf: Id {
      if tree.is_part_of(part, tree.at(end).owner) and tree.holds(part, leaf) { leaf < tree.size }
    }
  } by {
    shape.holds_only_leaves(tree, part, leaf)
  }
}

proof fn group_is_lighter(tree: Shape, group: Id) {
  require tree.is_tree(), tree.can_dissolve(group)
  claim tree.weight(group) < tree.weight(tree.at(group).owner)

  total_is_more(tree.weights, tree.at(tree.at(group).owner).parts)
}

proof fn unpacking_goes_on(
  before: Shape,
  tree: Shape,
  plan: Plan,
  side: Side,
  end: Id,
  next: Id?,
  other: Id?,
) {
  require before.is_tree(),
    tree.is_tree(),
    plan.is_unpacking(before, side, end, other),
    before.is_group(end),
    tree.is_facing(before, end, side, next, plan.set)
  claim tree.can_dissolve(end)
  claim shape.narrows(tree, tree.dissolved(end), plan.set)
    and plan.is_unpacking(tree.dissolved(end), side, next, other)

  run = before.at(end).owner
  shape.change_keeps_run(before, tree, end, plan.set)
  prove tree.is_ragged_end(end, run, side, plan.set)
    and tree.is_ragged_end(other, run, opposite(side), plan.set)
  after = tree.dissolved(end)
  shape.dissolved_is_tree(tree, end)
  shape.dissolving_narrows(tree, end, side, plan.set)
  shape.dissolving_keeps_run(tree, end, side, next, plan.set)
  plan_is_kept(before, tree, plan, end, before.weight(run))
  plan_is_dissolved(tree, plan, end)
  run_is_unpacking(after, plan, run, side, next, other)
}

proof fn plan_is_dissolved(tree: Shape, plan: Plan, end: Id) {
  spec run = tree.at(end).owner

  require tree.can_dissolve(end), plan.covers(tree, tree.weight(run), end)

  spec after = tree.dissolved(end)
  claim plan.covers(after, after.weight(run), run)

  shape.dissolved_is_tree(tree, end)
  shape.dissolving_keeps_marks(tree, end, plan.set)
  prove every group: Id {
    if after.is_group(group)
        and after.is_partial(group, plan.set)
        and after.weight(group) < after.weight(run) {
      is_planned(after, plan.set, plan.touches, group)
    }
  } by {
    group_is_still_planned(tree, after, plan, group)
  }
}

// A group's parts are out, as two rows. The second goes at this index of the first.
spec fn Tree.is_split(self, group: Id, outer: Row, index: Int, inner: Row) -> Bool {
  ids = @rows.ids(outer)
  @is_valid_except(group)
    and @shape.is_group(group)
    and @shape.at(group).kind == :free
    and @rows.is_row(outer)
    and @rows.is_row(inner)
    and outer.is_apart_from(inner)
    and 0 <= index <= ids.size
    and @shape.at(group).parts == ids[..index] + @rows.ids(inner) + ids[index..]
}
