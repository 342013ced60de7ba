// When a tree meets a demand, and when it can't.

part of shape

// A part that's between two touched ones is full.
pub spec fn Shape.has_run(self, group: Id, set: [Id]) -> Bool {
  every a: Id {
    every b: Id {
      every c: Id {
        if @is_part_of(a, group)
            and @is_part_of(b, group)
            and @is_part_of(c, group)
            and @at(a).index < @at(b).index < @at(c).index
            and @is_touched(a, set)
            and @is_touched(c, set) {
          @is_full(b, set)
        }
      }
    }
  }
}

pub spec fn Shape.is_partial_part(self, node: Id, group: Id, set: [Id]) -> Bool {
  @is_part_of(node, group) and @is_partial(node, set)
}

// Every valid order has the set side by side.
pub spec fn Shape.meets(self, set: [Id]) -> Bool {
  opaque
  every order: List<Id> {
    if @admits(order) { is_together(order, set) }
  }
}

// No valid order does.
pub spec fn Shape.rules_out(self, set: [Id]) -> Bool {
  opaque
  every order: List<Id> {
    if @admits(order) { not is_together(order, set) }
  }
}

pub proof fn full_node_meets(shape: Shape, node: Id, set: [Id]) {
  require shape.is_tree(),
    shape.at(node).is_live,
    shape.is_full(node, set),
    not shape.misses_some(node, set)
  claim shape.meets(set)

  prove every placing: Placing {
    every order: List<Id> {
      if shape.gives(placing, order) { is_together(order, set) }
    }
  } by {
    spans_hold(shape, placing, node)
  }
}

pub proof fn spans_hold(shape: Shape, placing: Placing, node: Id) {
  require shape.is_tree(), shape.fits(placing), shape.at(node).is_live
  claim every leaf: Id {
    shape.holds(node, leaf) == (leaf < shape.size and placing.is_inside(leaf, node))
  } by {
    if shape.holds(node, leaf) {
      holds_only_leaves(shape, node, leaf)
      held_is_inside(shape, placing, node, leaf)
    } else if leaf < shape.size and placing.is_inside(leaf, node) {
      inside_is_held(shape, placing, node, leaf)
    }
  }
}

// The part of a group that a leaf is under.
pub spec fn Shape.part_with(self, group: Id, leaf: Id) -> Id {
  opaque

  claim if @is_tree() and @is_group(group) and @holds(group, leaf) {
    @is_part_of(result, group) and @holds(result, leaf)
  }

  @at(group).parts.first_where(part => @holds(part, leaf)) else 0
}

pub proof fn run_meets(shape: Shape, group: Id, set: [Id]) {
  require shape.is_tree(), shape.is_group(group), shape.at(group).kind == :reversible
  require shape.has_run(group, set),
    not shape.misses_some(group, set),
    every part: Id { not shape.is_partial_part(part, group, set) }
  claim shape.meets(set)

  prove every placing: Placing {
    every order: List<Id> {
      if shape.gives(placing, order) { is_together(order, set) }
    }
  } by {
    prove every last in 0..order.size {
      every middle in 0..last {
        every first in 0..middle {
          if set.has(order[first]) and set.has(order[last]) { set.has(order[middle]) }
        }
      }
    } by {
      run_has_middle(shape, placing, group, set, order[first], order[middle], order[last])
    }
  }
}

proof fn run_has_middle(
  shape: Shape,
  placing: Placing,
  group: Id,
  set: [Id],
  first: Id,
  middle: Id,
  last: Id,
) {
  require shape.is_tree(),
    shape.is_group(group),
    shape.at(group).kind == :reversible,
    shape.fits(placing)
  require shape.has_run(group, set),
    not shape.misses_some(group, set),
    every part: Id { not shape.is_partial_part(part, group, set) }
  require first < shape.size, middle < shape.size, last < shape.size, set.has(first), set.has(last)
  require placing.is_before(first, middle), placing.is_before(middle, last)
  claim set.has(middle)

  spans_hold(shape, placing, group)
  prove shape.holds(group, first) and shape.holds(group, last) and shape.holds(group, middle)
  (a, b, c) =
    (shape.part_with(group, first), shape.part_with(group, middle), shape.part_with(group, last))
  held_is_inside(shape, placing, a, first)
  held_is_inside(shape, placing, b, middle)
  held_is_inside(shape, placing, c, last)
  prove shape.is_touched(a, set) and shape.is_touched(c, set)
  prove shape.is_full(b, set)
}

// Whether some order of a partial group's parts would bring its demanded leaves together, if each
// part brought its own to one side. Below the top, they have to reach a side of the group too.
pub spec fn Shape.can_gather(self, group: Id, set: [Id], is_top: Bool) -> Bool {
  if @at(group).kind == :reversible {
    return if is_top {
      @has_run(group, set)
    } else {
      @leans(group, :start, set) or @leans(group, :end, set)
    }
  }

  every a: Id {
    every b: Id {
      every c: Id {
        if @is_partial_part(a, group, set)
            and @is_partial_part(b, group, set)
            and @is_partial_part(c, group, set) {
          a == b or is_top and (a == c or b == c)
        }
      }
    }
  }
}

pub proof fn refusal_is_right(shape: Shape, group: Id, set: [Id], is_top: Bool) {
  require shape.is_tree(),
    shape.is_group(group),
    is_top or shape.misses_some(group, set),
    not shape.can_gather(group, set, is_top)
  claim shape.rules_out(set)

  prove every placing: Placing {
    every order: List<Id> {
      if shape.gives(placing, order) { not is_together(order, set) }
    }
  } by {
    if is_top {
      top_can_gather(shape, placing, order, group, set)
    } else {
      side_can_gather(shape, placing, order, group, set)
    }
  }
}

proof fn top_can_gather(shape: Shape, placing: Placing, order: [Id], group: Id, set: [Id]) {
  require shape.is_tree(),
    shape.is_group(group),
    shape.gives(placing, order),
    is_together(order, set)
  claim shape.can_gather(group, set, true)

  touched_are_close(shape, placing, order, set)
  parts_are_apart(shape, placing, group)
}

proof fn side_can_gather(shape: Shape, placing: Placing, order: [Id], group: Id, set: [Id]) {
  require shape.is_tree(),
    shape.is_group(group),
    shape.gives(placing, order),
    is_together(order, set),
    shape.misses_some(group, set)
  claim shape.can_gather(group, set, false)

  one_side_is_full(shape, placing, order, set, group)
  parts_are_apart(shape, placing, group)
  if shape.at(group).kind == :reversible {
    if shape.fills_from(placing, set, group, true) != placing.at(group).is_backward {
      prove shape.leans(group, :start, set)
    } else {
      prove shape.leans(group, :end, set)
    }
  }
}

pub proof fn parts_are_apart(shape: Shape, placing: Placing, group: Id) {
  require shape.is_tree(), shape.fits(placing)
  claim every a: Id {
    every b: Id {
      if shape.is_part_of(a, group) and shape.is_part_of(b, group) and a != b {
        placing.is_before(a, b) or placing.is_before(b, a)
      }
    }
  }
}

pub spec fn opposite(side: Side) -> Side {
  if side == :start { :end } else { :start }
}

// All the demanded leaves are in two or more parts of a reversible group, with no gap between them.
pub spec fn Shape.is_run(self, group: Id, set: [Id]) -> Bool {
  @is_group(group)
    and @at(group).kind == :reversible
    and @has_run(group, set)
    and not @misses_some(group, set)
    and every part: Id {
      if @is_partial_part(part, group, set) {
        @has_neighbor(part, :start, set) or @has_neighbor(part, :end, set)
      }
    }
}

// This is the run's partial part whose demanded leaves have to go to that side, if it has one.
pub spec fn Shape.is_ragged_end(self, end: Id?, run: Id, side: Side, set: [Id]) -> Bool {
  (end is none
      or end is some(part) and @is_partial_part(part, run, set) and @has_neighbor(part, side, set))
    and every part: Id {
      if @is_partial_part(part, run, set) and @has_neighbor(part, side, set) { end == part }
    }
}

// These are all of a group's partial parts.
pub spec fn Shape.has_partial_parts(self, group: Id, left: Id?, right: Id?, set: [Id]) -> Bool {
  (left is none or left is some(part) and @is_partial_part(part, group, set) and left != right)
    and (right is none or right is some(part) and @is_partial_part(part, group, set))
    and every part: Id {
      if @is_partial_part(part, group, set) { left == part or right == part }
    }
}

// Dissolving one end of a run leaves a run, whose end is now the partial part of what was
// dissolved.
pub proof fn dissolving_keeps_run(shape: Shape, id: Id, side: Side, next: Id?, set: [Id]) {
  spec run = shape.at(id).owner

  require shape.must_dissolve(id, side, set),
    shape.is_run(run, set),
    shape.has_partial_parts(id, none, next, set)

  spec after = shape.dissolved(id)
  claim after.is_run(run, set) and after.is_ragged_end(next, run, side, set)
  claim every other: Id? {
    if shape.is_ragged_end(other, run, opposite(side), set) {
      after.is_ragged_end(other, run, opposite(side), set)
    }
  }

  parts = shape.at(id).parts
  (near, far) = if side == :start {
    (parts[0], parts[parts.size - 1])
  } else {
    (parts[parts.size - 1], parts[0])
  }

  ends_of_leaning(shape, id, side, set, near, far)
  dissolving_keeps_marks(shape, id, set)
  prove every part: Id {
    if shape.is_part_of(part, id) { 0 <= shape.at(part).index < parts.size }
  }

  prove not shape.has_neighbor(id, opposite(side), set)
  prove after.has_run(run, set)
  prove every part: Id {
    if shape.is_part_of(part, id) { after.has_neighbor(part, side, set) }
  }

  prove every part: Id {
    if shape.is_partial_part(part, id, set) { not after.has_neighbor(part, opposite(side), set) }
  }

  prove after.is_part_of(near, run) and after.is_touched(near, set)
  prove every part: Id {
    if shape.is_partial_part(part, run, set) and part != id {
      shape.has_neighbor(part, opposite(side), set)
        and after.has_neighbor(part, opposite(side), set)
        and not after.has_neighbor(part, side, set)
    }
  }

  prove not after.misses_some(run, set)
}

pub proof fn dissolving_keeps_marks(shape: Shape, id: Id, set: [Id]) {
  require shape.can_dissolve(id)

  spec after = shape.dissolved(id)
  claim every node: Id {
    if node != id {
      after.is_touched(node, set) == shape.is_touched(node, set)
        and after.is_full(node, set) == shape.is_full(node, set)
    }
  }
}

// Only this group's kind and parts have changed, and only groups inside it are new.
pub spec fn Shape.is_change_of(self, before: Shape, group: Id) -> Bool {
  @size == before.size and every node: Id {
    if before.at(node).is_live {
      (now, was) = (@at(node), before.at(node))
      now.is_live
        and now.leaves == was.leaves
        and @weight(node) == before.weight(node)
        and (node == group or now.kind == was.kind and now.parts == was.parts)
        and (before.is_part_of(node, group) or now.owner == was.owner and now.index == was.index)
    }
  }
}

pub spec fn Shape.adds_no_partial(self, before: Shape, set: [Id]) -> Bool {
  every node: Id {
    if @at(node).is_live and @is_partial(node, set) { before.at(node).is_live }
  }
}

pub proof fn change_keeps_marks(before: Shape, after: Shape, group: Id, set: [Id]) {
  require after.is_change_of(before, group)
  claim every node: Id {
    if before.at(node).is_live {
      after.is_touched(node, set) == before.is_touched(node, set)
        and after.is_full(node, set) == before.is_full(node, set)
        and after.misses_some(node, set) == before.misses_some(node, set)
    }
  }
}

pub proof fn change_keeps_run(before: Shape, after: Shape, group: Id, set: [Id]) {
  spec run = before.at(group).owner

  require before.is_tree(),
    after.is_tree(),
    after.is_change_of(before, group),
    before.is_part(group),
    before.is_run(run, set)

  claim after.is_run(run, set)
  claim every end: Id? {
    every side: Side {
      if before.is_ragged_end(end, run, side, set) { after.is_ragged_end(end, run, side, set) }
    }
  }

  change_keeps_marks(before, after, group, set)
  prove every part: Id { after.is_part_of(part, run) == before.is_part_of(part, run) }
  prove every part: Id {
    every side: Side {
      if before.is_part_of(part, run) {
        after.has_neighbor(part, side, set) == before.has_neighbor(part, side, set)
      }
    }
  }
}
