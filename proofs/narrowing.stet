// Each step of meeting a demand only rules orders out, and only those that split the demanded set.

part of shape

pub spec fn narrows(before: Shape, after: Shape, set: [Id]) -> Bool {
  (every order: List<Id> {
    if after.admits(order) { before.admits(order) }
  })
    and every order: List<Id> {
      if before.admits(order) and is_together(order, set) { after.admits(order) }
    }
}

pub spec fn Shape.is_partial(self, node: Id, set: [Id]) -> Bool {
  @is_touched(node, set) and not @is_full(node, set)
}

// Some demanded leaf isn't under this node.
pub spec fn Shape.misses_some(self, node: Id, set: [Id]) -> Bool {
  any leaf: Id { leaf < @size and set.has(leaf) and not @holds(node, leaf) }
}

// The demanded leaves come in from one side of a node that misses some.
pub proof fn one_side_is_full(shape: Shape, placing: Placing, order: [Id], set: [Id], group: Id) {
  require shape.is_tree(), shape.gives(placing, order), is_together(order, set)
  require shape.is_group(group), shape.misses_some(group, set)
  claim shape.fills_from(placing, set, group, true) or shape.fills_from(placing, set, group, false)

  prove every leaf: Id {
    if leaf < shape.size and set.has(leaf) and not shape.holds(group, leaf) {
      shape.fills_from(placing, set, group, placing.is_before(leaf, group))
    }
  } by {
    if placing.is_inside(leaf, group) { inside_is_held(shape, placing, group, leaf) }
    touched_are_close(shape, placing, order, set)
  }
}

pub spec fn Shape.fills_from(
  self,
  placing: Placing,
  set: [Id],
  group: Id,
  is_from_start: Bool,
) -> Bool {
  every a: Id {
    every b: Id {
      if @is_part_of(a, group) and @is_part_of(b, group) and placing.is_before(a, b) {
        if is_from_start {
          not @is_touched(b, set) or @is_full(a, set)
        } else {
          not @is_touched(a, set) or @is_full(b, set)
        }
      }
    }
  }
}

pub proof fn touched_are_close(shape: Shape, placing: Placing, order: [Id], set: [Id]) {
  require shape.is_tree(), shape.gives(placing, order), is_together(order, set)
  claim every a: Id {
    every b: Id {
      every c: Id {
        if shape.is_part(a)
            and shape.is_part(b)
            and shape.is_part(c)
            and shape.is_touched(a, set)
            and shape.is_touched(c, set)
            and placing.is_before(a, b)
            and placing.is_before(b, c) {
          shape.is_full(b, set)
        }
      }
    }
  } by {
    between_is_full(shape, placing, order, set, a, b, c)
  }
}

pub proof fn full_is_touched(shape: Shape, set: [Id]) {
  require shape.is_tree()
  claim every node: Id {
    if shape.is_part(node) and shape.is_full(node, set) { shape.is_touched(node, set) }
  } by {
    holds_a_leaf(shape, node)
  }
}

// The node that starts first, or that ends last.
spec fn Placing.outermost(self, nodes: [Id], is_first: Bool) -> Id {
  opaque

  require nodes.size > 0
  claim nodes.has(result)
  claim every node in nodes {
    if is_first { @at(result).start <= @at(node).start } else { @at(result).end >= @at(node).end }
  }

  last = nodes[nodes.size - 1]
  if nodes.size == 1 { return last }
  best = @outermost(nodes[..nodes.size - 1], is_first)
  is_better = if is_first {
    @at(last).start < @at(best).start
  } else {
    @at(last).end > @at(best).end
  }

  if is_better { last } else { best }
}

// Has a group cover just these parts.
spec fn Placing.around(self, group: Id, parts: [Id], is_backward: Bool) -> Placing {
  require parts.size > 0

  @with_stretch(group, Stretch {
    start: @at(@outermost(parts, true)).start,
    end: @at(@outermost(parts, false)).end,
    is_backward,
  })
}

// The demand forces these parts together, since they're the touched ones, or the full ones, or the
// untouched ones of a group that misses some.
pub spec fn Shape.are_forced(self, group: Id, from: Int, to: Int, set: [Id]) -> Bool {
  (every part: Id {
    if @is_part_of(part, group) {
      if from <= @at(part).index < to { @is_touched(part, set) } else { not @is_full(part, set) }
    }
  })
    or @misses_some(group, set) and every part: Id {
      if @is_part_of(part, group) {
        if from <= @at(part).index < to { not @is_full(part, set) } else { @is_touched(part, set) }
      }
    }
}

pub proof fn wrapping_narrows(shape: Shape, group: Id, from: Int, to: Int, id: Id, set: [Id]) {
  require shape.can_wrap(group, from, to, id), shape.are_forced(group, from, to, set)

  spec after = shape.wrapped(group, from, to, id)
  claim narrows(shape, after, set)

  prove every placing: Placing {
    if after.fits(placing) { shape.fits(placing) }
  } by {
    unwrapped_fits(shape, group, from, to, id, placing)
  }

  prove every placing: Placing {
    every order: List<Id> {
      if shape.gives(placing, order) and is_together(order, set) {
        after.gives(placing.around(id, shape.at(group).parts[from..to], false), order)
      }
    }
  } by {
    wrapped_gives(shape, group, from, to, id, set, placing, order)
  }
}

proof fn unwrapped_fits(shape: Shape, group: Id, from: Int, to: Int, id: Id, placing: Placing) {
  require shape.can_wrap(group, from, to, id), shape.wrapped(group, from, to, id).fits(placing)
  claim shape.fits(placing)

  after = shape.wrapped(group, from, to, id)
  prove after.is_part_of(id, group) and placing.is_inside(id, group)
  prove every node: Id {
    if shape.is_part(node) {
      after.is_part(node) and placing.is_inside(node, after.at(node).owner)
    }
  }

  prove every node: Id {
    if shape.is_part_of(node, group) and not shape.is_among(node, group, from, to) {
      placing.is_before(node, id) or placing.is_before(id, node)
    }
  }
}

proof fn wrapped_gives(
  shape: Shape,
  group: Id,
  from: Int,
  to: Int,
  id: Id,
  set: [Id],
  placing: Placing,
  order: [Id],
) {
  require shape.can_wrap(group, from, to, id), shape.are_forced(group, from, to, set)
  require shape.gives(placing, order), is_together(order, set)

  spec chosen = shape.at(group).parts[from..to]
  spec wider = placing.around(id, chosen, false)
  claim shape.wrapped(group, from, to, id).gives(wider, order)

  (first, last) = (placing.outermost(chosen, true), placing.outermost(chosen, false))
  prove shape.is_among(first, group, from, to) and shape.is_among(last, group, from, to)
  prove every node: Id {
    if shape.is_among(node, group, from, to) { wider.is_inside(node, id) }
  } by {
    prove chosen[shape.at(node).index - from] == node
  }

  if shape.misses_some(group, set) { one_side_is_full(shape, placing, order, set, group) }
  prove every node: Id {
    if shape.is_part_of(node, group) and not shape.is_among(node, group, from, to) {
      placing.is_before(node, first) or placing.is_before(last, node)
    }
  } by {
    prove placing.is_before(first, node) and placing.is_before(node, last)
    if shape.is_touched(first, set) and shape.is_touched(last, set) {
      between_is_full(shape, placing, order, set, first, node, last)
    }
  }

  prove wider.shows(order)
  prove wider.is_inside(id, group)
}

pub spec fn Shape.fixed(self, group: Id) -> Shape {
  opaque

  require @has_root(), @is_group(group)
  claim result.size == @size and result.weights == @weights and result.nodes.size == @nodes.size
  claim every node: Id {
    result.at(node)
      == if node == group { Node { ..@at(group), kind: :reversible } } else { @at(node) }
  }

  Shape { ..self, nodes: @nodes.with_item_at(group, Node { ..@at(group), kind: :reversible }) }
}

// The demand leaves a free group just the order that it has, and its mirror image.
pub spec fn Shape.is_lined_up(self, group: Id, set: [Id]) -> Bool {
  parts = @at(group).parts
  if parts.size != 3 { return parts.size == 2 }
  (first, middle, last) = (parts[0], parts[1], parts[2])
  if @misses_some(group, set) and @is_full(first, set) and @is_partial(middle, set) {
    return not @is_touched(last, set)
  }

  @is_partial(first, set) and @is_touched(middle, set) and @is_partial(last, set)
}

pub proof fn fixing_narrows(shape: Shape, group: Id, set: [Id]) {
  require shape.is_tree(),
    shape.is_group(group),
    shape.at(group).kind == :free,
    shape.is_lined_up(group, set)

  spec after = shape.fixed(group)
  claim after.is_tree() and narrows(shape, after, set)

  prove after.is_linked()
  prove after.is_nested()
  prove every placing: Placing {
    if after.fits(placing) { shape.fits(placing) }
  }

  prove every placing: Placing {
    every order: List<Id> {
      if shape.gives(placing, order) and is_together(order, set) {
        after.gives(shape.facing(placing, group), order)
      }
    }
  } by {
    fixed_gives(shape, group, set, placing, order)
  }
}

// Notes which way a group's first two parts go.
spec fn Shape.facing(self, placing: Placing, group: Id) -> Placing {
  require @at(group).parts.size >= 2

  placing.with_stretch(group, Stretch {
    ..placing.at(group),
    is_backward: placing.is_before(@at(group).parts[1], @at(group).parts[0]),
  })
}

proof fn fixed_gives(shape: Shape, group: Id, set: [Id], placing: Placing, order: [Id]) {
  require shape.is_tree(),
    shape.is_group(group),
    shape.at(group).kind == :free,
    shape.is_lined_up(group, set)
  require shape.gives(placing, order), is_together(order, set)
  claim shape.fixed(group).gives(shape.facing(placing, group), order)

  parts = shape.at(group).parts
  (first, middle, last) = (parts[0], parts[1], parts[parts.size - 1])
  prove shape.is_part_of(first, group)
    and shape.is_part_of(middle, group)
    and shape.is_part_of(last, group)
  prove placing.is_inside(first, group)
    and placing.is_inside(middle, group)
    and placing.is_inside(last, group)
  prove shape.are_in_line(placing, first, middle)
  if parts.size == 3 {
    prove shape.are_in_line(placing, first, last) and shape.are_in_line(placing, middle, last)
    if shape.misses_some(group, set) { one_side_is_full(shape, placing, order, set, group) }
    touched_are_close(shape, placing, order, set)
    full_is_touched(shape, set)
    prove placing.is_before(first, middle) == placing.is_before(middle, last)
  }

  prove shape.facing(placing, group).shows(order)
}

pub type Side = start | end

// Whether the first index is nearer that side than the second.
pub spec fn is_nearer(side: Side, a: Int, b: Int) -> Bool {
  if side == :start { a < b } else { b < a }
}

// As its parts are listed, a group's demanded leaves can all be on that side.
pub spec fn Shape.leans(self, group: Id, side: Side, set: [Id]) -> Bool {
  every a: Id {
    every b: Id {
      if @is_part_of(a, group)
          and @is_part_of(b, group)
          and is_nearer(side, @at(a).index, @at(b).index)
          and @is_touched(b, set) {
        @is_full(a, set)
      }
    }
  }
}

// A touched part of the same group is on that side of this one.
pub spec fn Shape.has_neighbor(self, node: Id, side: Side, set: [Id]) -> Bool {
  any other: Id {
    @is_part_of(other, @at(node).owner)
      and is_nearer(side, @at(other).index, @at(node).index)
      and @is_touched(other, set)
  }
}

// A partial group leans toward a touched neighbor, and both it and its owner are reversible.
pub spec fn Shape.must_dissolve(self, id: Id, side: Side, set: [Id]) -> Bool {
  @can_dissolve(id)
    and @at(id).kind == :reversible
    and @at(@at(id).owner).kind == :reversible
    and @is_partial(id, set)
    and @leans(id, side, set)
    and @has_neighbor(id, side, set)
}

pub proof fn dissolving_narrows(shape: Shape, id: Id, side: Side, set: [Id]) {
  require shape.must_dissolve(id, side, set)

  spec after = shape.dissolved(id)
  claim narrows(shape, after, set)

  prove every placing: Placing {
    every order: List<Id> {
      if after.gives(placing, order) {
        shape.gives(
          placing.around(id, shape.at(id).parts, placing.at(shape.at(id).owner).is_backward),
          order,
        )
      }
    }
  } by {
    undissolved_gives(shape, id, placing, order)
  }

  prove every placing: Placing {
    every order: List<Id> {
      if shape.gives(placing, order) and is_together(order, set) { after.gives(placing, order) }
    }
  } by {
    faces_as_its_owner(shape, id, side, set, placing, order)
    dissolved_fits(shape, id, placing)
  }
}

proof fn undissolved_gives(shape: Shape, id: Id, placing: Placing, order: [Id]) {
  require shape.can_dissolve(id),
    shape.at(shape.at(id).owner).kind == :reversible,
    shape.dissolved(id).gives(placing, order)

  spec wider = placing.around(id, shape.at(id).parts, placing.at(shape.at(id).owner).is_backward)
  claim shape.gives(wider, order)

  (after, owner, parts) = (shape.dissolved(id), shape.at(id).owner, shape.at(id).parts)
  (first, last) = (placing.outermost(parts, true), placing.outermost(parts, false))
  prove shape.is_part_of(first, id) and shape.is_part_of(last, id)
  prove after.is_part_of(first, owner) and after.is_part_of(last, owner)
  prove every node: Id {
    if shape.is_part(node) and node != id {
      after.is_part(node) and placing.is_inside(node, after.at(node).owner)
    }
  }

  prove every node: Id {
    if shape.is_part_of(node, id) { wider.is_inside(node, id) }
  }

  prove wider.is_inside(id, owner)
  prove every node: Id {
    if shape.is_part_of(node, owner) and shape.at(node).index < shape.at(id).index {
      shape.are_in_line(wider, node, id)
    }
  } by {
    prove after.are_in_line(placing, node, first) and after.are_in_line(placing, node, last)
  }

  prove every node: Id {
    if shape.is_part_of(node, owner) and shape.at(node).index > shape.at(id).index {
      shape.are_in_line(wider, id, node)
    }
  }

  prove wider.shows(order)
}

proof fn faces_as_its_owner(
  shape: Shape,
  id: Id,
  side: Side,
  set: [Id],
  placing: Placing,
  order: [Id],
) {
  require shape.must_dissolve(id, side, set), shape.gives(placing, order), is_together(order, set)
  claim placing.at(id).is_backward == placing.at(shape.at(id).owner).is_backward

  parts = shape.at(id).parts
  (near, far) = if side == :start {
    (parts[0], parts[parts.size - 1])
  } else {
    (parts[parts.size - 1], parts[0])
  }

  ends_of_leaning(shape, id, side, set, near, far)
  prove placing.is_inside(near, id) and placing.is_inside(far, id)
  prove shape.are_in_line(placing, parts[0], parts[parts.size - 1])
  touched_are_close(shape, placing, order, set)
}

// A partial group that leans has a touched part at one end, and one that isn't full at the other.
pub proof fn ends_of_leaning(shape: Shape, id: Id, side: Side, set: [Id], near: Id, far: Id) {
  require shape.can_dissolve(id), shape.is_partial(id, set), shape.leans(id, side, set)

  spec parts = shape.at(id).parts

  require near == parts[if side == :start { 0 } else { parts.size - 1 }],
    far == parts[if side == :start { parts.size - 1 } else { 0 }]

  claim shape.is_part_of(near, id) and shape.is_part_of(far, id)
  claim shape.is_touched(near, set) and not shape.is_full(far, set)

  full_is_touched(shape, set)
  marks_follow_parts(shape, id, set)
}

pub proof fn marks_follow_parts(shape: Shape, group: Id, set: [Id]) {
  require shape.is_tree(), shape.is_group(group)
  claim shape.is_touched(group, set) == any part: Id {
    shape.is_part_of(part, group) and shape.is_touched(part, set)
  }

  claim shape.is_full(group, set) == every part: Id {
    if shape.is_part_of(part, group) { shape.is_full(part, set) }
  }
}

proof fn dissolved_fits(shape: Shape, id: Id, placing: Placing) {
  require shape.can_dissolve(id), shape.at(id).kind == :reversible, shape.fits(placing)
  require placing.at(id).is_backward == placing.at(shape.at(id).owner).is_backward
  claim shape.dissolved(id).fits(placing)

  prove placing.is_inside(id, shape.at(id).owner)
  prove every node: Id {
    if shape.is_part_of(node, id) {
      placing.is_inside(node, id) and 0 <= shape.at(node).index < shape.at(id).parts.size
    }
  }
}
