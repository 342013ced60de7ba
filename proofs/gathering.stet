// Sorting a partial group's parts into the full, the partial and the untouched.

part of shape

// A step inside one group toward meeting a demand.
pub spec fn Shape.is_step_from(self, before: Shape, group: Id, set: [Id]) -> Bool {
  narrows(before, self, set) and @is_change_of(before, group) and @adds_no_partial(before, set)
}

// These are the group's parts from this index on, and the demand forces them together.
pub spec fn Shape.can_bundle(self, group: Id, from: Int, parts: [Id], set: [Id]) -> Bool {
  all = @at(group).parts
  @is_group(group)
    and @at(group).kind == :free
    and 0 <= from <= all.size - parts.size
    and parts.size < all.size
    and all[from..from + parts.size] == parts
    and @are_forced(group, from, from + parts.size, set)
}

pub spec fn Shape.has_replaced(
  self,
  before: Shape,
  group: Id,
  from: Int,
  count: Int,
  parts: [Id],
) -> Bool {
  all = before.at(group).parts
  0 <= from <= from + count <= all.size
    and @at(group).parts == all[..from] + parts + all[from + count..]
    and @at(group).kind == :free
}

pub spec fn Shape.is_wrapping_of(
  self,
  before: Shape,
  group: Id,
  from: Int,
  parts: [Id],
  id: Id,
  set: [Id],
) -> Bool {
  narrows(before, self, set)
    and @is_change_of(before, group)
    and @has_replaced(before, group, from, parts.size, [id])
    and not before.at(id).is_live
    and (every node: Id { @at(node).is_live == (node == id or before.at(node).is_live) })
    and @is_group(id)
    and @at(id).kind == :free
    and @at(id).parts == parts
    and @weight(id) <= @weight(group)
    and @is_full(id, set) == (every part in parts { before.is_full(part, set) })
    and @is_touched(id, set) == (any part in parts { before.is_touched(part, set) })
    and (not before.has_touched_parts(group, from, parts, set)
      or before.misses_some(group, set)
      or not @misses_some(id, set))
}

pub proof fn wrapping_is_step(shape: Shape, group: Id, from: Int, parts: [Id], id: Id, set: [Id]) {
  require shape.can_bundle(group, from, parts, set),
    shape.can_wrap(group, from, from + parts.size, id)

  spec after = shape.wrapped(group, from, from + parts.size, id)
  claim after.is_tree() and after.is_wrapping_of(shape, group, from, parts, id, set)

  wrapped_is_tree(shape, group, from, from + parts.size, id)
  wrapping_narrows(shape, group, from, from + parts.size, id, set)
  prove after.is_change_of(shape, group)
  change_keeps_marks(shape, after, group, set)
  marks_follow_parts(after, id, set)
  prove every part: Id { after.is_part_of(part, id) == parts.has(part) }
  prove every part in parts { shape.is_part_of(part, group) }
  prove after.is_part_of(id, group)
  prove after.is_full(id, set) == every part in parts { shape.is_full(part, set) }
  prove after.is_touched(id, set) == any part in parts { shape.is_touched(part, set) }
  if shape.has_touched_parts(group, from, parts, set) {
    prove every leaf in set {
      if shape.holds(group, leaf) { after.holds(id, leaf) }
    } by {
      part = shape.part_with(group, leaf)
      prove shape.is_touched(part, set) and shape.is_among(part, group, from, from + parts.size)
    }
  }
}

// The parts are now one node, unless there were none.
pub spec fn Shape.is_bundling_of(
  self,
  before: Shape,
  group: Id,
  from: Int,
  parts: [Id],
  bundle: [Id],
  set: [Id],
) -> Bool {
  @is_step_from(before, group, set)
    and @has_replaced(before, group, from, parts.size, bundle)
    and bundle.size == min(parts.size, 1)
    and every node in bundle {
      (@is_full(node, set) or any part in parts { not before.is_full(part, set) })
        and (not @is_touched(node, set) or any part in parts { before.is_touched(part, set) })
    }
}

// These are the group's touched parts, which are side by side from this index on.
pub spec fn Shape.has_touched_parts(self, group: Id, from: Int, parts: [Id], set: [Id]) -> Bool {
  all = @at(group).parts
  0 <= from <= all.size - parts.size
    and all[from..from + parts.size] == parts
    and every index, part in all {
      @is_touched(part, set) == (from <= index < from + parts.size)
    }
}

// The list has at most one full node, between these partial ones.
pub spec fn Shape.is_flanked(self, parts: [Id], left: Id?, right: Id?, set: [Id]) -> Bool {
  (from, to) = (listed(left).size, parts.size - listed(right).size)
  from <= to <= from + 1
    and (left is none or left == parts[0])
    and (right is none or right == parts[to])
    and every index, part in parts {
      @is_touched(part, set) and @is_full(part, set) == (from <= index < to)
    }
}

pub spec fn Shape.is_sorted_out(self, group: Id, untouched: [Id], full: [Id], set: [Id]) -> Bool {
  untouched.all_distinct(part => part)
    and full.all_distinct(part => part)
    and (every part: Id {
      untouched.has(part) == (@is_part_of(part, group) and not @is_touched(part, set))
    })
    and every part: Id {
      full.has(part) == (@is_part_of(part, group) and @is_full(part, set))
    }
}

pub proof fn sorted_out_parts(
  shape: Shape,
  group: Id,
  rest: [Id],
  full: [Id],
  left: Id?,
  right: Id?,
  index: Int,
  set: [Id],
) {
  require shape.is_tree(), shape.is_group(group), shape.is_sorted_out(group, rest, full, set)
  require shape.has_partial_parts(group, left, right, set), 0 <= index <= rest.size

  spec (front, back) = (rest[..index] + listed(left), listed(right) + rest[index..])
  claim is_permutation(front + full + back, shape.at(group).parts)
  claim every part in front + back {
    shape.is_part_of(part, group) and not shape.is_full(part, set)
  }

  full_is_touched(shape, set)
  plain = rest + full + listed(left) + listed(right)
  prove plain.all_distinct(part => part)
  listed_parts(shape, group, plain)
  prove is_permutation(front + full + back, plain)
}

pub proof fn sorted_out_is_forced(
  before: Shape,
  shape: Shape,
  group: Id,
  front: [Id],
  full: [Id],
  back: [Id],
  set: [Id],
) {
  require before.is_tree(),
    shape.is_tree(),
    before.is_group(group),
    before.at(group).kind == :free,
    not before.is_full(group, set)
  require shape.is_reordering_of(before, group, front + full + back)
  require every part in front + back {
    before.is_part_of(part, group) and not before.is_full(part, set)
  }

  require every part: Id {
    full.has(part) == (before.is_part_of(part, group) and before.is_full(part, set))
  }

  claim shape.can_bundle(group, front.size, full, set) and shape.is_step_from(before, group, set)
  claim every part in full { shape.is_full(part, set) }

  change_keeps_marks(before, shape, group, set)
  marks_follow_parts(shape, group, set)
  full_is_touched(shape, set)
  prove every index, part in front + full + back {
    shape.is_full(part, set) == (front.size <= index < front.size + full.size)
  }
}

pub proof fn sorted_out_is_flanked(
  before: Shape,
  ordered: Shape,
  shape: Shape,
  group: Id,
  rest: [Id],
  middle: [Id],
  left: Id?,
  right: Id?,
  index: Int,
  set: [Id],
) {
  require shape.is_tree(),
    before.is_group(group),
    ordered.is_step_from(before, group, set),
    shape.is_step_from(ordered, group, set)
  require before.has_partial_parts(group, left, right, set),
    0 <= index <= rest.size,
    middle.size <= 1
  require every part in rest {
    before.is_part_of(part, group) and not before.is_touched(part, set)
  }

  require every part in middle { shape.is_full(part, set) }

  spec run = listed(left) + middle + listed(right)

  require shape.at(group).parts == rest[..index] + run + rest[index..]

  claim shape.is_step_from(before, group, set) and shape.is_flanked(run, left, right, set)
  claim shape.has_touched_parts(group, index, run, set)

  steps_add_up(before, ordered, shape, group, set)
  change_keeps_marks(before, shape, group, set)
  full_is_touched(shape, set)
  prove every part in middle { shape.is_part_of(part, group) } by {
    prove shape.at(group).parts.has(part)
  }

  prove every part in run { shape.is_touched(part, set) }
}

pub proof fn steps_add_up(first: Shape, second: Shape, third: Shape, group: Id, set: [Id]) {
  require second.is_step_from(first, group, set), third.is_step_from(second, group, set)
  claim third.is_step_from(first, group, set)
}

pub proof fn bundle_meets(shape: Shape, group: Id, from: Int, parts: [Id], set: [Id]) {
  require shape.is_tree(), shape.is_group(group), not shape.misses_some(group, set), parts.size >= 1
  require shape.has_touched_parts(group, from, parts, set), shape.is_flanked(parts, none, none, set)
  claim shape.meets(set)

  prove shape.at(group).parts[from] == parts[0]

  full_node_meets(shape, parts[0], set)
}

pub proof fn flanked_is_run(shape: Shape, group: Id, left: Id?, right: Id?, set: [Id]) {
  require shape.is_tree(), shape.is_group(group), not shape.misses_some(group, set)
  require shape.is_flanked(shape.at(group).parts, left, right, set), shape.at(group).parts.size >= 2

  spec after = shape.fixed(group)
  claim shape.is_lined_up(group, set) and after.is_run(group, set)
  claim after.is_ragged_end(right, group, :start, set)
    and after.is_ragged_end(left, group, :end, set)
  claim after.is_change_of(shape, group) and after.adds_no_partial(shape, set)

  parts = shape.at(group).parts
  change_keeps_marks(shape, after, group, set)
  prove after.is_part_of(parts[0], group) and after.is_part_of(parts[parts.size - 1], group)
  prove every part: Id {
    if after.is_part_of(part, group) {
      0 <= after.at(part).index < parts.size and parts[after.at(part).index] == part
    }
  }
}

// A partial group below the top, with at most this one partial part, that can gather to one side.
pub spec fn Shape.is_ragged(self, group: Id, partial: Id?, set: [Id]) -> Bool {
  @is_group(group)
    and @is_partial(group, set)
    and @misses_some(group, set)
    and @can_gather(group, set, false)
    and @has_partial_parts(group, none, partial, set)
}

pub spec fn Shape.is_facing(
  self,
  before: Shape,
  group: Id,
  side: Side,
  partial: Id?,
  set: [Id],
) -> Bool {
  @is_change_of(before, group)
    and @adds_no_partial(before, set)
    and @at(group).kind == :reversible
    and @leans(group, side, set)
    and @has_partial_parts(group, none, partial, set)
}

pub proof fn lined_up_leans(
  shape: Shape,
  group: Id,
  front: [Id],
  back: [Id],
  partial: Id?,
  set: [Id],
) {
  require shape.is_tree(),
    shape.is_group(group),
    shape.misses_some(group, set),
    not shape.is_full(group, set)
  require shape.at(group).parts == front + back,
    shape.is_flanked(front, none, partial, set),
    front.size >= 1
  require back.size <= 1, every part in back { not shape.is_touched(part, set) }
  claim shape.is_lined_up(group, set)
    and shape.leans(group, :start, set)
    and shape.has_partial_parts(group, none, partial, set)
}

pub proof fn fixing_faces(before: Shape, shape: Shape, group: Id, partial: Id?, set: [Id]) {
  require shape.is_tree(),
    shape.is_group(group),
    shape.is_change_of(before, group),
    shape.adds_no_partial(before, set)
  require shape.leans(group, :start, set), shape.has_partial_parts(group, none, partial, set)
  claim shape.fixed(group).is_facing(before, group, :start, partial, set)

  change_keeps_marks(shape, shape.fixed(group), group, set)
}

pub proof fn flipping_faces(
  before: Shape,
  shape: Shape,
  after: Shape,
  group: Id,
  side: Side,
  partial: Id?,
  set: [Id],
) {
  require shape.is_tree(),
    after.is_tree(),
    shape.is_group(group),
    shape.is_facing(before, group, side, partial, set)
  require after.is_reordering_of(shape, group, shape.at(group).parts.reversed())
  claim after.is_facing(before, group, opposite(side), partial, set)

  change_keeps_marks(shape, after, group, set)
  parts = shape.at(group).parts
  prove every part: Id {
    if shape.is_part_of(part, group) {
      after.at(part).index == parts.size - 1 - shape.at(part).index
    }
  }
}
