// Changes to the arrangement, which leave the valid orders as they were.

part of tree

// Returns the group that covers exactly these positions.
fn Tree.group_at(self, span: Span) -> Id? {
  proved require @is_valid()
  claim if result is some(group) {
    @shape.is_group(group)
      and @shape.start(group) == span.start
      and @shape.weight(group) == span.end - span.start
  }

  if not (0 <= span.start < span.end <= @size) { return none }
  size = span.end - span.start
  var node = @root(), offset = Size(span.start)
  while @rows.weight(node) > size {
    invariant @shape.at(node).is_live and @shape.start(node) + offset == span.start

    (node, offset) = @part_at(node, offset)
  }

  if size >= 2 and offset == 0 and @rows.weight(node) == size { node } else { none }
}

internal fn Tree.reverse(edit self, span: Span) fails Refusal {
  proved require @is_valid()
  claim @is_rearranged(old self)
  claim if fails { identical(self, old self) }

  group = @group_at(span) else fail :no_such_group
  @flip(group)
}

internal fn Tree.move_part(edit self, span: Span, from: Int, to: Int) fails Refusal {
  proved require @is_valid()
  claim @is_rearranged(old self)
  claim if fails { identical(self, old self) }

  group = @group_at(span) else fail :no_such_group
  count = @part_count(group)
  if not (0 <= from < count and 0 <= to < count) { fail :no_such_part }
  if from == to { return }
  if @group(group).kind == :reversible { fail :conflict }
  @shift(group, from, to)
}

// Moves a part of a free group from one index to another.
fn Tree.shift(edit self, group: Id, from: Size, to: Size) {
  spec row = (old @shape).at(group).parts
  proved require @is_valid(), @shape.is_group(group), @shape.at(group).kind == :free
  proved require from < row.size, to < row.size
  spec rest = row.without(from)
  claim @is_valid()
    and @shape.is_reordering_of(old @shape, group, rest[..to] + [row[from]] + rest[to..])

  (others, part) = @rows.remove(@take_parts(group), from)
  parts = @rows.insert(others, to, part)
  @note_order(group, proof_only(@rows.ids(parts)))
  @set_parts(group, parts)
}

// Returns where each node would start if the leaves were in this order, or fails if it isn't valid.
internal fn Tree.starts_in(self, leaves: [Id]) -> List<Size> fails Refusal {
  proved require @is_valid(), every leaf in leaves { leaf < @size }
  claim succeeds == @shape.admits(leaves)
  claim (fails :conflict) == (is_order_of(leaves, @size) and not @shape.admits(leaves))
  claim if succeeds { @shape.is_laid_out(result, leaves) }

  var starts = @leaf_starts(leaves)
  groups = @group_ids()
  for done, group in reverse groups {
    // The groups that are done start where any placing of this order would have them.
    invariant @shape.is_laying(groups, done, starts, leaves)

    sorted = @parts_by(group, starts)
    proof shape.laying_goes_on(@shape, groups, done, starts, leaves)
    if not @can_lay(group, sorted, starts) { fail :conflict }
    if sorted.first() is some(first) { starts[group] = starts[first] }
  }

  proof shape.laying_ends(@shape, groups, starts, leaves)
  starts
}

// Returns each leaf's position, with room after them for the groups'.
internal fn Tree.leaf_starts(self, leaves: [Id]) -> List<Size> fails Refusal {
  proved require @is_valid(), every leaf in leaves { leaf < @size }
  claim succeeds == is_order_of(leaves, @size)
  claim never fails :conflict
  claim if succeeds {
    result.size == @shape.nodes.size
      and result[@size] == 0
      and every position, leaf in leaves { result[leaf] == position }
  }

  var starts = List.filled(@size + @groups.size, Size(0)), is_listed = List.filled(@size, false)
  for position, leaf in leaves {
    invariant every other: Id {
      if other < @size { is_listed[other] == leaves[..position].has(other) }
    }

    if is_listed[leaf] { fail :repeated_item }
    is_listed[leaf] = true
    starts[leaf] = position
  }

  proof pigeonhole_in_range(leaves, leaf => leaf, 0, @size)
  if leaves.size < @size { fail :missing_item }
  starts
}

fn Tree.parts_by(self, group: Id, starts: [Size]) -> List<Id> {
  proved require @is_valid(), @shape.is_group(group), starts.size == @shape.nodes.size
  spec row = shape.sorted_by_start(@shape.at(group).parts, starts)
  claim result == row
    or not (@shape.can_lay(group, row, starts) or @shape.can_lay(group, result, starts))

  sorted = @parts_of(group).sorted_by(part => starts[part])
  proof shape.sorts_agree(@shape, group, sorted, starts)
  sorted
}

// Says whether a group may have its parts in this order, and they leave no gaps.
fn Tree.can_lay(self, group: Id, sorted: [Id], starts: [Size]) -> Bool {
  proved require @is_valid(), @shape.is_group(group)
  claim result == @shape.can_lay(group, sorted, starts)

  is_unbroken = (every i in 1..sorted.size {
    starts[sorted[i]] == starts[sorted[i - 1]] + @rows.weight(sorted[i - 1])
  })

  if not is_unbroken or @group(group).kind == :free { return is_unbroken }
  parts = @parts_of(group)
  sorted == parts or sorted == parts.reversed()
}

internal fn Tree.arrange(edit self, leaves: [Id]) fails Refusal {
  proved require @is_valid(), every leaf in leaves { leaf < @size }
  claim @is_rearranged(old self)
  claim if fails { identical(self, old self) }
  claim succeeds == (old @shape).admits(leaves)
  claim (fails :conflict) == (is_order_of(leaves, @size) and not (old @shape).admits(leaves))
  claim if succeeds { @shape.arrangement() == leaves }

  starts = @starts_in(leaves)
  groups = @group_ids()
  for done, group in groups {
    invariant @is_rearranged(old self) and @shape.has_nodes_of(old @shape)
    invariant every index, other in groups {
      parts = (old @shape).at(other).parts
      @shape.at(other).parts
        == if index < done { shape.sorted_by_start(parts, starts) } else { parts }
    }

    prove (old @shape).is_group(group) and (old @shape).is_laid(group, starts)
    @reorder(group, @parts_by(group, starts))
  }

  proof shape.laid_out_is_arranged(old @shape, @shape, starts, leaves)
}

// Each valid order comes from just one choice for each group, so they're all equally likely.
internal fn Tree.shuffle(edit self, edit rng: Rng) {
  proved require @is_valid()
  claim @is_rearranged(old self)

  for group in @group_ids() {
    invariant @is_rearranged(old self) and @shape.has_nodes_of(old @shape)

    match @group(group).kind {
      :reversible => if rng.below(2) == 1 { @flip(group) }
      :free => {
        var parts = @parts_of(group)
        rng.shuffle(edit parts)
        @reorder(group, parts)
      }
    }
  }
}

fn Tree.reorder(edit self, group: Id, parts: [Id]) {
  proved require @is_valid(), @shape.can_reorder(group, parts)
  claim @is_valid() and @shape.is_reordering_of(old @shape, group, parts)

  proof shape.permuted_parts(@shape, group, parts)
  @rows.scatter(@take_parts(group))
  row = @rows.build(parts)
  @note_order(group, proof_only(parts))
  @set_parts(group, row)
}

fn Tree.flip(edit self, group: Id) {
  proved require @is_valid(), @shape.is_group(group)
  claim @is_valid()
    and @shape.is_reordering_of(old @shape, group, (old @shape).at(group).parts.reversed())

  parts = @take_parts(group)
  @rows.reverse(parts)
  @note_order(group, proof_only(@rows.ids(parts)))
  @set_parts(group, parts)
}
