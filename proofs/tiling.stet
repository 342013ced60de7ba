// In a valid order, each group's parts fill its stretch with no gaps. That's how one is recognized.

part of shape

pub spec fn start_in(starts: [Size], node: Id) -> Size {
  if node < starts.size { starts[node] } else { 0 }
}

pub spec fn sorted_by_start(parts: [Id], starts: [Size]) -> [Id] {
  opaque

  claim is_permutation(result, parts)
  claim every j in 0..result.size {
    every i in 0..j { start_in(starts, result[i]) <= start_in(starts, result[j]) }
  }

  sorted_ids(parts, part => start_in(starts, part))
}

// The list has the group's parts in the order that the placing has them.
pub spec fn Shape.is_row_in(self, placing: Placing, group: Id, row: [Id]) -> Bool {
  is_permutation(row, @at(group).parts) and every j in 0..row.size {
    every i in 0..j { placing.at(row[i]).start <= placing.at(row[j]).start }
  }
}

pub spec fn Shape.row_in(self, placing: Placing, group: Id) -> [Id] {
  opaque

  claim @is_row_in(placing, group, result)

  sorted_ids(@at(group).parts, part => placing.at(part).start)
}

proof fn is_covered(shape: Shape, placing: Placing, order: [Id], group: Id, position: Int) {
  require shape.is_tree(),
    shape.gives(placing, order),
    shape.is_group(group),
    placing.at(group).start <= position < placing.at(group).end
  claim any part: Id {
    shape.is_part_of(part, group) and placing.at(part).start <= position < placing.at(part).end
  }

  if group != shape.size { is_in_range(shape, placing, group) }
  leaf = order[position]
  inside_is_held(shape, placing, group, leaf)
  held_is_inside(shape, placing, shape.part_with(group, leaf), leaf)
}

proof fn row_has_no_gaps(shape: Shape, placing: Placing, order: [Id], group: Id, row: [Id]) {
  require shape.is_tree(),
    shape.gives(placing, order),
    shape.is_group(group),
    shape.is_row_in(placing, group, row),
    row.size > 0
  claim placing.at(row[0]).start == placing.at(group).start
    and placing.at(row[row.size - 1]).end == placing.at(group).end
  claim every i in 1..row.size { placing.at(row[i]).start == placing.at(row[i - 1]).end }

  permuted_parts(shape, group, row)
  parts_are_apart(shape, placing, group)
  prove every part in row { placing.is_inside(part, group) }
  prove every j in 0..row.size {
    every i in 0..j { placing.is_before(row[i], row[j]) }
  }

  is_covered(shape, placing, order, group, placing.at(group).start)
  is_covered(shape, placing, order, group, placing.at(group).end - 1)
  prove every i in 1..row.size { placing.at(row[i]).start == placing.at(row[i - 1]).end } by {
    is_covered(shape, placing, order, group, placing.at(row[i - 1]).end)
  }
}

// Each node covers as many positions as it weighs.
pub proof fn is_tight(shape: Shape, placing: Placing, order: [Id], node: Id) {
  require shape.is_tree(), shape.gives(placing, order), shape.is_part(node)
  decreases shape.rank(node)
  claim placing.at(node).end == placing.at(node).start + shape.weight(node)

  if node > shape.size {
    row = shape.row_in(placing, node)
    permuted_parts(shape, node, row)
    row_has_no_gaps(shape, placing, order, node, row)
    prove every part in row {
      placing.at(part).end == placing.at(part).start + shape.weight(part)
    } by {
      is_tight(shape, placing, order, part)
    }

    prove every i in 0..row.size {
      placing.at(row[i]).end == placing.at(node).start + total_in(shape.weights, row[..i + 1])
    }

    permutation_sum(row, shape.at(node).parts, part => weight_in(shape.weights, part))
  }
}

pub proof fn row_is_tiled(shape: Shape, placing: Placing, order: [Id], group: Id, row: [Id]) {
  require shape.is_tree(),
    shape.gives(placing, order),
    shape.is_group(group),
    shape.is_row_in(placing, group, row)
  claim every i, part in row {
    placing.at(part).start == placing.at(group).start + total_in(shape.weights, row[..i])
  }

  claim every part in row {
    placing.at(part).end == placing.at(part).start + shape.weight(part)
  }

  claim shape.at(group).kind == :free
    or row
      == if placing.at(group).is_backward {
        shape.at(group).parts.reversed()
      } else {
        shape.at(group).parts
      }

  prove every part in row {
    placing.at(part).end == placing.at(part).start + shape.weight(part)
  } by {
    is_tight(shape, placing, order, part)
  }

  if row.size > 0 { row_has_no_gaps(shape, placing, order, group, row) }

  if shape.at(group).kind == :reversible { reversible_row(shape, placing, group, row) }
}

proof fn reversible_row(shape: Shape, placing: Placing, group: Id, row: [Id]) {
  require shape.is_tree(),
    shape.fits(placing),
    shape.is_group(group),
    shape.is_row_in(placing, group, row),
    shape.at(group).kind == :reversible

  spec faced = if placing.at(group).is_backward {
    shape.at(group).parts.reversed()
  } else {
    shape.at(group).parts
  }

  claim row == faced

  prove every i, part in faced {
    shape.is_part_of(part, group)
      and shape.at(part).index == if placing.at(group).is_backward { faced.size - 1 - i } else { i }
  }

  prove every i in 1..faced.size { placing.at(faced[i - 1]).start < placing.at(faced[i]).start }
  permutation_sorted(row, faced, (a, b) => placing.at(a).start < placing.at(b).start)
}

pub proof fn admitted_is_order(shape: Shape, order: [Id]) {
  claim if shape.admits(order) { is_order_of(order, shape.size) }
}

pub spec fn Shape.can_lay(self, group: Id, row: [Id], starts: [Size]) -> Bool {
  (every i in 1..row.size {
    start_in(starts, row[i]) == start_in(starts, row[i - 1]) + @weight(row[i - 1])
  }) and (@at(group).kind == :free or row == @at(group).parts or row == @at(group).parts.reversed())
}

// Parts that follow one another have no ties, so there's only one way to sort them.
pub proof fn sorts_agree(shape: Shape, group: Id, sorted: [Id], starts: [Size]) {
  require shape.is_tree(), shape.is_group(group), is_permutation(sorted, shape.at(group).parts)
  require every j in 0..sorted.size {
    every i in 0..j { start_in(starts, sorted[i]) <= start_in(starts, sorted[j]) }
  }

  spec row = sorted_by_start(shape.at(group).parts, starts)
  claim sorted == row
    or not (shape.can_lay(group, row, starts) or shape.can_lay(group, sorted, starts))

  permuted_parts(shape, group, row)
  permuted_parts(shape, group, sorted)
  if shape.can_lay(group, row, starts) {
    permutation_sorted(sorted, row, (a, b) => start_in(starts, a) < start_in(starts, b))
  }

  if shape.can_lay(group, sorted, starts) {
    permutation_sorted(row, sorted, (a, b) => start_in(starts, a) < start_in(starts, b))
  }
}

// The group's parts follow one another from its start, in an order that it allows.
pub spec fn Shape.is_laid(self, group: Id, starts: [Size]) -> Bool {
  row = sorted_by_start(@at(group).parts, starts)
  @can_lay(group, row, starts)
    and start_in(starts, group) == if row.size > 0 { start_in(starts, row[0]) } else { 0 }
}

pub spec fn Shape.has_leaf_starts(self, starts: [Size], order: [Id]) -> Bool {
  starts.size == @nodes.size
    and is_order_of(order, @size)
    and every position, leaf in order { start_in(starts, leaf) == position }
}

pub spec fn Shape.is_laid_out(self, starts: [Size], order: [Id]) -> Bool {
  @has_leaf_starts(starts, order) and start_in(starts, @size) == 0 and every group: Id {
    if @is_group(group) { @is_laid(group, starts) }
  }
}

pub spec fn Shape.lists_groups(self, groups: [Id]) -> Bool {
  @is_in_walk_order(groups) and every node: Id { groups.has(node) == @is_group(node) }
}

// The groups from `done` on have been laid, where any placing of the order has to have them.
pub spec fn Shape.is_laying(self, groups: [Id], done: Int, starts: [Size], order: [Id]) -> Bool {
  opaque
  0 <= done
    and @has_leaf_starts(starts, order)
    and (@size > 0 or start_in(starts, @size) == 0)
    and (every i in done..groups.size { @is_laid(groups[i], starts) })
    and every placing: Placing {
      if @gives(placing, order) {
        every i in done..groups.size { placing.at(groups[i]).start == start_in(starts, groups[i]) }
      }
    }
}

proof fn owners_come_first(shape: Shape, groups: [Id]) {
  require shape.is_tree(), shape.lists_groups(groups)
  claim every j in 0..groups.size {
    every i in 0..j + 1 { not shape.is_part_of(groups[i], groups[j]) }
  } by {
    starts_add_up(shape)
  }
}

proof fn sorting_is_kept(parts: [Id], before: [Size], after: [Size]) {
  require every part in parts { start_in(after, part) == start_in(before, part) }
  claim sorted_by_start(parts, after) == sorted_by_start(parts, before)

  if parts.size > 0 { sorting_is_kept(parts[..parts.size - 1], before, after) }
  unfold sorted_by_start(parts, after)
  unfold sorted_by_start(parts, before)
}

pub proof fn laying_goes_on(shape: Shape, groups: [Id], at: Int, starts: [Size], order: [Id]) {
  require shape.is_tree(),
    shape.lists_groups(groups),
    0 <= at < groups.size,
    shape.is_laying(groups, at + 1, starts, order)

  spec group = groups[at]
  spec row = sorted_by_start(shape.at(group).parts, starts)
  claim starts.size == shape.nodes.size
  claim if not shape.can_lay(group, row, starts) { not shape.admits(order) }
  claim if shape.can_lay(group, row, starts) {
    shape.is_laying(groups, at, with_start(starts, group, row), order)
  }

  prove shape.is_group(group)
  prove every placing: Placing {
    if shape.gives(placing, order) {
      shape.can_lay(group, row, starts)
        and placing.at(group).start == if row.size > 0 { start_in(starts, row[0]) } else { 0 }
    }
  } by {
    placing_agrees(shape, groups, at, starts, order, placing)
  }

  if shape.can_lay(group, row, starts) {
    after = with_start(starts, group, row)
    owners_come_first(shape, groups)
    prove every i in at..groups.size { shape.is_laid(groups[i], after) } by {
      stays_laid(shape, groups[i], group, starts)
    }

    prove shape.has_leaf_starts(after, order)
  }
}

pub spec fn with_start(starts: [Size], group: Id, row: [Id]) -> [Size] {
  if row.size > 0 and group < starts.size {
    starts.with_item_at(group, start_in(starts, row[0]))
  } else {
    starts
  }
}

proof fn stays_laid(shape: Shape, other: Id, group: Id, starts: [Size]) {
  require shape.is_tree(),
    shape.is_group(other),
    shape.is_group(group),
    not shape.is_part_of(group, other),
    starts.size == shape.nodes.size

  spec row = sorted_by_start(shape.at(group).parts, starts)

  require if other == group {
    shape.can_lay(group, row, starts) and (shape.size > 0 or start_in(starts, shape.size) == 0)
  } else {
    shape.is_laid(other, starts)
  }

  claim shape.is_laid(other, with_start(starts, group, row))

  sorting_is_kept(shape.at(other).parts, starts, with_start(starts, group, row))
  permuted_parts(shape, other, sorted_by_start(shape.at(other).parts, starts))
}

proof fn placing_agrees(
  shape: Shape,
  groups: [Id],
  at: Int,
  starts: [Size],
  order: [Id],
  placing: Placing,
) {
  require shape.is_tree(),
    shape.lists_groups(groups),
    0 <= at < groups.size,
    shape.is_laying(groups, at + 1, starts, order),
    shape.gives(placing, order)

  spec group = groups[at]
  spec row = sorted_by_start(shape.at(group).parts, starts)
  claim shape.can_lay(group, row, starts)
    and placing.at(group).start == if row.size > 0 { start_in(starts, row[0]) } else { 0 }

  owners_come_first(shape, groups)
  prove every part in row { placing.at(part).start == start_in(starts, part) } by {
    if part >= shape.size { prove groups.has(part) and index_in(groups, part) > at }
  }

  row_is_tiled(shape, placing, order, group, row)
}

proof fn laid_is_tiled(shape: Shape, group: Id, starts: [Size]) {
  require shape.is_tree(), shape.is_group(group), shape.is_laid(group, starts)

  spec row = sorted_by_start(shape.at(group).parts, starts)
  claim every i, part in row {
    start_in(starts, part) == start_in(starts, group) + total_in(shape.weights, row[..i])
  }

  claim every part in row {
    start_in(starts, group) <= start_in(starts, part)
      and start_in(starts, part) + shape.weight(part)
        <= start_in(starts, group) + shape.weight(group)
  }

  claim every j in 0..row.size {
    every i in 0..j {
      start_in(starts, row[i]) + shape.weight(row[i]) <= start_in(starts, row[j])
    }
  }

  prove every i in 0..row.size {
    start_in(starts, row[i]) == start_in(starts, group) + total_in(shape.weights, row[..i])
  }

  prove every i in 0..row.size {
    start_in(starts, group) <= start_in(starts, row[i])
      and start_in(starts, row[i]) + shape.weight(row[i])
        <= start_in(starts, group) + shape.weight(group)
  } by {
    total_of_prefix(shape.weights, row, i, row.size)
  }
}

spec fn Shape.placing_at(self, starts: [Size]) -> Placing {
  opaque

  require @has_root()
  claim every node: Id {
    if @at(node).is_live { result.at(node) == @stretch_at(starts, node) }
  }

  Placing { stretches: ids_below(@nodes.size).map(node => @stretch_at(starts, node)) }
}

spec fn Shape.stretch_at(self, starts: [Size], node: Id) -> Stretch {
  (start, parts) = (start_in(starts, node), @at(node).parts)
  Stretch {
    start,
    end: start + @weight(node),
    is_backward: sorted_by_start(parts, starts) != parts,
  }
}

proof fn laid_is_inside(shape: Shape, starts: [Size], node: Id) {
  require shape.is_tree(),
    shape.at(node).is_live,
    every group: Id {
      if shape.is_group(group) { shape.is_laid(group, starts) }
    }

  decreases shape.height(node)
  claim start_in(starts, shape.size) <= start_in(starts, node)
  claim if node != shape.size {
    shape.placing_at(starts).is_inside(node, shape.at(node).owner)
  }

  if node != shape.size {
    owner = shape.at(node).owner
    laid_is_inside(shape, starts, owner)
    laid_is_tiled(shape, owner, starts)
    permuted_parts(shape, owner, sorted_by_start(shape.at(owner).parts, starts))
  }
}

proof fn laid_is_in_line(shape: Shape, starts: [Size], a: Id, b: Id) {
  spec group = shape.at(a).owner

  require shape.is_tree(),
    shape.is_part(a),
    shape.is_part_of(b, group),
    shape.at(a).index < shape.at(b).index,
    shape.is_laid(group, starts)

  claim shape.are_in_line(shape.placing_at(starts), a, b)

  parts = shape.at(group).parts
  row = sorted_by_start(parts, starts)
  laid_is_tiled(shape, group, starts)
  permuted_parts(shape, group, row)
  prove row[index_in(row, a)] == a and row[index_in(row, b)] == b
  if row == parts {
    prove row[shape.at(a).index] == a and row[shape.at(b).index] == b
  }

  if row == parts.reversed() {
    prove row[row.size - 1 - shape.at(a).index] == a and row[row.size - 1 - shape.at(b).index] == b
  }
}

pub proof fn laying_ends(shape: Shape, groups: [Id], starts: [Size], order: [Id]) {
  require shape.is_tree(), shape.lists_groups(groups), shape.is_laying(groups, 0, starts, order)
  claim shape.is_laid_out(starts, order) and shape.admits(order)

  placing = shape.placing_at(starts)
  prove shape.has_leaf_starts(starts, order) and every group: Id {
    if shape.is_group(group) { shape.is_laid(group, starts) }
  }

  if shape.size > 0 { laid_is_inside(shape, starts, order[0]) }
  prove every node: Id {
    if shape.is_part(node) { placing.is_inside(node, shape.at(node).owner) }
  } by {
    laid_is_inside(shape, starts, node)
  }

  prove every a: Id {
    every b: Id {
      if shape.is_part(a)
          and shape.is_part_of(b, shape.at(a).owner)
          and shape.at(a).index < shape.at(b).index {
        shape.are_in_line(placing, a, b)
      }
    }
  } by {
    laid_is_in_line(shape, starts, a, b)
  }

  order_has_every_leaf(order, shape.size)
  prove placing.shows(order)
}

// Every group has been sorted by the starts, so the tree has the order that they came from.
pub proof fn laid_out_is_arranged(before: Shape, shape: Shape, starts: [Size], order: [Id]) {
  require before.is_tree(),
    shape.is_tree(),
    shape.has_nodes_of(before),
    before.is_laid_out(starts, order)
  require every group: Id {
    if before.is_group(group) {
      shape.at(group).parts == sorted_by_start(before.at(group).parts, starts)
    }
  }

  claim shape.arrangement() == order

  prove every leaf in order { shape.start(leaf) == start_in(starts, leaf) } by {
    starts_are_taken(before, shape, starts, order, leaf)
  }

  arrangement_is_valid(shape)
}

proof fn starts_are_taken(before: Shape, shape: Shape, starts: [Size], order: [Id], node: Id) {
  require before.is_tree(),
    shape.is_tree(),
    shape.has_nodes_of(before),
    before.is_laid_out(starts, order),
    shape.at(node).is_live
  require every group: Id {
    if before.is_group(group) {
      shape.at(group).parts == sorted_by_start(before.at(group).parts, starts)
    }
  }

  decreases shape.height(node)
  claim shape.start(node) == start_in(starts, node)

  if node != shape.size {
    starts_are_taken(before, shape, starts, order, shape.at(node).owner)
    laid_is_tiled(before, shape.at(node).owner, starts)
  }
}
