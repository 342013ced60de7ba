// The positions that a leaf can take. Each comes from a choice of nodes: parts of free groups that
// go ahead of it, and reversible groups that turn their longer side forward.

part of shape

pub spec fn Shape.can_be_at(self, leaf: Id, position: Int) -> Bool {
  opaque
  any order: List<Id> {
    @admits(order) and 0 <= position < order.size and order[position] == leaf
  }
}

// The weight of the parts behind this one in its group.
pub spec fn Shape.behind(self, node: Id) -> Int {
  @weight(@at(node).owner) - @weight(node) - @offset(node)
}

pub spec fn Shape.chosen_weight(self, parts: [Id], chosen: [Id]) -> Int {
  parts.sum(part => if chosen.has(part) { weight_in(@weights, part) } else { 0 })
}

pub spec fn Shape.siblings(self, node: Id) -> [Id] {
  (parts, index) = (@at(@at(node).owner).parts, @at(node).index)
  if 0 <= index < parts.size { parts[..index] + parts[index + 1..] } else { [] }
}

// The offset that the choice gives a part in its group.
pub spec fn Shape.chosen_offset(self, node: Id, chosen: [Id]) -> Int {
  group = @at(node).owner
  if @at(group).kind == :free { return @chosen_weight(@siblings(node), chosen) }
  if chosen.has(group) {
    max(@offset(node), @behind(node))
  } else {
    min(@offset(node), @behind(node))
  }
}

// The start that the choice gives a node.
pub spec fn Shape.reach(self, node: Id, chosen: [Id]) -> Int {
  decreases @height(node)

  if @can_climb(node) {
    @reach(@at(node).owner, chosen) + @chosen_offset(node, chosen)
  } else {
    0
  }
}

pub proof fn chosen_weights(shape: Shape, parts: [Id], chosen: [Id]) {
  spec weight = shape.chosen_weight(parts, chosen)
  claim 0 <= weight <= total_in(shape.weights, parts)
  claim if every part in parts { chosen.has(part) } { weight == total_in(shape.weights, parts) }
  claim if every part in parts { not chosen.has(part) } { weight == 0 }

  if parts.size > 0 { chosen_weights(shape, parts[..parts.size - 1], chosen) }
}

// Choosing nothing gives the first start, and choosing everything gives its mirror image.
pub proof fn reach_is_bounded(shape: Shape, node: Id, chosen: [Id]) {
  require shape.is_tree(), shape.at(node).is_live

  spec last = shape.size - shape.weight(node) - shape.reach(node, [])

  decreases shape.height(node)

  claim 0 <= shape.reach(node, []) <= shape.reach(node, chosen) <= last
  claim if every other: Id { not shape.at(other).is_live or chosen.has(other) } {
    shape.reach(node, chosen) == last
  }

  if node != shape.size {
    group = shape.at(node).owner
    reach_is_bounded(shape, group, chosen)
    offsets_rise(shape, group)
    chosen_weights(shape, shape.siblings(node), chosen)
    chosen_weights(shape, shape.siblings(node), [])
    prove total_in(shape.weights, shape.siblings(node)) == shape.weight(group) - shape.weight(node)
  }
}

// The choice that a placing has made about a leaf.
pub spec fn Shape.choice_in(self, placing: Placing, leaf: Id) -> [Id] {
  opaque

  require @has_root()
  claim every node: Id {
    if @at(node).is_live { result.has(node) == @is_chosen_in(placing, leaf, node) }
  } by {
    if @at(node).is_live { prove ids_below(@nodes.size)[node] == node }
  }

  ids_below(@nodes.size).filter(node => @is_chosen_in(placing, leaf, node))
}

pub spec fn Shape.is_chosen_in(self, placing: Placing, leaf: Id, node: Id) -> Bool {
  if not @holds(node, leaf) { return placing.is_before(node, leaf) }
  (outer, inner) = (placing.at(node), placing.at(@part_with(node, leaf)))
  inner.start - outer.start > outer.end - inner.end
}

proof fn placing_has_reach(shape: Shape, placing: Placing, order: [Id], leaf: Id, node: Id) {
  require shape.is_tree(),
    shape.gives(placing, order),
    shape.at(node).is_live,
    shape.holds(node, leaf)
  decreases shape.height(node)
  claim placing.at(node).start == shape.reach(node, shape.choice_in(placing, leaf))

  if node != shape.size {
    group = shape.at(node).owner
    placing_has_reach(shape, placing, order, leaf, group)
    if shape.at(group).kind == :free {
      free_offset(shape, placing, order, leaf, node)
    } else {
      reversible_offset(shape, placing, order, leaf, node)
    }
  }
}

proof fn free_offset(shape: Shape, placing: Placing, order: [Id], leaf: Id, node: Id) {
  spec group = shape.at(node).owner

  require shape.is_tree(), shape.gives(placing, order), shape.is_part(node), shape.holds(node, leaf)

  spec chosen = shape.choice_in(placing, leaf)
  claim placing.at(node).start - placing.at(group).start
    == shape.chosen_weight(shape.siblings(node), chosen)

  row = shape.row_in(placing, group)
  permuted_parts(shape, group, row)
  row_is_tiled(shape, placing, order, group, row)
  parts_are_apart(shape, placing, group)
  held_is_inside(shape, placing, node, leaf)
  at = index_in(row, node)
  prove row[at] == node
  prove every index, part in row { index == at or chosen.has(part) == (index < at) } by {
    prove placing.is_inside(part, group) and (index == at or not shape.holds(part, leaf))
  }

  chosen_weights(shape, row[..at], chosen)
  chosen_weights(shape, row[at + 1..], chosen)
  permutation_sum(row, shape.at(group).parts, part => if chosen.has(part) {
    weight_in(shape.weights, part)
  } else {
    0
  })
}

proof fn reversible_offset(shape: Shape, placing: Placing, order: [Id], leaf: Id, node: Id) {
  spec group = shape.at(node).owner

  require shape.is_tree(),
    shape.gives(placing, order),
    shape.is_part(node),
    shape.holds(node, leaf),
    shape.at(group).kind == :reversible

  claim placing.at(node).start - placing.at(group).start
    == shape.chosen_offset(node, shape.choice_in(placing, leaf))

  (row, parts, index) = (shape.row_in(placing, group), shape.at(group).parts, shape.at(node).index)
  row_is_tiled(shape, placing, order, group, row)
  is_tight(shape, placing, order, node)
  if group != shape.size { is_tight(shape, placing, order, group) }
  reversed_offset(shape, node)
  prove placing.at(node).start - placing.at(group).start
    == if placing.at(group).is_backward { shape.behind(node) } else { shape.offset(node) }
  prove shape.holds(group, leaf) and shape.part_with(group, leaf) == node
}

pub proof fn reversed_offset(shape: Shape, node: Id) {
  require shape.is_tree(), shape.is_part(node)

  spec (parts, index) = (shape.at(shape.at(node).owner).parts, shape.at(node).index)
  claim total_in(shape.weights, parts.reversed()[..parts.size - 1 - index]) == shape.behind(node)

  prove parts.reversed()[..parts.size - 1 - index] == parts[index + 1..].reversed()
}

pub spec fn with_chosen_ahead(parts: [Id], part: Id, chosen: [Id]) -> [Id] {
  others = parts.filter(node => node != part)
  others.filter(node => chosen.has(node)) + [part] + others.filter(node => not chosen.has(node))
}

// The order that the choice gives a part's group.
pub spec fn Shape.chosen_row(self, node: Id, chosen: [Id]) -> [Id] {
  group = @at(node).owner
  parts = @at(group).parts
  if @at(group).kind == :free { return with_chosen_ahead(parts, node, chosen) }
  if chosen.has(group) != (@offset(node) > @behind(node)) { parts.reversed() } else { parts }
}

proof fn chosen_row_has_offset(shape: Shape, node: Id, chosen: [Id]) {
  require shape.is_tree(), shape.is_part(node)

  spec (group, row) = (shape.at(node).owner, shape.chosen_row(node, chosen))
  claim shape.can_reorder(group, row)
  claim any index, part in row {
    part == node and total_in(shape.weights, row[..index]) == shape.chosen_offset(node, chosen)
  }

  (parts, index) = (shape.at(group).parts, shape.at(node).index)
  if shape.at(group).kind == :free {
    prove parts == parts[..index] + [node] + parts[index + 1..]
    prove parts[..index].filter(other => other != node) == parts[..index]
      and parts[index + 1..].filter(other => other != node) == parts[index + 1..]
    prove parts.filter(other => other != node) == shape.siblings(node)
    prove is_permutation(shape.siblings(node) + [node], parts)
    ahead = shape.siblings(node).filter(other => chosen.has(other))
    prove row[ahead.size] == node and row[..ahead.size] == ahead
    prove total_in(shape.weights, ahead) == shape.chosen_offset(node, chosen)
  } else {
    reversed_offset(shape, node)
    prove parts[index] == node and parts.reversed()[parts.size - 1 - index] == node
  }
}

// The groups around the leaf have their chosen order, from the innermost up to this node.
pub spec fn Shape.is_moving(self, before: Shape, leaf: Id, node: Id, chosen: [Id]) -> Bool {
  opaque
  @is_tree()
    and @has_nodes_of(before)
    and have_same_orders(before, self)
    and before.at(node).is_live
    and before.holds(node, leaf)
    and (every group: Id {
      if before.is_group(group) and before.rank(group) > before.rank(node) {
        @at(group).parts == before.at(group).parts
      }
    })
    and every part: Id {
      if before.is_part(part)
          and before.holds(part, leaf)
          and before.rank(part) < before.rank(node) {
        @offset(part) == before.chosen_offset(part, chosen)
      }
    }
}

pub proof fn moving_begins(shape: Shape, leaf: Id, chosen: [Id]) {
  require shape.is_tree(), leaf < shape.size
  claim shape.is_moving(shape, leaf, leaf, chosen)
}

// Of two nodes with a leaf in common, the lower is inside the other.
pub proof fn holders_nest(shape: Shape, a: Id, b: Id, leaf: Id) {
  require shape.is_tree(),
    shape.at(a).is_live,
    shape.at(b).is_live,
    shape.holds(a, leaf),
    shape.holds(b, leaf),
    a != b,
    shape.rank(a) <= shape.rank(b)
  decreases shape.height(a) + shape.height(b)
  claim shape.is_part(a) and shape.rank(shape.at(a).owner) <= shape.rank(b)

  (above_a, above_b) = (shape.at(a).owner, shape.at(b).owner)
  if shape.rank(b) < shape.rank(above_a) {
    holders_nest(shape, b, above_a, leaf)
    holders_nest(shape, a, above_b, leaf)
    holders_nest(shape, above_a, above_b, leaf)
  }
}

pub proof fn next_row_is_known(before: Shape, shape: Shape, leaf: Id, node: Id, chosen: [Id]) {
  require before.is_tree(), before.is_part(node), shape.is_moving(before, leaf, node, chosen)

  spec group = before.at(node).owner
  claim shape.is_tree() and shape.has_nodes_of(before) and have_same_orders(before, shape)
  claim shape.at(group).parts == before.at(group).parts
    and shape.can_reorder(group, before.chosen_row(node, chosen))

  chosen_row_has_offset(before, node, chosen)
}

pub proof fn moving_goes_on(
  before: Shape,
  shape: Shape,
  after: Shape,
  leaf: Id,
  node: Id,
  chosen: [Id],
) {
  spec group = before.at(node).owner

  require before.is_tree(), before.is_part(node), shape.is_moving(before, leaf, node, chosen)
  require after.is_tree(), after.is_reordering_of(shape, group, before.chosen_row(node, chosen))

  claim after.is_moving(before, leaf, group, chosen)

  chosen_row_has_offset(before, node, chosen)
  prove after.has_nodes_of(before) and after.is_group(group)
  prove after.offset(node) == before.chosen_offset(node, chosen)
  prove every part: Id {
    if before.is_part(part)
        and before.holds(part, leaf)
        and before.rank(part) < before.rank(group)
        and part != node {
      after.offset(part) == before.chosen_offset(part, chosen)
    }
  } by {
    if before.rank(node) <= before.rank(part) { holders_nest(before, node, part, leaf) }
    prove before.rank(part) < before.rank(node) and before.at(part).owner != group
    prove after.offset(part) == shape.offset(part)
  }
}

pub proof fn moving_ends(before: Shape, shape: Shape, leaf: Id, node: Id, chosen: [Id]) {
  require before.is_tree(),
    shape.is_moving(before, leaf, before.size, chosen),
    before.at(node).is_live,
    before.holds(node, leaf)
  decreases before.height(node)
  claim shape.start(node) == before.reach(node, chosen)
  claim shape.is_tree() and shape.size == before.size and have_same_orders(before, shape)

  if node != before.size {
    moving_ends(before, shape, leaf, before.at(node).owner, chosen)
  }
}

proof fn can_finish_moving(before: Shape, shape: Shape, leaf: Id, node: Id, chosen: [Id]) {
  require before.is_tree(), shape.is_moving(before, leaf, node, chosen), leaf < before.size
  decreases before.height(node)
  claim before.can_be_at(leaf, before.reach(leaf, chosen))

  if node == before.size {
    moving_ends(before, shape, leaf, leaf, chosen)
    arrangement_is_valid(shape)
  } else {
    (group, row) = (before.at(node).owner, before.chosen_row(node, chosen))
    next_row_is_known(before, shape, leaf, node, chosen)
    reordering_keeps_orders(shape, group, row)
    moving_goes_on(before, shape, shape.reordered(group, row), leaf, node, chosen)
    can_finish_moving(before, shape.reordered(group, row), leaf, group, chosen)
  }
}

// A leaf can be at just the positions that some choice gives it.
pub proof fn places_are_reaches(shape: Shape, leaf: Id) {
  require shape.is_tree(), leaf < shape.size
  claim every chosen: List<Id> { shape.can_be_at(leaf, shape.reach(leaf, chosen)) } by {
    can_finish_moving(shape, shape, leaf, leaf, chosen)
  }

  claim every position: Int {
    if shape.can_be_at(leaf, position) {
      any chosen: List<Id> { shape.reach(leaf, chosen) == position }
    }
  } by {
    prove every placing: Placing {
      every order: List<Id> {
        if shape.gives(placing, order) {
          placing.at(leaf).start == shape.reach(leaf, shape.choice_in(placing, leaf))
        }
      }
    } by {
      placing_has_reach(shape, placing, order, leaf, leaf)
    }
  }
}

pub proof fn first_and_last_places(shape: Shape, leaf: Id) {
  require shape.is_tree(), leaf < shape.size

  spec first = shape.reach(leaf, [])
  claim shape.can_be_at(leaf, first) and shape.can_be_at(leaf, shape.size - 1 - first)
  claim every position: Int {
    if shape.can_be_at(leaf, position) { first <= position <= shape.size - 1 - first }
  }

  places_are_reaches(shape, leaf)
  prove every chosen: List<Id> { first <= shape.reach(leaf, chosen) <= shape.size - 1 - first } by {
    reach_is_bounded(shape, leaf, chosen)
  }

  all = ids_below(shape.nodes.size)

  reach_is_bounded(shape, leaf, all)
}

// Wherever a rearrangement has left a leaf, it could be there.
pub proof fn start_is_a_place(before: Shape, after: Shape, leaf: Id) {
  require after.is_tree(), have_same_orders(before, after), leaf < after.size
  claim before.can_be_at(leaf, after.start(leaf))

  arrangement_is_valid(after)
}

// However a group is placed, a part is no nearer to either end than its least offset.
pub proof fn placed_offset_is_bounded(shape: Shape, placing: Placing, order: [Id], part: Id) {
  require shape.is_tree(), shape.gives(placing, order), shape.is_part(part)

  spec group = shape.at(part).owner
  spec least = if shape.at(group).kind == :free {
    0
  } else {
    min(shape.offset(part), shape.behind(part))
  }

  claim least
    <= placing.at(part).start - placing.at(group).start
    <= shape.offset(part) + shape.behind(part) - least

  is_tight(shape, placing, order, part)
  if shape.at(group).kind == :reversible {
    row_is_tiled(shape, placing, order, group, shape.row_in(placing, group))
    reversed_offset(shape, part)
  }
}
