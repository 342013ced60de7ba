// An order that's only changed inside a window, the positions from..to, can only have taken or
// undone steps whose parts lie inside it.

part of shape

pub spec fn Shape.end(self, node: Id) -> Int { @start(node) + @weight(node) }

pub spec fn Shape.lies_in(self, node: Id, from: Int, to: Int) -> Bool {
  from <= @start(node) and @end(node) <= to
}

pub spec fn agree_outside<T: Exact>(a: [T], b: [T], from: Int, to: Int) -> Bool {
  a.size == b.size
    and every position in 0..a.size { from <= position < to or identical(a[position], b[position]) }
}

// Whether choosing this node moves the leaf.
pub spec fn Shape.is_step(self, leaf: Id, node: Id) -> Bool {
  if @holds(node, leaf) {
    part = @part_with(node, leaf)
    return @is_group(node) and @at(node).kind == :reversible and @offset(part) != @behind(part)
  }

  @is_part(node) and @holds(@at(node).owner, leaf) and @at(@at(node).owner).kind == :free
}

// The part that a step crosses, or else the reversible group that it turns.
pub spec fn Shape.partner(self, leaf: Id, node: Id) -> Id {
  if @holds(node, leaf) { node } else { @part_with(@at(node).owner, leaf) }
}

// Whether the arrangement has made this choice.
pub spec fn Shape.is_taken(self, leaf: Id, node: Id) -> Bool {
  if not @holds(node, leaf) { return @at(node).index < @at(@partner(leaf, node)).index }
  @offset(@part_with(node, leaf)) > @behind(@part_with(node, leaf))
}

// Each step that the choice takes or undoes is inside the window.
pub spec fn Shape.is_within(self, leaf: Id, chosen: [Id], from: Int, to: Int) -> Bool {
  every node: Id {
    if @is_step(leaf, node) and chosen.has(node) != @is_taken(leaf, node) {
      @lies_in(node, from, to) and @lies_in(@partner(leaf, node), from, to)
    }
  }
}

// The order that this placing gives is the arrangement, except inside the window.
pub spec fn Shape.is_changed_in(self, placing: Placing, order: [Id], from: Int, to: Int) -> Bool {
  @is_tree() and @gives(placing, order) and agree_outside(@arrangement(), order, from, to)
}

// A node covers the same leaves wherever it's placed, so it covers the same unchanged positions.
proof fn covers_the_same(shape: Shape, placing: Placing, order: [Id], node: Id, position: Int) {
  require shape.is_tree(), shape.gives(placing, order), shape.at(node).is_live
  require 0 <= position < shape.size, order[position] == shape.arrangement()[position]
  claim (placing.at(node).start <= position < placing.at(node).end)
    == (shape.start(node) <= position < shape.end(node))

  arrangement_is_valid(shape)
  leaf = order[position]
  if shape.holds(node, leaf) {
    held_is_inside(shape, placing, node, leaf)
    held_is_inside(shape, shape.upright(), node, leaf)
  }

  if placing.is_inside(leaf, node) { inside_is_held(shape, placing, node, leaf) }
  if shape.upright().is_inside(leaf, node) { inside_is_held(shape, shape.upright(), node, leaf) }
}

// A node that moves is inside the window, both before and after.
pub proof fn moved_is_inside(
  shape: Shape,
  placing: Placing,
  order: [Id],
  from: Int,
  to: Int,
  node: Id,
) {
  require shape.is_changed_in(placing, order, from, to), shape.at(node).is_live

  spec placed = placing.at(node)
  claim placed.end == placed.start + shape.weight(node)
  claim placed.start == shape.start(node)
    or shape.lies_in(node, from, to) and from <= placed.start and placed.end <= to

  if node != shape.size {
    is_tight(shape, placing, order, node)
    is_in_range(shape, placing, node)
    upright_fits(shape)
    is_in_range(shape, shape.upright(), node)
    (first, last) = (min(placed.start, shape.start(node)), max(placed.end, shape.end(node)) - 1)
    if not from <= first < to { covers_the_same(shape, placing, order, node, first) }
    if not from <= last < to { covers_the_same(shape, placing, order, node, last) }
  }
}

// Turning a reversible group around moves its first part and its last.
pub proof fn turned_is_inside(
  shape: Shape,
  placing: Placing,
  order: [Id],
  from: Int,
  to: Int,
  part: Id,
) {
  spec group = shape.at(part).owner

  require shape.is_changed_in(placing, order, from, to), shape.is_part(part)
  require shape.at(group).kind == :reversible, not shape.lies_in(group, from, to)

  claim placing.at(group).start == shape.start(group)
    and placing.at(part).start == shape.start(part)

  moved_is_inside(shape, placing, order, from, to, group)
  (parts, row) = (shape.at(group).parts, shape.row_in(placing, group))
  row_is_tiled(shape, placing, order, group, row)
  starts_add_up(shape)
  if parts.size >= 2 {
    (first, last) = (parts[0], parts[parts.size - 1])
    prove shape.is_part_of(first, group) and shape.is_part_of(last, group)
    prove shape.start(first) == shape.start(group) and shape.end(last) == shape.end(group)
    moved_is_inside(shape, placing, order, from, to, first)
    moved_is_inside(shape, placing, order, from, to, last)
    prove shape.are_in_line(placing, first, last)
    prove not placing.at(group).is_backward
  }
}

// Two parts that change their order are both inside the window.
proof fn crossed_is_inside(
  shape: Shape,
  placing: Placing,
  order: [Id],
  from: Int,
  to: Int,
  a: Id,
  b: Id,
) {
  require shape.is_changed_in(placing, order, from, to), shape.is_part(a), shape.is_part(b)
  require shape.end(a) <= shape.start(b), placing.is_before(b, a)
  claim shape.lies_in(a, from, to) and shape.lies_in(b, from, to)

  moved_is_inside(shape, placing, order, from, to, a)
  moved_is_inside(shape, placing, order, from, to, b)
}

pub proof fn choice_is_within(
  shape: Shape,
  placing: Placing,
  order: [Id],
  from: Int,
  to: Int,
  leaf: Id,
) {
  require shape.is_changed_in(placing, order, from, to), leaf < shape.size

  spec chosen = shape.choice_in(placing, leaf)
  claim shape.is_within(leaf, chosen, from, to)
  claim shape.reach(leaf, chosen) == placing.at(leaf).start

  placing_has_reach(shape, placing, order, leaf, leaf)
  prove every node: Id {
    if shape.is_step(leaf, node) and chosen.has(node) != shape.is_taken(leaf, node) {
      shape.lies_in(node, from, to) and shape.lies_in(shape.partner(leaf, node), from, to)
    }
  } by {
    step_is_inside(shape, placing, order, from, to, leaf, node)
  }
}

proof fn step_is_inside(
  shape: Shape,
  placing: Placing,
  order: [Id],
  from: Int,
  to: Int,
  leaf: Id,
  node: Id,
) {
  require shape.is_changed_in(placing, order, from, to), shape.is_step(leaf, node)
  require shape.is_chosen_in(placing, leaf, node) != shape.is_taken(leaf, node)
  claim shape.lies_in(node, from, to) and shape.lies_in(shape.partner(leaf, node), from, to)

  starts_add_up(shape)
  if shape.holds(node, leaf) {
    part = shape.part_with(node, leaf)
    if not shape.lies_in(node, from, to) {
      turned_is_inside(shape, placing, order, from, to, part)
      moved_is_inside(shape, placing, order, from, to, node)
    }
  } else {
    (group, part) = (shape.at(node).owner, shape.partner(leaf, node))
    offsets_rise(shape, group)
    parts_are_apart(shape, placing, group)
    held_is_inside(shape, placing, part, leaf)
    if shape.is_taken(leaf, node) {
      crossed_is_inside(shape, placing, order, from, to, node, part)
    } else {
      crossed_is_inside(shape, placing, order, from, to, part, node)
    }
  }
}
