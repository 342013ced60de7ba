// The positions that a leaf can take. Each group around it puts some of its other leaves ahead of
// it, whatever the other groups do, and its position is the sum of those.

part of tree

// A group around a leaf. `before` and `after` count the leaves on each side of the part that holds
// it.
type Level { group: Id, part: Id, before: Size, after: Size }

// Lists the groups around a leaf, from the inside out.
fn Tree.levels(self, leaf: Id) -> List<Level> {
  proved require @is_valid(), leaf < @size
  claim climbs(@shape, result, leaf, @size)

  var levels = List<Level>(), part = leaf
  while part != @root() {
    invariant @shape.at(part).is_live and climbs(@shape, levels, leaf, part)

    place = @place(part)
    after = @rows.weight(place.owner) - @rows.weight(part) - place.offset
    levels.push(Level { group: place.owner, part, before: place.offset, after })
    part = place.owner
  }

  levels
}

// The levels lead from one node up to another.
spec fn climbs(tree: Shape, levels: [Level], from: Id, to: Id) -> Bool {
  if levels.size == 0 { return from == to }
  levels[0].part == from
    and levels[levels.size - 1].group == to
    and (every i in 1..levels.size { levels[i].part == levels[i - 1].group })
    and every level in levels {
      tree.is_part_of(level.part, level.group)
        and level.before == tree.offset(level.part)
        and level.before + tree.weight(level.part) + level.after == tree.weight(level.group)
    }
}

proof fn levels_add_up(tree: Shape, levels: [Level], node: Id) {
  require tree.is_tree(), climbs(tree, levels, node, tree.size)
  decreases levels.size
  claim levels.sum(level => level.before) == tree.start(node)

  if levels.size > 0 { levels_add_up(tree, levels[1..], levels[0].group) }
}

pub fn Tree.earliest(self, leaf: Id) -> Size {
  proved require @is_valid(), leaf < @size

  @levels(leaf).sum(level => match @group(level.group).kind {
    :free => 0
    :reversible => min(level.before, level.after)
  })
}

// The mirror image of a valid order is valid too.
pub fn Tree.latest(self, leaf: Id) -> Size {
  proved require @is_valid(), leaf < @size

  @size - 1 - @earliest(leaf)
}

// A choice that puts `size` more leaves ahead of a leaf than it has at its earliest. `node` is a
// part that goes ahead of it in a free group, or a reversible group that turns its longer side
// forward.
type Step { node: Id, size: Size }

// Lists a leaf's steps in the order that it would take them, sliding from left to right. Those that
// it has taken come first.
fn Tree.steps(self, leaf: Id) -> List<Step> {
  proved require @is_valid(), leaf < @size

  var taken = List<Step>(), untaken = List<Step>()
  for Level { group, part, before, after } in @levels(leaf) {
    match @group(group).kind {
      :reversible => {
        step = Step { node: group, size: (before - after).abs() }
        if before > after { taken.push(step) } else if before < after { untaken.push(step) }
      }
      :free => {
        parts = @parts_of(group)
        index = @place(part).index
        for node in reverse parts[..index] { taken.push(Step { node, size: @rows.weight(node) }) }
        for node in parts[index + 1..] { untaken.push(Step { node, size: @rows.weight(node) }) }
      }
    }
  }

  taken.reversed() + untaken
}

pub fn Tree.positions(self, leaf: Id) -> List<Size> {
  proved require @is_valid(), leaf < @size

  earliest = @earliest(leaf)
  sums.totals(@steps(leaf).map(step => step.size).sorted()).map(total => earliest + total)
}

pub fn Tree.move_to(edit self, leaf: Id, position: Int) fails Refusal {
  proved require @is_valid(), leaf < @size
  claim @is_rearranged(old self)
  claim if fails { identical(self, old self) }

  if not 0 <= position < @size { fail :no_such_position }
  chosen = choose_steps(@steps(leaf), position - @earliest(leaf)) else fail :conflict
  for Level { group, part, before, after } in @levels(leaf) {
    invariant @is_rearranged(old self) and @shape.has_nodes_of(old @shape)

    match @group(group).kind {
      :reversible => if chosen.has(group) != (before > after) { @flip(group) }
      :free => @reorder(group, put_ahead(@parts_of(group), part, chosen))
    }
  }
}

// Puts the chosen parts ahead of this one, and the rest behind it.
fn put_ahead(parts: [Id], part: Id, chosen: Set<Id>) -> List<Id> {
  proved require parts.has(part), parts.all_distinct(node => node)
  claim is_permutation(result, parts)

  others = parts.filter(node => node != part)
  proof shape.counted_once(parts, part)
  prove is_permutation(others + [part], parts)
  others.filter(node => chosen.has(node)) + [part] + others.filter(node => not chosen.has(node))
}

// Returns the nodes of some steps that add up to the distance, or none if no steps do.
fn choose_steps(steps: [Step], distance: Int) -> Set<Id>? {
  // A plain slide disturbs the other leaves least, so it's tried first.
  var count: Size = 0, covered = 0
  while covered < distance and count < steps.size {
    covered += steps[count].size
    count += 1
  }

  if covered == distance { return Set.of(steps[..count].map(step => step.node)) }

  by_size = steps.sorted_by(step => step.size)
  picked = try sums.pick(by_size.map(step => step.size), distance)
  Set.of(picked.map(index => by_size[index].node))
}
