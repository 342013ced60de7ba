// The positions that a leaf can take. Each group around it puts some of its other leaves ahead of
// it, whatever the other groups do, and its position is the sum of those.

part of tree

// A group around a leaf. `before` and `after` count the leaves on each side of the part that holds
// it.
type Level { group: Id, part: Id, before: Size, after: Size }

// Lists the groups around a leaf, from the inside out.
fn Tree.levels(self, leaf: Id) -> List<Level> {
  proved require @is_valid(), leaf < @size
  claim climbs(@shape, result, leaf, @size)

  var levels = List<Level>(), part = leaf
  while part != @root() {
    invariant @shape.at(part).is_live and climbs(@shape, levels, leaf, part)

    place = @place(part)
    after = @rows.weight(place.owner) - @rows.weight(part) - place.offset
    levels.push(Level { group: place.owner, part, before: place.offset, after })
    part = place.owner
  }

  levels
}

internal fn Tree.earliest(self, leaf: Id) -> Size {
  proved require @is_valid(), leaf < @size
  claim result == @shape.reach(leaf, [])

  levels = @levels(leaf)
  proof levels_add_up(@shape, levels, leaf)
  levels.sum(level => match @group(level.group).kind {
    :free => 0
    :reversible => min(level.before, level.after)
  })
}

// The mirror image of a valid order is valid too.
internal fn Tree.latest(self, leaf: Id) -> Size {
  proved require @is_valid(), leaf < @size
  claim result == @size - 1 - @shape.reach(leaf, [])

  @size - 1 - @earliest(leaf)
}

// A choice that puts `size` more leaves ahead of a leaf than it has at its earliest. `node` is a
// part that goes ahead of it in a free group, or a reversible group that turns its longer side
// forward.
type Step { node: Id, size: Size }

fn Tree.steps(self, leaf: Id) -> List<Step> {
  proved require @is_valid(), leaf < @size
  claim are_all_steps(@shape, leaf, result)

  var steps = List<Step>()
  levels = @levels(leaf)
  for done, level in levels {
    invariant are_steps_inside(@shape, leaf, reached(levels, leaf, done), steps)

    spec inner = steps
    (own, _) = @steps_at(level)
    steps.extend(own)
    proof steps_go_up(@shape, leaf, level.part, inner, own, steps)
  }

  steps
}

// Returns the steps that one level offers, and how many of them have been taken.
fn Tree.steps_at(self, level: Level) -> (List<Step>, Size) {
  proved require @is_valid(), is_level(@shape, level)
  claim are_steps_of(@shape, level.part, result.0)
  claim are_steps_in_row(@shape, level.part, result.0, result.1)

  Level { group, part, before, after } = level
  if @group(group).kind == :reversible {
    if before == after { return ([], 0) }
    return (
      [Step { node: group, size: (before - after).abs() }],
      if before > after { 1 } else { 0 },
    )
  }

  var others = @parts_of(group)
  index = @place(part).index
  others.remove(index)
  steps = others.map(node => Step { node, size: @rows.weight(node) })
  proof siblings_are_steps(@shape, part, steps)
  (steps, index)
}

internal fn Tree.positions(self, leaf: Id) -> List<Size> {
  proved require @is_valid(), leaf < @size
  claim every position: Size { result.has(position) == @shape.can_be_at(leaf, position) }
  claim every i in 1..result.size { result[i - 1] < result[i] }

  earliest = @earliest(leaf)
  sums.totals(@step_sizes(leaf)).map(total => earliest + total)
}

// Says whether some valid order has the leaf at this position.
internal fn Tree.can_put(self, leaf: Id, position: Size) -> Bool {
  proved require @is_valid(), leaf < @size
  claim result == @shape.can_be_at(leaf, position)

  sums.makes(@step_sizes(leaf), position - @earliest(leaf))
}

// Lists the sizes of a leaf's steps, in rising order.
fn Tree.step_sizes(self, leaf: Id) -> List<Size> {
  proved require @is_valid(), leaf < @size
  claim every position: Size {
    @shape.can_be_at(leaf, position)
      == sums.can_make(result, result.size, position - @shape.reach(leaf, []))
  }

  steps = @steps(leaf)
  spec unsorted = steps
  by_size = steps.sorted_by(step => step.size)
  sizes = by_size.map(step => step.size)
  proof {
    shape.first_and_last_places(@shape, leaf)
    steps_give_places(@shape, leaf, unsorted)
    sizes_stand_for_steps(unsorted, by_size, sizes)
  }

  sizes
}

internal fn Tree.move_to(edit self, leaf: Id, position: Int) fails Refusal {
  proved require @is_valid(), leaf < @size
  claim @is_rearranged(old self)
  claim if fails { identical(self, old self) }
  claim succeeds == (old @shape).can_be_at(leaf, position)
  claim (fails :no_such_position) == not 0 <= position < @size
  claim succeeds or fails :no_such_position or fails :conflict
  claim if succeeds {
    @shape.start(leaf) == position and @shape.is_nearest_to(old @shape, leaf)
  }

  if not 0 <= position < @size { fail :no_such_position }
  if not @slide(leaf, position) { @jump(leaf, position) }
  proof shape.start_is_a_place(old @shape, @shape, leaf)
}

// Of the valid orders that have the leaf at this position, adopts one that changes the shortest
// stretch.
fn Tree.jump(edit self, leaf: Id, position: Size) fails Refusal {
  proved require @is_valid(), leaf < @size
  claim @is_rearranged(old self)
  claim succeeds == (old @shape).can_be_at(leaf, position)
  claim if succeeds {
    @shape.start(leaf) == position and @shape.is_nearest_to(old @shape, leaf)
  } else {
    fails :conflict and identical(self, old self)
  }

  // The search below would refuse this too, but it takes a pass over even a settled order.
  if not @positions(leaf).has(position) { fail :conflict }

  (back, forward) = @ways(leaf)
  proof ways_give_places(@shape, leaf, back, forward)
  chosen = choose_steps(back, forward, position - @position_of(leaf)) else fail :conflict
  spec choice = members(chosen)
  prove @shape.reach(leaf, choice) == position
  levels = @levels(leaf)
  proof shape.moving_begins(@shape, leaf, choice)
  for done, level in levels {
    invariant @is_valid() and @size == old @size
    invariant @shape.is_moving(old @shape, leaf, reached(levels, leaf, done), choice)
    invariant @shape.has_nodes_of(old @shape) and @shape.has_chosen_rows(old @shape, leaf, choice)

    spec before = @shape
    prove is_level(old @shape, level) and level.part == reached(levels, leaf, done)
    proof shape.next_row_is_known(old @shape, before, leaf, level.part, choice)
    match @group(level.group).kind {
      :reversible => if chosen.has(level.group) != (level.before > level.after) {
        @flip(level.group)
      }
      :free => @reorder(level.group, put_ahead(@parts_of(level.group), level.part, chosen))
    }

    prove (old @shape).holds(level.part, leaf)
      and (old @shape).part_with(level.group, leaf) == level.part
    proof shape.moving_goes_on(old @shape, before, @shape, leaf, level.part, choice)
  }

  proof shape.moving_ends(old @shape, @shape, leaf, leaf, choice)
  prove every window: Span {
    if is_best_choice(back, forward, position - (old @shape).start(leaf), choice, window) {
      @shape.is_nearest_to(old @shape, leaf)
    }
  } by {
    best_choice_is_nearest(old @shape, @shape, leaf, back, forward, choice, window)
  }
}

// Puts the chosen parts ahead of this one, and the rest behind it.
fn put_ahead(parts: [Id], part: Id, chosen: Set<Id>) -> List<Id> {
  claim result == shape.with_chosen_ahead(parts, part, members(chosen))

  others = parts.filter(node => node != part)
  others.filter(node => chosen.has(node)) + [part] + others.filter(node => not chosen.has(node))
}
