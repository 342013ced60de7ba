// Why a slide changes the shortest stretch. It only moves a part once the leaf is as far as it can
// go inside that part, so any other order has to move the outermost such part at least as far.

part of tree

// The farthest offset that a level's part can have, going this way.
spec fn far_offset(tree: Shape, level: Level, distance: Int) -> Int {
  least = least_offset(tree, level)
  if distance > 0 { level.before + level.after - least } else { least }
}

// The first number is between 0 and the second.
spec fn is_toward(moved: Int, distance: Int) -> Bool {
  0 <= moved <= distance or distance <= moved <= 0
}

spec fn are_far(tree: Shape, levels: [Level], stops: [Stop], distance: Int, count: Int) -> Bool {
  count <= stops.size
    and count <= levels.size
    and every i in 0..count { stops[i].offset == far_offset(tree, levels[i], distance) }
}

// A part only moves the way that the leaf does, and only if those inside it can go no farther.
spec fn is_sliding(tree: Shape, levels: [Level], stops: [Stop], distance: Int) -> Bool {
  stops.size <= levels.size and every i, stop in stops {
    if stop.offset != levels[i].before {
      is_toward(stop.offset - levels[i].before, distance)
        and are_far(tree, levels, stops, distance, i)
    }
  }
}

// The offsets in its group that going to a stop disturbs.
spec fn passed_start(tree: Shape, stop: Stop) -> Int {
  if tree.at(tree.at(stop.part).owner).kind == :reversible { return 0 }
  min(tree.offset(stop.part), stop.offset)
}

spec fn passed_end(tree: Shape, stop: Stop) -> Int {
  group = tree.at(stop.part).owner
  if tree.at(group).kind == :reversible { return tree.weight(group) }
  max(tree.offset(stop.part), stop.offset) + tree.weight(stop.part)
}

spec fn is_passed(tree: Shape, stop: Stop, part: Id) -> Bool {
  tree.is_part_of(part, tree.at(stop.part).owner)
    and stop.offset != tree.offset(stop.part)
    and passed_start(tree, stop) <= tree.offset(part)
    and tree.offset(part) + tree.weight(part) <= passed_end(tree, stop)
}

// Only the parts that these stops pass have new offsets.
spec fn only_passes(before: Shape, after: Shape, stops: [Stop], count: Int) -> Bool {
  opaque
  0 <= count <= stops.size and every part: Id {
    if before.is_part(part) and after.offset(part) != before.offset(part) {
      any i in 0..count { is_passed(before, stops[i], part) }
    }
  }
}

proof fn unpassed_stays(before: Shape, after: Shape, stop: Stop, part: Id) {
  spec (group, siblings) = (before.at(stop.part).owner, before.siblings(stop.part))

  require before.is_tree(), after.is_tree(), after.has_nodes_of(before), can_stop(before, stop)
  require after.is_change_of(before, group), stop.offset != before.offset(stop.part)
  require before.at(group).kind == :reversible
    or after.at(group).parts == siblings[..stop.index] + [stop.part] + siblings[stop.index..]
  require before.is_part(part), not is_passed(before, stop, part)

  claim after.offset(part) == before.offset(part)

  if before.at(part).owner != group {
    shape.ends_keep_offsets(before, after, part, 0, 0)
    return
  }

  shape.offsets_rise(before, group)
  if before.at(group).kind == :reversible { return }

  (parts, own) = (before.at(group).parts, before.at(stop.part).index)
  other = parts[stop.index]
  prove before.is_part_of(other, group) and before.at(other).index == stop.index
  passing_reaches(before, stop.part, other)
  (low, high) = (min(own, stop.index), max(own, stop.index) + 1)
  prove not low <= before.at(part).index < high
  shape.ends_keep_offsets(before, after, part, low, high)
}

proof fn passing_goes_on(before: Shape, tree: Shape, after: Shape, stops: [Stop], done: Int) {
  require before.is_tree(), tree.has_nodes_of(before), 0 <= done < stops.size
  require stops.all_distinct(stop => before.at(stop.part).owner), before.is_part(stops[done].part)
  require only_passes(before, tree, stops, done)
  require every part: Id {
    if tree.is_part(part) and after.offset(part) != tree.offset(part) {
      is_passed(tree, stops[done], part)
    }
  }

  claim only_passes(before, after, stops, done + 1)
}

// The levels before this one are all inside its part.
proof fn levels_nest(tree: Shape, levels: [Level], leaf: Id, top: Int) {
  require tree.is_tree(),
    climbs(tree, levels, leaf, tree.size),
    leaf < tree.size,
    0 <= top < levels.size

  spec part = levels[top].part

  decreases top

  claim tree.lies_in(leaf, tree.start(part), tree.end(part))
  claim every i in 0..top {
    tree.lies_in(levels[i].group, tree.start(part), tree.end(part))
  }

  if top > 0 { levels_nest(tree, levels, leaf, top - 1) }
}

// No order has the leaf farther into this level's part than the slide has left it.
proof fn far_is_farthest(
  before: Shape,
  after: Shape,
  levels: [Level],
  leaf: Id,
  distance: Int,
  placing: shape.Placing,
  order: [Id],
  top: Int,
) {
  require before.is_tree(),
    after.is_tree(),
    after.has_nodes_of(before),
    before.gives(placing, order)
  require climbs(before, levels, leaf, before.size), 0 <= top < levels.size
  require every i in 0..top {
    after.offset(levels[i].part) == far_offset(before, levels[i], distance)
  }

  spec part = levels[top].part
  spec slid = after.start(leaf) - after.start(part)
  spec placed = placing.at(leaf).start - placing.at(part).start

  decreases top

  claim if distance > 0 { placed <= slid } else { placed >= slid }

  if top > 0 {
    level = levels[top - 1]
    far_is_farthest(before, after, levels, leaf, distance, placing, order, top - 1)
    prove is_level(before, level) and level.group == part
    shape.placed_offset_is_bounded(before, placing, order, level.part)
    prove after.start(level.part) == after.start(part) + after.offset(level.part)
  }
}

// These stops have been made, and nothing else has changed.
spec fn has_slid(
  before: Shape,
  after: Shape,
  levels: [Level],
  stops: [Stop],
  leaf: Id,
  distance: Int,
) -> Bool {
  before.is_tree()
    and after.is_tree()
    and after.has_nodes_of(before)
    and leaf < before.size
    and climbs(before, levels, leaf, before.size)
    and are_stops(before, levels, stops)
    and is_sliding(before, levels, stops, distance)
    and only_passes(before, after, stops, stops.size)
    and every i, stop in stops { after.offset(levels[i].part) == stop.offset }
}

// No part from this level up has moved.
spec fn are_still(levels: [Level], stops: [Stop], count: Int) -> Bool {
  0 <= count <= levels.size
    and stops.size == levels.size
    and every i in count..levels.size { stops[i].offset == levels[i].before }
}

proof fn slide_is_nearest(
  before: Shape,
  after: Shape,
  levels: [Level],
  stops: [Stop],
  leaf: Id,
  distance: Int,
  count: Int,
) {
  spec node = reached(levels, leaf, count)

  require has_slid(before, after, levels, stops, leaf, distance), are_still(levels, stops, count)
  require after.start(node) == before.start(node)
  decreases count

  claim after.is_nearest_to(before, leaf)

  if count == 0 {
    prove after.keeps_to(before, before.start(leaf), before.end(leaf))
    shape.window_is_shortest(before, after, leaf, before.start(leaf), before.end(leaf))
    return
  }

  (level, stop) = (levels[count - 1], stops[count - 1])
  prove is_level(before, level) and level.part == reached(levels, leaf, count - 1)
  prove after.start(level.part) == before.start(node) + stop.offset
  prove before.start(level.part) == before.start(node) + level.before
  if stop.offset == level.before {
    slide_is_nearest(before, after, levels, stops, leaf, distance, count - 1)
    return
  }

  (from, to) =
    (before.start(node) + passed_start(before, stop), before.start(node) + passed_end(before, stop))
  slide_keeps_to(before, after, levels, stops, leaf, distance, count - 1)
  prove every placing: shape.Placing {
    every order: List<Id> {
      every span: Span {
        if before.is_changed_in(placing, order, span.start, span.end)
            and placing.at(leaf).start == after.start(leaf) {
          to - from <= span.end - span.start
        }
      }
    }
  } by {
    far_is_farthest(before, after, levels, leaf, distance, placing, order, count - 1)
    rival_passes_as_much(before, stop, placing, order, span)
  }

  shape.window_is_shortest(before, after, leaf, from, to)
}

proof fn slide_keeps_to(
  before: Shape,
  after: Shape,
  levels: [Level],
  stops: [Stop],
  leaf: Id,
  distance: Int,
  top: Int,
) {
  require has_slid(before, after, levels, stops, leaf, distance),
    top >= 0,
    are_still(levels, stops, top + 1)

  spec start = before.start(levels[top].group)
  spec (from, to) =
    (start + passed_start(before, stops[top]), start + passed_end(before, stops[top]))
  claim after.keeps_to(before, from, to) and before.lies_in(leaf, from, to)

  levels_nest(before, levels, leaf, top)
  shape.starts_add_up(before)
  prove before.lies_in(levels[top].part, from, to)
  prove every i, stop in stops {
    every part: Id {
      if is_passed(before, stop, part) { before.lies_in(part, from, to) }
    }
  } by {
    prove is_level(before, levels[i]) and stop.part == levels[i].part
    shape.offsets_rise(before, levels[i].group)
  }
}

// An order that has a part at least as far on as a stop does disturbs all that the stop passes.
proof fn rival_passes_as_much(
  tree: Shape,
  stop: Stop,
  placing: shape.Placing,
  order: [Id],
  window: Span,
) {
  spec slid = stop.offset - tree.offset(stop.part)

  require tree.is_changed_in(placing, order, window.start, window.end), tree.is_part(stop.part)
  require slid != 0, is_toward(slid, placing.at(stop.part).start - tree.start(stop.part))

  claim passed_end(tree, stop) - passed_start(tree, stop) <= window.end - window.start

  group = tree.at(stop.part).owner
  shape.moved_is_inside(tree, placing, order, window.start, window.end, stop.part)
  if tree.at(group).kind == :reversible and not tree.lies_in(group, window.start, window.end) {
    shape.turned_is_inside(tree, placing, order, window.start, window.end, stop.part)
  }
}
