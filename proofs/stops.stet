// How a slide's stops add up to a position.

part of tree

// The part's group has an order that gives it this offset.
spec fn can_stop(tree: Shape, stop: Stop) -> Bool {
  if not tree.is_part(stop.part) { return false }
  if tree.at(tree.at(stop.part).owner).kind == :reversible {
    return stop.offset == tree.offset(stop.part) or stop.offset == tree.behind(stop.part)
  }

  siblings = tree.siblings(stop.part)
  stop.index <= siblings.size and total_in(tree.weights, siblings[..stop.index]) == stop.offset
}

spec fn are_stops(tree: Shape, levels: [Level], stops: [Stop]) -> Bool {
  stops.size == levels.size
    and every i, stop in stops { stop.part == levels[i].part and can_stop(tree, stop) }
}

// The offset that a part gets by taking another's index.
proof fn passing_reaches(tree: Shape, part: Id, other: Id) {
  require tree.is_tree(), tree.is_part(part), tree.is_part_of(other, tree.at(part).owner)

  spec (siblings, index) = (tree.siblings(part), tree.at(other).index)
  spec is_forward = index > tree.at(part).index
  claim is_forward == (tree.offset(other) > tree.offset(part))
  claim if index < tree.at(part).index {
    tree.offset(other) + tree.weight(other) <= tree.offset(part)
  }

  claim 0 <= index <= siblings.size
    and total_in(tree.weights, siblings[..index])
      == tree.offset(other) + if is_forward { tree.weight(other) - tree.weight(part) } else { 0 }

  shape.offsets_rise(tree, tree.at(part).owner)
  (parts, own) = (tree.at(tree.at(part).owner).parts, tree.at(part).index)
  if is_forward {
    prove siblings[..index] == parts[..own] + parts[own + 1..index + 1]
    prove parts[..index + 1] == parts[..own] + [part] + parts[own + 1..index + 1]
    prove total_in(tree.weights, parts[..index + 1]) == tree.offset(other) + tree.weight(other)
    prove total_in(tree.weights, parts[..index + 1])
      == total_in(tree.weights, siblings[..index]) + tree.weight(part)
  } else {
    prove siblings[..index] == parts[..index]
  }
}

proof fn stop_is_reached(before: Shape, after: Shape, stop: Stop) {
  spec (group, siblings) = (before.at(stop.part).owner, before.siblings(stop.part))

  require before.is_tree(), after.is_tree(), can_stop(before, stop)
  require stop.offset != before.offset(stop.part)

  spec row = if before.at(group).kind == :free {
    siblings[..stop.index] + [stop.part] + siblings[stop.index..]
  } else {
    before.at(group).parts.reversed()
  }

  require after.is_reordering_of(before, group, row)

  claim after.offset(stop.part) == stop.offset

  if before.at(group).kind == :free {
    prove row[stop.index] == stop.part and row[..stop.index] == siblings[..stop.index]
  } else {
    shape.reversed_offset(before, stop.part)
    prove row[row.size - 1 - before.at(stop.part).index] == stop.part
  }
}

// No group comes up twice.
proof fn levels_rise(tree: Shape, levels: [Level], node: Id) {
  require tree.is_tree(), climbs(tree, levels, node, tree.size)
  decreases levels.size
  claim every level in levels { tree.rank(node) < tree.rank(level.group) }
  claim levels.all_distinct(level => level.group)

  if levels.size > 0 { levels_rise(tree, levels[1..], levels[0].group) }
}

proof fn stops_add_up(before: Shape, after: Shape, levels: [Level], stops: [Stop], node: Id) {
  require before.is_tree(), after.is_tree(), after.has_nodes_of(before)
  require climbs(before, levels, node, before.size), stops.size == levels.size
  require every i, stop in stops { after.offset(levels[i].part) == stop.offset }
  decreases levels.size
  claim after.start(node) == stops.sum(stop => stop.offset)

  if levels.size > 0 {
    stops_add_up(before, after, levels[1..], stops[1..], levels[0].group)
  }
}
