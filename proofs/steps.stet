// How a leaf's levels and steps add up to its positions.

part of tree

spec fn is_level(tree: Shape, level: Level) -> Bool {
  tree.is_part_of(level.part, level.group)
    and level.before == tree.offset(level.part)
    and level.after == tree.behind(level.part)
}

// The levels lead from one node up to another.
spec fn climbs(tree: Shape, levels: [Level], from: Id, to: Id) -> Bool {
  if levels.size == 0 { return from == to }
  levels[0].part == from
    and levels[levels.size - 1].group == to
    and (every i in 1..levels.size { levels[i].part == levels[i - 1].group })
    and every level in levels { is_level(tree, level) }
}

// The node that's been reached after this many levels.
spec fn reached(levels: [Level], leaf: Id, count: Int) -> Id {
  if 0 < count <= levels.size { levels[count - 1].group } else { leaf }
}

spec fn least_offset(tree: Shape, level: Level) -> Int {
  if tree.at(level.group).kind == :free { 0 } else { min(level.before, level.after) }
}

proof fn levels_add_up(tree: Shape, levels: [Level], node: Id) {
  require tree.is_tree(), climbs(tree, levels, node, tree.size)
  decreases levels.size
  claim levels.sum(level => level.before) == tree.start(node)
  claim levels.sum(level => least_offset(tree, level)) == tree.reach(node, [])

  if levels.size > 0 {
    levels_add_up(tree, levels[1..], levels[0].group)
    shape.chosen_weights(tree, tree.siblings(node), [])
  }
}

// How far the chosen steps go.
spec fn distance_of(steps: [Step], chosen: [Id]) -> Int {
  steps.sum(step => if chosen.has(step.node) { step.size } else { 0 })
}

spec fn can_cover(steps: [Step], distance: Int) -> Bool {
  any chosen: List<Id> { distance_of(steps, chosen) == distance }
}

// These are the steps that a part can take in its group.
spec fn are_steps_of(tree: Shape, part: Id, steps: [Step]) -> Bool {
  group = tree.at(part).owner
  steps.all_distinct(step => step.node)
    and (every step in steps {
      step.node == group or tree.is_part_of(step.node, group) and step.node != part
    })
    and every chosen: List<Id> {
      tree.chosen_offset(part, []) + distance_of(steps, chosen) == tree.chosen_offset(part, chosen)
    }
}

proof fn siblings_are_steps(tree: Shape, part: Id, steps: [Step]) {
  require tree.is_tree(), tree.is_part(part), tree.at(tree.at(part).owner).kind == :free

  spec siblings = tree.siblings(part)

  require steps.size == siblings.size,
    every i, step in steps {
      step.node == siblings[i] and step.size == tree.weight(step.node)
    }

  claim are_steps_of(tree, part, steps)

  shape.chosen_weights(tree, siblings, [])
  prove every chosen: List<Id> {
    distance_of(steps, chosen) == tree.chosen_weight(siblings, chosen)
  } by {
    weighed_steps(tree, steps, siblings, chosen)
  }
}

proof fn weighed_steps(tree: Shape, steps: [Step], nodes: [Id], chosen: [Id]) {
  require steps.size == nodes.size,
    every i, step in steps {
      step.node == nodes[i] and step.size == tree.weight(step.node)
    }

  claim distance_of(steps, chosen) == tree.chosen_weight(nodes, chosen)

  if steps.size > 0 {
    weighed_steps(tree, steps[..steps.size - 1], nodes[..nodes.size - 1], chosen)
  }
}

// These are all the steps that a leaf can take inside this node.
spec fn are_steps_inside(tree: Shape, leaf: Id, node: Id, steps: [Step]) -> Bool {
  opaque
  steps.all_distinct(step => step.node)
    and (every step in steps {
      step.node == node
        or tree.is_part(step.node) and tree.rank(tree.at(step.node).owner) <= tree.rank(node)
    })
    and every chosen: List<Id> {
      distance_of(steps, chosen)
        == tree.reach(leaf, chosen)
          - tree.reach(leaf, [])
          - (tree.reach(node, chosen) - tree.reach(node, []))
    }
}

proof fn steps_are_permuted(a: [Step], b: [Step]) {
  require is_permutation(a, b)
  claim a.all_distinct(step => step.node) == b.all_distinct(step => step.node)
  claim every step in a { b.has(step) }
  claim every chosen: List<Id> { distance_of(a, chosen) == distance_of(b, chosen) }
}

proof fn steps_go_up(tree: Shape, leaf: Id, part: Id, inner: [Step], own: [Step], all: [Step]) {
  require tree.is_tree(),
    tree.is_part(part),
    are_steps_inside(tree, leaf, part, inner),
    are_steps_of(tree, part, own),
    is_permutation(all, inner + own)
  claim are_steps_inside(tree, leaf, tree.at(part).owner, all)

  group = tree.at(part).owner
  steps_are_permuted(all, inner + own)
  prove every a in inner {
    every b in own { a.node != b.node }
  }

  prove (inner + own).all_distinct(step => step.node)

  prove every chosen: List<Id> {
    tree.reach(part, chosen) == tree.reach(group, chosen) + tree.chosen_offset(part, chosen)
  }
}

// Each choice among these steps moves the leaf that far from its earliest position.
spec fn are_all_steps(tree: Shape, leaf: Id, steps: [Step]) -> Bool {
  steps.all_distinct(step => step.node) and every chosen: List<Id> {
    tree.reach(leaf, []) + distance_of(steps, chosen) == tree.reach(leaf, chosen)
  }
}

proof fn steps_give_places(tree: Shape, leaf: Id, steps: [Step]) {
  require tree.is_tree(), leaf < tree.size, are_all_steps(tree, leaf, steps)
  claim every position: Int {
    tree.can_be_at(leaf, position) == can_cover(steps, position - tree.reach(leaf, []))
  }

  shape.places_are_reaches(tree, leaf)
}

// Choosing some of the steps goes as far as they add up to.
proof fn some_steps(steps: [Step], picked: [Step], chosen: [Id]) {
  require steps.all_distinct(step => step.node),
    picked.all_distinct(step => step.node),
    every step in picked { steps.has(step) }
  require every node: Id {
    chosen.has(node) == any step in picked { step.node == node }
  }

  decreases picked.size
  claim distance_of(steps, chosen) == picked.sum(step => step.size)

  if picked.size > 0 {
    rest = picked[..picked.size - 1]
    some_steps(steps, rest, rest.map(step => step.node))
  }
}

proof fn covered_is_made(steps: [Step], sizes: [Size], count: Int, chosen: [Id]) {
  require sizes == steps.map(step => step.size), 0 <= count <= steps.size
  decreases count
  claim sums.can_make(sizes, count, distance_of(steps[..count], chosen))

  if count > 0 { covered_is_made(steps, sizes, count - 1, chosen) }
}

// Some of the first steps that make a total, if any do.
spec fn making(steps: [Step], sizes: [Size], count: Int, total: Int) -> [Step] {
  decreases count

  if not 0 < count <= steps.size { return [] }
  if sums.can_make(sizes, count - 1, total) { return making(steps, sizes, count - 1, total) }
  making(steps, sizes, count - 1, total - steps[count - 1].size) + [steps[count - 1]]
}

proof fn making_makes(steps: [Step], sizes: [Size], count: Int, total: Int) {
  require sizes == steps.map(step => step.size),
    0 <= count <= steps.size,
    steps.all_distinct(step => step.node),
    sums.can_make(sizes, count, total)

  spec picked = making(steps, sizes, count, total)

  decreases count

  claim picked.size <= count
    and picked.sum(step => step.size) == total
    and picked.all_distinct(step => step.node)
  claim every step in picked {
    any i in 0..count { steps[i] == step }
  }

  if count > 0 {
    if sums.can_make(sizes, count - 1, total) {
      making_makes(steps, sizes, count - 1, total)
    } else {
      making_makes(steps, sizes, count - 1, total - steps[count - 1].size)
    }
  }
}

// The search for totals answers whether some steps cover a distance.
proof fn sizes_stand_for_steps(steps: [Step], sorted: [Step], sizes: [Size]) {
  require steps.size <= Size.max_items()
  require steps.all_distinct(step => step.node),
    is_permutation(sorted, steps),
    sizes == sorted.map(step => step.size)
  claim every chosen: List<Id> { sums.can_make(sizes, sizes.size, distance_of(steps, chosen)) } by {
    covered_is_made(sorted, sizes, sizes.size, chosen)
  }

  claim every total: Int {
    if sums.can_make(sizes, sizes.size, total) { can_cover(steps, total) }
  } by {
    picked = making(sorted, sizes, sizes.size, total)
    making_makes(sorted, sizes, sizes.size, total)
    some_steps(steps, picked, picked.map(step => step.node))
  }
}
