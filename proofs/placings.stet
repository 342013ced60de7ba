// What every placing of a tree has in common.

part of shape

pub proof fn holds_only_leaves(shape: Shape, node: Id, leaf: Id) {
  require shape.is_tree(), shape.at(node).is_live, shape.holds(node, leaf)
  decreases shape.size + 1 - shape.rank(node)
  claim leaf < shape.size

  if node != shape.size { holds_only_leaves(shape, shape.at(node).owner, leaf) }
}

pub proof fn holds_a_leaf(shape: Shape, node: Id) {
  require shape.is_tree(), shape.is_part(node)
  decreases shape.rank(node)
  claim any leaf: Id { shape.holds(node, leaf) }

  if node >= shape.size { holds_a_leaf(shape, shape.at(node).parts[0]) }
}

pub proof fn held_is_inside(shape: Shape, placing: Placing, node: Id, leaf: Id) {
  require shape.is_tree(), shape.fits(placing), shape.at(node).is_live, shape.holds(node, leaf)
  decreases shape.rank(node)
  claim placing.is_inside(leaf, node)

  if node >= shape.size {
    prove every part: Id {
      if shape.is_part_of(part, node) and shape.holds(part, leaf) { placing.is_inside(leaf, node) }
    } by {
      held_is_inside(shape, placing, part, leaf)
    }
  }
}

pub proof fn inside_is_held(shape: Shape, placing: Placing, node: Id, leaf: Id) {
  require shape.is_tree(),
    shape.fits(placing),
    shape.at(node).is_live,
    leaf < shape.size,
    placing.is_inside(leaf, node)
  decreases shape.size + 1 - shape.rank(node)
  claim shape.holds(node, leaf)

  if node != shape.size {
    owner = shape.at(node).owner
    inside_is_held(shape, placing, owner, leaf)
    prove every part: Id {
      if shape.is_part_of(part, owner) and shape.holds(part, leaf) { part == node }
    } by {
      held_is_inside(shape, placing, part, leaf)
    }
  }
}

pub proof fn is_in_range(shape: Shape, placing: Placing, node: Id) {
  require shape.is_tree(), shape.fits(placing), shape.is_part(node)
  decreases shape.size + 1 - shape.rank(node)
  claim placing.is_inside(node, shape.size)

  if shape.at(node).owner != shape.size { is_in_range(shape, placing, shape.at(node).owner) }
}

// A node is full if it lies between two demanded leaves.
pub proof fn between_is_full(
  shape: Shape,
  placing: Placing,
  order: [Id],
  set: [Id],
  a: Id,
  b: Id,
  c: Id,
) {
  require shape.is_tree(), shape.gives(placing, order), is_together(order, set)
  require shape.is_part(a), shape.is_part(b), shape.is_part(c)
  require shape.is_touched(a, set),
    shape.is_touched(c, set),
    placing.is_before(a, b),
    placing.is_before(b, c)
  claim shape.is_full(b, set)

  prove every node: Id {
    every leaf: Id {
      if shape.at(node).is_live and shape.holds(node, leaf) {
        leaf < shape.size and placing.is_inside(leaf, node)
      }
    }
  } by {
    holds_only_leaves(shape, node, leaf)
    held_is_inside(shape, placing, node, leaf)
  }
}
