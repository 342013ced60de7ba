// Putting a group's parts in another order.

part of shape

pub spec fn Shape.reordered(self, group: Id, parts: [Id]) -> Shape {
  opaque

  require @has_root()

  claim result.size == @size and result.weights == @weights and result.nodes.size == @nodes.size
  claim every node: Id {
    if @at(group).is_live { result.at(node) == @reordered_at(group, parts, node) }
  }

  Shape { ..self, nodes: ids_below(@nodes.size).map(node => @reordered_at(group, parts, node)) }
}

pub spec fn Shape.reordered_at(self, group: Id, parts: [Id], node: Id) -> Node {
  own = @at(node)
  Node {
    ..own,
    parts: if node == group { parts } else { own.parts },
    index: if @is_part_of(node, group) { index_in(parts, node) } else { own.index },
  }
}

// The list has each of the group's parts once.
pub spec fn Shape.has_parts(self, group: Id, parts: [Id]) -> Bool {
  parts.size == @at(group).parts.size
    and parts.all_distinct(part => part)
    and (every part in parts { @is_part_of(part, group) })
    and (every part: Id {
      if @is_part_of(part, group) { parts.has(part) }
    })
}

pub proof fn permuted_parts(shape: Shape, group: Id, parts: [Id]) {
  require shape.is_tree(), shape.is_group(group), is_permutation(parts, shape.at(group).parts)
  claim shape.has_parts(group, parts)
}

pub proof fn reordered_is_tree(shape: Shape, group: Id, parts: [Id]) {
  require shape.is_tree(), shape.is_group(group), is_permutation(parts, shape.at(group).parts)

  spec after = shape.reordered(group, parts)
  claim after.is_tree()
  claim every index, part in parts { after.at(part).index == index }

  permuted_parts(shape, group, parts)
  prove after.is_linked()
  prove after.is_nested()
}

pub spec fn Placing.with_stretch(self, node: Id, stretch: Stretch) -> Placing {
  opaque

  claim every other: Id {
    result.at(other) == if other == node { stretch } else { @at(other) }
  }

  Placing {
    stretches: ids_below(min(max(@stretches.size, node + 1), (1 << 56) + 1))
      .map(other => if other == node { stretch } else { @at(other) }),
  }
}

pub spec fn have_same_orders(a: Shape, b: Shape) -> Bool {
  every order: List<Id> { a.admits(order) == b.admits(order) }
}

pub proof fn shuffled_has_same_orders(shape: Shape, group: Id, parts: [Id]) {
  require shape.is_tree(), shape.is_group(group), is_permutation(parts, shape.at(group).parts)
  require shape.at(group).kind == :free or parts == shape.at(group).parts

  spec after = shape.reordered(group, parts)
  claim have_same_orders(shape, after)

  reordered_is_tree(shape, group, parts)
  prove every placing: Placing {
    if shape.fits(placing) { after.fits(placing) }
  }

  prove every placing: Placing {
    if after.fits(placing) { shape.fits(placing) }
  }
}

pub spec fn Placing.turned(self, group: Id) -> Placing {
  @with_stretch(group, Stretch { ..@at(group), is_backward: not @at(group).is_backward })
}

pub proof fn reversed_has_same_orders(shape: Shape, group: Id) {
  require shape.is_tree(), shape.is_group(group)

  spec after = shape.reordered(group, shape.at(group).parts.reversed())
  claim after.is_tree() and have_same_orders(shape, after)
  claim every part: Id {
    if shape.is_part_of(part, group) {
      after.at(part).index == shape.at(group).parts.size - 1 - shape.at(part).index
    }
  }

  reordered_is_tree(shape, group, shape.at(group).parts.reversed())
  prove every part: Id {
    if shape.is_part_of(part, group) {
      after.at(part).index == shape.at(group).parts.size - 1 - shape.at(part).index
    }
  }

  prove every placing: Placing {
    every order: List<Id> {
      if shape.gives(placing, order) { after.gives(placing.turned(group), order) }
    }
  }

  prove every placing: Placing {
    every order: List<Id> {
      if after.gives(placing, order) { shape.gives(placing.turned(group), order) }
    }
  }
}

pub spec fn Shape.can_reorder(self, group: Id, parts: [Id]) -> Bool {
  @is_group(group)
    and (parts == @at(group).parts
      or parts == @at(group).parts.reversed()
      or @at(group).kind == :free and is_permutation(parts, @at(group).parts))
}

pub spec fn Shape.is_reordering_of(self, before: Shape, group: Id, parts: [Id]) -> Bool {
  @is_change_of(before, group)
    and have_same_orders(before, self)
    and @weights == before.weights
    and @at(group).parts == parts
    and @at(group).kind == before.at(group).kind
    and every node: Id {
      @at(node).is_live == before.at(node).is_live and @at(node).owner == before.at(node).owner
    }
}

pub proof fn reordering_keeps_orders(shape: Shape, group: Id, parts: [Id]) {
  require shape.is_tree(), shape.can_reorder(group, parts)

  spec after = shape.reordered(group, parts)
  claim after.is_tree() and after.is_reordering_of(shape, group, parts)

  reordered_is_tree(shape, group, parts)
  if parts == shape.at(group).parts.reversed() {
    reversed_has_same_orders(shape, group)
  } else {
    shuffled_has_same_orders(shape, group, parts)
  }
}

pub proof fn listed_parts(shape: Shape, group: Id, parts: [Id]) {
  require shape.is_tree(), shape.is_group(group), parts.all_distinct(part => part)
  require every part: Id { parts.has(part) == shape.is_part_of(part, group) }
  claim is_permutation(parts, shape.at(group).parts)

  prove shape.at(group).parts.all_distinct(part => part)
  prove every part in parts + shape.at(group).parts {
    parts.count_of(part) == 1 and shape.at(group).parts.count_of(part) == 1
  } by {
    counted_once(parts, part)
  }
}

pub proof fn counted_once(nodes: [Id], node: Id) {
  require nodes.all_distinct(other => other)
  claim nodes.count_of(node) == if nodes.has(node) { 1 } else { 0 }

  if nodes.size > 0 { counted_once(nodes[..nodes.size - 1], node) }
}

// Only the order of groups' parts may differ.
pub spec fn Shape.has_nodes_of(self, before: Shape) -> Bool {
  @size == before.size and @weights == before.weights and every node: Id {
    (now, was) = (@at(node), before.at(node))
    now.is_live == was.is_live
      and (not was.is_live or now.owner == was.owner and now.kind == was.kind)
  }
}
