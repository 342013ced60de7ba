// The arrangement that a tree has now, with each group's parts as they're listed.

part of shape

// The weight of the parts ahead of this one in its group.
pub spec fn Shape.offset(self, node: Id) -> Int {
  parts = @at(@at(node).owner).parts
  if 0 <= @at(node).index <= parts.size { total_in(@weights, parts[..@at(node).index]) } else { 0 }
}

// The first position that a node covers.
pub spec fn Shape.start(self, node: Id) -> Int {
  decreases @height(node)

  if @can_climb(node) { @start(@at(node).owner) + @offset(node) } else { 0 }
}

// These two are for recursions that go up to the root. In a tree, every part can climb.
pub spec fn Shape.can_climb(self, node: Id) -> Bool {
  @is_part(node) and @height(@at(node).owner) < @height(node)
}

pub spec fn Shape.height(self, node: Id) -> Int { max(0, @size + 1 - @rank(node)) }

pub spec fn Shape.upright(self) -> Placing {
  opaque

  require @has_root()
  claim every node: Id {
    if @at(node).is_live {
      result.at(node) == Stretch { start: @start(node), end: @start(node) + @weight(node) }
    }
  }

  Placing {
    stretches: ids_below(@nodes.size)
      .map(node => Stretch { start: @start(node), end: @start(node) + @weight(node) }),
  }
}

pub spec fn Shape.arrangement(self) -> [Id] {
  opaque

  require @has_root()
  claim result.size == @size
  claim every position, leaf in result { leaf == @leaf_at(position) }

  ids_below(@size).map(position => @leaf_at(position))
}

pub spec fn Shape.leaf_at(self, position: Int) -> Id {
  opaque

  claim if any leaf in ids_below(@size) { @start(leaf) == position } {
    result < @size and @start(result) == position
  }

  ids_below(@size).first_where(leaf => @start(leaf) == position) else 0
}

pub proof fn offsets_rise(shape: Shape, group: Id) {
  require shape.is_tree(), shape.is_group(group)
  claim every a: Id {
    if shape.is_part_of(a, group) {
      0 <= shape.offset(a) and shape.offset(a) + shape.weight(a) <= shape.weight(group)
    }
  } by {
    total_of_prefix(
      shape.weights,
      shape.at(group).parts,
      shape.at(a).index,
      shape.at(group).parts.size,
    )
  }

  claim every a: Id {
    every b: Id {
      if shape.is_part_of(a, group)
          and shape.is_part_of(b, group)
          and shape.at(a).index < shape.at(b).index {
        shape.offset(a) + shape.weight(a) <= shape.offset(b)
      }
    }
  }
}

pub proof fn starts_add_up(shape: Shape) {
  require shape.is_tree()
  claim shape.start(shape.size) == 0
  claim every node: Id {
    if shape.is_part(node) {
      shape.start(node) == shape.start(shape.at(node).owner) + shape.offset(node)
    }
  }
}

pub proof fn upright_fits(shape: Shape) {
  require shape.is_tree()

  spec placing = shape.upright()
  claim shape.fits(placing)

  starts_add_up(shape)
  prove every node: Id {
    if shape.is_part(node) { placing.is_inside(node, shape.at(node).owner) }
  } by {
    offsets_rise(shape, shape.at(node).owner)
  }
}

// The arrangement has each leaf once, at its start, and is a valid order.
pub proof fn arrangement_is_valid(shape: Shape) {
  require shape.is_tree()

  spec order = shape.arrangement()
  claim shape.admits(order) and shape.gives(shape.upright(), order)
  claim every position, leaf in order { leaf < shape.size and shape.start(leaf) == position }
  claim every leaf: Id {
    if leaf < shape.size {
      0 <= shape.start(leaf) < shape.size and order[shape.start(leaf)] == leaf
    }
  }

  upright_fits(shape)
  prove every leaf: Id {
    if leaf < shape.size { 0 <= shape.start(leaf) < shape.size }
  } by {
    is_in_range(shape, shape.upright(), leaf)
  }

  prove every a: Id {
    every b: Id {
      if a < shape.size and b < shape.size and shape.start(a) == shape.start(b) { a == b }
    }
  } by {
    inside_is_held(shape, shape.upright(), a, b)
  }

  pigeonhole_in_range(ids_below(shape.size), leaf => shape.start(leaf), 0, shape.size)
  prove every position, leaf in order { leaf < shape.size and shape.start(leaf) == position }
}

// Whether a walk from the root, and from left to right, meets the first node ahead of the second.
pub spec fn Shape.is_met_before(self, a: Id, b: Id) -> Bool {
  @start(a) < @start(b) or @start(a) == @start(b) and @rank(a) > @rank(b)
}

pub spec fn Shape.is_in_walk_order(self, nodes: [Id]) -> Bool {
  (every node in nodes { @at(node).is_live }) and every j in 0..nodes.size {
    every i in 0..j { @is_met_before(nodes[i], nodes[j]) }
  }
}

// The walk has met these nodes, and will take the waiting ones from the end of their list.
pub spec fn Shape.is_walking(self, met: [Id], waiting: [Id]) -> Bool {
  opaque
  @is_in_walk_order(met)
    and (every node in waiting {
      @at(node).is_live and every earlier in met { @is_met_before(earlier, node) }
    })
    and (every j in 0..waiting.size {
      every i in 0..j {
        @is_part(waiting[j]) and @start(waiting[j]) + @weight(waiting[j]) <= @start(waiting[i])
      }
    })
    and every node: Id {
      if node == @size or @is_part(node) and met.has(@at(node).owner) {
        met.has(node) or waiting.has(node)
      }
    }
}

pub proof fn walk_goes_on(shape: Shape, met: [Id], waiting: [Id]) {
  require shape.is_tree(), shape.is_walking(met, waiting), waiting.size > 0

  spec node = waiting[waiting.size - 1]
  spec rest = waiting[..waiting.size - 1]
  claim shape.at(node).is_live
  claim shape.is_walking(
    met + [node],
    if node < shape.size { rest } else { rest + shape.at(node).parts.reversed() },
  )

  prove shape.is_in_walk_order(met + [node])
  prove every other in rest {
    shape.is_part(node)
      and shape.start(node) + shape.weight(node) <= shape.start(other)
      and shape.is_met_before(node, other)
  }

  if node >= shape.size {
    offsets_rise(shape, node)
    parts = shape.at(node).parts.reversed()
    prove every index, part in parts {
      shape.is_part_of(part, node) and shape.at(part).index == parts.size - 1 - index
    }

    prove every part in parts {
      shape.is_met_before(node, part)
        and shape.start(part) + shape.weight(part) <= shape.start(node) + shape.weight(node)
    }

    prove every j in 0..parts.size {
      every i in 0..j {
        shape.start(parts[j]) + shape.weight(parts[j]) <= shape.start(parts[i])
      }
    }

    prove every part: Id {
      if shape.is_part_of(part, node) { parts.has(part) }
    }
  }
}

pub proof fn walk_meets(shape: Shape, met: [Id], node: Id) {
  require shape.is_tree(), shape.is_walking(met, []), shape.at(node).is_live
  decreases shape.height(node)
  claim met.has(node)

  if node != shape.size { walk_meets(shape, met, shape.at(node).owner) }
}

pub proof fn walk_order_is_kept(shape: Shape, nodes: [Id], keep: fn(Id) -> Bool) {
  require shape.is_in_walk_order(nodes)
  claim shape.is_in_walk_order(nodes.filter(keep))

  if nodes.size > 0 { walk_order_is_kept(shape, nodes[..nodes.size - 1], keep) }
}

pub proof fn walk_gives_arrangement(shape: Shape, leaves: [Id]) {
  require shape.is_tree(),
    shape.is_in_walk_order(leaves),
    every leaf: Id { leaves.has(leaf) == (leaf < shape.size) }
  claim leaves == shape.arrangement()

  arrangement_is_valid(shape)
  same_members_sorted(leaves, shape.arrangement(), (a, b) => shape.start(a) < shape.start(b))
}

// The tree that allows every order.
pub spec fn Shape.unsettled(size: Size) -> Shape {
  opaque

  require size < 1 << 48
  claim result.size == size and result.nodes.size == size + 1 and result.weights.size == size + 1
  claim every node, weight in result.weights {
    weight == if node < size { 1 } else { size }
  }

  claim every node: Id { result.at(node) == unsettled_at(size, node) }

  nodes = ids_below(size + 1)
  Shape {
    size,
    nodes: nodes.map(node => unsettled_at(size, node)),
    weights: nodes.map(node => if node < size { Size(1) } else { size }),
  }
}

pub spec fn unsettled_at(size: Size, node: Id) -> Node {
  if node < size {
    return Node { is_live: true, leaves: [node], owner: size, index: node }
  }

  if node == size {
    Node { is_live: true, parts: ids_below(size), leaves: ids_below(size) }
  } else {
    Node {}
  }
}

// The list has each of 0..size once.
pub spec fn is_order_of(order: [Id], size: Size) -> Bool {
  order.size == size and order.all_distinct(leaf => leaf) and every leaf in order { leaf < size }
}

pub proof fn unsettled_is_tree(size: Size) {
  require size < 1 << 48

  spec shape = Shape.unsettled(size)
  claim shape.is_tree()
  claim every order: List<Id> { shape.admits(order) == is_order_of(order, size) }
  claim shape.arrangement() == ids_below(size)

  prove every leaf: Id { ids_below(size).has(leaf) == (leaf < size) } by {
    if leaf < size { prove ids_below(size)[leaf] == leaf }
  }

  prove shape.has_root()
  prove shape.is_linked()
  prove every count in 0..=size { total_in(shape.weights, ids_below(size)[..count]) == count } by {
    sum_bounds(ids_below(size)[..count], node => weight_in(shape.weights, node), 1, 1)
  }

  prove shape.is_weighed()
  prove every leaf: Id {
    if leaf < size { shape.is_part_of(leaf, size) and shape.holds(leaf, leaf) }
  }

  prove shape.is_nested()
  prove every order: List<Id> {
    if is_order_of(order, size) { shape.admits(order) }
  } by {
    unsettled_admits(size, order)
  }

  arrangement_is_valid(shape)
  starts_add_up(shape)
}

proof fn unsettled_admits(size: Size, order: [Id]) {
  require size < 1 << 48, is_order_of(order, size)
  claim Shape.unsettled(size).admits(order)

  order_has_every_leaf(order, size)
  placing = Placing {
    stretches: ids_below(size + 1).map(node => if node < size {
      Stretch { start: index_in(order, node), end: index_in(order, node) + 1 }
    } else {
      Stretch { end: size }
    }),
  }

  prove placing.at(size) == Stretch { end: size }
}

pub proof fn order_has_every_leaf(order: [Id], size: Size) {
  require is_order_of(order, size)
  claim every leaf: Id {
    if leaf < size { order.has(leaf) }
  }

  pigeonhole_in_range(order, leaf => leaf, 0, size)
}
