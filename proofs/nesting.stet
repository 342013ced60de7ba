// Wrapping some neighboring parts in a new group, and dissolving a group into its owner.

part of shape

// Puts a group's parts from..to in a new free group, whose id is vacant or the next one.
pub spec fn Shape.wrapped(self, group: Id, from: Int, to: Int, id: Id) -> Shape {
  opaque

  require @can_wrap(group, from, to, id)
  claim result.size == @size and result.nodes.size == max(@nodes.size, id + 1)
  claim result.weights
    == with_weight(@weights, id, Size(total_in(@weights, @at(group).parts[from..to])))
  claim every node: Id { node == id or result.weight(node) == @weight(node) }
  claim every node: Id { result.at(node) == @wrapped_at(group, from, to, id, node) }

  Shape {
    size: @size,
    nodes: ids_below(max(@nodes.size, id + 1)).map(node => @wrapped_at(group, from, to, id, node)),
    weights: with_weight(@weights, id, Size(total_in(@weights, @at(group).parts[from..to]))),
  }
}

pub spec fn Shape.can_wrap(self, group: Id, from: Int, to: Int, id: Id) -> Bool {
  @is_tree()
    and @is_group(group)
    and @at(group).kind == :free
    and 0 <= from
    and from + 2 <= to <= @at(group).parts.size
    and to - from < @at(group).parts.size
    and id <= @nodes.size
    and id < 1 << 48
    and not @at(id).is_live
}

pub spec fn Shape.is_among(self, node: Id, group: Id, from: Int, to: Int) -> Bool {
  @is_part_of(node, group) and from <= @at(node).index < to
}

pub spec fn Shape.leaves_among(self, group: Id, from: Int, to: Int) -> [Id] {
  opaque

  claim every leaf: Id {
    result.has(leaf)
      == (@holds(group, leaf)
        and any part: Id { @is_among(part, group, from, to) and @holds(part, leaf) })
  }

  @at(group).leaves
    .filter(leaf => any part: Id { @is_among(part, group, from, to) and @holds(part, leaf) })
}

pub spec fn Shape.wrapped_at(self, group: Id, from: Int, to: Int, id: Id, node: Id) -> Node {
  require 0 <= from <= to <= @at(group).parts.size

  (own, parts) = (@at(node), @at(group).parts)
  if node == id {
    return Node {
      is_live: true,
      parts: parts[from..to],
      leaves: @leaves_among(group, from, to),
      owner: group,
      index: from,
    }
  }

  if node == group {
    return Node { ..own, parts: parts[..from] + [id] + parts[to..] }
  }

  if not @is_part_of(node, group) or own.index < from { return own }
  if own.index < to {
    Node { ..own, owner: id, index: own.index - from }
  } else {
    Node { ..own, index: own.index - (to - from - 1) }
  }
}

pub proof fn wrapped_is_tree(shape: Shape, group: Id, from: Int, to: Int, id: Id) {
  require shape.can_wrap(group, from, to, id)

  spec after = shape.wrapped(group, from, to, id)
  claim after.is_tree()

  prove after.has_root()
  prove after.is_linked()
  wrapped_is_weighed(shape, group, from, to, id)
  prove after.is_nested()
}

proof fn wrapped_is_weighed(shape: Shape, group: Id, from: Int, to: Int, id: Id) {
  require shape.can_wrap(group, from, to, id)

  spec after = shape.wrapped(group, from, to, id)
  claim after.is_weighed()

  parts = shape.at(group).parts
  total_is_more(shape.weights, parts[..from])
  total_is_more(shape.weights, parts[from..to])
  total_is_more(shape.weights, parts[to..])
  total_is_kept(shape.weights, after.weights, parts[..from])
  total_is_kept(shape.weights, after.weights, parts[from..to])
  total_is_kept(shape.weights, after.weights, parts[to..])
  prove shape.weight(group)
    == total_in(shape.weights, parts[..from])
      + after.weight(id)
      + total_in(shape.weights, parts[to..])
  prove after.weight(group) == total_in(after.weights, after.at(group).parts)
  prove every other: Id {
    if shape.is_group(other) and other != group {
      after.weight(other) == total_in(after.weights, after.at(other).parts)
    }
  } by {
    total_is_kept(shape.weights, after.weights, shape.at(other).parts)
  }
}

// Puts a group's parts in its place among its owner's.
pub spec fn Shape.dissolved(self, id: Id) -> Shape {
  opaque

  require @can_dissolve(id)
  claim result.size == @size and result.nodes.size == @nodes.size and result.weights == @weights
  claim every node: Id { result.at(node) == @dissolved_at(id, node) }

  Shape { ..self, nodes: ids_below(@nodes.size).map(node => @dissolved_at(id, node)) }
}

pub spec fn Shape.can_dissolve(self, id: Id) -> Bool {
  @is_tree() and @is_group(id) and @is_part(id)
}

pub spec fn Shape.dissolved_at(self, id: Id, node: Id) -> Node {
  require 0 <= @at(id).index < @at(@at(id).owner).parts.size

  (own, inner) = (@at(node), @at(id))
  if node == id { return Node {} }
  if node == inner.owner {
    return Node {
      ..own,
      parts: own.parts[..inner.index] + inner.parts + own.parts[inner.index + 1..],
    }
  }

  if @is_part_of(node, id) {
    return Node { ..own, owner: inner.owner, index: inner.index + own.index }
  }

  if @is_part_of(node, inner.owner) and own.index > inner.index {
    return Node { ..own, index: own.index + inner.parts.size - 1 }
  }

  own
}

pub proof fn dissolved_is_tree(shape: Shape, id: Id) {
  require shape.can_dissolve(id)

  spec after = shape.dissolved(id)
  claim after.is_tree()

  owner = shape.at(id).owner
  prove after.has_root()
  prove after.is_linked()
  prove after.weight(owner) == total_in(after.weights, after.at(owner).parts)
  prove after.is_weighed()
  prove after.is_nested()
}
