// What a PQ-tree means, for proofs. Nothing here runs.

part proofs/placings
part proofs/arrangement
part proofs/reorder
part proofs/nesting
part proofs/narrowing
part proofs/runs, proofs/gathering, proofs/tiling, proofs/reach, proofs/variants
part proofs/windows, proofs/stretches

import ./layout { Kind, Span }
import ./ids {
  Id, ids_below, index_in, listed, sorted_ids, total_in, total_is_kept, total_is_more,
  total_of_prefix, weight_in, with_weight,
}
import ./lists { Lists }

// `leaves` has the leaves that are under a node. `index` is its place among its owner's parts.
pub spec data Node {
  is_live: Bool = false,
  kind: Kind = :free,
  parts: List<Id> = [],
  leaves: List<Id> = [],
  owner: Id = 0,
  index: Int = 0,
}

// The leaves are 0..size, and the root is `size`.
pub spec data Shape { size: Size, nodes: List<Node>, weights: List<Size> }

pub spec fn Shape.at(self, node: Id) -> Node {
  opaque
  if node < @nodes.size { @nodes[node] } else { Node {} }
}

pub spec fn Shape.weight(self, node: Id) -> Size { weight_in(@weights, node) }

pub spec fn Shape.is_group(self, node: Id) -> Bool { node >= @size and @at(node).is_live }

pub spec fn Shape.is_part(self, node: Id) -> Bool { node != @size and @at(node).is_live }

pub spec fn Shape.is_part_of(self, node: Id, group: Id) -> Bool {
  @is_part(node) and @at(node).owner == group
}

pub spec fn Shape.holds(self, node: Id, leaf: Id) -> Bool { @at(node).leaves.has(leaf) }

pub spec fn Shape.is_tree(self) -> Bool {
  @has_root() and @is_linked() and @is_weighed() and @is_nested()
}

pub spec fn Shape.has_root(self) -> Bool {
  @nodes.size == @weights.size
    and @size < @nodes.size <= 1 << 48
    and @at(@size).is_live
    and @weight(@size) == @size
    and (every leaf: Id { @holds(@size, leaf) == (leaf < @size) })
    and (every leaf: Id {
      if leaf < @size { @at(leaf).is_live and @weight(leaf) == 1 }
    })
    and (every leaf: Id {
      every other: Id {
        if leaf < @size { @holds(leaf, other) == (other == leaf) }
      }
    })
}

// Parts and their owners agree.
pub spec fn Shape.is_linked(self) -> Bool {
  (every node: Id {
    if @is_part(node) {
      @is_group(@at(node).owner)
        and 0 <= @at(node).index < @at(@at(node).owner).parts.size
        and @at(@at(node).owner).parts[@at(node).index] == node
    }
  })
    and (every group: Id {
      if @is_group(group) {
        every index, part in @at(group).parts {
          @is_part_of(part, group) and @at(part).index == index
        }
      }
    })
}

// A group weighs as much as its parts, and more than any one of them.
pub spec fn Shape.is_weighed(self) -> Bool {
  (every group: Id {
    if @is_group(group) {
      @weight(group) == total_in(@weights, @at(group).parts)
        and (@at(group).parts.size >= 2 or @size < 2 and group == @size)
    }
  })
    and (every node: Id {
      if @is_part(node) {
        1 <= @weight(node) <= @size and @rank(node) < @rank(@at(node).owner)
      }
    })
}

// Rises from a part to its owner, even in a tree of one leaf.
pub spec fn Shape.rank(self, node: Id) -> Int {
  @weight(node) + if node == @size { 1 } else { 0 }
}

// A group's leaves are shared out among its parts.
pub spec fn Shape.is_nested(self) -> Bool {
  (every node: Id {
    every leaf: Id {
      if @is_part(node) and @holds(node, leaf) { @holds(@at(node).owner, leaf) }
    }
  })
    and (every group: Id {
      every leaf: Id {
        if @is_group(group) and @holds(group, leaf) {
          any part: Id { @is_part_of(part, group) and @holds(part, leaf) }
        }
      }
    })
    and (every a: Id {
      every b: Id {
        every leaf: Id {
          if @is_part(a) and @is_part_of(b, @at(a).owner) and @holds(a, leaf) and @holds(b, leaf) {
            a == b
          }
        }
      }
    })
}

// The positions that a node covers, and which way it faces if it's a reversible group.
pub spec data Stretch { start: Int = 0, end: Int = 0, is_backward: Bool = false }

pub spec data Placing { stretches: List<Stretch> }

pub spec fn Placing.at(self, node: Id) -> Stretch {
  opaque
  if node < @stretches.size { @stretches[node] } else { Stretch {} }
}

pub spec fn Placing.is_before(self, a: Id, b: Id) -> Bool { @at(a).end <= @at(b).start }

pub spec fn Placing.is_inside(self, a: Id, b: Id) -> Bool {
  @at(b).start <= @at(a).start < @at(a).end <= @at(b).end
}

// Each part is inside its owner and clear of the other parts, and a reversible group's parts go as
// they are or backward.
pub spec fn Shape.fits(self, placing: Placing) -> Bool {
  placing.at(@size).start == 0
    and placing.at(@size).end == @size
    and (every node: Id {
      if @is_part(node) { placing.is_inside(node, @at(node).owner) }
    })
    and every a: Id {
      every b: Id {
        if @is_part(a) and @is_part_of(b, @at(a).owner) and @at(a).index < @at(b).index {
          @are_in_line(placing, a, b)
        }
      }
    }
}

// Whether two parts of a group may lie as they do, if the first has the lower index.
pub spec fn Shape.are_in_line(self, placing: Placing, a: Id, b: Id) -> Bool {
  group = @at(a).owner
  if @at(group).kind == :free { return placing.is_before(a, b) or placing.is_before(b, a) }
  if placing.at(group).is_backward { placing.is_before(b, a) } else { placing.is_before(a, b) }
}

// The order lists each leaf once, at the position that the placing gives it.
pub spec fn Placing.shows(self, order: [Id]) -> Bool {
  (every position, leaf in order { leaf < order.size and @at(leaf).start == position })
    and every leaf: Id {
      if leaf < order.size {
        0 <= @at(leaf).start < order.size
          and @at(leaf).end == @at(leaf).start + 1
          and order[@at(leaf).start] == leaf
      }
    }
}

pub spec fn Shape.gives(self, placing: Placing, order: [Id]) -> Bool {
  order.size == @size and @fits(placing) and placing.shows(order)
}

// Whether this is one of the tree's valid orders.
pub spec fn Shape.admits(self, order: [Id]) -> Bool {
  opaque
  any placing: Placing { @gives(placing, order) }
}

// Nothing that's outside the set comes between two things that are in it.
pub spec fn is_together<T: Exact>(order: [T], set: [T]) -> Bool {
  every last in 0..order.size {
    every middle in 0..last {
      every first in 0..middle {
        if set.has(order[first]) and set.has(order[last]) { set.has(order[middle]) }
      }
    }
  }
}

pub spec fn meets_all<T: Exact>(order: [T], sets: [List<T>]) -> Bool {
  every set in sets { is_together(order, set) }
}

// How many positions there are from the first at which two orders differ to the last, inclusive.
pub spec fn stretch<T: Exact>(a: [T], b: [T]) -> Int {
  claim result >= 0

  if a.size != b.size { return 0 }
  max(0, end_of_changes(a, b, a.size) - first_change(a, b, a.size))
}

// The first position at which the orders differ, or `count` if they agree that far.
pub spec fn first_change<T: Exact>(a: [T], b: [T], count: Int) -> Int {
  require 0 <= count <= a.size, a.size == b.size
  claim 0 <= result <= count and (result == count or not identical(a[result], b[result]))
  claim every position in 0..result { identical(a[position], b[position]) }

  if count == 0 { return 0 }
  first = first_change(a, b, count - 1)
  if first == count - 1 and identical(a[first], b[first]) { count } else { first }
}

// One past the last such position, or 0.
pub spec fn end_of_changes<T: Exact>(a: [T], b: [T], count: Int) -> Int {
  require 0 <= count <= a.size, a.size == b.size
  claim 0 <= result <= count and (result == 0 or not identical(a[result - 1], b[result - 1]))
  claim every position in result..count { identical(a[position], b[position]) }

  if count == 0 or not identical(a[count - 1], b[count - 1]) { return count }
  end_of_changes(a, b, count - 1)
}

// No valid order that has the leaf where this arrangement does is a shorter stretch from the old
// one.
pub spec fn Shape.is_nearest_to(self, before: Shape, leaf: Id) -> Bool {
  opaque
  @has_root() and before.has_root() and every order: List<Id> {
    if before.admits(order) and 0 <= @start(leaf) < order.size and order[@start(leaf)] == leaf {
      stretch(before.arrangement(), @arrangement()) <= stretch(before.arrangement(), order)
    }
  }
}

pub spec fn Shape.is_touched(self, node: Id, set: [Id]) -> Bool {
  any leaf: Id { @holds(node, leaf) and set.has(leaf) }
}

pub spec fn Shape.is_full(self, node: Id, set: [Id]) -> Bool {
  every leaf: Id {
    if @holds(node, leaf) { set.has(leaf) }
  }
}
