// A PQ-tree over the leaves 0..size, which is also one arrangement of them: the leaves as they're
// met from left to right. The valid orders are those that the groups can be rearranged into.
//
// A node is a leaf or a group, and each is a cell of `rows` that weighs as much as it has leaves.
// Nested demands make a tree as deep as it's wide, so nothing here recurses.

part demand, places, rearrange

import big { Nat }
import random { Rng }
import ./counting
import ./ids { Id }
import ./layout { Kind, Span }
import ./refusal { Refusal }
import ./rows { Row, Rows }
import ./sums

// A reversible group has at least three parts, and a free one at least two, unless it's the root of
// a tree that has fewer leaves. So each set of valid orders has one tree, apart from its
// arrangement.
type Group { kind: Kind, parts: Row }

// The groups' ids follow the leaves', and the first is always the root. `vacant` has the ids of
// groups that were dissolved, so that memory doesn't grow with the number of demands.
pub type Tree { pub readonly size: Size, rows: Rows, groups: List<Group>, vacant: List<Id> = [] }

// Makes a tree that allows every order, with its leaves in rising order.
pub fn Tree.new(size: Size) -> Tree {
  claim result.size == size

  var tree = Tree { size, rows: Rows.new(), groups: [] }
  leaves = List.filled_by(size, _ => tree.rows.add(1))
  _ = tree.add_group(:free, tree.rows.build(leaves))
  tree
}

fn Tree.root(self) -> Id { @size }

fn Tree.is_leaf(self, node: Id) -> Bool { node < @size }

fn Tree.group(self, id: Id) -> edit Group { @groups[id - @size] }

fn Tree.add_group(edit self, kind: Kind, parts: Row) -> Id {
  id = @vacant.pop() else {
    @groups.push(Group { kind, parts })
    @rows.add(0)
  }

  @rows.reuse(id, @rows.total(parts))
  @group(id).kind = kind
  @set_parts(id, parts)
  id
}

// The new parts have to hold the same leaves as the old ones.
fn Tree.set_parts(edit self, id: Id, parts: Row) {
  @group(id).parts = parts
  @rows.set_owner(parts, id)
}

fn Tree.part_count(self, id: Id) -> Size { @rows.count(@group(id).parts) }

pub fn Tree.leaf_at(self, position: Size) -> Id {
  var node = @root(), offset = position
  while not @is_leaf(node) { (node, offset) = @rows.find(@group(node).parts, offset) }
  node
}

pub fn Tree.position_of(self, leaf: Id) -> Size { @levels(leaf).sum(level => level.before) }

// Lists every node from left to right, with each group ahead of its parts.
fn Tree.nodes(self) -> List<Id> {
  var nodes = List<Id>(), waiting: List<Id> = [@root()]
  while waiting.pop() is some(node) {
    nodes.push(node)
    if @is_leaf(node) { continue }
    for part in reverse @rows.list(@group(node).parts) { waiting.push(part) }
  }

  nodes
}

fn Tree.group_ids(self) -> List<Id> { @nodes().filter(node => not @is_leaf(node)) }

pub fn Tree.leaves(self) -> List<Id> { @nodes().filter(node => @is_leaf(node)) }

// Each group is arranged independently of the others, and no two choices give the same order.
pub fn Tree.order_count(self) -> Nat {
  var factors = List<Size>()
  for group in @group_ids() {
    match @group(group).kind {
      :free => for factor in 2..=@part_count(group) { factors.push(factor) }
      :reversible => factors.push(2)
    }
  }

  counting.product(factors)
}

// Lists the groups from left to right, with each ahead of those inside it.
pub fn Tree.layout(self) -> List<layout.Group> {
  var groups = List<layout.Group>(), start = 0
  if @size < 2 { return groups }
  for node in @nodes() {
    if @is_leaf(node) {
      start += 1
      continue
    }

    var parts = List<Span>(), end = start
    for part in @rows.list(@group(node).parts) {
      parts.push(Span { start: end, end: end + @rows.weight(part) })
      end += @rows.weight(part)
    }

    groups.push(layout.Group { kind: @group(node).kind, span: Span { start, end }, parts })
  }

  groups
}
