// A PQ-tree over the leaves 0..size, which is also one arrangement of them: the leaves as they're
// met from left to right. The valid orders are those that the groups can be rearranged into.
//
// A node is a leaf or a group, and each is a cell of `rows` that weighs as much as it has leaves.
// Nested demands make a tree as deep as it's wide, so nothing here recurses.
//
// The functions here and in rows.stet are `internal`, since a `proved require` on a `pub` one would
// make every program that uses the package prove all of it again.

part demand, nearest, places, rearrange, slide
part proofs/touches, proofs/climb, proofs/plans, proofs/steps, proofs/stops
part proofs/ways, proofs/choices, proofs/slides

import big { Nat }
import random { Rng }
import ./counting
import ./ids { Id, are_below, ids_below, listed, members, total_in, total_is_more, weight_in }
import ./layout { Kind, Span }
import ./refusal { Refusal }
import ./rows { Row, Rows }
import ./shape { Shape, Side, have_same_orders, is_order_of, opposite }
import ./sums

// Between demands, a reversible group has at least three parts, and a free one at least two, unless
// it's the root of a tree that has fewer leaves. So each set of valid orders has one tree, apart
// from its arrangement.
type Group { kind: Kind, parts: Row }

// The groups' ids follow the leaves', and the first is always the root. `vacant` has the ids of
// groups that were dissolved, so that memory doesn't grow with the number of demands.
// `shape` is the same tree as proofs see it.
pub type Tree {
  pub readonly size: Size,
  rows: Rows,
  groups: List<Group>,
  vacant: List<Id> = [],
  pub readonly shape: ProofOnly<Shape>,
}

pub spec fn Tree.is_valid(self) -> Bool { @is_valid_except(none) }

// The tree has its shape, except that one group's row may have been taken out to be changed.
pub spec fn Tree.is_valid_except(self, open: Id?) -> Bool {
  @shape.is_tree()
    and @shape.size == @size
    and @shape.weights == @rows.weights
    and @shape.nodes.size == @size + @groups.size
    and (every id: Id {
      if @shape.is_group(id) {
        id < @shape.nodes.size
          and @groups[id - @size].kind == @shape.at(id).kind
          and (open == id or @has_row(id))
      }
    })
    and (every id in @vacant { @rows.is_loose(id) and not @shape.at(id).is_live })
    and @vacant.all_distinct(id => id)
}

pub spec fn Tree.has_row(self, id: Id) -> Bool {
  require 0 <= id - @size < @groups.size

  row = @groups[id - @size].parts
  @rows.is_kept(row, id) and @rows.ids(row) == @shape.at(id).parts
}

// Just some orders that split the set are gone.
pub spec fn Tree.narrows(self, before: Tree, set: [Id]) -> Bool {
  @is_valid() and @size == before.size and shape.narrows(before.shape, @shape, set)
}

// The valid orders are as they were.
pub spec fn Tree.is_rearranged(self, before: Tree) -> Bool {
  @is_valid() and @size == before.size and have_same_orders(before.shape, @shape)
}

// Makes a tree that allows every order, with its leaves in rising order.
internal fn Tree.new(size: Size) -> Tree {
  claim result.size == size and result.is_valid()
  claim every order: List<Id> { result.shape.admits(order) == is_order_of(order, size) }
  claim result.shape.arrangement() == ids_below(size)

  var rows = Rows.new(), leaves = List<Id>()
  for count in 0..size {
    invariant leaves == ids_below(count) and rows.weights.size == count
    invariant every leaf: Id {
      if leaf < count { rows.is_loose(leaf) and weight_in(rows.weights, leaf) == 1 }
    }

    leaves.push(rows.add(1))
  }

  root = rows.add(size)
  parts = rows.build(leaves)
  rows.set_owner(parts, root)
  proof shape.unsettled_is_tree(size)
  prove rows.weights == Shape.unsettled(size).weights
  Tree {
    size,
    rows,
    groups: [Group { kind: :free, parts }],
    shape: proof_only(Shape.unsettled(size)),
  }
}

fn Tree.root(self) -> Id { @size }

fn Tree.is_leaf(self, node: Id) -> Bool { node < @size }

fn Tree.group(self, id: Id) -> edit Group { @groups[id - @size] }

// Takes a group's row out to be cut or joined. `set_parts` puts one back.
fn Tree.take_parts(edit self, id: Id) -> Row {
  proved require @is_valid(), @shape.is_group(id)
  claim @is_valid_except(id) and @shape == old @shape and @size == old @size
  claim @rows.is_row(result) and @rows.ids(result) == @shape.at(id).parts

  parts = @group(id).parts
  @rows.release(parts)
  parts
}

fn Tree.set_parts(edit self, id: Id, parts: Row) {
  proved require @is_valid_except(id), @shape.is_group(id)
  proved require @rows.is_row(parts), @rows.ids(parts) == @shape.at(id).parts
  claim @is_valid() and @shape == old @shape and @size == old @size

  @group(id).parts = parts
  @rows.set_owner(parts, id)
}

// Tells proofs the order that a group's parts will be put back in.
fn Tree.note_order(edit self, id: Id, parts: ProofOnly<List<Id>>) {
  proved require @is_valid_except(id), @shape.can_reorder(id, parts)
  claim @is_valid_except(id) and @rows == old @rows and @vacant == old @vacant
  claim @shape.is_reordering_of(old @shape, id, parts)

  proof shape.reordering_keeps_orders(@shape, id, parts)
  @shape = proof_only(@shape.reordered(id, parts))
}

fn Tree.parts_of(self, id: Id) -> List<Id> {
  proved require @is_valid(), @shape.is_group(id)
  claim result == @shape.at(id).parts

  @rows.list(@group(id).parts)
}

fn Tree.place(self, part: Id) -> rows.Place {
  proved require @is_valid(), @shape.is_part(part)
  claim result.owner == @shape.at(part).owner and result.index == @shape.at(part).index
  claim result.offset == @shape.offset(part)

  @rows.place(part)
}

// Returns the part of a group that covers this offset, and how far into that part the offset is.
fn Tree.part_at(self, id: Id, offset: Size) -> (Id, Size) {
  proved require @is_valid(), @shape.is_group(id)
  claim @shape.is_part_of(result.0, id) and result.1 < @shape.weight(result.0)
  claim @shape.start(result.0) + result.1 == @shape.start(id) + offset

  @rows.find(@group(id).parts, offset)
}

fn Tree.part_count(self, id: Id) -> Size {
  proved require @is_valid(), @shape.is_group(id)
  claim result == @shape.at(id).parts.size

  @rows.count(@group(id).parts)
}

internal fn Tree.leaf_at(self, position: Size) -> Id {
  proved require @is_valid()
  claim position < @size and result == @shape.arrangement()[position]

  var node = @root(), offset = position
  while not @is_leaf(node) {
    invariant node == @size or offset < @shape.weight(node)

    (node, offset) = @part_at(node, offset)
  }

  proof shape.arrangement_is_valid(@shape)
  node
}

internal fn Tree.position_of(self, leaf: Id) -> Size {
  proved require @is_valid(), leaf < @size
  claim result == @shape.start(leaf)

  levels = @levels(leaf)
  proof levels_add_up(@shape, levels, leaf)
  levels.sum(level => level.before)
}

// Lists every node from left to right, with each group ahead of its parts.
fn Tree.nodes(self) -> List<Id> {
  proved require @is_valid()
  claim @shape.is_in_walk_order(result)
  claim every node: Id { result.has(node) == @shape.at(node).is_live }

  var nodes = List<Id>(), waiting: List<Id> = [@root()]
  while not waiting.is_empty() {
    // The waiting nodes lie to the right of all that have been met, with the nearest last.
    invariant @shape.is_walking(nodes, waiting)

    proof shape.walk_goes_on(@shape, nodes, waiting)
    node = waiting.remove(waiting.size - 1)
    nodes.push(node)
    if @is_leaf(node) { continue }
    var parts = @parts_of(node)
    parts.reverse()
    waiting.append(parts)
  }

  prove every node: Id {
    if @shape.at(node).is_live { nodes.has(node) }
  } by {
    shape.walk_meets(@shape, nodes, node)
  }

  nodes
}

fn Tree.group_ids(self) -> List<Id> {
  proved require @is_valid()
  claim @shape.is_in_walk_order(result)
  claim every node: Id { result.has(node) == @shape.is_group(node) }

  nodes = @nodes()
  nodes.filter(node => node >= @size)
}

internal fn Tree.leaves(self) -> List<Id> {
  proved require @is_valid()
  claim result == @shape.arrangement()

  nodes = @nodes()
  leaves = nodes.filter(node => node < @size)
  proof shape.walk_gives_arrangement(@shape, leaves)
  leaves
}

// Each group is arranged independently of the others, and no two choices give the same order.
internal fn Tree.order_count(self) -> Nat {
  proved require @is_valid()
  claim @shape.has_count(result.value())

  var factors = List<Size>()
  groups = @group_ids()
  for done, group in groups {
    invariant counting.plain_product(factors) == @shape.variant_count(groups[..done])

    @add_factors(group, edit factors)
  }

  proof shape.variants_count_orders(@shape, groups)
  counting.product(factors)
}

// Adds numbers whose product is how many ways a group can order its parts.
fn Tree.add_factors(self, group: Id, edit factors: List<Size>) {
  proved require @is_valid(), @shape.is_group(group)
  spec before = counting.plain_product(old factors)
  claim counting.plain_product(factors) == before * @shape.row_count(group)

  // A reversible group has as many as two parts do.
  count = @part_count(group)
  for done in 1..if @group(group).kind == :free { count } else { min(count, 2) } {
    invariant counting.plain_product(factors) == before * shape.factorial(done)

    factors.push(done + 1)
  }
}

// Lists the groups from left to right, with each ahead of those inside it.
internal fn Tree.layout(self) -> List<layout.Group> {
  proved require @is_valid()

  var groups = List<layout.Group>(), start = 0
  if @size < 2 { return groups }
  for node in @nodes() {
    if @is_leaf(node) {
      start += 1
      continue
    }

    var parts = List<Span>(), end = start
    for part in @parts_of(node) {
      parts.push(Span { start: end, end: end + @rows.weight(part) })
      end += @rows.weight(part)
    }

    groups.push(layout.Group { kind: @group(node).kind, span: Span { start, end }, parts })
  }

  groups
}
