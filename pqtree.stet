// A sequence whose order is only partly settled. It accepts demands that certain items stay side by
// side, and keeps track of the orders that are left.
//
// Positions count from 0. The terms that the claims use, such as `is_valid`, are in terms.stet.

pub module

part terms
part proofs/items, proofs/demands, proofs/wishes, proofs/additions

import big { Nat }
import random { Rng }
import ./conflicts { Spot, is_filled, is_open, keeps, kept }
import ./ids { Id, are_below, are_rising, ids_below }
import ./layout
import ./lists { adds_set, are_distinct_sets, has_set, inserted, other_sets }
import ./refusal
import ./shape { Shape, is_order_of, is_together, meets_all, stretch }
import ./standing { Standing }
import ./tree { Tree }

pub type Group = layout.Group
pub type Kind = layout.Kind
pub type NotStanding = refusal.NotStanding
pub type Refusal = refusal.Refusal
pub type Span = layout.Span

// A set of different items, the demands that stand, and one arrangement that meets them all. An
// item's leaf in the tree is its index in the list that the order was made from, followed by those
// that were added. `standing` has the standing demands as sets of leaves. `accepted` has the same
// ones as items, oldest first, for proofs. It keeps that name since callers' claims can use it.
pub type Order<Item: Key + Copy + Owned> {
  by_leaf: List<Item>,
  leaves: Map<Item, Size>,
  tree: Tree,
  standing: Standing,
  pub readonly accepted: ProofOnly<Lists<Item>>,
}
  claim @tree.is_valid() and @by_leaf.size == @tree.size
  claim every item, leaf in @leaves { leaf < @by_leaf.size and @by_leaf[leaf] == item }
  claim every leaf, item in @by_leaf { @leaves.get(item) == leaf }
  claim are_named(@by_leaf, @standing.all(), @accepted.all)
  // The tree allows just the orders that meet the standing demands.
  claim is_tree_of(@tree.shape, @by_leaf, @accepted.all)
  // Only an addition changes which items there are, and only a demand or a withdrawal changes which
  // demands stand.
  claim every pub method except [add_at, add_all_at] { @by_leaf == old @by_leaf }
  claim every pub method except [keep_together, withdraw] { @accepted.all == old @accepted.all }

// Orders are equal if they have the same arrangement and the same valid orders. The fields can't be
// compared, since they also depend on the calls that led there.
Order<Item: Key + Copy + Owned> is Equal {
  fn equals(self, other: Order<Item>) -> Bool {
    @items() == other.items() and @groups() == other.groups()
  }
}

// Makes an order with no demands, arranged as the items are listed.
pub fn Order.new(items: [Item]) -> Order<Item> fails Refusal {
  claim fails == not items.all_distinct(item => item)
  claim if succeeds { result.size() == items.size }
  claim if succeeds {
    result.arrangement() == items and result.accepted.all.size == 0
  }

  claim if succeeds {
    every item: Item { result.has(item) == items.has(item) }
  }

  var leaves = Map<Item, Size>()
  for leaf, item in items {
    invariant every other, at in leaves { at < leaf and items[at] == other }
    invariant every at in 0..leaf { leaves.get(items[at]) == at }

    if leaves.has(item) { fail :repeated_item }
    leaves[item] = leaf
  }

  Order {
    by_leaf: copy items,
    leaves,
    tree: Tree.new(items.size),
    standing: Standing.new(),
    accepted: proof_only(Lists { all: [] }),
  }
}

// ## Demands

// Demands that these items stay side by side, in any order among themselves. An item that's listed
// twice counts once. If they're side by side already, nothing moves. The demand then stands, and
// keeps its age if it's made again.
//
// Fails with `conflict` if no order could meet this demand along with the standing ones.
pub fn Order.keep_together(edit self, items: [Item]) fails Refusal {
  spec are_known = items.all(item => (old self).has(item))
  claim if fails { identical(self, old self) }
  claim succeeds == (old self).can_keep_together(items)
  claim (fails :unknown_item) == not are_known

  // A demand is refused just if no order could meet it along with the standing ones.
  claim succeeds == (are_known and (old self).could_keep(items))
  claim (fails :conflict) == (are_known and not (old self).could_keep(items))
  claim if succeeds { adds_set(old @accepted.all, @accepted.all, items) }
  claim every order: List<Item> {
    if succeeds {
      @is_valid(order) == ((old self).is_valid(order) and is_together(order, items))
    }
  } by {
    if succeeds {
      added_set_is_met(order, old @accepted.all, @accepted.all, items)
    }
  }

  leaves = @leaves_of(items)
  proof demand_is_possible(self, leaves)
  spec before = @tree.shape
  if not @tree.impose(leaves) { fail :conflict }
  @standing.add(leaves)
  spec after = Lists<Item> { all: all_named(@by_leaf, @standing.all()) }
  proof demand_stands(
    @by_leaf,
    old @standing.all(),
    @standing.all(),
    @accepted.all,
    after.all,
    leaves,
  )
  proof demand_is_accepted(before, @tree.shape, @by_leaf, @accepted.all, after.all, leaves)
  @accepted = proof_only(after)
}

// Says whether `keep_together` would accept these items.
pub fn Order.can_keep_together(self, items: [Item]) -> Bool {
  // The claims of `keep_together` show that it only says yes to those.
  claim if items.all(item => @has(item)) and @could_keep(items) { result }
  claim if result { items.all(item => @has(item)) }

  leaves = @leaves_of(items) catch _ { return false }
  proof demand_is_possible(self, leaves)
  @tree.plan(leaves) is not none
}

// Lists the standing demands, oldest first. Each has its items as they were first given, less
// repeats.
pub fn Order.demands(self) -> List<List<Item>> {
  claim result == @accepted.all and are_distinct_sets(result)

  proof naming_keeps_distinct(@by_leaf, @standing.all(), @accepted.all)
  @standing.sets().map(set => @items_of(set))
}

// Withdraws these demands, which leaves the valid orders of the others alone. Nothing moves. A set
// that's named twice counts once.
//
// Fails with `unknown_item` if any set has one, and otherwise with `not_standing` if any set isn't
// a standing demand.
pub fn Order.withdraw(edit self, demands: [List<Item>]) fails Refusal | NotStanding {
  spec are_known = every items in demands { items.all(item => (old self).has(item)) }
  spec are_standing = every items in demands { has_set(old @accepted.all, items) }
  claim if fails { identical(self, old self) }
  claim succeeds == (are_known and are_standing)
  claim (fails :unknown_item) == not are_known
  claim (fails :not_standing) == (are_known and not are_standing)

  // The valid orders are those that meet the demands that still stand, and nothing has moved.
  claim if succeeds { @accepted.all == other_sets(old @accepted.all, demands) }
  claim @arrangement() == (old self).arrangement()

  sets = demands.map(items => @leaves_of(items))
  proof naming_keeps_standing(@by_leaf, @standing.all(), @accepted.all, sets, demands)
  rest = @standing.without(sets) else fail :not_standing
  proof {
    others_are_named(@by_leaf, @standing.all(), @accepted.all, sets, demands)
    arrangement_meets_sets(self)
  }

  // So the panic is never reached.
  prove meets_all(@tree.shape.arrangement(), rest.all())

  // A tree doesn't know which demand settled what, so it's made again from the rest.
  tree = rebuilt(rest, @tree.leaves()) catch _ {
    panic("the arrangement meets every standing demand")
  }

  spec after = Lists<Item> { all: other_sets(@accepted.all, demands) }
  proof rebuilt_is_tree_of(tree.shape, @by_leaf, rest.all(), after.all)
  @tree = tree
  @standing = rest
  @accepted = proof_only(after)
}

// ## Reading the arrangement

pub fn Order.size(self) -> Size { @tree.size }

pub fn Order.has(self, item: Item) -> Bool { @leaves.has(item) }

// Returns the item at this position of the current arrangement, or none if it's out of range.
pub fn Order.get(self, position: Int) -> read Item? {
  claim result == @arrangement().get(position)

  proof arrangement_is_valid(self)
  if not 0 <= position < @size() { return none }
  @by_leaf[@tree.leaf_at(position)]
}

// Returns an item's position in the current arrangement, or none if it isn't one of the items.
pub fn Order.position_of(self, item: Item) -> Size? {
  claim result == @arrangement().find(item)

  proof arrangement_is_valid(self)
  @tree.position_of(try @leaves.get(item))
}

// Returns the current arrangement.
pub fn Order.items(self) -> List<Item> {
  claim result == @arrangement()

  // Every standing set is side by side in it, and each item is there once.
  claim @is_valid(result)

  proof arrangement_is_valid(self)
  @tree.leaves().map(leaf => @by_leaf[leaf])
}

// Lists the groups of the current arrangement from left to right, with each ahead of those inside
// it. The first covers all the items, unless there are fewer than two, which make no group.
pub fn Order.groups(self) -> List<Group> { @tree.layout() }

// Shows the arrangement to a person, with ( ) around each free group and [ ] around each reversible
// one, as in "([a (b c) d] e)".
pub fn Order.outline<Item: Key + Copy + Owned + Shown>(self) -> Text {
  layout.outline(@items().map(item => "{item}"), @groups())
}

// ## The orders that are left

// Counts the valid orders. An order and its mirror image count as two.
pub fn Order.count(self) -> Nat {
  claim @has_count(result.value())

  count = @tree.order_count()
  proof count_is_known(self, count.value())
  count
}

// Returns the first position that any valid order gives an item, or none if it isn't one of the
// items.
pub fn Order.earliest(self, item: Item) -> Size? {
  claim (result is not none) == @has(item)
  claim if result is some(first) {
    @can_be_at(item, first) and every position: Int {
      if @can_be_at(item, position) { first <= position }
    }
  }

  leaf = try @leaves.get(item)
  proof places_are_known(self, leaf)
  @tree.earliest(leaf)
}

// Returns the last such position.
pub fn Order.latest(self, item: Item) -> Size? {
  claim (result is not none) == @has(item)
  claim if result is some(last) {
    @can_be_at(item, last) and every position: Int {
      if @can_be_at(item, position) { position <= last }
    }
  }

  leaf = try @leaves.get(item)
  proof places_are_known(self, leaf)
  @tree.latest(leaf)
}

// Lists every position that some valid order gives an item, in rising order. There may be gaps
// between its earliest and its latest.
pub fn Order.positions(self, item: Item) -> List<Size>? {
  claim (result is not none) == @has(item)
  claim if result is some(positions) {
    (every position: Size { positions.has(position) == @can_be_at(item, position) })
      and every i in 1..positions.size { positions[i - 1] < positions[i] }
  }

  leaf = try @leaves.get(item)
  proof places_are_known(self, leaf)
  @tree.positions(leaf)
}

// Says whether this is a valid order, which `arrange` would accept.
pub fn Order.allows(self, items: [Item]) -> Bool {
  claim result == @is_valid(items)

  leaves = @leaves_of(items) catch _ { return false }
  _ = @tree.starts_in(leaves) catch _ { return false }
  true
}

// ## Rearranging

// Adopts a valid order that has the item at this position, and fails with `conflict` if there's
// none. Of those orders, it adopts one that changes the shortest stretch of the arrangement, from
// the first position whose item changes to the last. So if the item is there already, nothing
// moves.
pub fn Order.move_to(edit self, item: Item, position: Int) fails Refusal {
  claim if fails { identical(self, old self) }
  claim succeeds == (old self).can_be_at(item, position)
  claim if succeeds { @arrangement().get(position) == item }
  claim (fails :conflict)
    == (@has(item) and 0 <= position < @size() and not (old self).can_be_at(item, position))

  // No valid order that has the item there would have changed a shorter stretch.
  claim every other: List<Item> {
    before = (old self).arrangement()
    if succeeds and (old self).is_valid(other) and other.get(position) == item {
      stretch(before, @arrangement()) <= stretch(before, other)
    }
  }

  leaf = @leaves.get(item) else fail :unknown_item
  proof places_are_known(self, leaf)
  @tree.move_to(leaf, position)
  proof {
    arrangement_is_valid(self)
    nearest_is_named(old self, @tree.shape, leaf)
  }
}

// Reverses the parts of the group that covers this span. Each part keeps its own order.
pub fn Order.reverse(edit self, group: Span) fails Refusal {
  claim if fails { identical(self, old self) }

  @tree.reverse(group)
}

// Moves a part of the group that covers this span from one index among its parts to another. The
// other parts keep their order. Fails with `conflict` if the group can only be reversed.
pub fn Order.move_part(edit self, group: Span, from: Int, to: Int) fails Refusal {
  claim if fails { identical(self, old self) }

  @tree.move_part(group, from, to)
}

// Adopts this arrangement, which has to list each item once. Fails with `conflict` if it would
// split a standing set.
pub fn Order.arrange(edit self, items: [Item]) fails Refusal {
  claim if fails { identical(self, old self) }
  claim succeeds == (old self).allows(items)

  // Every valid order can be reached, and no other.
  claim succeeds == (old self).is_valid(items)
  claim if succeeds { @arrangement() == items }
  claim (fails :conflict) == ((old self).is_listed_by(items) and not (old self).is_valid(items))

  leaves = @leaves_of(items)
  proof valid_is_admitted(self, leaves)
  @tree.arrange(leaves)
}

// Adopts a valid order at random. Each is equally likely.
pub fn Order.shuffle(edit self, edit rng: Rng) { @tree.shuffle(edit rng) }

// ## Adding items

// Adds a new item at this position, which is `size()` for the end. The items from there on each
// move one place on. The standing demands stay as they are, so the item is in none of them.
//
// Fails with `repeated_item` if the order has the item, and otherwise with `no_such_position`, or
// with `conflict` if the item would come between two of a standing set.
pub fn Order.add_at(edit self, item: Item, position: Int) fails Refusal {
  spec is_new = not (old self).has(item)
  spec is_in_range = 0 <= position <= (old self).size()
  spec wanted = inserted((old self).arrangement(), position, [item])
  claim if fails { identical(self, old self) }
  claim (fails :repeated_item) == not is_new
  claim (fails :no_such_position) == (is_new and not is_in_range)

  // A new item is refused just where it would split a standing set, which is never at an end.
  claim succeeds == (is_new and is_in_range and meets_all(wanted, old @accepted.all))
  claim (fails :conflict) == (is_new and is_in_range and not meets_all(wanted, old @accepted.all))
  claim if is_new and (position == 0 or position == (old self).size()) { succeeds }

  // The item is where I said, the others are in their order, and the demands are as they were.
  claim if succeeds { @arrangement() == wanted }
  claim if succeeds {
    @arrangement().get(position) == item
      and @arrangement().without(position) == (old self).arrangement()
  }

  claim @demands() == (old self).demands()
  claim every other: Item {
    if succeeds { @has(other) == (other == item or (old self).has(other)) }
  }

  @add_all_at([item], position)
}

// Adds new items side by side from this position on, as they're listed, at about the cost of one
// `add_at`. They're in no demand.
//
// Fails with `repeated_item` if the order has any of them or one is listed twice, and otherwise
// with `no_such_position`, or with `conflict` if they would come between two of a standing set.
pub fn Order.add_all_at(edit self, items: [Item], position: Int) fails Refusal {
  spec are_new = items.all_distinct(item => item) and items.all(item => not (old self).has(item))
  spec is_in_range = 0 <= position <= (old self).size()
  spec wanted = inserted((old self).arrangement(), position, items)
  claim if fails { identical(self, old self) }
  claim (fails :repeated_item) == not are_new
  claim (fails :no_such_position) == (are_new and not is_in_range)

  // New items are refused just where they would split a standing set. That's never at an end, and
  // an empty list splits nothing.
  claim succeeds == (are_new and is_in_range and meets_all(wanted, old @accepted.all))
  claim (fails :conflict) == (are_new and is_in_range and not meets_all(wanted, old @accepted.all))
  claim if are_new and (position == 0 or position == (old self).size()) { succeeds }
  claim if items.size == 0 and is_in_range { succeeds }

  // The items are where I said, the others are in their order, and the demands are as they were.
  claim if succeeds { @arrangement() == wanted }
  claim @demands() == (old self).demands()
  claim every item: Item {
    if succeeds { @has(item) == (items.has(item) or (old self).has(item)) }
  }

  if not @are_new(items) { fail :repeated_item }
  if not 0 <= position <= @size() { fail :no_such_position }
  leaves = @leaves_after_adding(items, position)

  // The tree is made again, since its groups' ids follow the leaves', and it doesn't know whether
  // the demands hold all the old items together.
  tree = rebuilt(@standing, leaves)
  proof rebuilt_is_tree_of(tree.shape, @by_leaf + items, @standing.all(), @accepted.all)
  @tree = tree
  number(items, edit @by_leaf, edit @leaves)
}

fn Order.are_new(self, items: [Item]) -> Bool {
  claim result == (items.all_distinct(item => item) and items.all(item => not @has(item)))

  not items.any(item => @has(item)) and Set.of(items).size == items.size
}

// Returns the arrangement's leaves with new ones for these items, from this position on.
fn Order.leaves_after_adding(self, items: [Item], position: Int) -> List<Id> {
  proved require 0 <= position <= @size()
  spec by_leaf = @by_leaf + items
  spec sets = @standing.all()
  spec wanted = inserted(@arrangement(), position, items)
  proved require by_leaf.all_distinct(item => item)
  claim result.size == by_leaf.size and can_rebuild(sets, result)
  claim named(by_leaf, result) == wanted and are_named(by_leaf, sets, @accepted.all)
  claim meets_all(result, sets) == meets_all(wanted, @accepted.all)
  claim if position == 0 or position == @size() or items.size == 0 { meets_all(result, sets) }

  (before, new) = (@tree.leaves(), List.filled_by(items.size, nth => Id(@size() + nth)))
  spec added = new
  leaves = before[..position] + new + before[position..]
  proof {
    arrangement_meets_sets(self)

    // Each leaf is there once, and the sets could still be met, with the new leaves at an end.
    new_leaves_make_order(before, added, position)
    new_leaves_can_be_met(before, added, sets)

    // The old leaves keep their items, so the sets are split just if the demands are.
    new_leaves_are_named(@by_leaf, items, sets, @accepted.all, before, added, position)
    naming_keeps_met(by_leaf, sets, @accepted.all, leaves)
  }

  leaves
}

// Gives each new item the next leaf.
fn number<Item: Key + Copy + Owned>(
  items: [Item],
  edit by_leaf: List<Item>,
  edit leaves: Map<Item, Size>,
) {
  spec all = old by_leaf + items
  proved require all.all_distinct(item => item)
  proved require every item, leaf in leaves { leaf < by_leaf.size and by_leaf[leaf] == item }
  proved require every leaf, item in by_leaf { leaves.get(item) == leaf }
  claim by_leaf == all
  claim every item, leaf in leaves { leaf < by_leaf.size and by_leaf[leaf] == item }
  claim every leaf, item in by_leaf { leaves.get(item) == leaf }
  claim every item: Item {
    leaves.has(item) == (items.has(item) or (old leaves).has(item))
  }

  for nth, item in items {
    // The map has just the old items and the new ones so far, each with its leaf.
    invariant every other, leaf in leaves { leaf < by_leaf.size + nth and all[leaf] == other }

    leaves[item] = by_leaf.size + nth
  }

  by_leaf.extend(items)
}

// ## The five questions about a refusal

// Gives the reason that a demand would be refused: some standing demands that rule it out by
// themselves, with none to spare, oldest first. Of several reasons, it gives the one whose newest
// demand is oldest, then whose next newest is oldest, and so on. The list is empty if the demand
// would be accepted. Returns none if an item is unknown.
pub fn Order.why_not_keep_together(self, items: [Item]) -> List<List<Item>>? {
  claim (result is not none) == items.all(item => @has(item))
  claim if result is some(reason) {
    reason.is_empty() == @can_keep_together(items)
      and (reason.is_empty() or @is_reason(reason, :together(items)))
  }

  if @can_keep_together(items) { return [] }
  alone = try @tree_for(items)
  proof demand_is_refused(self, items, alone.shape)
  @reason(alone, none, proof_only(:together(items)))
}

// Lists the standing demands to withdraw so that this one is accepted, oldest first. It goes
// through them from the oldest, keeps each that can be met along with this one and those kept so
// far, and lists the rest. Returns none if an item is unknown.
pub fn Order.to_give_up_for(self, items: [Item]) -> List<List<Item>>? {
  claim (result is not none) == items.all(item => @has(item))
  claim if result is some(given) {
    @has_in_order(given)
      and given.is_empty() == @can_keep_together(items)
      and (given.is_empty() or @is_given_up(given, :together(items)))
  }

  if @can_keep_together(items) { return [] }
  alone = try @tree_for(items)
  spec start = alone.shape
  ages = conflicts.left_out(alone, @standing.sets())
  given = @demands_at(ages)
  proof left_out_is_given_up(self, items, start, ages, given)
  given
}

// Gives the reason that a move would be refused, as `why_not_keep_together` does for a demand.
// Returns none if the item is unknown, or the position is out of range.
//
// Careful: a reason of thousands of demands can take minutes. To learn just whether the move would
// be refused, try it on a copy, or ask `positions`.
pub fn Order.why_not_move_to(self, item: Item, position: Int) -> List<List<Item>>? {
  claim (result is not none) == (@has(item) and 0 <= position < @size())
  claim if result is some(reason) {
    reason.is_empty() == @can_be_at(item, position)
      and (reason.is_empty() or @is_reason(reason, :at(item, position)))
  }

  leaf = try @leaves.get(item)
  proof places_are_known(self, leaf)
  if not 0 <= position < @size() { return none }
  if @tree.can_put(leaf, position) { return [] }
  (free, spot) = (Tree.new(@size()), Spot { leaf, position })
  proof move_is_refused(self, item, spot, free.shape)
  @reason(free, spot, proof_only(:at(item, position)))
}

// Lists every standing demand that this arrangement splits, oldest first. Returns none unless it
// lists each item once.
pub fn Order.why_not_arrange(self, items: [Item]) -> List<List<Item>>? {
  claim (result is not none) == @is_listed_by(items)
  claim if result is some(split) {
    @has_in_order(split)
      and split.is_empty() == @is_valid(items)
      and every set in @accepted.all { split.has(set) == not is_together(items, set) }
  }

  leaves = @leaves_of(items) catch _ { return none }
  proof valid_is_admitted(self, leaves)
  positions = @tree.leaf_starts(leaves) catch _ { return none }
  proof {
    shape.order_has_every_leaf(leaves, @size())
    naming_keeps_met(@by_leaf, @standing.all(), @accepted.all, leaves)
  }

  ages = conflicts.split_by(leaves, positions, @standing.sets())
  prove if ages.first() is some(age) {
    ages.has(age) and not is_together(items, @accepted.all[age])
  }

  @demands_at(ages)
}

// Lists every standing demand that `add_at` would split, oldest first. The list is empty if the
// addition would be accepted. Returns none if the order has the item, or the position is out of
// range.
pub fn Order.why_not_add_at(self, item: Item, position: Int) -> List<List<Item>>? {
  spec wanted = inserted(@arrangement(), position, [item])
  claim (result is not none) == (not @has(item) and 0 <= position <= @size())
  claim if result is some(split) {
    @has_in_order(split)
      and split.is_empty() == meets_all(wanted, @accepted.all)
      and every set in @accepted.all { split.has(set) == not is_together(wanted, set) }
  }

  if @has(item) or not 0 <= position <= @size() { return none }
  proof split_has_neighbors(self, item, position)
  if position == 0 or position == @size() { return [] }

  // A standing set is side by side, so it's split just if it has both of the new item's neighbors.
  (left, right) = (@tree.leaf_at(position - 1), @tree.leaf_at(position))
  @demands_at(conflicts.with_both(left, right, @standing.sets()))
}

// The tree has none of the standing demands. With the spot, it says what's wished for.
fn Order.reason(
  self,
  take tree: Tree,
  spot: Spot?,
  wish: ProofOnly<Wish<Item>>,
) -> List<List<Item>> {
  proved require tree.is_valid(),
    tree.size == @size(),
    if spot is some(wanted) { wanted.leaf < @size() }
  proved require @is_refused(wish, tree.shape, spot)
  claim @is_reason(result, wish) and not result.is_empty()

  spec start = tree.shape
  ages = conflicts.reason(tree, spot, @standing.sets())
  reason = @demands_at(ages)
  proof blamed_are_reason(self, wish, start, spot, ages, reason)
  reason
}

// Makes a tree that has just this demand. Returns none if an item is unknown.
fn Order.tree_for(self, items: [Item]) -> Tree? {
  claim (result is not none) == items.all(item => @has(item))
  claim if result is some(tree) {
    tree.is_valid() and tree.size == @size() and @is_wish_of(:together(items), tree.shape, none)
  }

  leaves = @leaves_of(items) catch _ { return none }
  spec set = leaves
  proof one_set_can_be_met(@size(), set)
  tree = Tree.meeting(@size(), [leaves])
  proof demand_is_wish(self, items, set, tree.shape)
  tree
}

fn Order.demands_at(self, ages: [Size]) -> List<List<Item>> {
  proved require are_rising(ages, @accepted.all.size)
  claim is_picked(@accepted.all, ages, result) and @has_in_order(result)
  claim every age, demand in @accepted.all { result.has(demand) == ages.has(age) }

  proof ages_are_known(self)
  ages.map(age => @items_of(@standing.set(age)))
}

// ## Between items and leaves

fn Order.leaves_of(self, items: [Item]) -> List<Size> fails Refusal {
  claim if succeeds {
    are_leaves(@by_leaf, result) and named(@by_leaf, result) == items
  }

  claim succeeds == items.all(item => @has(item))
  claim if fails { fails :unknown_item }
  claim if succeeds {
    every leaf in result { leaf < @tree.size }
  }

  items.map(item => @leaves.get(item) else fail Refusal.unknown_item)
}

fn Order.items_of(self, leaves: [Id]) -> List<Item> {
  claim result == named(@by_leaf, leaves)

  leaves.map(leaf => @by_leaf[leaf])
}

// ## Making the tree again

// Makes a tree that has just these demands, arranged as the leaves are listed. Fails with
// `conflict` if that would split one.
fn rebuilt(standing: Standing, leaves: [Id]) -> Tree fails Refusal {
  spec sets = standing.all()
  proved require can_rebuild(sets, leaves)
  claim succeeds == meets_all(leaves, sets)
  claim if fails { fails :conflict }
  claim if succeeds {
    result.is_valid() and result.size == leaves.size and result.shape.arrangement() == leaves
  }

  claim every order: List<Id> {
    if succeeds {
      result.shape.admits(order) == (is_order_of(order, result.size) and meets_all(order, sets))
    }
  }

  var tree = Tree.meeting(leaves.size, standing.sets())
  tree.arrange(leaves)
  tree
}
