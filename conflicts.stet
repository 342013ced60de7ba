// Finds which of some sets of leaves are in the way of a change. The sets are listed oldest first,
// and each answer gives ages, which are indexes into that list, so 0 is the oldest. They're in
// rising order.

part proofs/conflicts

import ./ids { Id, are_below, are_rising, ids_below }
import ./shape { Shape, is_together }
import ./tree { Tree }

// A position that a leaf is wanted at.
pub data Spot { leaf: Id, position: Size }

pub spec fn is_filled(spot: Spot?, order: [Id]) -> Bool {
  wanted = spot else return true
  order.get(wanted.position) == wanted.leaf
}

// Whether the order has each of the picked sets side by side.
pub spec fn keeps<T: Exact>(order: [T], sets: [List<T>], picked: [Size]) -> Bool {
  every age in picked { age < sets.size and is_together(order, sets[age]) }
}

// Whether the picked sets leave the tree an order, with the spot filled if there is one.
pub spec fn is_open(tree: Shape, spot: Spot?, sets: [List<Id>], picked: [Size]) -> Bool {
  any order: List<Id> {
    tree.admits(order) and is_filled(spot, order) and keeps(order, sets, picked)
  }
}

spec fn has_added(before: Shape, after: Shape, sets: [List<Id>], picked: [Size]) -> Bool {
  every order: List<Id> {
    after.admits(order) == (before.admits(order) and keeps(order, sets, picked))
  }
}

// The ages below the count that weren't refused.
pub spec fn kept(refused: [Size], count: Int) -> [Size] {
  require 0 <= count <= 1 << 56
  claim every age: Size { result.has(age) == (age < count and not refused.has(age)) }

  if count == 0 { return [] }
  last = Size(count - 1)
  if refused.has(last) { kept(refused, last) } else { kept(refused, last) + [last] }
}

// Of the first `count` sets, just those are refused that can't join the older ones that were kept.
pub spec fn are_left_out(tree: Shape, sets: [List<Id>], refused: [Size], count: Int) -> Bool {
  count <= 1 << 56 and are_rising(refused, count) and every age in 0..count {
    refused.has(age) == not is_open(tree, none, sets, kept(refused, age) + [age])
  }
}

// The suspects that are older than this culprit, and the culprits that are newer.
pub spec fn rivals(suspects: [Size], culprits: [Size], culprit: Size) -> [Size] {
  opaque

  claim every age: Size {
    result.has(age) == (age < culprit and suspects.has(age) or age > culprit and culprits.has(age))
  }

  suspects.filter(age => age < culprit) + culprits.filter(age => age > culprit)
}

// The culprits leave no order, and no older suspects could stand in for any one of them.
pub spec fn are_to_blame(
  tree: Shape,
  spot: Spot?,
  sets: [List<Id>],
  suspects: [Size],
  culprits: [Size],
) -> Bool {
  are_rising(culprits, sets.size)
    and (every culprit in culprits { suspects.has(culprit) })
    and not is_open(tree, spot, sets, culprits)
    and every culprit in culprits {
      is_open(tree, spot, sets, rivals(suspects, culprits, culprit))
    }
}

// The tree has an order to begin with, and the suspects leave it none.
pub spec fn is_case(tree: Tree, spot: Spot?, sets: [List<Id>], suspects: [Size]) -> Bool {
  is_about(tree, spot, sets)
    and are_rising(suspects, sets.size)
    and is_open(tree.shape, spot, sets, [])
    and not is_open(tree.shape, spot, sets, suspects)
}

spec fn is_about(tree: Tree, spot: Spot?, sets: [List<Id>]) -> Bool {
  tree.is_valid()
    and are_below(sets, tree.size)
    and if spot is some(wanted) { wanted.leaf < tree.size }
}

pub spec fn has_positions(order: [Id], positions: [Size]) -> Bool {
  order.size <= positions.size
    and (every position, leaf in order { leaf < order.size and positions[leaf] == position })
    and every leaf in 0..order.size {
      positions[leaf] < order.size and order[positions[leaf]] == leaf
    }
}

// Lists the sets that this order splits. `positions` says where it has each leaf.
internal fn split_by(order: [Id], positions: [Size], sets: [List<Id>]) -> List<Size> {
  proved require has_positions(order, positions), are_below(sets, order.size)
  claim are_rising(result, sets.size)
  claim every age, set in sets { result.has(age) == not is_together(order, set) }

  ages(sets.size).filter(age => not is_run(order, positions, sets[age]))
}

// Lists the sets that have both of these leaves.
internal fn with_both(first: Id, second: Id, sets: [List<Id>]) -> List<Size> {
  claim are_rising(result, sets.size)
  claim every age, set in sets { result.has(age) == (set.has(first) and set.has(second)) }

  ages(sets.size).filter(age => sets[age].has(first) and sets[age].has(second))
}

fn ages(count: Size) -> List<Size> {
  claim result == ids_below(count)

  List.filled_by(count, age => age)
}

fn is_run(order: [Id], positions: [Size], set: [Id]) -> Bool {
  proved require has_positions(order, positions), every leaf in set { leaf < order.size }
  claim result == is_together(order, set)

  places = set.map(leaf => positions[leaf])
  (first, last) = (places.min() else return true, places.max() else return true)
  members = Set.of(set)
  order[first..last].all(leaf => members.has(leaf))
}

// Adds each set to the tree in turn if it can, and lists those that it couldn't.
internal fn left_out(take tree: Tree, sets: [List<Id>]) -> List<Size> {
  proved require tree.is_valid(), are_below(sets, tree.size)
  spec start = (old tree).shape
  claim are_left_out(start, sets, result, sets.size)
  claim is_open(start, none, sets, kept(result, sets.size))

  var refused = List<Size>()
  for age, set in sets {
    invariant are_left_out(start, sets, refused, age)
    invariant has_added(start, tree.shape, sets, kept(refused, age))

    spec (before, earlier) = (tree.shape, refused)
    proof open_after_adding(start, before, none, sets, kept(refused, age), [age])
    if not tree.impose(set) { refused.push(age) }
    proof deciding_goes_on(earlier, refused, age)
  }

  proof shape.arrangement_is_valid(tree.shape)
  refused
}

// Lists sets that by themselves leave the tree no order that has the spot filled, or no order at
// all if there's no spot, with none to spare. Of such lists it gives the one with the oldest newest
// set, then the oldest next newest, and so on. The tree has to start with such an order, and all
// the sets together have to leave it none.
internal fn reason(take tree: Tree, spot: Spot?, sets: [List<Id>]) -> List<Size> {
  proved require is_case(tree, spot, sets, ids_below(sets.size))
  claim are_to_blame((old tree).shape, spot, sets, ids_below(sets.size), result)

  blame(tree, spot, sets, ages(sets.size))
}

// Junker's QuickXplain. It looks among the newer half of the suspects with all the older half in
// force, and then among the older half with just the newer culprits in force. Each level of halving
// adds a set to a tree once at most, and again if it's a culprit.
fn blame(take tree: Tree, spot: Spot?, sets: [List<Id>], suspects: [Size]) -> List<Size> {
  proved require is_case(tree, spot, sets, suspects)
  spec start = (old tree).shape
  claim are_to_blame(start, spot, sets, suspects, result)
  decreases suspects.size

  proof only_suspect_is_blamed(start, spot, sets, suspects)
  if suspects.size <= 1 { return copy suspects }
  (older, newer) = (suspects[..suspects.size / 2], suspects[suspects.size / 2..])

  // allow(repeated-copy): a tree can't take a demand back, and copying one beats making it again.
  with_older = narrowed(tree, spot, sets, older) else {
    culprits = blame(tree, spot, sets, older)
    proof older_are_blamed(start, spot, sets, suspects, older, newer, culprits)
    return culprits
  }

  spec past_older = with_older.shape
  late = blame(with_older, spot, sets, newer)
  proof newer_are_needed(start, past_older, spot, sets, suspects, older, newer, late)
  with_late = narrowed(tree, spot, sets, late) else return late

  spec past_late = with_late.shape
  early = blame(with_late, spot, sets, older)
  proof both_are_blamed(start, past_late, spot, sets, suspects, older, newer, early, late)
  early + late
}

// Adds the picked sets to the tree. Returns none if that leaves no order, or none with the spot
// filled.
fn narrowed(take tree: Tree, spot: Spot?, sets: [List<Id>], picked: [Size]) -> Tree? {
  proved require is_about(tree, spot, sets), every age in picked { age < sets.size }
  spec start = (old tree).shape
  claim (result is not none) == is_open(start, spot, sets, picked)
  claim if result is some(after) {
    is_about(after, spot, sets) and has_added(start, after.shape, sets, picked)
  }

  for done, age in picked {
    // The tree has just those of its first orders that keep the sets so far.
    invariant is_about(tree, spot, sets) and has_added(start, tree.shape, sets, picked[..done])

    if not tree.impose(sets[age]) { return none }
  }

  proof adding_ends(start, tree.shape, spot, sets, picked)
  if spot is some(wanted) and not tree.can_put(wanted.leaf, wanted.position) { return none }
  tree
}
