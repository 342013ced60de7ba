// Finds which of some sets of leaves are in the way of a change. The sets are listed oldest first,
// and each answer gives ages, which are indexes into that list, in rising order.

import ./ids { Id, are_below, are_rising }
import ./shape { Shape, is_order_of, is_together }
import ./tree { Tree }

pub spec fn has_positions(order: [Id], positions: [Size]) -> Bool {
  order.size <= positions.size
    and (every position, leaf in order { leaf < order.size and positions[leaf] == position })
    and every leaf in 0..order.size {
      positions[leaf] < order.size and order[positions[leaf]] == leaf
    }
}

// Lists the sets that this order splits. `positions` says where it has each leaf.
internal fn split_by(order: [Id], positions: [Size], sets: [List<Id>]) -> List<Size> {
  proved require has_positions(order, positions), are_below(sets, order.size)
  claim are_rising(result, sets.size)
  claim every age, set in sets { result.has(age) == not is_together(order, set) }

  ages(sets.size).filter(age => not is_run(order, positions, sets[age]))
}

fn ages(count: Size) -> List<Size> {
  claim result.size == count and every index, age in result { age == index }

  List.filled_by(count, age => age)
}

fn is_run(order: [Id], positions: [Size], set: [Id]) -> Bool {
  proved require has_positions(order, positions), every leaf in set { leaf < order.size }
  claim result == is_together(order, set)

  places = set.map(leaf => positions[leaf])
  (first, last) = (places.min() else return true, places.max() else return true)
  members = Set.of(set)
  order[first..last].all(leaf => members.has(leaf))
}

// Adds each set to the tree in turn if it can, and lists those that it couldn't.
internal fn left_out(take tree: Tree, sets: [List<Id>]) -> List<Size> {
  var refused = List<Size>()
  for age, set in sets {
    if not tree.impose(set) { refused.push(age) }
  }

  refused
}

// A position that a leaf is wanted at.
pub data Spot { leaf: Id, position: Size }

// Lists sets that by themselves leave the tree no order that has the spot filled, or no order at
// all if there's no spot, with none to spare. Of such lists it gives the one with the oldest newest
// set, then the oldest next newest, and so on. The tree has to start with such an order, and all
// the sets together have to leave it none.
internal fn reason(take tree: Tree, spot: Spot?, sets: [List<Id>]) -> List<Size> {
  blame(tree, spot, sets, ages(sets.size))
}

// Junker's QuickXplain. It looks among the newer half of the suspects with all the older half in
// force, and then among the older half with just the newer culprits in force. Each level of halving
// adds a set to a tree once at most, and again if it's a culprit.
fn blame(take tree: Tree, spot: Spot?, sets: [List<Id>], suspects: [Size]) -> List<Size> {
  decreases suspects.size

  if suspects.size <= 1 { return copy suspects }
  (older, newer) = (suspects[..suspects.size / 2], suspects[suspects.size / 2..])

  // allow(repeated-copy): a tree can't take a demand back, and copying one beats making it again.
  with_older = narrowed(tree, spot, sets, older) else return blame(tree, spot, sets, older)
  culprits = blame(with_older, spot, sets, newer)
  with_culprits = narrowed(tree, spot, sets, culprits) else return culprits
  blame(with_culprits, spot, sets, older) + culprits
}

// Adds the picked sets to the tree. Returns none if that leaves no order, or none with the spot
// filled.
fn narrowed(take tree: Tree, spot: Spot?, sets: [List<Id>], picked: [Size]) -> Tree? {
  for age in picked {
    if not tree.impose(sets[age]) { return none }
  }

  if spot is some(wanted) and not tree.can_put(wanted.leaf, wanted.position) { return none }
  tree
}
