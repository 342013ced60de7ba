// Finds which of some sets of leaves are in the way of a change. The sets are listed oldest first,
// and each answer gives ages, which are indexes into that list, in rising order.

import ./ids { Id }
import ./tree { Tree }

// Lists the sets that this order splits. `positions` says where it has each leaf.
internal fn split_by(order: [Id], positions: [Size], sets: [List<Id>]) -> List<Size> {
  ages(sets.size).filter(age => not is_run(order, positions, sets[age]))
}

fn ages(count: Size) -> List<Size> { List.filled_by(count, age => age) }

fn is_run(order: [Id], positions: [Size], set: [Id]) -> Bool {
  places = set.map(leaf => positions[leaf])
  (first, last) = (places.min() else return true, places.max() else return true)
  members = Set.of(set)
  order[first..last].all(leaf => members.has(leaf))
}

// Adds each set to the tree in turn if it can, and lists those that it couldn't.
internal fn left_out(take tree: Tree, sets: [List<Id>]) -> List<Size> {
  var refused = List<Size>()
  for age, set in sets {
    if not tree.impose(set) { refused.push(age) }
  }

  refused
}
