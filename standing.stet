// The demands that stand, as sets of leaves, oldest first. A set's *age* is its index among them.

import ./ids { Id }

// Each set has its leaves as they were first given, less repeats. They all share one list, since a
// list for each would make an order several times slower to copy.
pub type Standing {
  leaves: List<Id> = [],
  ends: List<Size> = [],
  ages_by_hash: Map<u64, Size> = Map(),
}

internal fn Standing.new() -> Standing { Standing {} }

internal fn Standing.sets(self) -> List<List<Id>> {
  List.filled_by(@ends.size, age => copy @set(age))
}

fn Standing.set(self, age: Size) -> [Id] {
  @leaves[(if age == 0 { 0 } else { @ends[age - 1] })..@ends[age]]
}

// Makes this the newest set, unless it stands already.
internal fn Standing.add(edit self, leaves: [Id]) {
  if @age_of(leaves) is not none { return }
  set = without_repeats(leaves)
  @ages_by_hash[hash_of(set)] = @ends.size
  @leaves.extend(set)
  @ends.push(@leaves.size)
}

// Returns the other sets, or none if one of these isn't standing.
internal fn Standing.without(self, sets: [List<Id>]) -> Standing? {
  var is_kept = List.filled(@ends.size, true)
  for set in sets { is_kept[try @age_of(set)] = false }

  var rest = Standing.new()
  for age in 0..@ends.size {
    if is_kept[age] { rest.add(@set(age)) }
  }

  rest
}

// Returns none if the set isn't standing.
fn Standing.age_of(self, leaves: [Id]) -> Size? {
  likely = try @ages_by_hash.get(hash_of(without_repeats(leaves)))
  wanted = Set.of(leaves)
  if Set.of(@set(likely)) == wanted { return likely }

  // Another set has the same hash, which hardly ever happens.
  for age in 0..@ends.size {
    if Set.of(@set(age)) == wanted { return age }
  }

  none
}

fn without_repeats(leaves: [Id]) -> List<Id> { Set.of(leaves).into_list() }

// A sum doesn't depend on the order of the leaves.
fn hash_of(set: [Id]) -> u64 { u64.wrap(set.sum(leaf => i128(scrambled(leaf)))) }

// This is SplitMix64's output function.
fn scrambled(leaf: Id) -> u64 {
  var bits = u64(leaf) +% 0x9e37_79b9_7f4a_7c15
  bits = (bits ^ (bits >> 30)) *% 0xbf58_476d_1ce4_e5b9
  bits = (bits ^ (bits >> 27)) *% 0x94d0_49bb_1331_11eb
  bits ^ (bits >> 31)
}
