// The demands that stand, as sets of leaves, oldest first. A set's *age* is its index among them,
// so the oldest has 0.

part proofs/standing

import ./ids { Id, IdLists, adds_set, are_distinct_sets, has_set, is_same_set, other_sets }

// Each set has its leaves as they were first given, less repeats. They all share one list, since a
// list for each would make an order several times slower to copy. `known` has the same sets as
// proofs see them.
pub type Standing {
  leaves: List<Id> = [],
  ends: List<Size> = [],
  ages_by_hash: Map<u64, Size> = Map(),
  pub readonly known: ProofOnly<IdLists> = proof_only(IdLists { all: [] }),
}
  claim @ends.size == @known.all.size and @leaves.size == start_of(@ends, @ends.size)
  claim every age, set in @known.all {
    start_of(@ends, age) <= @ends[age] <= @leaves.size
      and @leaves[start_of(@ends, age)..@ends[age]] == set
  }
  claim are_distinct_sets(@known.all)
  claim every set in @known.all { @ages_by_hash.has(exact_hash(set)) }

spec fn start_of(ends: [Size], age: Int) -> Size {
  if 0 < age <= ends.size { ends[age - 1] } else { 0 }
}

internal fn Standing.new() -> Standing {
  claim result.known.all.size == 0

  Standing {}
}

internal fn Standing.sets(self) -> List<List<Id>> {
  claim result == @known.all

  List.filled_by(@ends.size, age => copy @set(age))
}

internal fn Standing.set(self, age: Size) -> [Id] {
  claim age < @known.all.size and result == @known.all[age]

  @leaves[(if age == 0 { 0 } else { @ends[age - 1] })..@ends[age]]
}

// Makes this the newest set, unless it stands already.
internal fn Standing.add(edit self, leaves: [Id]) {
  claim adds_set(old @known.all, @known.all, leaves)
  claim if leaves.all_distinct(leaf => leaf) and not has_set(old @known.all, leaves) {
    @known.all == old @known.all + [leaves]
  }

  if @age_of(leaves) is not none { return }
  set = without_repeats(leaves)
  @ages_by_hash[hash_of(set)] = @ends.size
  @leaves.extend(set)
  @ends.push(@leaves.size)
  @known = proof_only(IdLists { all: @known.all + [set] })
}

// Returns the other sets, or none if one of these isn't standing.
internal fn Standing.without(self, sets: [List<Id>]) -> Standing? {
  claim (result is not none) == every set in sets { has_set(@known.all, set) }
  claim if result is some(rest) { rest.known.all == other_sets(@known.all, sets) }

  var is_kept = List.filled(@ends.size, true)
  for done, set in sets {
    invariant is_kept.size == @known.all.size
    invariant every age, own in @known.all { is_kept[age] == not has_set(sets[..done], own) }

    is_kept[try @age_of(set)] = false
  }

  var rest = Standing.new()
  for age in 0..@ends.size {
    invariant rest.known.all == other_sets(@known.all[..age], sets)

    if is_kept[age] { rest.add(@set(age)) }
  }

  rest
}

// Returns none if the set isn't standing.
fn Standing.age_of(self, leaves: [Id]) -> Size? {
  claim if result is some(age) {
    age < @known.all.size and is_same_set(@known.all[age], leaves)
  }

  claim if result is none { not has_set(@known.all, leaves) }

  set = without_repeats(leaves)
  prove every own in @known.all {
    if is_same_set(own, leaves) { exact_hash(own) == exact_hash(set) }
  } by {
    same_sets_hash_alike(own, set)
  }

  likely = try @ages_by_hash.get(hash_of(set))
  wanted = Set.of(leaves)
  if Set.of(@set(likely)) == wanted { return likely }

  // Another set has the same hash, which hardly ever happens.
  for age in 0..@ends.size {
    if Set.of(@set(age)) == wanted { return age }
  }

  none
}

fn without_repeats(leaves: [Id]) -> List<Id> {
  claim is_same_set(result, leaves) and result.all_distinct(leaf => leaf)
  claim if leaves.all_distinct(leaf => leaf) { result == leaves }

  Set.of(leaves).into_list()
}

// A sum doesn't depend on the order of the leaves.
fn hash_of(set: [Id]) -> u64 {
  claim result == exact_hash(set)

  u64.wrap(set.sum(leaf => i128(scrambled(leaf))))
}

// This is SplitMix64's output function.
fn scrambled(leaf: Id) -> u64 {
  var bits = u64(leaf) +% 0x9e37_79b9_7f4a_7c15
  bits = (bits ^ (bits >> 30)) *% 0xbf58_476d_1ce4_e5b9
  bits = (bits ^ (bits >> 27)) *% 0x94d0_49bb_1331_11eb
  bits ^ (bits >> 31)
}
