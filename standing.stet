// The demands that stand, as sets of leaves, oldest first. A set's *age* is its index among them,
// so the oldest has 0.

part proofs/standing

import ./ids { Id, IdLists, adds_set, are_distinct_sets, has_set, is_same_set, other_sets }
import ./shared_map { SharedMap }

// An order that's a constant can't hold anything shared, so a few sets are kept unshared. Each copy
// pays for those, up to about 6 KB.
const max_own_sets = 64
const max_own_leaves = 512

// Each set has its leaves as they were first given, less repeats. The oldest sets are a copy's own,
// and lie end to end in one list. The rest, however many and wide, are shared between copies.
// `known` has all the sets as proofs see them.
pub type Standing {
  count: Size = 0,
  own_leaves: List<Id> = [],
  own_ends: List<Size> = [],
  own_ages_by_hash: Map<u64, Size> = Map(),
  shared_sets: SharedMap<Frozen<List<Id>>> = SharedMap.new(),
  shared_ages_by_hash: SharedMap<Size> = SharedMap.new(),
  pub readonly known: ProofOnly<IdLists> = proof_only(IdLists { all: [] }),
}
  claim @own_ends.size <= @count and @count == @known.all.size
  claim @own_leaves.size == start_of(@own_ends, @own_ends.size)
  claim every age, end in @own_ends {
    start_of(@own_ends, age) <= end <= @own_leaves.size
      and @own_leaves[start_of(@own_ends, age)..end] == @known.all[age]
  }
  claim every age in @own_ends.size..@count {
    @shared_sets.get(u64(age)) is some(set) and set.value == @known.all[age]
  }
  claim are_distinct_sets(@known.all)
  claim every set in @known.all {
    @own_ages_by_hash.has(exact_hash(set)) or @shared_ages_by_hash.get(exact_hash(set)) is not none
  }

spec fn start_of(ends: [Size], age: Int) -> Size {
  if 0 < age <= ends.size { ends[age - 1] } else { 0 }
}

internal fn Standing.new() -> Standing {
  claim result.known.all.size == 0

  Standing {}
}

internal fn Standing.sets(self) -> List<List<Id>> {
  claim result == @known.all

  List.filled_by(@count, age => copy @set(age))
}

internal fn Standing.set(self, age: Size) -> [Id] {
  require age < @count
  claim age < @known.all.size and result == @known.all[age]

  if age >= @own_ends.size { return @shared_set(age).value }
  @own_leaves[(if age == 0 { 0 } else { @own_ends[age - 1] })..@own_ends[age]]
}

fn Standing.shared_set(self, age: Size) -> read Frozen<List<Id>> {
  proved require @own_ends.size <= age < @count
  claim result.value == @known.all[age]

  @shared_sets.get(u64(age)) else panic("a set that isn't a copy's own is shared")
}

// Makes this the newest set, unless it stands already.
internal fn Standing.add(edit self, leaves: [Id]) {
  claim adds_set(old @known.all, @known.all, leaves)
  claim if leaves.all_distinct(leaf => leaf) and not has_set(old @known.all, leaves) {
    @known.all == old @known.all + [leaves]
  }

  if @age_of(leaves) is none { @push(Frozen.of(without_repeats(leaves))) }
}

fn Standing.push(edit self, set: Frozen<List<Id>>) {
  proved require set.all_distinct(leaf => leaf), not has_set(@known.all, set.value)
  claim @known.all == old @known.all + [set.value]

  has_room = @count < max_own_sets and @own_leaves.size + set.size <= max_own_leaves
  if has_room and @count == @own_ends.size {
    @own_ages_by_hash[hash_of(set.value)] = @count
    @own_leaves.extend(set.value)
    @own_ends.push(@own_leaves.size)
  } else {
    @shared_ages_by_hash.put(hash_of(set.value), @count)
    @shared_sets.put(u64(@count), set)
  }

  @count += 1
  @known = proof_only(IdLists { all: @known.all + [set.value] })
}

// Returns the other sets, or none if one of these isn't standing.
internal fn Standing.without(self, sets: [List<Id>]) -> Standing? {
  claim (result is not none) == every set in sets { has_set(@known.all, set) }
  claim if result is some(rest) { rest.known.all == other_sets(@known.all, sets) }

  var is_kept = List.filled(@count, true)
  for done, set in sets {
    invariant is_kept.size == @known.all.size
    invariant every age, own in @known.all { is_kept[age] == not has_set(sets[..done], own) }

    is_kept[try @age_of(set)] = false
  }

  var rest = Standing.new()
  for age in 0..@count {
    invariant rest.known.all == other_sets(@known.all[..age], sets)

    if not is_kept[age] { continue }

    // A set that's shared with a copy stays so.
    rest.push(if age < @own_ends.size { Frozen.of(copy @set(age)) } else { @shared_set(age) })
  }

  rest
}

// Returns none if the set isn't standing.
fn Standing.age_of(self, leaves: [Id]) -> Size? {
  claim if result is some(age) {
    age < @known.all.size and is_same_set(@known.all[age], leaves)
  }

  claim if result is none { not has_set(@known.all, leaves) }

  set = without_repeats(leaves)
  prove every own in @known.all {
    if is_same_set(own, leaves) { exact_hash(own) == exact_hash(set) }
  } by {
    same_sets_hash_alike(own, set)
  }

  hash = hash_of(set)
  likely = @own_ages_by_hash.get(hash) else try @shared_ages_by_hash.get(hash)
  wanted = Set.of(leaves)
  if Set.of(@set(likely)) == wanted { return likely }

  // Another set has the same hash, which hardly ever happens.
  for age in 0..@count {
    if Set.of(@set(age)) == wanted { return age }
  }

  none
}

fn without_repeats(leaves: [Id]) -> List<Id> {
  claim is_same_set(result, leaves) and result.all_distinct(leaf => leaf)
  claim if leaves.all_distinct(leaf => leaf) { result == leaves }

  Set.of(leaves).into_list()
}

// A sum doesn't depend on the order of the leaves.
fn hash_of(set: [Id]) -> u64 {
  claim result == exact_hash(set)

  u64.wrap(set.sum(leaf => i128(scrambled(leaf))))
}

// This is SplitMix64's output function.
fn scrambled(leaf: Id) -> u64 {
  var bits = u64(leaf) +% 0x9e37_79b9_7f4a_7c15
  bits = (bits ^ (bits >> 30)) *% 0xbf58_476d_1ce4_e5b9
  bits = (bits ^ (bits >> 27)) *% 0x94d0_49bb_1331_11eb
  bits ^ (bits >> 31)
}
