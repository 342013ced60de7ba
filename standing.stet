// The demands that stand, as sets of leaves, oldest first. A set's *age* is its index among them,
// so the oldest has 0.

part proofs/standing

import ./ids { Id }
import ./lists { adds_set, are_distinct_sets, has_set, is_same_set, other_sets }
import ./set_store { SetStore }

// Each set has its leaves as they were first given, less repeats, and can be found by its hash.
pub type Standing { store: SetStore = SetStore.new() }
  claim are_distinct_sets(@store.sets.all)
  claim every set in @store.sets.all { @store.has_hash(exact_hash(set)) }

// The sets as proofs see them.
pub spec fn Standing.all(self) -> [List<Id>] { @store.sets.all }

internal fn Standing.new() -> Standing {
  claim result.all().size == 0

  Standing {}
}

internal fn Standing.sets(self) -> List<List<Id>> {
  claim result == @all()

  List.filled_by(@store.count, age => copy @set(age))
}

internal fn Standing.set(self, age: Size) -> [Id] {
  require age < @store.count
  claim age < @all().size and result == @all()[age]

  @store.get(age)
}

// Makes this the newest set, unless it stands already.
internal fn Standing.add(edit self, leaves: [Id]) {
  claim adds_set(old @all(), @all(), leaves)
  claim if leaves.all_distinct(leaf => leaf) and not has_set(old @all(), leaves) {
    @all() == old @all() + [leaves]
  }

  if @age_of(leaves) is none { @push(Frozen.of(without_repeats(leaves))) }
}

fn Standing.push(edit self, set: Frozen<List<Id>>) {
  proved require set.all_distinct(leaf => leaf), not has_set(@all(), set.value)
  claim @all() == old @all() + [set.value]

  @store.push(set, hash_of(set.value))
}

// Returns the other sets, or none if one of these isn't standing.
internal fn Standing.without(self, sets: [List<Id>]) -> Standing? {
  claim (result is not none) == every set in sets { has_set(@all(), set) }
  claim if result is some(rest) { rest.all() == other_sets(@all(), sets) }

  var is_kept = List.filled(@store.count, true)
  for done, set in sets {
    invariant is_kept.size == @all().size
    invariant every age, other in @all() { is_kept[age] == not has_set(sets[..done], other) }

    is_kept[try @age_of(set)] = false
  }

  var rest = Standing.new()
  for age in 0..@store.count {
    invariant rest.all() == other_sets(@all()[..age], sets)

    if is_kept[age] { rest.push(@store.share(age)) }
  }

  rest
}

// Returns none if the set isn't standing.
fn Standing.age_of(self, leaves: [Id]) -> Size? {
  claim if result is some(age) { age < @all().size and is_same_set(@all()[age], leaves) }
  claim if result is none { not has_set(@all(), leaves) }

  set = without_repeats(leaves)
  prove every other in @all() {
    if is_same_set(other, leaves) { exact_hash(other) == exact_hash(set) }
  } by {
    same_sets_hash_alike(other, set)
  }

  likely = try @store.find(hash_of(set))
  wanted = Set.of(leaves)
  if Set.of(@set(likely)) == wanted { return likely }

  // Another set has the same hash, which hardly ever happens.
  for age in 0..@store.count {
    if Set.of(@set(age)) == wanted { return age }
  }

  none
}

fn without_repeats(leaves: [Id]) -> List<Id> {
  claim is_same_set(result, leaves) and result.all_distinct(leaf => leaf)
  claim if leaves.all_distinct(leaf => leaf) { result == leaves }

  Set.of(leaves).into_list()
}

// A sum doesn't depend on the order of the leaves.
fn hash_of(set: [Id]) -> u64 {
  claim result == exact_hash(set)

  u64.wrap(set.sum(leaf => i128(scrambled(leaf))))
}

// This is SplitMix64's output function.
fn scrambled(leaf: Id) -> u64 {
  var bits = u64(leaf) +% 0x9e37_79b9_7f4a_7c15
  bits = (bits ^ (bits >> 30)) *% 0xbf58_476d_1ce4_e5b9
  bits = (bits ^ (bits >> 27)) *% 0x94d0_49bb_1331_11eb
  bits ^ (bits >> 31)
}
