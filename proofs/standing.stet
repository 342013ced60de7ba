// Why a set is found by its hash, and why the sets that are kept go in as they are.

part of standing

spec fn exact_hash(set: [Id]) -> u64 {
  u64(set.sum(leaf => Int(scrambled(leaf))).floor_mod(1 << 64))
}

proof fn same_sets_hash_alike(a: [Id], b: [Id]) {
  require a.all_distinct(leaf => leaf), b.all_distinct(leaf => leaf), is_same_set(a, b)
  claim exact_hash(a) == exact_hash(b)

  prove is_permutation(a, b) by { same_sets_are_permutations(a, b) }

  permutation_sum(a, b, leaf => Int(scrambled(leaf)))
}

proof fn same_sets_are_permutations(a: [Id], b: [Id]) {
  require a.all_distinct(leaf => leaf), b.all_distinct(leaf => leaf), is_same_set(a, b)
  claim is_permutation(a, b)
}

proof fn keeping_goes_on(all: [List<Id>], named: [List<Id>], age: Int) {
  require are_distinct_sets(all), 0 <= age < all.size

  spec kept = other_sets(all[..age], named)
  claim not has_set(kept, all[age])
  claim other_sets(all[..age + 1], named)
    == if has_set(named, all[age]) { kept } else { kept + [all[age]] }
}
