// Why a set is found by its hash.

part of standing

spec fn exact_hash(set: [Id]) -> u64 {
  u64(set.sum(leaf => Int(scrambled(leaf))).floor_mod(1 << 64))
}

proof fn same_sets_hash_alike(a: [Id], b: [Id]) {
  require a.all_distinct(leaf => leaf), b.all_distinct(leaf => leaf), is_same_set(a, b)
  claim exact_hash(a) == exact_hash(b)

  // A sum is the same in any order.
  prove is_permutation(a, b)
}
