// Lets another module's tests make hashes clash, on either side of the store's limit.

pub const own_set_limit = max_own_sets

// Points a hash at a set. The own index gets it too if the set before that one is a copy's own.
pub fn point_hash(edit store: SetStore, hash: u64, age: Size) {
  if age <= store.own.ends.size { store.own.ages_by_hash[hash] = age }
  store.shared.ages_by_hash.put(hash, age)
}
