// Keeps sets of leaves by age, with an index from a hash to an age, so that a copy is cheap however
// many and wide the sets are.
//
// Copies could simply share everything, but Stet's constants can't hold shared values, and a small
// order has to be able to be a constant. So there's one exception, which no other module sees: the
// oldest few sets are each copy's own. A copy pays up to about 6 KB for those.

import ./ids { Id }
import ./lists { Lists }
import ./shared_map { SharedMap }

// README.md gives these as the limits of an order in a `const`.
const max_own_sets = 64
const max_own_leaves = 512

// `sets` has all the sets as proofs see them.
pub type SetStore {
  pub readonly count: Size = 0,
  own: Own = Own {},
  shared: Shared = Shared {},
  pub readonly sets: ProofOnly<Lists<Id>> = proof_only(Lists<Id> { all: [] }),
}
  claim @own.ends.size <= @count and @count == @sets.all.size
  claim @own.leaves.size == start_of(@own.ends, @own.ends.size)
  claim every age, end in @own.ends {
    start_of(@own.ends, age) <= end <= @own.leaves.size
      and @own.leaves[start_of(@own.ends, age)..end] == @sets.all[age]
  }
  claim every age in @own.ends.size..@count {
    @shared.sets.get(u64(age)) is some(set) and set.value == @sets.all[age]
  }

// The oldest sets lie end to end in one list, which is copied in one piece.
type Own { leaves: List<Id> = [], ends: List<Size> = [], ages_by_hash: Map<u64, Size> = Map() }

// All the sets from the first that didn't fit there.
type Shared {
  sets: SharedMap<Frozen<List<Id>>> = SharedMap.new(),
  ages_by_hash: SharedMap<Size> = SharedMap.new(),
}

spec fn start_of(ends: [Size], age: Int) -> Size {
  if 0 < age <= ends.size { ends[age - 1] } else { 0 }
}

// Whether some set was pushed with this hash.
pub spec fn SetStore.has_hash(self, hash: u64) -> Bool {
  @own.ages_by_hash.has(hash) or @shared.ages_by_hash.get(hash) is not none
}

internal fn SetStore.new() -> SetStore {
  claim result.sets.all.size == 0

  SetStore {}
}

internal fn SetStore.get(self, age: Size) -> [Id] {
  proved require age < @count
  claim age < @sets.all.size and result == @sets.all[age]

  if age >= @own.ends.size { return @shared_set(age).value }
  @own.leaves[(if age == 0 { 0 } else { @own.ends[age - 1] })..@own.ends[age]]
}

// Returns a set to push into another store. One that's shared with a copy stays so.
internal fn SetStore.share(self, age: Size) -> Frozen<List<Id>> {
  proved require age < @count
  claim result.value == @sets.all[age]

  if age < @own.ends.size { Frozen.of(copy @get(age)) } else { @shared_set(age) }
}

// Returns the age of one of the sets that were pushed with this hash.
internal fn SetStore.find(self, hash: u64) -> Size? {
  claim (result is not none) == @has_hash(hash)

  @own.ages_by_hash.get(hash) else @shared.ages_by_hash.get(hash)
}

// Makes this the newest set.
internal fn SetStore.push(edit self, set: Frozen<List<Id>>, hash: u64) {
  claim @sets.all == old @sets.all + [set.value]
  claim every other: u64 {
    @has_hash(other) == (other == hash or (old self).has_hash(other))
  }

  has_room = @count < max_own_sets and @own.leaves.size + set.size <= max_own_leaves
  if has_room and @count == @own.ends.size {
    @own.ages_by_hash[hash] = @count
    @own.leaves.extend(set.value)
    @own.ends.push(@own.leaves.size)
  } else {
    @shared.ages_by_hash.put(hash, @count)
    @shared.sets.put(u64(@count), set)
  }

  @count += 1
  @sets = proof_only(Lists<Id> { all: @sets.all + [set.value] })
}

fn SetStore.shared_set(self, age: Size) -> read Frozen<List<Id>> {
  proved require @own.ends.size <= age < @count
  claim result.value == @sets.all[age]

  @shared.sets.get(u64(age)) else panic("a set that isn't a copy's own is shared")
}
