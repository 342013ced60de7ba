// What proofs need to know about lists of any type, and about the sets that they stand for. Nothing
// here runs.

// Any number of lists.
pub spec data Lists<T> { all: List<List<T>> }

// Whether two lists are the same set, whatever their order and their repeats.
pub spec fn is_same_set<T: Exact>(a: [T], b: [T]) -> Bool {
  (every item in a { b.has(item) }) and every item in b { a.has(item) }
}

pub spec fn has_set<T: Exact>(sets: [List<T>], set: [T]) -> Bool {
  any other in sets { is_same_set(other, set) }
}

// No list repeats an item, and no two are the same set.
pub spec fn are_distinct_sets<T: Exact>(sets: [List<T>]) -> Bool {
  (every set in sets { set.all_distinct(item => item) }) and every j in 0..sets.size {
    every i in 0..j { not is_same_set(sets[i], sets[j]) }
  }
}

// The list has gained this set at its end, unless it had it already.
pub spec fn adds_set<T: Exact>(before: [List<T>], after: [List<T>], set: [T]) -> Bool {
  if has_set(before, set) { return after == before }
  after.size == before.size + 1
    and after[..before.size] == before
    and is_same_set(after[before.size], set)
}

// The sets that aren't among the named ones, in their order.
pub spec fn other_sets<T: Exact>(sets: [List<T>], named: [List<T>]) -> [List<T>] {
  sets.filter(set => not has_set(named, set))
}

pub proof fn others_are_unnamed<T: Exact>(sets: [List<T>], named: [List<T>]) {
  claim every set in other_sets(sets, named) { sets.has(set) and not named.has(set) }
}

// The list with more items, from this position on if it's in range.
pub spec fn inserted<T: Exact>(order: [T], position: Int, items: [T]) -> [T] {
  if 0 <= position <= order.size { order[..position] + items + order[position..] } else { order }
}
