// Which totals can be made by picking some of a list of sizes.
//
// The time is about the number of totals for each different size. Different sizes that add up to n
// number at most the square root of 2n.

part proofs/needs, proofs/totals

// Whether picking some of the first `count` sizes can make this total.
pub spec fn can_make(sizes: [Size], count: Int, total: Int) -> Bool {
  claim if result { total >= 0 }

  if not 0 < count <= sizes.size { return total == 0 }
  can_make(sizes, count - 1, total) or can_make(sizes, count - 1, total - sizes[count - 1])
}

// Whether the table says how many of the first sizes each total needs.
pub spec fn are_needs(sizes: [Size], needed: [Size?]) -> Bool {
  (every total, need in needed {
    if need is some(count) { count <= sizes.size and needs(sizes, total, count) }
  })
    and every count in 0..=sizes.size {
      every total: Int {
        if can_make(sizes, count, total) {
          total < needed.size and needed[total] is some(least) and least <= count
        }
      }
    }
}

// Lists the totals that can be made, in rising order. Each run of equal sizes takes a pass over the
// totals, so callers sort them.
pub fn totals(sizes: [Size]) -> List<Size> {
  claim every total in result { can_make(sizes, sizes.size, total) }
  claim every total: Int {
    if can_make(sizes, sizes.size, total) { result.has(total) }
  }

  claim every i in 1..result.size { result[i - 1] < result[i] }

  all_sums(sizes).map(sum => sum.total)
}

// Says whether one total can be made. That's quick if it's near either end, since the sizes that
// aren't picked make the rest, and a size that's more than the total is no use.
pub fn makes(sizes: [Size], total: Int) -> Bool {
  claim result == can_make(sizes, sizes.size, total)

  nearer = min(total, sizes.sum() - total)
  small = sizes.filter(size => size <= nearer)
  proof {
    the_rest_is_made(sizes, sizes.size, total)
    small_sizes_do(sizes, sizes.size, nearer, nearer)
  }

  totals(small).any(made => made == nearer)
}

// A total, and how far into the list one has to go to make it.
type Sum { total: Size, needed: Size }

// Lists the sums in rising order.
fn all_sums(sizes: [Size]) -> List<Sum> {
  claim are_sums(sizes, sizes.size, result)
  claim every sum in result { can_make(sizes, sizes.size, sum.total) } by {
    is_still_made(sizes, sum.needed, sizes.size, sum.total)
  }

  var sums: List<Sum> = [Sum { total: 0, needed: 0 }], start: Size = 0
  while start < sizes.size {
    // Each pass takes in one run of equal sizes.
    invariant start <= sizes.size and are_sums(sizes, start, sums)

    var end = start + 1
    while end < sizes.size and sizes[end] == sizes[start] { end += 1 }

    sums = add_run(sums, sizes, start, end)
    start = end
  }

  sums
}

// Takes the sums of the sizes before a run of equal ones, and returns those up to its end. They're
// merged with the result itself, one size further on, so a run of any length takes one pass.
fn add_run(earlier: [Sum], sizes: [Size], start: Size, end: Size) -> List<Sum> {
  proved require is_run(sizes, start, end), are_sums(sizes, start, earlier)
  claim are_sums(sizes, end, result)

  size = sizes[start]
  if size == 0 { return copy earlier }

  var sums = List<Sum>(), extended: Size = 0
  for copied in 0..earlier.size + 1 {
    invariant is_merging(sizes, start, end, earlier, copied, sums, extended)

    limit = earlier.get(copied)?.total else Int.max_value()
    while sums.get(extended) is some(base) and base.total + size <= limit {
      invariant is_merging(sizes, start, end, earlier, copied, sums, extended)

      spec before = sums
      if base.total + size < limit and base.needed < end {
        sums.push(Sum { total: base.total + size, needed: max(base.needed, start) + 1 })
      }

      proof extending_goes_on(sizes, start, end, earlier, copied, before, extended, sums)
      extended += 1
    }

    if copied < earlier.size { sums.push(earlier[copied]) }
  }

  proof merging_ends(sizes, start, end, earlier, sums)
  sums
}

// For each total up to the sum of the sizes, says how far into the list one has to go to make it,
// or has none if it can't be made. The sizes may be in any order.
pub fn needs_of(sizes: [Size]) -> List<Size?> {
  claim are_needs(sizes, result)

  var needed = List<Size?>.filled(sizes.sum() + 1, none), found: List<Size> = [0]
  needed[0] = 0

  // How many of the totals in `found` each size has been added to. When a size comes up again, only
  // the later ones can make anything new with it.
  var tried = Map<Size, Size>()
  for index, size in sizes {
    invariant is_filling(sizes, index, needed, found) and are_tried(found, needed, tried)

    known = found.size
    spec (earlier, earlier_needed) = (found, needed)
    for at in (tried.get(size) else 0)..known {
      invariant is_adding(sizes, index, earlier_needed, earlier, at, needed, found)

      total = found[at] + size
      proof more_sizes_make_more(sizes)
      prove can_make(sizes, index, found[at]) and can_make(sizes, index + 1, total)
      if needed[total] is none {
        needed[total] = index + 1
        found.push(total)
      }
    }

    tried[size] = known
  }

  needed
}

// Returns the indexes of sizes that make a total, given the table from `needs_of`. It goes no
// further into the list than it has to, and among equal sizes it picks the first ones.
internal fn pick(sizes: [Size], needed: [Size?], total: Size) -> List<Size> {
  proved require are_needs(sizes, needed), total < needed.size, needed[total] is not none
  spec limit = needed[total] else 0
  claim every index in result { index < limit <= sizes.size }
  claim every i in 1..result.size { result[i] < result[i - 1] }
  claim result.sum(index => sizes.get(index) else 0) == total

  var picked = List<Size>(), rest = total
  spec var left = limit
  while rest > 0 {
    invariant 0 <= left <= limit and can_make(sizes, left, rest)
    invariant every index in picked { left <= index < limit }
    invariant picked.sum(index => sizes.get(index) else 0) + rest == total

    count = needed[rest] else panic("the total can be made, and so can what's left of it")
    picked.push(count - 1)
    rest -= sizes[count - 1]
    spec left = count - 1
  }

  picked
}
