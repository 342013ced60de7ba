// Why merging finds each total, and the fewest sizes that it needs.

part of sums

spec fn is_run(sizes: [Size], start: Int, end: Int) -> Bool {
  0 <= start < end <= sizes.size and every i in start..end { sizes[i] == sizes[start] }
}

// The first `needed` sizes can make the total, and fewer can't.
spec fn needs(sizes: [Size], total: Int, needed: Int) -> Bool {
  can_make(sizes, needed, total) and (needed == 0 or not can_make(sizes, needed - 1, total))
}

spec fn are_rising(sums: [Sum]) -> Bool {
  every j in 0..sums.size {
    every i in 0..j { sums[i].total < sums[j].total }
  }
}

spec fn has_total(sums: [Sum], total: Int) -> Bool {
  any sum in sums { sum.total == total }
}

// These are all the sums of the first `count` sizes.
spec fn are_sums(sizes: [Size], count: Int, sums: [Sum]) -> Bool {
  are_rising(sums)
    and (every sum in sums { sum.needed <= count and needs(sizes, sum.total, sum.needed) })
    and every total: Int {
      if can_make(sizes, count, total) { has_total(sums, total) }
    }
}

proof fn is_still_made(sizes: [Size], fewer: Int, more: Int, total: Int) {
  require 0 <= fewer <= more <= sizes.size, can_make(sizes, fewer, total)
  decreases more
  claim can_make(sizes, more, total)

  if fewer < more { is_still_made(sizes, fewer, more - 1, total) }
}

proof fn more_sizes_make_more(sizes: [Size]) {
  claim every fewer: Int {
    every more: Int {
      every total: Int {
        if 0 <= fewer <= more <= sizes.size and can_make(sizes, fewer, total) {
          can_make(sizes, more, total)
        }
      }
    }
  } by {
    is_still_made(sizes, fewer, more, total)
  }
}

// The first `copied` of the earlier sums are in the list, and its first `extended` have had the
// run's size added. Whatever comes next from either is beyond them all.
spec fn is_merging(
  sizes: [Size],
  start: Int,
  end: Int,
  earlier: [Sum],
  copied: Int,
  sums: [Sum],
  extended: Int,
) -> Bool {
  is_run(sizes, start, end)
    and 0 <= copied
    and 0 <= extended <= sums.size
    and are_rising(sums)
    and (every sum in sums { sum.needed <= end and needs(sizes, sum.total, sum.needed) })
    and (every i in 0..min(copied, earlier.size) { has_total(sums, earlier[i].total) })
    and (every i in 0..extended {
      total = sums[i].total + sizes[start]
      sums[i].needed == end or has_total(sums, total) or can_make(sizes, start, total)
    })
    and (every sum in sums { copied >= earlier.size or sum.total < earlier[copied].total })
    and every sum in sums {
      extended == sums.size or sum.total < sums[extended].total + sizes[start]
    }
}

proof fn extending_goes_on(
  sizes: [Size],
  start: Int,
  end: Int,
  earlier: [Sum],
  copied: Int,
  sums: [Sum],
  extended: Int,
  after: [Sum],
) {
  require is_merging(sizes, start, end, earlier, copied, sums, extended), extended < sums.size
  require are_sums(sizes, start, earlier), sizes[start] > 0

  spec base = sums[extended]
  spec total = base.total + sizes[start]

  require copied >= earlier.size or total <= earlier[copied].total
  require if (copied >= earlier.size or total < earlier[copied].total) and base.needed < end {
    after.size == sums.size + 1
      and after[..sums.size] == sums
      and after[sums.size].total == total
      and after[sums.size].needed == max(base.needed, start) + 1
  } else {
    after == sums
  }

  claim is_merging(sizes, start, end, earlier, copied, after, extended + 1)

  if after.size > sums.size {
    next_needs(sizes, start, end, base.total, base.needed)
  } else if base.needed < end {
    is_still_made(sizes, earlier[copied].needed, start, total)
  }
}

proof fn next_needs(sizes: [Size], start: Int, end: Int, base: Int, needed: Int) {
  require is_run(sizes, start, end), 0 <= needed < end, needs(sizes, base, needed)
  require not can_make(sizes, start, base + sizes[start])
  claim needs(sizes, base + sizes[start], max(needed, start) + 1)

  is_still_made(sizes, needed, max(needed, start), base)
  if needed > start { not_yet_made(sizes, start, needed, base) }
}

proof fn not_yet_made(sizes: [Size], start: Int, end: Int, base: Int) {
  require is_run(sizes, start, end), not can_make(sizes, end - 1, base)
  require not can_make(sizes, start, base + sizes[start])
  decreases end
  claim not can_make(sizes, end, base + sizes[start])

  if start < end - 1 { not_yet_made(sizes, start, end - 1, base) }
}

proof fn merging_ends(sizes: [Size], start: Int, end: Int, earlier: [Sum], sums: [Sum]) {
  require is_merging(sizes, start, end, earlier, earlier.size + 1, sums, sums.size)
  require are_sums(sizes, start, earlier)
  claim are_sums(sizes, end, sums)

  prove every total: Int {
    if can_make(sizes, end, total) { has_total(sums, total) }
  } by {
    is_merged(sizes, start, end, earlier, sums, end, total)
  }
}

proof fn is_merged(
  sizes: [Size],
  start: Int,
  end: Int,
  earlier: [Sum],
  sums: [Sum],
  count: Int,
  total: Int,
) {
  require is_merging(sizes, start, end, earlier, earlier.size + 1, sums, sums.size)
  require are_sums(sizes, start, earlier), start <= count <= end, can_make(sizes, count, total)
  decreases count
  claim has_total(sums, total)

  if count == start { return }
  if can_make(sizes, count - 1, total) {
    is_merged(sizes, start, end, earlier, sums, count - 1, total)
  } else {
    is_merged(sizes, start, end, earlier, sums, count - 1, total - sizes[start])
    is_still_made(sizes, count - 1, end - 1, total - sizes[start])
  }
}

proof fn the_rest_is_made(sizes: [Size], count: Int, total: Int) {
  require 0 <= count <= sizes.size
  claim can_make(sizes, count, total) == can_make(sizes, count, sizes[..count].sum() - total)

  if count > 0 {
    the_rest_is_made(sizes, count - 1, total)
    the_rest_is_made(sizes, count - 1, total - sizes[count - 1])
  }
}

proof fn later_sizes_are_ignored(a: [Size], b: [Size], count: Int, total: Int) {
  require 0 <= count <= a.size, count <= b.size, every i in 0..count { a[i] == b[i] }
  claim can_make(a, count, total) == can_make(b, count, total)

  if count > 0 {
    later_sizes_are_ignored(a, b, count - 1, total)
    later_sizes_are_ignored(a, b, count - 1, total - a[count - 1])
  }
}

proof fn small_sizes_do(sizes: [Size], count: Int, limit: Int, total: Int) {
  require 0 <= count <= sizes.size, total <= limit

  spec small = sizes[..count].filter(size => size <= limit)
  claim can_make(sizes, count, total) == can_make(small, small.size, total)

  if count > 0 {
    (last, fewer) = (sizes[count - 1], sizes[..count - 1].filter(size => size <= limit))
    prove small == if last <= limit { fewer + [last] } else { fewer }
    small_sizes_do(sizes, count - 1, limit, total)
    small_sizes_do(sizes, count - 1, limit, total - last)
    later_sizes_are_ignored(fewer, small, fewer.size, total)
    later_sizes_are_ignored(fewer, small, fewer.size, total - last)
  }
}
