// Why adding each size to just the totals that it hasn't met fills the table of needs.

part of sums

spec fn is_noted(needed: [Size?], total: Int) -> Bool {
  0 <= total < needed.size and needed[total] is not none
}

// What's in the table is right, needs at most `count` sizes, and is also listed in `found`.
spec fn is_right(sizes: [Size], count: Int, needed: [Size?], found: [Size]) -> Bool {
  (every total, need in needed {
    if need is some(least) {
      least <= count and needs(sizes, total, least) and found.has(total)
    }
  }) and every total in found { is_noted(needed, total) }
}

// The table has just the totals of the first `count` sizes.
spec fn is_filling(sizes: [Size], count: Int, needed: [Size?], found: [Size]) -> Bool {
  is_right(sizes, count, needed, found) and every total: Int {
    if can_make(sizes, count, total) { is_noted(needed, total) }
  }
}

spec fn are_tried(found: [Size], needed: [Size?], tried: Map<Size, Size>) -> Bool {
  every size, count in tried {
    count <= found.size and every i in 0..count { is_noted(needed, found[i] + size) }
  }
}

// The size at this index has been added to the first `done` of the earlier totals.
spec fn is_adding(
  sizes: [Size],
  index: Int,
  earlier_needed: [Size?],
  earlier: [Size],
  done: Int,
  needed: [Size?],
  found: [Size],
) -> Bool {
  0 <= index < sizes.size
    and 0 <= done <= earlier.size <= found.size
    and is_right(sizes, index + 1, needed, found)
    and (every i, total in earlier { found[i] == total })
    and (every total: Int {
      if is_noted(earlier_needed, total) { is_noted(needed, total) }
    })
    and every i in 0..done { is_noted(needed, earlier[i] + sizes[index]) }
}
