// Which totals can be made by picking some of a list of sizes.
//
// The time is about the sum of the sizes for each run of equal ones, so callers sort them.
// Different sizes that add up to n number at most the square root of 2n.

// Whether picking some of the first `count` sizes can make this total.
pub spec fn can_make(sizes: [Size], count: Int, total: Int) -> Bool {
  claim if result { total >= 0 }

  if not 0 < count <= sizes.size { return total == 0 }
  can_make(sizes, count - 1, total) or can_make(sizes, count - 1, total - sizes[count - 1])
}

// Lists the totals that can be made, in rising order.
pub fn totals(sizes: [Size]) -> List<Size> {
  claim every total in result { can_make(sizes, sizes.size, total) }
  claim every total: Int {
    if can_make(sizes, sizes.size, total) { result.has(total) }
  }

  claim every i in 1..result.size { result[i - 1] < result[i] }

  var found = List<Size>()
  table = fewest_needed(sizes)
  for total, needed in table {
    invariant every made in found { made < total and can_make(sizes, sizes.size, made) }
    invariant every made in 0..total {
      if table[made] is not none { found.has(made) }
    }

    if needed is not none { found.push(total) }
  }

  found
}

// Returns the indexes of sizes that make the total, or none if no choice does. Within a run of
// equal sizes, it picks the first ones.
pub fn pick(sizes: [Size], total: Int) -> List<Size>? {
  claim (result is not none) == can_make(sizes, sizes.size, total)
  claim if result is some(picked) {
    (every index in picked { index < sizes.size })
      and (every i in 1..picked.size { picked[i] < picked[i - 1] })
      and picked.sum(index => sizes.get(index) else 0) == total
  }

  table = fewest_needed(sizes)
  if not 0 <= total < table.size or table[total] is none { return none }
  var picked = List<Size>(), rest = total
  while table[rest] is some(needed) and needed > 0 {
    invariant 0 <= rest < table.size and table[rest] is not none
    invariant every index in picked { index < sizes.size and (table[rest] else 0) <= index }
    invariant picked.sum(index => sizes.get(index) else 0) + rest == total

    picked.push(needed - 1)
    rest -= sizes[needed - 1]
  }

  picked
}

// Each entry says how its total was made: by the last size that it needed, on top of an earlier
// entry.
spec fn can_be_traced(sizes: [Size], table: [Size?], total: Int) -> Bool {
  needed = table[total] else return true
  if needed == 0 { return total == 0 }
  needed <= sizes.size
    and total >= sizes[needed - 1]
    and table[total - sizes[needed - 1]] is some(earlier)
    and earlier < needed
}

// For each total, finds how far into the list one has to go to make it.
fn fewest_needed(sizes: [Size]) -> List<Size?> {
  claim every total: Int {
    can_make(sizes, sizes.size, total) == (0 <= total < result.size and result[total] is not none)
  }

  claim every total in 0..result.size { can_be_traced(sizes, result, total) }

  var table = List<Size?>.filled(sizes.sum() + 1, none)
  table[0] = 0
  var made: List<Size> = [0], old_count: Size = 0
  for index, size in sizes {
    invariant every total: Int {
      can_make(sizes, index, total) == (0 <= total < table.size and table[total] is not none)
    }

    invariant every total in 0..table.size {
      if table[total] is some(needed) { needed <= index and made.has(total) }
    }

    invariant every j in 0..made.size { can_make(sizes, index, made[j]) }

    // The totals up to `old_count` were made without the last size, which was then added to each.
    invariant old_count <= made.size
      and every j in 0..old_count { can_make(sizes, index - 1, made[j]) }

    // A size that's the same as the last one has been added to all but the newest totals already.
    from = if index > 0 and sizes[index - 1] == size { old_count } else { 0 }
    old_count = made.size
    spec before = made
    spec table_before = table
    for j in from..old_count {
      invariant every total in 0..table.size {
        if table_before[total] is not none { table[total] == table_before[total] }
      }

      invariant every total in 0..table.size {
        if table[total] is some(needed) {
          needed <= index + 1 and made.has(total) and can_make(sizes, index + 1, total)
        }
      }

      invariant every k in 0..j {
        before[k] + size < table.size and table[before[k] + size] is not none
      }

      total = made[j] + size
      if table[total] is none {
        table[total] = index + 1
        made.push(total)
      }
    }
  }

  table
}
