import sim
import ./set_store { own_set_limit, point_hash }

// Real sets with the same hash are hard to find, so this points their hashes at another set.
test "sets with the same hash are told apart" {
  var standing = Standing.new()
  older = each(0, own_set_limit - 1, own_set_limit)
  for leaf in 0..older { standing.add([Id(leaf)]) }
  standing.add([0, 1])
  standing.add([1, 2])
  for hash in [hash_of([0, 1]), hash_of([2, 3])] {
    point_hash(edit standing.store, hash, older + 1)
  }

  expect standing.age_of([1, 0]) == older and standing.age_of([2, 3]) is none

  standing.add([1, 0])
  standing.add([3, 2])
  expect standing.sets()[older..] == [[0, 1], [1, 2], [3, 2]]
}

test "a withdrawal doesn't copy the sets that are left, which would take 4 MB" {
  var standing = Standing.new(), rest: Standing? = none
  sets = List.filled_by(500, start => List.filled_by(1000, offset => Id(start + offset)))
  for set in sets { standing.add(set) }
  standing.add([0, 1])
  expect sim.bytes_allocated(() => rest = standing.without([[0, 1]])) < 200_000
  expect rest?.sets() == sets
}
