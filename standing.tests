// Real sets with the same hash are hard to find, so this points their hashes at another set.
test "sets with the same hash are told apart" {
  var standing = Standing.new()
  standing.add([0, 1])
  standing.add([1, 2])
  standing.ages_by_hash[hash_of([0, 1])] = 1
  standing.ages_by_hash[hash_of([2, 3])] = 1
  expect standing.age_of([1, 0]) == 0 and standing.age_of([2, 3]) is none

  standing.add([1, 0])
  standing.add([3, 2])
  expect standing.sets() == [[0, 1], [1, 2], [3, 2]]
}
