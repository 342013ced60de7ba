import random

// The keys may be consecutive, or alike in all but their highest digits.
test "each copy of a shared map agrees with a plain one" (seed: u64) {
  var rng = random.new(seed), shared = SharedMap<Int>.new(), plain = Map<u64, Int>()
  var copies = List<(SharedMap<Int>, Map<u64, Int>)>()
  shift = rng.below(56)
  for value in 0..1000 {
    key = u64(rng.below(400)) <<% shift
    shared.put(key, value)
    plain[key] = value
    if rng.chance(0.01) { copies.push((copy shared, copy plain)) }
  }

  copies.push((shared, plain))
  for (map, expected) in copies {
    for number in 0..500 {
      key = u64(number) <<% shift
      expect map.get(key) == expected.get(key)
    }
  }
}
