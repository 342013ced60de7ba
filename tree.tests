import random

test "dissolved groups are reused, and the rest have enough parts" (seed: u64) {
  var rng = random.new(seed), tree = Tree.new(30)
  for _ in 0..60 {
    tree.shuffle(edit rng)
    stretch = copy tree.leaves()[rng.below(30)..].first_items(rng.between(2, 8))
    tree.tighten(tree.plan(stretch) else panic("a stretch of a valid order can stay together"))

    live = tree.group_ids()
    expect (live + tree.vacant).sorted() == List.filled_by(tree.groups.size, nth => Id(30 + nth))
    expect tree.groups.size <= 30
    expect live.all(id => tree.part_count(id) >= if tree.group(id).kind == :free { 2 } else { 3 })
  }
}
