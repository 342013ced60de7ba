// Ids, and what proofs need to know about lists of them and their weights.

pub type Id = Size

pub spec fn ids_below(count: Int) -> [Id] {
  opaque

  require 0 <= count <= (1 << 56) + 1
  claim result.size == count
  claim every index, id in result { id == index }

  if count == 0 { [] } else { ids_below(count - 1) + [Id(count - 1)] }
}

pub spec fn index_in(nodes: [Id], node: Id) -> Int {
  opaque

  claim if nodes.has(node) { 0 <= result < nodes.size and nodes[result] == node }

  nodes.find_where(other => other == node) else 0
}

pub spec fn weight_in(weights: [Size], node: Id) -> Size {
  if node < weights.size { weights[node] } else { 0 }
}

pub spec fn total_in(weights: [Size], nodes: [Id]) -> Int {
  nodes.sum(node => weight_in(weights, node))
}

pub spec fn with_weight(weights: [Size], id: Id, weight: Size) -> [Size] {
  opaque

  require id <= weights.size
  claim result.size == max(weights.size, id + 1)
  claim every node: Id {
    weight_in(result, node) == if node == id { weight } else { weight_in(weights, node) }
  }

  if id < weights.size { weights.with_item_at(id, weight) } else { weights + [weight] }
}

pub proof fn total_is_kept(before: [Size], after: [Size], nodes: [Id]) {
  require every node in nodes { weight_in(after, node) == weight_in(before, node) }
  claim total_in(after, nodes) == total_in(before, nodes)
}

pub proof fn total_is_more(weights: [Size], nodes: [Id]) {
  require every node in nodes { weight_in(weights, node) >= 1 }
  claim total_in(weights, nodes) >= nodes.size
  claim every node in nodes {
    total_in(weights, nodes) >= weight_in(weights, node) + nodes.size - 1
  }

  if nodes.size > 0 { total_is_more(weights, nodes[..nodes.size - 1]) }
}

pub proof fn total_of_reversed(weights: [Size], nodes: [Id]) {
  claim total_in(weights, nodes.reversed()) == total_in(weights, nodes)
}

pub proof fn total_of_prefix(weights: [Size], nodes: [Id], index: Int, end: Int) {
  require 0 <= index < end <= nodes.size
  claim total_in(weights, nodes[..index]) >= 0
  claim total_in(weights, nodes[..index]) + weight_in(weights, nodes[index])
    <= total_in(weights, nodes[..end])
}

pub spec fn listed(id: Id?) -> [Id] {
  if id is some(one) { [one] } else { [] }
}

// Ids with the same key keep their order.
pub spec fn sorted_ids(ids: [Id], key: fn(Id) -> Int) -> [Id] {
  opaque

  claim is_permutation(result, ids)
  claim every j in 0..result.size {
    every i in 0..j { key(result[i]) <= key(result[j]) }
  }

  if ids.size == 0 { return [] }
  (rest, last) = (sorted_ids(ids[..ids.size - 1], key), ids[ids.size - 1])
  at = rest.find_where(id => key(id) > key(last)) else rest.size
  rest[..at] + [last] + rest[at..]
}

pub spec fn members(set: Set<Id>) -> [Id] {
  opaque

  claim every id: Id { result.has(id) == set.has(id) }

  set.items().map(entry => entry.key)
}

// Each index is below the count, and above the one before it.
pub spec fn are_rising(indexes: [Size], count: Int) -> Bool {
  (every index in indexes { index < count }) and every j in 0..indexes.size {
    every i in 0..j { indexes[i] < indexes[j] }
  }
}

pub spec fn are_below(sets: [List<Id>], size: Size) -> Bool {
  every set in sets {
    every leaf in set { leaf < size }
  }
}
