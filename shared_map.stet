// A map whose copies share their entries. A copy takes constant time, and a `put` after it copies
// only the nodes on the way to its key.
//
// It's a trie on the key's digits, from the second lowest up, so that consecutive keys fill one
// node at a time. An entry stays in the first node on its way that had room for it.

// A node has at most this many entries, and this many children.
const base = 16

pub type SharedMap<Value: Copy + Owned> {
  entries: List<(u64, Value)> = [],
  children: List<Frozen<SharedMap<Value>>?> = [],
}
  // A node only has children once it's full, and their keys have lost the digit that led there.
  claim @children.size == 0 or @children.size == base and @entries.size >= base

internal fn SharedMap.new() -> SharedMap<Value> {
  claim every key: u64 { result.get(key) is none }

  SharedMap {}
}

internal fn SharedMap.get(self, key: u64) -> read Value? {
  if @index_of(key) is some(index) { return @entries[index].1 }
  child = try try @children.get(digit(key))
  child.get(without_digit(key))
}

internal fn SharedMap.put(edit self, key: u64, take value: Value) {
  claim identical(@get(key), some(old value))
  claim every other: u64 {
    other == key or identical(@get(other), (old self).get(other))
  }

  if @index_of(key) is some(index) {
    @entries[index].1 = value
  } else if @entries.size < base {
    @entries.push((key, value))
  } else {
    @children.grow_to(base, none)
    var child = @children[digit(key)].take() else Frozen.of(SharedMap<Value>.new())

    // allow(may-not-terminate): each level takes a digit off the key, so there are at most 16.
    child.edit_value(node => node.put(without_digit(key), value))
    @children[digit(key)] = child
  }
}

fn SharedMap.index_of(self, key: u64) -> Size? { @entries.find_where(entry => entry.0 == key) }

fn digit(key: u64) -> Size { Size(key / base % base) }

fn without_digit(key: u64) -> u64 { key / (base * base) * base + key % base }
