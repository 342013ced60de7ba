// The terms that an order's claims are stated in, which a caller's own claims can use too. Nothing
// here runs.

part of pqtree

// Any number of lists of items, for proofs.
pub type Lists<Item> = lists.Lists<Item>

// What a demand or a move asks for, for proofs.
pub spec type Wish<T: Exact> = together(List<T>) | at(T, Int)

pub spec fn Wish.is_granted_by(self, order: [T]) -> Bool {
  match self {
    :together(set) => is_together(order, set)
    :at(item, position) => order.get(position) == item
  }
}

// The current arrangement, which `items`, `get` and `position_of` all read.
pub spec fn Order.arrangement(self) -> [Item] { named(@by_leaf, @tree.shape.arrangement()) }

// Whether the list has each of the items once, and nothing else.
pub spec fn Order.is_listed_by(self, order: [Item]) -> Bool {
  order.size == @by_leaf.size
    and order.all_distinct(item => item)
    and every item in order { @by_leaf.has(item) }
}

// Whether this is a valid order, in the spec's words and with no tree.
pub spec fn Order.is_valid(self, order: [Item]) -> Bool {
  @is_listed_by(order) and every set in @accepted.all { is_together(order, set) }
}

// Whether some valid order has these items side by side.
pub spec fn Order.could_keep(self, set: [Item]) -> Bool {
  any order: List<Item> { @is_valid(order) and is_together(order, set) }
}

// Whether some valid order has the item at this position.
pub spec fn Order.can_be_at(self, item: Item, position: Int) -> Bool {
  any order: List<Item> {
    @is_valid(order) and 0 <= position < order.size and order[position] == item
  }
}

// The list has each valid order once, and nothing else.
pub spec fn Order.has_orders(self, orders: [List<Item>]) -> Bool {
  orders.all_distinct(order => order)
    and (every order in orders { @is_valid(order) })
    and every order: List<Item> {
      if @is_valid(order) { orders.has(order) }
    }
}

// Whether there are exactly this many valid orders.
pub spec fn Order.has_count(self, count: Int) -> Bool {
  any orders: Lists<Item> { @has_orders(orders.all) and orders.all.size == count }
}

// How many standing demands are older than this one.
pub spec fn Order.age_of(self, demand: [Item]) -> Int {
  @accepted.all.find_where(other => other == demand) else @accepted.all.size
}

// The list has only standing demands, each once, oldest first.
pub spec fn Order.has_in_order(self, demands: [List<Item>]) -> Bool {
  (every demand in demands { @accepted.all.has(demand) }) and every j in 0..demands.size {
    every i in 0..j { @age_of(demands[i]) < @age_of(demands[j]) }
  }
}

// Whether this is an order of the same items that grants the wish, whatever it does to the demands.
pub spec fn Order.grants(self, order: [Item], wish: Wish<Item>) -> Bool {
  @is_listed_by(order) and wish.is_granted_by(order)
}

// These standing demands rule out the wish by themselves, and each of them is needed.
pub spec fn Order.is_reason(self, reason: [List<Item>], wish: Wish<Item>) -> Bool {
  @has_in_order(reason)
    and (every order: List<Item> {
      if @grants(order, wish) { not meets_all(order, reason) }
    })
    and every nth in 0..reason.size { @needs(reason, nth, wish) }
}

// The rest of the reason would allow the wish, even with all the demands that are older than this
// one. So it isn't spare, and no other reason has the same newer demands and then an older one.
pub spec fn Order.needs(self, reason: [List<Item>], nth: Int, wish: Wish<Item>) -> Bool {
  0 <= nth < reason.size and any order: List<Item> {
    @grants(order, wish)
      and meets_all(order, reason.without(nth))
      and meets_all(order, @accepted.all[..@age_of(reason[nth])])
  }
}

// The demands that aren't given up allow the wish. Each is given up just if it can't be met along
// with the wish and the older ones that are kept.
pub spec fn Order.is_given_up(self, given: [List<Item>], wish: Wish<Item>) -> Bool {
  (any order: List<Item> {
    @grants(order, wish) and meets_all(order, other_sets(@accepted.all, given))
  }) and every age, demand in @accepted.all { given.has(demand) == not @can_join(age, given, wish) }
}

pub spec fn Order.can_join(self, age: Int, given: [List<Item>], wish: Wish<Item>) -> Bool {
  0 <= age < @accepted.all.size and any order: List<Item> {
    @grants(order, wish)
      and meets_all(order, other_sets(@accepted.all[..age], given))
      and is_together(order, @accepted.all[age])
  }
}

// The rule of this name in proved.stet, as a lemma for any items. It's here since a caller's own
// proofs can use it, and they can't import that file.
pub proof fn count_ignores_history<Item: Key + Copy + Owned>(a: Order<Item>, b: Order<Item>) {
  require a.is_listed_by(b.arrangement())
  require (every set in a.accepted.all { has_set(b.accepted.all, set) }),
    every set in b.accepted.all { has_set(a.accepted.all, set) }
  claim a.count().value() == b.count().value()

  counts_agree(a, b, a.count().value(), b.count().value())
}
