// The spec's words, with no tree: a list of every order that meets the demands. The items are the
// numbers 0..size.

import /support/items { numbers }

pub data Model { orders: List<List<Int>> }

pub fn all_orders(size: Int) -> List<List<Int>> {
  if size == 0 { return [[]] }
  all_orders(size - 1).flat_map(order => List.filled_by(size, at => {
    var longer = copy order
    longer.insert(at, size - 1)
    longer
  }))
}

pub fn Model.new(size: Int) -> Model { Model { orders: all_orders(size) } }

// Returns none if no order meets all the sets.
pub fn Model.meeting(size: Int, sets: [List<Int>]) -> Model? {
  var model = Model.new(size)
  if sets.all(set => model.keep_together(set)) { model } else { none }
}

// Says whether the set's items make at most one run in the order.
pub fn is_together(order: [Int], set: [Int]) -> Bool {
  var runs = 0, was_in = false
  for item in order {
    is_in = set.has(item)
    if is_in and not was_in { runs += 1 }
    was_in = is_in
  }

  runs <= 1
}

// Returns false if the demand is refused.
pub fn Model.keep_together(edit self, set: [Int]) -> Bool {
  if not @orders.any(order => is_together(order, set)) { return false }
  @orders.retain(order => is_together(order, set))
  true
}

// The items whose bits are set in the mask.
pub fn subset(size: Int, mask: Int) -> List<Int> {
  numbers(size).filter(item => (mask >> item) & 1 == 1)
}

// Lists the positions that the valid orders give an item, in rising order.
pub fn Model.positions(self, item: Int) -> List<Int> {
  numbers(@orders[0].size).filter(position => @orders.any(order => order[position] == item))
}
