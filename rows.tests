import random

const owner = 7

fn weight_of(id: Id) -> Size { id % 3 + 1 }

fn Rows.expect_balanced(self, row: Row) {
  cell = @cells[row.top else return]
  expect (@height(cell.left) - @height(cell.right)).abs() <= 1
  expect cell.height == max(@height(cell.left), @height(cell.right)) + 1
  @expect_balanced(cell.left)
  @expect_balanced(cell.right)
}

fn Rows.expect_row(edit self, row: Row, model: [Id]) {
  @set_owner(row, owner)
  @expect_balanced(row)
  expect @list(row) == model
  expect @count(row) == model.size and @total(row) == model.sum(weight_of)

  var offset = 0
  for index, id in model {
    expect @place(id) == Place { owner, index, offset }
    for within in 0..weight_of(id) { expect @find(row, offset + within) == (id, within) }
    offset += weight_of(id)
  }
}

test "a row stays balanced, and agrees with a plain list" (seed: u64, size: u8) {
  var rng = random.new(seed), rows = Rows.new()
  var model = List.filled_by(Int(size) % 60 + 1, id => rows.add(weight_of(id)))
  var row = rows.build(model)
  for _ in 0..20 {
    rows.expect_row(row, model)

    // Reverse a stretch.
    end = rng.between(0, model.size)
    start = rng.between(0, end)
    (front, after) = rows.cut(row, end)
    (before, stretch) = rows.cut(front, start)
    rows.reverse(stretch)
    row = rows.concat(rows.concat(before, stretch), after)
    model[start..end].reverse()
    rows.expect_row(row, model)

    // Move a cell.
    (from, to) = (rng.below(model.size), rng.below(model.size))
    (rest, id) = rows.remove(row, from)
    expect id == model.remove(from)
    row = rows.insert(rest, to, id)
    model.insert(to, id)
  }
}

test "a row that only grows at one end stays balanced" {
  var rows = Rows.new(), row = empty
  for id in 0..1000 { row = rows.join(row, rows.add(weight_of(id)), empty) }
  rows.expect_row(row, List.filled_by(1000, id => Size(id)))
}

test "an empty row has nothing in it" {
  var rows = Rows.new()
  (left, right) = rows.cut(rows.build([]), 0)
  rows.reverse(left)
  rows.expect_row(rows.concat(left, right), [])
}

test "a reused cell has its new weight" {
  var rows = Rows.new()
  id = rows.add(5)
  rows.reuse(id, weight_of(id))
  rows.expect_row(rows.build([id]), [id])
}
