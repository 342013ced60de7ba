// Rows of weighted cells that can be cut, joined and reversed in logarithmic time, and in which a
// cell can find its own place.
//
// Each row is an AVL tree. All rows keep their cells in one list, so a cell keeps its id as it
// moves between rows. A method that edits uses up the rows that it's given: only the ones that it
// returns may be used afterward.

import ./ids as id_lists { Id }

pub type Row { top: Id? }

pub const empty = Row { top: none }

pub fn Row.is_empty(self) -> Bool { @top is none }

// Where a cell is. `offset` is the weight of the cells that come before it.
pub data Place { owner: Id, index: Size, offset: Size }

type Above = cell(Id) | owner(Id) | nothing

// `count` and `total` cover the cell and all that's below it. `is_reversed` says that all of those
// are to be read backward, which is passed down only when the cell is next opened.
type Cell {
  weight: Size,
  total: Size,
  count: Size = 1,
  left: Row = empty,
  right: Row = empty,
  above: Above = :nothing,
  height: u8 = 1,
  is_reversed: Bool = false,
}

pub type Rows { cells: List<Cell> = [] }

pub fn Rows.new() -> Rows { Rows {} }

// Makes a cell that isn't in any row. Ids count up from 0.
pub fn Rows.add(edit self, weight: Size) -> Id {
  @cells.push(Cell { weight, total: weight })
  @cells.size - 1
}

// Makes a cell that has left its row as good as a new one.
pub fn Rows.reuse(edit self, id: Id, weight: Size) { @cells[id] = Cell { weight, total: weight } }

pub fn Rows.weight(self, id: Id) -> Size { @cells[id].weight }

pub fn Rows.total(self, row: Row) -> Size { @cells[row.top else return 0].total }

pub fn Rows.count(self, row: Row) -> Size { @cells[row.top else return 0].count }

fn Rows.height(self, row: Row) -> Int { @cells[row.top else return 0].height }

// Names the owner that `place` reports for this row's cells, until the row is cut or joined.
pub fn Rows.set_owner(edit self, row: Row, owner: Id) {
  if row.top is some(top) { @cells[top].above = :owner(owner) }
}

pub fn Rows.place(self, id: Id) -> Place {
  var at = id, index = @count(@cells[id].left), offset = @total(@cells[id].left)
  loop {
    cell = @cells[at]
    if cell.is_reversed {
      index = cell.count - 1 - index
      offset = cell.total - @weight(id) - offset
    }

    match cell.above {
      :owner(owner) => return Place { owner, index, offset }
      :nothing => panic("only a cell in a row with an owner has a place")
      :cell(above) => {
        if @cells[above].right.top == at {
          index += @cells[above].count - cell.count
          offset += @cells[above].total - cell.total
        }

        at = above
      }
    }
  }
}

// Returns the cell whose weight covers this offset, and how far into that cell the offset is.
pub fn Rows.find(self, row: Row, offset: Size) -> (Id, Size) {
  var rest = row, skip = offset, is_reversed = false
  loop {
    id = rest.top else panic("the offset is within the row's weight")
    cell = @cells[id]
    is_reversed = is_reversed != cell.is_reversed
    (first, second) = cell.sides(is_reversed)
    start = @total(first)
    if skip < start {
      rest = first
    } else if skip < start + cell.weight {
      return (id, skip - start)
    } else {
      rest = second
      skip -= start + cell.weight
    }
  }
}

fn Cell.sides(self, is_reversed: Bool) -> (Row, Row) {
  if is_reversed { (@right, @left) } else { (@left, @right) }
}

pub fn Rows.list(self, row: Row) -> List<Id> {
  var ids = List<Id>()
  @collect(row, false, edit ids)
  ids
}

// allow(may-not-terminate): each call is one level further down a balanced tree.
fn Rows.collect(self, row: Row, is_above_reversed: Bool, edit ids: List<Id>) {
  id = row.top else return
  is_reversed = is_above_reversed != @cells[id].is_reversed
  (first, second) = @cells[id].sides(is_reversed)
  @collect(first, is_reversed, edit ids)
  ids.push(id)
  @collect(second, is_reversed, edit ids)
}

// Makes a row of these cells, which leave whatever rows they were in.
// allow(deep-input): each call has half as many ids.
pub fn Rows.build(edit self, ids: [Id]) -> Row {
  claim terminates

  if ids.is_empty() { return empty }
  middle = ids.size / 2
  left = @build(ids[..middle])
  right = @build(ids[middle + 1..])
  @link(left, ids[middle], right)
}

// Reverses a row where it is, so the row and its owner stay good.
pub fn Rows.reverse(edit self, row: Row) {
  if row.top is some(top) { @cells[top].is_reversed = not @cells[top].is_reversed }
}

// Returns the cells before the one at this index, that cell, and the cells after it.
// allow(may-not-terminate): each call is one level further down a balanced tree.
pub fn Rows.split(edit self, row: Row, index: Size) -> (Row, Id, Row) {
  (left, id, right) = @open(row)
  own_index = @count(left)
  if index < own_index {
    (before, found, after) = @split(left, index)
    (before, found, @join(after, id, right))
  } else if index > own_index {
    (before, found, after) = @split(right, index - own_index - 1)
    (@join(left, id, before), found, after)
  } else {
    (left, id, right)
  }
}

// Returns the first `count` cells, and the rest.
pub fn Rows.cut(edit self, row: Row, count: Size) -> (Row, Row) {
  if count == @count(row) { return (row, empty) }
  (before, id, after) = @split(row, count)
  (before, @join(empty, id, after))
}

// Returns the row without the cell at this index, and that cell.
pub fn Rows.remove(edit self, row: Row, index: Size) -> (Row, Id) {
  (before, id, after) = @split(row, index)
  (@concat(before, after), id)
}

pub fn Rows.insert(edit self, row: Row, index: Size, id: Id) -> Row {
  (before, after) = @cut(row, index)
  @join(before, id, after)
}

pub fn Rows.concat(edit self, left: Row, right: Row) -> Row {
  if left.is_empty() { return right }
  if right.is_empty() { return left }
  (_, first, rest) = @split(right, 0)
  @join(left, first, rest)
}

// Makes one row of two, with a cell between them.
// allow(may-not-terminate): each call is one level further down a balanced tree.
pub fn Rows.join(edit self, left: Row, id: Id, right: Row) -> Row {
  if @height(left) > @height(right) + 1 {
    (outer, top, inner) = @open(left)
    joined = @join(inner, id, right)
    @balance(outer, top, joined)
  } else if @height(right) > @height(left) + 1 {
    (inner, top, outer) = @open(right)
    joined = @join(left, id, inner)
    @balance(joined, top, outer)
  } else {
    @link(left, id, right)
  }
}

// Joins two rows whose heights differ by at most 2.
fn Rows.balance(edit self, left: Row, id: Id, right: Row) -> Row {
  if @height(left) > @height(right) + 1 {
    (outer, top, inner) = @open(left)
    if @height(outer) >= @height(inner) { return @link(outer, top, @link(inner, id, right)) }
    (first, middle, second) = @open(inner)
    @link(@link(outer, top, first), middle, @link(second, id, right))
  } else if @height(right) > @height(left) + 1 {
    (inner, top, outer) = @open(right)
    if @height(outer) >= @height(inner) { return @link(@link(left, id, inner), top, outer) }
    (first, middle, second) = @open(inner)
    @link(@link(left, id, first), middle, @link(second, top, outer))
  } else {
    @link(left, id, right)
  }
}

// Takes a row apart at its top cell.
fn Rows.open(edit self, row: Row) -> (Row, Id, Row) {
  id = row.top else panic("only a row with cells is opened")
  (left, right) = @cells[id].sides(@cells[id].is_reversed)
  if @cells[id].is_reversed {
    @reverse(left)
    @reverse(right)
  }

  (left, id, right)
}

// Puts a cell on top of two rows whose heights differ by at most 1.
fn Rows.link(edit self, left: Row, id: Id, right: Row) -> Row {
  @cells[id] = Cell {
    weight: @weight(id),
    total: @total(left) + @weight(id) + @total(right),
    count: @count(left) + 1 + @count(right),
    left,
    right,
    height: u8(max(@height(left), @height(right)) + 1),
  }

  if left.top is some(below) { @cells[below].above = :cell(id) }
  if right.top is some(below) { @cells[below].above = :cell(id) }
  Row { top: id }
}
