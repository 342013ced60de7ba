// Rows of weighted cells that can be cut, joined and reversed in logarithmic time, and in which a
// cell can find its own place.
//
// Each row is an AVL tree. All rows keep their cells in one list, so a cell keeps its id as it
// moves between rows. A method that edits uses up the rows that it's given: only the ones that it
// returns may be used afterward.

part proofs/cells

import ./ids as id_lists { Id, ids_below, total_in, total_of_reversed, weight_in, with_weight }

pub type Row { pub readonly top: Id? }

pub const empty = Row { top: none }

internal fn Row.is_empty(self) -> Bool { @top is none }

// Where a cell is. `offset` is the weight of the cells that come before it.
pub data Place { owner: Id, index: Size, offset: Size }

type Above = cell(Id) | owner(Id) | nothing

// `count` and `total` cover the cell and all that's below it. `is_reversed` says that all of those
// are to be read backward, which is passed down only when the cell is next opened.
type Cell {
  weight: Size,
  total: Size,
  count: Size = 1,
  left: Row = empty,
  right: Row = empty,
  above: Above = :nothing,
  height: u8 = 1,
  is_reversed: Bool = false,
}

// A cell is in no row, below another cell, or at the top of a row, which may have an owner.
type Role = loose | inner | top | kept(Id)

// What proofs know of a cell. `ids` lists it and all that's below it, as they're to be read.
spec data Note { role: Role = :loose, ids: List<Id> = [] }

pub type Rows {
  cells: List<Cell> = [],
  notes: ProofOnly<List<Note>> = proof_only([]),
  pub readonly weights: ProofOnly<List<Size>> = proof_only([]),
}
  claim @notes.size == @cells.size and @weights.size == @cells.size
  claim every id, cell in @cells { @weights[id] == cell.weight }
  claim every id: Id {
    if id < @cells.size { is_sound(@cells, @notes, id) }
  }

// The cells of a row, from first to last.
pub spec fn Rows.ids(self, row: Row) -> [Id] { ids_in(@notes, row) }

pub spec fn Rows.is_loose(self, id: Id) -> Bool { id < @notes.size and @notes[id].role == :loose }

// The row is good, and has no owner.
pub spec fn Rows.is_row(self, row: Row) -> Bool {
  top = row.top else return true
  top < @notes.size and @notes[top].role == :top
}

pub spec fn Rows.is_kept(self, row: Row, owner: Id) -> Bool {
  top = row.top else return true
  top < @notes.size and @notes[top].role == :kept(owner)
}

pub spec fn Rows.is_good(self, row: Row) -> Bool {
  top = row.top else return true
  top < @notes.size and @notes[top].role is :top | :kept(_)
}

pub spec fn Row.is_apart_from(self, other: Row) -> Bool { @top is none or @top != other.top }

internal fn Rows.new() -> Rows {
  claim result.weights.size == 0

  Rows {}
}

// Makes a cell that isn't in any row. Ids count up from 0.
internal fn Rows.add(edit self, weight: Size) -> Id {
  claim result == (old self).weights.size and @is_loose(result)
  claim @weights == with_weight(old @weights, result, weight)
  claim @only_uses(old self, [result])

  @weights = proof_only(with_weight(@weights, @cells.size, weight))
  @notes = proof_only(@notes + [Note {}])
  @cells.push(Cell { weight, total: weight })
  @cells.size - 1
}

// Makes a cell that has left its row as good as a new one.
internal fn Rows.reuse(edit self, id: Id, weight: Size) {
  proved require @is_loose(id)
  claim @weights == with_weight(old @weights, id, weight) and @is_loose(id)
  claim @only_uses(old self, [id])

  @cells[id] = Cell { weight, total: weight }
  @weights = proof_only(with_weight(@weights, id, weight))
}

internal fn Rows.weight(self, id: Id) -> Size {
  claim result == weight_in(@weights, id)

  @cells[id].weight
}

internal fn Rows.total(self, row: Row) -> Size {
  claim if @is_good(row) { result == total_in(@weights, @ids(row)) } by { adds_up(self, row) }

  @cells[row.top else return 0].total
}

internal fn Rows.count(self, row: Row) -> Size {
  claim if @is_good(row) { result == @ids(row).size }

  @cells[row.top else return 0].count
}

fn Rows.height(self, row: Row) -> Int { @cells[row.top else return 0].height }

// Names the owner that `place` reports for this row's cells, until the row is cut or joined.
internal fn Rows.set_owner(edit self, row: Row, owner: Id) {
  proved require @is_row(row)
  claim @is_kept(row, owner) and @ids(row) == (old self).ids(row)
  claim @is_edit_of(old self, [row.top])

  top = row.top else return
  @cells[top].above = :owner(owner)
  @notes = proof_only(with_role(@notes, row, :kept(owner)))
}

// Tells proofs that a row is about to be cut or joined.
internal fn Rows.release(edit self, row: Row) {
  proved require @is_good(row)
  claim @is_row(row) and @ids(row) == (old self).ids(row)
  claim @is_edit_of(old self, [row.top])

  @notes = proof_only(with_role(@notes, row, :top))
}

// Tells proofs that a row's cells are about to be built into new rows.
internal fn Rows.scatter(edit self, row: Row) {
  proved require @is_row(row)
  claim every id in (old self).ids(row) { @is_loose(id) }
  claim @is_edit_of(old self, [row.top])

  proof tops_are_known(self, row)
  @notes = proof_only(scattered(self, row))
}

internal fn Rows.place(self, id: Id) -> Place {
  claim every row: Row {
    every owner: Id {
      every index, other in @ids(row) {
        if @is_kept(row, owner) and other == id {
          result.owner == owner
            and result.index == index
            and result.offset == total_in(@weights, @ids(row)[..index])
        }
      }
    }
  }

  proof starts_at_itself(self, id)
  var at = id, index = @count(@cells[id].left), offset = @total(@cells[id].left)
  loop {
    invariant if @has_owner(id) { @is_at(id, at, index, offset) and @top_of(at) == @top_of(id) }

    proof if @has_owner(id) { climbs(self, id, at, index, offset) }
    cell = @cells[at]
    if cell.is_reversed {
      index = cell.count - 1 - index
      offset = cell.total - @weight(id) - offset
    }

    match cell.above {
      :owner(owner) => {
        proof seats_are_unique(self, id, at, index)
        return Place { owner, index, offset }
      }
      :nothing => panic("only a cell in a row with an owner has a place")
      :cell(above) => {
        if @cells[above].right.top == at {
          index += @cells[above].count - cell.count
          offset += @cells[above].total - cell.total
        }

        at = above
      }
    }
  }
}

// Returns the cell whose weight covers this offset, and how far into that cell the offset is.
internal fn Rows.find(self, row: Row, offset: Size) -> (Id, Size) {
  proved require @is_good(row)
  claim result.1 < weight_in(@weights, result.0)
  claim any index, id in @ids(row) {
    id == result.0 and total_in(@weights, @ids(row)[..index]) + result.1 == offset
  }

  var rest = row, skip = offset, is_reversed = false
  spec var before: [Id] = []
  spec var after: [Id] = []
  loop {
    invariant @is_linked(rest) and @ids(row) == before + read_as(@ids(rest), is_reversed) + after
    invariant total_in(@weights, before) + skip == offset

    proof reads_by_sides(self, rest, is_reversed)
    id = rest.top else panic("the offset is within the row's weight")
    cell = @cells[id]
    is_reversed = is_reversed != cell.is_reversed
    (first, second) = cell.sides(is_reversed)
    start = @total(first)
    if skip < start {
      rest = first
      spec after = [id] + read_as(@ids(second), is_reversed) + after
    } else if skip < start + cell.weight {
      spec passed = before + read_as(@ids(first), is_reversed)
      prove @ids(row)[passed.size] == id and @ids(row)[..passed.size] == passed
      return (id, skip - start)
    } else {
      rest = second
      spec before = before + read_as(@ids(first), is_reversed) + [id]
      skip -= start + cell.weight
    }
  }
}

fn Cell.sides(self, is_reversed: Bool) -> (Row, Row) {
  if is_reversed { (@right, @left) } else { (@left, @right) }
}

internal fn Rows.list(self, row: Row) -> List<Id> {
  proved require @is_good(row)
  claim result == @ids(row)

  var ids = List<Id>()
  @collect(row, false, edit ids)
  ids
}

// allow(may-not-terminate): each call is one level further down a balanced tree.
fn Rows.collect(self, row: Row, is_above_reversed: Bool, edit ids: List<Id>) {
  proved require @is_linked(row)
  claim ids == old ids + read_as(@ids(row), is_above_reversed)

  id = row.top else return
  is_reversed = is_above_reversed != @cells[id].is_reversed
  (first, second) = @cells[id].sides(is_reversed)
  @collect(first, is_reversed, edit ids)
  ids.push(id)
  @collect(second, is_reversed, edit ids)
}

// Makes a row of these cells, which have left whatever rows they were in.
// allow(deep-input): each call has half as many ids.
internal fn Rows.build(edit self, ids: [Id]) -> Row {
  proved require ids.all_distinct(id => id), every id in ids { @is_loose(id) }
  claim @is_row(result) and @ids(result) == ids
  claim if result.top is some(top) { ids.has(top) }
  claim @weights == old @weights and @only_uses(old self, ids)
  claim terminates

  if ids.is_empty() { return empty }
  middle = ids.size / 2
  left = @build(ids[..middle])
  right = @build(ids[middle + 1..])
  @link(left, ids[middle], right)
}

// Reverses a row where it is, so the row and its owner stay good.
internal fn Rows.reverse(edit self, row: Row) {
  proved require @is_good(row)
  claim @ids(row) == (old self).ids(row).reversed()
  claim @is_row(row) == (old self).is_row(row)
  claim every owner: Id { @is_kept(row, owner) == (old self).is_kept(row, owner) }
  claim @is_edit_of(old self, [row.top])

  top = row.top else return
  @cells[top].is_reversed = not @cells[top].is_reversed
  @notes =
    proof_only(@notes.with_item_at(top, Note { ..@notes[top], ids: @notes[top].ids.reversed() }))
}

// Returns the cells before the one at this index, that cell, and the cells after it.
// allow(may-not-terminate): each call is one level further down a balanced tree.
internal fn Rows.split(edit self, row: Row, index: Size) -> (Row, Id, Row) {
  proved require @is_row(row)
  claim @ids(result.0).size == index
  claim @is_row(result.0) and @is_loose(result.1) and @is_row(result.2)
  claim result.0.is_apart_from(result.2)
  claim (old self).ids(row) == @ids(result.0) + [result.1] + @ids(result.2)
  claim @is_edit_of(old self, [row.top])
  claim (old self).can_give(result.0.top, [row.top])
    and (old self).can_give(result.1, [row.top])
    and (old self).can_give(result.2.top, [row.top])

  (left, id, right) = @open(row)
  own_index = @count(left)
  if index < own_index {
    (before, found, after) = @split(left, index)
    (before, found, @join(after, id, right))
  } else if index > own_index {
    (before, found, after) = @split(right, index - own_index - 1)
    (@join(left, id, before), found, after)
  } else {
    (left, id, right)
  }
}

// Returns the first `count` cells, and the rest.
internal fn Rows.cut(edit self, row: Row, count: Size) -> (Row, Row) {
  proved require @is_row(row)
  claim @is_row(result.0) and @is_row(result.1) and result.0.is_apart_from(result.1)
  claim (old self).ids(row) == @ids(result.0) + @ids(result.1) and @ids(result.0).size == count
  claim @is_edit_of(old self, [row.top])
  claim (old self).can_give(result.0.top, [row.top])
    and (old self).can_give(result.1.top, [row.top])

  if count == @count(row) { return (row, empty) }
  (before, id, after) = @split(row, count)
  (before, @join(empty, id, after))
}

// Returns the row without the cell at this index, and that cell.
internal fn Rows.remove(edit self, row: Row, index: Size) -> (Row, Id) {
  proved require @is_row(row)
  claim index < (old self).ids(row).size and result.1 == (old self).ids(row)[index]
  claim @is_row(result.0) and @is_loose(result.1)
  claim @ids(result.0) == (old self).ids(row).without(index)
  claim @is_edit_of(old self, [row.top])
  claim (old self).can_give(result.0.top, [row.top]) and (old self).can_give(result.1, [row.top])

  (before, id, after) = @split(row, index)
  (@concat(before, after), id)
}

internal fn Rows.insert(edit self, row: Row, index: Size, id: Id) -> Row {
  proved require @is_row(row), @is_loose(id)
  claim index <= (old self).ids(row).size and @is_row(result)
  claim @ids(result) == (old self).ids(row)[..index] + [id] + (old self).ids(row)[index..]
  claim @is_edit_of(old self, [row.top, id]) and (old self).can_give(result.top, [row.top, id])

  (before, after) = @cut(row, index)
  @join(before, id, after)
}

// Puts a whole row in at this index.
internal fn Rows.insert_all(edit self, row: Row, index: Size, other: Row) -> Row {
  proved require @is_row(row), @is_row(other), row.is_apart_from(other)
  spec ids = (old self).ids(row)
  claim index <= ids.size and @is_row(result)
  claim @ids(result) == ids[..index] + (old self).ids(other) + ids[index..]
  claim @is_edit_of(old self, [row.top, other.top])

  (before, after) = @cut(row, index)
  @concat(@concat(before, other), after)
}

// Puts a whole row in place of the cell at this index.
internal fn Rows.splice(edit self, row: Row, index: Size, other: Row) -> Row {
  proved require @is_row(row), @is_row(other), row.is_apart_from(other)
  spec ids = (old self).ids(row)
  claim index < ids.size and @is_loose(ids[index]) and @is_row(result)
  claim @ids(result) == ids[..index] + (old self).ids(other) + ids[index + 1..]
  claim @is_edit_of(old self, [row.top, other.top])

  (before, _, after) = @split(row, index)
  @concat(@concat(before, other), after)
}

internal fn Rows.concat(edit self, left: Row, right: Row) -> Row {
  proved require @is_row(left), @is_row(right), left.is_apart_from(right)
  claim @is_row(result) and @ids(result) == (old self).ids(left) + (old self).ids(right)
  claim @is_edit_of(old self, [left.top, right.top])
  claim (old self).can_give(result.top, [left.top, right.top])

  if left.is_empty() { return right }
  if right.is_empty() { return left }
  (_, first, rest) = @split(right, 0)
  @join(left, first, rest)
}

// Makes one row of two, with a cell between them.
// allow(may-not-terminate): each call is one level further down a balanced tree.
internal fn Rows.join(edit self, left: Row, id: Id, right: Row) -> Row {
  proved require @can_join(left, id, right)
  claim @is_join(old self, result, left, id, right)

  if @height(left) > @height(right) + 1 {
    (outer, top, inner) = @open(left)
    joined = @join(inner, id, right)
    @balance(outer, top, joined)
  } else if @height(right) > @height(left) + 1 {
    (inner, top, outer) = @open(right)
    joined = @join(left, id, inner)
    @balance(joined, top, outer)
  } else {
    @link(left, id, right)
  }
}

// Joins two rows whose heights differ by at most 2.
fn Rows.balance(edit self, left: Row, id: Id, right: Row) -> Row {
  proved require @can_join(left, id, right)
  claim @is_join(old self, result, left, id, right)

  if @height(left) > @height(right) + 1 { return @rotate_right(left, id, right) }
  if @height(right) > @height(left) + 1 { return @rotate_left(left, id, right) }
  @link(left, id, right)
}

fn Rows.rotate_right(edit self, left: Row, id: Id, right: Row) -> Row {
  proved require @can_join(left, id, right)
  claim @is_join(old self, result, left, id, right)

  (outer, top, inner) = @open(left)
  if @height(outer) >= @height(inner) { return @link(outer, top, @link(inner, id, right)) }
  (first, middle, second) = @open(inner)
  prove @can_join(outer, top, first) and @can_join(second, id, right)
  prove @is_edit_of(old self, [left.top])
  @link(@link(outer, top, first), middle, @link(second, id, right))
}

fn Rows.rotate_left(edit self, left: Row, id: Id, right: Row) -> Row {
  proved require @can_join(left, id, right)
  claim @is_join(old self, result, left, id, right)

  (inner, top, outer) = @open(right)
  if @height(outer) >= @height(inner) { return @link(@link(left, id, inner), top, outer) }
  (first, middle, second) = @open(inner)
  prove @can_join(left, id, first) and @can_join(second, top, outer)
  prove @is_edit_of(old self, [right.top])
  @link(@link(left, id, first), middle, @link(second, top, outer))
}

// Takes a row apart at its top cell.
fn Rows.open(edit self, row: Row) -> (Row, Id, Row) {
  proved require @is_row(row)
  claim @is_row(result.0) and @is_loose(result.1) and @is_row(result.2)
  claim result.0.is_apart_from(result.2)
  claim (old self).ids(row) == @ids(result.0) + [result.1] + @ids(result.2)
  claim @is_edit_of(old self, [row.top])
  claim (old self).can_give(result.0.top, [row.top])
    and (old self).can_give(result.1, [row.top])
    and (old self).can_give(result.2.top, [row.top])

  id = row.top else panic("only a row with cells is opened")
  (left, right) = @cells[id].sides(@cells[id].is_reversed)
  @notes = proof_only(with_role(with_role(with_role(@notes, row, :loose), left, :top), right, :top))
  if @cells[id].is_reversed {
    @reverse(left)
    @reverse(right)
  }

  (left, id, right)
}

// Puts a cell on top of two rows whose heights differ by at most 1.
fn Rows.link(edit self, left: Row, id: Id, right: Row) -> Row {
  proved require @can_join(left, id, right)
  claim @is_join(old self, result, left, id, right)
  claim result.top == id

  @cells[id] = Cell {
    weight: @weight(id),
    total: @total(left) + @weight(id) + @total(right),
    count: @count(left) + 1 + @count(right),
    left,
    right,
    height: u8(max(@height(left), @height(right)) + 1),
  }

  if left.top is some(below) { @cells[below].above = :cell(id) }
  if right.top is some(below) { @cells[below].above = :cell(id) }
  @notes = proof_only(linked(@notes, left, id, right))
  Row { top: id }
}
