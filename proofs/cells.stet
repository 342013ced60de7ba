// How the cells' links agree with the lists that proofs keep.

part of rows

spec fn ids_in(notes: [Note], row: Row) -> [Id] {
  top = row.top else return []
  if top < notes.size { notes[top].ids } else { [] }
}

spec fn read_as(ids: [Id], is_reversed: Bool) -> [Id] {
  if is_reversed { ids.reversed() } else { ids }
}

spec fn total_below(cells: [Cell], row: Row) -> Int {
  top = row.top else return 0
  if top < cells.size { cells[top].total } else { 0 }
}

spec fn is_below(cells: [Cell], notes: [Note], row: Row, above: Id) -> Bool {
  top = row.top else return true
  top < cells.size
    and top < notes.size
    and notes[top].role == :inner
    and cells[top].above == :cell(above)
}

// A cell agrees with those just above and below it.
spec fn is_sound(cells: [Cell], notes: [Note], id: Id) -> Bool {
  require id < cells.size, notes.size == cells.size

  (cell, note) = (cells[id], notes[id])
  if note.role == :loose { return true }
  is_below(cells, notes, cell.left, id)
    and is_below(cells, notes, cell.right, id)
    and cell.left.is_apart_from(cell.right)
    and note.ids
      == read_as(ids_in(notes, cell.left) + [id] + ids_in(notes, cell.right), cell.is_reversed)
    and cell.count == note.ids.size
    and cell.total == total_below(cells, cell.left) + cell.weight + total_below(cells, cell.right)
    and knows_above(cells, notes, id)
}

spec fn knows_above(cells: [Cell], notes: [Note], id: Id) -> Bool {
  require id < cells.size, notes.size == cells.size

  if notes[id].role is :kept(owner) { return cells[id].above == :owner(owner) }
  if notes[id].role != :inner { return true }
  cells[id].above is :cell(above)
    and above < cells.size
    and notes[above].role != :loose
    and (cells[above].left.top == id or cells[above].right.top == id)
}

spec fn with_role(notes: [Note], row: Row, role: Role) -> [Note] {
  top = row.top else return notes
  if top < notes.size { notes.with_item_at(top, Note { ..notes[top], role }) } else { notes }
}

spec fn linked(notes: [Note], left: Row, id: Id, right: Row) -> [Note] {
  require id < notes.size

  note = Note { role: :top, ids: ids_in(notes, left) + [id] + ids_in(notes, right) }
  with_role(with_role(notes, left, :inner), right, :inner).with_item_at(id, note)
}

// The row may be a whole one, or all that's below some cell.
spec fn Rows.is_linked(self, row: Row) -> Bool {
  top = row.top else return true
  top < @notes.size and @notes[top].role != :loose
}

spec fn Rows.is_outer(self, id: Id) -> Bool { id < @notes.size and @notes[id].role != :inner }

// Other rows and loose cells are as they were.
pub spec fn Rows.only_uses(self, before: Rows, used: [Id]) -> Bool {
  every id: Id {
    if before.is_outer(id) and not used.has(id) {
      id < @notes.size and @notes[id] == before.notes[id]
    }
  }
}

// The same, for an edit of the rows that have these tops, or of these loose cells.
pub spec fn Rows.is_edit_of(self, before: Rows, used: [Id?]) -> Bool {
  @weights == before.weights and every id: Id {
    if before.is_outer(id) and not used.has(id) { @notes[id] == before.notes[id] }
  }
}

// Such an edit can return this top or loose cell, since it's no other row's.
pub spec fn Rows.can_give(self, given: Id?, used: [Id?]) -> Bool {
  id = given else return true
  used.has(id) or not @is_outer(id)
}

// An edit that made one row from another has left the rest alone.
pub spec fn Rows.keeps_other_rows(self, before: Rows, used: Row, made: Row) -> Bool {
  every row: Row {
    if before.is_row(row) and row.is_apart_from(used) {
      @is_row(row) and @ids(row) == before.ids(row) and row.is_apart_from(made)
    }
  }
}

pub spec fn Rows.can_join(self, left: Row, id: Id, right: Row) -> Bool {
  @is_row(left) and @is_loose(id) and @is_row(right) and left.is_apart_from(right)
}

pub spec fn Rows.is_join(self, before: Rows, joined: Row, left: Row, id: Id, right: Row) -> Bool {
  @is_row(joined)
    and @ids(joined) == before.ids(left) + [id] + before.ids(right)
    and @is_edit_of(before, [left.top, id, right.top])
    and before.can_give(joined.top, [left.top, id, right.top])
}

proof fn adds_up(rows: Rows, row: Row) {
  require rows.is_linked(row)
  decreases rows.ids(row).size
  claim total_below(rows.cells, row) == total_in(rows.weights, rows.ids(row))

  if row.top is some(top) {
    cell = rows.cells[top]
    adds_up(rows, cell.left)
    adds_up(rows, cell.right)
    total_of_reversed(rows.weights, rows.ids(cell.left) + [top] + rows.ids(cell.right))
  }
}

// How `find` and `collect` go down a level.
proof fn reads_by_sides(rows: Rows, row: Row, is_above_reversed: Bool) {
  require rows.is_linked(row)
  claim if row.top is some(id) {
    cell = rows.cells[id]
    is_reversed = is_above_reversed != cell.is_reversed
    (first, second) = if is_reversed { (cell.right, cell.left) } else { (cell.left, cell.right) }
    rows.is_linked(first)
      and rows.is_linked(second)
      and read_as(rows.ids(row), is_above_reversed)
        == read_as(rows.ids(first), is_reversed) + [id] + read_as(rows.ids(second), is_reversed)
      and total_below(rows.cells, first)
        == total_in(rows.weights, read_as(rows.ids(first), is_reversed))
  }

  if row.top is some(id) {
    cell = rows.cells[id]
    adds_up(rows, cell.left)
  }
}

// Where a cell is among those below `at`, before `at` itself is reversed.
spec fn Rows.is_at(self, id: Id, at: Id, index: Int, offset: Int) -> Bool {
  opaque
  at < @cells.size and not @is_loose(at) and has_at(@weights, @unreversed(at), id, index, offset)
}

spec fn Rows.unreversed(self, at: Id) -> [Id] {
  require at < @cells.size

  @ids(@cells[at].left) + [at] + @ids(@cells[at].right)
}

spec fn has_at(weights: [Size], ids: [Id], id: Id, index: Int, offset: Int) -> Bool {
  0 <= index < ids.size and ids[index] == id and offset == total_in(weights, ids[..index])
}

proof fn has_at_reversed(weights: [Size], ids: [Id], id: Id, index: Int, offset: Int) {
  require has_at(weights, ids, id, index, offset)
  claim has_at(
    weights,
    ids.reversed(),
    id,
    ids.size - 1 - index,
    total_in(weights, ids) - weight_in(weights, id) - offset,
  )

  prove ids.reversed()[..ids.size - 1 - index] == ids[index + 1..].reversed()
}

proof fn has_at_joined(
  weights: [Size],
  before: [Id],
  ids: [Id],
  after: [Id],
  id: Id,
  index: Int,
  offset: Int,
) {
  require has_at(weights, ids, id, index, offset)
  claim has_at(
    weights,
    before + ids + after,
    id,
    before.size + index,
    total_in(weights, before) + offset,
  )
}

proof fn starts_at_itself(rows: Rows, id: Id) {
  claim if id < rows.cells.size and not rows.is_loose(id) {
    left = rows.cells[id].left
    rows.is_at(id, id, rows.ids(left).size, total_below(rows.cells, left))
  }

  if id < rows.cells.size and not rows.is_loose(id) { adds_up(rows, rows.cells[id].left) }
}

// How `place` goes up a level.
proof fn climbs(rows: Rows, id: Id, at: Id, index: Int, offset: Int) {
  require id < rows.cells.size, at < rows.cells.size, rows.is_at(id, at, index, offset)

  spec cell = rows.cells[at]
  spec own_index = if cell.is_reversed { cell.count - 1 - index } else { index }
  spec own_offset = if cell.is_reversed {
    cell.total - rows.cells[id].weight - offset
  } else {
    offset
  }

  claim not rows.is_loose(at)
    and has_at(rows.weights, rows.notes[at].ids, id, own_index, own_offset)
  claim if rows.notes[at].role == :inner and cell.above is :cell(above) {
    outer = rows.cells[above]
    if outer.right.top == at {
      rows.is_at(
        id,
        above,
        own_index + outer.count - cell.count,
        own_offset + outer.total - cell.total,
      )
    } else {
      rows.is_at(id, above, own_index, own_offset)
    }
  }

  adds_up(rows, Row { top: at })
  total_of_reversed(rows.weights, rows.unreversed(at))
  has_at_reversed(rows.weights, rows.unreversed(at), id, index, offset)
  if rows.notes[at].role == :inner and cell.above is :cell(above) {
    outer = rows.cells[above]
    adds_up(rows, outer.left)
    if outer.right.top == at {
      has_at_joined(
        rows.weights,
        rows.ids(outer.left) + [above],
        rows.notes[at].ids,
        [],
        id,
        own_index,
        own_offset,
      )
    }
  }
}

// The top of a cell's row.
spec fn Rows.top_of(self, id: Id) -> Id {
  decreases if id < @cells.size { (1 << 56) - @cells[id].count } else { 0 }

  if id < @cells.size and @notes[id].role == :inner and @cells[id].above is :cell(above) {
    @top_of(above)
  } else {
    id
  }
}

spec fn Rows.has_owner(self, id: Id) -> Bool {
  @top_of(id) < @notes.size and @notes[@top_of(id)].role is :kept(_)
}

// The index in the whole row of the cell that has this index below `at`.
spec fn Rows.index_of(self, at: Id, index: Int) -> Int {
  decreases if at < @cells.size { (1 << 56) - @cells[at].count } else { 0 }

  if at < @cells.size and @notes[at].role == :inner and @cells[at].above is :cell(above) {
    skipped = if @cells[above].right.top == at { @ids(@cells[above].left).size + 1 } else { 0 }
    return @index_of(above, @turned(above, skipped + index))
  }

  index
}

spec fn Rows.turned(self, at: Id, index: Int) -> Int {
  if at < @cells.size and @cells[at].is_reversed { @cells[at].count - 1 - index } else { index }
}

spec fn Rows.own_index(self, id: Id) -> Int {
  if id < @cells.size { @index_of(id, @turned(id, @ids(@cells[id].left).size)) } else { 0 }
}

proof fn seat_is_known(rows: Rows, at: Id, index: Int) {
  require at < rows.cells.size, not rows.is_loose(at), 0 <= index < rows.notes[at].ids.size

  spec id = rows.notes[at].ids[index]

  decreases rows.notes[at].ids.size

  claim id < rows.cells.size and not rows.is_loose(id)
  claim rows.top_of(id) == rows.top_of(at) and rows.own_index(id) == rows.index_of(at, index)

  cell = rows.cells[at]
  (plain, middle) = (rows.turned(at, index), rows.ids(cell.left).size)
  prove id == rows.unreversed(at)[plain]
  if plain < middle and cell.left.top is some(left) { seat_is_known(rows, left, plain) }
  if plain > middle and cell.right.top is some(right) {
    seat_is_known(rows, right, plain - middle - 1)
  }
}

// No cell is in two rows, or in one twice.
proof fn seats_are_unique(rows: Rows, id: Id, at: Id, index: Int) {
  claim every row: Row {
    every other_index, other in rows.ids(row) {
      if rows.is_good(row) and other == id {
        rows.top_of(id) == row.top
          and (not (rows.is_good(Row { top: at })
              and 0 <= index < rows.notes[at].ids.size
              and rows.notes[at].ids[index] == id)
            or row.top == at and other_index == index)
      }
    }
  } by {
    if row.top is some(top) { seat_is_known(rows, top, other_index) }
    if rows.is_good(Row { top: at }) and 0 <= index < rows.notes[at].ids.size {
      seat_is_known(rows, at, index)
    }
  }
}

proof fn tops_are_known(rows: Rows, row: Row) {
  require rows.is_good(row)
  claim every index, id in rows.ids(row) {
    id < rows.cells.size and rows.top_of(id) == row.top
  } by {
    if row.top is some(top) { seat_is_known(rows, top, index) }
  }
}

spec fn scattered(rows: Rows, row: Row) -> [Note] {
  opaque

  claim result.size == rows.notes.size
  claim every id: Id {
    if id < result.size {
      result[id] == if rows.top_of(id) == row.top { Note {} } else { rows.notes[id] }
    }
  }

  ids_below(rows.notes.size)
    .map(id => if rows.top_of(id) == row.top { Note {} } else { rows.notes[id] })
}
