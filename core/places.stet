// The positions that a leaf can take. Each group around it puts some of its other leaves ahead of
// it, whatever the other groups do, and its position is the sum of those.

part of tree

// A group around a leaf. `before` and `after` count the leaves on each side of the part that holds
// it.
type Level { group: Id, part: Id, before: Size, after: Size }

// Lists the groups around a leaf, from the inside out.
fn Tree.levels(self, leaf: Id) -> List<Level> {
  var levels = List<Level>(), part = leaf
  while part != @root() {
    place = @rows.place(part)
    after = @rows.weight(place.owner) - @rows.weight(part) - place.offset
    levels.push(Level { group: place.owner, part, before: place.offset, after })
    part = place.owner
  }

  levels
}

pub fn Tree.earliest(self, leaf: Id) -> Size {
  @levels(leaf).sum(level => match @group(level.group).kind {
    :free => 0
    :reversible => min(level.before, level.after)
  })
}

// The mirror image of a valid order is valid too.
pub fn Tree.latest(self, leaf: Id) -> Size { @size - 1 - @earliest(leaf) }
