// Booth and Lueker's reduction, in two passes. The first only reads, and decides whether the demand
// can be met. The second changes the tree, and can't fail.
//
// A node is *full* if all its leaves are demanded, and *partial* if only some are. The *top* is the
// smallest node that has all the demanded leaves.

part of tree

// A part of a group that's full or partial. `hits` counts its demanded leaves.
type Touch { node: Id, index: Size, hits: Size, is_full: Bool }

// How to meet a demand. It's only good until the tree next changes.
//
// `top` is none if there's nothing to do. `touches` lists each group's from left to right.
pub type Plan { top: Id?, touches: Map<Id, List<Touch>> }

type Side = start | end

// Returns none if no valid order has these leaves side by side.
pub fn Tree.plan(self, leaves: Set<Id>) -> Plan? {
  var touches = Map<Id, List<Touch>>()

  // Nodes wait here by size, so a group comes up after all of its parts, and the climb stops at the
  // top however far the root is above it.
  var waiting = Heap.of(leaves.map(leaf => (Size(1), leaf)), (a, b) => a < b)
  while waiting.pop((a, b) => a < b) is some((size, node)) {
    is_top = waiting.is_empty()
    var hits: Size = 1
    if edit touches.get(node) is some(own) {
      own.sort_by(touch => touch.index)
      hits = own.sum(touch => touch.hits)
      if hits < size and not can_gather(@group(node).kind, @part_count(node), own, is_top) {
        return none
      }
    }

    if is_top {
      return Plan { top: if hits < size { node } else { none }, touches }
    }

    place = @rows.place(node)
    edit siblings = touches.get_or_insert(place.owner, [])
    if siblings.is_empty() {
      waiting.push((@rows.weight(place.owner), place.owner), (a, b) => a < b)
    }

    siblings.push(Touch { node, index: place.index, hits, is_full: hits == size })
  }

  Plan { top: none, touches }
}

// Says whether a partial group can bring its demanded leaves together, given that each partial part
// can bring its own to one side. Below the top they must also reach a side of this group, to meet
// the ones outside it.
fn can_gather(kind: Kind, part_count: Size, touches: [Touch], is_top: Bool) -> Bool {
  match kind {
    :free => touches.count(touch => not touch.is_full) <= if is_top { 2 } else { 1 }
    :reversible if is_top => is_unbroken(touches) and are_full(touches[1..touches.size - 1])
    :reversible => side_reached(part_count, touches) is not none
  }
}

// The side of a reversible group that its demanded leaves can reach without reversing it.
fn side_reached(part_count: Size, touches: [Touch]) -> Side? {
  last = touches.size - 1
  if not is_unbroken(touches) { return none }
  if touches[0].index == 0 and are_full(touches[..last]) { return :start }
  if touches[last].index == part_count - 1 and are_full(touches[1..]) { return :end }
  none
}

fn is_unbroken(touches: [Touch]) -> Bool {
  touches[touches.size - 1].index - touches[0].index == touches.size - 1
}

fn are_full(touches: [Touch]) -> Bool { touches.all(touch => touch.is_full) }

// Leaves the tree with just those of its orders that meet the planned demand.
pub fn Tree.tighten(edit self, plan: Plan) {
  top = plan.top else return
  match @group(top).kind {
    :free => @tighten_free(top, plan)
    :reversible => @tighten_reversible(top, plan)
  }
}

fn Plan.touches_of(self, group: Id) -> [Touch] {
  @touches.get(group) else panic("a partial group has a part that's touched")
}

// The touched parts become one group, in the place of the first of them.
fn Tree.tighten_free(edit self, top: Id, plan: Plan) {
  touches = plan.touches_of(top)
  (untouched, full) = @pull_out(@group(top).parts, touches)
  var run = @bundle(full)

  // A partial part goes on the side of the run that it's on now, if that's open.
  partial = touches.filter(touch => not touch.is_full)
  for nth, touch in partial {
    goes_first = nth == 0 and (partial.size == 2 or not touches[0].is_full)
    pieces = @unpack(touch.node, if goes_first { :end } else { :start }, plan)
    run = if goes_first { @rows.concat(pieces, run) } else { @rows.concat(run, pieces) }
  }

  if untouched.is_empty() {
    @group(top).kind = :reversible
    @set_parts(top, run)
    return
  }

  if not partial.is_empty() { run = @rows.build([@add_group(:reversible, run)]) }
  (before, after) = @rows.cut(untouched, touches[0].index)
  @set_parts(top, @rows.concat(@rows.concat(before, run), after))
}

// The touched parts are in a run already, so only a partial one at either end of it has to change.
fn Tree.tighten_reversible(edit self, top: Id, plan: Plan) {
  touches = plan.touches_of(top)

  // The last goes first, since unpacking a part changes the indexes of those after it.
  for (touch, side) in [(touches[touches.size - 1], Side.start), (touches[0], Side.end)] {
    if touch.is_full { continue }
    (before, _, after) = @rows.split(@group(top).parts, touch.index)
    pieces = @unpack(touch.node, side, plan)
    @set_parts(top, @rows.concat(@rows.concat(before, pieces), after))
  }
}

// Dissolves a partial group below the top, and the chain of partial groups inside it. Returns a row
// of nodes for a reversible group, where those on the given side are full and the rest untouched.
fn Tree.unpack(edit self, group: Id, side: Side, plan: Plan) -> Row {
  var front = rows.empty, back = rows.empty, next: Id? = group
  while next is some(id) {
    touches = plan.touches_of(id)
    Group { kind, parts } = copy @group(id)
    @vacant.push(id)
    (before, after) = match kind {
      :free => @divide_free(parts, touches, side)
      :reversible => @divide_reversible(parts, touches, side)
    }

    front = @rows.concat(front, before)
    back = @rows.concat(after, back)
    next = touches.first_where(touch => not touch.is_full)?.node
  }

  @rows.concat(front, back)
}

// These two return what goes before and what goes after the partial part, which they leave out.
fn Tree.divide_free(edit self, parts: Row, touches: [Touch], side: Side) -> (Row, Row) {
  (untouched, full) = @pull_out(parts, touches)
  (before, after) = if side == :start { (full, untouched) } else { (untouched, full) }
  (@bundle(before), @bundle(after))
}

fn Tree.divide_reversible(edit self, parts: Row, touches: [Touch], side: Side) -> (Row, Row) {
  count = @rows.count(parts)
  if side_reached(count, touches) != side { @rows.reverse(parts) }

  full_count = touches.count(touch => touch.is_full)
  if full_count == touches.size {
    return @rows.cut(parts, if side == :start { full_count } else { count - full_count })
  }

  partial_index = if side == :start { full_count } else { count - full_count - 1 }
  (before, _, after) = @rows.split(parts, partial_index)
  (before, after)
}

// Sorts a free group's parts into the untouched and the full, each in the order that they had.
fn Tree.pull_out(edit self, parts: Row, touches: [Touch]) -> (Row, Row) {
  var untouched = parts
  for touch in reverse touches { untouched = @rows.remove(untouched, touch.index).0 }
  (untouched, @rows.build(touches.filter(touch => touch.is_full).map(touch => touch.node)))
}

// Puts two or more parts in a free group, so that the row has at most one node.
fn Tree.bundle(edit self, parts: Row) -> Row {
  if @rows.count(parts) < 2 { parts } else { @rows.build([@add_group(:free, parts)]) }
}
