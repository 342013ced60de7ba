// Booth and Lueker's reduction, in two passes. The first only reads, and decides whether the demand
// can be met. The second changes the tree, and can't fail.
//
// A node is *full* if all its leaves are demanded, and *partial* if only some are. The *top* is the
// smallest node that has all the demanded leaves.

part of tree

// A part of a group that's full or partial.
type Touch { node: Id, index: Size, is_full: Bool }

// How to meet a demand. It's only good until the tree next changes.
//
// `top` is none if there's nothing to do. `touches` lists each group's from left to right.
pub type Plan { top: Id?, touches: Map<Id, List<Touch>> }

type Side = start | end

// Returns none if no valid order has these leaves side by side.
pub fn Tree.plan(self, leaves: Set<Id>) -> Plan? {
  var touches = Map<Id, List<Touch>>()

  // Nodes wait here by size, so a group comes up after all of its parts, and the climb stops at the
  // top however far the root is above it.
  var waiting = Heap.of(leaves.map(leaf => (Size(1), leaf)), (a, b) => a < b)
  while waiting.pop((a, b) => a < b) is some((_, node)) {
    is_top = waiting.is_empty()
    var is_full = true
    if edit touches.get(node) is some(own) {
      own.sort_by(touch => touch.index)
      is_full = own.size == @part_count(node) and are_full(own)
      if not is_full and not can_gather(@group(node).kind, @part_count(node), own, is_top) {
        return none
      }
    }

    if is_top {
      return Plan { top: if is_full { none } else { node }, touches }
    }

    place = @rows.place(node)
    edit siblings = touches.get_or_insert(place.owner, [])
    if siblings.is_empty() {
      waiting.push((@rows.weight(place.owner), place.owner), (a, b) => a < b)
    }

    siblings.push(Touch { node, index: place.index, is_full })
  }

  Plan { top: none, touches }
}

// Says whether a partial group can bring its demanded leaves together, given that each partial part
// can bring its own to one side. Below the top they must also reach a side of this group, to meet
// the ones outside it.
fn can_gather(kind: Kind, part_count: Size, touches: [Touch], is_top: Bool) -> Bool {
  match kind {
    :free => touches.count(touch => not touch.is_full) <= if is_top { 2 } else { 1 }
    :reversible if is_top => is_unbroken(touches) and are_full(touches[1..touches.size - 1])
    :reversible => side_reached(part_count, touches) is not none
  }
}

// The side of a reversible group that its demanded leaves can reach without reversing it.
fn side_reached(part_count: Size, touches: [Touch]) -> Side? {
  last = touches.size - 1
  if not is_unbroken(touches) { return none }
  if touches[0].index == 0 and are_full(touches[..last]) { return :start }
  if touches[last].index == part_count - 1 and are_full(touches[1..]) { return :end }
  none
}

fn is_unbroken(touches: [Touch]) -> Bool {
  touches[touches.size - 1].index - touches[0].index == touches.size - 1
}

fn are_full(touches: [Touch]) -> Bool { touches.all(touch => touch.is_full) }

// Leaves the tree with just those of its orders that meet the planned demand. It goes by small
// steps, each of which leaves a whole tree.
pub fn Tree.tighten(edit self, plan: Plan) {
  top = plan.top else return
  touches = plan.touches_of(top)
  (left, right) = partial_ends(touches)
  if @group(top).kind == :free { @gather(top, touches, left, right) }
  @unpack(right, :start, plan)
  @unpack(left, :end, plan)
}

fn Plan.touches_of(self, group: Id) -> [Touch] {
  @touches.get(group) else panic("a partial group has a part that's touched")
}

// Returns the top's partial parts, which go to the left and the right of its full ones. Each stays
// on the side that it's on now, if that's open.
fn partial_ends(touches: [Touch]) -> (Id?, Id?) {
  first = touches.find_where(touch => not touch.is_full) else return (none, none)
  second = touches[first + 1..].first_where(touch => not touch.is_full)?.node
  if first == 0 or second is not none {
    (touches[first].node, second)
  } else {
    (none, touches[first].node)
  }
}

// Makes one group of the touched parts of a free top, in the place of the first of them. It's
// reversible if any of them is partial.
fn Tree.gather(edit self, top: Id, touches: [Touch], left: Id?, right: Id?) {
  (untouched, full) = @pull_out(top, touches)
  var run = @bundle(full)
  if left is some(part) { run = @rows.join(rows.empty, part, run) }
  if right is some(part) { run = @rows.join(run, part, rows.empty) }
  if untouched.is_empty() {
    @set_parts(top, run)
    @group(top).kind = :reversible
    return
  }

  if left is not none or right is not none { run = @rows.build([@add_group(:reversible, run)]) }
  (before, after) = @rows.cut(untouched, touches[0].index)
  @set_parts(top, @rows.concat(@rows.concat(before, run), after))
}

// Dissolves a partial part of a reversible group, and the chain of partial groups inside it, so
// that their demanded leaves end up on the given side.
fn Tree.unpack(edit self, part: Id?, side: Side, plan: Plan) {
  var next = part
  while next is some(group) {
    touches = plan.touches_of(group)
    next = touches.first_where(touch => not touch.is_full)?.node
    reached: Side? = match @group(group).kind {
      :reversible => side_reached(@part_count(group), touches)
      :free => {
        @line_up(group, touches, next)
        :start
      }
    }

    if reached != side { @flip(group) }
    @dissolve(group)
  }
}

// Makes a free group below the top reversible, with its full parts first and its untouched ones
// last.
fn Tree.line_up(edit self, group: Id, touches: [Touch], partial: Id?) {
  (untouched, full) = @pull_out(group, touches)
  (before, after) = (@bundle(full), @bundle(untouched))
  @set_parts(
    group,
    if partial is some(part) {
      @rows.join(before, part, after)
    } else {
      @rows.concat(before, after)
    },
  )
  @group(group).kind = :reversible
}

// Puts a group's parts in its place.
fn Tree.dissolve(edit self, group: Id) {
  place = @rows.place(group)
  (before, _, after) = @rows.split(@group(place.owner).parts, place.index)
  @set_parts(place.owner, @rows.concat(@rows.concat(before, @group(group).parts), after))
  @vacant.push(group)
}

// Sorts a free group's parts into the untouched and the full, each in the order that they had.
fn Tree.pull_out(edit self, group: Id, touches: [Touch]) -> (Row, Row) {
  var untouched = @group(group).parts
  for touch in reverse touches { untouched = @rows.remove(untouched, touch.index).0 }
  (untouched, @rows.build(touches.filter(touch => touch.is_full).map(touch => touch.node)))
}

// Puts two or more parts in a free group, so that the row has at most one node.
fn Tree.bundle(edit self, parts: Row) -> Row {
  if @rows.count(parts) < 2 { parts } else { @rows.build([@add_group(:free, parts)]) }
}
