// Booth and Lueker's reduction, in two passes. The first only reads, and decides whether the demand
// can be met. The second changes the tree, and can't fail.
//
// A node is *full* if all its leaves are demanded, and *partial* if only some are. The *top* is the
// smallest node that has all the demanded leaves.

part of tree

// A part of a group that's full or partial.
type Touch { node: Id, index: Size, is_full: Bool }

// How to meet a demand. It's only good until the tree next changes.
//
// `top` is none if there's nothing to do. `touches` lists each group's from left to right.
pub type Plan { top: Id?, touches: Map<Id, List<Touch>>, pub readonly set: ProofOnly<List<Id>> }

// Makes a tree that meets all these sets. Some order has to.
internal fn Tree.meeting(size: Size, sets: [List<Id>]) -> Tree {
  proved require are_below(sets, size)
  proved require any order: List<Id> { is_order_of(order, size) and shape.meets_all(order, sets) }
  claim result.size == size and result.is_valid()
  claim every order: List<Id> {
    result.shape.admits(order) == (is_order_of(order, size) and shape.meets_all(order, sets))
  }

  var tree = Tree.new(size)
  for done, set in sets {
    invariant every order: List<Id> {
      tree.shape.admits(order)
        == (is_order_of(order, size) and shape.meets_all(order, sets[..done]))
    }

    // So the panic is never reached.
    prove not tree.shape.rules_out(set)
    if not tree.impose(set) { panic("some order meets all the sets") }
  }

  tree
}

// Returns false, and changes nothing, if no valid order has these leaves side by side.
internal fn Tree.impose(edit self, leaves: [Id]) -> Bool {
  proved require @is_valid(), every leaf in leaves { leaf < @size }
  claim @is_valid() and @size == old @size
  claim result == not (old @shape).rules_out(leaves)
  claim if not result { identical(self, old self) }
  claim every order: List<Id> {
    if result {
      @shape.admits(order) == ((old @shape).admits(order) and shape.is_together(order, leaves))
    }
  }

  plan = @plan(leaves) else return false
  @tighten(plan)
  proof shape.arrangement_is_valid(@shape)
  true
}

// Returns none if no valid order has these leaves side by side.
internal fn Tree.plan(self, leaves: [Id]) -> Plan? {
  proved require @is_valid(), every leaf in leaves { leaf < @size }
  claim if result is none { @shape.rules_out(leaves) }
  claim if result is some(plan) { plan.set == leaves and plan.suits(@shape) }

  var touches = Map<Id, List<Touch>>()

  // Nodes wait here by size, so a group comes up after all of its parts, and the climb stops at the
  // top however far the root is above it.
  var waiting = Heap.of(Set.of(leaves).map(leaf => (Size(1), leaf)), (a, b) => a < b)
  spec var floor = -1
  proof climb_begins(@shape, leaves, touches, waiting.items())
  while not waiting.is_empty() {
    invariant is_heap(waiting.items(), (a, b) => a < b)
    invariant waiting.size > 0 or leaves.size == 0

    // Every touched node whose key is up to `floor` has come up, and is in its owner's list.
    invariant is_climbing(@shape, leaves, touches, waiting.items(), floor)

    spec (was_touched, was_waiting) = (touches, waiting.items())
    next = waiting.pop((a, b) => a < b) else panic("something is waiting")
    (node, is_top) = (next.1, waiting.is_empty())
    spec rest = waiting.items()
    proof {
      popped_is_next(@shape, leaves, touches, was_waiting, floor, next, rest)
      node_comes_up(@shape, leaves, touches, was_waiting, floor, node, rest)
    }

    var is_full = true
    if edit touches.get(node) is some(own) {
      own.sort_by(touch => touch.index)
      proof sorted_touches(@shape, leaves, node, was_touched[node], own)
      is_full = @fills(node, own, proof_only(leaves))
      if not is_full and not @can_gather(node, own, is_top, proof_only(leaves)) {
        proof shape.refusal_is_right(@shape, node, leaves, is_top)
        return none
      }
    }

    if is_top {
      proof if is_full { shape.full_node_meets(@shape, node, leaves) }
      return Plan { top: if is_full { none } else { node }, touches, set: proof_only(leaves) }
    }

    spec checked = touches
    prove is_checked(@shape, leaves, was_touched, checked, node)
    place = @place(node)
    edit siblings = touches.get_or_insert(place.owner, [])
    if siblings.is_empty() {
      waiting.push((@rows.weight(place.owner), place.owner), (a, b) => a < b)
    }

    touch = Touch { node, index: place.index, is_full }
    siblings.push(touch)
    proof climb_goes_on(
      @shape,
      leaves,
      was_touched,
      checked,
      touches,
      was_waiting,
      rest,
      waiting.items(),
      floor,
      touch,
    )
    spec floor = key(@shape, node)
  }

  Plan { top: none, touches, set: proof_only(leaves) }
}

fn Tree.fills(self, group: Id, touches: [Touch], set: ProofOnly<List<Id>>) -> Bool {
  proved require @is_valid(), lists(@shape, set, group, touches)
  claim result == @shape.is_full(group, set)

  proof full_groups(@shape, set, group, touches)
  touches.size == @part_count(group) and are_full(touches)
}

// Says whether a partial group can bring its demanded leaves together, given that each partial part
// can bring its own to one side. Below the top they must also reach a side of this group, to meet
// the ones outside it.
fn Tree.can_gather(
  self,
  group: Id,
  touches: [Touch],
  is_top: Bool,
  set: ProofOnly<List<Id>>,
) -> Bool {
  proved require @is_valid(), lists(@shape, set, group, touches), touches.size > 0
  claim result == @shape.can_gather(group, set, is_top)

  proof {
    partial_counts(@shape, set, group, touches)
    runs_of_touches(@shape, set, group, touches)
  }

  match @group(group).kind {
    :free => touches.count(touch => not touch.is_full) <= if is_top { 2 } else { 1 }
    :reversible if is_top => is_unbroken(touches) and are_full(touches[1..touches.size - 1])
    :reversible => @side_reached(group, touches, set) is not none
  }
}

// The side of a reversible group that its demanded leaves can reach without reversing it.
fn Tree.side_reached(self, group: Id, touches: [Touch], set: ProofOnly<List<Id>>) -> Side? {
  proved require @is_valid(), lists(@shape, set, group, touches), touches.size > 0
  claim if result is some(side) { @shape.leans(group, side, set) }
  claim if result is none {
    not @shape.leans(group, :start, set) and not @shape.leans(group, :end, set)
  }

  proof sides_of_touches(@shape, set, group, touches)
  last = touches.size - 1
  if not is_unbroken(touches) { return none }
  if touches[0].index == 0 and are_full(touches[..last]) { return :start }
  if touches[last].index == @part_count(group) - 1 and are_full(touches[1..]) { return :end }
  none
}

fn is_unbroken(touches: [Touch]) -> Bool {
  touches[touches.size - 1].index - touches[0].index == touches.size - 1
}

fn are_full(touches: [Touch]) -> Bool { touches.all(touch => touch.is_full) }

// Leaves the tree with just those of its orders that meet the planned demand. It goes by small
// steps, each of which leaves a whole tree.
internal fn Tree.tighten(edit self, plan: Plan) {
  proved require @is_valid(), plan.suits(@shape)
  claim @narrows(old self, plan.set) and @shape.meets(plan.set)

  top = plan.top else return
  touches = plan.touches_of(top)
  var (left, right) = partial_ends(touches)
  proof ends_of_top(@shape, plan, top, touches, left, right)
  if @group(top).kind == :free { @gather(top, left, right, plan) }
  while right is some(group) {
    invariant @narrows(old self, plan.set) and plan.is_unpacking(@shape, :start, right, left)

    right = @unpack(group, :start, plan, proof_only(left))
  }

  while left is some(group) {
    invariant @narrows(old self, plan.set) and plan.is_unpacking(@shape, :end, left, none)

    left = @unpack(group, :end, plan, proof_only(none))
  }
}

fn Plan.touches_of(self, group: Id) -> [Touch] {
  @touches.get(group) else panic("a partial group has a part that's touched")
}

// Returns the top's partial parts, which go to the left and the right of its full ones. Each stays
// on the side that it's on now, if that's open.
fn partial_ends(touches: [Touch]) -> (Id?, Id?) {
  claim are_partial_ends(touches, result.0, result.1)

  first = touches.find_where(touch => not touch.is_full) else return (none, none)
  second = touches[first + 1..].first_where(touch => not touch.is_full)?.node
  if first == 0 or second is not none {
    (touches[first].node, second)
  } else {
    (none, touches[first].node)
  }
}

// Makes one group of the touched parts of a free top, in the place of the first of them. It's
// reversible if any of them is partial.
fn Tree.gather(edit self, top: Id, left: Id?, right: Id?, plan: Plan) {
  proved require @is_valid(), plan.top == top, plan.suits(@shape), @shape.at(top).kind == :free
  proved require @shape.has_partial_parts(top, left, right, plan.set)
  claim @narrows(old self, plan.set) and plan.is_unpacking(@shape, :start, right, left)

  touches = plan.touches_of(top)
  index = touches[0].index
  (untouched, run) = @sort_out(top, touches, left, right, index, plan.set)
  spec (sorted, parts) = (@shape, @rows.ids(run))
  proof shape.change_keeps_marks(old @shape, sorted, top, plan.set)
  if left is none and right is none {
    proof shape.bundle_meets(sorted, top, index, parts, plan.set)
    @set_parts(top, @rows.insert_all(untouched, index, run))
    return
  }

  proof plan_is_kept(old @shape, sorted, plan, top, sorted.weight(top))
  group = @enclose(top, untouched, index, run, plan)
  spec enclosed = @shape
  proof shape.flanked_is_run(enclosed, group, left, right, plan.set)
  @fix(group, plan.set)
  proof plan_is_kept(enclosed, @shape, plan, group, enclosed.weight(group))
}

// Puts the run back among the top's untouched parts, and returns the group that has just its parts.
fn Tree.enclose(edit self, top: Id, untouched: Row, index: Size, run: Row, plan: Plan) -> Id {
  spec parts = (old @rows).ids(run)
  proved require @is_split(top, untouched, index, run), parts.size >= 2
  proved require @shape.has_touched_parts(top, index, parts, plan.set),
    not @shape.misses_some(top, plan.set)
  proved require plan.covers(@shape, @shape.weight(top), top)
  claim @narrows(old self, plan.set) and plan.covers(@shape, @shape.weight(result), result)
  claim @shape.is_group(result)
    and @shape.at(result).kind == :free
    and @shape.at(result).parts == parts
  claim not @shape.misses_some(result, plan.set)
  claim every part in parts { @shape.at(part).leaves == (old @shape).at(part).leaves }

  if untouched.is_empty() {
    @set_parts(top, run)
    return top
  }

  proof shape.full_is_touched(@shape, plan.set)
  prove @rows.ids(untouched).size > 0
  group = @add_group(top, run, proof_only(index), plan.set)
  proof plan_is_wrapped(old @shape, @shape, plan, top, group)
  @set_parts(top, @rows.insert(untouched, index, group))
  group
}

// Dissolves the partial part at one end of a run, with its demanded leaves on the given side.
// Returns its own partial part, which is now at that end.
fn Tree.unpack(edit self, group: Id, side: Side, plan: Plan, other: ProofOnly<Id?>) -> Id? {
  proved require @is_valid(), plan.is_unpacking(@shape, side, group, other)
  claim @narrows(old self, plan.set) and plan.is_unpacking(@shape, side, result, other)

  proof end_is_planned(@shape, plan, side, group, other)
  touches = plan.touches_of(group)
  next = touches.first_where(touch => not touch.is_full)?.node
  proof only_partial(@shape, plan.set, group, touches, next)
  @face(group, side, touches, next, plan.set)
  proof unpacking_goes_on(old @shape, @shape, plan, side, group, next, other)
  @dissolve(group)
  next
}

// Leaves a partial group below the top reversible, with its demanded leaves toward the given side.
fn Tree.face(
  edit self,
  group: Id,
  side: Side,
  touches: [Touch],
  partial: Id?,
  set: ProofOnly<List<Id>>,
) {
  proved require @is_valid(),
    lists(@shape, set, group, touches),
    touches.size > 0,
    @shape.is_ragged(group, partial, set)
  claim @narrows(old self, set) and @shape.is_facing(old @shape, group, side, partial, set)

  var reached = Side.start
  if @group(group).kind == :free {
    @line_up(group, touches, partial, set)
  } else {
    reached = @side_reached(group, touches, set) else panic("the plan found a side")
  }

  if reached != side {
    spec before = @shape
    @flip(group)
    proof shape.flipping_faces(old @shape, before, @shape, group, reached, partial, set)
  }
}

// Makes a free group below the top reversible, with its full parts first and its untouched ones
// last.
fn Tree.line_up(edit self, group: Id, touches: [Touch], partial: Id?, set: ProofOnly<List<Id>>) {
  proved require @is_valid(),
    lists(@shape, set, group, touches),
    touches.size > 0,
    @shape.is_ragged(group, partial, set)
  proved require @shape.at(group).kind == :free
  claim @narrows(old self, set) and @shape.is_facing(old @shape, group, :start, partial, set)

  (untouched, run) = @sort_out(group, touches, none, partial, 0, set)
  spec (sorted, front) = (@shape, @rows.ids(run))
  proof {
    shape.change_keeps_marks(old @shape, sorted, group, set)
    shape.full_is_touched(sorted, set)
  }

  back = @bundle(group, untouched, proof_only(front.size), set)
  spec bundled = @shape
  proof {
    shape.change_keeps_marks(sorted, bundled, group, set)
    prove bundled.at(group).parts == front + @rows.ids(back)
    shape.lined_up_leans(bundled, group, front, @rows.ids(back), partial, set)
    prove bundled.is_change_of(old @shape, group) and bundled.adds_no_partial(old @shape, set)
  }

  @set_parts(group, @rows.concat(run, back))
  @fix(group, set)
  proof shape.fixing_faces(old @shape, bundled, group, partial, set)
}

// Takes a free group's parts out, as a row of the untouched ones and a run of the rest, which is to
// go at the index among them. The run has the full parts as one node, between the partial ones.
fn Tree.sort_out(
  edit self,
  group: Id,
  touches: [Touch],
  left: Id?,
  right: Id?,
  index: Size,
  set: ProofOnly<List<Id>>,
) -> (Row, Row) {
  proved require @is_valid(),
    lists(@shape, set, group, touches),
    touches.size > 0,
    index <= touches[0].index
  proved require @shape.at(group).kind == :free,
    not @shape.is_full(group, set),
    @shape.has_partial_parts(group, left, right, set)
  spec touch_count = touches.size
  claim @is_split(group, result.0, index, result.1) and @size == old @size
  claim @shape.is_step_from(old @shape, group, set)
  claim @shape.has_touched_parts(group, index, @rows.ids(result.1), set)
  claim @shape.is_flanked(@rows.ids(result.1), left, right, set)
  claim @rows.ids(result.1).size >= if touch_count >= 2 and left != right { 2 } else { 1 }

  (untouched, full) = @pull_out(group, touches, set)
  spec (rest, fulls) = (@rows.ids(untouched), @rows.ids(full))
  spec (front, back) = (rest[..index] + listed(left), listed(right) + rest[index..])
  proof shape.sorted_out_parts(@shape, group, rest, fulls, left, right, index, set)
  @note_order(group, proof_only(front + fulls + back))
  spec ordered = @shape
  proof shape.sorted_out_is_forced(old @shape, ordered, group, front, fulls, back, set)
  middle = @bundle(group, full, proof_only(front.size), set)
  proof shape.sorted_out_is_flanked(
    old @shape,
    ordered,
    @shape,
    group,
    rest,
    @rows.ids(middle),
    left,
    right,
    index,
    set,
  )
  prove fulls.size > 0 or listed(left).size + listed(right).size >= min(touches.size, 2) by {
    prove (old @shape).is_part_of(touches[0].node, group)
      and (old @shape).is_part_of(touches[touches.size - 1].node, group)
  }

  (untouched, @flank(group, left, middle, right))
}

// Adds a part at either end of a row, or at both.
fn Tree.flank(edit self, group: Id, left: Id?, middle: Row, right: Id?) -> Row {
  proved require @is_valid_except(group), @rows.is_row(middle), left is none or left != right
  proved require every part in listed(left) + listed(right) {
    @rows.is_loose(part) and @shape.at(part).is_live
  }

  claim @is_valid_except(group) and @shape == old @shape and @size == old @size
  claim @rows.is_row(result)
    and @rows.ids(result) == listed(left) + (old @rows).ids(middle) + listed(right)
  claim @rows.keeps_other_rows(old @rows, middle, result)

  var run = middle
  if left is some(part) { run = @rows.join(rows.empty, part, run) }
  if right is some(part) { run = @rows.join(run, part, rows.empty) }
  run
}

// Sorts a free group's parts into the untouched and the full, each in the order that they had.
fn Tree.pull_out(edit self, group: Id, touches: [Touch], set: ProofOnly<List<Id>>) -> (Row, Row) {
  proved require @is_valid(), lists(@shape, set, group, touches), touches.size > 0
  claim @is_valid_except(group) and @shape == old @shape and @size == old @size
  claim @rows.is_row(result.0) and @rows.is_row(result.1) and result.0.is_apart_from(result.1)
  claim @shape.is_sorted_out(group, @rows.ids(result.0), @rows.ids(result.1), set)
  claim @rows.ids(result.0).size >= touches[0].index
  claim every part: Id {
    if @shape.is_partial_part(part, group, set) { @rows.is_loose(part) }
  }

  var untouched = @take_parts(group)
  for done, touch in reverse touches {
    invariant @is_valid_except(group)
      and @shape == old @shape
      and @size == old @size
      and @rows.is_row(untouched)
    invariant is_pulled_out(@shape, group, touches, done, @rows.ids(untouched))
    invariant every i in done..touches.size { @rows.is_loose(touches[i].node) }

    proof pulling_goes_on(@shape, set, group, touches, done, @rows.ids(untouched))
    untouched = @rows.remove(untouched, touch.index).0
  }

  full = touches.filter(touch => touch.is_full).map(touch => touch.node)
  proof pulling_ends(@shape, set, group, touches, @rows.ids(untouched), full)
  prove every part: Id {
    if @shape.is_part_of(part, group) and @shape.is_touched(part, set) { @rows.is_loose(part) }
  }

  (untouched, @rows.build(full))
}

// Puts two or more of a group's parts in a free group, so that the row has at most one node.
fn Tree.bundle(
  edit self,
  owner: Id,
  parts: Row,
  from: ProofOnly<Int>,
  set: ProofOnly<List<Id>>,
) -> Row {
  spec ids = (old @rows).ids(parts)
  proved require @is_valid_except(owner),
    @rows.is_row(parts),
    @shape.can_bundle(owner, from, ids, set)
  proved require (every part in ids { @shape.is_full(part, set) })
    or every part in ids { not @shape.is_touched(part, set) }
  claim @is_valid_except(owner) and @size == old @size and @rows.is_row(result)
  claim @shape.is_bundling_of(old @shape, owner, from, ids, @rows.ids(result), set)
  claim @rows.keeps_other_rows(old @rows, parts, result)
  claim every id: Id {
    if (old @rows).is_loose(id) and (old @shape).at(id).is_live { @rows.is_loose(id) }
  }

  if @rows.count(parts) < 2 { return parts }
  id = @add_group(owner, parts, from, set)
  proof shape.change_keeps_marks(old @shape, @shape, owner, set)
  @rows.build([id])
}

// Makes a free group of some parts of another, and leaves its cell loose.
fn Tree.add_group(
  edit self,
  owner: Id,
  parts: Row,
  from: ProofOnly<Int>,
  set: ProofOnly<List<Id>>,
) -> Id {
  spec ids = (old @rows).ids(parts)
  proved require @is_valid_except(owner),
    @rows.is_row(parts),
    @shape.can_bundle(owner, from, ids, set),
    ids.size >= 2
  claim @is_valid_except(owner) and @size == old @size and @rows.is_loose(result)
  claim @shape.is_wrapping_of(old @shape, owner, from, ids, result, set)
  claim @rows.keeps_other_rows(old @rows, parts, rows.empty)
  claim every id: Id {
    if (old @rows).is_loose(id) { @rows.is_loose(id) }
  }

  (group, weight) = (Group { kind: :free, parts }, @rows.total(parts))
  var id = @size + @groups.size
  if @vacant.pop() is some(vacant) {
    id = vacant
    @groups[id - @size] = group
    @rows.reuse(id, weight)
  } else {
    @groups.push(group)
    _ = @rows.add(weight)
  }

  @rows.set_owner(parts, id)
  proof shape.wrapping_is_step(@shape, owner, from, ids, id, set)
  @shape = proof_only(@shape.wrapped(owner, from, from + ids.size, id))
  id
}

// Leaves a free group just the order that it has, and its mirror image.
fn Tree.fix(edit self, group: Id, set: ProofOnly<List<Id>>) {
  proved require @is_valid(),
    @shape.is_group(group),
    @shape.at(group).kind == :free,
    @shape.is_lined_up(group, set)
  claim @narrows(old self, set) and @shape == (old @shape).fixed(group)

  proof shape.fixing_narrows(@shape, group, set)
  @group(group).kind = :reversible
  @shape = proof_only(@shape.fixed(group))
}

// Puts a group's parts in its place.
fn Tree.dissolve(edit self, group: Id) {
  proved require @is_valid(), @shape.can_dissolve(group)
  claim @is_valid() and @size == old @size and @shape == (old @shape).dissolved(group)

  place = @place(group)
  (outer, inner) = (@group(place.owner).parts, @group(group).parts)
  prove @has_row(group) and @has_row(place.owner) and place.owner != group
  @rows.release(outer)
  @rows.release(inner)
  parts = @rows.splice(outer, place.index, inner)
  prove @rows.is_edit_of(old @rows, [outer.top, inner.top]) and @rows.is_loose(group)
  prove every id: Id {
    if @shape.is_group(id) and id != group and id != place.owner { @has_row(id) }
  } by {
    prove (old self).has_row(id)
  }

  prove every id in @vacant { @rows.is_loose(id) and id != group }
  @vacant.push(group)
  proof shape.dissolved_is_tree(@shape, group)
  @shape = proof_only(@shape.dissolved(group))
  @set_parts(place.owner, parts)
}
