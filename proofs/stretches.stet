// A rearrangement changes the shortest stretch if it keeps to a window, and no order that has the
// leaf there keeps to a shorter one.

part of shape

// The parts that aren't inside the window have the offsets that they had.
pub spec fn Shape.keeps_to(self, before: Shape, from: Int, to: Int) -> Bool {
  every part: Id {
    if before.is_part(part) and not before.lies_in(part, from, to) {
      @offset(part) == before.offset(part)
    }
  }
}

// Any valid order that has the leaf at this position changes a window at least this long.
pub spec fn Shape.takes_at_least(self, leaf: Id, position: Int, length: Int) -> Bool {
  every placing: Placing {
    every order: List<Id> {
      every span: Span {
        if @is_changed_in(placing, order, span.start, span.end)
            and @lies_in(leaf, span.start, span.end)
            and placing.at(leaf).start == position {
          length <= span.end - span.start
        }
      }
    }
  }
}

proof fn outside_stays(before: Shape, after: Shape, from: Int, to: Int, node: Id) {
  require before.is_tree(), after.is_tree(), after.has_nodes_of(before)
  require after.keeps_to(before, from, to),
    before.at(node).is_live,
    not before.lies_in(node, from, to)
  decreases before.height(node)
  claim after.start(node) == before.start(node)

  if node != before.size {
    outside_stays(before, after, from, to, before.at(node).owner)
  }
}

proof fn kept_orders_agree(before: Shape, after: Shape, from: Int, to: Int) {
  require before.is_tree(), after.is_tree(), after.has_nodes_of(before)
  require after.keeps_to(before, from, to)
  claim agree_outside(before.arrangement(), after.arrangement(), from, to)

  arrangement_is_valid(before)
  arrangement_is_valid(after)
  prove every position, leaf in before.arrangement() {
    from <= position < to or after.start(leaf) == position
  } by {
    if not from <= position < to { outside_stays(before, after, from, to, leaf) }
  }
}

// The stretch is the shortest window outside which two orders agree.
pub proof fn stretch_is_least<T: Exact>(a: [T], b: [T], from: Int, to: Int) {
  require agree_outside(a, b, from, to), from <= to
  claim 0 <= stretch(a, b) <= to - from
}

pub proof fn window_is_shortest(before: Shape, after: Shape, leaf: Id, from: Int, to: Int) {
  require before.is_tree(), after.is_tree(), after.has_nodes_of(before), leaf < before.size
  require after.keeps_to(before, from, to), before.lies_in(leaf, from, to)
  require before.takes_at_least(leaf, after.start(leaf), to - from)
  claim after.is_nearest_to(before, leaf)

  (was, now, own) = (before.arrangement(), after.arrangement(), before.start(leaf))
  kept_orders_agree(before, after, from, to)
  arrangement_is_valid(before)
  arrangement_is_valid(after)
  if after.start(leaf) == own {
    span = Span { start: own, end: own + 1 }
    prove before.is_changed_in(before.upright(), was, span.start, span.end)
    prove to - from <= 1
  } else {
    stretch_is_least(was, now, from, to)
    prove every placing: Placing {
      every order: List<Id> {
        if before.gives(placing, order) and placing.at(leaf).start == after.start(leaf) {
          to - from <= stretch(was, order)
        }
      }
    } by {
      stretch_is_a_window(before, leaf, to - from, placing, order)
    }
  }
}

proof fn stretch_is_a_window(shape: Shape, leaf: Id, length: Int, placing: Placing, order: [Id]) {
  require shape.is_tree(), leaf < shape.size, shape.gives(placing, order)
  require placing.at(leaf).start != shape.start(leaf)
  require shape.takes_at_least(leaf, placing.at(leaf).start, length)
  claim length <= stretch(shape.arrangement(), order)

  arrangement_is_valid(shape)
  was = shape.arrangement()
  span = Span {
    start: first_change(was, order, was.size),
    end: end_of_changes(was, order, was.size),
  }

  prove shape.is_changed_in(placing, order, span.start, span.end)
  prove shape.lies_in(leaf, span.start, span.end)
}

// A group's parts keep their offsets if its row is only changed beyond them, or only ahead of them.
pub proof fn ends_keep_offsets(before: Shape, after: Shape, part: Id, low: Int, high: Int) {
  spec (group, index) = (before.at(part).owner, before.at(part).index)
  spec (was, now) = (before.at(group).parts, after.at(group).parts)

  require before.is_tree(), after.is_tree(), after.has_nodes_of(before), before.is_part(part)
  require 0 <= low <= high <= was.size, now.size == was.size, not low <= index < high
  require now[..low] == was[..low], now[high..] == was[high..]

  claim after.offset(part) == before.offset(part)

  prove after.is_group(group) and now[index] == part
  prove after.offset(part) == total_in(before.weights, now[..index])
  if index >= high {
    prove now[index..] == was[index..]
    prove total_in(before.weights, now) == total_in(before.weights, was)
    prove now == now[..index] + now[index..] and was == was[..index] + was[index..]
  }
}

// Each group is as it was, or has the order that the choice gives it.
pub spec fn Shape.has_chosen_rows(self, before: Shape, leaf: Id, chosen: [Id]) -> Bool {
  every group: Id {
    if before.is_group(group) and @at(group).parts != before.at(group).parts {
      before.holds(group, leaf)
        and @at(group).parts == before.chosen_row(before.part_with(group, leaf), chosen)
    }
  }
}

proof fn uncrossed_ends_stay(parts: [Id], own: Int, chosen: [Id], low: Int, high: Int) {
  require 0 <= low <= own < high <= parts.size, parts.all_distinct(part => part)
  require (every i in 0..low { chosen.has(parts[i]) }),
    every i in high..parts.size { not chosen.has(parts[i]) }

  spec middle = with_chosen_ahead(parts[low..high], parts[own], chosen)
  claim with_chosen_ahead(parts, parts[own], chosen) == parts[..low] + middle + parts[high..]
  claim high > low + 1 or middle == [parts[own]]

  (head, inner, tail, part) = (parts[..low], parts[low..high], parts[high..], parts[own])
  prove parts == head + inner + tail
  prove (every node in head { node != part }) and every node in tail { node != part }
  filter_keeps_ends(head, inner, tail, node => node != part)
  others = inner.filter(node => node != part)
  filter_keeps_ends(head, others, tail, node => chosen.has(node))
  filter_keeps_ends(head, others, tail, node => not chosen.has(node))
}

proof fn filter_keeps_ends(head: [Id], inner: [Id], tail: [Id], keep: fn(Id) -> Bool) {
  spec (all, kept) = ((head + inner + tail).filter(keep), inner.filter(keep))
  claim if head.all(keep) and tail.all(keep) { all == head + kept + tail }
  claim if head.all(keep) and not tail.any(keep) { all == head + kept }
  claim if not head.any(keep) and tail.all(keep) { all == kept + tail }
}

proof fn chosen_row_keeps_offset(
  before: Shape,
  after: Shape,
  leaf: Id,
  chosen: [Id],
  from: Int,
  to: Int,
  part: Id,
) {
  spec group = before.at(part).owner
  spec held = before.part_with(group, leaf)

  require before.is_tree(), after.is_tree(), after.has_nodes_of(before), before.is_part(part)
  require before.holds(group, leaf), after.at(group).parts == before.chosen_row(held, chosen)
  require before.is_within(leaf, chosen, from, to), not before.lies_in(part, from, to)
  require not chosen.has(group) or before.is_step(leaf, group)

  claim after.offset(part) == before.offset(part)

  (parts, index, own) = (before.at(group).parts, before.at(part).index, before.at(held).index)
  offsets_rise(before, group)
  starts_add_up(before)
  chosen_row_has_offset(before, held, chosen)
  if before.at(group).kind == :reversible {
    prove after.at(group).parts == parts
    return
  }

  prove every i, other in parts {
    if i != own and chosen.has(other) != (i < own) {
      before.lies_in(other, from, to) and before.lies_in(held, from, to)
    }
  } by {
    prove before.is_part_of(other, group) and before.at(other).index == i
    if i != own {
      prove not before.holds(other, leaf) and before.is_step(leaf, other)
    }
  }

  if not before.lies_in(held, from, to) {
    uncrossed_ends_stay(parts, own, chosen, own, own + 1)
    prove after.at(group).parts == parts
  } else if index < own {
    prove every i in 0..index + 1 { before.start(parts[i]) < from }
    uncrossed_ends_stay(parts, own, chosen, index + 1, parts.size)
    ends_keep_offsets(before, after, part, index + 1, parts.size)
  } else {
    prove every i in index..parts.size { before.end(parts[i]) > to }
    uncrossed_ends_stay(parts, own, chosen, 0, index)
    ends_keep_offsets(before, after, part, 0, index)
  }
}

pub proof fn chosen_rows_keep_to(
  before: Shape,
  after: Shape,
  leaf: Id,
  chosen: [Id],
  from: Int,
  to: Int,
) {
  require before.is_tree(), after.is_tree(), after.has_nodes_of(before)
  require after.has_chosen_rows(before, leaf, chosen), before.is_within(leaf, chosen, from, to)
  require every node in chosen { before.is_step(leaf, node) }
  claim after.keeps_to(before, from, to)

  prove every part: Id {
    if before.is_part(part) and not before.lies_in(part, from, to) {
      after.offset(part) == before.offset(part)
    }
  } by {
    group = before.at(part).owner
    if after.at(group).parts != before.at(group).parts {
      chosen_row_keeps_offset(before, after, leaf, chosen, from, to, part)
    }
  }
}
