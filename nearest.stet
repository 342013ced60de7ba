// Choosing the steps that move a leaf and change the shortest stretch.
//
// A move undoes some of the steps that the leaf has taken, and takes some of the others. On each
// side, a farther step disturbs all that a nearer one does, so a total is best made from as few of
// the nearest steps as it needs. That leaves one number to search for: the total to undo.

part of tree

// The steps that lead one way from where a leaf is, nearest first. `spans[count]` is what the first
// `count` of them disturb, and `needed[total]` is the least count that can make that total.
type Way { steps: List<Step>, spans: List<Span>, needed: List<Size?> }
  claim sums.are_needs(@steps.map(step => step.size), @needed)

fn Way.new(take steps: List<Step>, take spans: List<Span>) -> Way {
  claim result.steps == old steps and result.spans == old spans

  needed = sums.needs_of(steps.map(step => step.size))
  Way { steps, spans, needed }
}

// Returns the least that going this far disturbs, or none if no steps add up to it.
fn Way.span_for(self, total: Int) -> Span? {
  claim result == if @can_go(total) { @span_at(total) } else { none }

  if not 0 <= total < @needed.size { return none }
  @spans[try @needed[total]]
}

// Returns the nodes of steps that go this far, and disturb only that span.
fn Way.nodes_for(self, total: Size) -> Set<Id> {
  proved require @is_sound(), @can_go(total)
  claim @is_gone_by(total, members(result))

  picked = sums.pick(@steps.map(step => step.size), @needed, total)
  nodes = Set.of(picked.map(index => @steps[index].node))
  proof picked_steps_go(self, total, picked, members(nodes))
  nodes
}

// Returns the way back, over the steps that a leaf has taken, and the way forward, over the rest.
fn Tree.ways(self, leaf: Id) -> (Way, Way) {
  proved require @is_valid(), leaf < @size
  claim are_ways(@shape, leaf, result.0, result.1)

  var start = @position_of(leaf), taken = List<Step>(), untaken = List<Step>()
  var back_spans: List<Span> = [Span { start, end: start + 1 }], forward_spans = copy back_spans
  levels = @levels(leaf)
  proof {
    way_begins(@shape, leaf, true, back_spans[0])
    way_begins(@shape, leaf, false, forward_spans[0])
  }

  for done, level in levels {
    invariant start == @shape.start(reached(levels, leaf, done))
    invariant @shape.holds(reached(levels, leaf, done), leaf)
    invariant are_steps_inside(@shape, leaf, reached(levels, leaf, done), taken + untaken)
    invariant is_way_inside(@shape, leaf, reached(levels, leaf, done), true, taken, back_spans)
    invariant is_way_inside(
      @shape,
      leaf,
      reached(levels, leaf, done),
      false,
      untaken,
      forward_spans,
    )

    spec inner = taken + untaken
    prove is_level(@shape, level) and level.part == reached(levels, leaf, done)
    start -= level.before
    (own, split) = @steps_at(level)
    spans = own.map(step => @span_of(step, level, start))
    proof {
      row_has_steps(@shape, leaf, level.part, own, split)
      way_takes_row(@shape, leaf, level.part, true, taken, back_spans, own, spans, split)
      way_takes_row(@shape, leaf, level.part, false, untaken, forward_spans, own, spans, split)
    }

    taken.append(own[..split].reversed())
    back_spans.append(spans[..split].reversed())
    untaken.extend(own[split..])
    forward_spans.extend(spans[split..])
    proof steps_go_up(@shape, leaf, level.part, inner, own, taken + untaken)
  }

  (Way.new(taken, back_spans), Way.new(untaken, forward_spans))
}

// Returns what taking or undoing a step disturbs, in a group that begins at `start`. That's all of
// a reversible group. In a free one, it's the two parts that cross and all that's between them.
fn Tree.span_of(self, step: Step, level: Level, start: Int) -> Span {
  proved require @is_valid(), is_level(@shape, level), start == @shape.start(level.group)
  proved require step.node == level.group
    or @shape.is_part_of(step.node, level.group) and step.size == @shape.weight(step.node)
  spec partner = if step.node == level.group { level.group } else { level.part }
  claim result.start == min(@shape.start(step.node), @shape.start(partner))
  claim result.end == max(@shape.end(step.node), @shape.end(partner))

  if step.node == level.group {
    return Span { start, end: start + @rows.weight(level.group) }
  }

  (own, other) = (start + level.before, start + @place(step.node).offset)
  Span { start: min(own, other), end: max(own + @rows.weight(level.part), other + step.size) }
}

// Returns the nodes of the steps that a leaf will have taken once it has moved this far, or none if
// no steps lead there.
fn choose_steps(back: Way, forward: Way, distance: Int) -> Set<Id>? {
  proved require are_searchable(back, forward)
  claim if result is some(chosen) {
    any window: Span {
      is_best_choice(back, forward, distance, members(chosen), window)
    }
  } else {
    every chosen: List<Id> { moved_by(back, forward, chosen) != distance }
  }

  proof every_choice_has_totals(back, forward, distance)
  total = try best_total_to_undo(back, forward, distance)
  (undone, added) = (back.nodes_for(total), forward.nodes_for(total + distance))
  steps = back.steps.filter(step => not undone.has(step.node))
    + forward.steps.filter(step => added.has(step.node))
  chosen = Set.of(steps.map(step => step.node))
  proof best_total_gives_best_choice(
    back,
    forward,
    distance,
    total,
    members(undone),
    members(added),
    members(chosen),
  )
  chosen
}

// Of the totals that tie, this returns the least. So a move never undoes one step to take another
// of the same size, which would swap two parts for nothing.
fn best_total_to_undo(back: Way, forward: Way, distance: Int) -> Size? {
  claim if result is some(total) {
    is_best_total(back, forward, distance, total, back.needed.size)
  } else {
    every total in 0..back.needed.size {
      not (back.can_go(total) and forward.can_go(total + distance))
    }
  }

  var best: Size? = none, shortest = 0
  for total in 0..back.needed.size {
    invariant if best is some(found) {
      is_best_total(back, forward, distance, found, total)
        and shortest == length_of(hull_at(back, forward, distance, found))
    } else {
      every other in 0..total {
        not (back.can_go(other) and forward.can_go(other + distance))
      }
    }

    a = back.span_for(total) else continue
    b = forward.span_for(total + distance) else continue
    stretch = max(a.end, b.end) - min(a.start, b.start)
    if best is none or stretch < shortest { (best, shortest) = (total, stretch) }
  }

  best
}
