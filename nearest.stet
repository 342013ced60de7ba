// Choosing the steps that move a leaf and change the shortest stretch.
//
// A move undoes some of the steps that the leaf has taken, and takes some of the others. On each
// side, a farther step disturbs all that a nearer one does, so a total is best made from as few of
// the nearest steps as it needs. That leaves one number to search for: the total to undo.

part of tree

// The steps that lead one way from where a leaf is, nearest first. `spans[count]` is what the first
// `count` of them disturb, and `needed[total]` is the least count that can make that total.
type Way { steps: List<Step>, spans: List<Span>, needed: List<Size?> }

fn Way.new(take steps: List<Step>, take spans: List<Span>) -> Way {
  needed = sums.needs_of(steps.map(step => step.size))
  Way { steps, spans, needed }
}

// Returns the least that going this far disturbs, or none if no steps add up to it.
fn Way.span_for(self, total: Int) -> Span? {
  if not 0 <= total < @needed.size { return none }
  @spans[try @needed[total]]
}

// Returns the nodes of steps that go this far, and disturb only that span.
fn Way.nodes_for(self, total: Size) -> Set<Id> {
  picked = sums.pick(@steps.map(step => step.size), @needed, total)
  Set.of(picked.map(index => @steps[index].node))
}

// Returns the way back, over the steps that a leaf has taken, and the way forward, over the rest.
fn Tree.ways(self, leaf: Id) -> (Way, Way) {
  proved require @is_valid(), leaf < @size

  var start = @position_of(leaf), taken = List<Step>(), untaken = List<Step>()
  var back_spans: List<Span> = [Span { start, end: start + 1 }], forward_spans = copy back_spans
  for level in @levels(leaf) {
    start -= level.before
    (own, taken_count) = @steps_at(level)
    spans = own.map(step => @span_of(step, level, start))
    taken.append(own[..taken_count].reversed())
    back_spans.append(spans[..taken_count].reversed())
    untaken.extend(own[taken_count..])
    forward_spans.extend(spans[taken_count..])
  }

  (Way.new(taken, back_spans), Way.new(untaken, forward_spans))
}

// Returns what taking or undoing a step disturbs, in a group that begins at `start`. That's all of
// a reversible group. In a free one, it's the two parts that cross and all that's between them.
fn Tree.span_of(self, step: Step, level: Level, start: Int) -> Span {
  proved require @is_valid()

  if step.node == level.group {
    return Span { start, end: start + @rows.weight(level.group) }
  }

  (own, other) = (start + level.before, start + @place(step.node).offset)
  Span { start: min(own, other), end: max(own + @rows.weight(level.part), other + step.size) }
}

// Returns the nodes of the steps that a leaf will have taken once it has moved this far, or none if
// no steps lead there.
fn choose_steps(back: Way, forward: Way, distance: Int) -> Set<Id>? {
  total = try best_total_to_undo(back, forward, distance)
  (undone, added) = (back.nodes_for(total), forward.nodes_for(total + distance))
  chosen = back.steps.filter(step => not undone.has(step.node))
    + forward.steps.filter(step => added.has(step.node))
  Set.of(chosen.map(step => step.node))
}

// Of the totals that tie, this returns the least. So a move never undoes one step to take another
// of the same size, which would swap two parts for nothing.
fn best_total_to_undo(back: Way, forward: Way, distance: Int) -> Size? {
  var best: Size? = none, shortest = 0
  for total in 0..back.needed.size {
    a = back.span_for(total) else continue
    b = forward.span_for(total + distance) else continue
    stretch = max(a.end, b.end) - min(a.start, b.start)
    if best is none or stretch < shortest { (best, shortest) = (total, stretch) }
  }

  best
}
