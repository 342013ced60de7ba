// Why the search over totals finds a choice of steps if there is one, and the one whose spans have
// the shortest hull.

part of tree

// No step comes up twice, and each way's spans grow.
spec fn are_searchable(back: Way, forward: Way) -> Bool {
  back.is_sound()
    and forward.is_sound()
    and (back.steps + forward.steps).all_distinct(step => step.node)
}

spec fn Way.is_sound(self) -> Bool {
  @spans.size == @steps.size + 1 and are_growing(@spans) and @steps.all_distinct(step => step.node)
}

spec fn Way.can_go(self, total: Int) -> Bool {
  0 <= total < @needed.size and @needed[total] is not none
}

spec fn Way.span_at(self, total: Int) -> Span {
  if 0 <= total < @needed.size and @needed[total] is some(count) and count < @spans.size {
    return @spans[count]
  }

  Span { start: 0, end: 0 }
}

// What a move disturbs if it undoes this total.
spec fn hull_at(back: Way, forward: Way, distance: Int, total: Int) -> Span {
  (a, b) = (back.span_at(total), forward.span_at(total + distance))
  Span { start: min(a.start, b.start), end: max(a.end, b.end) }
}

spec fn length_of(span: Span) -> Int { span.end - span.start }

spec fn is_best_total(back: Way, forward: Way, distance: Int, best: Int, limit: Int) -> Bool {
  back.can_go(best) and forward.can_go(best + distance) and every total in 0..limit {
    if back.can_go(total) and forward.can_go(total + distance) {
      length_of(hull_at(back, forward, distance, best))
        <= length_of(hull_at(back, forward, distance, total))
    }
  }
}

// How far a choice goes along one way. Going back, it crosses the steps that it leaves out.
spec fn crossed_in(steps: [Step], is_back: Bool, chosen: [Id]) -> Int {
  steps.sum(step => if chosen.has(step.node) != is_back { step.size } else { 0 })
}

spec fn moved_by(back: Way, forward: Way, chosen: [Id]) -> Int {
  crossed_in(forward.steps, false, chosen) - crossed_in(back.steps, true, chosen)
}

spec fn Way.stays_in(self, is_back: Bool, chosen: [Id], window: Span) -> Bool {
  @spans.size == @steps.size + 1 and covers(window, @spans[0]) and every i, step in @steps {
    if chosen.has(step.node) != is_back { covers(window, @spans[i + 1]) }
  }
}

// The choice goes this far, and disturbs only the window.
spec fn moves_in(back: Way, forward: Way, distance: Int, chosen: [Id], window: Span) -> Bool {
  moved_by(back, forward, chosen) == distance
    and back.stays_in(true, chosen, window)
    and forward.stays_in(false, chosen, window)
}

// No choice that goes as far stays in a shorter window.
spec fn is_best_choice(back: Way, forward: Way, distance: Int, chosen: [Id], window: Span) -> Bool {
  moves_in(back, forward, distance, chosen, window)
    and (every node in chosen {
      any step in back.steps + forward.steps { step.node == node }
    })
    and every other: List<Id> {
      every span: Span {
        if moves_in(back, forward, distance, other, span) { length_of(window) <= length_of(span) }
      }
    }
}

proof fn crossed_is_made(steps: [Step], is_back: Bool, chosen: [Id], count: Int) {
  require 0 <= count <= steps.size
  decreases count
  claim sums.can_make(
    steps.map(step => step.size),
    count,
    crossed_in(steps[..count], is_back, chosen),
  )

  if count > 0 { crossed_is_made(steps, is_back, chosen, count - 1) }
}

// The table has whatever total a choice goes, and needs no more steps for it than the choice did.
proof fn crossed_is_noted(way: Way, is_back: Bool, chosen: [Id], window: Span, count: Int) {
  spec total = crossed_in(way.steps[..count], is_back, chosen)

  require way.is_sound(), 0 <= count <= way.steps.size
  decreases count

  claim way.can_go(total)
  claim if way.stays_in(is_back, chosen, window) { covers(window, way.span_at(total)) }

  crossed_is_made(way.steps, is_back, chosen, count)
  if count > 0 { crossed_is_noted(way, is_back, chosen, window, count - 1) }
}

proof fn choices_have_totals(back: Way, forward: Way, distance: Int, chosen: [Id], window: Span) {
  require are_searchable(back, forward), moved_by(back, forward, chosen) == distance

  spec total = crossed_in(back.steps, true, chosen)
  claim back.can_go(total) and forward.can_go(total + distance)
  claim if moves_in(back, forward, distance, chosen, window) {
    covers(window, hull_at(back, forward, distance, total))
  }

  crossed_is_noted(back, true, chosen, window, back.steps.size)
  crossed_is_noted(forward, false, chosen, window, forward.steps.size)
}

proof fn every_choice_has_totals(back: Way, forward: Way, distance: Int) {
  require are_searchable(back, forward)
  claim every chosen: List<Id> {
    total = crossed_in(back.steps, true, chosen)
    if moved_by(back, forward, chosen) == distance {
      back.can_go(total) and forward.can_go(total + distance)
    }
  } by {
    if moved_by(back, forward, chosen) == distance {
      choices_have_totals(back, forward, distance, chosen, back.spans[0])
    }
  }
}

// These nodes go just this far along the way, and disturb no more than the table says.
spec fn Way.is_gone_by(self, total: Int, nodes: [Id]) -> Bool {
  @spans.size == @steps.size + 1
    and distance_of(@steps, nodes) == total
    and every i, step in @steps {
      if nodes.has(step.node) { covers(@span_at(total), @spans[i + 1]) }
    }
}

proof fn picked_steps_go(way: Way, total: Int, picked: [Size], nodes: [Id]) {
  spec sizes = way.steps.map(step => step.size)

  require way.is_sound(), way.can_go(total)
  require every index in picked { index < (way.needed[total] else 0) <= way.steps.size }
  require every i in 1..picked.size { picked[i] < picked[i - 1] }
  require picked.sum(index => sizes.get(index) else 0) == total
  require every node: Id {
    nodes.has(node) == any index in picked { way.steps[index].node == node }
  }

  claim way.is_gone_by(total, nodes)

  steps = picked.map(index => way.steps[index])

  some_steps(way.steps, steps, nodes)
}

proof fn same_steps_are_crossed(steps: [Step], is_back: Bool, chosen: [Id], crossed: [Id]) {
  require every step in steps { (chosen.has(step.node) != is_back) == crossed.has(step.node) }
  claim crossed_in(steps, is_back, chosen) == distance_of(steps, crossed)
}

proof fn best_total_gives_best_choice(
  back: Way,
  forward: Way,
  distance: Int,
  total: Int,
  undone: [Id],
  added: [Id],
  chosen: [Id],
) {
  require are_searchable(back, forward),
    is_best_total(back, forward, distance, total, back.needed.size)
  require back.is_gone_by(total, undone), forward.is_gone_by(total + distance, added)

  spec steps = back.steps.filter(step => not undone.has(step.node))
    + forward.steps.filter(step => added.has(step.node))

  require every node: Id {
    chosen.has(node) == any step in steps { step.node == node }
  }

  spec window = hull_at(back, forward, distance, total)
  claim is_best_choice(back, forward, distance, chosen, window)

  prove every step in steps {
    back.steps.has(step) and not undone.has(step.node)
      or forward.steps.has(step) and added.has(step.node)
  }

  same_steps_are_crossed(back.steps, true, chosen, undone)
  same_steps_are_crossed(forward.steps, false, chosen, added)
  prove moves_in(back, forward, distance, chosen, window)
  prove every other: List<Id> {
    every span: Span {
      if moves_in(back, forward, distance, other, span) { length_of(window) <= length_of(span) }
    }
  } by {
    choices_have_totals(back, forward, distance, other, span)
  }
}

// A choice moves the leaf by what it crosses.
proof fn ways_give_places(tree: Shape, leaf: Id, back: Way, forward: Way) {
  require tree.is_tree(), leaf < tree.size, are_ways(tree, leaf, back, forward)
  claim are_searchable(back, forward)
  claim every chosen: List<Id> {
    tree.reach(leaf, chosen) == tree.start(leaf) + moved_by(back, forward, chosen)
  } by {
    crossed_is_the_rest(back.steps, chosen)
    crossed_is_the_rest(forward.steps, chosen)
  }

  claim every position: Int {
    if tree.can_be_at(leaf, position) {
      any chosen: List<Id> {
        moved_by(back, forward, chosen) == position - tree.start(leaf)
      }
    }
  }

  shape.places_are_reaches(tree, leaf)
  shape.arrangement_is_valid(tree)
  shape.choice_is_within(tree, tree.upright(), tree.arrangement(), 0, 0, leaf)
  current = tree.choice_in(tree.upright(), leaf)
  prove every step in back.steps { tree.is_step(leaf, step.node) and current.has(step.node) }
  prove every step in forward.steps { tree.is_step(leaf, step.node) and not current.has(step.node) }
  prove distance_of(back.steps, current) == back.steps.sum(step => step.size)
  prove distance_of(forward.steps, current) == 0
  prove tree.reach(leaf, current) == tree.start(leaf)
  prove tree.reach(leaf, current)
    == tree.reach(leaf, []) + distance_of(back.steps + forward.steps, current)
  prove distance_of(back.steps + forward.steps, current)
    == distance_of(back.steps, current) + distance_of(forward.steps, current)
  prove tree.start(leaf) == tree.reach(leaf, []) + back.steps.sum(step => step.size)
}

proof fn crossed_is_the_rest(steps: [Step], chosen: [Id]) {
  claim crossed_in(steps, false, chosen) == distance_of(steps, chosen)
  claim crossed_in(steps, true, chosen) == steps.sum(step => step.size) - distance_of(steps, chosen)
}

// A choice's steps are in a window just if their spans are.
proof fn ways_stay_within(
  tree: Shape,
  leaf: Id,
  back: Way,
  forward: Way,
  chosen: [Id],
  window: Span,
) {
  require tree.is_tree(), leaf < tree.size, are_ways(tree, leaf, back, forward)
  claim (back.stays_in(true, chosen, window) and forward.stays_in(false, chosen, window))
    == (tree.lies_in(leaf, window.start, window.end)
      and tree.is_within(leaf, chosen, window.start, window.end))

  prove every node: Id {
    if tree.is_step(leaf, node) {
      tree.rank(group_of(tree, leaf, node)) <= tree.rank(tree.size)
    }
  }
}

// An order that keeps to a window comes from a choice that does.
proof fn rival_is_a_choice(
  tree: Shape,
  leaf: Id,
  back: Way,
  forward: Way,
  placing: shape.Placing,
  order: [Id],
  window: Span,
) {
  require tree.is_changed_in(placing, order, window.start, window.end), leaf < tree.size
  require tree.lies_in(leaf, window.start, window.end), are_ways(tree, leaf, back, forward)

  spec distance = placing.at(leaf).start - tree.start(leaf)
  claim any chosen: List<Id> { moves_in(back, forward, distance, chosen, window) }

  other = tree.choice_in(placing, leaf)
  ways_give_places(tree, leaf, back, forward)
  shape.choice_is_within(tree, placing, order, window.start, window.end, leaf)
  ways_stay_within(tree, leaf, back, forward, other, window)
  prove tree.reach(leaf, other) == tree.start(leaf) + moved_by(back, forward, other)
  prove moves_in(back, forward, distance, other, window)
}

proof fn best_choice_is_nearest(
  before: Shape,
  after: Shape,
  leaf: Id,
  back: Way,
  forward: Way,
  chosen: [Id],
  window: Span,
) {
  spec distance = after.start(leaf) - before.start(leaf)

  require before.is_tree(), after.is_tree(), after.has_nodes_of(before), leaf < before.size
  require are_ways(before, leaf, back, forward),
    is_best_choice(back, forward, distance, chosen, window)
  require after.has_chosen_rows(before, leaf, chosen)

  claim after.is_nearest_to(before, leaf)

  ways_stay_within(before, leaf, back, forward, chosen, window)
  shape.chosen_rows_keep_to(before, after, leaf, chosen, window.start, window.end)
  prove every placing: shape.Placing {
    every order: List<Id> {
      every span: Span {
        if before.is_changed_in(placing, order, span.start, span.end)
            and before.lies_in(leaf, span.start, span.end)
            and placing.at(leaf).start == after.start(leaf) {
          length_of(window) <= span.end - span.start
        }
      }
    }
  } by {
    rival_is_a_choice(before, leaf, back, forward, placing, order, span)
  }

  shape.window_is_shortest(before, after, leaf, window.start, window.end)
}
