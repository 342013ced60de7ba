// Why the two ways from a leaf have all of its steps, and the spans that they disturb.

part of tree

spec fn covers(outer: Span, inner: Span) -> Bool {
  outer.start <= inner.start and inner.end <= outer.end
}

spec fn are_growing(spans: [Span]) -> Bool {
  every j in 0..spans.size {
    every i in 0..j { covers(spans[j], spans[i]) }
  }
}

// The span is what this step disturbs.
spec fn is_span_of(tree: Shape, leaf: Id, node: Id, span: Span) -> Bool {
  other = tree.partner(leaf, node)
  span.start == min(tree.start(node), tree.start(other))
    and span.end == max(tree.end(node), tree.end(other))
}

// The group that a step rearranges.
spec fn group_of(tree: Shape, leaf: Id, node: Id) -> Id {
  if tree.holds(node, leaf) { node } else { tree.at(node).owner }
}

// These are the steps that a part offers, as they lie in its group.
spec fn are_steps_in_row(tree: Shape, part: Id, steps: [Step], taken_count: Int) -> Bool {
  group = tree.at(part).owner
  if tree.at(group).kind == :free {
    return taken_count == tree.at(part).index
      and steps.size == tree.siblings(part).size
      and every i, step in steps {
        step.node == tree.siblings(part)[i] and step.size == tree.weight(step.node)
      }
  }

  steps.size == (if tree.offset(part) == tree.behind(part) { 0 } else { 1 })
    and taken_count == (if tree.offset(part) > tree.behind(part) { 1 } else { 0 })
    and every step in steps { step.node == group }
}

// These are the steps that lead one way in a part's group, nearest first, with their spans.
spec fn is_leg(
  tree: Shape,
  leaf: Id,
  part: Id,
  is_back: Bool,
  steps: [Step],
  spans: [Span],
) -> Bool {
  opaque
  group = tree.at(part).owner
  spans.size == steps.size
    and are_growing(spans)
    and (every i, step in steps {
      tree.is_step(leaf, step.node)
        and tree.is_taken(leaf, step.node) == is_back
        and is_span_of(tree, leaf, step.node, spans[i])
    })
    and (every span in spans {
      tree.start(group) <= span.start <= tree.start(part)
        and tree.end(part) <= span.end <= tree.end(group)
    })
    and every node: Id {
      if tree.is_step(leaf, node)
          and tree.is_taken(leaf, node) == is_back
          and group_of(tree, leaf, node) == group {
        any step in steps { step.node == node }
      }
    }
}

// The same for all the groups up to this node. The spans begin with the leaf's own.
spec fn is_way_inside(
  tree: Shape,
  leaf: Id,
  top: Id,
  is_back: Bool,
  steps: [Step],
  spans: [Span],
) -> Bool {
  opaque
  spans.size == steps.size + 1
    and spans[0].start == tree.start(leaf)
    and spans[0].end == tree.end(leaf)
    and are_growing(spans)
    and (every i, step in steps {
      tree.is_step(leaf, step.node)
        and tree.is_taken(leaf, step.node) == is_back
        and is_span_of(tree, leaf, step.node, spans[i + 1])
    })
    and (every span in spans { tree.start(top) <= span.start and span.end <= tree.end(top) })
    and every node: Id {
      if tree.is_step(leaf, node)
          and tree.is_taken(leaf, node) == is_back
          and tree.rank(group_of(tree, leaf, node)) <= tree.rank(top) {
        any step in steps { step.node == node }
      }
    }
}

spec fn are_ways(tree: Shape, leaf: Id, back: Way, forward: Way) -> Bool {
  is_way_inside(tree, leaf, tree.size, true, back.steps, back.spans)
    and is_way_inside(tree, leaf, tree.size, false, forward.steps, forward.spans)
    and are_all_steps(tree, leaf, back.steps + forward.steps)
}

proof fn way_begins(tree: Shape, leaf: Id, is_back: Bool, span: Span) {
  require tree.is_tree(),
    leaf < tree.size,
    span.start == tree.start(leaf),
    span.end == span.start + 1
  claim is_way_inside(tree, leaf, leaf, is_back, [], [span])
}

// A level's steps are the nodes that it offers.
proof fn row_has_steps(tree: Shape, leaf: Id, part: Id, own: [Step], taken_count: Int) {
  require tree.is_tree(), tree.is_part(part), tree.holds(part, leaf)
  require are_steps_in_row(tree, part, own, taken_count)

  spec group = tree.at(part).owner
  claim 0 <= taken_count <= own.size
  claim every i, step in own {
    tree.is_step(leaf, step.node)
      and tree.is_taken(leaf, step.node) == (i < taken_count)
      and if tree.at(group).kind == :free {
        tree.partner(leaf, step.node) == part
          and tree.is_part_of(step.node, group)
          and tree.at(step.node).index == if i < taken_count { i } else { i + 1 }
      } else {
        tree.partner(leaf, step.node) == group
      }
  }

  claim every node: Id {
    if tree.is_step(leaf, node) and group_of(tree, leaf, node) == group {
      any step in own { step.node == node }
    }
  } by {
    if tree.at(group).kind == :free {
      index = tree.at(node).index
      prove own[if index < taken_count { index } else { index - 1 }].node == node
    } else {
      prove own[0].node == node
    }
  }
}

proof fn row_has_legs(
  tree: Shape,
  leaf: Id,
  part: Id,
  own: [Step],
  spans: [Span],
  taken_count: Int,
) {
  require tree.is_tree(), tree.is_part(part), tree.holds(part, leaf)
  require are_steps_in_row(tree, part, own, taken_count), 0 <= taken_count <= own.size
  require spans.size == own.size,
    every i, step in own { is_span_of(tree, leaf, step.node, spans[i]) }
  claim is_leg(
    tree,
    leaf,
    part,
    true,
    own[..taken_count].reversed(),
    spans[..taken_count].reversed(),
  )
  claim is_leg(tree, leaf, part, false, own[taken_count..], spans[taken_count..])

  group = tree.at(part).owner
  row_has_steps(tree, leaf, part, own, taken_count)
  shape.offsets_rise(tree, group)
  shape.starts_add_up(tree)
  prove every span in spans {
    tree.start(group) <= span.start <= tree.start(part)
      and tree.end(part) <= span.end <= tree.end(group)
  }

  prove every j in 0..taken_count {
    every i in 0..j { covers(spans[i], spans[j]) }
  }

  prove every j in taken_count..own.size {
    every i in taken_count..j { covers(spans[j], spans[i]) }
  }

  prove every i in 0..taken_count { own[..taken_count].reversed()[taken_count - 1 - i] == own[i] }
}

proof fn way_goes_up(
  tree: Shape,
  leaf: Id,
  part: Id,
  is_back: Bool,
  steps: [Step],
  spans: [Span],
  leg: [Step],
  leg_spans: [Span],
) {
  require tree.is_tree(), tree.is_part(part), tree.holds(part, leaf)
  require is_way_inside(tree, leaf, part, is_back, steps, spans)
  require is_leg(tree, leaf, part, is_back, leg, leg_spans)

  spec group = tree.at(part).owner
  claim is_way_inside(tree, leaf, group, is_back, steps + leg, spans + leg_spans)

  prove tree.start(group) <= tree.start(part) and tree.end(part) <= tree.end(group)
  prove are_growing(spans + leg_spans)
  prove every node: Id {
    other = group_of(tree, leaf, node)
    if tree.is_step(leaf, node) and tree.rank(other) <= tree.rank(group) {
      tree.rank(other) <= tree.rank(part) or other == group
    }
  } by {
    other = group_of(tree, leaf, node)
    if tree.rank(part) < tree.rank(other) <= tree.rank(group)
        and other != group
        and tree.is_step(leaf, node) {
      shape.holders_nest(tree, part, other, leaf)
    }
  }
}

// A way goes on through the next group out, with the steps on its side of the part.
proof fn way_takes_row(
  tree: Shape,
  leaf: Id,
  part: Id,
  is_back: Bool,
  steps: [Step],
  spans: [Span],
  own: [Step],
  own_spans: [Span],
  taken_count: Int,
) {
  require tree.is_tree(), tree.is_part(part), tree.holds(part, leaf)
  require is_way_inside(tree, leaf, part, is_back, steps, spans)
  require are_steps_in_row(tree, part, own, taken_count), 0 <= taken_count <= own.size
  require own_spans.size == own.size,
    every i, step in own { is_span_of(tree, leaf, step.node, own_spans[i]) }

  spec leg = if is_back { own[..taken_count].reversed() } else { own[taken_count..] }
  spec leg_spans = if is_back {
    own_spans[..taken_count].reversed()
  } else {
    own_spans[taken_count..]
  }

  claim is_way_inside(tree, leaf, tree.at(part).owner, is_back, steps + leg, spans + leg_spans)

  row_has_legs(tree, leaf, part, own, own_spans, taken_count)
  way_goes_up(tree, leaf, part, is_back, steps, spans, leg, leg_spans)
}
