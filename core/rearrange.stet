// Changes to the arrangement, which leave the valid orders as they were.

part of tree

// Returns the group that covers exactly these positions.
fn Tree.group_at(self, span: Span) -> Id? {
  if not (0 <= span.start < span.end <= @size) { return none }
  size = span.end - span.start
  var node = @root(), offset = Size(span.start)
  while @rows.weight(node) > size { (node, offset) = @rows.find(@group(node).parts, offset) }
  if size >= 2 and offset == 0 and @rows.weight(node) == size { node } else { none }
}

pub fn Tree.reverse(edit self, span: Span) fails Refusal {
  claim if fails { identical(self, old self) }

  group = @group_at(span) else fail :no_such_group
  @flip(group)
}

pub fn Tree.move_part(edit self, span: Span, from: Int, to: Int) fails Refusal {
  claim if fails { identical(self, old self) }

  group = @group_at(span) else fail :no_such_group
  count = @part_count(group)
  if not (0 <= from < count and 0 <= to < count) { fail :no_such_part }
  if from == to { return }
  if @group(group).kind == :reversible { fail :conflict }
  (others, part) = @rows.remove(@group(group).parts, from)
  @set_parts(group, @rows.insert(others, to, part))
}

// Returns where each node would start if the leaves were in this order, or fails if it isn't valid.
pub fn Tree.starts_in(self, leaves: [Id]) -> List<Size> fails Refusal {
  var starts = List.filled(@size + @groups.size, Size(0)), is_listed = List.filled(@size, false)
  for position, leaf in leaves {
    if is_listed[leaf] { fail :repeated_item }
    is_listed[leaf] = true
    starts[leaf] = position
  }

  if leaves.size < @size { fail :missing_item }

  for group in reverse @group_ids() {
    parts = @rows.list(@group(group).parts)
    sorted = parts.sorted_by(part => starts[part])
    is_unbroken = (every i in 1..sorted.size {
      starts[sorted[i]] == starts[sorted[i - 1]] + @rows.weight(sorted[i - 1])
    })

    is_allowed = @group(group).kind == :free or sorted == parts or sorted == parts.reversed()
    if not (is_unbroken and is_allowed) { fail :conflict }
    if sorted.first() is some(first) { starts[group] = starts[first] }
  }

  starts
}

pub fn Tree.arrange(edit self, leaves: [Id]) fails Refusal {
  claim if fails { identical(self, old self) }

  starts = @starts_in(leaves)
  for group in @group_ids() {
    @reorder(group, @rows.list(@group(group).parts).sorted_by(part => starts[part]))
  }
}

// Each valid order comes from just one choice for each group, so they're all equally likely.
pub fn Tree.shuffle(edit self, edit rng: Rng) {
  for group in @group_ids() {
    match @group(group).kind {
      :reversible => if rng.below(2) == 1 { @flip(group) }
      :free => {
        var parts = @rows.list(@group(group).parts)
        rng.shuffle(edit parts)
        @reorder(group, parts)
      }
    }
  }
}

fn Tree.reorder(edit self, group: Id, parts: [Id]) { @set_parts(group, @rows.build(parts)) }

fn Tree.flip(edit self, group: Id) { @rows.reverse(@group(group).parts) }
