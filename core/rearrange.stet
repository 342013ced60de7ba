// Changes to the arrangement, which leave the valid orders as they were.

part of tree

// Returns the group that covers exactly these positions.
fn Tree.group_at(self, span: Span) -> Id? {
  if not (0 <= span.start < span.end <= @size) { return none }
  size = span.end - span.start
  var node = @root(), offset = Size(span.start)
  while @rows.weight(node) > size { (node, offset) = @rows.find(@group(node).parts, offset) }
  if size >= 2 and offset == 0 and @rows.weight(node) == size { node } else { none }
}

pub fn Tree.reverse(edit self, span: Span) fails Refusal {
  claim if fails { identical(self, old self) }

  group = @group_at(span) else fail :no_such_group
  @rows.reverse(@group(group).parts)
}

pub fn Tree.move_part(edit self, span: Span, from: Int, to: Int) fails Refusal {
  claim if fails { identical(self, old self) }

  group = @group_at(span) else fail :no_such_group
  count = @part_count(group)
  if not (0 <= from < count and 0 <= to < count) { fail :no_such_part }
  if from == to { return }
  if @group(group).kind == :reversible { fail :conflict }
  (others, part) = @rows.remove(@group(group).parts, from)
  @set_parts(group, @rows.insert(others, to, part))
}
