// How the groups lie in an arrangement, as users see them.

// A free group's parts can go in any order (a P-node). A reversible group's can only go as they are
// or backward (a Q-node).
pub type Kind = free | reversible

// The positions from `start` up to, but not including, `end`.
pub data Span { start: Int, end: Int }

// A part that covers one position is an item, and a longer one is another group.
pub data Group { kind: Kind, span: Span, parts: List<Span> }

// Writes the labels with ( ) around each free group and [ ] around each reversible one. A group has
// to be listed ahead of those inside it, and of those to its right.
pub fn outline(labels: [Text], groups: [Group]) -> Text {
  var text = "", open = List<Size>(), next: Size = 0
  for position, label in labels {
    if position > 0 { text.add(" ") }
    while groups.get(next) is some(group) and group.span.start == position {
      text.add(if group.kind == :free { "(" } else { "[" })
      open.push(next)
      next += 1
    }

    text.add(label)
    while open.last() is some(inner) and groups[inner].span.end == position + 1 {
      text.add(if groups[inner].kind == :free { ")" } else { "]" })
      open.pop()
    }
  }

  text
}
