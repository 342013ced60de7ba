# Notes

## Rules that must always hold
An accepted demand *stands* until I withdraw it.

1. The valid orders are exactly those that have every standing set side by side, whatever I've moved
   or withdrawn. Every arrangement that I'm offered is one of them, and I can reach them all by
   rearranging.
2. Each of my items is in the arrangement exactly once, at the position that I'm told.
3. A demand or a move is refused only if no valid order could satisfy it.
4. A refusal changes nothing.
5. The count is exactly the number of valid orders, in whatever order my standing demands came.
6. An item's earliest and latest place are the first and last that any valid order gives it.
7. When I move an item, no valid order that has it there would have changed a shorter stretch of my
   arrangement. A stretch runs from the first position whose item changes to the last, inclusive.
8. A withdrawal moves nothing.
9. The demands in a reason really do rule out what I asked for, and without any one of them the
   rest don't.
10. If I withdraw what I'm told to give up, my demand is accepted, and none of those withdrawn could
    then be accepted again.
11. Items that I add go in from the position that I gave, as they were listed. My other items keep
    their order, and my list of standing demands is exactly as it was.
12. If I withdraw the demands that I'm told an addition would split, it's accepted. If any one of
    them still stands, it's refused.
13. Changing an order never changes its copy, nor the other way around.

## Other rules
These are the ones that neither SPEC.md nor README.md gives.

- An order and its mirror image are two orders, so three items with no demands have 6.
- An order with no items has one valid order. With fewer than two items there are no groups.
- A group of two parts is always shown as free.
- A demand gathers the parts of a free group where the first of them is. The group's other parts
  keep their order.
- Which of two conflicting demands is accepted depends on which came first, and so does the count:
  among a to e, the demands ab, bc, bde leave 12 orders, and bde, ab, bc leave 8.
- A set that a withdrawal names twice counts once, and a withdrawal may name none.
- Reversing a group leaves the order inside each of its parts alone.
- Moving a part to the index that it has is accepted, even in a reversible group.
- A rearrangement that's wrong in several ways is refused for the first of these: an unknown item, a
  repeated item, a missing item, no such position or group, no such part, and a conflict.
- A repeated item's refusal reads "an item would be in the order twice", whichever call gives it.
- Among 100,000 items with 20,000 demands of up to 30 items, a move that can't slide, a withdrawal,
  asking what to give up and adding an item each take a few seconds at most, and so does adding a
  list of 100,000. Asking what an addition would split takes under one second, and a reason of up to
  five demands under ten. A longer reason may take minutes, and is still exact.
