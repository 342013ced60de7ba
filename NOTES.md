# Notes

## Open questions about the spec
- **Is it all right that an order with many demands can't be a `const`?** The ticket on copies wants
  them cheap with any demands, and wants today's programs to go on compiling. Cheap copies have to
  share their demands, and Stet's constants can't hold what's shared. So for now the first 64
  demands aren't shared, if they have at most 512 items in all, and a constant with more doesn't
  compile. Raising those limits would make every copy of a large order cost more.

## Rules that must always hold
An accepted demand *stands* until I withdraw it.

1. A standing set sits side by side in every arrangement that I'm offered.
2. My demand is refused only if no order could satisfy it along with the standing ones.
3. A refusal changes nothing.
4. The count is exactly the number of valid orders, in whatever order my standing demands came.
5. An item's earliest and latest place are the first and last that any valid order gives it.
6. Each of my items is in the arrangement exactly once, at the position that I'm told.
7. I can reach every valid order by rearranging.
8. When I move an item, no valid order that has it there would have changed a shorter stretch of my
   arrangement. A stretch runs from the first position whose item changes to the last, inclusive.
9. A move is refused only if no valid order has the item there, and it never splits a standing set
   or changes which orders are valid.
10. After I withdraw demands, the valid orders are exactly those that meet the ones still standing,
    and nothing has moved.
11. The demands in a reason really do rule out what I asked for, and without any one of them the
    rest don't.
12. If I withdraw what I'm told to give up, my demand is accepted, and none of those withdrawn could
    then be accepted again.
13. An item that's been added is at the position that I gave, and my other items are in the order
    that they had. The items of a list follow on from that position, as they were listed.
14. Adding items leaves my list of standing demands exactly as it was.
15. Changing an order never changes its copy, nor the other way around.
16. If I withdraw the demands that I'm told an addition would split, it's accepted. If any one of
    them still stands, it's refused.

## Other rules
- A demand for no items, for one or for all of them is accepted and stands, but rules out no order.
  Once an item is added, a demand that was for all of them keeps the newcomer from between them.
- A demand is known by its set. Demanding a standing set again changes nothing, not even its age.
- Standing demands are listed oldest first, each with its items as first given, less repeats.
- A withdrawal is refused whole: for an unknown item in any of its sets, or else for a set that
  isn't standing. A set that it names twice counts once, and it may name none.
- The refusal for a set that isn't standing is no case of `Refusal`, since a program that matches on
  all of those has to go on compiling.
- A repeated item's refusal reads "an item would be in the order twice", whichever call gives it.
- Refused demands don't come back after a withdrawal. A withdrawn set that's demanded again is the
  newest.
- A question about why changes nothing, and gives standing demands, oldest first. The list is empty
  just when the change would be accepted, and the answer is none for bad arguments.
- Of several reasons against a demand or a move, I get the one whose newest demand is oldest, then
  whose next newest is oldest, and so on. Against an arrangement or an addition, I get every demand
  that it would split.
- What to give up for a demand is each standing one that can't be met along with the new one and the
  older ones that are kept.
- Among 100,000 items with 20,000 demands of up to 30 items, a withdrawal or asking what to give up
  takes a few seconds at most, and a reason of up to five demands under ten. A longer reason may
  take longer, even minutes, and is still exact.
- Equality ignores which demands stand, and compares only the arrangement and the valid orders.
- A demand gathers the parts of a free group where the first of them is. The group's other parts
  keep their order.
- An order with no items has one valid order. With fewer than two items there are no groups.
- A group of two parts is always shown as free.
- Reversing a group leaves the order inside each of its parts alone.
- Moving a part to the index that it has is accepted, even in a reversible group.
- A move that can't slide takes a few seconds at most among 100,000 items.
- An order and its mirror image are two orders, so three items with no demands have 6.
- The promise about the count is about the standing demands. Which of two conflicting demands is
  accepted depends on which came first: among a to e, the demands ab, bc, bde leave 12 orders, and
  bde, ab, bc leave 8.
- I can add an item at a position from 0 to the number of items, even if there are none. It's in no
  demand yet, and is otherwise an item like any other. Items can't be removed.
- An addition is refused for an item that's there already, or else for a position outside that
  range, or else as a conflict if it would split a standing set, even a set of all the items. Either
  end never splits one.
- Among 100,000 items with 20,000 demands of up to 30 items, adding an item takes a few seconds at
  most, and asking what it would split under one.
- A list of items is added or refused whole, for the same reasons in the same order, where one
  that's listed twice is a repeat too. An empty list splits nothing, but needs a position in range.
- Adding a list costs about as much as adding one item, so 100,000 take a few seconds at most.
