# Notes

## Open questions about the spec
None.

## Rules that must always hold
1. A set that was accepted sits side by side in every arrangement that I'm offered.
2. My demand is refused only if no order could satisfy it along with the earlier ones.
3. A refusal changes nothing.
4. The count is exactly the number of valid orders, in whatever order my accepted demands came.
5. An item's earliest and latest place are the first and last that any valid order gives it.
6. Each of my items is in the arrangement exactly once, at the position that I'm told.
7. I can reach every valid order by rearranging.
8. When I move an item, no valid order that has it there would have changed a shorter stretch of my
   arrangement. A stretch runs from the first position whose item changes to the last, inclusive.
9. A move is refused only if no valid order has the item there, and it never splits an accepted set
   or changes which orders are valid.

## Other rules
- A demand for no items, for one or for all of them is accepted, and changes nothing. An item that a
  demand repeats counts once.
- A demand gathers the parts of a free group where the first of them is. The group's other parts
  keep their order.
- An order with no items has one valid order. With fewer than two items there are no groups.
- A group of two parts is always shown as free.
- Reversing a group leaves the order inside each of its parts alone.
- Moving a part to the index that it has is accepted, even in a reversible group.
- A move that can't slide takes a few seconds at most among 100,000 items.
- An order and its mirror image are two orders, so three items with no demands have 6.
- The promise about the count is about the accepted demands. Which of two conflicting demands is
  accepted depends on which came first: among a to e, the demands ab, bc, bde leave 12 orders, and
  bde, ab, bc leave 8.
- The items are fixed when an order is made, and an accepted demand can't be withdrawn. To change
  either, make a new order and repeat the demands.
