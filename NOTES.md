# Notes

## Open questions about the spec
- **Can items come and go?** The spec speaks only of demands, so the items are fixed when an order
  is made, and an accepted demand can't be withdrawn. To change either, make a new order and repeat
  the demands.
- **Is an order the same as its mirror image?** They're taken to be two orders, since they put items
  in different positions. So three items with no demands have 6 orders.

## Rules that must always hold
1. A set that was accepted sits side by side in every arrangement that I'm offered.
2. My demand is refused only if no order could satisfy it along with the earlier ones.
3. A refusal changes nothing.
4. The count is exactly the number of valid orders, in whatever order I made my demands.
5. An item's earliest and latest place are the first and last that any valid order gives it.
6. Each of my items is in the arrangement exactly once, at the position that I'm told.
7. I can reach every valid order by rearranging.

## Other rules
- A demand for no items, for one or for all of them is accepted, and changes nothing. An item that a
  demand repeats counts once.
- A demand gathers the parts of a free group where the first of them is. The group's other parts
  keep their order.
- An order with no items has one valid order. With fewer than two items there are no groups.
- A group of two parts is always shown as free.
- Reversing a group leaves the order inside each of its parts alone.
- Moving a part to the index that it has is accepted, even in a reversible group.
- `move_to` first tries to slide the item through its own group, and then that group through the next
  one out. If that passes over the position, it picks some other valid order, which needn't be the
  nearest.
