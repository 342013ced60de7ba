# Notes

## Open questions about the spec
- **Can items come and go?** The spec speaks only of demands, so the items are fixed when an order
  is made, and an accepted demand can't be withdrawn. To change either, make a new order and repeat
  the demands.
- **Is an order the same as its mirror image?** They're taken to be two orders, since they put items
  in different positions. So three items with no demands have 6 orders.
- **Should `move_to` disturb as little as it can?** When it can't slide the item, it picks any valid
  order, and that can undo much arranging by hand. In `((a b) (c d) e f x (g h) i j k l m n o)`,
  moving x one place right gives `(e f i j k l m x (a b) (c d) (g h) n o)`, though bringing just i
  forward would do. It could look for a near order, or refuse and leave the choice to the user.
- **May the count depend on the order of demands that conflict?** It does, since the later one is
  refused. Among a to e, the demands ab, bc, bde leave 12 orders, and bde, ab, bc leave 8. The spec's
  promise is taken to be about the accepted demands.
- **Should `outline` quote its items?** It prints them as they are, so the one item "price (net)"
  looks like an item and a group. Quotes would be exact, but harder to read. `groups` is exact.

## Rules that must always hold
1. A set that was accepted sits side by side in every arrangement that I'm offered.
2. My demand is refused only if no order could satisfy it along with the earlier ones.
3. A refusal changes nothing.
4. The count is exactly the number of valid orders, in whatever order my accepted demands came.
5. An item's earliest and latest place are the first and last that any valid order gives it.
6. Each of my items is in the arrangement exactly once, at the position that I'm told.
7. I can reach every valid order by rearranging.

## Other rules
- A demand for no items, for one or for all of them is accepted, and changes nothing. An item that a
  demand repeats counts once.
- A demand gathers the parts of a free group where the first of them is. The group's other parts
  keep their order.
- An order with no items has one valid order. With fewer than two items there are no groups.
- A group of two parts is always shown as free.
- Reversing a group leaves the order inside each of its parts alone.
- Moving a part to the index that it has is accepted, even in a reversible group.
- `move_to` first tries to slide the item through its own group, and then that group through the next
  one out. If that passes over the position, it picks some other valid order, which needn't be the
  nearest.
