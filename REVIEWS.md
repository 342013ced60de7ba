# Reviews

## 2027-01-09, of 2da6f04
**No bug was found.**

### What was tried
All of it was done from a separate program that imports the package.
- About 330,000 random steps, mixing additions, demands, withdrawals, moves, rearrangements and the four questions, against a model that shares nothing with the package or its tests. At up to 7 items, refusals, counts, positions, stretches, reasons and what to give up were compared with a search of every order. At those sizes and at 8 to about 70 items, it checked what's only tested: the groups and outline, what `reverse` and `move_part` move and refuse, where a demand gathers its items, a move's limits on what it disturbs, and `==` with an order made from the same demands in another order.
- Orders of no items or one, empty and repeated demands, and positions, spans and indexes from the least Int to the greatest. Nothing panicked.
- Items that are optionals, lists, tuples, variants, `Nat`s, `Frozen`s, and text that's empty or has brackets in it.
- 4,000 nested sets, a million keys that differ only in their high bits, printing the count of a million items, and the long reasons and repeated additions below.
- The README's three examples, which print what they say.
- The two `prove` steps that `stet prove` lists as "Not proved, since this program doesn't build their code" (pqtree.stet:417 and 604). They are checked: with each made false in a copy, `stet prove pqtree.stet` refused both.

### For the owner to decide
None of these breaks a rule as it's written, but each could hurt a user.
1. **A late item is refused in the middle of a standing set,** though the ticket takes any position in range. Among a b c with ab, adding x at 1 fails with `:conflict`. After a demand for abc, which rules out no order, x can only go at an end. This is the open question in NOTES.md. The ticket's two rules seem to leave no other answer.
2. **No question says which demands are in the way of an addition,** though the README opens with "If it refuses, you can ask which demands are in the way". In the case above, `why_not_move_to(x, 1)` and `why_not_arrange` of a x b c both give none, since x is unknown. The README's way around, to withdraw "that demand", may need several: with ab, bc and abc, x at 1 is still refused once ab is withdrawn. Those that are demanded again become the newest, so they're the first to be given up. Today a user can find them by adding x at the end of a copy, and asking `why_not_arrange` there.
3. **A long reason against a move can take minutes.** The ticket on withdrawals lets long reasons take longer, but the README's only figure for one of this length is 10 s, and nothing warns a caller that a reason will be long.
   - In case 7 of the ticket on late items, moving the new item one place on is refused at once. `why_not_move_to(100_000, 50_001)` then took 38 s, and gave all 20,000 demands. With a fifth of the items and demands, it took 1.5 s.
   - Take 100,000 items in separate sets: 250 of each even size from 4 to 30, and then 20,250 pairs. Add one more item at 0. Asking why it can't move to 50,001 took 131 s.
4. **Adding many items one at a time is slow,** as the README warns, even at the end of an order that has no demands. From no items, 10,000 additions took 2 s, and 20,000 took 10 s. `Order.new` takes 0.2 s for a million.
