# Reviews

## 2027-01-09, of 2da6f04
**No bug was found.**

### What was tried
All of it was done from a separate program that imports the package.
- About 330,000 random steps, mixing additions, demands, withdrawals, moves, rearrangements and the four questions, against a model that shares nothing with the package or its tests. At up to 7 items, refusals, counts, positions, stretches, reasons and what to give up were compared with a search of every order. At those sizes and at 8 to about 70 items, it checked what's only tested: the groups and outline, what `reverse` and `move_part` move and refuse, where a demand gathers its items, a move's limits on what it disturbs, and `==` with an order made from the same demands in another order.
- Orders of no items or one, empty and repeated demands, and positions, spans and indexes from the least Int to the greatest. Nothing panicked.
- Items that are optionals, lists, tuples, variants, `Nat`s, `Frozen`s, and text that's empty or has brackets in it.
- 4,000 nested sets, a million keys that differ only in their high bits, printing the count of a million items, and the long reasons and repeated additions below.
- The README's three examples, which print what they say.
- The two `prove` steps that `stet prove` lists as "Not proved, since this program doesn't build their code" (pqtree.stet:417 and 604). They are checked: with each made false in a copy, `stet prove pqtree.stet` refused both.

### For the owner to decide
None of these breaks a rule as it's written, but each could hurt a user.
1. **A late item is refused in the middle of a standing set,** though the ticket takes any position in range. Among a b c with ab, adding x at 1 fails with `:conflict`. After a demand for abc, which rules out no order, x can only go at an end. This is the open question in NOTES.md. The ticket's two rules seem to leave no other answer.
2. **No question says which demands are in the way of an addition,** though the README opens with "If it refuses, you can ask which demands are in the way". In the case above, `why_not_move_to(x, 1)` and `why_not_arrange` of a x b c both give none, since x is unknown. The README's way around, to withdraw "that demand", may need several: with ab, bc and abc, x at 1 is still refused once ab is withdrawn. Those that are demanded again become the newest, so they're the first to be given up. Today a user can find them by adding x at the end of a copy, and asking `why_not_arrange` there.
3. **A long reason against a move can take minutes.** The ticket on withdrawals lets long reasons take longer, but the README's only figure for one of this length is 10 s, and nothing warns a caller that a reason will be long.
   - In case 7 of the ticket on late items, moving the new item one place on is refused at once. `why_not_move_to(100_000, 50_001)` then took 38 s, and gave all 20,000 demands. With a fifth of the items and demands, it took 1.5 s.
   - Take 100,000 items in separate sets: 250 of each even size from 4 to 30, and then 20,250 pairs. Add one more item at 0. Asking why it can't move to 50,001 took 131 s.
4. **Adding many items one at a time is slow,** as the README warns, even at the end of an order that has no demands. From no items, 10,000 additions took 2 s, and 20,000 took 10 s. `Order.new` takes 0.2 s for a million.

## 2027-01-09, second review, of e42ac28
**One bug was found, in speed and memory.** No wrong answer or panic was seen.

### Bug: a program that copies its order can now take minutes where it took seconds
The ticket on withdrawals (69a03a0) says that programs which use the package "get the same answers, about as quickly". Before that ticket, keeping a copy was the only way to undo a demand. It's still the way to preview one, or to undo it with the arrangement as it was.

**Input.** 2,000 items and 20,000 overlapping runs of about 500, as in the rows of a consecutive-ones matrix. One copy is kept, to undo the last demand.

```stet
var order = Order.new(List.filled_by(2000, i => i)), past = Deque<Order<Int>>()
for i in 0..20_000 {
  if past.size == 1 { _ = past.pop_front() }
  past.push_back(copy order)
  order.keep_together(List.filled_by(500, nth => i % 1500 + nth)[..500 - i / 1500])
}
```

**The right answer** is about 2 s, which is what the same program takes with the package as it was before that ticket (d914b29). **It took 296 s.** The answers were the same. All of these are from `stet build`:

| Program | At d914b29 | Now |
|-|-|-|
| The one above | 2.0 s | 296 s |
| The same, with no copies | 1.9 s | 2.1 s |
| Its first 1,000 demands, keeping every copy as an undo history | 0.2 s, 202 MB | 1.0 s, 2,137 MB |
| 1,000 previews of a move on a copy, among 1,000 items with 5,000 demands of up to 500 | 5 ms | 1.3 s |
| The same among 100,000 items with 20,000 demands of up to 30 | 1.5 s | 1.9 s |

So it shows where demands are wide or many for the number of items, and hardly at the sizes that the tickets time. The README gives the bytes that a standing demand keeps, but no cost for a copy. The ticket on late items didn't bring it in, since 82fdc0d is as slow.

### What else was tried
All of it was done from separate programs that import the package, and all of it passed.
- 34,000 random steps at 250 to 2,000 items of Text, which is above the sizes that the tests and the first review compare with a model. Most demands were runs of a hidden order. A new model, in Python, checked refusals, groups, counts, positions, reasons against a demand, what to give up, a move's limits, `reverse`, `move_part`, additions, withdrawals, and that editing an order leaves its copy alone.
- 48,000 steps given to both d914b29 and today's package, with bad arguments among them. Every answer and arrangement was the same, including those of seeded shuffles.
- 100,000 items of Text with up to 20,000 demands of up to 30, in five shapes. Additions, withdrawals and what to give up took under 0.7 s, and reasons of up to six demands under 2 s.
- `shuffle` with 57,600 consecutive seeds, after an addition and a withdrawal. All 288 orders came up evenly.
- A web page that uses the package at 20,000 items, which got the native build's answers. 1,999 tasks that share one order and edit their own copies of it.
- Items that are Decimals, Durations, Chars, i128s and u64s, and arguments that are read from the order being edited.
- `stet release` of the package, and `stet prove deps` in a user's project.

### For the owner to decide
The first review's four points are still open. These are new, and smaller.
1. **What to give up can be far more than is needed when the mistake came early,** which is the case that the ticket on withdrawals starts from. Among a to f, with ab, bc, bcd and bcde, what to give up for bf is bc, bcd and bcde. Withdrawing ab alone gets bf accepted. That's the ticket's own rule, and the README says that the list may not be the shortest, but its example withdraws the whole list unread.
2. **A `Str` can't be an item,** though the README allows "any type that can be copied and used as a Map's key". `Order.new(line.words().list())` doesn't compile, since items also have to own their data. The compiler's message says what to do.
3. **Adding an item that's there already prints "an item is listed twice",** though the caller listed nothing.
