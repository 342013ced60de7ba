# pqtree
This package keeps a sequence whose order is only partly settled. You tell it that certain items must sit side by side, and it either narrows the valid orders or refuses. You can read one arrangement, rearrange it within the freedom that's left, count the valid orders, and ask where an item can still go. It suits columns, samples, exhibits, and the consecutive-ones problem in general.

## Keeping items together
Add the package to a Stet project with `stet add PATH/TO/THIS/FOLDER local/pqtree`. Make an order of your items, and call `keep_together` with each set that has to be side by side.

```stet
import local/pqtree { Order }

fn main() {
  var wall = Order<Text>.new(["coin", "harp", "mask", "sword", "urn"])
  wall.keep_together(["coin", "mask", "sword"])
  wall.keep_together(["mask", "sword", "urn"])
  Console.print("{wall.outline()} has {wall.count()} orders")

  // The mask and the sword have to be between these two.
  wall.keep_together(["coin", "urn"]) catch refusal { Console.print("Refused: {refusal}") }

  if wall.earliest("mask") is some(first) and wall.latest("mask") is some(last) {
    Console.print("The mask can go from {first} to {last}")
  }

  wall.move_to("urn", 0)
  Console.print(wall.items().join(" "))
}
```
```text
([coin (mask sword) urn] harp) has 8 orders
Refused: no order could do that and meet the accepted demands
The mask can go from 1 to 3
urn mask sword coin harp
```

An accepted demand *stands* until you withdraw it. A *valid order* lists each item once and has every standing set side by side. Positions count from 0.

The items are kept in a PQ-tree. In an outline, `( )` is a *free* group, whose parts can go in any order, and `[ ]` is a *reversible* one, whose parts can only go as they are or backward. A part is an item or another group. demo/main.stet is a longer example.

An item can be of any type that can be copied and used as a Map's key, and that owns its data. So a `Text` can be an item, and a `Str` can't.

## What's proved
These rules are proved of the real code, at any size.

- The arrangement is always a valid order, and `items`, `get` and `position_of` all read it. A new order is arranged as it was listed, and `Order.new` refuses just the lists that repeat an item.
- A demand for known items is accepted if some valid order has them side by side, and is refused as `:conflict` if none does. Any other is refused as `:unknown_item`. `can_keep_together` gives the same answer.
- A refusal changes nothing.
- `count` is exactly the number of valid orders, in whatever order the items and the standing demands came.
- `earliest`, `latest` and `positions` give the first, the last and all of the positions that valid orders give an item.
- `move_to` puts the item at the position exactly when some valid order has it there, and no such order would have changed a shorter stretch.
- `allows` says whether a list is a valid order, and `arrange` adopts just those.
- `demands` lists the standing demands, with no set twice and no item twice in one. An accepted set joins the end of that list, unless it's there already.
- `withdraw` succeeds exactly when its items are known and its sets are standing, and otherwise says which isn't so. The other demands keep their order, the valid orders are those that meet them, and nothing moves.
- The five questions give the answers that "When a change is refused" describes. If you withdraw what `to_give_up_for` lists, your demand is accepted, and any one of those would then be refused. If you withdraw what `why_not_add_at` lists, the item is accepted, and while any of those stands and nothing has moved, it's refused.
- An addition succeeds exactly when its items are new and all different, the position is in range and no standing set would be split, and otherwise fails for the first of those that isn't so. Adding at an end splits no set, and nor does an empty list. The new items go where you said, the others keep their order, and the demands are as they were.
- Only a demand or a withdrawal changes which demands stand, and only an addition changes which items there are. So no other call changes which orders are valid.

The proofs are about calls that return, so they don't show that a call ends or never panics. They cover items of Int, and items of Text in the calls that the demo makes. Other types run the same code, but have no proof of their own. A program that uses the package doesn't have to prove it again.

## What's only tested
- The tests check which valid order a call picks: what `reverse` and `move_part` move and refuse, where a demand gathers its items, that a demand moves nothing when nothing has to, that `move_to` slides when it can and otherwise keeps its three limits, and that `shuffle` is fair.
- They check what `groups` and `outline` show, which orders `==` calls equal, and that a listed demand has its items as they were first given.
- They check the refusals for bad arguments that aren't named above, and that a list of new items is refused just where its first item would be.
- They check that calls return without a panic, what they cost, and that a copy and its original go their own ways, which Stet itself promises of any copy.

The tests make every demand and every move on every tree of up to seven items, and compare the outcome with a plain list of all valid orders. They also compare random mixes of calls with slower models, at up to 200 items. Scripts check the answers and the times at 100,000 items.

## Calls
| Call | What it does |
|-|-|
| `Order.new(items)` | Makes an order of different items, arranged as they're listed. |
| `keep_together(items)` | Demands that the items stay side by side. If they are already, nothing moves. |
| `can_keep_together(items)` | Says whether that demand would be accepted. |
| `demands()` | Lists the standing demands, oldest first, each with its items as first given, less repeats. |
| `withdraw(demands)` | Withdraws any number of standing demands. Nothing moves. |
| `size()`, `has(item)` | Say how many items there are, and whether this is one. |
| `get(position)`, `position_of(item)`, `items()` | Read the current arrangement. |
| `groups()`, `outline()` | Give its groups, as a list of `Group { kind, span, parts }` for a program, or as text for people, which doesn't quote its items. |
| `count()` | Counts the valid orders exactly, as a `big.Nat`. |
| `earliest(item)`, `latest(item)` | Give the first and last position that a valid order gives the item. |
| `positions(item)` | Lists all such positions. There may be gaps. |
| `move_to(item, position)` | Adopts a valid order that has the item there, and changes the shortest stretch that it can. |
| `reverse(span)` | Reverses the parts of the group that covers a `Span { start, end }`, where `end` is one past its last position. |
| `move_part(span, from, to)` | Moves a part of a free group from one index among its parts to another. |
| `arrange(items)`, `allows(items)` | Adopt a whole order, or say whether it's valid. |
| `shuffle(edit rng)` | Adopts a valid order at random, each as likely as any other. |
| `add_at(item, position)`, `add_all_at(items, position)` | Add a new item, or a list of them side by side. |
| `a == b` | Says whether two orders have the same arrangement and the same valid orders. **Equal orders can have different demands,** so the same withdrawal, addition or question can go differently for each. |

Asking about an item or a position that isn't there returns none, or false. A change that can't be made fails with a `Refusal`. That's `:conflict` if the standing demands rule it out, and otherwise names what's wrong with the arguments: `:unknown_item`, `:repeated_item`, `:missing_item`, `:no_such_position`, `:no_such_group` or `:no_such_part`.

## When a change is refused
Five questions say which demands are in the way. Each changes nothing, and lists standing demands, oldest first. The list is empty just when the change would be accepted, and the answer is none just when its arguments are bad.

- `why_not_keep_together(items)` and `why_not_move_to(item, position)` give a *reason*: some demands that rule the change out by themselves, with none to spare. Of several, you get the one whose newest demand is oldest, then whose next newest is oldest, and so on. A reason against a move can take minutes, so see Costs first.
- `why_not_arrange(items)` lists every demand that a whole arrangement splits. Ask it about a refused `move_part` too, with the arrangement that the move would give.
- `why_not_add_at(item, position)` lists every demand that an addition would split.
- `to_give_up_for(items)` lists demands to withdraw so that this one is accepted, since withdrawing one from a reason often isn't enough. It goes through them oldest first, keeps each that can be met along with the new one and those kept so far, and lists the rest.

**Read what `to_give_up_for` lists before you withdraw it.** It favors older demands, so one early mistake can cost many later ones, where withdrawing the mistake would do. Here it lists three demands, though the first one was the mistake.

```stet
import local/pqtree { NotStanding, Order, Refusal }

fn main() {
  var row = Order<Text>.new(["a", "b", "c", "d", "e", "f"])
  row.keep_together(["a", "b"])
  row.keep_together(["b", "c"])
  row.keep_together(["b", "c", "d"])
  row.keep_together(["b", "c", "d", "e"])

  wanted: List<Text> = ["b", "f"]
  if row.why_not_keep_together(wanted) is some(reason) { Console.print("Ruled out by {reason}") }
  if row.to_give_up_for(wanted) is some(losses) { Console.print("It could cost {losses}") }

  // Having read those, I withdraw just my mistake.
  row.withdraw([["a", "b"]]) catch refusal {
    match refusal {
      Refusal(_) => Console.print("An item is unknown")
      NotStanding(_) => Console.print("That demand isn't standing")
    }
  }

  row.keep_together(wanted)
  Console.print("{row.count()} orders are left")
}
```
```text
Ruled out by [["a", "b"], ["b", "c"]]
It could cost [["b", "c"], ["b", "c", "d"], ["b", "c", "d", "e"]]
4 orders are left
```

`withdraw` is refused whole, with `:unknown_item` if any of its sets has one, and otherwise with `:not_standing` if any isn't standing. The first is a `Refusal` and the second is a `NotStanding`, so a `match` on what's caught tells them apart, as it does above.

A demand stands even if others imply it, or it has no items, one or all. It's known by its set, whatever the order or repeats of its items, and demanding a standing set again changes nothing. Refused demands don't come back after a withdrawal, and a withdrawn set that's demanded again is the newest.

## Adding late items
`add_at` puts a new item at a position from 0 to `size()`, and the items from there on each move one place on. The new item is in no demand yet, and is otherwise like any other. Items can't be removed.

An addition fails with `:repeated_item` if the order has the item, or else with `:no_such_position`. **It fails with `:conflict` if the item would come between two items of a standing set,** even a set of all the items so far. Either end is always open. To put the item there anyway, withdraw all that `why_not_add_at` lists, and add it. You can then demand each set again with the item in it, which makes those the newest demands.

`add_all_at` adds a list side by side, as it's listed. The list is refused whole for the same reasons, where an item that's listed twice is a repeat too. An empty list splits nothing, and any other splits what its first item would. If the items belong in different places, add them all at the end, and then call `arrange`.

## What a move disturbs
A move's *stretch* runs from the first position whose item changes to the last, inclusive, and `move_to` makes it as short as it can be. In `((a b) (c d) x (e f) g h i j k)`, moving x one place right brings g forward, and gives `a b c d g x e f h i j k`.

If it can, the item *slides*: through its own group, then with that group through the next one out, and so on. Otherwise, where several orders have the shortest stretch, it picks one within these limits:
- A group that doesn't hold the item stays as it was inside.
- In a free group that holds the item, the parts that end up ahead of the item keep their order among themselves, and so do those that end up behind it. Two parts of the same size never change their order, unless one holds the item.
- The same calls always give the same arrangement.

## Copies and constants
`copy order` makes an order of its own, which you can use to preview a change or to undo one. Changing either never changes the other, though they share their demands to keep the copy cheap.

Stet's constants can't hold shared values. So an order in a `const` can have up to 64 standing demands, with 512 items in all, counting an item once for each demand that has it. Make one that has more when the program runs.

## Costs
Here n is the number of items, and m is the number of standing demands. Unless they say otherwise, the times are for the slowest shapes that were tried, among 100,000 items with up to 20,000 demands of up to 30 items. Another machine took up to about three times as long.

| Call | Cost | Measured |
|-|-|-|
| `keep_together`, `can_keep_together` | O(log n) for each of its items and each group that it climbs through | 10 µs for a pair among a million |
| `get`, `position_of`, `earliest`, `latest`, `reverse`, `move_part`, and a `move_to` that slides | O(log n) for each level of nesting | 1 µs for a lookup among a million |
| `positions`, and any other `move_to` | A search, which is about O(n) in a mostly free order, and up to O(n√n) if groups have many sizes | 0.1 s, and 2 s among a million |
| `count`, `==` and other calls on the whole order | O(n log n), and `count`'s multiplications | 0.2 s to count a million |
| `demands`, `why_not_add_at`, `why_not_arrange` | A pass over the demands' items, and for the last, the arrangement | 0.03 s |
| `withdraw`, `to_give_up_for`, `add_at`, `add_all_at` | Making the tree again, which is `Order.new` and all the standing demands | 0.5 s, and 8 s at ten times the size |
| A reason of k demands | Making the tree O(1 + log k) times, and O(k log m) copies of it, with a search of each for a move | 1.2 s for five, and 20 s at ten times the size |
| `copy` | O(n), however many and wide the demands are | 1 ms |

If the change would be accepted, asking for a reason or what to give up costs no more than `can_keep_together` or `positions`.

**Withdraw or add many things in one call,** since each call makes the tree again, even an addition that's refused as a conflict. A loop of `add_at` takes quadratic time, and over 10 s for 20,000 items, while one `add_all_at` took 0.03 s for 100,000.

**A long reason against a move can take minutes,** even though the move itself is refused at once, and you can't tell a reason's length before you ask. It's long when the item is in a free group with thousands of separate sets, and no choice of them adds up to the room ahead of the position. It's slower still if the sets have many sizes, and the position is far from both ends.

| The demands | The question | Demands in the reason | Time |
|-|-|-:|-:|
| A chain of 20,000 pairs | Why its ends can't be side by side | 20,000 | 10 s |
| 20,000 separate fives | Why one more item can't move to 1 | 20,000 | 25 s |
| The same | Why it can't move to 50,001 | 20,000 | 40 to 55 s |
| 250 separate sets of each even size from 4 to 30, and 20,250 pairs | Why one more item can't move to 50,001 | 23,750 | 190 to 210 s |

**To learn just whether a move would be refused,** don't ask why. Try `move_to` on a copy, or see whether `positions` lists the position. Either took about 2 ms for the moves above. For a demand, ask `can_keep_together`.

| What | Its memory |
|-|-|
| An order | About 250 MB for a million items |
| A standing demand | 8 bytes for each of its items, and about 100 more |
| A copy | 100 to 200 bytes for each item, whatever the items own, and up to 6 KB more |
| A change after a copy | A few KB for a demand. A withdrawal takes about 80 bytes for each demand that's left |
| A `move_to` that can't slide | Up to O(n) while it runs, even in a settled order |
| A reason | Up to log₂ m copies of the tree at once. That came to under 250 MB, and 1.8 GB at ten times the size |

## Working on the package
pqtree.stet has the calls and their claims, terms.stet has the terms that those use, and proved.stet has the rules about several calls. tree.stet is the PQ-tree, shape.stet says which orders it allows, and proofs/ has the lemmas. `stet doc FILE --code` prints a file without its proofs.

pqtree.tests has examples of each call, and tests/ has the models. The scripts in test/ and slow/ measure most of the times above, with the helpers in support/. A change has to pass `stet prove --thorough` and `stet test --thorough --scripts`. slow/ takes minutes, and is run by hand.

`stet prove` lists three lines of pqtree.stet as "Not proved, since this program doesn't build their code". They're a step in `withdraw`, one in `why_not_arrange` and an invariant in `number`, and they're checked all the same: if one is made false, `stet prove pqtree.stet` refuses it.
