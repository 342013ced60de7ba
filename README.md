# pqtree
A sequence whose order is only partly settled. You tell it that certain items must sit side by side, and it either narrows the valid orders or refuses. At any time you can read one arrangement by position, rearrange it within the freedom that's left, count the valid orders, and ask where an item can still go. If it refuses, you can ask which demands are in the way, and withdraw them. You can also add items that arrive late. It suits columns, samples, exhibits, and the consecutive-ones problem in general.

Add it to a Stet project with `stet add PATH/TO/THIS/FOLDER local/pqtree`.

```stet
import local/pqtree { Order }

fn main() {
  var wall = Order<Text>.new(["coin", "harp", "mask", "sword", "urn"])
  wall.keep_together(["coin", "mask", "sword"])
  wall.keep_together(["mask", "sword", "urn"])
  Console.print(wall.outline())  // ([coin (mask sword) urn] harp)
  Console.print("{wall.count()} orders")  // 8 orders

  // The mask and the sword have to be between these two.
  wall.keep_together(["coin", "urn"]) catch refusal { Console.print("Refused: {refusal}") }

  if wall.earliest("mask") is some(first) and wall.latest("mask") is some(last) {
    Console.print("The mask goes from {first} to {last}")  // from 1 to 3
  }

  wall.move_to("urn", 0)
  Console.print(wall.items().join(" "))  // urn mask sword coin harp
}
```

The items are kept in a PQ-tree. In an outline, `( )` is a *free* group, whose parts can go in any order, and `[ ]` is a *reversible* one, whose parts can only go as they are or backward. A part is an item or another group. An outline is for people to read, and doesn't quote its items, so a program that needs the exact structure should call `groups`. demo/main.stet is a longer example.

## Calls
An item can be of any type that can be copied and used as a Map's key. Positions count from 0.

| Call | What it does |
|-|-|
| `Order.new(items)` | Makes an order of different items, arranged as they're listed. |
| `add_at(item, position)` | Adds a new item at a position from 0 to `size()`, unless that would split a standing set. |
| `add_all_at(items, position)` | Adds a list of new items side by side, at about the cost of adding one. |
| `keep_together(items)` | Demands that the items stay side by side. If they are already, nothing moves. |
| `can_keep_together(items)` | Says whether that demand would be accepted. |
| `demands()` | Lists the standing demands, oldest first, each with its items as first given, less repeats. |
| `withdraw(demands)` | Withdraws any number of standing demands. Nothing moves. |
| `why_not_keep_together(items)`, `why_not_move_to(item, position)` | Give the reason that a demand or a move would be refused. |
| `why_not_arrange(items)` | Lists every standing demand that a whole arrangement splits. |
| `why_not_add_at(item, position)` | Lists every standing demand that an addition would split. |
| `to_give_up_for(items)` | Lists the demands to withdraw so that this one is accepted. |
| `size()`, `has(item)` | Say how many items there are, and whether this is one. |
| `get(position)`, `position_of(item)`, `items()` | Read the current arrangement. |
| `groups()`, `outline()` | Give its groups, as a list of `Group { kind, span, parts }` or as text. |
| `count()` | Counts the valid orders exactly, as a `big.Nat`. |
| `earliest(item)`, `latest(item)` | Give the first and last position that a valid order gives the item. |
| `positions(item)` | Lists all such positions. There may be gaps. |
| `move_to(item, position)` | Adopts a valid order that has the item there, and changes the shortest stretch that it can. |
| `reverse(span)` | Reverses the parts of the group that covers a `Span { start, end }`, where `end` is one past its last position. |
| `move_part(span, from, to)` | Moves a part of a free group from one index among its parts to another. |
| `arrange(items)`, `allows(items)` | Adopt a whole order, or say whether it's valid. |
| `shuffle(edit rng)` | Adopts a valid order at random, each as likely as any other. |
| `a == b` | Says whether two orders have the same arrangement and the same valid orders, however they got them. **Equal orders can have different demands,** so the same withdrawal, addition or question can go differently for each. |

A question about an item or a position that isn't there returns none, or false. A change that can't be made fails with a `Refusal`. That's `:conflict` if the standing demands rule it out, and otherwise names what's wrong with the arguments: `:unknown_item`, `:repeated_item`, `:missing_item`, `:no_such_position`, `:no_such_group` or `:no_such_part`. `withdraw` fails with `:unknown_item` if any of its sets has one, and otherwise with `:not_standing` if any isn't standing. That last is of its own type, `NotStanding`, so a match on every `Refusal` needn't mention it.

## From a refusal to acceptance
An accepted demand *stands* until it's withdrawn, even if others imply it, or it has no items, one or all. It's known by its set, whatever the order or repeats of its items, and demanding a standing set again changes nothing. After a withdrawal, the valid orders are those of the remaining demands alone. Demands that were refused don't come back, and a withdrawn set that's demanded again is the newest.

```stet
import local/pqtree { Order }

fn main() {
  var wall = Order<Text>.new(["coin", "harp", "mask", "sword", "urn"])
  wall.keep_together(["coin", "harp"])
  wall.keep_together(["harp", "mask"])
  wall.keep_together(["mask", "sword"])
  wall.keep_together(["sword", "urn"])

  wanted: List<Text> = ["harp", "sword"]
  wall.keep_together(wanted) catch :conflict {
    if wall.why_not_keep_together(wanted) is some(reason) {
      Console.print("Ruled out by {reason}")  // [["coin", "harp"], ["harp", "mask"]]
    }

    if wall.to_give_up_for(wanted) is some(losses) {
      Console.print("Giving up {losses}")  // [["harp", "mask"], ["sword", "urn"]]
      wall.withdraw(losses)
    }

    wall.keep_together(wanted)
  }

  Console.print(wall.outline())  // ([coin harp sword mask] urn)
}
```

The five questions change nothing, and each lists standing demands, oldest first. The list is empty just when the change would be accepted. The answer is none if the change would be refused for its arguments. In a large order, a reason against a move can take minutes, so see Speed before you ask for one.
- A *reason* is some standing demands that rule the change out by themselves, among the same items, with none to spare. Of several, you get the one whose newest demand is oldest, then whose next newest is oldest, and so on.
- Withdrawing one demand of a reason often isn't enough, since there may be other reasons. `to_give_up_for` starts from the new demand alone, and goes through the standing ones, oldest first. It keeps each that can be met along with the new one and those kept so far, and lists the rest. So it favors older demands, and may not be the shortest list that would do.
- To see why a `move_part` is refused, ask `why_not_arrange` of the arrangement that it would give.

## Adding late items
`add_at` puts a new item at the position that you give, where `size()` means the end. The items ahead of it stay where they are, and the rest each move one place on. The standing demands keep their items and their ages, so the new item is in none of them. From then on it's an item like any other. Items can't be removed.

```stet
import local/pqtree { Order }

fn main() {
  var wall = Order<Text>.new(["coin", "harp", "mask", "sword"])
  wall.keep_together(["coin", "harp"])

  // This would come between the coin and the harp.
  wall.add_at("loan", 1) catch :conflict {
    if wall.why_not_add_at("loan", 1) is some(split) {
      Console.print("It would split {split}")  // [["coin", "harp"]]
    }
  }

  wall.add_at("loan", 2)
  Console.print(wall.outline())  // ((coin harp) loan mask sword)

  wall.add_all_at(["urn", "vase"], wall.size())
  Console.print(wall.outline())  // ((coin harp) loan mask sword urn vase)
}
```

`add_at` fails with `:repeated_item` if the order has the item already, and otherwise with `:no_such_position` if the position is out of range. **It fails with `:conflict` if the item would come between two items of a standing set,** even a set of all the items so far. Either end is always open.

`why_not_add_at` lists every standing demand that the item would split, and there may be several. The addition is refused while any one of them stands. To put the item there anyway, withdraw them all, and add it. You can then demand each set again with the item in it, which makes those the newest demands.

**To add many items, give them to `add_all_at` in one call,** since each addition makes the tree again. They go in side by side from the position on, as they're listed, and are in no demand. The list is refused whole: as `:repeated_item` if the order has any of them or one is listed twice, or else as `:no_such_position`, or else as `:conflict`. An empty list splits nothing, and any other splits the demands that `why_not_add_at` gives for its first item. If the items belong in different places, add them all at the end, and then call `arrange`.

## Copies
`copy order` makes an order of its own, which you can use to preview a change or to undo one. Changing either never changes the other.

**A copy takes O(n) time and memory with n items, however many and wide the demands are.** That's 100 to 200 bytes for each item, plus any memory that the items own, and up to 6 KB more. It took about 15 µs among 2,000 items, and 1 ms among 100,000. Copies share their demands, and a demand that's made afterward duplicates only a few KB. A withdrawal leaves the demands' items shared, but takes about 80 bytes of its own for each demand that's left.

Stet's constants can't hold shared values. So an order in a `const` can have up to 64 standing demands, with 512 items in all, counting an item once for each demand that has it. Make one that has more when the program runs.

## What a move disturbs
A move's *stretch* runs from the first position whose item changes to the last one, inclusive. Of all the valid orders that have the item at the position, `move_to` adopts one whose stretch is shortest. In `((a b) (c d) x (e f) g h i j k)`, moving x one place right brings g forward, and gives `a b c d g x e f h i j k`.

If it can, the item *slides*: through its own group, then with that group through the next one out, and so on. Otherwise, where several orders have the shortest stretch, it picks one within these limits:
- A group that doesn't hold the item stays as it was inside.
- In a free group that holds the item, the parts that end up ahead of the item keep their order among themselves, and so do those that end up behind it. Two parts of the same size never change their order, unless one holds the item.
- The same calls always give the same arrangement.

## Speed
With n items, a demand takes O(log n) for each of its items and each group that it climbs through, however many items it moves. `get`, `position_of`, `earliest`, `latest`, `reverse` and `move_part` take O(log n) for each level of nesting. So does `move_to`, if the item can slide to the position. The calls that cover the whole order, including `==`, take O(n log n), apart from `count`'s multiplications.

`positions` has to search, and so does a `move_to` that's refused. A search visits each part of the free groups around the item, and each position that the item can take. That's quick in a settled order. It takes about a pass over the items in a mostly free one, and up to O(n√n) when groups have many different sizes.

A `move_to` that can't slide makes that search, and then another for the shortest stretch. That one can take a pass over the items and O(n) memory even in a settled order, and at most O(n√n) time, however far the stretch reaches. Among 100,000 items, the slowest that was tried took about 0.1 s.

`withdraw` and `to_give_up_for` make the tree again, so each costs about as much as `Order.new` and all the standing demands did. That's so however many are withdrawn, so withdraw them in one call. `demands`, `why_not_add_at` and `why_not_arrange` take a pass over the demands' items, and the last one over the arrangement too.

`add_at` and `add_all_at` make the tree again too, so each call costs about as much as a withdrawal, even if it's refused as a conflict. Among 100,000 items with 20,000 demands of up to 30 items, one took under 0.5 s, and with ten times the items and the demands, up to 8 s. test/many_demands.stet measures that. So a loop of `add_at` takes quadratic time, and over 10 s for 20,000 items. One `add_all_at` took 0.03 s for 100,000 items, and 0.2 s for 10,000 more among 20,000 demands of five. test/many_items.stet measures those.

With m standing demands, a reason of k of them costs about as much as making them all O(1 + log k) times. It also copies the tree O(k log m) times, and holds up to log₂ m copies at once. A reason against a move makes a search with each copy, which is quicker than that of `positions` if the position is near the item's earliest or latest. If the change would be accepted, asking for a reason or what to give up costs no more than `can_keep_together` or `positions`.

Among 100,000 items with 20,000 demands of up to 30 items, withdrawing or asking what to give up took under 0.5 s, and the slowest reason of five demands about 1.2 s, in under 250 MB. test/many_demands.stet measures those. With ten times the items and the demands, they took up to 8 s and 20 s, in 1.8 GB.

**A long reason against a move can take minutes,** even though the move itself is refused at once. Each demand in it costs a copy of the tree and a search, or several. A reason is long when the item is in a free group with thousands of separate sets, and no choice of them adds up to the room ahead of the position, so that every one is needed. It's slower still if the sets have many different sizes, and the position is far from both ends. You can't tell a reason's length before you ask. slow/long_reasons.stet measures these, among 100,000 items:

| The demands | The question | Demands in the reason | Time |
|-|-|-:|-:|
| A chain of 20,000 pairs | Why its ends can't be side by side | 20,000 | 10 s |
| 20,000 separate fives | Why one more item can't move to 1 | 20,000 | 25 s |
| The same | Why it can't move to 50,001 | 20,000 | 40 to 55 s |
| 250 separate sets of each even size from 4 to 30, and 20,250 pairs | Why one more item can't move to 50,001 | 23,750 | 190 to 210 s |

**To learn just whether a move would be refused,** don't ask why. Try `move_to` on a copy, or see whether `positions` lists the position. Either took about 2 ms or less for the moves above, and about 0.1 s for the slowest order of that size that was tried. For a demand, ask `can_keep_together`.

With a million items, a demand for a pair took about 10 µs, a lookup 1 µs and `count` 0.2 s, in about 250 MB. The slowest search took under 2 s, and so did the slowest move. test/large.stet measures those, and peaks under 350 MB, with two such orders at once. Each standing demand keeps 8 bytes for each of its items, and about 100 more.

## What's proved
A *valid order* lists each item once and has every standing set side by side. The rules below are proved of the real code, at any size.

- The arrangement is always a valid order, and `items`, `get` and `position_of` all read that same one. A new order is arranged as it was listed, and `Order.new` refuses just the lists that repeat an item.
- A demand that names an unknown item is refused as `:unknown_item`. Any other is accepted if some valid order has its items side by side, and is refused as `:conflict` if none does. `can_keep_together` gives the same answer.
- A refusal changes nothing, in every call that can be refused.
- `count` is exactly the number of valid orders. So the same items and standing demands give the same count, in whatever order they came.
- `earliest`, `latest` and `positions` give the first, the last and all of the positions that valid orders give an item.
- `move_to` succeeds exactly when some valid order has the item at that position, and the item is then there. No valid order that has it there would have changed a shorter stretch.
- `allows` says whether a list is a valid order. `arrange` accepts just those, and adopts the list that it's given, so every valid order can be reached.
- `demands` lists the standing demands, with no set twice and no item twice in one. An accepted set joins the end of that list. If it's there already, the list stays as it was.
- `withdraw` succeeds exactly when its items are known and its sets are standing. Otherwise it fails with `:unknown_item` or else `:not_standing`. After it succeeds, the other demands stand in the order that they had, the valid orders are exactly those that meet them, and nothing has moved.
- The four `why_not` calls and `to_give_up_for` list standing demands, oldest first. The list is empty exactly when the change would be accepted, and the answer is none exactly when the arguments are bad.
- The demands in a reason rule out your demand or move, and without any one of them the rest don't. Of several reasons, you get the oldest, as described above.
- `why_not_arrange` lists just the demands that the arrangement splits.
- `why_not_add_at` lists just the demands that the addition would split. If you withdraw them, it's accepted. While any one of them stands and nothing has moved, it's refused.
- `to_give_up_for` lists just the demands that can't be met along with yours and the older ones that it keeps. If you withdraw them, your demand is accepted, and any one of them would then be refused.
- `add_at` succeeds exactly when the item is new, the position is in range and no standing set would be split. Otherwise it fails for the first of those that isn't so. Adding at either end never splits a set.
- An added item is at the position that you gave, the other items are in the order that they had, and `demands` gives the same list as before.
- The same goes for `add_all_at`, whose items have to be new and all different, and go in side by side as they're listed. An empty list is accepted at any position in range.
- Only `keep_together` and `withdraw` change which demands stand, and only `add_at` and `add_all_at` change which items there are. So no other call changes which orders are valid.

The proofs have two limits.
- They're about calls that return. They don't show that a call ends, or that it never panics. An index or a sum that isn't proved safe is checked at run time.
- They cover items of Int, and items of Text in the calls that the demo makes. Other types run the same code, but have no proof of their own.

A program that uses the package doesn't have to prove it again. The claims are in pqtree.stet and proved.stet. shape.stet says which orders a tree allows, and proofs/ has the lemmas. `stet doc FILE --code` prints a file without its proofs.

## What's only tested
- Which valid order a call picks: what `reverse` and `move_part` move and refuse, where a demand gathers its items, that `move_to` slides when it can and otherwise keeps its three limits, that a demand moves nothing when nothing has to, and that `shuffle` is fair.
- That a listed demand has its items in the order that they were first given, and that demanding a standing set again moves nothing.
- That a list of new items is refused just where its first item would be.
- What `groups` and `outline` show, and which orders `==` calls equal.
- Which refusal a call gives for bad arguments, apart from those above.
- What a copy costs, and that changing it or its original leaves the other alone, which Stet itself promises of any copy.
- That calls return without a panic, and that the rows stay balanced and dissolved groups are reused, which the speed and the memory depend on.

The tests make every demand and every move on every tree of up to seven items, and compare the outcome with a plain list of all valid orders. They also mix random demands with rearrangements, and compare refusals, counts and positions with two more models, one at 14 items and one at 15 to 200. Among 30 items, they check a move's limits, and that no shorter stretch would do. They mix withdrawals and additions in too, and compare each reason with a search of every choice of demands, at up to six items. At 40 items, they check that a reason has none to spare and that no older one would do. They count the bytes that a copy takes, with up to thousands of demands. Scripts check the answers and the times for awkward shapes of 100,000 items and for 20,000 copies, and release a program that uses the package with items of its own type.
