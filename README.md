# pqtree
A sequence whose order is only partly settled. You tell it that certain items must sit side by side, and it either narrows the valid orders or refuses. At any time you can read one arrangement by position, rearrange it within the freedom that's left, count the valid orders, and ask where an item can still go. It suits columns, samples, exhibits, and the consecutive-ones problem in general.

Add it to a Stet project with `stet add PATH/TO/THIS/FOLDER local/pqtree`.

```stet
import local/pqtree { Order }

fn main() {
  var wall = Order<Text>.new(["coin", "harp", "mask", "sword", "urn"])
  wall.keep_together(["coin", "mask", "sword"])
  wall.keep_together(["mask", "sword", "urn"])
  Console.print(wall.outline())  // ([coin (mask sword) urn] harp)
  Console.print("{wall.count()} orders")  // 8 orders

  // The mask and the sword have to be between these two.
  wall.keep_together(["coin", "urn"]) catch refusal { Console.print("Refused: {refusal}") }

  if wall.earliest("mask") is some(first) and wall.latest("mask") is some(last) {
    Console.print("The mask goes from {first} to {last}")  // from 1 to 3
  }

  wall.move_to("urn", 0)
  Console.print(wall.items().join(" "))  // urn mask sword coin harp
}
```

The items are kept in a PQ-tree. In an outline, `( )` is a *free* group, whose parts can go in any order, and `[ ]` is a *reversible* one, whose parts can only go as they are or backward. A part is an item or another group. demo/main.stet is a longer example.

## Calls
An item can be of any type that can be copied and used as a Map's key. Positions count from 0.

| Call | What it does |
|-|-|
| `Order.new(items)` | Makes an order of different items, arranged as they're listed. |
| `keep_together(items)` | Demands that the items stay side by side. If they are already, nothing moves. |
| `can_keep_together(items)` | Says whether that demand would be accepted. |
| `size()`, `has(item)` | Say how many items there are, and whether this is one. |
| `get(position)`, `position_of(item)`, `items()` | Read the current arrangement. |
| `groups()`, `outline()` | Give its groups, as a list of `Group { kind, span, parts }` or as text. |
| `count()` | Counts the valid orders exactly, as a `big.Nat`. |
| `earliest(item)`, `latest(item)` | Give the first and last position that a valid order gives the item. |
| `positions(item)` | Lists all such positions. There may be gaps. |
| `move_to(item, position)` | Adopts a valid order that has the item there. |
| `reverse(span)` | Reverses the parts of the group that covers a `Span { start, end }`, where `end` is one past its last position. |
| `move_part(span, from, to)` | Moves a part of a free group from one index among its parts to another. |
| `arrange(items)`, `allows(items)` | Adopt a whole order, or say whether it's valid. |
| `shuffle(edit rng)` | Adopts a valid order at random, each as likely as any other. |

A question about an item or a position that isn't there returns none, or false. A change that can't be made fails with a `Refusal`. That's `:conflict` if the accepted demands rule it out, and otherwise names what's wrong with the arguments: `:unknown_item`, `:repeated_item`, `:missing_item`, `:no_such_position`, `:no_such_group` or `:no_such_part`.

## Speed
With n items, a demand takes O(log n) for each of its items and each group that it climbs through, however many items it moves. `get`, `position_of`, `earliest`, `latest`, `reverse` and `move_part` take O(log n) for each level of nesting. The calls that cover the whole order take O(n log n), apart from `count`'s multiplications. `positions` and `move_to` take up to O(n√n), when groups have many different sizes.

With a million items, a demand for a pair took about 8 µs, a lookup 1 µs and `count` 0.2 s, in under 200 MB. test/large.stet measures those.

## What's proved
- A refusal changes nothing, in every call that can be refused.
- `Order.new` refuses just the lists that repeat an item, and otherwise has exactly the listed items.
- `can_keep_together` and `allows` say whether `keep_together` and `arrange` would succeed. A demand is refused as `:unknown_item` exactly when it names one.
- The search behind `positions` and `move_to` finds exactly the totals that a list of sizes can make, and the multiplication behind `count` is exact. Reading those sizes and factors from the tree, and acting on the answer, is only tested.

The proofs are about calls that return, and are checked for items of Int or Text.

## What's only tested
The tree itself isn't proved, so these rules rest on tests:
- Every accepted set is side by side in every arrangement, and each item is there once.
- A demand is refused only if no order could meet it, and every valid order can be reached.
- The count is exact, whatever order the demands came in.
- An item's earliest, latest and possible positions are exact.

The tests make every demand on every tree of up to seven items, and compare the outcome with a plain list of all valid orders. They also mix random demands with rearrangements, compare trees of 14 items with a second model, reorder the demands on 40 items, and check awkward shapes of 100,000. Indexes and sums inside the tree that aren't proved safe are checked at run time.
