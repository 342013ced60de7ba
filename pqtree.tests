// Examples of each call, mostly on orders of a few letters. tests/ compares the package with
// models.

import random
import /support/items { numbers }

// ## Helpers

// Makes an order with an item for each letter.
fn letters(text: Str) -> Order<Char> { Order.new(text.char_list()) }

// Makes the demands, which are separated by spaces.
fn demanded(text: Str, demands: Str) -> Order<Char> {
  var order = letters(text)
  for set in demands.words() { order.keep_together(set.char_list()) }
  order
}

// Reads demands as `demanded` does.
fn sets(demands: Str) -> List<List<Char>> { demands.words().map(set => set.char_list()) }

fn span(start: Int, end: Int) -> Span { Span { start, end } }

// Writes the arrangement as `letters` reads it.
fn spelled(order: Order<Char>) -> Text { order.items().map(letter => "{letter}").join("") }

// Writes some demands as `demanded` reads them.
fn written(demands: [List<Char>]) -> Text {
  demands.map(set => set.map(letter => "{letter}").join("")).join(" ")
}

// Writes the answer to one of the five questions.
fn answer(demands: List<List<Char>>?) -> Text? { written(try demands) }

// What a call's refusal prints.
fn said(call: fn() fails Refusal) -> Text? {
  call() catch refusal { return "{refusal}" }
  none
}

// ## A new order

test "a new order is arranged as its items were listed" {
  order = Order<Text>.new(["urn", "mask", "coin"])
  expect order.size() == 3 and order.items() == ["urn", "mask", "coin"]
  expect order.get(1) == "mask" and order.position_of("coin") == 2
  expect order.has("urn") and not order.has("sword")
}

test "there's nothing outside the arrangement" {
  order = letters("abc")
  expect order.get(each(-1, 3, Int.min_value(), Int.max_value())) is none
  expect order.position_of('z') is none
}

test "an order may have no items, or one" {
  text = each("", "a")
  expect spelled(letters(text)) == text
}

expect letters("aba") fails :repeated_item

// ## Demands

test "a demand gathers its items where the first of them is" {
  expect spelled(demanded("abcdef", "eb")) == "abecdf"
  expect spelled(demanded("abcdef", "eb fb")) == "aebfcd"
}

test "an item can't have three neighbors, and a ring can't be laid in a row" {
  var order = demanded("abcd", "ab bc")
  before = copy order
  set = each("bd", "ac").char_list()
  expect not order.can_keep_together(set)
  expect order.keep_together(set) fails :conflict
  expect order == before
}

test "a demand with an unknown item is refused whole" {
  var order = letters("abc")
  expect not order.can_keep_together(['a', 'c', 'z'])
  expect order.keep_together(['a', 'c', 'z']) fails :unknown_item
  expect order == letters("abc")
}

test "a demand for no items, one or all of them asks nothing" {
  var order = letters("abc")
  order.keep_together(each("", "b", "bbb", "cab").char_list())
  expect order == letters("abc")
}

test "an item that a demand repeats counts once" {
  expect demanded("abc", "aca") == demanded("abc", "ac")
}

fn standing_after(text: Str, demands: Str) -> Text { written(demanded(text, demands).demands()) }

test standing_after {
  "abcde", ""                   => ""
  "abcde", "ab bc abc"          => "ab bc abc"
  "abcde", "caca d abcde ac de" => "ca d abcde de"
}

test "a demand for no items stands, and a refused one doesn't" {
  var order = demanded("abc", "ab bc")
  for _ in 0..2 { order.keep_together([]) }
  expect order.keep_together(['a', 'c']) fails :conflict
  expect order.keep_together(['a', 'z']) fails :unknown_item
  expect order.demands() == [['a', 'b'], ['b', 'c'], []]
}

// ## Withdrawals

test "withdrawing leaves the valid orders of the other demands, even those that were implied" {
  var order = demanded("abcde", "ab bc abc")
  var other = copy order
  expect order.count().to_u64() == 12
  other.withdraw(sets("abc"))
  expect other.count().to_u64() == 12 and written(other.demands()) == "ab bc"

  order.withdraw(sets("ba"))
  expect order.count().to_u64() == 24 and order.outline() == "((a (b c)) d e)"
  order.withdraw(sets("cb"))
  expect order.count().to_u64() == 36 and order.outline() == "((a b c) d e)"
}

test "a withdrawal is refused whole, and an unknown item comes first" {
  var order = demanded("abcde", "caca d abcde ac de")
  before = copy order
  expect order.withdraw(sets("de ab")) fails :not_standing
  expect order.withdraw(sets(each("ab az", "az ab", "de z"))) fails :unknown_item
  expect order.withdraw([[]]) fails :not_standing
  expect order == before and written(order.demands()) == "ca d abcde de"
}

test "a withdrawn set that's demanded again is the newest" {
  var order = demanded("abcde", "caca d abcde ac de")
  order.withdraw(sets(each("ac", "ac cca")))
  expect order.withdraw(sets("ac")) fails :not_standing
  order.keep_together(['a', 'c'])
  expect written(order.demands()) == "d abcde de ac"
}

test "withdrawing moves nothing" {
  var order = demanded("abcdef", "ab ef bc cd")
  order.arrange("fedcba".char_list())
  order.withdraw(sets("bc"))
  expect order.outline() == "((f e) (d c) (b a))" and order.count().to_u64() == 48
}

test "no demands can be withdrawn, or all of them, even among no items" {
  text = each("", "a", "abc")
  var order = letters(text)
  order.keep_together([])
  order.keep_together(text.char_list())
  before = order.demands()
  order.withdraw([])
  expect order.demands() == before
  order.withdraw(before)
  expect order.demands().is_empty() and order == letters(text)
}

test "an order and its copy each keep their own demands" {
  var order = demanded("abcde", "ab bc")
  var other = copy order
  order.keep_together(['c', 'd'])
  other.keep_together(['d', 'e'])
  expect written(order.demands()) == "ab bc cd" and written(other.demands()) == "ab bc de"

  other.withdraw(sets("ab"))
  expect other.count().to_u64() == 24
  expect written(order.demands()) == "ab bc cd" and order.count().to_u64() == 4
  expect order.withdraw(sets("de")) fails :not_standing
}

test "among 70 demands, old and new ones are withdrawn and found alike, and a copy keeps all" {
  var order = Order.new(numbers(71))
  for number in 0..70 { order.keep_together([number, number + 1]) }
  kept = copy order
  order.withdraw([[0, 1], [65, 66]])
  left = order.demands()
  expect left.size == 68 and order.count().to_u64() == 24

  order.keep_together([65, 64])
  expect order.demands() == left and left.has([64, 65])
  order.keep_together([1, 0])
  expect order.demands() == left + [[1, 0]] and order.count().to_u64() == 8
  expect kept.demands().size == 70 and kept.count().to_u64() == 2
}

test "narrow demands that follow a very wide one keep their ages" {
  var order = Order.new(numbers(600))
  wide = numbers(513)
  demands: List<List<Int>> = [wide, [1, 0], [598, 599]]
  for set in demands { order.keep_together(set) }
  expect order.demands() == demands and order.why_not_add_at(600, 1) == demands[..2]

  order.withdraw([wide])
  expect order.demands() == demands[1..] and order.why_not_add_at(600, 1) == [[1, 0]]
  expect order.why_not_add_at(600, 2)?.size == 0
}

// ## Groups

fn outline_after(text: Str, demands: Str) -> Text { demanded(text, demands).outline() }

test outline_after {
  "", ""                      => ""
  "a", ""                     => "a"
  "ab", "ab"                  => "(a b)"
  "abcde", "bcd"              => "(a (b c d) e)"
  "abcde", "abc bcd"          => "([a (b c) d] e)"
  "abcde", "abc bcd de"       => "[a (b c) d e]"
  "abcdef", "abc def af"      => "[(b c) a f (d e)]"
  "abcdef", "ab bc de ef"     => "([a b c] [d e f])"
  "abcdef", "ab bc de ef af"  => "[c b a f e d]"
  "abcdefg", "ab abc abcd ae" => "([d c b a e] f g)"
}

test "the groups are listed from the outside in" {
  expect demanded("abcde", "abc bcd").groups() == [
    Group { kind: :free, span: span(0, 5), parts: [span(0, 4), span(4, 5)] },
    Group { kind: :reversible, span: span(0, 4), parts: [span(0, 1), span(1, 3), span(3, 4)] },
    Group { kind: :free, span: span(1, 3), parts: [span(1, 2), span(2, 3)] },
  ]
}

// ## The orders that are left

fn count_after(text: Str, demands: Str) -> Text { demanded(text, demands).count().decimal() }

test count_after {
  "", ""                           => "1"
  "a", ""                          => "1"
  "abcde", ""                      => "120"
  "abcde", "abc"                   => "36"
  "abcde", "ab bc"                 => "12"
  "abcde", "ab bc cd de"           => "2"
  "abcdefghijklmnopqrstuvwxyz", "" => "403291461126605635584000000"
}

test "demands narrow an item's earliest and latest place" {
  order = demanded("abcdef", "abc bcd de")
  expect order.outline() == "([a (b c) d e] f)"
  expect order.items().map(item => order.earliest(item)) == [0, 1, 1, 1, 0, 0]
  expect order.items().map(item => order.latest(item)) == [5, 4, 4, 4, 5, 5]
  expect order.earliest('z') is none and order.latest('z') is none
}

expect letters("a").earliest('a') == 0 and letters("a").latest('a') == 0

test "an item's positions may have gaps" {
  expect demanded("abcdef", "ab cde").positions('f') == [0, 2, 3, 5]
  expect demanded("abcde", "ab bc cd de").positions('b') == [1, 3]
  expect letters("a").positions('a') == [0]
  expect letters("a").positions('z') is none
}

// ## Moving an item

fn after_move(text: Str, demands: Str, item: Char, position: Int) -> Text {
  var order = demanded(text, demands)
  order.move_to(item, position)
  spelled(order)
}

test after_move {
  "a", "", 'a', 0                => "a"
  "abcde", "", 'b', 3            => "acdbe"
  "abcde", "", 'e', 1            => "aebcd"
  "abcde", "ab", 'a', 1          => "bacde"
  "abcde", "ab", 'a', 3          => "cdbae"
  "abcde", "ab bc cd de", 'b', 3 => "edcba"
  "abcdef", "ab cde", 'f', 3     => "cdefab"
}

test "a move that can't slide changes the shortest stretch" {
  expect after_move("abcdxefghijk", "ab cd ef", 'x', 5) == "abcdgxefhijk"
  expect after_move("abxcdefg", "cd ef", 'x', 3) == "acdxbefg"
  expect after_move("abcdefgxhi", "bc de fg hi", 'x', 6) == "bcdefgxahi"
}

test "a move may turn a reversible group around" {
  expect outline_after("axbcdefg", "xb de xbc cde") == "(a [(x b) c (d e)] f g)"
  expect after_move("axbcdefg", "xb de xbc cde", 'x', 4) == "adecxbfg"
}

test "either of two shortest stretches will do" {
  moved = after_move("abcdefxghijklmno", "ab cd gh", 'x', 7)
  expect moved == "abcdefixghjklmno" or moved == "abcdeghxfijklmno"
}

test "a move slides if it can, and is refused if nothing fits ahead of the item" {
  expect after_move("xabcd", "xab", 'x', 3) == "cabxd"
  var order = demanded("xabcd", "ab cd")
  expect order.move_to('x', 1) fails :conflict
  expect order == demanded("xabcd", "ab cd")
}

test "an item can't be moved to a position that no valid order gives it" {
  var order = demanded("abcdef", "ab cde")
  expect order.move_to('f', each(1, 4)) fails :conflict
  expect order.move_to('f', each(Int.min_value(), -1, 6)) fails :no_such_position
  expect order.move_to('z', 0) fails :unknown_item
  expect order == demanded("abcdef", "ab cde")
}

// ## Rearranging groups and whole orders

test "reversing a group leaves each part's own order alone" {
  var order = demanded("abcde", "abc bcd")
  order.reverse(span(0, 4))
  expect order.outline() == "([d (b c) a] e)"
  order.reverse(span(0, 5))
  order.reverse(span(2, 4))
  expect order.outline() == "(e [d (c b) a])"
}

test "a part of a free group slides past the others" {
  var order = demanded("abcde", "ab")
  order.move_part(span(0, 5), 0, 2)
  expect order.outline() == "(c d (a b) e)"
  order.move_part(span(0, 5), 3, 0)
  expect order.outline() == "(e c d (a b))"
}

test "a part of a reversible group can only stay where it is" {
  var order = demanded("abc", "ab bc")
  order.move_part(span(0, 3), 1, 1)
  expect order.move_part(span(0, 3), 0, each(1, 2)) fails :conflict
  expect order == demanded("abc", "ab bc")
}

test "only a part that's there can be moved" {
  var order = letters("abc")
  expect order.move_part(span(0, 3), each(-1, 3), 0) fails :no_such_part
  expect order.move_part(span(0, 3), 0, each(-1, 3)) fails :no_such_part
}

test "a span has to be a group's, exactly" {
  var order = if each(true, false) { letters("a") } else { demanded("abcde", "abc bcd") }
  tried = span(each(Int.min_value(), -1, 0, 1, 2, 3, 4, 5), each(0, 1, 2, 3, 4, 5, Int.max_value()))
  if order.groups().any(group => group.span == tried) {
    expect order.reverse(tried) succeeds
  } else {
    expect order.reverse(tried) fails :no_such_group
    expect order.move_part(tried, 0, 1) fails :no_such_group
  }
}

test "any valid order can be adopted" {
  var order = demanded("abcde", "abc bcd")
  expect order.allows("edcba".char_list())
  order.arrange("edcba".char_list())
  expect order.outline() == "(e [d (c b) a])"
}

test "an order that isn't valid is refused, with the reason" {
  var order = demanded("abcde", "abc bcd")
  before = copy order
  (text, reason) = each(
    ("abced", Refusal.conflict),
    ("bcade", Refusal.conflict),
    ("abcd", Refusal.missing_item),
    ("", Refusal.missing_item),
    ("abcdd", Refusal.repeated_item),
    ("abcdee", Refusal.repeated_item),
    ("abcdz", Refusal.unknown_item),
  )

  expect not order.allows(text.char_list())
  refusal: Refusal? = {
    order.arrange(text.char_list())
    none
  } catch e {
    e
  }

  expect refusal == reason and order == before
}

test "an order of no items, or one, can be rearranged" {
  text = each("", "a")
  var order = letters(text), rng = random.new(1)
  order.arrange(text.char_list())
  order.shuffle(edit rng)
  expect spelled(order) == text
}

test "a shuffle gives each valid order about as often" {
  var order = demanded("abcde", "abc bcd"), rng = random.new(1), seen = Map<Text, Int>()
  for _ in 0..4000 {
    order.shuffle(edit rng)
    seen.increment(spelled(order))
  }

  expect seen.size == 8 and seen.all((_, times) => 420 <= times <= 580)
}

// ## Adding items

test "items can be added to an order that has none" {
  var order = letters("")
  order.add_at('a', 0)
  order.add_at('b', 0)
  order.add_at('c', 2)
  expect spelled(order) == "bac" and order.count().to_u64() == 6
}

test "an added item goes where I say, and the count, groups and places take it in" {
  var order = demanded("abcd", "ab")
  order.add_at('x', 2)
  expect order.outline() == "((a b) x c d)" and order.count().to_u64() == 48
  expect order.earliest('x') == 0 and order.latest('x') == 4
}

test "an added item can be named in a demand" {
  var order = demanded("abcde", "ab bc")
  expect order.latest('b') == 3
  order.add_at('x', 0)
  expect order.outline() == "(x [a b c] d e)" and order.count().to_u64() == 48
  expect order.latest('b') == 4
  order.keep_together(['x', 'a'])
  expect order.outline() == "([x a b c] d e)" and order.count().to_u64() == 12
  expect written(order.demands()) == "ab bc xa"
}

test "only a new item can be added, and only at a position in range" {
  var order = demanded("abc", "ab")
  expect order.add_at('b', each(3, 9, 1)) fails :repeated_item
  expect order.add_at('x', each(4, -1, Int.min_value(), Int.max_value())) fails :no_such_position
  expect order.outline() == "((a b) c)" and not order.has('x')
}

test "adding an item keeps my arrangement and my demands" {
  var order = demanded("abcde", "cd ab")
  order.arrange("edcba".char_list())
  order.add_at('x', 1)
  expect order.outline() == "(e x (d c) (b a))" and order.count().to_u64() == 96
  expect written(order.demands()) == "cd ab"
  order.withdraw(sets("ab"))
  expect order.outline() == "(e x (d c) b a)" and order.count().to_u64() == 240
}

test "an order with an added item is like one that always had it" {
  var order = demanded("abc", "ab bc")
  order.add_at('x', 3)
  expect order == demanded("abcx", "ab bc") and order.count().to_u64() == 4
  expect answer(order.why_not_keep_together(['b', 'x'])) == "ab bc"
  expect answer(order.to_give_up_for(['b', 'x'])) == "bc"
}

test "an item can't be added in the middle of a standing set" {
  (demands, position) = each(("ab", 1), ("ab bc", 2), ("bc bcd", 3), ("abcd", 2))
  var order = demanded("abcd", demands)
  expect order.add_at('x', position) fails :conflict
  expect order == demanded("abcd", demands) and not order.has('x')
  expect written(order.demands()) == demands

  order.withdraw(order.demands())
  order.add_at('x', position)
  expect order.position_of('x') == position
}

fn outline_after_adding(text: Str, demands: Str, position: Int) -> Text {
  var order = demanded(text, demands)
  order.add_at('x', position)
  order.outline()
}

// The same tree can come from demands that hold all the items together, or from ones that don't.
test outline_after_adding {
  "a", "a", 0        => "(x a)"
  "ab", "", 1        => "(a x b)"
  "ab", "ab", 2      => "((a b) x)"
  "abc", "", 0       => "(x a b c)"
  "abc", "abc", 0    => "(x (a b c))"
  "abcd", "ab cd", 2 => "((a b) x (c d))"
}

test "an addition can't split a demand for no items or for one, and both still stand" {
  var order = letters("abc")
  order.keep_together([])
  order.keep_together(['b'])
  expect order.why_not_add_at('x', each(1, 2))?.size == 0
  order.add_at('x', 1)
  expect order.count().to_u64() == 24 and order.demands() == [[], ['b']]
  order.withdraw([[]])
  expect order.demands() == [['b']]
}

fn outline_after_adding_all(text: Str, demands: Str, items: Str, position: Int) -> Text {
  var order = demanded(text, demands)
  order.add_all_at(items.char_list(), position)
  expect written(order.demands()) == demands
  order.outline()
}

test outline_after_adding_all {
  "", "", "", 0             => ""
  "", "", "zyx", 0          => "(z y x)"
  "abcd", "ab cd", "zxy", 2 => "((a b) z x y (c d))"
  "abc", "abc", "xy", 0     => "(x y (a b c))"
  "abc", "ab bc", "xy", 3   => "([a b c] x y)"
  "abc", "ab bc", "", 1     => "[a b c]"
}

test "a list is refused whole, for a repeat, or else its position, or else a conflict" {
  var order = demanded("abc", "ab")
  expect order.add_all_at(each("xb", "xyx").char_list(), each(0, 1, 4)) fails :repeated_item
  outside = each(4, -1, Int.min_value(), Int.max_value())
  expect order.add_all_at(each("xy", "").char_list(), outside) fails :no_such_position
  expect order.add_all_at(['x', 'y'], 1) fails :conflict
  expect order == demanded("abc", "ab") and not order.has('x') and not order.has('y')
}

test "a list that's added at the end can then be arranged into different places" {
  var order = demanded("abcd", "ab cd")
  order.add_all_at(['x', 'y'], order.size())
  order.arrange("xabycd".char_list())
  expect order.outline() == "(x (a b) y (c d))" and order.count().to_u64() == 96
  expect order.arrange("axbcyd".char_list()) fails :conflict
  expect answer(order.why_not_arrange("axbcyd".char_list())) == "ab cd"
}

// ## Why not a demand or a move

fn reason_against(text: Str, demands: Str, set: Str) -> Text? {
  answer(demanded(text, demands).why_not_keep_together(set.char_list()))
}

test reason_against {
  "abcde", "ab bc", "bde"        => "ab bc"
  "abcde", "ab bc cd de", "bd"   => "ab bc"
  "abcde", "de cd bc ab", "bd"   => "de cd"
  "abcdef", "ab ef bc cd", "ad"  => "ab bc cd"
  "abcdef", "ab ef bc cd", "de"  => ""
  "abcdef", "ab ef bc cd", "az"  => none
  "abcdef", "ab ef bc cd", "adz" => none
}

test "the reason against closing a long chain is every link" {
  var order = Order.new(numbers(1000))
  for number in 0..999 { order.keep_together([number, number + 1]) }
  expect order.demands().size == 999 and order.why_not_keep_together([0, 999]) == order.demands()
  expect order.to_give_up_for([0, 999]) == [[998, 999]]
}

fn reason_against_move(demands: Str, item: Char, position: Int) -> Text? {
  answer(demanded("xabcd", demands).why_not_move_to(item, position))
}

test reason_against_move {
  "ab cd abcd", 'x', 1               => "ab cd"
  "ab cd abcd", 'x', 2               => "abcd"
  "ab cd abcd", 'x', 4               => ""
  "ab cd abcd", 'x', 5               => none
  "ab cd abcd", 'x', -1              => none
  "ab cd abcd", 'x', Int.min_value() => none
  "ab cd abcd", 'z', 0               => none
  "ab abcd cd", 'x', 1               => "abcd"
  "ab cd bc", 'b', 0                 => "ab bc"
}

// ## What to give up

fn given_up(text: Str, demands: Str, set: Str) -> Text? {
  answer(demanded(text, demands).to_give_up_for(set.char_list()))
}

test given_up {
  "abcde", "ab bc", "bde"        => "bc"
  "abcde", "ab bc cd de", "bd"   => "bc de"
  "abcde", "de cd bc ab", "bd"   => "cd ab"
  "abcdef", "ab ef bc cd", "de"  => ""
  "abcdef", "ab ef bc cd", ""    => ""
  "abcdef", "ab ef bc cd", "az"  => none
  "abcdef", "ab ef bc cd", "adz" => none
}

test "a demand is accepted once its obstacles are given up, and doesn't come back by itself" {
  var order = demanded("abcde", "ab bc")
  expect order.keep_together("bde".char_list()) fails :conflict
  order.withdraw(sets("bc"))
  expect written(order.demands()) == "ab" and order.count().to_u64() == 48
  order.keep_together("bde".char_list())
  expect order.count().to_u64() == 8
}

test "more may have to be given up than one demand" {
  var order = demanded("abcde", "ab bc cd de")
  order.withdraw(order.to_give_up_for(['b', 'd']) else panic("the items are known"))
  order.keep_together(['b', 'd'])
  expect order.count().to_u64() == 4
}

test "giving up favors older demands, where withdrawing one early mistake would do" {
  var order = demanded("abcdef", "ab bc bcd bcde")
  expect answer(order.why_not_keep_together(['b', 'f'])) == "ab bc"
  expect answer(order.to_give_up_for(['b', 'f'])) == "bc bcd bcde"
  order.withdraw(sets("ab"))
  order.keep_together(['b', 'f'])
  expect order.count().to_u64() == 4
}

// ## What an arrangement or an addition would split

fn split_by(arrangement: Str) -> Text? {
  answer(demanded("abcdef", "ab ef bc cd a abcdef").why_not_arrange(arrangement.char_list()))
}

test split_by {
  "acbdef"  => "ab cd"
  "aecfbd"  => "ab ef bc cd"
  "fedcba"  => ""
  "abc"     => none
  ""        => none
  "abcdee"  => none
  "abcdeff" => none
  "abcdez"  => none
}

fn split_by_adding(item: Char, position: Int) -> Text? {
  answer(demanded("abc", "ab bc abc").why_not_add_at(item, position))
}

test split_by_adding {
  'x', 0               => ""
  'x', 1               => "ab abc"
  'x', 2               => "bc abc"
  'x', 3               => ""
  'x', 4               => none
  'x', -1              => none
  'x', Int.min_value() => none
  'x', Int.max_value() => none
  'b', 0               => none
}

expect answer(letters("").why_not_add_at('x', 0)) == ""

test "what an addition would split depends on the current arrangement" {
  var order = demanded("abcde", "cd abcd ab")
  order.arrange("edcba".char_list())
  (position, split) = each((1, ""), (2, "cd abcd"), (3, "abcd"), (4, "abcd ab"))
  expect answer(order.why_not_add_at('x', position)) == split
}

test "after withdrawing the demands that an addition would split, it's accepted" {
  var order = demanded("abc", "ab bc abc")
  expect order.add_at('x', 1) fails :conflict
  expect answer(order.why_not_add_at('x', 1)) == "ab abc"
  order.withdraw(sets("ab"))
  expect order.add_at('x', 1) fails :conflict
  order.withdraw(sets("abc"))
  order.add_at('x', 1)
  expect order.outline() == "(a x (b c))" and order.count().to_u64() == 12
}

test "the sets that an item would split can be withdrawn, and demanded again with it" {
  var order = demanded("abc", "ab bc abc")
  order.withdraw(sets("ab abc"))
  order.add_at('x', 1)
  for set in sets("axb axbc") { order.keep_together(set) }
  expect order.outline() == "[(a x) b c]" and order.count().to_u64() == 4
  expect written(order.demands()) == "bc axb axbc"
}

// ## Equality

test "an order that's been put back as it was is equal to what it was" {
  var order = letters("abcde")
  order.move_part(span(0, 5), 0, 4)
  order.move_part(span(0, 5), 4, 0)
  expect order == letters("abcde")
}

test "moving an item to where it is leaves an equal order" {
  var order = demanded("abcde", "ab")
  order.move_to('c', 2)
  expect order == demanded("abcde", "ab")
}

expect demanded("abcde", "ab de") == demanded("abcde", "de ab")

test "equal orders can have different demands" {
  (fewer, more) = (demanded("abcde", "ab bc"), demanded("abcde", "ab bc abc"))
  expect fewer == more and fewer.demands() != more.demands()
}

test "equal orders can differ after the same addition" {
  var loose = letters("abc"), held = demanded("abc", "abc")
  expect loose == held
  loose.add_at('x', 0)
  held.add_at('x', 0)
  expect loose != held
  expect loose.outline() == "(x a b c)" and loose.count().to_u64() == 24
  expect held.outline() == "(x (a b c))" and held.count().to_u64() == 12
}

// ## Refusals

test "a rearrangement that's wrong in two ways is refused for the first of them" {
  var order = demanded("abcd", "ab bc")
  expect order.arrange("aaz".char_list()) fails :unknown_item
  expect order.arrange("aa".char_list()) fails :repeated_item
  expect order.arrange("acb".char_list()) fails :missing_item
  expect order.move_to('z', 9) fails :unknown_item
  expect order.move_part(span(0, 3), 0, 3) fails :no_such_part
  expect order.outline() == "([a b c] d)"
}

test "a match tells the refusals of a withdrawal apart" {
  var order = demanded("abc", "ab"), why = ""
  (set, expected) = each(("az", "unknown"), ("bc", "not standing"))
  order.withdraw(sets(set)) catch refusal {
    why = match refusal {
      Refusal(_) => "unknown"
      NotStanding(_) => "not standing"
    }
  }

  expect why == expected
}

test "a refusal to withdraw says why" {
  var order = letters("abc"), said = ""
  order.withdraw(sets("ab")) catch refusal { said = "{refusal}" }
  expect said == "a set isn't one of the standing demands"
}

// Calls share a refusal's text, so each is listed with the calls that it has to be true of.
test "each refusal reads as what's wrong, whichever call it comes from" {
  var order = demanded("abcd", "ab bc")
  expect each(
    said(() => order.keep_together(['a', 'c'])),
    said(() => order.move_to('b', 0)),
    said(() => order.move_part(span(0, 3), 0, 1)),
    said(() => order.arrange("bacd".char_list())),
    said(() => order.add_at('x', 1)),
    said(() => order.add_all_at(['x', 'y'], 1)),
  ) == "no order could do that and meet the accepted demands"

  expect each(
    said(() => order.keep_together(['z'])),
    said(() => order.move_to('z', 0)),
    said(() => order.arrange("abcz".char_list())),
    said(() => order.withdraw([['z']]) catch :not_standing {}),
  ) == "an item isn't in this order"

  expect each(
    said(() => _ = letters("aba")),
    said(() => order.arrange("abcc".char_list())),
    said(() => order.add_at('b', 0)),
    said(() => order.add_all_at(['x', 'b'], 0)),
    said(() => order.add_all_at(['x', 'x'], 0)),
  ) == "an item would be in the order twice"

  expect each(
    said(() => order.move_to('a', 4)),
    said(() => order.add_at('x', 5)),
    said(() => order.add_all_at([], 5)),
  ) == "that position is outside the order"

  expect each(said(() => order.reverse(span(0, 2))), said(() => order.move_part(span(0, 2), 0, 1)))
    == "no group covers exactly those positions"

  expect said(() => order.arrange("abc".char_list())) == "an item is left out"
  expect said(() => order.move_part(span(0, 4), 0, 2)) == "the group has no part with that index"
}
