// Makes an order with an item for each letter.
fn letters(text: Str) -> Order<Char> { Order.new(text.char_list()) }

fn spelled(order: Order<Char>) -> Text { order.items().map(letter => "{letter}").join("") }

test "a new order is arranged as its items were listed" {
  order = Order<Text>.new(["urn", "mask", "coin"])
  expect order.size() == 3 and order.items() == ["urn", "mask", "coin"]
  expect order.get(1) == "mask" and order.position_of("coin") == 2
  expect order.has("urn") and not order.has("sword")
}

test "there's nothing outside the arrangement" {
  order = letters("abc")
  expect order.get(each(-1, 3, Int.min_value(), Int.max_value())) is none
  expect order.position_of('z') is none
}

test "an order may have no items, or one" {
  text = each("", "a")
  expect spelled(letters(text)) == text
}

expect letters("aba") fails :repeated_item
