// Copies an order before each of many wide demands, as a program does to undo them. It checks the
// answers and the time.

import pqtree { Order }

fn check(is_right: Bool, what: Str) {
  if not is_right { panic("wrong: {what}") }
}

// The first case of the ticket on copies.
fn main() {
  start = Clock.monotonic()
  var order = Order.new(List.filled_by(2000, number => number))
  var previous = copy order
  for nth in 0..20_000 {
    previous = copy order
    order.keep_together(List.filled_by(500 - nth / 1500, offset => nth % 1500 + offset))
    if Clock.monotonic() - start > 10s { panic("too slow: only {nth} demands were made") }
  }

  took = Clock.monotonic() - start
  Console.print("{took.ms().with_commas().pad_start(7)} ms  copy before each of 20,000 demands")
  check(order.count().to_u64() == 4, "four orders are left")
  check(order.demands().size == 20_000, "every demand stands")
  check(previous.demands().size == 19_999, "the copy lacks the last")
}
