// A program that uses the package. A curator lines up exhibits so that each theme has its own
// stretch of the wall.

import pqtree { Order }

fn add_theme(edit wall: Order<Text>, theme: Str, exhibits: [Text]) {
  wall.keep_together(exhibits) catch refusal {
    Console.print("{theme} is refused: {refusal}")
    return
  }

  Console.print("{theme} leaves {wall.count()} orders: {wall.outline()}")
}

// Gives a theme priority over those that are in its way.
fn insist_on(edit wall: Order<Text>, theme: Str, exhibits: [Text]) {
  reason = wall.why_not_keep_together(exhibits) else panic("the exhibits are on the wall")
  losses = wall.to_give_up_for(exhibits) else panic("the exhibits are on the wall")
  Console.print("{theme} clashes with {reason}, and costs {losses}")
  wall.withdraw(losses)
  add_theme(edit wall, theme, exhibits)
}

fn main() {
  var wall = Order<Text>.new(["coin", "harp", "mask", "sword", "urn", "vase"])
  add_theme(edit wall, "Bronze", ["coin", "mask", "sword"])
  add_theme(edit wall, "Burial", ["mask", "sword", "urn"])
  add_theme(edit wall, "Pottery", ["urn", "vase"])
  add_theme(edit wall, "Trade", ["coin", "vase"])

  for exhibit in wall.items() {
    positions = wall.positions(exhibit) else panic("the exhibit is on the wall")
    Console.print("{exhibit} can go at {positions}")
  }

  wall.move_to("vase", 0)
  Console.print("With the vase by the door: {wall.items().join(", ")}")

  insist_on(edit wall, "Trade", ["coin", "vase"])
  Console.print("The themes are now {wall.demands()}")

  // A loan arrives. It can't go inside a theme's stretch, but it can go beside one.
  wall.add_at("drum", 1) catch refusal { Console.print("The drum at 1 is refused: {refusal}") }
  wall.add_at("drum", 5)
  Console.print("The drum at 5 leaves {wall.count()} orders: {wall.outline()}")
}
