// A program that uses the package. A curator lines up exhibits so that each theme has its own
// stretch of the wall.

import pqtree { Order }

fn add_theme(edit wall: Order<Text>, theme: Str, exhibits: [Text]) {
  wall.keep_together(exhibits) catch refusal {
    Console.print("{theme} is refused: {refusal}")
    return
  }

  Console.print("{theme} leaves {wall.count()} orders: {wall.outline()}")
}

fn main() {
  var wall = Order<Text>.new(["coin", "harp", "mask", "sword", "urn", "vase"])
  add_theme(edit wall, "Bronze", ["coin", "mask", "sword"])
  add_theme(edit wall, "Burial", ["mask", "sword", "urn"])
  add_theme(edit wall, "Pottery", ["urn", "vase"])
  add_theme(edit wall, "Trade", ["coin", "vase"])

  for exhibit in wall.items() {
    positions = wall.positions(exhibit) else panic("the exhibit is on the wall")
    Console.print("{exhibit} can go at {positions}")
  }

  wall.move_to("vase", 0)
  Console.print("With the vase by the door: {wall.items().join(", ")}")
}
