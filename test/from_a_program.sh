#!/bin/sh
# Releases a program that uses the package, with items of its own type. That has to work, and
# mustn't make the program prove the package again, which would take minutes. The program
# matches on every case of Refusal, so it would notice a new one. Then it checks that a program's own
# proofs can use the names that the package gives them.
set -eu

package=$PWD
folder=$(mktemp -d)
trap 'rm -rf "$folder"' EXIT
stet new "$folder/user" tool empty > /dev/null
cd "$folder/user"
rm -f src/main.tests
stet add "$package" local/pqtree > /dev/null
cat > src/main.stet <<'END'
import local/pqtree { Order, Refusal }

data Exhibit { year: Int }

fn is_my_mistake(refusal: Refusal) -> Bool {
  match refusal {
    :conflict => false
    :unknown_item | :repeated_item | :missing_item => true
    :no_such_position | :no_such_group | :no_such_part => true
  }
}

fn main() {
  (a, b, c) = (Exhibit { year: 1 }, Exhibit { year: 2 }, Exhibit { year: 3 })
  var wall = Order<Exhibit>.new([a, b, c])
  wall.keep_together([a, c])
  wall.keep_together([b, c])
  wall.keep_together([a, b]) catch refusal {
    if is_my_mistake(refusal) { panic("the items are known") }
  }

  wall.withdraw(wall.to_give_up_for([a, b]) else [])
  if wall.why_not_keep_together([a, b])?.size != 0 { panic("nothing is in the way now") }
  wall.move_to(a, 2)
  Console.print("{wall.count()} {wall.items().map(exhibit => exhibit.year)}")
  wall.add_at(Exhibit { year: 4 }, 0)
  Console.print("{wall.count()} {wall.items().map(exhibit => exhibit.year)}")
  if wall.why_not_add_at(Exhibit { year: 5 }, 1)?.size != 0 { panic("no set has the newcomer") }
  wall.add_all_at([Exhibit { year: 5 }, Exhibit { year: 6 }], 1)
  Console.print("{wall.count()} {wall.items().map(exhibit => exhibit.year)}")
}
END

stet release > report.txt 2>&1 || { cat report.txt; exit 1; }
if grep '^Proved' report.txt; then exit 1; fi
test "$(out/main)" = "4 [2, 3, 1]
12 [4, 2, 3, 1]
240 [4, 5, 6, 2, 3, 1]"

cat > src/main.stet <<'END'
import local/pqtree { Lists, Order }

spec fn has_no_demands(order: Order<Int>) -> Bool { order.accepted.all == no_lists().all }

spec fn no_lists() -> Lists<Int> { Lists { all: [] } }

pub proof fn same_count(a: Order<Int>, b: Order<Int>) {
  require a.is_listed_by(b.arrangement()), has_no_demands(a), has_no_demands(b)
  claim a.count().value() == b.count().value()

  pqtree.count_ignores_history(a, b)
}

fn main() { Console.print("{Order<Int>.new([1]).count()}") }
END

stet check > report.txt 2>&1 || { cat report.txt; exit 1; }
