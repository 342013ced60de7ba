// How the orders that are left change as sets are added to a tree.

part of conflicts

proof fn fewer_leave_open(tree: Shape, spot: Spot?, sets: [List<Id>], fewer: [Size], more: [Size]) {
  require every age in fewer { more.has(age) }
  claim if is_open(tree, spot, sets, more) { is_open(tree, spot, sets, fewer) }
}

proof fn open_after_adding(
  before: Shape,
  after: Shape,
  spot: Spot?,
  sets: [List<Id>],
  added: [Size],
  picked: [Size],
) {
  require has_added(before, after, sets, added)
  claim is_open(after, spot, sets, picked) == is_open(before, spot, sets, added + picked)
}

// Deciding on one more set leaves the earlier decisions as they were.
proof fn deciding_goes_on(refused: [Size], more_refused: [Size], age: Size) {
  require age < 1 << 56, are_rising(refused, age)
  require more_refused == refused or more_refused == refused + [age]
  claim every earlier in 0..=age { kept(more_refused, earlier) == kept(refused, earlier) }

  claim kept(more_refused, age + 1)
    == if more_refused == refused { kept(refused, age) + [age] } else { kept(refused, age) }
}

proof fn adding_ends(start: Shape, tree: Shape, spot: Spot?, sets: [List<Id>], picked: [Size]) {
  require tree.is_tree(), has_added(start, tree, sets, picked)
  claim is_open(start, spot, sets, picked)
    == if spot is some(wanted) { tree.can_be_at(wanted.leaf, wanted.position) } else { true }

  shape.arrangement_is_valid(tree)
}

spec fn are_halves(suspects: [Size], older: [Size], newer: [Size], count: Int) -> Bool {
  are_rising(older, count)
    and are_rising(newer, count)
    and (every age: Size { suspects.has(age) == (older.has(age) or newer.has(age)) })
    and every a in older {
      every b in newer { a < b }
    }
}

proof fn only_suspect_is_blamed(tree: Shape, spot: Spot?, sets: [List<Id>], suspects: [Size]) {
  require are_rising(suspects, sets.size),
    is_open(tree, spot, sets, []),
    not is_open(tree, spot, sets, suspects)
  claim if suspects.size <= 1 { are_to_blame(tree, spot, sets, suspects, suspects) }
}

proof fn older_are_blamed(
  tree: Shape,
  spot: Spot?,
  sets: [List<Id>],
  suspects: [Size],
  older: [Size],
  newer: [Size],
  culprits: [Size],
) {
  require are_halves(suspects, older, newer, sets.size),
    are_to_blame(tree, spot, sets, older, culprits)
  claim are_to_blame(tree, spot, sets, suspects, culprits)

  prove every culprit in culprits {
    is_open(tree, spot, sets, rivals(suspects, culprits, culprit))
  } by {
    fewer_leave_open(
      tree,
      spot,
      sets,
      rivals(suspects, culprits, culprit),
      rivals(older, culprits, culprit),
    )
  }
}

proof fn newer_are_needed(
  tree: Shape,
  with_older: Shape,
  spot: Spot?,
  sets: [List<Id>],
  suspects: [Size],
  older: [Size],
  newer: [Size],
  late: [Size],
) {
  require are_halves(suspects, older, newer, sets.size), has_added(tree, with_older, sets, older)
  require are_to_blame(with_older, spot, sets, newer, late)
  claim not is_open(tree, spot, sets, older + late)
  claim every culprit in late { is_open(tree, spot, sets, rivals(suspects, late, culprit)) } by {
    fewer_leave_open(
      tree,
      spot,
      sets,
      rivals(suspects, late, culprit),
      older + rivals(newer, late, culprit),
    )
  }
}

proof fn both_are_blamed(
  tree: Shape,
  with_late: Shape,
  spot: Spot?,
  sets: [List<Id>],
  suspects: [Size],
  older: [Size],
  newer: [Size],
  early: [Size],
  late: [Size],
) {
  require are_halves(suspects, older, newer, sets.size), has_added(tree, with_late, sets, late)
  require are_rising(late, sets.size), every culprit in late { newer.has(culprit) }
  require every culprit in late { is_open(tree, spot, sets, rivals(suspects, late, culprit)) }
  require are_to_blame(with_late, spot, sets, older, early)
  claim are_to_blame(tree, spot, sets, suspects, early + late)

  culprits = early + late
  prove every a in early {
    every b in late { a < b }
  }

  prove are_rising(culprits, sets.size)
  open_after_adding(tree, with_late, spot, sets, late, early)
  fewer_leave_open(tree, spot, sets, late + early, culprits)
  prove every culprit in early {
    is_open(tree, spot, sets, rivals(suspects, culprits, culprit))
  } by {
    open_after_adding(tree, with_late, spot, sets, late, rivals(older, early, culprit))
    fewer_leave_open(
      tree,
      spot,
      sets,
      rivals(suspects, culprits, culprit),
      late + rivals(older, early, culprit),
    )
  }

  prove every culprit in late {
    is_open(tree, spot, sets, rivals(suspects, culprits, culprit))
  } by {
    fewer_leave_open(
      tree,
      spot,
      sets,
      rivals(suspects, culprits, culprit),
      rivals(suspects, late, culprit),
    )
  }
}
