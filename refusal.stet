// Why a call was refused. A call that's refused has changed nothing.
pub type Refusal =
  | conflict
  | unknown_item
  | repeated_item
  | missing_item
  | no_such_position
  | no_such_group
  | no_such_part

Refusal is Shown {
  fn text(self) -> Text {
    match self {
      :conflict => "no order could do that and meet the accepted demands"
      :unknown_item => "an item isn't in this order"
      :repeated_item => "an item would be in the order twice"
      :missing_item => "an item is left out"
      :no_such_position => "that position is outside the order"
      :no_such_group => "no group covers exactly those positions"
      :no_such_part => "the group has no part with that index"
    }
  }
}

// Why a withdrawal of known items was refused. It isn't a case of Refusal, since a new one there
// would stop a program that matches on all of them from compiling.
pub type NotStanding = not_standing

NotStanding is Shown {
  fn text(self) -> Text { "a set isn't one of the standing demands" }
}
