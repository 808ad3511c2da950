part of rule

pub proof fn extends_itself(bindings: Bindings) {
  about extends(bindings, bindings)
  claim extends(bindings, bindings)
}

pub proof fn extends_in_turn(most: Bindings, more: Bindings, fewer: Bindings) {
  about extends(most, more), extends(more, fewer)
  claim if extends(most, more) and extends(more, fewer) { extends(most, fewer) }
}

pub proof fn more_values_give_the_same(
  pattern: Pattern,
  more: Bindings,
  fewer: Bindings,
  given: Statement,
) {
  about extends(more, fewer), pattern.gives(fewer, given)
  claim if extends(more, fewer) and pattern.gives(fewer, given) { pattern.gives(more, given) }
}

pub proof fn gives_just_one(
  pattern: Pattern,
  bindings: Bindings,
  one: Statement,
  other: Statement,
) {
  about pattern.gives(bindings, one), pattern.gives(bindings, other)
  claim if pattern.gives(bindings, one) and pattern.gives(bindings, other) { one == other }

  // The pattern fixes their parts, and a statement has just one spelling.
  statement.is_its_parts(one)
  statement.is_its_parts(other)
}
