part of echoes

// Why `falling_with` is exact. Its draft has the same lines as the state, though less stands.
spec fn has_same_lines(draft: State, state: State) -> Bool {
  identical(draft.revisions, state.revisions)
    and identical(draft.rulebook, state.rulebook)
    and identical(draft.trust, state.trust)
}

// The state would be right if there were no lines for `omitted`.
spec fn is_right_without(state: State, omitted: Statement) -> Bool {
  is_grounded(state) and not state.holds(omitted) and every other: Line {
    if is_live(state, other) and other.statement != omitted { state.holds(other.statement) }
  }
}

proof fn dry_run_is_exact(state: State, draft: State, omitted: Statement) {
  require has_same_lines(draft, state), is_right_without(draft, omitted)
  claim every statement: Statement {
    draft.holds(statement) == would_stand_without(state, statement, omitted)
  }

  undoubted_would_stand(state, draft, omitted, [omitted])
  prove every statement: Statement {
    every steps: Int {
      if meaning.is_supported_without(state, statement, omitted, steps) { draft.holds(statement) }
    }
  } by {
    dry_run_misses_nothing(state, draft, omitted, statement, steps)
  }
}

// Nothing that would stand without `omitted` is missing from the finished draft.
proof fn dry_run_misses_nothing(
  state: State,
  draft: State,
  omitted: Statement,
  statement: Statement,
  steps: Int,
) {
  require has_same_lines(draft, state), is_right_without(draft, omitted)
  claim if meaning.is_supported_without(state, statement, omitted, steps) { draft.holds(statement) }
  decreases steps

  if steps > 0 {
    prove every premise: Statement {
      if meaning.is_supported_without(state, premise, omitted, steps - 1) { draft.holds(premise) }
    } by {
      dry_run_misses_nothing(state, draft, omitted, premise, steps - 1)
    }
  }
}

// No explanation leads from outside `doubted` to any of them.
spec fn is_closed(state: State, doubted: [Statement]) -> Bool {
  every statement: Statement {
    if state.standing.row(statement) is some(row) and not doubted.has(statement) {
      every premise in row.line.premises { not doubted.has(premise) }
    }
  }
}

// So whatever stands outside them would stand without any one of them.
proof fn undoubted_would_stand(
  state: State,
  draft: State,
  omitted: Statement,
  doubted: [Statement],
) {
  require has_same_lines(draft, state), is_grounded(draft)
  require is_closed(draft, doubted), doubted.has(omitted)
  claim every statement: Statement {
    if draft.holds(statement) and not doubted.has(statement) {
      would_stand_without(state, statement, omitted)
    }
  } by {
    if draft.standing.row(statement) is some(row) {
      explanation_avoids(state, draft, omitted, doubted, statement, row.depth + 1)
    }
  }
}

proof fn explanation_avoids(
  state: State,
  draft: State,
  omitted: Statement,
  doubted: [Statement],
  statement: Statement,
  steps: Int,
) {
  require has_same_lines(draft, state), is_grounded(draft)
  require is_closed(draft, doubted), doubted.has(omitted), not doubted.has(statement)
  require draft.standing.row(statement) is some(row) and row.depth < steps
  claim meaning.is_supported_without(state, statement, omitted, steps)
  decreases steps

  if draft.standing.row(statement) is some(row) {
    prove every premise in row.line.premises {
      meaning.is_supported_without(state, premise, omitted, steps - 1)
    } by {
      explanation_avoids(state, draft, omitted, doubted, premise, steps - 1)
    }
  }
}
