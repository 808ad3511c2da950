// Tells a statement's echoes from its independent lines, for SUPPORT. It finds what would fall
// without the statement by withdrawing it from a copy of the State, so nothing is saved.
part proofs/echoes

import ./gains { covers_all_but }
import ./line { Line }
import ./losses
import ./meaning { is_grounded, is_live, is_right, would_stand_without }
import ./search/newcomers { Newcomers }
import ./state { State }
import ./statement { Statement }

// A line is an echo if one of its premises stands only because the statement itself does.
pub fn are_echoes(state: State, statement: Statement, lines: [Line]) -> List<Bool> {
  claim succeeds and result.size == lines.size and every at, found in lines {
    if is_right(state) and is_live(state, found) {
      result[at]
        == any premise in found.premises { not would_stand_without(state, premise, statement) }
    }
  }

  var premises = Set<Statement>()
  for at, found in lines {
    invariant every done in lines[..at] {
      every premise in done.premises { premises.has(premise) }
    }

    premises.extend(found.premises)
  }

  falling = falling_with(state, statement, premises)
  lines.map(found => found.premises.any(premise => falling.has(premise)))
}

// Returns those of `others` that would be withdrawn if this statement had no lines at all.
fn falling_with(state: State, statement: Statement, others: Set<Statement>) -> Set<Statement> {
  claim succeeds and every other in result { others.has(other) }
  claim succeeds and every other in others {
    if is_right(state) and state.holds(other) {
      result.has(other) == not would_stand_without(state, other, statement)
    }
  }

  if not explains_any(state, statement, others) { return Set() }

  draft = without(state, statement)
  proof if is_right(state) { dry_run_is_exact(state, draft, statement) }
  others.filter(other => not draft.stands(other))
}

// Returns whether the statement is in the explanation of one of the others.
fn explains_any(state: State, statement: Statement, others: Set<Statement>) -> Bool {
  claim if result { state.holds(statement) }
  claim every other in others {
    if not result and is_grounded(state) and state.holds(other) {
      would_stand_without(state, other, statement)
    }
  }

  if others.is_empty() { return false }
  if not state.stands(statement) {
    proof if is_grounded(state) { undoubted_would_stand(state, state, statement, [statement]) }
    return false
  }

  dependents = losses.with_dependents(state, [statement])
  proof if is_grounded(state) {
    undoubted_would_stand(state, state, statement, dependents.keys())
  }

  dependents.has_any(others)
}

// A dry run, which returns the state as it would be if this statement had no lines.
fn without(state: State, statement: Statement) -> State {
  proved require state.holds(statement)
  claim succeeds and has_same_lines(result, state)
  claim succeeds and if is_right(state) { is_right_without(result, statement) }

  var draft = copy state
  withdrawn = losses.withdraw_with_dependents(edit draft, [statement])
  var round = Newcomers(none)
  round.add_supported(draft, withdrawn)
  loop {
    invariant round.are_for(draft) and has_same_lines(draft, state) and not draft.holds(statement)
    invariant if is_right(state) {
      is_grounded(draft) and covers_all_but(round, draft, statement)
    }

    round.leave_out(statement)
    if round.lines.is_empty() { return draft }

    round = gains.admit(edit draft, round, none)
  }
}
