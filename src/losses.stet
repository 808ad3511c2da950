// Withdraws the statements whose lines have ended, and all that depends on them.
import ./line { Line }
import ./meaning { is_current, is_grounded }
import ./search/replacement
import ./state { State }
import ./statement { Statement, Word }

// The statement has lost the line that it stood by. Returns what had to be withdrawn for that.
pub fn move_or_withdraw(edit state: State, statement: Statement) -> Set<Statement> {
  proved require state.holds(statement)
  claim state.is_weighed_since(old state)
  claim if is_grounded_but_for(old state, [statement]) { is_grounded(state) }
  claim every other: Statement {
    state.holds(other) == ((old state).holds(other) and not result.has(other))
  }

  spare = replacement.lower_line(state, statement)
    else return withdraw_with_dependents(edit state, [statement])
  state.stand_by(spare)
  Set()
}

// Withdraws these statements and all that depend on them, and returns them all. The caller then
// derives afresh those that have other support. They can't vouch for each other meanwhile, which
// is how a circle falls. Nor is a line that needs one of them ever looked at, and a rule may have
// far more of those than would fit in memory.
pub fn withdraw_with_dependents(edit state: State, unsupported: [Statement]) -> Set<Statement> {
  proved require every statement in unsupported { state.holds(statement) }
  claim state.is_weighed_since(old state)
  claim every statement in unsupported { result.has(statement) }
  claim if is_grounded_but_for(old state, unsupported) { is_grounded(state) }
  claim every other: Statement {
    state.holds(other) == ((old state).holds(other) and not result.has(other))
  }

  spec was_grounded = is_grounded_but_for(state, unsupported)
  doubted = with_dependents(state, unsupported)
  for statement in doubted {
    invariant every other: Statement {
      state.holds(other)
        == ((old state).holds(other) and (_rest.has(other) or not doubted.has(other)))
    }

    invariant if was_grounded { is_grounded_without(state, doubted) }

    state.withdraw(statement)
  }

  doubted
}

// All that's wrong with what stands is that these statements' lines have ended.
pub spec fn is_grounded_but_for(state: State, unsupported: [Statement]) -> Bool {
  every statement: Statement {
    if state.standing.row(statement) is some(row) {
      (is_current(state, row.line) or unsupported.has(statement))
        and meaning.rests_on_lower(state, statement)
    }
  }
}

// What's beyond doubt is grounded, and rests on nothing that's doubted.
spec fn is_grounded_without(state: State, doubted: Set<Statement>) -> Bool {
  every statement: Statement {
    if state.standing.row(statement) is some(row) and not doubted.has(statement) {
      is_current(state, row.line)
        and meaning.rests_on_lower(state, statement)
        and every premise in row.line.premises { not doubted.has(premise) }
    }
  }
}

// ## Finding what to withdraw

// Returns the statements that stand by one of these rules, or by an assertion that doesn't count.
pub fn undermined(state: State, ended_rules: [Word]) -> List<Statement> {
  claim every statement: Statement {
    result.has(statement)
      == (state.standing.row(statement) is some(row)
        and is_undermined(state, row.line, ended_rules))
  }

  var found = List<Statement>()
  for row in state.standing.all() {
    invariant every statement: Statement {
      found.has(statement)
        == (not _rest.rows_left().has(statement)
          and state.standing.row(statement) is some(done)
          and is_undermined(state, done.line, ended_rules))
    }

    if is_undermined(state, row.value().line, ended_rules) { found.push(row.key()) }
  }

  found
}

fn is_undermined(state: State, line: Line, ended_rules: [Word]) -> Bool {
  match line.source {
    :asserted((agency, _), _) => not state.trust.counts(agency, line.statement)
    :derived(name) => ended_rules.has(name)
  }
}

// Returns these statements, and all whose explanations lead through one of them. Any other has a
// chain of support that doesn't need them.
pub fn with_dependents(state: State, statements: [Statement]) -> Set<Statement> {
  claim every statement in statements { result.has(statement) }
  claim every statement in result { statements.has(statement) or state.holds(statement) }
  claim has_its_dependents(state, result, except: [])

  var found = Set.of(statements), to_visit = copy statements
  while to_visit.pop() is some(premise) {
    invariant has_its_dependents(state, found, except: to_visit)

    dependents = state.standing.all_with_key(it => it.premise, premise).keys()
    for at, dependent in dependents {
      invariant every statement in statements { found.has(statement) }
      invariant has_its_dependents(state, found, except: to_visit + [premise])
      invariant every done in dependents[..at] { found.has(done) }

      if found.add(dependent) { to_visit.push(dependent) }
    }
  }

  found
}

// Whatever stands by a line that needs a member is a member too, unless that one is in `except`.
pub spec fn has_its_dependents(state: State, members: Set<Statement>, except: [Statement]) -> Bool {
  every statement: Statement {
    if state.standing.row(statement) is some(row) and not members.has(statement) {
      every premise in row.line.premises { not members.has(premise) or except.has(premise) }
    }
  }
}
