// Finds what loses its support, and what depends on that. Nothing here edits.
import ./line { Line }
import ./state { State }
import ./statement { Statement, Word }

// Returns the statements that stand by one of these rules, or by an assertion that doesn't count.
pub fn undermined(state: State, ended_rules: [Word]) -> List<Statement> {
  claim every statement: Statement {
    result.has(statement)
      == (state.standing.row(statement) is some(row)
        and is_undermined(state, row.line, ended_rules))
  }

  var found = List<Statement>()
  for row in state.standing.all() {
    invariant every statement: Statement {
      found.has(statement)
        == (not _rest.rows_left().has(statement)
          and state.standing.row(statement) is some(done)
          and is_undermined(state, done.line, ended_rules))
    }

    if is_undermined(state, row.value().line, ended_rules) { found.push(row.key()) }
  }

  found
}

fn is_undermined(state: State, line: Line, ended_rules: [Word]) -> Bool {
  match line.source {
    :asserted((agency, _), _) => not state.trust.counts(agency, line.statement)
    :derived(name) => ended_rules.has(name)
  }
}

// Returns these statements, and all whose explanations lead through one of them. Any other has a
// chain of support that doesn't need them.
pub fn with_dependents(state: State, statements: [Statement]) -> Set<Statement> {
  claim every statement in statements { result.has(statement) }
  claim every statement in result { statements.has(statement) or state.holds(statement) }
  claim has_its_dependents(state, result, except: [])

  var found = Set.of(statements), to_visit = copy statements
  while to_visit.pop() is some(premise) {
    invariant has_its_dependents(state, found, except: to_visit)

    dependents = state.standing.all_with_key(it => it.premise, premise).keys()
    for at, dependent in dependents {
      invariant every statement in statements { found.has(statement) }
      invariant has_its_dependents(state, found, except: to_visit + [premise])
      invariant every done in dependents[..at] { found.has(done) }

      if found.add(dependent) { to_visit.push(dependent) }
    }
  }

  found
}

// Whatever stands by a line that needs a member is a member too, unless that one is in `except`.
pub spec fn has_its_dependents(state: State, members: Set<Statement>, except: [Statement]) -> Bool {
  every statement: Statement {
    if state.standing.row(statement) is some(row) and not members.has(statement) {
      every premise in row.line.premises { not members.has(premise) or except.has(premise) }
    }
  }
}
