// What it means for a statement to be supported, and for a State to be right. Nothing here runs.
import server/store
import ./assertion { Key, Revision }
import ./line { Line }
import ./rule { Bindings, Rule }
import ./state { RevisionIndexes, State }
import ./statement { Statement, Word }
import ./trust { Trust }

// ## Support

// A line is current if it's the latest revision of an assertion that counts, or an instance of a
// rule as that reads now. What stands doesn't come into it.
pub spec fn is_current(state: State, line: Line) -> Bool {
  is_line_of(state.revisions, state.rulebook, state.trust, line)
}

pub spec fn is_line_of(
  revisions: store.Table<Key, Revision, store.InMemory, RevisionIndexes>,
  rulebook: store.Table<Word, Rule>,
  trust: Trust,
  line: Line,
) -> Bool {
  opaque
  match line.source {
    :asserted(key, version) => revisions.row(key) is some(latest)
      and latest.version == version
      and latest.assertion is some(asserted)
      and asserted.statement == line.statement
      and asserted.premises == line.premises
      and trust.accepts(key.0, line.statement)
    :derived(name) => rulebook.row(name) is some(applied)
      and any values: Bindings { line.is_instance(applied, values) }
  }
}

// Current lines lead from the statement to lines that have no premises, in at most `steps` steps.
// Those are original facts, since rule.parse_file gives every rule a premise.
pub spec fn is_supported(state: State, statement: Statement, steps: Int) -> Bool {
  decreases steps

  steps > 0 and any line: Line {
    line.statement == statement
      and is_current(state, line)
      and every premise in line.premises { is_supported(state, premise, steps - 1) }
  }
}

// **A conclusion stands exactly as long as some chain of support reaches a current original fact.**
pub proof fn stands_just_while_supported(state: State, statement: Statement, steps: Int) {
  require is_right(state)
  claim if is_supported(state, statement, steps) { state.holds(statement) }
  claim if state.standing.row(statement) is some(row) {
    is_supported(state, statement, row.depth + 1)
  }

  supported_stands(state, statement, steps)
  if state.standing.row(statement) is some(row) {
    standing_is_supported(state, statement, row.depth + 1)
  }
}

// **Statements that only echo each other in a circle are withdrawn together.**
pub proof fn no_circle_stands(state: State, circle: [Statement]) {
  require is_right(state), only_echoes(state, circle)
  claim every member in circle { not state.holds(member) }

  prove every member in circle { not state.holds(member) } by {
    if state.standing.row(member) is some(row) {
      circle_has_no_floor(state, circle, member, row.depth)
    }
  }
}

// Each current line for a member needs a member, or something that doesn't stand.
spec fn only_echoes(state: State, circle: [Statement]) -> Bool {
  every line: Line {
    if circle.has(line.statement) and is_current(state, line) {
      any premise in line.premises { circle.has(premise) or not state.holds(premise) }
    }
  }
}

// ## Echoes

// Some chain of support for the statement has no line for `omitted`.
pub spec fn would_stand_without(state: State, statement: Statement, omitted: Statement) -> Bool {
  any steps: Int { is_supported_without(state, statement, omitted, steps) }
}

pub spec fn is_supported_without(
  state: State,
  statement: Statement,
  omitted: Statement,
  steps: Int,
) -> Bool {
  decreases steps

  steps > 0 and statement != omitted and any line: Line {
    line.statement == statement and is_current(state, line) and every premise in line.premises {
      is_supported_without(state, premise, omitted, steps - 1)
    }
  }
}

// ## What every change keeps true

pub spec fn is_right(state: State) -> Bool { is_grounded(state) and is_complete(state) }

// Each statement that stands does so by a current line, whose premises stand lower down.
pub spec fn is_grounded(state: State) -> Bool {
  every statement: Statement {
    if state.standing.row(statement) is some(row) {
      is_current(state, row.line) and rests_on_lower(state, statement)
    }
  }
}

pub spec fn rests_on_lower(state: State, statement: Statement) -> Bool {
  state.standing.row(statement) is some(row)
    and row.line.statement == statement
    and every premise in row.line.premises {
      state.standing.row(premise) is some(below) and below.depth < row.depth
    }
}

// Nothing more follows from what stands.
pub spec fn is_complete(state: State) -> Bool {
  every line: Line {
    if is_live(state, line) { state.holds(line.statement) }
  }
}

pub spec fn is_live(state: State, line: Line) -> Bool {
  is_current(state, line) and every premise in line.premises { state.holds(premise) }
}

pub proof fn new_state_is_right() { claim is_right(State.new()) }

// ## Lemmas

proof fn supported_stands(state: State, statement: Statement, steps: Int) {
  require is_complete(state)
  claim if is_supported(state, statement, steps) { state.holds(statement) }
  decreases steps

  if steps > 0 {
    prove every premise: Statement {
      if is_supported(state, premise, steps - 1) { state.holds(premise) }
    } by {
      supported_stands(state, premise, steps - 1)
    }
  }
}

proof fn standing_is_supported(state: State, statement: Statement, steps: Int) {
  require is_grounded(state), state.standing.row(statement) is some(row) and row.depth < steps
  claim is_supported(state, statement, steps)
  decreases steps

  if state.standing.row(statement) is some(row) {
    prove every premise in row.line.premises { is_supported(state, premise, steps - 1) } by {
      standing_is_supported(state, premise, steps - 1)
    }
  }
}

proof fn circle_has_no_floor(state: State, circle: [Statement], member: Statement, depth: Size) {
  require is_grounded(state), only_echoes(state, circle), circle.has(member)
  claim state.standing.row(member)?.depth != depth
  decreases depth

  if state.standing.row(member) is some(row) and row.depth == depth {
    prove every premise in row.line.premises { not circle.has(premise) } by {
      if circle.has(premise) and state.standing.row(premise) is some(below) {
        circle_has_no_floor(state, circle, premise, below.depth)
      }
    }
  }
}
