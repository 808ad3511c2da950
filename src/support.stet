// Finds lines of support, and works out what survives the loss of some. Nothing here edits.
import ./grounding { Step }
import ./join { Search }
import ./line { Line }
import ./live_lines { LiveLines }
import ./meaning { is_current, is_live }
import ./refusal { Refusal }
import ./rule { Bindings, Rule, extends }
import ./state { State }
import ./statement { Statement, Word }

// ## Gaining support

// A live line for each of some statements that don't stand yet. A rule can multiply statements, so
// the search for them fails as soon as they weigh more than there's room for.
pub type Newcomers { room: Int, pub readonly lines: Map<Statement, Line> = Map() }

// Each is live, and none stands yet.
pub spec fn Newcomers.are_for(self, state: State) -> Bool {
  every statement, found in @lines {
    found.statement == statement and is_live(state, found) and not state.holds(statement)
  }
}

// The statement stands, or is about to.
pub spec fn Newcomers.covers(self, state: State, statement: Statement) -> Bool {
  state.holds(statement) or @lines.has(statement)
}

// None has been dropped, and those that were added are live and don't stand yet.
pub spec fn Newcomers.grew_from(self, earlier: Newcomers, state: State) -> Bool {
  (every statement, _ in earlier.lines { @lines.has(statement) })
    and (not earlier.are_for(state) or @are_for(state))
}

pub fn Newcomers.new(room: Int) -> Newcomers { Newcomers { room } }

pub fn Newcomers.add_if_live(edit self, state: State, found: Line) {
  proved require is_current(state, found)
  claim @grew_from(old self, state)
  claim if succeeds and is_live(state, found) { @covers(state, found.statement) }

  if state.stands(found.statement) or not state.all_stand(found.premises) { return }
  @add(found)
}

// Adds what follows directly from a statement that has begun to stand.
pub fn Newcomers.add_consequences(edit self, state: State, premise: Statement) {
  claim @grew_from(old self, state)
  claim every other: Line {
    if succeeds and is_live(state, other) and other.premises.has(premise) {
      @covers(state, other.statement)
    }
  }

  for row in state.revisions.all_with_key(it => it.premise, premise) {
    invariant every other: Line {
      if is_live(state, other)
          and other.premises.has(premise)
          and other.source is :asserted(key, _) {
        _rest.rows_left().has(key) or @covers(state, other.statement)
      }
    }

    found = line.of_revision(row.key(), row.value()) else panic("a retraction isn't indexed")
    @add_if_live(state, found)
  }

  rules = state.rulebook.all().to_list()
  for at, (name, applied) in rules {
    invariant every other: Line {
      if is_live(state, other) and other.premises.has(premise) {
        @covers(state, other.statement)
          or any (later, _) in rules[at..] { other.source == :derived(later) }
      }
    }

    @add_conclusions_from(state, name, applied, premise)
  }
}

// Adds all that follows directly from a rule that's new in the rulebook.
pub fn Newcomers.add_rule(edit self, state: State, name: Word) {
  claim @grew_from(old self, state)
  claim if succeeds { @covers_rule(state, name) }

  applied = state.rulebook.get(name) else panic("the rule has been saved")
  @add_conclusions(state, name, applied, Map())
  prove every other: Line {
    every values: Bindings {
      if is_live(state, other) and other.is_instance(applied, values) {
        @covers(state, other.statement)
      }
    }
  }
}

pub spec fn Newcomers.covers_rule(self, state: State, name: Word) -> Bool {
  every other: Line {
    if is_live(state, other) and other.source == :derived(name) { @covers(state, other.statement) }
  }
}

// Adds what a rule concludes with this statement as any of its premises.
fn Newcomers.add_conclusions_from(
  edit self,
  state: State,
  name: Word,
  applied: Rule,
  premise: Statement,
) {
  proved require state.rulebook.row(name) == applied
  claim @grew_from(old self, state)
  claim every other: Line {
    if succeeds
        and is_live(state, other)
        and other.source == :derived(name)
        and other.premises.has(premise) {
      @covers(state, other.statement)
    }
  }

  for at, pattern in applied.premises {
    invariant every done in applied.premises[..at] {
      every values: Bindings {
        if done.gives(values, premise) { @covers_conclusion(state, applied, values) }
      }
    }

    @add_conclusions(state, name, applied, pattern.bind(premise, Map()) else continue)
  }

  prove every other: Line {
    every values: Bindings {
      if is_live(state, other)
          and other.is_instance(applied, values)
          and other.premises.has(premise) {
        @covers(state, other.statement)
      }
    }
  }
}

// If the rule's premises stand with these values, its conclusion is covered.
spec fn Newcomers.covers_conclusion(self, state: State, applied: Rule, values: Bindings) -> Bool {
  every concluded: Statement {
    if join.all_stand(state, applied.premises, values)
        and applied.conclusion.gives(values, concluded) {
      @covers(state, concluded)
    }
  }
}

// Adds what a rule concludes from these bindings.
fn Newcomers.add_conclusions(
  edit self,
  state: State,
  name: Word,
  applied: Rule,
  bindings: Bindings,
) {
  proved require state.rulebook.row(name) == applied
  claim @grew_from(old self, state)
  claim every values: Bindings {
    if succeeds and extends(values, bindings) { @covers_conclusion(state, applied, values) }
  }

  var search = Search(state, applied.premises, bindings)
  while search.next_new_conclusion(applied.conclusion) is some(complete) {
    invariant identical(search.state, state) and @grew_from(old self, state)
    invariant every values: Bindings {
      if search.leads_to(values) { join.all_stand(state, applied.premises, values) }
    }

    invariant every values: Bindings {
      if extends(values, bindings) {
        search.leads_to(values) or @covers_conclusion(state, applied, values)
      }
    }

    @add(line.of_rule(name, applied, complete))
  }
}

fn Newcomers.add(edit self, found: Line) {
  if @lines.has(found.statement) { return }
  @room -= found.weight()
  @lines[found.statement] = found
  if @room < 0 { fail Refusal.full }
}

// ## Losing support

// Returns the statements that stand by one of these rules.
pub fn derived_by(state: State, names: [Word]) -> List<Statement> {
  claim every statement: Statement {
    result.has(statement)
      == (state.standing.row(statement) is some(row)
        and row.line.source is :derived(name)
        and names.has(name))
  }

  var found = List<Statement>()
  for row in state.standing.all() {
    invariant every statement: Statement {
      found.has(statement)
        == (not _rest.rows_left().has(statement)
          and state.standing.row(statement) is some(done)
          and done.line.source is :derived(name)
          and names.has(name))
    }

    if row.value().line.source is :derived(name) and names.has(name) { found.push(row.key()) }
  }

  found
}

// Returns these statements, and all whose explanations lead through one of them. Any other has a
// chain of support that doesn't need them.
pub fn with_dependents(state: State, statements: [Statement]) -> Set<Statement> {
  claim every statement in statements { result.has(statement) }
  claim every statement in result { statements.has(statement) or state.holds(statement) }
  claim has_its_dependents(state, result, except: [])

  var found = Set.of(statements), to_visit = copy statements
  while to_visit.pop() is some(premise) {
    invariant has_its_dependents(state, found, except: to_visit)

    dependents = state.standing.all_with_key(it => it.premise, premise).keys()
    for at, dependent in dependents {
      invariant every statement in statements { found.has(statement) }
      invariant has_its_dependents(state, found, except: to_visit + [premise])
      invariant every done in dependents[..at] { found.has(done) }

      if found.add(dependent) { to_visit.push(dependent) }
    }
  }

  found
}

// Whatever stands by a line that needs a member is a member too, unless that one is in `except`.
pub spec fn has_its_dependents(state: State, members: Set<Statement>, except: [Statement]) -> Bool {
  every statement: Statement {
    if state.standing.row(statement) is some(row) and not members.has(statement) {
      every premise in row.line.premises { not members.has(premise) or except.has(premise) }
    }
  }
}

pub spec fn has_line_for(lines: [Line], statement: Statement) -> Bool {
  any found in lines { found.statement == statement }
}

// Returns a line for each doubted statement that's still grounded, with premises before what rests
// on them. Doubted statements can't vouch for each other, which is how a circle falls.
// The statement in `without` is taken to have no lines at all.
pub fn survivors(state: State, doubted: Set<Statement>, without: Statement? = none) -> List<Line> {
  claim every found in result { doubted.has(found.statement) and is_live(state, found) }
  claim every at, found in result {
    not has_line_for(result[..at], found.statement) and every premise in found.premises {
      not doubted.has(premise) or has_line_for(result[..at], premise)
    }
  }

  // Any other doubted statement only has lines that need another of those.
  claim every other: Line {
    if doubted.has(other.statement) and without != other.statement and is_live(state, other) {
      has_line_for(result, other.statement) or any premise in other.premises {
        doubted.has(premise) and not has_line_for(result, premise)
      }
    }
  }

  var lines = List<Line>(), steps = List<Step>()
  for statement in doubted {
    invariant are_steps_of(state, doubted, lines, steps)
    invariant every other: Line {
      if doubted.has(other.statement) and without != other.statement and is_live(state, other) {
        _rest.has(other.statement) or has_step_for(doubted, steps, other)
      }
    }

    if without == statement { continue }
    spec earlier = steps
    var live = LiveLines(state, statement)
    while live.next() is some(found) {
      invariant identical(live.state, state) and live.statement == statement
      invariant are_steps_of(state, doubted, lines, steps)
      invariant every other: Line {
        if has_step_for(doubted, earlier, other) { has_step_for(doubted, steps, other) }
      }

      invariant every other: Line {
        if other.statement == statement and is_live(state, other) {
          live.leads_to(other) or has_step_for(doubted, steps, other)
        }
      }

      needs = found.premises.filter(premise => doubted.has(premise))
      is_enough = needs.is_empty()
      lines.push(found)
      steps.push(Step { statement, needs })
      if is_enough { break }
    }
  }

  grounding.ground(steps).map(at => lines[at])
}

// Each line is live, and the step beside it needs just its doubted premises.
spec fn are_steps_of(state: State, doubted: Set<Statement>, lines: [Line], steps: [Step]) -> Bool {
  steps.size == lines.size and every at, found in lines {
    doubted.has(found.statement)
      and is_live(state, found)
      and steps[at].statement == found.statement
      and every premise in found.premises {
        not doubted.has(premise) or steps[at].needs.has(premise)
      }
  }
}

// Some step leads to the line's statement, and needs no more than its doubted premises.
spec fn has_step_for(doubted: Set<Statement>, steps: [Step], other: Line) -> Bool {
  any step in steps {
    step.statement == other.statement
      and every need in step.needs { doubted.has(need) and other.premises.has(need) }
  }
}

// Returns this statement, and all that would be withdrawn along with it.
pub fn falling_with(state: State, statement: Statement) -> Set<Statement> {
  var falling = with_dependents(state, [statement])
  for survivor in survivors(state, falling, without: statement) {
    falling.swap_remove(survivor.statement)
  }

  falling
}
