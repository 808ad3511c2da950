// Finds lines of support, and what depends on them. Nothing here edits.
import ./line { Line }
import ./meaning { is_current, is_live }
import ./refusal { Refusal }
import ./rule { Bindings, Rule, extends }
import ./search/candidates
import ./search/join { Search }
import ./search/live_lines { LiveLines }
import ./search/tried { Tried }
import ./state { State }
import ./statement { Statement, Word }

// ## Gaining support

// A live line for each of some statements that don't stand yet. A rule can multiply statements, so
// the search for them fails as soon as they weigh more than there's room for. A room of none is
// unlimited.
pub type Newcomers { pub readonly room: Int?, pub readonly lines: Map<Statement, Line> = Map() }

// Each is live, and none stands yet.
pub spec fn Newcomers.are_for(self, state: State) -> Bool {
  every statement, found in @lines {
    found.statement == statement and is_live(state, found) and not state.holds(statement)
  }
}

// The statement stands, or is about to.
pub spec fn Newcomers.covers(self, state: State, statement: Statement) -> Bool {
  state.holds(statement) or @lines.has(statement)
}

// None has been dropped, and those that were added are live and don't stand yet.
pub spec fn Newcomers.grew_from(self, earlier: Newcomers, state: State) -> Bool {
  (every statement, _ in earlier.lines { @lines.has(statement) })
    and (not earlier.are_for(state) or @are_for(state))
    and (@room is none) == (earlier.room is none)
}

pub fn Newcomers.new(room: Int?) -> Newcomers { Newcomers { room } }

pub fn Newcomers.add_if_live(edit self, state: State, found: Line) {
  proved require is_current(state, found)
  claim @grew_from(old self, state)
  claim if @room is none { succeeds }
  claim if succeeds and is_live(state, found) { @covers(state, found.statement) }

  if state.stands(found.statement) or not state.all_stand(found.premises) { return }
  @add(found)
}

// Adds each of these statements that has a live line.
pub fn Newcomers.add_supported(edit self, state: State, statements: Set<Statement>) {
  claim @grew_from(old self, state)
  claim if @room is none { succeeds }
  claim every other: Line {
    if succeeds and is_live(state, other) and statements.has(other.statement) {
      @covers(state, other.statement)
    }
  }

  for statement in statements {
    invariant every other: Line {
      if is_live(state, other) and statements.has(other.statement) {
        _rest.has(other.statement) or @covers(state, other.statement)
      }
    }

    if live_lines.draw(state, statement) is some(found) { @add_if_live(state, found) }
  }
}

pub fn Newcomers.leave_out(edit self, statement: Statement) { @lines.swap_remove(statement) }

// Adds what follows directly from a statement that has begun to stand.
pub fn Newcomers.add_consequences(edit self, state: State, premise: Statement, edit tried: Tried) {
  proved require @covers_tried(state, tried)
  claim if succeeds { @covers_tried(state, tried) }
  claim @grew_from(old self, state)
  claim if @room is none { succeeds }
  claim every other: Line {
    if succeeds and is_live(state, other) and other.premises.has(premise) {
      @covers(state, other.statement)
    }
  }

  for row in state.revisions.all_with_key(it => it.premise, premise) {
    invariant every other: Line {
      if is_live(state, other)
          and other.premises.has(premise)
          and other.source is :asserted(key, _) {
        _rest.rows_left().has(key) or @covers(state, other.statement)
      }
    }

    found = line.of_revision(row.key(), row.value(), state.trust) else continue
    @add_if_live(state, found)
  }

  rules = state.rulebook.all().to_list()
  for at, (name, applied) in rules {
    invariant every other: Line {
      if is_live(state, other) and other.premises.has(premise) {
        @covers(state, other.statement)
          or any (later, _) in rules[at..] { other.source == :derived(later) }
      }
    }

    @add_conclusions_from(state, name, applied, premise, edit tried)
  }
}

// Adds all that follows directly from the kept assertions, of which more may count than before.
pub fn Newcomers.add_assertions(edit self, state: State) {
  claim @grew_from(old self, state)
  claim if @room is none { succeeds }
  claim every other: Line {
    if succeeds and is_live(state, other) and other.source is :asserted(_, _) {
      @covers(state, other.statement)
    }
  }

  for row in state.revisions.all() {
    invariant every other: Line {
      if is_live(state, other) and other.source is :asserted(key, _) {
        _rest.rows_left().has(key) or @covers(state, other.statement)
      }
    }

    found = line.of_revision(row.key(), row.value(), state.trust) else continue
    @add_if_live(state, found)
  }
}

// Adds all that follows directly from a rule that's new in the rulebook.
pub fn Newcomers.add_rule(edit self, state: State, name: Word) {
  claim @grew_from(old self, state)
  claim if @room is none { succeeds }
  claim if succeeds { @covers_rule(state, name) }

  applied = state.rulebook.get(name) else panic("the rule has been saved")
  var tried = Tried()
  @add_conclusions(state, name, applied, Remainder { left: applied, bindings: Map() }, edit tried)
  prove every other: Line {
    every values: Bindings {
      if is_live(state, other) and other.is_instance(applied, values) {
        @covers(state, other.statement)
      }
    }
  }
}

pub spec fn Newcomers.covers_rule(self, state: State, name: Word) -> Bool {
  every other: Line {
    if is_live(state, other) and other.source == :derived(name) { @covers(state, other.statement) }
  }
}

// Adds what a rule concludes with this statement as any of its premises.
fn Newcomers.add_conclusions_from(
  edit self,
  state: State,
  name: Word,
  applied: Rule,
  premise: Statement,
  edit tried: Tried,
) {
  proved require state.rulebook.row(name) == applied, @covers_tried(state, tried)
  claim if succeeds { @covers_tried(state, tried) }
  claim @grew_from(old self, state)
  claim if @room is none { succeeds }
  claim every other: Line {
    if succeeds
        and is_live(state, other)
        and other.source == :derived(name)
        and other.premises.has(premise) {
      @covers(state, other.statement)
    }
  }

  for at, pattern in applied.premises {
    invariant every done in applied.premises[..at] {
      every values: Bindings {
        if done.gives(values, premise) { @covers_conclusion(state, applied, values) }
      }
    }

    bindings = pattern.bind(premise, Map()) else continue
    remainder = Remainder { left: applied.with_values(bindings), bindings }
    @add_conclusions(state, name, applied, remainder, edit tried)
  }

  prove every other: Line {
    every values: Bindings {
      if is_live(state, other)
          and other.is_instance(applied, values)
          and other.premises.has(premise) {
        @covers(state, other.statement)
      }
    }
  }
}

// If the rule's premises stand with these values, its conclusion is covered.
spec fn Newcomers.covers_conclusion(self, state: State, applied: Rule, values: Bindings) -> Bool {
  every concluded: Statement {
    if join.all_stand(state, applied.premises, values)
        and applied.conclusion.gives(values, concluded) {
      @covers(state, concluded)
    }
  }
}

pub spec fn Newcomers.covers_tried(self, state: State, tried: Tried) -> Bool {
  every finished: Rule {
    every values: Bindings {
      if tried.has(finished) { @covers_conclusion(state, finished, values) }
    }
  }
}

// What's left of a rule once some of its premises have been matched, with the values that they gave
// written in. Many matches may leave the same: once `supplies(?firm,north)` has been matched, it
// makes no difference which firm it was, unless ?firm appears elsewhere.
data Remainder { left: Rule, bindings: Bindings }

// To match what's left is to match the whole rule.
spec fn Remainder.is_of(self, state: State, applied: Rule) -> Bool {
  @left.conclusion.stands_for(applied.conclusion, @bindings) and every values: Bindings {
    if extends(values, @bindings) and join.all_stand(state, @left.premises, values) {
      join.all_stand(state, applied.premises, values)
    }
  }
}

// Adds all that the remainder of a rule concludes.
fn Newcomers.add_conclusions(
  edit self,
  state: State,
  name: Word,
  applied: Rule,
  take remainder: Remainder,
  edit tried: Tried,
) {
  proved require state.rulebook.row(name) == applied, remainder.is_of(state, applied)
  proved require @covers_tried(state, tried)
  claim if succeeds { @covers_tried(state, tried) }
  claim @grew_from(old self, state)
  claim if @room is none { succeeds }
  claim every values: Bindings {
    if succeeds { @covers_conclusion(state, (old remainder).left, values) }
  }

  Remainder { left, bindings } = take remainder

  // One line is enough, so `inhabited(north) IF lives_in(?home,north)` needn't try every home.
  if left.conclusion.fill(Map()) is some(concluded) {
    if state.stands(concluded) or @lines.has(concluded) { return }
    var search = Search(state, left.premises, Map())
    found = search.next_match() else return
    return @add(line.of_rule(name, applied, rule.joined(bindings, found)))
  }

  if tried.has(left) { return }
  var rest = copy left
  pattern = rest.premises.remove(candidates.first_to_match(state, left.premises))
  spec matched = [pattern]
  var search = Search(state, [pattern], Map())
  while search.next_match() is some(found) {
    invariant @grew_from(old self, state) and @covers_tried(state, tried)
    invariant every values: Bindings {
      if search.leads_to(values) { join.all_stand(state, matched, values) }
    }

    invariant every values: Bindings {
      search.leads_to(values) or @covers_conclusion(state, left, values)
    }

    next = Remainder { left: rest.with_values(found), bindings: rule.joined(bindings, found) }

    // allow(may-not-terminate): each level matches one of at most 16 premises, and passes on the rest
    @add_conclusions(state, name, applied, next, edit tried)
  }

  // This limit keeps `tried` to a small part of the memory that's kept free for what stands.
  tried.add(left, state.standing_weight / applied.premises.size / line.max_premise_weight(applied))
}

fn Newcomers.add(edit self, found: Line) {
  if @lines.has(found.statement) { return }
  if @room is some(room) {
    if found.weight() > room { fail Refusal.full }
    @room = room - found.weight()
  }

  @lines[found.statement] = found
}

// ## Losing support

// Returns the statements that stand by one of these rules, or by an assertion that doesn't count.
pub fn undermined(state: State, ended_rules: [Word]) -> List<Statement> {
  claim every statement: Statement {
    result.has(statement)
      == (state.standing.row(statement) is some(row)
        and is_undermined(state, row.line, ended_rules))
  }

  var found = List<Statement>()
  for row in state.standing.all() {
    invariant every statement: Statement {
      found.has(statement)
        == (not _rest.rows_left().has(statement)
          and state.standing.row(statement) is some(done)
          and is_undermined(state, done.line, ended_rules))
    }

    if is_undermined(state, row.value().line, ended_rules) { found.push(row.key()) }
  }

  found
}

fn is_undermined(state: State, line: Line, ended_rules: [Word]) -> Bool {
  match line.source {
    :asserted((agency, _), _) => not state.trust.counts(agency, line.statement)
    :derived(name) => ended_rules.has(name)
  }
}

// Returns these statements, and all whose explanations lead through one of them. Any other has a
// chain of support that doesn't need them.
pub fn with_dependents(state: State, statements: [Statement]) -> Set<Statement> {
  claim every statement in statements { result.has(statement) }
  claim every statement in result { statements.has(statement) or state.holds(statement) }
  claim has_its_dependents(state, result, except: [])

  var found = Set.of(statements), to_visit = copy statements
  while to_visit.pop() is some(premise) {
    invariant has_its_dependents(state, found, except: to_visit)

    dependents = state.standing.all_with_key(it => it.premise, premise).keys()
    for at, dependent in dependents {
      invariant every statement in statements { found.has(statement) }
      invariant has_its_dependents(state, found, except: to_visit + [premise])
      invariant every done in dependents[..at] { found.has(done) }

      if found.add(dependent) { to_visit.push(dependent) }
    }
  }

  found
}

// Whatever stands by a line that needs a member is a member too, unless that one is in `except`.
pub spec fn has_its_dependents(state: State, members: Set<Statement>, except: [Statement]) -> Bool {
  every statement: Statement {
    if state.standing.row(statement) is some(row) and not members.has(statement) {
      every premise in row.line.premises { not members.has(premise) or except.has(premise) }
    }
  }
}

// A rule may give a statement very many lines, and `lower_line` is only a shortcut.
const max_lines_tried = 100

// Looks for a live line whose premises are all lower down than the statement, and so can't
// depend on it.
pub fn lower_line(state: State, statement: Statement) -> Line? {
  claim if result is some(found) {
    found.statement == statement
      and is_live(state, found)
      and every premise in found.premises { state.is_lower(premise, than: statement) }
  }

  var live = LiveLines(state, statement)
  for _ in 0..max_lines_tried {
    found = try live.next()
    if found.premises.all(premise => state.is_lower(premise, than: statement)) { return found }
  }

  none
}
