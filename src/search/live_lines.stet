// The backward search, which finds the live lines for one statement. It gives them one at a time,
// since a rule may give a statement very many.
import server/store
import ../assertion { Key, Revision }
import ../line { Line }
import ../meaning { is_live }
import ../rule { Bindings, Rule }
import ../state { Standing, State }
import ../statement { Statement, Word }
import ./join { Search, Start }

// Its assertions come first, and then each rule's lines.
pub type LiveLines {
  pub readonly state: read State,
  pub readonly statement: Statement,
  start: Start,
  asserted: store.Iter<Key, Revision, store.InMemory, store.ByIndex<Key>>,
  deriving: Deriving? = none,
  later_rules: List<(Word, Rule)>,  // The next one is last.
}
  claim @asserted.plan.is_exact and not @asserted.plan.is_limited
  claim every key: Key {
    if @asserted.rows_left().get(key) is some(revision) {
      @state.revisions.row(key) == revision and revision.assertion?.statement == @statement
    }
  }
  claim if @deriving is some(deriving) { deriving.is_for(@state, @statement) }
  claim every (name, applied) in @later_rules { @state.rulebook.row(name) == applied }

// The search for one rule's lines, and the match that it found last.
data Deriving { name: Word, applied: Rule, search: Search, matched: Bindings = Map() }

spec fn Deriving.is_for(self, state: State, statement: Statement) -> Bool {
  identical(@search.state, state)
    and state.rulebook.row(@name) == @applied
    and every values: Bindings {
      if @search.leads_to(values) {
        @applied.conclusion.gives(values, statement)
          and join.all_stand(state, @applied.premises, values)
      }
    }
}

spec fn Deriving.leads_to(self, line: Line) -> Bool {
  line.source == :derived(@name) and any values: Bindings {
    line.is_instance(@applied, values) and @search.leads_to(values)
  }
}

// This is a live line for the statement, and it's still to come.
pub spec fn LiveLines.leads_to(self, line: Line) -> Bool {
  opaque
  line.statement == @statement and is_live(@state, line) and match line.source {
    :asserted(key, _) => @asserted.rows_left().has(key)
    :derived(name) => (any (later, _) in @later_rules { later == name })
      or (@deriving is some(deriving) and deriving.leads_to(line))
  }
}

pub fn LiveLines.new(state: State, statement: Statement, start: Start = :first) -> LiveLines {
  claim identical(result.state, state) and result.statement == statement
  claim every line: Line {
    if line.statement == statement and is_live(state, line) { result.leads_to(line) }
  }

  var later_rules = state.rulebook.all().to_list()
  later_rules.reverse()
  asserted = state.revisions.all_with_key(it => it.statement, statement)
  LiveLines { state, statement, start, asserted, later_rules }
}

pub fn LiveLines.next(edit self) -> Line? {
  claim identical(@state, old @state) and @statement == old @statement
  claim if result is some(found) { found.statement == @statement and is_live(@state, found) }

  // No line is passed over, though a rule's may have its premises in another order.
  claim every line: Line {
    if (old self).leads_to(line) {
      result is some(found) and (found.needs_no_more_than(line) or @leads_to(line))
    }
  }

  if @next_asserted() is some(found) { return found }

  loop {
    invariant every line: Line {
      if (old self).leads_to(line) { @leads_to(line) }
    }

    if edit @deriving is some(deriving) {
      if deriving.next(@state, @statement) is some(found) { return found }
    }

    (name, applied) = try @later_rules.pop()
    @deriving = begin_deriving(@state, @statement, name, applied, @start)
  }
}

// Returns the next line that's an assertion, and never goes on to the rules.
internal fn LiveLines.next_asserted(edit self) -> Line? {
  claim identical(@state, old @state) and @statement == old @statement
  claim if result is some(found) { found.statement == @statement and is_live(@state, found) }
  claim every line: Line {
    if (old self).leads_to(line) {
      (result is some(found) and found.needs_no_more_than(line)) or @leads_to(line)
    }
  }

  claim every key: Key {
    if result is none { not @asserted.rows_left().has(key) }
  }

  while @asserted.next() is some(row) {
    invariant every line: Line {
      if (old self).leads_to(line) { @leads_to(line) }
    }

    found = line.of_revision(row.key(), row.value(), @state.trust) else continue
    if @state.all_stand(found.premises) { return found }
  }

  none
}

// `next` gives a rule's line again for each way that the same premises match. This gives it once.
pub fn LiveLines.next_distinct(edit self) -> Line? {
  loop {
    found = try @next()
    deriving = @deriving else return found
    if found.is_first_match(deriving.applied, deriving.matched) { return found }
  }
}

// Returns none if the rule can't conclude this statement.
fn begin_deriving(
  state: State,
  statement: Statement,
  name: Word,
  applied: Rule,
  start: Start,
) -> Deriving? {
  from state
  proved require state.rulebook.row(name) == applied
  claim if result is some(deriving) { deriving.is_for(state, statement) }
  claim every line: Line {
    if line.statement == statement and line.source == :derived(name) and is_live(state, line) {
      result is some(deriving) and deriving.leads_to(line)
    }
  }

  // A live line has values that make the rule's conclusion this statement, and its premises stand.
  prove every line: Line {
    if line.statement == statement and line.source == :derived(name) and is_live(state, line) {
      any values: Bindings {
        line.is_instance(applied, values) and join.all_stand(state, applied.premises, values)
      }
    }
  }

  bindings = try applied.conclusion.bind(statement, Map())
  Deriving { name, applied, search: Search(state, applied.premises, bindings, start) }
}

fn Deriving.next(edit self, state: State, statement: Statement) -> Line? {
  proved require @is_for(state, statement)
  claim @is_for(state, statement)
  claim if result is some(found) { found.statement == statement and is_live(state, found) }
  claim every line: Line {
    if (old self).leads_to(line) {
      result is some(found) and (found.needs_no_more_than(line) or @leads_to(line))
    }
  }

  @matched = try @search.next_match()
  line.of_rule(@name, @applied, @matched)
}
