// Applies a change of rules or trust, which a start finds in its rules file. It edits a draft of
// the State, which is discarded if it fails.
import ./gains { is_right_but_for, room_left }
import ./line { Line }
import ./losses
import ./meaning { is_current, is_live, is_right }
import ./quota { Quotas }
import ./refusal { Refusal }
import ./rule { Rule }
import ./search/consequences
import ./search/newcomers { Newcomers }
import ./state { State }
import ./statement { Statement, Word }
import ./trust { Trust }

// The names of the rules that have ended and begun. One that was edited has done both.
data Changes { ended: List<Word>, begun: List<Word>, adds_trust: Bool }

// Makes these the portal's rules, and says whose assertions count, as one change.
pub fn apply(edit state: State, rules: Map<Word, Rule>, trust: Trust, quotas: Quotas) {
  claim if succeeds {
    every name: Word { state.rulebook.row(name) == rules.get(name) }
  }

  claim if succeeds { state.trust.value == trust }
  claim identical(state.revisions, (old state).revisions)
  claim identical(state.forgotten, (old state).forgotten)

  // No quota refuses a change that only takes rules or trust away.
  claim if only_takes_away(old state, rules, trust) { succeeds }

  // Any other keeps what stands within its quota, or no further over.
  claim if succeeds and not only_takes_away(old state, rules, trust) {
    state.standing_weight <= max(quotas.standing_weight, (old state).standing_weight)
  }

  claim if succeeds and is_right(old state) { is_right(state) }
  claim state.is_weighed_since(old state)
  claim state.history.grew_from((old state).history)

  if state.rulebook.all().to_map() == rules and state.trust.value == trust { return }

  before = copy state
  adds = adds_support(before, rules, trust)
  changes = replace_rules_and_trust(edit state, rules, trust)
  follow(edit state, changes, if adds { quotas.max_weight_after(before) } else { none })
  if adds and not quotas.has_room_to_keep_rules(before, state) { fail Refusal.full }
  state.record_since(before, :rules)
}

spec fn only_takes_away(state: State, rules: Map<Word, Rule>, trust: Trust) -> Bool {
  trust.is_within(state.trust) and every name, rule in rules { state.rulebook.row(name) == rule }
}

// Returns false if the change would only take rules or trust away, which no quota may refuse.
pub fn adds_support(state: State, rules: Map<Word, Rule>, trust: Trust) -> Bool {
  claim result == not only_takes_away(state, rules, trust)

  trust.adds_to(state.trust) or rules.any((name, rule) => state.rulebook.get(name) != rule)
}

// It leaves what stands as it was.
fn replace_rules_and_trust(edit state: State, rules: Map<Word, Rule>, trust: Trust) -> Changes {
  claim every name: Word { state.rulebook.row(name) == rules.get(name) }
  claim state.trust.value == trust
  claim if is_right(old state) { result.are_all_that_is_wrong(state) }

  spec before = state
  adds_trust = trust.adds_to(state.trust)
  state.trust = Frozen.of(trust)

  saved = state.rulebook.all().to_map()
  ended = saved.keys().filter(name => rules.get(name) != saved.get(name))
  begun = rules.keys().filter(name => rules.get(name) != saved.get(name))
  for at, name in ended {
    invariant every other: Word {
      state.rulebook.row(other) == if ended[..at].has(other) { none } else { saved.get(other) }
    }

    state.rulebook.remove(name)
  }

  for at, name in begun {
    invariant every other: Word {
      state.rulebook.row(other) == rules.get(other) or begun[at..].has(other)
    }

    state.rulebook.put(name, rules[name])
  }

  prove every name: Word { state.rulebook.row(name) == rules.get(name) }
  prove every other: Line {
    is_current(state, other) == is_current(before, other) or match other.source {
      :asserted(key, _) => if is_current(before, other) {
        not state.trust.accepts(key.0, other.statement)
      } else {
        adds_trust
      }
      :derived(name) => if is_current(before, other) { ended.has(name) } else { begun.has(name) }
    }
  }

  Changes { ended, begun, adds_trust }
}

// Withdraws what has lost its line by these changes, and derives what follows now.
fn follow(edit state: State, changes: Changes, max_weight: Int?) {
  claim if succeeds and changes.are_all_that_is_wrong(old state) { is_right(state) }
  claim state.is_weighed_since(old state)
  claim if max_weight is some(limit) { fails or state.standing_weight <= limit } else { succeeds }

  spec was_right = changes.are_all_that_is_wrong(state)
  withdrawn = losses.withdraw_with_dependents(edit state, losses.undermined(state, changes.ended))

  var newcomers = Newcomers(room_left(state, max_weight))
  newcomers.add_supported(state, withdrawn)
  if changes.adds_trust { consequences.add_for_assertions(edit newcomers, state) }
  spec returning = newcomers
  for at, name in changes.begun {
    invariant newcomers.grew_from(returning, state)
    invariant every done in changes.begun[..at] { consequences.covers_rule(newcomers, state, done) }

    consequences.add_for_rule(edit newcomers, state, name)
  }

  prove if was_right { is_right_but_for(state, newcomers) }
  gains.derive(edit state, newcomers, max_weight)
}

// Only a line that these changes ended stands wrongly, and only one that they began is left out.
spec fn Changes.are_all_that_is_wrong(self, state: State) -> Bool {
  (every statement: Statement {
    if state.standing.row(statement) is some(row) {
      (is_current(state, row.line) or @have_ended(state, row.line))
        and meaning.rests_on_lower(state, statement)
    }
  })
    and every other: Line {
      if is_live(state, other) { state.holds(other.statement) or @may_have_begun(other) }
    }
}

spec fn Changes.have_ended(self, state: State, line: Line) -> Bool {
  match line.source {
    :asserted(key, _) => not state.trust.accepts(key.0, line.statement)
    :derived(name) => @ended.has(name)
  }
}

spec fn Changes.may_have_begun(self, line: Line) -> Bool {
  match line.source {
    :asserted(_, _) => @adds_trust
    :derived(name) => @begun.has(name)
  }
}
