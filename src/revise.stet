// Applies what an agency says, or a change of rules, and all that follows from it. Each edits a
// draft of the State, which is discarded if it fails.
part proofs/revise

import ./assertion { Key, Revision, Verdict }
import ./line { Line }
import ./meaning { is_current, is_grounded, is_live, is_right, would_stand_without }
import ./quota { Quotas }
import ./refusal { Refusal }
import ./rule { Rule }
import ./search/consequences
import ./search/newcomers { Newcomers }
import ./search/replacement
import ./search/tried { Tried }
import ./state { State }
import ./statement { Statement, Word }
import ./support
import ./trust { Trust }

pub fn submit(edit state: State, key: Key, revision: Revision, quotas: Quotas) -> Verdict {
  // No other assertion is touched, so nor is another agency's.
  claim state.revisions.differs_only_at((old state).revisions, key)
  claim identical(state.rulebook, (old state).rulebook)
  claim identical(state.trust, (old state).trust)
  claim identical(state.forgotten, (old state).forgotten)

  spec previous = (old state).last_said(key)
  spec was_listed = (old state).revisions.row(key) is not none
  claim if succeeds { result == assertion.judge(previous, revision) }
  claim if succeeds and result is :applied { state.revisions.row(key) == revision }
  claim if succeeds and result is not :applied { identical(state, old state) }

  // A delayed assertion never undoes its retraction, even if the id has been forgotten.
  claim if (old state).forgotten.row(key) is some(version) and not was_listed {
    if revision.version <= version { identical(state, old state) }
  }

  // A forgotten id needs a place in the quota, as a new one does.
  claim if succeeds and result is :applied and not was_listed {
    (old state).revisions.count_in(:under(key.0)) < quotas.ids_per_agency
  }

  // No quota keeps an agency from retracting what it has asserted.
  claim if was_listed and revision.assertion is none { succeeds }

  // Nor from learning that a message is a repeat or is stale.
  claim if assertion.judge(previous, revision) is not :applied { succeeds }

  // No assertion or correction takes what stands over its quota, or further over.
  claim if succeeds and revision.assertion is not none {
    state.standing_weight <= max(quotas.standing_weight, (old state).standing_weight)
  }

  claim if succeeds and is_right(old state) { is_right(state) }
  claim state.is_weighed_since(old state)
  claim state.history.grew_from((old state).history)

  known = state.revisions.get(key)
  verdict = assertion.judge(state.latest(key), revision)
  if verdict is not :applied { return verdict }

  (agency, _) = key
  if known is none and state.revisions.count_under(agency) >= quotas.ids_per_agency {
    fail Refusal.full
  }

  asserts = revision.assertion is not none
  if known is none and not quotas.has_reserve_for(state) { fail Refusal.full }
  if asserts and not quotas.has_margin_for(state) { fail Refusal.full }

  before = copy state
  state.put_revision(key, revision)

  // Only the lines under this id have changed.
  prove every other: Line {
    if other.source is :asserted(under, _) and under == key {
      is_current(state, other) == (line.of_revision(key, revision, state.trust) == other)
    } else {
      is_current(state, other) == is_current(before, other)
    }
  }

  var withdrawn = Set<Statement>()
  if known is some(earlier) and line.of_revision(key, earlier, state.trust) is some(ended) {
    // If the statement stands by another line, nothing depends on this one.
    if state.line_of(ended.statement) == ended {
      withdrawn = move_or_withdraw(edit state, ended.statement)
    }
  }

  max_weight = if asserts { quotas.max_weight_after(before) } else { none }
  var newcomers = Newcomers(room_left(state, max_weight))
  newcomers.add_supported(state, withdrawn)
  if line.of_revision(key, revision, state.trust) is some(begun) {
    newcomers.add_if_live(state, begun)
  }

  prove if is_right(before) { is_right_but_for(state, newcomers) }
  derive(edit state, newcomers, max_weight)

  // One assertion may have made very many conclusions stand.
  if asserts and not quotas.has_margin_for(state) { fail Refusal.full }

  state.record_since(before, match revision.assertion {
    some(_) => :asserted(key, revision.version)
    none => :retracted(key, revision.version)
  })

  verdict
}

// Takes a retracted id out of the agency's list and its quota.
pub fn forget(edit state: State, key: Key) {
  // It's refused just when the id holds an assertion, and otherwise the id is no longer listed.
  spec previous = (old state).revisions.row(key)
  claim fails == (previous?.assertion is not none)
  claim if succeeds { state.revisions.row(key) is none }
  claim if fails or previous is none { identical(state, old state) }

  // No other id is touched, and nor is what stands, the history, a rule or who is trusted.
  claim state.revisions.differs_only_at((old state).revisions, key)
  claim state.forgotten.differs_only_at((old state).forgotten, key)
  claim identical(state.standing, (old state).standing)
  claim state.standing_weight == (old state).standing_weight
  claim identical(state.history, (old state).history)
  claim identical(state.rulebook, (old state).rulebook)
  claim identical(state.trust, (old state).trust)

  // Every later message is judged as if nothing had been forgotten.
  claim every other: Key { state.last_said(other) == (old state).last_said(other) }

  claim if is_right(old state) { is_right(state) }

  known = state.revisions.get(key) else return
  if known.assertion is not none { fail Refusal.current }
  state.move_to_forgotten(key, known.version)
}

// Makes these the portal's rules, and says whose assertions count, as one change.
pub fn configure(edit state: State, rules: Map<Word, Rule>, trust: Trust, quotas: Quotas) {
  claim if succeeds {
    every name: Word { state.rulebook.row(name) == rules.get(name) }
  }

  claim if succeeds { state.trust.value == trust }
  claim identical(state.revisions, (old state).revisions)
  claim identical(state.forgotten, (old state).forgotten)

  // No quota refuses a change that only takes rules or trust away.
  claim if only_takes_away(old state, rules, trust) { succeeds }

  // Any other keeps what stands within its quota, or no further over.
  claim if succeeds and not only_takes_away(old state, rules, trust) {
    state.standing_weight <= max(quotas.standing_weight, (old state).standing_weight)
  }

  claim if succeeds and is_right(old state) { is_right(state) }
  claim state.is_weighed_since(old state)
  claim state.history.grew_from((old state).history)

  saved = state.rulebook.all().to_map()
  if saved == rules and state.trust.value == trust { return }

  before = copy state
  adds_trust = trust.adds_to(state.trust)
  state.trust = Frozen.of(trust)
  ended = saved.keys().filter(name => rules.get(name) != saved.get(name))
  begun = rules.keys().filter(name => rules.get(name) != saved.get(name))
  for at, name in ended {
    invariant every other: Word {
      state.rulebook.row(other) == if ended[..at].has(other) { none } else { saved.get(other) }
    }

    state.rulebook.remove(name)
  }

  for at, name in begun {
    invariant every other: Word {
      state.rulebook.row(other) == rules.get(other) or begun[at..].has(other)
    }

    state.rulebook.put(name, rules[name])
  }

  prove every name: Word { state.rulebook.row(name) == rules.get(name) }
  prove every other: Line {
    is_current(state, other) == is_current(before, other) or match other.source {
      :asserted(key, _) => if is_current(before, other) {
        not state.trust.accepts(key.0, other.statement)
      } else {
        adds_trust
      }
      :derived(name) => if is_current(before, other) { ended.has(name) } else { begun.has(name) }
    }
  }

  withdrawn = withdraw_with_dependents(edit state, support.undermined(state, ended))

  adds = adds_support(before, rules, trust)
  max_weight = if adds { quotas.max_weight_after(before) } else { none }
  var newcomers = Newcomers(room_left(state, max_weight))
  newcomers.add_supported(state, withdrawn)
  if adds_trust { consequences.add_for_assertions(edit newcomers, state) }
  spec returning = newcomers
  for at, name in begun {
    invariant newcomers.grew_from(returning, state)
    invariant every done in begun[..at] { consequences.covers_rule(newcomers, state, done) }

    consequences.add_for_rule(edit newcomers, state, name)
  }

  prove if is_right(before) { is_right_but_for(state, newcomers) }
  derive(edit state, newcomers, max_weight)
  if adds and quotas.reserve(state) > quotas.reserve(before) and not quotas.has_margin_for(state) {
    fail Refusal.full
  }

  state.record_since(before, :rules)
}

spec fn only_takes_away(state: State, rules: Map<Word, Rule>, trust: Trust) -> Bool {
  trust.is_within(state.trust) and every name, rule in rules { state.rulebook.row(name) == rule }
}

// Returns false if the change would only take rules or trust away, which no quota may refuse.
pub fn adds_support(state: State, rules: Map<Word, Rule>, trust: Trust) -> Bool {
  claim result == not only_takes_away(state, rules, trust)

  trust.adds_to(state.trust) or rules.any((name, rule) => state.rulebook.get(name) != rule)
}

// Returns those of `others` that would be withdrawn if this statement had no lines at all.
pub fn falling_with(state: State, statement: Statement, others: Set<Statement>) -> Set<Statement> {
  claim succeeds and every other in result { others.has(other) }
  claim succeeds and every other in others {
    if is_right(state) and state.holds(other) {
      result.has(other) == not would_stand_without(state, other, statement)
    }
  }

  if not explains_any(state, statement, others) { return Set() }

  draft = without(state, statement)
  proof if is_right(state) { dry_run_is_exact(state, draft, statement) }
  others.filter(other => not draft.stands(other))
}

// Returns whether the statement is in the explanation of one of the others.
fn explains_any(state: State, statement: Statement, others: Set<Statement>) -> Bool {
  claim if result { state.holds(statement) }
  claim every other in others {
    if not result and is_grounded(state) and state.holds(other) {
      would_stand_without(state, other, statement)
    }
  }

  if others.is_empty() { return false }
  if not state.stands(statement) {
    proof if is_grounded(state) { undoubted_would_stand(state, state, statement, [statement]) }
    return false
  }

  dependents = support.with_dependents(state, [statement])
  proof if is_grounded(state) {
    undoubted_would_stand(state, state, statement, dependents.keys())
  }

  dependents.has_any(others)
}

// A dry run, which returns the state as it would be if this statement had no lines.
fn without(state: State, statement: Statement) -> State {
  proved require state.holds(statement)
  claim succeeds and has_same_lines(result, state)
  claim succeeds and if is_right(state) { is_right_without(result, statement) }

  var draft = copy state
  withdrawn = withdraw_with_dependents(edit draft, [statement])
  var round = Newcomers(none)
  round.add_supported(draft, withdrawn)
  loop {
    invariant round.are_for(draft) and has_same_lines(draft, state) and not draft.holds(statement)
    invariant if is_right(state) {
      is_grounded(draft) and covers_all_but(round, draft, statement)
    }

    round.leave_out(statement)
    if round.lines.is_empty() { return draft }

    round = admit(edit draft, round, none)
  }
}

fn room_left(state: State, max_weight: Int?) -> Int? { (try max_weight) - state.standing_weight }

// The statement has lost the line that it stood by. Returns what had to be withdrawn for that.
fn move_or_withdraw(edit state: State, statement: Statement) -> Set<Statement> {
  proved require state.holds(statement)
  claim state.is_weighed_since(old state)
  claim if is_grounded_but_for(old state, [statement]) { is_grounded(state) }
  claim every other: Statement {
    state.holds(other) == ((old state).holds(other) and not result.has(other))
  }

  spare = replacement.lower_line(state, statement)
    else return withdraw_with_dependents(edit state, [statement])
  state.stand_by(spare)
  Set()
}

// Withdraws these statements and all that depend on them, and returns them all. The caller then
// derives afresh those that have other support. They can't vouch for each other meanwhile, which
// is how a circle falls. Nor is a line that needs one of them ever looked at, and a rule may have
// far more of those than would fit in memory.
fn withdraw_with_dependents(edit state: State, unsupported: [Statement]) -> Set<Statement> {
  proved require every statement in unsupported { state.holds(statement) }
  claim state.is_weighed_since(old state)
  claim every statement in unsupported { result.has(statement) }
  claim if is_grounded_but_for(old state, unsupported) { is_grounded(state) }
  claim every other: Statement {
    state.holds(other) == ((old state).holds(other) and not result.has(other))
  }

  spec was_grounded = is_grounded_but_for(state, unsupported)
  doubted = support.with_dependents(state, unsupported)
  for statement in doubted {
    invariant every other: Statement {
      state.holds(other)
        == ((old state).holds(other) and (_rest.has(other) or not doubted.has(other)))
    }

    invariant if was_grounded { is_grounded_without(state, doubted) }

    state.withdraw(statement)
  }

  doubted
}

// All that's wrong with what stands is that these statements' lines have ended.
spec fn is_grounded_but_for(state: State, unsupported: [Statement]) -> Bool {
  every statement: Statement {
    if state.standing.row(statement) is some(row) {
      (is_current(state, row.line) or unsupported.has(statement))
        and meaning.rests_on_lower(state, statement)
    }
  }
}

// What's beyond doubt is grounded, and rests on nothing that's doubted.
spec fn is_grounded_without(state: State, doubted: Set<Statement>) -> Bool {
  every statement: Statement {
    if state.standing.row(statement) is some(row) and not doubted.has(statement) {
      is_current(state, row.line)
        and meaning.rests_on_lower(state, statement)
        and every premise in row.line.premises { not doubted.has(premise) }
    }
  }
}

// Makes the newcomers stand, and then whatever follows from them, a round at a time.
fn derive(edit state: State, take first: Newcomers, max_weight: Int?) {
  proved require first.are_for(state)
  claim if succeeds and is_right_but_for(old state, first) { is_right(state) }
  claim state.is_weighed_since(old state)
  claim if max_weight is some(limit) { fails or state.standing_weight <= limit } else { succeeds }

  spec was_right = is_right_but_for(state, first)
  var round = first
  while not round.lines.is_empty() {
    // Once a round is empty, nothing is left that's wrong.
    invariant if was_right { is_right_but_for(state, round) }

    round = admit(edit state, round, max_weight)
  }

  // A statement may also have moved to a heavier line.
  if max_weight is some(limit) and state.standing_weight > limit { fail Refusal.full }
}

// Makes one round of newcomers stand, and returns the next.
fn admit(edit state: State, round: Newcomers, max_weight: Int?) -> Newcomers {
  proved require round.are_for(state)
  claim if succeeds { result.are_for(state) }
  claim if succeeds and is_right_but_for(old state, round) { is_right_but_for(state, result) }

  // The same goes for a dry run that leaves one statement out.
  claim if is_grounded(old state) { is_grounded(state) }
  claim every statement: Statement { state.holds(statement) == round.covers(old state, statement) }
  claim every omitted: Statement {
    if succeeds and covers_all_but(round, old state, omitted) {
      covers_all_but(result, state, omitted)
    }
  }

  claim state.is_weighed_since(old state)
  claim if max_weight is none { succeeds }

  for _, found in round.lines {
    invariant every statement: Statement {
      state.holds(statement)
        == ((old state).holds(statement)
          or (round.lines.has(statement) and not _rest.has(statement)))
    }

    invariant if is_grounded(old state) { is_grounded(state) }

    state.stand_by(found)
  }

  var next = Newcomers(room_left(state, max_weight)), tried = Tried()
  for statement, _ in round.lines {
    invariant next.are_for(state) and (next.room is none) == (max_weight is none)
    invariant consequences.covers_tried(next, state, tried)
    invariant every other: Line {
      every premise in other.premises {
        if is_live(state, other) and round.lines.has(premise) and not _rest.has(premise) {
          next.covers(state, other.statement)
        }
      }
    }

    consequences.add_for_statement(edit next, state, statement, edit tried)
  }

  next
}

// All that's wrong is that the newcomers don't stand yet.
spec fn is_right_but_for(state: State, newcomers: Newcomers) -> Bool {
  is_grounded(state) and every other: Line {
    if is_live(state, other) { newcomers.covers(state, other.statement) }
  }
}
