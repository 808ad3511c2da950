// Applies what an agency says, and all that follows from it. Each write edits a draft of the State,
// which is discarded if it fails.
import ./assertion { Key, Revision, Verdict }
import ./gains { is_right_but_for, room_left }
import ./line { Line }
import ./losses
import ./meaning { is_current, is_right }
import ./quota { Quotas }
import ./refusal { Refusal }
import ./search/newcomers { Newcomers }
import ./state { State }
import ./statement { Statement }

pub fn submit(edit state: State, key: Key, revision: Revision, quotas: Quotas) -> Verdict {
  // No other assertion is touched, so nor is another agency's.
  claim state.revisions.differs_only_at((old state).revisions, key)
  claim identical(state.rulebook, (old state).rulebook)
  claim identical(state.trust, (old state).trust)
  claim identical(state.forgotten, (old state).forgotten)

  spec previous = (old state).last_said(key)
  spec was_listed = (old state).revisions.row(key) is not none
  claim if succeeds { result == assertion.judge(previous, revision) }
  claim if succeeds and result is :applied { state.revisions.row(key) == revision }
  claim if succeeds and result is not :applied { identical(state, old state) }

  // A delayed assertion never undoes its retraction, even if the id has been forgotten.
  claim if (old state).forgotten.row(key) is some(version) and not was_listed {
    if revision.version <= version { identical(state, old state) }
  }

  // A forgotten id needs a place in the quota, as a new one does.
  claim if succeeds and result is :applied and not was_listed {
    (old state).revisions.count_in(:under(key.0)) < quotas.ids_per_agency
  }

  // No quota keeps an agency from retracting what it has asserted.
  claim if was_listed and revision.assertion is none { succeeds }

  // Nor from learning that a message is a repeat or is stale.
  claim if assertion.judge(previous, revision) is not :applied { succeeds }

  // No assertion or correction takes what stands over its quota, or further over.
  claim if succeeds and revision.assertion is not none {
    state.standing_weight <= max(quotas.standing_weight, (old state).standing_weight)
  }

  claim if succeeds and is_right(old state) { is_right(state) }
  claim state.is_weighed_since(old state)
  claim state.history.grew_from((old state).history)

  verdict = assertion.judge(state.latest(key), revision)
  if verdict is not :applied { return verdict }
  if not quotas.has_room_to_begin(state, key, revision) { fail Refusal.full }

  before = copy state
  replace_revision(edit state, key, revision, quotas.max_weight_for(before, revision))
  if not quotas.has_room_to_keep(state, revision) { fail Refusal.full }

  state.record_since(before, match revision.assertion {
    some(_) => :asserted(key, revision.version)
    none => :retracted(key, revision.version)
  })

  verdict
}

// Puts the revision under its id, withdraws what the earlier one supported, and derives what
// follows now.
fn replace_revision(edit state: State, key: Key, revision: Revision, max_weight: Int?) {
  claim state.revisions.differs_only_at((old state).revisions, key)
  claim state.revisions.row(key) == revision
  claim if succeeds and is_right(old state) { is_right(state) }
  claim state.is_weighed_since(old state)
  claim if max_weight is some(limit) { fails or state.standing_weight <= limit } else { succeeds }

  spec before = state
  known = state.revisions.get(key)
  state.put_revision(key, revision)

  // Only the lines under this id have changed.
  prove every other: Line {
    if other.source is :asserted(under, _) and under == key {
      is_current(state, other) == (line.of_revision(key, revision, state.trust) == other)
    } else {
      is_current(state, other) == is_current(before, other)
    }
  }

  var withdrawn = Set<Statement>()
  if known is some(earlier) and line.of_revision(key, earlier, state.trust) is some(ended) {
    // If the statement stands by another line, nothing depends on this one.
    if state.line_of(ended.statement) == ended {
      withdrawn = losses.move_or_withdraw(edit state, ended.statement)
    }
  }

  var newcomers = Newcomers(room_left(state, max_weight))
  newcomers.add_supported(state, withdrawn)
  if line.of_revision(key, revision, state.trust) is some(begun) {
    newcomers.add_if_live(state, begun)
  }

  prove if is_right(before) { is_right_but_for(state, newcomers) }
  gains.derive(edit state, newcomers, max_weight)
}

// Takes a retracted id out of the agency's list and its quota.
pub fn forget(edit state: State, key: Key) {
  // It's refused just when the id holds an assertion, and otherwise the id is no longer listed.
  spec previous = (old state).revisions.row(key)
  claim fails == (previous?.assertion is not none)
  claim if succeeds { state.revisions.row(key) is none }
  claim if fails or previous is none { identical(state, old state) }

  // No other id is touched, and nor is what stands, the history, a rule or who is trusted.
  claim state.revisions.differs_only_at((old state).revisions, key)
  claim state.forgotten.differs_only_at((old state).forgotten, key)
  claim identical(state.standing, (old state).standing)
  claim state.standing_weight == (old state).standing_weight
  claim identical(state.history, (old state).history)
  claim identical(state.rulebook, (old state).rulebook)
  claim identical(state.trust, (old state).trust)

  // Every later message is judged as if nothing had been forgotten.
  claim every other: Key { state.last_said(other) == (old state).last_said(other) }

  claim if is_right(old state) { is_right(state) }

  known = state.revisions.get(key) else return
  if known.assertion is not none { fail Refusal.current }
  state.move_to_forgotten(key, known.version)
}
