// Applies what an agency says, and all that follows from it. It edits a draft of the State, which
// is discarded if it fails.
import ./assertion { Key, Revision, Verdict }
import ./line { Line }
import ./refusal { Refusal }
import ./state { State }
import ./statement { Statement }
import ./support

pub data Quotas { ids_per_agency: Size = 1_000_000, standing: Size = 1_000_000 }

pub fn submit(edit state: State, key: Key, revision: Revision, quotas: Quotas) -> Verdict {
  claim state.revisions.differs_only_at((old state).revisions, key)

  known = state.revisions.get(key)
  verdict = assertion.judge(known, revision)
  if verdict is not :applied { return verdict }

  (agency, _) = key
  if known is none and state.revisions.count_under(agency) >= quotas.ids_per_agency {
    fail Refusal.full
  }

  state.revisions.put(key, revision)
  if known is some(earlier) and line.of_revision(key, earlier) is some(ended) {
    // If the statement stands by another line, nothing depends on this one.
    if state.line_of(ended.statement) == ended { reconsider(edit state, [ended.statement]) }
  }

  if line.of_revision(key, revision) is some(begun) and support.is_live(state, begun) {
    derive(edit state, [begun], quotas)
  }

  verdict
}

// These statements have lost the lines that they stood by. Each of them, and each that depends on
// one, either gets a line that's still grounded or is withdrawn.
fn reconsider(edit state: State, unsupported: [Statement]) {
  var doubted = support.with_dependents(state, unsupported)
  for survivor in support.survivors(state, doubted) {
    doubted.swap_remove(survivor.statement)
    state.stand_by(survivor)
  }

  for statement in doubted { state.withdraw(statement) }
}

// Makes the statements of these live lines stand, and then whatever follows from them.
fn derive(edit state: State, take lines: List<Line>, quotas: Quotas) {
  var to_apply = Deque<Line>()
  for each_line in take lines { to_apply.push_back(each_line) }

  while to_apply.pop_front() is some(next) {
    if state.stands(next.statement) { continue }
    if state.standing.size() >= quotas.standing { fail Refusal.full }
    state.stand_by(next)
    for found in support.consequences(state, next.statement) { to_apply.push_back(found) }
  }
}
