// Applies what an agency says. It edits a draft of the State, which is discarded if it fails.
import ./assertion { Key, Revision, Verdict }
import ./refusal { Refusal }
import ./state { State }

pub data Quotas { ids_per_agency: Size = 1_000_000 }

pub fn submit(edit state: State, key: Key, revision: Revision, quotas: Quotas) -> Verdict {
  claim state.revisions.differs_only_at((old state).revisions, key)

  known = state.revisions.get(key)
  verdict = assertion.judge(known, revision)
  if verdict is not :applied { return verdict }

  (agency, _) = key
  if known is none and state.revisions.count_under(agency) >= quotas.ids_per_agency {
    fail Refusal.full
  }

  state.revisions.put(key, revision)
  verdict
}
