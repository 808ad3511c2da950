// What the store checks after every change, before it's saved. State.rules names each check.
//
// Each compares the State with a copy from the start of the change, and reads only the rows that
// differ unless it says otherwise. They're written apart from the code that makes changes, and from
// the spec functions in meaning.stet, so that one slip can't change two of them.
import ./assertion { Assertion, Revision }
import ./history { Event }
import ./state { State }
import ./statement { Statement }
import ./weight

// ## Versions

pub fn retractions_hold(before: State, after: State) -> Bool {
  after.revisions.all_changes(before.revisions, (key, _, _) => {
    earlier = before.latest(key) else return true
    later = after.latest(key) else return false
    later.version > earlier.version
      or (later.version == earlier.version and later.assertion is none)
  })
}

pub fn only_retractions_are_forgotten(before: State, after: State) -> Bool {
  after.forgotten.all_changes(before.forgotten, (key, _, now) => {
    now is some(version) and before.revisions.get(key) == Revision { version, assertion: none }
  })
}

// ## What stands

// A change to a statement may also break this for those that rest on it.
pub fn premises_stay_lower(before: State, after: State) -> Bool {
  after.standing.all_changes(before.standing, (statement, _, _) => {
    dependents = after.standing.all_with_key(it => it.premise, statement).keys()
    not stands_on_a_bad_premise(after, statement)
      and not dependents.any(dependent => stands_on_a_bad_premise(after, dependent))
  })
}

// Returns whether it stands by a line with a premise that doesn't stand, or isn't lower down.
fn stands_on_a_bad_premise(state: State, statement: Statement) -> Bool {
  row = state.standing.get(statement) else return false
  row.line.premises.any(premise => {
    below = state.standing.get(premise) else return true
    below.depth >= row.depth
  })
}

pub fn no_line_is_outdated(before: State, after: State) -> Bool {
  new_lines_are_current = after.standing.all_changes(
    before.standing,
    (statement, _, _) => not stands_by_an_outdated_line(after, statement),
  )
  ended_lines_are_gone = after.revisions.all_old_rows(before.revisions, was => {
    ended = was.assertion else return true
    not stands_by_an_outdated_line(after, ended.statement)
  })

  // No index leads from a rule or an agency to its lines, so if either has changed, this reads all
  // that stands. That only happens at startup.
  kept_rules = after.rulebook.all_old_rows(before.rulebook, _ => false)
  follows_file = (kept_rules and after.trust == before.trust)
    or not after.standing.all().any(row => stands_by_an_outdated_line(after, row.key()))

  new_lines_are_current and ended_lines_are_gone and follows_file
}

// Returns whether it stands by a line that no assertion that counts gives it now, and no rule.
fn stands_by_an_outdated_line(state: State, statement: Statement) -> Bool {
  found = state.line_of(statement) else return false
  has_source = match found.source {
    :asserted(key, version) => state.revisions.get(key)
        == Revision { version, assertion: Assertion { statement, premises: found.premises } }
      and state.trust.counts(key.0, statement)
    :derived(name) => state.rulebook.get(name) is some(applied) and found.follows(applied)
  }

  not has_source
}

pub fn weight_adds_up(before: State, after: State) -> Bool {
  after.standing.total_change(before.standing, weight.of_standing)
    == i128(after.standing_weight) - i128(before.standing_weight)
}

// ## The history
// Each new row of it has to be true, and none may be there twice. So if there are as many as are
// due, none is missing.

// How many rows of each kind a change has to add.
pub data HistoryDue { events: Int = 0, lines: Int = 0 }

pub fn history_due(before: State, after: State) -> HistoryDue {
  var due = HistoryDue {}
  _ = after.standing.all_changes(before.standing, (_, was, now) => {
    if was is none or now is none { due.events += 1 }
    if now is some(row) and was?.line != row.line { due.lines += 1 }
    true
  })

  due
}

pub fn events_are_true(before: State, after: State, due: Int) -> Bool {
  after.history.added_events(before.history, due, event => happened(event, before, after))
}

fn happened(event: Event, before: State, after: State) -> Bool {
  is_cause_true = match event.cause {
    :asserted(key, version) | :retracted(key, version) => after.revisions.get(key) is some(now)
      and now.version == version
      and (now.assertion is none) == (event.cause is :retracted(_, _))
      and before.revisions.get(key) != now
    :rules => after.trust != before.trust
      or not after.rulebook.all_changes(before.rulebook, (_, _, _) => false)
  }

  is_cause_true
    and before.stands(event.statement) == (event.kind is :lost)
    and after.stands(event.statement) == (event.kind is :gained)
}

pub fn recorded_lines_are_true(before: State, after: State, due: Int) -> Bool {
  after.history.added_lines(before.history, due, (statement, added) => {
    after.line_of(statement) == added and before.line_of(statement) != added
  })
}
