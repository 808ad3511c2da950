// The saved data.
import server/saved_state
import server/store
import ./assertion { Key, Revision, Version }
import ./checks
import ./history { Cause, Difference, History }
import ./line { Line }
import ./meaning
import ./rule { Rule }
import ./statement { Statement, Word, arguments_of, predicate_of }
import ./trust { Trust }
import ./weight

pub data RevisionIndexes {
  statement: store.Index<Statement>,
  premise: store.Index<Statement>,
  premise_weight: store.Index<Int>,  // It only keeps their total, under the key 0.
}

pub RevisionIndexes is store.Indexes<Key, Revision> {
  fn add_keys(edit self, _key: Key, revision: Revision) {
    claim every statement: Statement {
      @statement.has(statement)
        == ((old @statement).has(statement) or revision.assertion?.statement == statement)
    }

    claim every premise: Statement {
      @premise.has(premise)
        == ((old @premise).has(premise)
          or (revision.assertion is some(made) and made.premises.has(premise)))
    }

    asserted = revision.assertion else return
    @statement.add(asserted.statement)
    if asserted.premises.is_empty() { return }
    for at, premise in asserted.premises {
      invariant every added: Statement {
        @premise.has(added) == ((old @premise).has(added) or asserted.premises[..at].has(added))
      }

      @premise.add(premise)
    }

    @premise_weight.add_amount(0, weight.of_premises(asserted.statement, asserted.premises))
  }
}

// A statement may have many live lines, and stands by one of them, which is its explanation. Its
// depth is greater than that of each premise, so these lines never form a circle.
pub data Standing { line: Line, depth: Size }

pub type ArgumentKey = (Word, Int, Word)  // A predicate, a position, and the argument that's there.

pub spec fn has_argument(statement: Statement, key: ArgumentKey) -> Bool {
  predicate_of(statement) == key.0
    and arguments_of(statement).get(key.1) is some(argument)
    and argument == key.2
}

pub data StandingIndexes { premise: store.Index<Statement>, argument: store.Index<ArgumentKey> }

pub StandingIndexes is store.Indexes<Statement, Standing> {
  fn add_keys(edit self, key: Statement, standing: Standing) {
    claim every premise: Statement {
      @premise.has(premise) == ((old @premise).has(premise) or standing.line.premises.has(premise))
    }

    claim every found: ArgumentKey {
      @argument.has(found) == ((old @argument).has(found) or has_argument(key, found))
    }

    for premise in standing.line.premises { @premise.add(premise) }

    parts = statement.parts_of(key)
    for position, argument in parts.arguments {
      invariant every found: ArgumentKey {
        @argument.has(found)
          == ((old @argument).has(found) or (has_argument(key, found) and found.1 < position))
      }

      @argument.add((Word(parts.predicate), position, Word(argument)))
    }
  }
}

pub type State {
  // The latest revision under each id that an agency has used, and hasn't forgotten.
  pub readonly revisions: store.Table<Key, Revision, store.InMemory, RevisionIndexes> =
    store.Table(),

  // The version of each id's retraction when it was last forgotten. That's kept for good, since
  // there's no telling how long an assertion may be delayed. No quota bounds it, so it's on disk.
  pub readonly forgotten: store.Table<Key, Version, store.OnDisk> = store.Table(),
  pub readonly standing: store.Table<Statement, Standing, store.InMemory, StandingIndexes> =
    store.Table(),

  // The total weight of the lines in `standing`. A release that changes weight.of_line has to add
  // it up again.
  pub readonly standing_weight: Int = 0,

  // What `standing` was derived by. These two are saved so that a start can tell what changed.
  pub rulebook: store.Table<Word, Rule> = store.Table(),
  pub trust: Frozen<Trust> = Frozen.of(Trust {}),
  pub readonly history: History = History.new(),
}

pub State is store.Tables

pub const database = saved_state.Database<State>.new()

pub fn State.new() -> State { State {} }

pub State is saved_state.Stored {
  // This runs after every change, and nothing is saved if a rule is broken. Those that have a
  // `proved require` are proved as well.
  fn rules(before: State, after: State, edit tx: saved_state.Tx) {
    retractions_hold = checks.retractions_hold(before, after)
    kept_retractions = tx.keeps_rule("only a higher version undoes a retraction", retractions_hold)
    proved require kept_retractions

    were_retracted = checks.only_retractions_are_forgotten(before, after)
    kept_versions =
      tx.keeps_rule("only a retracted id is forgotten, and its version is kept", were_retracted)
    proved require kept_versions

    stay_lower = checks.premises_stay_lower(before, after)
    tx.guard_rule("what stands rests only on what stands, and not in a circle", stay_lower)

    none_outdated = checks.no_line_is_outdated(before, after)
    tx.guard_rule("what stands does so by an assertion or a rule as it reads now", none_outdated)

    adds_up = checks.weight_adds_up(before, after)
    kept_weight = tx.keeps_rule("the weight is the sum of what stands", adds_up)
    proved require kept_weight

    kept_history = tx.keeps_rule("the history only grows", after.history.only_grew(before.history))
    proved require kept_history

    due = checks.history_due(before, after)
    events_are_true = checks.events_are_true(before, after, due.events)
    tx.guard_rule("a change's events are just the difference in what stands", events_are_true)

    lines_are_true = checks.recorded_lines_are_true(before, after, due.lines)
    tx.guard_rule("the history has each line that a statement comes to stand by", lines_are_true)

    // Just what's supported stands. To check that would mean deriving everything a second time, so
    // it's only proved. package.stet lets nothing but a test skip the proof.
    if not tx.skips_proof {
      proved require if meaning.is_right(before) { meaning.is_right(after) }
    }
  }
}

// The total has moved by just as much as the rows that it adds up.
pub spec fn State.is_weighed_since(self, before: State) -> Bool {
  @standing.sum_change(before.standing, weight.of_standing) is some(added)
    and added == @standing_weight - before.standing_weight
}

// What `stands` returns, for claims.
pub spec fn State.holds(self, statement: Statement) -> Bool { @standing.row(statement) is not none }

pub fn State.stands(self, statement: Statement) -> Bool { @standing.has(statement) }

pub fn State.all_stand(self, statements: [Statement]) -> Bool {
  claim result == every statement in statements { @holds(statement) }

  statements.all(statement => @stands(statement))
}

// Returns whether both stand, and the first has the lesser depth.
pub fn State.is_lower(self, statement: Statement, than: Statement) -> Bool {
  @standing.get(statement) is some(below)
    and @standing.get(than) is some(above)
    and below.depth < above.depth
}

// Returns the line that a statement stands by, or none if it doesn't stand.
pub fn State.line_of(self, statement: Statement) -> Line? { @standing.get(statement)?.line }

// What `latest` returns, for claims.
pub spec fn State.last_said(self, key: Key) -> Revision? {
  match (@revisions.row(key), @forgotten.row(key)) {
    (some(listed), _) => listed
    (none, some(version)) => Revision { version, assertion: none }
    (none, none) => none
  }
}

// Returns the revision that a message under this id has to be later than, even if it's forgotten.
pub fn State.latest(self, key: Key) -> Revision? {
  claim result == @last_said(key)

  @revisions.get(key) else Revision { version: try @forgotten.get(key), assertion: none }
}

pub fn State.has_used_an_id(self, agency: Word) -> Bool {
  @revisions.count_under(agency) > 0 or @forgotten.count_under(agency) > 0
}

// This is the only way to change an assertion, and claims in talk.stet say who may.
pub fn State.put_revision(edit self, key: Key, revision: Revision) { @revisions.put(key, revision) }

// This is the only way to forget an id. `version` is that of its retraction.
pub fn State.move_to_forgotten(edit self, key: Key, version: Version) {
  @revisions.remove(key)
  @forgotten.put(key, version)
}

pub spec fn State.stands_as_in(self, before: State, except: Statement) -> Bool {
  every other: Statement {
    other == except or @standing.row(other) == before.standing.row(other)
  }
}

pub fn State.stand_by(edit self, line: Line) {
  claim @standing.row(line.statement) is some(row)
    and row.line == line
    and every premise in line.premises {
      (old self).standing.row(premise) is some(below) and below.depth < row.depth
    }

  // It's no deeper than it has to be.
  claim @standing.row(line.statement) is some(row)
    and (row.depth == 0
      or any premise in line.premises { (old self).standing.row(premise)?.depth == row.depth - 1 })

  claim @stands_as_in(old self, except: line.statement)
  claim @is_weighed_since(old self)

  var depth: Size = 0
  for premise in line.premises {
    below = @standing.get(premise) else panic("the line is live")
    depth = max(depth, below.depth + 1)
  }

  row = Standing { line, depth }
  was = @standing.get(line.statement)
  if was == row { return }
  @standing_weight += weight.of_standing(row) - (was.map(weight.of_standing) else 0)
  @standing.put(line.statement, row)
}

pub fn State.withdraw(edit self, statement: Statement) {
  claim not @holds(statement) and @stands_as_in(old self, except: statement)
  claim @is_weighed_since(old self)

  was = @line_of(statement) else panic("only what stands is withdrawn")
  @standing_weight -= weight.of_line(was)
  @standing.remove(statement)
}

// Adds to the history how what stands differs from `before`, a copy from the start of this change.
// So a statement that was withdrawn and then derived again is neither lost nor gained.
pub fn State.record_since(edit self, before: State, cause: Cause) {
  claim @history.grew_from((old self).history)

  var differences = List<Difference>()
  _ = @standing.all_changes(before.standing, (statement, was, now) => {
    if was?.line != now?.line {
      differences.push(Difference { statement, was: was?.line, now: now?.line })
    }

    true
  })

  differences.sort_by(difference => difference.statement[..])
  @history.record(cause, differences)
}
