// Applies what an agency says, or a change of rules, and all that follows from it. Each edits a
// draft of the State, which is discarded if it fails.
import ./assertion { Key, Revision, Verdict }
import ./line
import ./refusal { Refusal }
import ./rule { Rule }
import ./state { State }
import ./statement { Statement, Word }
import ./support { Newcomers }

// This is about a million short statements, which take some 20 seconds to withdraw at once.
const max_standing_weight = 3 << 30

pub data Quotas {
  ids_per_agency: Size = 1_000_000,
  standing_weight: Int = max_standing_weight,
  has_spare_memory: Bool = true,  // Without it, an agency can only retract ids that it has used.
}

// One retraction may withdraw everything that stands, and it mustn't run out of memory. So a fifth
// of the memory is kept free for that, and all that stands has to weigh no more.
pub fn Quotas.for_memory(limit: Int?) -> Quotas {
  bytes = limit else return Quotas {}
  Quotas { standing_weight: min(bytes / 5, max_standing_weight) }
}

// Returns the bytes that have to stay free for any retraction to fit. One may try every other
// assertion of the statements that it puts in doubt, and move them to lines that weigh far more.
// Saving a new line takes about twice its weight.
pub fn Quotas.reserve(self, state: State) -> Int { @standing_weight + 2 * state.premise_weight() }

pub fn submit(edit state: State, key: Key, revision: Revision, quotas: Quotas) -> Verdict {
  // No other assertion is touched, so nor is another agency's.
  claim state.revisions.differs_only_at((old state).revisions, key)

  spec previous = (old state).revisions.row(key)
  claim if succeeds { result == assertion.judge(previous, revision) }
  claim if succeeds and result is :applied { state.revisions.row(key) == revision }
  claim if succeeds and result is not :applied { identical(state, old state) }

  // No quota keeps an agency from retracting what it has asserted.
  claim if previous is not none and revision.assertion is none { succeeds }

  known = state.revisions.get(key)
  verdict = assertion.judge(known, revision)
  if verdict is not :applied { return verdict }

  (agency, _) = key
  if known is none and state.revisions.count_under(agency) >= quotas.ids_per_agency {
    fail Refusal.full
  }

  adds_data = known is none or revision.assertion is not none
  if adds_data and not quotas.has_spare_memory { fail Refusal.full }

  before = copy state
  state.put_revision(key, revision)
  if known is some(earlier) and line.of_revision(key, earlier) is some(ended) {
    // If the statement stands by another line, nothing depends on this one.
    if state.line_of(ended.statement) == ended { reconsider(edit state, [ended.statement]) }
  }

  if line.of_revision(key, revision) is some(begun) {
    var newcomers = Newcomers(room_left(state, quotas))
    newcomers.add_if_live(state, begun)
    derive(edit state, newcomers, quotas)
  }

  state.record_since(before, match revision.assertion {
    some(_) => :asserted(key, revision.version)
    none => :retracted(key, revision.version)
  })

  verdict
}

// Makes these the portal's rules.
pub fn configure(edit state: State, rules: Map<Word, Rule>, quotas: Quotas) {
  saved = state.rulebook.all().to_map()
  if saved == rules { return }

  before = copy state
  ended = saved.keys().filter(name => rules.get(name) != saved.get(name))
  begun = rules.keys().filter(name => rules.get(name) != saved.get(name))
  for name in ended { state.rulebook.remove(name) }
  for name in begun { state.rulebook.put(name, rules[name]) }

  var unsupported = List<Statement>()
  for row in state.standing.all() {
    if row.value().line.source is :derived(name) and ended.has(name) { unsupported.push(row.key()) }
  }

  reconsider(edit state, unsupported)

  var newcomers = Newcomers(room_left(state, quotas))
  for name in begun { newcomers.add_conclusions(state, name, rules[name], Map()) }

  derive(edit state, newcomers, quotas)
  state.record_since(before, :rules)
}

fn room_left(state: State, quotas: Quotas) -> Int { quotas.standing_weight - state.standing_weight }

// These statements have lost the lines that they stood by. Each of them, and each that depends on
// one, either gets a line that's still grounded or is withdrawn.
fn reconsider(edit state: State, unsupported: [Statement]) {
  var doubted = support.with_dependents(state, unsupported)
  for survivor in support.survivors(state, doubted) {
    doubted.swap_remove(survivor.statement)
    state.stand_by(survivor)
  }

  for statement in doubted { state.withdraw(statement) }
}

// Makes the newcomers stand, and then whatever follows from them, a round at a time.
fn derive(edit state: State, take first: Newcomers, quotas: Quotas) {
  var round = first
  while not round.lines.is_empty() {
    for _, found in round.lines { state.stand_by(found) }

    var next = Newcomers(room_left(state, quotas))
    for statement, _ in round.lines { next.add_consequences(state, statement) }

    round = next
  }
}
