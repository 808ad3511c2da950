// Finds the ways to match a rule's premises to statements that stand, one at a time.
import fnv
import random
import server/store
import ./rule { Bindings, Pattern, extends }
import ./state { ArgumentKey, Standing, State }
import ./statement { Statement }

// With these values, each pattern is a statement that stands.
pub spec fn all_stand(state: State, patterns: [Pattern], values: Bindings) -> Bool {
  every pattern in patterns {
    any statement: Statement { pattern.gives(values, statement) and state.holds(statement) }
  }
}

// A match that's been begun: the patterns that are left, and the bindings so far.
data Partial { patterns: List<Pattern>, bindings: Bindings }

// The statements that are still to be tried for one pattern, and what's left after it.
data Choice { pattern: Pattern, candidates: Candidates, rest: Partial }

// Where a search begins among each pattern's candidates. It goes round them all from there.
pub type Start = first | drawn

// A depth-first search, which goes on from `ready` if there is one, or else from its last choice.
pub type Search {
  pub readonly state: read State,
  start: Start,
  ready: Partial?,
  choices: List<Choice> = [],
}
  claim every choice in @choices { choice.candidates.are_in(@state) }

// The search has yet to come to a match that these values agree with.
pub spec fn Search.leads_to(self, values: Bindings) -> Bool {
  opaque
  (@ready is some(partial) and partial.leads_to(@state, values))
    or any choice in @choices { choice.leads_to(@state, values) }
}

spec fn Partial.leads_to(self, state: State, values: Bindings) -> Bool {
  extends(values, @bindings) and all_stand(state, @patterns, values)
}

spec fn Choice.leads_to(self, state: State, values: Bindings) -> Bool {
  @rest.leads_to(state, values) and any statement: Statement {
    @pattern.gives(values, statement) and @candidates.has(statement)
  }
}

// Begins a search for the ways to extend the bindings so that all of these patterns stand.
pub fn Search.new(
  state: State,
  take patterns: List<Pattern>,
  take bindings: Bindings,
  start: Start = :first,
) -> Search {
  from state
  claim identical(result.state, state)
  claim every values: Bindings {
    result.leads_to(values) == (extends(values, bindings) and all_stand(state, patterns, values))
  }

  Search { state, start, ready: Partial { patterns, bindings } }
}

pub fn Search.next_match(edit self) -> Bindings? {
  claim identical(@state, old @state)
  claim if result is some(found) { (old self).leads_to(found) }
  claim every values: Bindings {
    if @leads_to(values) { (old self).leads_to(values) }
  }

  // No match is passed over.
  claim every values: Bindings {
    if (old self).leads_to(values) {
      result is some(found) and (extends(values, found) or @leads_to(values))
    }
  }

  loop {
    partial = try @next_partial()
    if partial.patterns.is_empty() { return partial.bindings }
    @go_on_from(partial)
  }
}

// Takes the next partial match out of the search.
fn Search.next_partial(edit self) -> Partial? {
  claim identical(@state, old @state) and @ready is none
  claim every values: Bindings {
    (old self).leads_to(values)
      == (result is some(partial) and (partial.leads_to(@state, values) or @leads_to(values)))
  }

  claim if result is none {
    every values: Bindings { not @leads_to(values) }
  }

  if @ready.take() is some(partial) { return partial }
  while @choices.pop() is some(last) {
    invariant every values: Bindings { @leads_to(values) == (old self).leads_to(values) }

    var choice = last
    if choice.next_partial(@state) is some(partial) {
      @choices.push(choice)
      return partial
    }
  }

  none
}

// Returns the partial match that the next candidate to fit the pattern makes.
fn Choice.next_partial(edit self, state: State) -> Partial? {
  proved require @candidates.are_in(state)
  claim @candidates.are_in(state)
  claim every values: Bindings {
    (old self).leads_to(state, values)
      == (result is some(partial) and (partial.leads_to(state, values) or @leads_to(state, values)))
  }

  loop {
    invariant @candidates.are_in(state)
    invariant every values: Bindings {
      @leads_to(state, values) == (old self).leads_to(state, values)
    }

    statement = try @candidates.next()
    bindings = @pattern.bind(statement, @rest.bindings) else continue
    return Partial { patterns: @rest.patterns, bindings }
  }
}

// Puts a partial match back, with its pattern that has the fewest candidates to be tried next.
fn Search.go_on_from(edit self, take partial: Partial) {
  proved require @ready is none
  claim identical(@state, old @state)
  claim every values: Bindings {
    @leads_to(values) == ((old self).leads_to(values) or partial.leads_to(@state, values))
  }

  (best, lookup) = narrowest(@state, partial.patterns, partial.bindings)
  var rest = partial
  pattern = rest.patterns.remove(best)

  candidates: Candidates = match lookup {
    :exact(statement) => {
      if @state.stands(statement) { @ready = rest }
      return
    }
    :by_argument(key) => :by_argument(@state.standing.all_with_key(it => it.argument, key))
    :by_prefix(prefix) => :by_prefix(@state.standing.all().with_prefix(prefix))
  }

  @add_choice(Choice { pattern, candidates, rest })
}

fn Search.add_choice(edit self, take choice: Choice) {
  proved require choice.candidates.are_in(@state), choice.candidates.is_unread()
  claim identical(@state, old @state)
  claim every values: Bindings {
    @leads_to(values) == ((old self).leads_to(values) or (old choice).leads_to(@state, values))
  }

  if @start is :first { return @choices.push(choice) }

  // Each conclusion gets its own draw, and a new one whenever a statement has been lost or gained.
  seed = "{choice.rest.bindings.values().join(" ")} {@state.history.last_event}"
  drawn = choice.candidates.draw(seed) else return @choices.push(choice)
  Choice { pattern, candidates, rest } = take choice
  (earlier, later) = candidates.split_at(drawn)
  @choices.push(Choice { pattern, candidates: earlier, rest })
  @choices.push(Choice { pattern, candidates: later, rest })
}

// ## Finding candidates

type Lookup = exact(Statement) | by_argument(ArgumentKey) | by_prefix(Text)

// Whatever the pattern can be with these bindings, the lookup finds it.
spec fn Lookup.suits(self, pattern: Pattern, bindings: Bindings) -> Bool {
  match self {
    :exact(statement) => pattern.gives(bindings, statement)
    :by_argument((predicate, position, value)) => predicate == pattern.predicate
      and pattern.terms.get(position) is some(term)
      and term.gives(bindings, value)
    :by_prefix(prefix) => prefix == pattern.predicate + "("
  }
}

// Returns the position of the pattern that's best to match first.
pub fn first_to_match(state: State, patterns: [Pattern]) -> Int {
  narrowest(state, patterns, Map()).0
}

// Returns the position of a pattern that has few candidates, and the way to find them.
fn narrowest(state: State, patterns: [Pattern], bindings: Bindings) -> (Int, Lookup) {
  claim patterns.get(result.0) is some(pattern) and result.1.suits(pattern, bindings)

  for at, pattern in patterns {
    if pattern.fill(bindings) is some(statement) { return (at, :exact(statement)) }
  }

  var options = List<(Int, Lookup)>()
  for at, pattern in patterns {
    invariant every (place, lookup) in options {
      patterns.get(place) is some(matched) and lookup.suits(matched, bindings)
    }

    options.append(lookups_for(pattern, bindings).map(lookup => (at, lookup)))
  }

  // A count is slow if its rows are new, so none is made unless there's a choice.
  if options.size == 1 { return options[0] }
  options.min_by(((_, lookup)) => candidate_count(state, lookup))
    else panic("each variable of a conclusion is in a premise")
}

// Returns the ways to find the candidates for a pattern that lacks some of its values.
fn lookups_for(pattern: Pattern, bindings: Bindings) -> List<Lookup> {
  claim every lookup in result { lookup.suits(pattern, bindings) }

  var lookups = List<Lookup>()
  for position, term in pattern.terms {
    value = term.value_in(bindings) else continue
    lookups.push(:by_argument((pattern.predicate, position, value)))
  }

  if lookups.is_empty() { [:by_prefix("{pattern.predicate}(")] } else { lookups }
}

fn candidate_count(state: State, lookup: Lookup) -> Int {
  match lookup {
    :exact(statement) => if state.stands(statement) { 1 } else { 0 }
    :by_argument(key) => state.standing.count_by(it => it.argument, key)
    :by_prefix(prefix) => state.standing.count_prefix(prefix)
  }
}

type Candidates =
  | by_argument(store.Iter<Statement, Standing, store.InMemory, store.ByIndex<Statement>>)
  | by_prefix(store.Iter<Statement, Standing>)

spec fn Candidates.has(self, statement: Statement) -> Bool {
  match self {
    :by_argument(rows) => rows.rows_left().has(statement)
    :by_prefix(rows) => rows.rows_left().has(statement)
  }
}

// The walk will skip none of them.
spec fn Candidates.is_exact(self) -> Bool {
  plan = match self {
    :by_argument(rows) => rows.plan
    :by_prefix(rows) => rows.plan
  }

  plan.is_exact and not plan.is_limited
}

// They all stand, too.
spec fn Candidates.are_in(self, state: State) -> Bool {
  @is_exact() and every statement: Statement {
    if @has(statement) { state.holds(statement) }
  }
}

fn Candidates.next(edit self) -> Statement? {
  match edit self {
    :by_argument(rows) => copy (try rows.next()).key()
    :by_prefix(rows) => copy (try rows.next()).key()
  }
}

spec fn Candidates.is_unread(self) -> Bool {
  match self {
    :by_argument(rows) => identical(rows.rows_left(), rows.plan.rows)
    :by_prefix(rows) => identical(rows.rows_left(), rows.plan.rows)
  }
}

// Returns those that come before this text, and the rest.
fn Candidates.split_at(take self, at: Str) -> (Candidates, Candidates) {
  from self
  proved require @is_exact(), @is_unread()
  claim result.0.is_exact() and result.1.is_exact()
  claim every statement: Statement {
    (old self).has(statement) == (result.0.has(statement) or result.1.has(statement))
  }

  match take self {
    :by_argument(rows) => (:by_argument(rows.before(at)), :by_argument(rows.from(at)))
    :by_prefix(rows) => (:by_prefix(rows.before(at)), :by_prefix(rows.from(at)))
  }
}

// Returns one of them at random, and the same one for the same seed. A walk can't skip to its nth
// row, so this draws a byte at a time, wherever the statements that are left differ.
fn Candidates.draw(self, seed: Str) -> Statement? {
  proved require @is_exact(), @is_unread()

  var rng = random.new(fnv.hash_64(seed)), left = copy self, at: Size = 0
  var first = try left.next()
  loop {
    last = @last_with_prefix(first[..at]) else panic("the first has that prefix")
    if first == last { return first }

    // No statement begins with the whole of another.
    while first[at] == last[at] { at += 1 }
    left = (copy self).split_at("{first[..at]}{Char(u8(rng.between(first[at], last[at])))}").1
    first = left.next() else panic("the last is no earlier than that")
    at += 1
  }
}

fn Candidates.last_with_prefix(self, prefix: Str) -> Statement? {
  match self {
    :by_argument(rows) => rows.with_prefix(prefix).reversed().limit(1).keys().pop()
    :by_prefix(rows) => rows.with_prefix(prefix).reversed().limit(1).keys().pop()
  }
}
