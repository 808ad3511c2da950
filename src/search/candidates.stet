// Chooses the pattern that a search should match next, and walks the statements that could fit it.
import fnv
import random
import server/store
import ../rule { Bindings, Pattern }
import ../state { ArgumentKey, Standing, State }
import ../statement { Statement }

// ## Choosing a pattern

internal type Lookup = exact(Statement) | by_argument(ArgumentKey) | by_prefix(Text)

// Whatever the pattern can be with these bindings, the lookup finds it.
internal spec fn Lookup.suits(self, pattern: Pattern, bindings: Bindings) -> Bool {
  match self {
    :exact(statement) => pattern.gives(bindings, statement)
    :by_argument((predicate, position, value)) => predicate == pattern.predicate
      and pattern.terms.get(position) is some(term)
      and term.gives(bindings, value)
    :by_prefix(prefix) => prefix == pattern.predicate + "("
  }
}

// Returns the position of the pattern that's best to match first.
internal fn first_to_match(state: State, patterns: [Pattern]) -> Int {
  narrowest(state, patterns, Map()).0
}

// Returns the position of a pattern that has few candidates, and the way to find them.
internal fn narrowest(state: State, patterns: [Pattern], bindings: Bindings) -> (Int, Lookup) {
  claim patterns.get(result.0) is some(pattern) and result.1.suits(pattern, bindings)

  for at, pattern in patterns {
    if pattern.fill(bindings) is some(statement) { return (at, :exact(statement)) }
  }

  var options = List<(Int, Lookup)>()
  for at, pattern in patterns {
    invariant every (place, lookup) in options {
      patterns.get(place) is some(matched) and lookup.suits(matched, bindings)
    }

    options.append(lookups_for(pattern, bindings).map(lookup => (at, lookup)))
  }

  // A count is slow if its rows are new, so none is made unless there's a choice.
  if options.size == 1 { return options[0] }
  options.min_by(((_, lookup)) => candidate_count(state, lookup))
    else panic("each variable of a conclusion is in a premise")
}

// Returns the ways to find the candidates for a pattern that lacks some of its values.
fn lookups_for(pattern: Pattern, bindings: Bindings) -> List<Lookup> {
  claim every lookup in result { lookup.suits(pattern, bindings) }

  var lookups = List<Lookup>()
  for position, term in pattern.terms {
    value = term.value_in(bindings) else continue
    lookups.push(:by_argument((pattern.predicate, position, value)))
  }

  if lookups.is_empty() { [:by_prefix("{pattern.predicate}(")] } else { lookups }
}

fn candidate_count(state: State, lookup: Lookup) -> Int {
  match lookup {
    :exact(statement) => if state.stands(statement) { 1 } else { 0 }
    :by_argument(key) => state.standing.count_by(it => it.argument, key)
    :by_prefix(prefix) => state.standing.count_prefix(prefix)
  }
}

// ## Walking its candidates

internal type Candidates =
  | by_argument(store.Iter<Statement, Standing, store.InMemory, store.ByIndex<Statement>>)
  | by_prefix(store.Iter<Statement, Standing>)

internal spec fn Candidates.has(self, statement: Statement) -> Bool {
  match self {
    :by_argument(rows) => rows.rows_left().has(statement)
    :by_prefix(rows) => rows.rows_left().has(statement)
  }
}

// The walk will skip none of them.
internal spec fn Candidates.is_exact(self) -> Bool {
  plan = match self {
    :by_argument(rows) => rows.plan
    :by_prefix(rows) => rows.plan
  }

  plan.is_exact and not plan.is_limited
}

// They all stand, too.
internal spec fn Candidates.are_in(self, state: State) -> Bool {
  @is_exact() and every statement: Statement {
    if @has(statement) { state.holds(statement) }
  }
}

internal fn Candidates.next(edit self) -> Statement? {
  match edit self {
    :by_argument(rows) => copy (try rows.next()).key()
    :by_prefix(rows) => copy (try rows.next()).key()
  }
}

internal spec fn Candidates.is_unread(self) -> Bool {
  match self {
    :by_argument(rows) => identical(rows.rows_left(), rows.plan.rows)
    :by_prefix(rows) => identical(rows.rows_left(), rows.plan.rows)
  }
}

// Returns those that come before this text, and the rest.
internal fn Candidates.split_at(take self, at: Str) -> (Candidates, Candidates) {
  from self
  proved require @is_exact(), @is_unread()
  claim result.0.is_exact() and result.1.is_exact()
  claim every statement: Statement {
    (old self).has(statement) == (result.0.has(statement) or result.1.has(statement))
  }

  match take self {
    :by_argument(rows) => (:by_argument(rows.before(at)), :by_argument(rows.from(at)))
    :by_prefix(rows) => (:by_prefix(rows.before(at)), :by_prefix(rows.from(at)))
  }
}

// Returns one of them at random, and the same one for the same seed. A walk can't skip to its nth
// row, so this draws a byte at a time, wherever the statements that are left differ.
internal fn Candidates.random_one(self, seed: Str) -> Statement? {
  proved require @is_exact(), @is_unread()

  var rng = random.new(fnv.hash_64(seed)), left = copy self, at: Size = 0
  var first = try left.next()
  loop {
    last = @last_with_prefix(first[..at]) else panic("the first has that prefix")
    if first == last { return first }

    // No statement begins with the whole of another.
    while first[at] == last[at] { at += 1 }
    left = (copy self).split_at("{first[..at]}{Char(u8(rng.between(first[at], last[at])))}").1
    first = left.next() else panic("the last is no earlier than that")
    at += 1
  }
}

fn Candidates.last_with_prefix(self, prefix: Str) -> Statement? {
  match self {
    :by_argument(rows) => rows.with_prefix(prefix).reversed().limit(1).keys().pop()
    :by_prefix(rows) => rows.with_prefix(prefix).reversed().limit(1).keys().pop()
  }
}
