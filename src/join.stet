// Finds the ways to match a rule's premises to statements that stand. Each search goes on until
// `visit` returns false, and then returns false itself.
import ./rule { Bindings, Pattern, Rule }
import ./state { ArgumentKey, State }
import ./statement { Statement }

// Visits every way to extend the bindings so that all of these patterns stand.
pub fn visit_matches(
  state: State,
  patterns: [Pattern],
  bindings: Bindings,
  visit: fn(Bindings) -> Bool,
) -> Bool {
  if patterns.is_empty() { return visit(bindings) }

  // allow(may-not-terminate): each level matches one of at most 16 patterns, and passes on the rest
  match_one(
    state,
    patterns,
    bindings,
    (rest, extended) => visit_matches(state, rest, extended, visit),
  )
}

// Visits a match for each of the rule's conclusions that doesn't stand yet. One is enough, so a
// rule such as `inhabited(?d) IF lives_in(?home,?d)` needn't try every home.
pub fn visit_new_conclusions(
  state: State,
  conclusion: Pattern,
  patterns: [Pattern],
  bindings: Bindings,
  visit: fn(Bindings) -> Bool,
) -> Bool {
  if conclusion.fill(bindings) is some(concluded) {
    if state.stands(concluded) { return true }
    var goes_on = true
    _ = visit_matches(state, patterns, bindings, complete => {
      goes_on = visit(complete)
      false
    })

    return goes_on
  }

  // allow(may-not-terminate): each level matches one of at most 16 patterns, and passes on the rest
  match_one(
    state,
    patterns,
    bindings,
    (rest, extended) => visit_new_conclusions(state, conclusion, rest, extended, visit),
  )
}

// Takes the pattern with the fewest candidates, and visits each of its matches along with the other
// patterns.
fn match_one(
  state: State,
  patterns: [Pattern],
  bindings: Bindings,
  visit: fn([Pattern], Bindings) -> Bool,
) -> Bool {
  lookups = patterns.map(pattern => narrowest_lookup(state, pattern, bindings))
  best = lookups.find_min_by(lookup => candidate_count(state, lookup))
    else panic("each variable of a conclusion is in a premise")
  var rest = copy patterns
  pattern = rest.remove(best)

  match lookups[best] {
    :exact(statement) => not state.stands(statement) or visit(rest, bindings)
    :by_argument(key) => {
      for row in state.standing.all_with_key(it => it.argument, key) {
        extended = pattern.bind(row.key(), bindings) else continue
        if not visit(rest, extended) { return false }
      }

      true
    }
    :by_prefix(prefix) => {
      for row in state.standing.all().with_prefix(prefix) {
        extended = pattern.bind(row.key(), bindings) else continue
        if not visit(rest, extended) { return false }
      }

      true
    }
  }
}

type Lookup = exact(Statement) | by_argument(ArgumentKey) | by_prefix(Text)

fn narrowest_lookup(state: State, pattern: Pattern, bindings: Bindings) -> Lookup {
  if pattern.fill(bindings) is some(statement) { return :exact(statement) }

  var lookups = List<Lookup>()
  for position, term in pattern.terms {
    value = term.value_in(bindings) else continue
    lookups.push(:by_argument((pattern.predicate, position, value)))
  }

  lookups.min_by(lookup => candidate_count(state, lookup)) else :by_prefix("{pattern.predicate}(")
}

fn candidate_count(state: State, lookup: Lookup) -> Int {
  match lookup {
    :exact(statement) => if state.stands(statement) { 1 } else { 0 }
    :by_argument(key) => state.standing.count_by(it => it.argument, key)
    :by_prefix(prefix) => state.standing.count_prefix(prefix)
  }
}
