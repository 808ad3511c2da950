// Finds the ways to match a list of patterns to statements that stand, one at a time. It knows
// nothing of rules or lines, and the other searches in this folder are built on it.
import ../rule { Bindings, Pattern, extends }
import ../state { State }
import ../statement { Statement }
import ./candidates { Candidates, narrowest }

// With these values, each pattern is a statement that stands.
pub spec fn all_stand(state: State, patterns: [Pattern], values: Bindings) -> Bool {
  every pattern in patterns {
    any statement: Statement { pattern.gives(values, statement) and state.holds(statement) }
  }
}

// A match that's been begun: the patterns that are left, and the bindings so far.
data Partial { patterns: List<Pattern>, bindings: Bindings }

// The statements that are still to be tried for one pattern, and what's left after it.
data Choice { pattern: Pattern, candidates: Candidates, rest: Partial }

// Where a search begins among each pattern's candidates. It goes round them all from there.
// Only replacement.stet asks for a drawn start, and it says why.
pub type Start = first | drawn

// A depth-first search, which goes on from `ready` if there is one, or else from its last choice.
pub type Search {
  pub readonly state: read State,
  start: Start,
  ready: Partial?,
  choices: List<Choice> = [],
}
  claim every choice in @choices { choice.candidates.are_in(@state) }

// The search has yet to come to a match that these values agree with.
pub spec fn Search.leads_to(self, values: Bindings) -> Bool {
  opaque
  (@ready is some(partial) and partial.leads_to(@state, values))
    or any choice in @choices { choice.leads_to(@state, values) }
}

spec fn Partial.leads_to(self, state: State, values: Bindings) -> Bool {
  extends(values, @bindings) and all_stand(state, @patterns, values)
}

spec fn Choice.leads_to(self, state: State, values: Bindings) -> Bool {
  @rest.leads_to(state, values) and any statement: Statement {
    @pattern.gives(values, statement) and @candidates.has(statement)
  }
}

// Begins a search for the ways to extend the bindings so that all of these patterns stand.
pub fn Search.new(
  state: State,
  take patterns: List<Pattern>,
  take bindings: Bindings,
  start: Start = :first,
) -> Search {
  from state
  claim identical(result.state, state)
  claim every values: Bindings {
    result.leads_to(values) == (extends(values, bindings) and all_stand(state, patterns, values))
  }

  Search { state, start, ready: Partial { patterns, bindings } }
}

pub fn Search.next_match(edit self) -> Bindings? {
  claim identical(@state, old @state)
  claim if result is some(found) { (old self).leads_to(found) }
  claim every values: Bindings {
    if @leads_to(values) { (old self).leads_to(values) }
  }

  // No match is passed over.
  claim every values: Bindings {
    if (old self).leads_to(values) {
      result is some(found) and (extends(values, found) or @leads_to(values))
    }
  }

  loop {
    partial = try @next_partial()
    if partial.patterns.is_empty() { return partial.bindings }
    @go_on_from(partial)
  }
}

// Takes the next partial match out of the search.
fn Search.next_partial(edit self) -> Partial? {
  claim identical(@state, old @state) and @ready is none
  claim every values: Bindings {
    (old self).leads_to(values)
      == (result is some(partial) and (partial.leads_to(@state, values) or @leads_to(values)))
  }

  claim if result is none {
    every values: Bindings { not @leads_to(values) }
  }

  if @ready.take() is some(partial) { return partial }
  while @choices.pop() is some(last) {
    invariant every values: Bindings { @leads_to(values) == (old self).leads_to(values) }

    var choice = last
    if choice.next_partial(@state) is some(partial) {
      @choices.push(choice)
      return partial
    }
  }

  none
}

// Returns the partial match that the next candidate to fit the pattern makes.
fn Choice.next_partial(edit self, state: State) -> Partial? {
  proved require @candidates.are_in(state)
  claim @candidates.are_in(state)
  claim every values: Bindings {
    (old self).leads_to(state, values)
      == (result is some(partial) and (partial.leads_to(state, values) or @leads_to(state, values)))
  }

  loop {
    invariant @candidates.are_in(state)
    invariant every values: Bindings {
      @leads_to(state, values) == (old self).leads_to(state, values)
    }

    statement = try @candidates.next()
    bindings = @pattern.bind(statement, @rest.bindings) else continue
    return Partial { patterns: @rest.patterns, bindings }
  }
}

// Puts a partial match back, with its pattern that has the fewest candidates to be tried next.
fn Search.go_on_from(edit self, take partial: Partial) {
  proved require @ready is none
  claim identical(@state, old @state)
  claim every values: Bindings {
    @leads_to(values) == ((old self).leads_to(values) or partial.leads_to(@state, values))
  }

  (best, lookup) = narrowest(@state, partial.patterns, partial.bindings)
  var rest = partial
  pattern = rest.patterns.remove(best)

  found: Candidates = match lookup {
    :exact(statement) => {
      if @state.stands(statement) { @ready = rest }
      return
    }
    :by_argument(key) => :by_argument(@state.standing.all_with_key(it => it.argument, key))
    :by_prefix(prefix) => :by_prefix(@state.standing.all().with_prefix(prefix))
  }

  @add_choice(Choice { pattern, candidates: found, rest })
}

// Adds the choice so that its candidates are tried from where the search starts.
fn Search.add_choice(edit self, take choice: Choice) {
  proved require choice.candidates.are_in(@state), choice.candidates.is_unread()
  claim identical(@state, old @state)
  claim every values: Bindings {
    @leads_to(values) == ((old self).leads_to(values) or (old choice).leads_to(@state, values))
  }

  if @start is :first { return @choices.push(choice) }

  // Each conclusion gets its own draw, and a new one whenever a statement has been lost or gained.
  seed = "{choice.rest.bindings.values().join(" ")} {@state.history.last_event}"
  drawn = choice.candidates.random_one(seed) else return @choices.push(choice)
  Choice { pattern, candidates, rest } = take choice
  (earlier, later) = candidates.split_at(drawn)

  // The choice that's pushed last is tried first.
  @choices.push(Choice { pattern, candidates: earlier, rest })
  @choices.push(Choice { pattern, candidates: later, rest })
}
