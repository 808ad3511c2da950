// The forward search, which adds to some newcomers all that follows in one step from a statement, a
// new rule or added trust. live_lines.stet searches the other way, from one conclusion.
//
// It wants just one line for each conclusion, and a rule may have very many more matches than
// conclusions. So it has join.stet match one premise at a time, and skips what's left of the rule
// if that has been tried already.
import ../line { Line }
import ../meaning { is_live }
import ../rule { Bindings, Rule, extends }
import ../state { State }
import ../statement { Statement, Word }
import ./candidates
import ./join { Search }
import ./newcomers { Newcomers }
import ./tried { Tried }

// Adds what follows directly from a statement that has begun to stand.
pub fn add_for_statement(
  edit newcomers: Newcomers,
  state: State,
  premise: Statement,
  edit tried: Tried,
) {
  proved require covers_tried(newcomers, state, tried)
  claim if succeeds { covers_tried(newcomers, state, tried) }
  claim newcomers.grew_from(old newcomers, state)
  claim if newcomers.room is none { succeeds }
  claim every other: Line {
    if succeeds and is_live(state, other) and other.premises.has(premise) {
      newcomers.covers(state, other.statement)
    }
  }

  for row in state.revisions.all_with_key(it => it.premise, premise) {
    invariant every other: Line {
      if is_live(state, other)
          and other.premises.has(premise)
          and other.source is :asserted(key, _) {
        _rest.rows_left().has(key) or newcomers.covers(state, other.statement)
      }
    }

    found = line.of_revision(row.key(), row.value(), state.trust) else continue
    newcomers.add_if_live(state, found)
  }

  rules = state.rulebook.all().to_list()
  for at, (name, applied) in rules {
    invariant every other: Line {
      if is_live(state, other) and other.premises.has(premise) {
        newcomers.covers(state, other.statement)
          or any (later, _) in rules[at..] { other.source == :derived(later) }
      }
    }

    add_conclusions_from(edit newcomers, state, name, applied, premise, edit tried)
  }
}

// Adds all that follows directly from the kept assertions, of which more may count than before.
pub fn add_for_assertions(edit newcomers: Newcomers, state: State) {
  claim newcomers.grew_from(old newcomers, state)
  claim if newcomers.room is none { succeeds }
  claim every other: Line {
    if succeeds and is_live(state, other) and other.source is :asserted(_, _) {
      newcomers.covers(state, other.statement)
    }
  }

  for row in state.revisions.all() {
    invariant every other: Line {
      if is_live(state, other) and other.source is :asserted(key, _) {
        _rest.rows_left().has(key) or newcomers.covers(state, other.statement)
      }
    }

    found = line.of_revision(row.key(), row.value(), state.trust) else continue
    newcomers.add_if_live(state, found)
  }
}

// Adds all that follows directly from a rule that's new in the rulebook.
pub fn add_for_rule(edit newcomers: Newcomers, state: State, name: Word) {
  claim newcomers.grew_from(old newcomers, state)
  claim if newcomers.room is none { succeeds }
  claim if succeeds { covers_rule(newcomers, state, name) }

  applied = state.rulebook.get(name) else panic("the rule has been saved")
  var tried = Tried()
  add_conclusions(
    edit newcomers,
    state,
    name,
    applied,
    Remainder { left: applied, bindings: Map() },
    edit tried,
  )
  prove every other: Line {
    every values: Bindings {
      if is_live(state, other) and other.is_instance(applied, values) {
        newcomers.covers(state, other.statement)
      }
    }
  }
}

// ## Matching a rule

// Adds what a rule concludes with this statement as any of its premises.
fn add_conclusions_from(
  edit newcomers: Newcomers,
  state: State,
  name: Word,
  applied: Rule,
  premise: Statement,
  edit tried: Tried,
) {
  proved require state.rulebook.row(name) == applied, covers_tried(newcomers, state, tried)
  claim if succeeds { covers_tried(newcomers, state, tried) }
  claim newcomers.grew_from(old newcomers, state)
  claim if newcomers.room is none { succeeds }
  claim every other: Line {
    if succeeds
        and is_live(state, other)
        and other.source == :derived(name)
        and other.premises.has(premise) {
      newcomers.covers(state, other.statement)
    }
  }

  for at, pattern in applied.premises {
    invariant every done in applied.premises[..at] {
      every values: Bindings {
        if done.gives(values, premise) { covers_conclusion(newcomers, state, applied, values) }
      }
    }

    bindings = pattern.bind(premise, Map()) else continue
    remainder = Remainder { left: applied.with_values(bindings), bindings }
    add_conclusions(edit newcomers, state, name, applied, remainder, edit tried)
  }

  prove every other: Line {
    every values: Bindings {
      if is_live(state, other)
          and other.is_instance(applied, values)
          and other.premises.has(premise) {
        newcomers.covers(state, other.statement)
      }
    }
  }
}

// What's left of a rule once some of its premises have been matched, with the values that they gave
// written in. Many matches may leave the same: once `supplies(?firm,north)` has been matched, it
// makes no difference which firm it was, unless ?firm appears elsewhere.
data Remainder { left: Rule, bindings: Bindings }

// To match what's left is to match the whole rule.
spec fn Remainder.is_of(self, state: State, applied: Rule) -> Bool {
  @left.conclusion.stands_for(applied.conclusion, @bindings) and every values: Bindings {
    if extends(values, @bindings) and join.all_stand(state, @left.premises, values) {
      join.all_stand(state, applied.premises, values)
    }
  }
}

// Adds all that the remainder of a rule concludes.
fn add_conclusions(
  edit newcomers: Newcomers,
  state: State,
  name: Word,
  applied: Rule,
  take remainder: Remainder,
  edit tried: Tried,
) {
  proved require state.rulebook.row(name) == applied, remainder.is_of(state, applied)
  proved require covers_tried(newcomers, state, tried)
  claim if succeeds { covers_tried(newcomers, state, tried) }
  claim newcomers.grew_from(old newcomers, state)
  claim if newcomers.room is none { succeeds }
  claim every values: Bindings {
    if succeeds {
      covers_conclusion(newcomers, state, (old remainder).left, values)
    }
  }

  Remainder { left, bindings } = take remainder

  // One line is enough, so `inhabited(north) IF lives_in(?home,north)` needn't try every home.
  if left.conclusion.fill(Map()) is some(concluded) {
    if state.stands(concluded) or newcomers.lines.has(concluded) { return }
    var search = Search(state, left.premises, Map())
    found = search.next_match() else return
    return newcomers.add(line.of_rule(name, applied, rule.joined(bindings, found)))
  }

  if tried.has(left) { return }
  var rest = copy left
  pattern = rest.premises.remove(candidates.first_to_match(state, left.premises))
  spec matched = [pattern]
  var search = Search(state, [pattern], Map())
  while search.next_match() is some(found) {
    invariant newcomers.grew_from(old newcomers, state) and covers_tried(newcomers, state, tried)
    invariant every values: Bindings {
      if search.leads_to(values) { join.all_stand(state, matched, values) }
    }

    invariant every values: Bindings {
      search.leads_to(values) or covers_conclusion(newcomers, state, left, values)
    }

    next = Remainder { left: rest.with_values(found), bindings: rule.joined(bindings, found) }

    // allow(may-not-terminate): each level matches one of at most 16 premises, and passes on the rest
    add_conclusions(edit newcomers, state, name, applied, next, edit tried)
  }

  // A remainder takes far less memory than it weighs, so this is a small part of what's kept free.
  tried.add(left, whole: applied, max_weight: state.standing_weight)
}

// ## For the claims

pub spec fn covers_rule(newcomers: Newcomers, state: State, name: Word) -> Bool {
  every other: Line {
    if is_live(state, other) and other.source == :derived(name) {
      newcomers.covers(state, other.statement)
    }
  }
}

// If the rule's premises stand with these values, its conclusion is covered.
spec fn covers_conclusion(
  newcomers: Newcomers,
  state: State,
  applied: Rule,
  values: Bindings,
) -> Bool {
  every concluded: Statement {
    if join.all_stand(state, applied.premises, values)
        and applied.conclusion.gives(values, concluded) {
      newcomers.covers(state, concluded)
    }
  }
}

pub spec fn covers_tried(newcomers: Newcomers, state: State, tried: Tried) -> Bool {
  every finished: Rule {
    every values: Bindings {
      if tried.has(finished) { covers_conclusion(newcomers, state, finished, values) }
    }
  }
}
