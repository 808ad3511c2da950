// Makes newcomers stand, and then all that follows from them.
import ./line { Line }
import ./meaning { is_grounded, is_live, is_right }
import ./refusal { Refusal }
import ./search/consequences
import ./search/newcomers { Newcomers }
import ./search/tried { Tried }
import ./state { State }
import ./statement { Statement }

// Makes the newcomers stand, and then whatever follows from them, a round at a time.
pub fn derive(edit state: State, take first: Newcomers, max_weight: Int?) {
  proved require first.are_for(state)
  claim if succeeds and is_right_but_for(old state, first) { is_right(state) }
  claim state.is_weighed_since(old state)
  claim if max_weight is some(limit) { fails or state.standing_weight <= limit } else { succeeds }

  spec was_right = is_right_but_for(state, first)
  var round = first
  while not round.lines.is_empty() {
    // Once a round is empty, nothing is left that's wrong.
    invariant if was_right { is_right_but_for(state, round) }

    round = admit(edit state, round, max_weight)
  }

  // A statement may also have moved to a heavier line.
  if max_weight is some(limit) and state.standing_weight > limit { fail Refusal.full }
}

// Makes one round of newcomers stand, and returns the next.
pub fn admit(edit state: State, round: Newcomers, max_weight: Int?) -> Newcomers {
  proved require round.are_for(state)
  claim if succeeds { result.are_for(state) }
  claim if succeeds and is_right_but_for(old state, round) { is_right_but_for(state, result) }

  // The same goes for a dry run that leaves one statement out.
  claim if is_grounded(old state) { is_grounded(state) }
  claim every statement: Statement { state.holds(statement) == round.covers(old state, statement) }
  claim every omitted: Statement {
    if succeeds and covers_all_but(round, old state, omitted) {
      covers_all_but(result, state, omitted)
    }
  }

  claim state.is_weighed_since(old state)
  claim if max_weight is none { succeeds }

  for _, found in round.lines {
    invariant every statement: Statement {
      state.holds(statement)
        == ((old state).holds(statement)
          or (round.lines.has(statement) and not _rest.has(statement)))
    }

    invariant if is_grounded(old state) { is_grounded(state) }

    state.stand_by(found)
  }

  var next = Newcomers(room_left(state, max_weight)), tried = Tried()
  for statement, _ in round.lines {
    invariant next.are_for(state) and (next.room is none) == (max_weight is none)
    invariant consequences.covers_tried(next, state, tried)
    invariant every other: Line {
      every premise in other.premises {
        if is_live(state, other) and round.lines.has(premise) and not _rest.has(premise) {
          next.covers(state, other.statement)
        }
      }
    }

    consequences.add_for_statement(edit next, state, statement, edit tried)
  }

  next
}

// A `max_weight` of none is unlimited, and so is the room then.
pub fn room_left(state: State, max_weight: Int?) -> Int? {
  (try max_weight) - state.standing_weight
}

// All that's wrong is that the newcomers don't stand yet.
pub spec fn is_right_but_for(state: State, newcomers: Newcomers) -> Bool {
  is_grounded(state) and every other: Line {
    if is_live(state, other) { newcomers.covers(state, other.statement) }
  }
}

// All that follows directly from what stands is covered, apart from `omitted`.
pub spec fn covers_all_but(newcomers: Newcomers, state: State, omitted: Statement) -> Bool {
  every other: Line {
    if is_live(state, other) and other.statement != omitted {
      newcomers.covers(state, other.statement)
    }
  }
}
