// What a search has found that's about to stand.
import ../line { Line }
import ../meaning { is_current, is_live }
import ../refusal { Refusal }
import ../state { State }
import ../statement { Statement }
import ../weight
import ./replacement

// A live line for each of some statements that don't stand yet. A rule can multiply statements, so
// the search for them fails as soon as they weigh more than there's room for. A room of none is
// unlimited.
pub type Newcomers { pub readonly room: Int?, pub readonly lines: Map<Statement, Line> = Map() }

// Each is live, and none stands yet.
pub spec fn Newcomers.are_for(self, state: State) -> Bool {
  every statement, found in @lines {
    found.statement == statement and is_live(state, found) and not state.holds(statement)
  }
}

// The statement stands, or is about to.
pub spec fn Newcomers.covers(self, state: State, statement: Statement) -> Bool {
  state.holds(statement) or @lines.has(statement)
}

// None has been dropped, and those that were added are live and don't stand yet.
pub spec fn Newcomers.grew_from(self, earlier: Newcomers, state: State) -> Bool {
  (every statement, _ in earlier.lines { @lines.has(statement) })
    and (not earlier.are_for(state) or @are_for(state))
    and (@room is none) == (earlier.room is none)
}

pub fn Newcomers.new(room: Int?) -> Newcomers { Newcomers { room } }

pub fn Newcomers.add_if_live(edit self, state: State, found: Line) {
  proved require is_current(state, found)
  claim @grew_from(old self, state)
  claim if @room is none { succeeds }
  claim if succeeds and is_live(state, found) { @covers(state, found.statement) }

  if state.stands(found.statement) or not state.all_stand(found.premises) { return }
  @add(found)
}

// Adds each of these statements that has a live line.
pub fn Newcomers.add_supported(edit self, state: State, statements: Set<Statement>) {
  claim @grew_from(old self, state)
  claim if @room is none { succeeds }
  claim every other: Line {
    if succeeds and is_live(state, other) and statements.has(other.statement) {
      @covers(state, other.statement)
    }
  }

  for statement in statements {
    invariant every other: Line {
      if is_live(state, other) and statements.has(other.statement) {
        _rest.has(other.statement) or @covers(state, other.statement)
      }
    }

    if replacement.draw(state, statement) is some(found) { @add_if_live(state, found) }
  }
}

pub fn Newcomers.leave_out(edit self, statement: Statement) { @lines.swap_remove(statement) }

// The line has to be live, and its statement mustn't stand.
internal fn Newcomers.add(edit self, found: Line) {
  if @lines.has(found.statement) { return }
  if @room is some(room) {
    if weight.of_line(found) > room { fail Refusal.full }
    @room = room - weight.of_line(found)
  }

  @lines[found.statement] = found
}
