// Chooses a new line for a statement that has lost its own. Any live line would be right, so the
// choice only decides which explanation is shown, and how much work is done now and later.
//
// 1. If a write ends the assertion that a statement stands by, `lower_line` is tried. If it finds a
//    line, the statement moves to that, and nothing that depends on it is touched.
// 2. Otherwise, or if a restart ended the line, the statement is withdrawn with all that depends on
//    it. Each of those then gets what `draw` chooses among the lines that are still live:
//    - If its first live assertion is an original fact, it's that.
//    - If it has other live assertions, they draw lots.
//    - If it has none, it's a line of the first rule that gives it one. That rule's search begins
//      at a random candidate for each premise, which is what join.stet's `:drawn` start means.
// 3. One that has no live line yet may get one as the others come back. It then takes the first
//    that consequences.stet finds, as a new statement does.
//
// If each took its first line in step 2, an agency that retracted its spare facts in order would
// move every one of them each time. Drawing spreads them over the spares.
import fnv
import splitmix
import ../line { Line }
import ../meaning { is_live }
import ../state { State }
import ../statement { Statement }
import ./live_lines { LiveLines }

// A rule may give a statement very many lines, and `lower_line` is only a shortcut.
const max_lines_tried = 100

// Looks for a live line whose premises are all lower down than the statement, and so can't
// depend on it.
pub fn lower_line(state: State, statement: Statement) -> Line? {
  claim if result is some(found) {
    found.statement == statement
      and is_live(state, found)
      and every premise in found.premises { state.is_lower(premise, than: statement) }
  }

  var live = LiveLines(state, statement)
  for _ in 0..max_lines_tried {
    found = try live.next()
    if found.premises.all(premise => state.is_lower(premise, than: statement)) { return found }
  }

  none
}

// Returns one of the statement's live lines, and the same one whenever the state is the same.
pub fn draw(state: State, statement: Statement) -> Line? {
  claim if result is some(found) { found.statement == statement and is_live(state, found) }
  claim every line: Line {
    if line.statement == statement and is_live(state, line) { result is not none }
  }

  var live = LiveLines(state, statement, :drawn)
  var chosen = try live.next()
  if chosen.premises.is_empty() { return chosen }

  // A rule's line has been drawn already. An assertion draws lots with those that come after it.
  while live.next_asserted() is some(found) {
    if lot_of(found) < lot_of(chosen) { chosen = found }
  }

  chosen
}

fn lot_of(found: Line) -> u64 { splitmix.mix(fnv.hash_64(found.written())) }
