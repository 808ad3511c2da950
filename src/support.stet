// Finds lines of support, and works out what survives the loss of some. Nothing here edits.
import ./grounding { Step }
import ./join { Search }
import ./line { Line }
import ./live_lines { LiveLines }
import ./refusal { Refusal }
import ./rule { Bindings, Rule }
import ./state { State }
import ./statement { Statement, Word }

// ## Gaining support

// A live line for each of some statements that don't stand yet. A rule can multiply statements, so
// the search for them fails as soon as they weigh more than there's room for.
pub type Newcomers { room: Int, pub readonly lines: Map<Statement, Line> = Map() }

pub fn Newcomers.new(room: Int) -> Newcomers { Newcomers { room } }

pub fn Newcomers.add_if_live(edit self, state: State, found: Line) {
  if state.stands(found.statement) or not state.all_stand(found.premises) { return }
  if not @add(found) { fail Refusal.full }
}

// Adds what follows directly from a statement that has begun to stand.
pub fn Newcomers.add_consequences(edit self, state: State, premise: Statement) {
  for row in state.revisions.all_with_key(it => it.premise, premise) {
    found = line.of_revision(row.key(), row.value()) else panic("a retraction isn't indexed")
    @add_if_live(state, found)
  }

  for (name, applied) in state.rulebook.all().to_list() {
    for pattern in applied.premises {
      @add_conclusions(state, name, applied, pattern.bind(premise, Map()) else continue)
    }
  }
}

// Adds what a rule concludes from these bindings.
pub fn Newcomers.add_conclusions(
  edit self,
  state: State,
  name: Word,
  applied: Rule,
  bindings: Bindings,
) {
  var search = Search(state, applied.premises, bindings)
  while search.next_new_conclusion(applied.conclusion) is some(complete) {
    if not @add(line.of_rule(name, applied, complete)) { fail Refusal.full }
  }
}

fn Newcomers.add(edit self, found: Line) -> Bool {
  if @lines.has(found.statement) { return true }
  @room -= found.weight()
  @lines[found.statement] = found
  @room >= 0
}

// ## Losing support

// Returns these statements, and all whose explanations lead through one of them. Any other has a
// chain of support that doesn't need them.
pub fn with_dependents(state: State, statements: [Statement]) -> Set<Statement> {
  var found = Set.of(statements), to_visit = copy statements
  while to_visit.pop() is some(premise) {
    for dependent in state.standing.all_with_key(it => it.premise, premise).keys() {
      if found.add(dependent) { to_visit.push(dependent) }
    }
  }

  found
}

// Returns a line for each doubted statement that's still grounded, with premises before what rests
// on them. Doubted statements can't vouch for each other, which is how a circle falls.
// The statement in `without` is taken to have no lines at all.
pub fn survivors(state: State, doubted: Set<Statement>, without: Statement? = none) -> List<Line> {
  var lines = List<Line>(), steps = List<Step>()
  for statement in doubted {
    if without == statement { continue }
    var live = LiveLines(state, statement)
    while live.next() is some(found) {
      needs = found.premises.filter(premise => doubted.has(premise))
      is_enough = needs.is_empty()
      lines.push(found)
      steps.push(Step { statement, needs })
      if is_enough { break }
    }
  }

  grounding.ground(steps).map(at => lines[at])
}

// Returns this statement, and all that would be withdrawn along with it.
pub fn falling_with(state: State, statement: Statement) -> Set<Statement> {
  var falling = with_dependents(state, [statement])
  for survivor in survivors(state, falling, without: statement) {
    falling.swap_remove(survivor.statement)
  }

  falling
}
