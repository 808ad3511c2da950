// Finds lines of support, and works out what survives the loss of some. Nothing here edits.
import ./assertion { Key, Revision }
import ./grounding { Step }
import ./line { Line }
import ./state { State }
import ./statement { Statement }

pub fn is_live(state: State, line: Line) -> Bool {
  line.premises.all(premise => state.stands(premise))
}

fn asserted_line(key: Key, revision: Revision) -> Line {
  line.of_revision(key, revision) else panic("a retraction isn't indexed")
}

// Visits the live lines for a statement, until `visit` returns false.
fn visit_lines_for(state: State, statement: Statement, visit: fn(Line) -> Bool) {
  for row in state.revisions.all_with_key(it => it.statement, statement) {
    found = asserted_line(row.key(), row.value())
    if is_live(state, found) and not visit(found) { return }
  }
}

// Returns live lines that have this premise, including one for each statement that it lets stand.
pub fn consequences(state: State, premise: Statement) -> List<Line> {
  state.revisions
    .all_with_key(it => it.premise, premise)
    .map(row => asserted_line(row.key(), row.value()))
    .filter(found => is_live(state, found))
}

// Returns these statements, and all whose explanations lead through one of them. Any other has a
// chain of support that doesn't need them.
pub fn with_dependents(state: State, statements: [Statement]) -> Set<Statement> {
  var found = Set.of(statements), to_visit = copy statements
  while to_visit.pop() is some(premise) {
    for dependent in state.standing.all_with_key(it => it.premise, premise).keys() {
      if found.add(dependent) { to_visit.push(dependent) }
    }
  }

  found
}

// Returns a line for each doubted statement that's still grounded, with premises before what rests
// on them. Doubted statements can't vouch for each other, which is how a circle falls.
pub fn survivors(state: State, doubted: Set<Statement>) -> List<Line> {
  var lines = List<Line>(), steps = List<Step>()
  for statement in doubted {
    visit_lines_for(state, statement, found => {
      needs = found.premises.filter(premise => doubted.has(premise))
      is_enough = needs.is_empty()
      lines.push(found)
      steps.push(Step { statement, needs })
      not is_enough
    })
  }

  grounding.ground(steps).map(at => lines[at])
}
