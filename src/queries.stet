// The requests that only read. Each returns its whole reply.
import ./line
import ./protocol { Query }
import ./state { State }
import ./statement { Statement }

pub fn answer(state: State, query: Query) -> Text {
  match query {
    :why(statement) => why(state, statement)
  }
}

fn why(state: State, statement: Statement) -> Text {
  if not state.stands(statement) { return "OK unsupported" }
  lines = line.explain(
    statement,
    premise => state.line_of(premise) else panic("the premises of what stands also stand"),
  )
  "{lines.map(found => found.written()).join("\n")}\nOK stands"
}
