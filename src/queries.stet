// The requests that only read. Each returns its whole reply.
import ./history { Cause, EventNumber, History }
import ./line { Line }
import ./protocol { Query }
import ./refusal { Refusal }
import ./state { State }
import ./statement { Statement, Word }

// A page of events ends once it reaches either limit. An explanation is never cut short.
pub data PageLimits { events: Size = 1_000, bytes: Size = 256 << 10 }

pub fn answer(state: State, query: Query, limits: PageLimits) -> Text {
  match query {
    :why(statement) => why(state, statement)
    :collect(cursor, predicates) => collect(state.history, cursor, predicates, limits)
  }
}

fn why(state: State, statement: Statement) -> Text {
  if not state.stands(statement) { return "OK unsupported" }
  lines = line.explain(
    statement,
    premise => state.line_of(premise) else panic("the premises of what stands also stand"),
  )
  "{written(lines)}OK stands"
}

fn collect(past: History, cursor: EventNumber, predicates: Set<Word>, limits: PageLimits) -> Text {
  if cursor > past.last_event { fail Refusal.ahead }

  var page = "", last_sent = cursor
  for sent, (number, event) in past.events_after(cursor, predicates, limits.events + 1) {
    if sent == limits.events or page.size >= limits.bytes { return "{page}OK more {last_sent}" }
    page.add("{event.kind.name.upper_ascii()} {event.statement} {number}\n")
    page.add("CAUSE {event.change} {written_cause(event.cause)}\n")
    page.add(written(past.explain(event)))
    last_sent = number
  }

  "{page}OK done {past.last_event}"
}

fn written(lines: [Line]) -> Text { lines.map(found => "{found.written()}\n").join("") }

fn written_cause(cause: Cause) -> Text {
  match cause {
    :asserted((agency, id), version) => "ASSERT {agency} {id} {version}"
    :retracted((agency, id), version) => "RETRACT {agency} {id} {version}"
    :rules => "RULES"
  }
}
