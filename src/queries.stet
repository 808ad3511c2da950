// The requests that only read. Each returns its whole reply.
import ./echoes
import ./history { Cause, EventNumber, History }
import ./line { Line }
import ./meaning { is_grounded, is_live }
import ./mine
import ./protocol { Query }
import ./refusal { Refusal }
import ./search/live_lines { LiveLines }
import ./state { State }
import ./statement { Statement, Word }

// A page of events or lines ends once it reaches either limit. An explanation is never cut short.
pub data PageLimits { items: Size = 1_000, bytes: Size = 256 << 10 }

pub fn answer(state: State, peer: Word, query: Query, limits: PageLimits) -> Text {
  match query {
    :why(statement) => why(state, statement)
    :support(statement, skip) => list_support(state, statement, skip, limits)
    :collect(cursor, predicates) => collect(state.history, cursor, predicates, limits)
    :mine(status, after) => mine.answer(state, mine.Asked { agency: peer, status, after }, limits)
  }
}

fn why(state: State, statement: Statement) -> Text {
  if not state.stands(statement) { return "OK unsupported" }
  "{written(explanation(state, statement))}OK stands"
}

fn explanation(state: State, statement: Statement) -> List<Line> {
  claim if is_grounded(state) { result.first()?.statement == statement }

  // Each line is true now, and each of its premises has a line that's lower down. So following
  // them can only end at original facts.
  claim every found in result {
    if is_grounded(state) {
      is_live(state, found)
        and state.line_of(found.statement) == found
        and every premise in found.premises {
          any below in result { below.statement == premise }
        }
    }
  }

  line.explain(statement, asked => state.line_of(asked))
}

fn list_support(state: State, statement: Statement, skip: Int, limits: PageLimits) -> Text {
  var lines = List<Line>(), passed = 0, bytes = 0, has_more = false
  var live = LiveLines(state, statement)
  while live.next_distinct() is some(found) {
    has_more = lines.size == limits.items or bytes >= limits.bytes
    if has_more { break }
    passed += 1
    if passed > skip {
      bytes += found.written().size
      lines.push(found)
    }
  }

  var page = ""
  for at, is_echo in echoes.are_echoes(state, statement, lines) {
    page.add("{if is_echo { "ECHO" } else { "INDEPENDENT" }} {lines[at].written()}\n")
  }

  "{page}OK {if has_more { "more" } else { "done" }} {passed}"
}

fn collect(past: History, cursor: EventNumber, predicates: Set<Word>, limits: PageLimits) -> Text {
  if cursor > past.last_event { fail Refusal.ahead }

  var page = "", last_sent = cursor
  for sent, (number, event) in past.events_after(cursor, predicates, limits.items + 1) {
    if sent == limits.items or page.size >= limits.bytes { return "{page}OK more {last_sent}" }
    page.add("{event.kind.name.upper_ascii()} {event.statement} {number}\n")
    page.add("CAUSE {event.change} {written_cause(event.cause)}\n")
    page.add(written(past.explain(event)))
    last_sent = number
  }

  "{page}OK done {past.last_event}"
}

fn written(lines: [Line]) -> Text { lines.map(found => "{found.written()}\n").join("") }

fn written_cause(cause: Cause) -> Text {
  match cause {
    :asserted((agency, id), version) => "ASSERT {agency} {id} {version}"
    :retracted((agency, id), version) => "RETRACT {agency} {id} {version}"
    :rules => "RULES"
  }
}
