// A portal with no network or disk, for the other tests.
import server/saved_state
import ./configuration
import ./protocol
import ./queries { PageLimits }
import ./quota { Quotas }
import ./revise
import ./rule
import ./state { State }
import ./statement { Word }
import ./weight

pub data Portal {
  state: State = State.new(),
  quotas: Quotas = Quotas {},
  page: PageLimits = PageLimits {},
}

// Returns the reply that a peer would get from talk.stet. A refused request's draft is discarded.
pub fn Portal.send(edit self, peer: Word, request: Str) -> Text {
  var draft = copy @state
  reply = @respond(edit draft, peer, request) catch reason { return protocol.refusal_reply(reason) }
  @commit(draft)
  reply
}

fn Portal.respond(self, edit draft: State, peer: Word, request: Str) -> Text {
  match protocol.parse(request) {
    :query(query) => queries.answer(draft, peer, query, @page)
    :submit(id, revision) => {
      verdict = revise.submit(edit draft, (peer, id), revision, @quotas)
      protocol.write_reply(verdict, peer, revision, draft.trust)
    }
    :forget(id) => {
      revise.forget(edit draft, (peer, id))
      "OK forgotten"
    }
  }
}

// Changes the rules and who is trusted, as a restart with this file does.
pub fn Portal.configure(edit self, text: Str) {
  file = rule.parse_file(text)
  var draft = copy @state
  configuration.apply(edit draft, file.rules, file.trust, @quotas)
  @commit(draft)
}

fn Portal.commit(edit self, take draft: State) {
  expect broken_rule(@state, draft) is none
  expect draft.standing_weight == draft.standing.all().values().sum(row => weight.of_line(row.line))
  @state = draft
}

// Returns the name of the first of the store's rules that this change breaks.
pub fn broken_rule(before: State, after: State) -> Text? {
  var tx = saved_state.fake_tx("", Moment.epoch())
  saved_state.run_rules(before, after, edit tx)
  (tx.broken_rule?.text()).map(line => copy Str(line))
}

// Sends requests that all have to be applied.
pub fn Portal.apply(edit self, peer: Word, requests: [Str]) {
  for request in requests { expect @send(peer, request) == "OK applied" }
}

// Lists the statements that stand, in alphabetical order.
pub fn Portal.standing(self) -> Text { @state.standing.all().keys().join(" ") }

// Shortens a reply to COLLECT to the first line of each event, and the OK that ends it.
pub fn headlines(reply: Str) -> Text {
  reply.lines().filter(line => line.cut(' ').0 is "GAINED" | "LOST" | "OK").join(", ")
}
