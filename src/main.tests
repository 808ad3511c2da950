// The helpers for the tests in scenes/, which run the real main on a simulated network, disk and
// clock. Each begins on an empty store.
import server/scenarios { start, write_bytes }
import ./portal { headlines }

pub const peers = ["registry", "tax", "energy"]

const one_rule = "heating: discount(?home) IF lives_in(?home,north)"

pub const sample_rules = """
  heating: discount(?home,heating) IF lives_in(?home,?district) cold(?district) low_income(?home)
  hardship: discount(?home,heating) IF hardship(?home)
  transit: discount(?home,transit) IF low_income(?home)
  """

// Lines to go after the sample rules. Under both, only rules can conclude a discount.
pub const one_source = "SOURCE low_income tax\nSOURCE discount"
pub const two_sources = "SOURCE low_income tax energy\nSOURCE discount"

pub fn token_of(peer: Str) -> Text { "the-test-token-of-{peer}" }

pub fn tokens_for(names: [Str]) -> Text {
  "PEERS={names.map(peer => "{peer}:{token_of(peer)}").join(",")}"
}

pub fn with_server(rules: Str = one_rule, scenario: fn()) {
  scenarios.run(
    main,
    settings: ["--listen", "127.0.0.1:8090", "--rules", "rules.txt", tokens_for(peers)],
    files: [("rules.txt", rules)],
    scenario,
  )
}

// Restarts the portal with the sample rules, and then these lines.
pub fn restart_with(lines: Str, token_holders: [Str] = peers) {
  scenarios.write_file("rules.txt", "{sample_rules}\n{lines}")
  start([tokens_for(token_holders)])
}

// Sends a request on a new connection. Returns the reply, which is empty if there wasn't one.
pub fn send(peer: Str, request: Str) -> Text {
  connection = "{peer}: {request}"
  greeting = "OK {peer}\n"
  reply = scenarios.write_bytes_until(
    connection,
    "AUTH {token_of(peer)}\n{request}\n",
    10s,
    so_far => so_far.bytes().size > greeting.size,
  )
  scenarios.close(connection)
  reply.bytes().utf8_lossy().trim_prefix(greeting).trim_end()
}

// Sends requests that all have to be applied.
pub fn apply(peer: Str, requests: [Str]) {
  for request in requests { expect send(peer, request) == "OK applied" }
}

// Opens a connection that stays open, under this name.
pub fn sign_in(connection: Str, peer: Str) {
  expect ask_on(connection, "AUTH {token_of(peer)}") == "OK {peer}"
}

// Sends a request on a connection that stays open. Returns what arrives before the next pause.
pub fn ask_on(connection: Str, request: Str, timeout: Duration = 10s) -> Text {
  reply = write_bytes(connection, "{request}\n", timeout).bytes().utf8_lossy()
  expect reply.is_empty() or reply.ends_with("\n")
  reply.trim_suffix("\n")
}

// Returns the headlines of what a peer collects, for one predicate or for all.
pub fn events_after(cursor: Int, predicate: Str = "") -> Text {
  headlines(send("energy", "COLLECT {cursor} {predicate}"))
}
