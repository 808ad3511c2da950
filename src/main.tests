// These tests run the real main on a simulated network, disk and clock.
import tasks
import server/scenarios { power_loss, send_sigterm, set_disk_fault, start, wait, write_bytes }
import ./portal { headlines }

with scenarios

const peers = ["registry", "tax", "energy"]

const one_rule = "heating: discount(?home) IF lives_in(?home,north)"

fn token_of(peer: Str) -> Text { "the-test-token-of-{peer}" }

fn tokens_for(names: [Str]) -> Text {
  "PEERS={names.map(peer => "{peer}:{token_of(peer)}").join(",")}"
}

fn with_server(rules: Str = one_rule, scenario: fn()) {
  scenarios.run(
    main,
    settings: ["--listen", "127.0.0.1:8090", "--rules", "rules.txt", tokens_for(peers)],
    files: [("rules.txt", rules)],
    scenario,
  )
}

// Sends a request on a new connection. Returns the reply, which is empty if there wasn't one.
fn send(peer: Str, request: Str) -> Text {
  connection = "{peer}: {request}"
  greeting = "OK {peer}\n"
  reply = scenarios.write_bytes_until(
    connection,
    "AUTH {token_of(peer)}\n{request}\n",
    10s,
    so_far => so_far.bytes().size > greeting.size,
  )
  scenarios.close(connection)
  reply.bytes().utf8_lossy().trim_prefix(greeting).trim_end()
}

// Sends requests that all have to be applied.
fn apply(peer: Str, requests: [Str]) {
  for request in requests { expect send(peer, request) == "OK applied" }
}

// Opens a connection that stays open, under this name.
fn sign_in(connection: Str, peer: Str) {
  expect ask_on(connection, "AUTH {token_of(peer)}") == "OK {peer}"
}

// Sends a request on a connection that stays open. Returns what arrives before the next pause.
fn ask_on(connection: Str, request: Str, timeout: Duration = 10s) -> Text {
  reply = write_bytes(connection, "{request}\n", timeout).bytes().utf8_lossy()
  expect reply.is_empty() or reply.ends_with("\n")
  reply.trim_suffix("\n")
}

// Returns the headlines of what a peer collects, for one predicate or for all.
fn events_after(cursor: Int, predicate: Str = "") -> Text {
  headlines(send("energy", "COLLECT {cursor} {predicate}"))
}

test "nothing runs until a peer has signed in" {
  with_server(() => {
    first_line = each("AUTH wrong", "AUTH ", "AUTH registry", "ASSERT r1 1 a(x)", "")
    reply = write_bytes("stranger", "{first_line}\nASSERT r1 1 a(x)\n", 10s)
    expect reply.bytes() == "ERR denied\n" and reply.is_closed()
  })
}

test "a line that isn't a command closes the connection, but a bad argument doesn't" {
  with_server(() => {
    sign_in("tax", "tax")
    reply = write_bytes("tax", "ASSERT\nHELLO\nASSERT t1 1 a(x)\n", 10s)
    expect reply.bytes() == "ERR bad\nERR unknown\n" and reply.is_closed()
    expect send("tax", "A".repeat(20_000)) == "ERR long"
  })
}

test "the latest version of an assertion counts, even after a power failure" {
  with_server(() => {
    expect send("registry", "ASSERT r1 2 lives_in(h17,north)") == "OK applied"
    power_loss()
    start([])
    expect send("registry", "ASSERT r1 1 lives_in(h17,east)") == "OK stale"
    expect send("registry", "ASSERT r1 2 lives_in(h17,north)") == "OK repeated"
    expect send("registry", "ASSERT r1 2 lives_in(h17,south)") == "ERR conflict"
    expect send("registry", "ASSERT r1 3 lives_in(h17,south)") == "OK applied"
  })
}

test "when two assertions race for one version, only one is applied" {
  with_server(() => {
    replies =
      simulate(only: [], () => tasks.map_index(2, i => send("tax", "ASSERT t1 1 band(h17,{i})")))
    expect replies.sorted() == ["ERR conflict", "OK applied"]
  })
}

test "an assertion that arrives after its retraction is ignored, even after a power failure" {
  with_server(() => {
    expect send("registry", "RETRACT r1 2") == "OK applied"
    power_loss()
    start([])
    expect send("registry", "ASSERT r1 1 lives_in(h17,north)") == "OK stale"
    expect send("registry", "ASSERT r1 2 lives_in(h17,north)") == "OK stale"
    expect send("registry", "ASSERT r1 3 lives_in(h17,north)") == "OK applied"
    expect send("registry", "RETRACT r1 2") == "OK stale"
  })
}

test "a delayed assertion is ignored after its id is forgotten, even after a power failure" {
  with_server(() => {
    expect send("registry", "RETRACT r1 2") == "OK applied"
    expect send("registry", "FORGET r1") == "OK forgotten"
    power_loss()
    start([])
    expect send("registry", "ASSERT r1 1 lives_in(h17,north)") == "OK stale"
    expect send("registry", "MINE ALL") == "OK done"
    expect send("registry", "ASSERT r1 3 lives_in(h17,north)") == "OK applied"
  })
}

test "an agency's retraction doesn't touch another's assertion with the same id" {
  with_server(() => {
    expect send("registry", "ASSERT 1 1 lives_in(h17,north)") == "OK applied"
    expect send("tax", "RETRACT 1 9") == "OK applied"
    expect send("registry", "ASSERT 1 1 lives_in(h17,north)") == "OK repeated"
  })
}

test "each connection writes under its own name, and can't sign in again as another" {
  with_server(() => {
    for peer in peers { sign_in(peer, peer) }

    replies =
      simulate(only: [], () => tasks.map(peers, peer => ask_on(peer, "ASSERT 1 1 by({peer})")))
    expect replies.all(reply => reply == "OK applied")

    again = write_bytes("tax", "AUTH {token_of("registry")}\nRETRACT 1 1\n", 10s)
    expect again.bytes() == "ERR unknown\n" and again.is_closed()
    for peer in peers {
      expect send("energy", "WHY by({peer})") == "FACT by({peer}) {peer} 1 1\nOK stands"
    }
  })
}

test "the configured rules are applied" {
  with_server(() => {
    expect send("registry", "ASSERT r1 1 lives_in(h17,north)") == "OK applied"
    expect send("energy", "WHY discount(h17)") == """
      DERIVED discount(h17) heating BECAUSE lives_in(h17,north)
      FACT lives_in(h17,north) registry r1 1
      OK stands
      """
  })
}

test "when an assertion races its retraction and an echo, nothing is left standing" {
  with_server(() => {
    simulate(only: [], () => {
      _ = tasks.all(
        () => send("registry", "ASSERT r1 1 lives_in(h17,north)"),
        () => send("registry", "RETRACT r1 2"),
        () => send("tax", "ASSERT t1 1 lives_in(h17,north) BECAUSE discount(h17)"),
      )
    })

    expect send("energy", "WHY discount(h17)") == "OK unsupported"
    expect events_after(0, "discount") is "OK done 0"
      | "GAINED discount(h17) 1, LOST discount(h17) 3, OK done 4"
  })
}

test "when two agencies retract their lines at once, the conclusion is lost once" {
  with_server(() => {
    agencies = ["registry", "tax"]
    for peer in agencies {
      expect send(peer, "ASSERT 1 1 lives_in(h17,north)") == "OK applied"
    }

    replies = simulate(only: [], () => tasks.map(agencies, peer => send(peer, "RETRACT 1 1")))
    expect replies == ["OK applied", "OK applied"]
    expect events_after(0, "discount") == "GAINED discount(h17) 1, LOST discount(h17) 3, OK done 4"
  })
}

// This runs many times, each with a different crash, power failure or disk fault.
test "whatever fails, a correction happens whole or not at all, and a confirmed one is kept" {
  with_server(() => {
    expect send("registry", "ASSERT r1 1 lives_in(h17,north)") == "OK applied"
    first = send("energy", "COLLECT 0")
    correction = "ASSERT r1 2 lives_in(h18,north)"
    reply = simulate(() => send("registry", correction))

    // If its connection was reset, it may still be on its way to the disk.
    if reply == "" { wait(10s) }

    was_saved = send("energy", "WHY discount(h17)") == "OK unsupported"
    expect was_saved or (reply != "OK applied" and send("energy", "COLLECT 0") == first)

    // It's always safe to send it again.
    expect send("registry", correction) == if was_saved { "OK repeated" } else { "OK applied" }
    power_loss()
    start([])
    expect events_after(0, "discount")
      == "GAINED discount(h17) 1, LOST discount(h17) 3, GAINED discount(h18) 5, OK done 6"
  })
}

test "when forgetting races a delayed assertion and a new one, only the new one counts" {
  with_server(() => {
    expect send("tax", "RETRACT t1 2") == "OK applied"
    requests = ["FORGET t1", "ASSERT t1 1 a(x)", "ASSERT t1 3 a(y)"]
    replies = simulate(only: [], () => tasks.map(requests, request => send("tax", request)))
    expect replies[0] is "OK forgotten" | "ERR current"
    expect replies[1..] == ["OK stale", "OK applied"]
    expect send("tax", "MINE ALL") == "LIVE t1 3 a(y)\nOK done"
    expect events_after(0) == "GAINED a(y) 1, OK done 1"
  })
}

test "whatever fails, a confirmed FORGET is kept, and the retraction is never lost" {
  with_server(() => {
    expect send("tax", "RETRACT t1 2") == "OK applied"
    reply = simulate(() => send("tax", "FORGET t1"))
    power_loss()
    start([])
    mine = send("tax", "MINE ALL")
    expect mine == "OK done" or (reply != "OK forgotten" and mine == "RETRACTED t1 2\nOK done")
    expect send("tax", "ASSERT t1 1 a(x)") == "OK stale"
  })
}

test "a FORGET that can't be saved isn't confirmed" {
  with_server(() => {
    expect send("tax", "RETRACT t1 2") == "OK applied"
    set_disk_fault(:full)
    expect send("tax", "FORGET t1") == "ERR down"
    expect send("tax", "MINE ALL") == "RETRACTED t1 2\nOK done"

    set_disk_fault(:ok)
    expect send("tax", "FORGET t1") == "OK forgotten"
  })
}

test "a write that can't be saved isn't seen by any peer" {
  with_server(() => {
    set_disk_fault(:full)
    expect send("registry", "ASSERT r1 1 lives_in(h17,north)") == "ERR down"
    expect send("energy", "COLLECT 0") == "OK done 0"

    set_disk_fault(:ok)
    expect send("registry", "ASSERT r1 1 lives_in(h17,north)") == "OK applied"
  })
}

// The library only throttles public addresses, and a scene's clients are local.
test "wrong guesses don't lock out a real token" {
  with_server(() => {
    replies = tasks.map_index(100, i => write_bytes("{i}", "AUTH {i}\n", 10s).bytes().utf8_lossy())
    expect Set.of(replies).keys().sorted() == ["ERR denied\n"]
    expect send("tax", "COLLECT 0") == "OK done 0"
  })
}

test "a shutdown waits for a write that has begun" {
  with_server(() => {
    set_disk_fault(:slow(1s))
    (reply, _) = tasks.all(
      () => {
        sign_in("tax", "tax")
        write_bytes("tax", "ASSERT t1 1 a(x)\n", 10s)
      },
      () => {
        wait(500ms)
        send_sigterm()
      },
    )
    expect reply.bytes() == "OK applied\n"
  })
}

test "writes that wait minutes for each other and the disk are all saved" {
  set_time_limit(120s)
  with_server(() => {
    for peer in peers { sign_in(peer, peer) }

    sync_time = each(20s, 45s, 150s)
    set_disk_fault(:slow(sync_time))
    replies = tasks.map(peers, peer => ask_on(peer, "ASSERT 1 1 by({peer})", 10m))
    set_disk_fault(:ok)

    // The portal sends one again itself if it's still behind another after 90 s.
    expect replies.all(
      reply => reply == "OK applied" or (sync_time > 20s and reply == "OK repeated")
    )
    power_loss()
    start([])
    expect events_after(0).count("GAINED by(") == 3 and events_after(3) == "OK done 3"
  })
}

test "a peer that doesn't take its reply holds up its own reads, and nothing else" {
  with_server(() => {
    // Each reply is more than the network holds.
    long = List.filled(8, "v".repeat(64)).join(",")
    var requests: List<Text> = ["ASSERT ground 1 s0({long})"]
    for i in 0..150 {
      requests.push("ASSERT link{i} 1 s{i + 1}({long}) BECAUSE s{i}({long})")
      requests.push("ASSERT echo{i} 1 s0({long}) BECAUSE s{i}({long})")
    }

    for request in requests { expect send("registry", request) == "OK applied" }

    query = each("WHY s150({long})", "SUPPORT s0({long})", "COLLECT 0")
    sign_in("slow", "tax")
    sign_in("next", "tax")
    _ = write_bytes("slow", "{query}\n", 0s)
    wait(1s)
    expect write_bytes("next", "WHY a(x)\n", 1s).bytes() == ""
    expect send("energy", "WHY a(x)") == "OK unsupported"
    expect send("tax", "RETRACT t1 1") == "OK applied"

    scenarios.close("slow")
    expect write_bytes("next", "", 10s).bytes() == "OK unsupported\n"
  })
}

test "a reply isn't held back for the requests that were sent after it" {
  with_server(() => {
    sign_in("tax", "tax")
    set_disk_fault(:slow(1s))
    batch = List.filled_by(30, i => "RETRACT t{i} 1\n").join("")
    expect write_bytes("tax", batch, 10s).bytes() == "OK applied\n"
    set_disk_fault(:ok)
  })
}

// ## Trust

const sample_rules = """
  heating: discount(?home,heating) IF lives_in(?home,?district) cold(?district) low_income(?home)
  hardship: discount(?home,heating) IF hardship(?home)
  transit: discount(?home,transit) IF low_income(?home)
  """

// Restarts the portal with the sample rules, and then these lines.
fn restart_with(lines: Str, token_holders: [Str] = peers) {
  scenarios.write_file("rules.txt", "{sample_rules}\n{lines}")
  start([tokens_for(token_holders)])
}

fn expect_mistake(lines: Str, line_number: Int, token_holders: [Str] = peers) {
  if scenarios.program_is_running() { send_sigterm() }
  since = scenarios.checkpoint()
  restart_with(lines, token_holders)
  expect since.exit_codes() == [2] and since.was_logged("line {line_number}:")
}

test "the file may name an agency that has a token or has used an id, and no other" {
  with_server(() => {
    expect send("tax", "RETRACT t1 1") == "OK applied"
    expect send("registry", "ASSERT r1 1 a(x)") == "OK applied"
    keyword = each("SOURCE b registry", "DISTRUST")
    stranger = each("energy", "ta", "Tax")
    expect_mistake("SOURCE a\n{keyword} {stranger}\nDISTRUST {stranger}", 5, ["registry"])

    restart_with("{keyword} tax\nSOURCE c new", ["registry", "new"])
    expect send("registry", "COLLECT 1") == "OK done 1"
  })
}

test "the file may still name an agency that has no token and has forgotten all of its ids" {
  with_server(() => {
    expect send("tax", "RETRACT t1 1") == "OK applied"
    expect send("tax", "FORGET t1") == "OK forgotten"
    expect_mistake("DISTRUST tax\nDISTRUST ta", 5, ["registry"])
    restart_with("DISTRUST tax", ["registry"])
    expect send("registry", "COLLECT 0") == "OK done 0"
  })
}

test "whatever fails during a restart, a change of trust is told once, and loses no assertion" {
  with_server(() => {
    expect send("tax", "ASSERT t1 1 a(x)") == "OK applied"
    send_sigterm()
    scenarios.write_file("rules.txt", "DISTRUST tax")
    simulate(() => start([]))
    expect events_after(0) == "GAINED a(x) 1, LOST a(x) 2, OK done 2"

    power_loss()
    restart_with("")
    expect events_after(0) == "GAINED a(x) 1, LOST a(x) 2, GAINED a(x) 3, OK done 3"
  })
}

test "a start that can't listen changes nothing, and one that can answers by its own rules" {
  with_server(() => {
    restart_with("")
    expect send("tax", "ASSERT t 1 low_income(h1)") == "OK applied"
    send_sigterm()

    scenarios.listen_at("another program", 8090)
    for file in ["", "{sample_rules}\nDISTRUST tax"] {
      since = scenarios.checkpoint()
      scenarios.write_file("rules.txt", file)
      start([])
      expect since.exit_codes() == [1]
    }

    scenarios.close("another program")
    restart_with("")
    expect send("tax", "COLLECT 2") == "OK done 2"

    scenarios.write_file("rules.txt", "")
    start([])
    expect send("tax", "WHY discount(h1,transit)") == "OK unsupported"
    expect send("tax", "COLLECT 2") == """
      LOST discount(h1,transit) 3
      CAUSE 2 RULES
      DERIVED discount(h1,transit) transit BECAUSE low_income(h1)
      FACT low_income(h1) tax t 1
      OK done 3
      """
  })
}

test "an agency's pages are its own, while others write under the same ids" {
  with_server(() => {
    expect send("tax", "ASSERT 1 1 a(x)") == "OK applied"
    (mine, _, _) = simulate(
      only: [],
      () => tasks.all(
        () => send("tax", "MINE LIVE"),
        () => send("tax", "RETRACT 0 1"),
        () => send("energy", "ASSERT 1 2 b(x)"),
      ),
    )
    expect mine == "LIVE 1 1 a(x)\nOK done"
  })
}

const one_source = "SOURCE low_income tax\nSOURCE discount"
const two_sources = "SOURCE low_income tax energy\nSOURCE discount"

test "only a predicate's sources count, and any other assertion of it is disregarded" {
  with_server("{sample_rules}\n{one_source}", () => {
    expect send("energy", "ASSERT e1 1 low_income(h1)") == "OK disregarded"
    expect send("energy", "ASSERT e1 1 low_income(h1)") == "OK repeated"
    expect send("energy", "ASSERT e2 1 discount(h1,heating) BECAUSE low_income(h1)")
      == "OK disregarded"
    expect send("energy", "COLLECT 0") == "OK done 0"

    apply("tax", ["ASSERT t1 1 low_income(h1)"])
    expect send("tax", "SUPPORT low_income(h1)")
      == "INDEPENDENT FACT low_income(h1) tax t1 1\nOK done 1"
    expect send("tax", "WHY discount(h1,transit)").ends_with("\nOK stands")
    expect send("tax", "WHY discount(h1,heating)") == "OK unsupported"
  })
}

test "a correction that's disregarded still ends the assertion that it corrects" {
  with_server("{sample_rules}\n{two_sources}", () => {
    apply("registry", ["ASSERT r1 1 hardship(h2)"])
    expect send("registry", "WHY discount(h2,heating)").ends_with("\nOK stands")
    expect send("registry", "ASSERT r1 2 low_income(h2)") == "OK disregarded"
    expect events_after(2) == "LOST discount(h2,heating) 3, LOST hardship(h2) 4, OK done 4"
  })
}

test "a new source's kept assertions count from the restart that names it" {
  with_server("{sample_rules}\n{one_source}", () => {
    expect send("energy", "ASSERT e1 1 low_income(h1)") == "OK disregarded"
    expect send("energy", "ASSERT e2 1 discount(h1,heating) BECAUSE low_income(h1)")
      == "OK disregarded"
    apply("energy", ["ASSERT e3 1 tariff(h1) BECAUSE low_income(h1)"])
    apply("tax", ["ASSERT t1 1 low_income(h1)", "RETRACT t1 2"])
    expect events_after(3)
      == "LOST discount(h1,transit) 4, LOST low_income(h1) 5, LOST tariff(h1) 6, OK done 6"

    restart_with(two_sources)
    expect events_after(6)
      == "GAINED discount(h1,transit) 7, GAINED low_income(h1) 8, GAINED tariff(h1) 9, OK done 9"
    expect send("tax", "COLLECT 6 discount") == """
      GAINED discount(h1,transit) 7
      CAUSE 3 RULES
      DERIVED discount(h1,transit) transit BECAUSE low_income(h1)
      FACT low_income(h1) energy e1 1
      OK done 9
      """
  })
}

test "distrust withdraws what has no other source, and leaves past explanations as they were" {
  with_server("{sample_rules}\n{two_sources}", () => {
    apply("energy", ["ASSERT e1 1 low_income(h1)", "ASSERT e3 1 tariff(h1) BECAUSE low_income(h1)"])
    apply("tax", ["ASSERT t1 3 low_income(h1)"])

    restart_with("{two_sources}\nDISTRUST energy")
    expect send("tax", "COLLECT 3") == """
      LOST tariff(h1) 4
      CAUSE 3 RULES
      ASSERTED tariff(h1) energy e3 1 BECAUSE low_income(h1)
      FACT low_income(h1) energy e1 1
      OK done 4
      """
    expect send("tax", "WHY low_income(h1)") == "FACT low_income(h1) tax t1 3\nOK stands"
    expect send("tax", "COLLECT 0 discount") == """
      GAINED discount(h1,transit) 1
      CAUSE 1 ASSERT energy e1 1
      DERIVED discount(h1,transit) transit BECAUSE low_income(h1)
      FACT low_income(h1) energy e1 1
      OK done 4
      """
  })
}

test "what an agency retracts while it's distrusted stays retracted once it's trusted again" {
  with_server("{sample_rules}\n{two_sources}", () => {
    apply("tax", ["ASSERT t1 3 low_income(h1)"])
    apply("energy", ["ASSERT e1 1 low_income(h1)", "ASSERT e3 1 tariff(h1) BECAUSE low_income(h1)"])
    restart_with("{two_sources}\nDISTRUST energy")
    apply("energy", ["RETRACT e3 2"])

    restart_with(two_sources)
    expect send("energy", "ASSERT e3 1 tariff(h1) BECAUSE low_income(h1)") == "OK stale"
    expect events_after(3) == "LOST tariff(h1) 4, OK done 4"
  })
}

test "a mistake about trust refuses the start, and changes nothing" {
  with_server("{sample_rules}\n{two_sources}", () => {
    apply("tax", ["ASSERT t1 1 low_income(h1)"])
    for mistake in ["SOURCE cold enrgy", "SOURCE discount", "DISTRUST"] {
      expect_mistake("{two_sources}\n{mistake}", 6)
    }

    // It's no mistake that a source has lost its token, and its assertions still count.
    restart_with(two_sources, ["registry", "energy"])
    expect send("energy", "WHY low_income(h1)").ends_with("\nOK stands")
    expect send("energy", "COLLECT 2") == "OK done 2"
  })
}

// ## MINE

// Gives energy an id in each state. Tax is the only source of low_income, so e1 is disregarded.
fn with_an_id_in_each_state(scenario: fn()) {
  with_server("{sample_rules}\n{one_source}", () => {
    apply("tax", ["ASSERT t1 1 low_income(h1)"])
    expect send("energy", "ASSERT e1 1 low_income(h1)") == "OK disregarded"
    expect send("energy", "ASSERT e2 1 discount(h1,heating) BECAUSE low_income(h1)")
      == "OK disregarded"
    apply("energy", [
      "ASSERT e3 1 tariff(h1) BECAUSE low_income(h1)",
      "ASSERT e10 1 rebate(h1) BECAUSE meter(h1) low_income(h1)",
      "RETRACT e4 2",
    ])
    scenario()
  })
}

test "MINE shows an agency each of its ids in the form for its state, and shows no other's" {
  with_an_id_in_each_state(() => {
    expect send("energy", "MINE ALL") == """
      DISREGARDED e1 1 low_income(h1)
      WAITING e10 1 rebate(h1) BECAUSE low_income(h1) meter(h1) MISSING meter(h1)
      DISREGARDED e2 1 discount(h1,heating) BECAUSE low_income(h1)
      LIVE e3 1 tariff(h1) BECAUSE low_income(h1)
      RETRACTED e4 2
      OK done
      """
    expect send("energy", "MINE DISREGARDED e1")
      == "DISREGARDED e2 1 discount(h1,heating) BECAUSE low_income(h1)\nOK done"
    expect send("registry", "MINE ALL") == "OK done"
    expect send("registry", "MINE") == "ERR bad" and send("registry", "MINE all") == "ERR bad"
  })
}

test "a page of MINE has 1,000 ids, and a forgotten one takes no place in it" {
  set_time_limit(120s)
  with_server("{sample_rules}\n{two_sources}", () => {
    ids = List.filled_by(1_000, i => "p{i.zero_pad(3)}")
    for id in ids { apply("registry", ["RETRACT {id} 1"]) }
    expect send("registry", "ASSERT r1 2 low_income(h2)") == "OK disregarded"

    retracted = ids.map(id => "RETRACTED {id} 1\n")
    last = "DISREGARDED r1 2 low_income(h2)\n"
    expect send("registry", "MINE RETRACTED") == "{retracted.join("")}OK done"
    expect send("registry", "MINE ALL") == "{retracted.join("")}OK more p999"
    expect send("registry", "MINE ALL p999") == "{last}OK done"

    expect send("registry", "FORGET p000") == "OK forgotten"
    for request in ["MINE ALL", "MINE ALL p000"] {
      expect send("registry", request) == "{retracted[1..].join("")}{last}OK done"
    }
  })
}

// ## FORGET

test "an agency can forget a retracted id or an unused one, but not another agency's" {
  with_server(() => {
    apply("energy", ["RETRACT e3 2", "RETRACT e4 2"])
    for id in ["e4", "e4", "e99"] { expect send("energy", "FORGET {id}") == "OK forgotten" }

    expect send("tax", "FORGET e3") == "OK forgotten"
    expect send("energy", "MINE RETRACTED") == "RETRACTED e3 2\nOK done"
  })
}

test "an id that holds an assertion can't be forgotten, and the connection stays open" {
  with_an_id_in_each_state(() => {
    sign_in("one", "energy")
    for id in ["e1", "e10", "e2", "e3"] { expect ask_on("one", "FORGET {id}") == "ERR current" }
    for bad in ["FORGET", "FORGET e4 2", "FORGET a(x)"] { expect ask_on("one", bad) == "ERR bad" }

    expect ask_on("one", "WHY tariff(h1)").ends_with("\nOK stands")
  })
}

test "forgetting an id tells peers nothing, and past explanations still name it" {
  with_server(() => {
    apply("energy", ["ASSERT e1 1 low_income(h1)", "ASSERT e3 1 tariff(h1) BECAUSE low_income(h1)"])
    restart_with("DISTRUST energy")
    apply("energy", ["RETRACT e3 2"])

    expect send("energy", "FORGET e3") == "OK forgotten"
    expect send("energy", "COLLECT 4") == "OK done 4"
    expect send("energy", "COLLECT 2 tariff") == """
      LOST tariff(h1) 4
      CAUSE 3 RULES
      ASSERTED tariff(h1) energy e3 1 BECAUSE low_income(h1)
      FACT low_income(h1) energy e1 1
      OK done 4
      """
  })
}

test "after a kill, forgotten ids stay forgotten, and the others are kept" {
  with_an_id_in_each_state(() => {
    apply("energy", ["RETRACT e3 2"])
    for id in ["e3", "e4"] { expect send("energy", "FORGET {id}") == "OK forgotten" }

    scenarios.kill()
    restart_with(two_sources)
    expect send("energy", "MINE RETRACTED") == "OK done"
    expect send("energy", "MINE ALL") == """
      LIVE e1 1 low_income(h1)
      WAITING e10 1 rebate(h1) BECAUSE low_income(h1) meter(h1) MISSING meter(h1)
      DISREGARDED e2 1 discount(h1,heating) BECAUSE low_income(h1)
      OK done
      """
  })
}

test "a forgotten id can be used again, with a higher version" {
  with_server(() => {
    apply("energy", ["ASSERT e10 1 rebate(h1) BECAUSE meter(h1)", "RETRACT e3 2"])
    expect send("energy", "FORGET e3") == "OK forgotten"
    scenarios.kill()
    start([])

    apply("energy", ["ASSERT e3 5 meter(h1)"])
    expect events_after(0) == "GAINED meter(h1) 1, GAINED rebate(h1) 2, OK done 2"
    expect send("energy", "COLLECT 0").count("\nCAUSE 1 ASSERT energy e3 5\n") == 2
    expect send("energy", "MINE LIVE e10") == "LIVE e3 5 meter(h1)\nOK done"
  })
}
