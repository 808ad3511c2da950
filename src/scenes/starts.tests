// Starts that change the rules, are refused or fail.
import server/scenarios { send_sigterm, start }
import ../main {
  apply, peers, restart_with, sample_rules, send, tokens_for, two_sources, with_server,
}

with scenarios

fn expect_mistake(lines: Str, line_number: Int, token_holders: [Str] = peers) {
  if scenarios.program_is_running() { send_sigterm() }
  since = scenarios.checkpoint()
  restart_with(lines, token_holders)
  expect since.exit_codes() == [2] and since.was_logged("line {line_number}:")
}

test "a renamed rule causes no event, and later explanations have its new name" {
  with_server("old: b(?v) IF a(?v)", () => {
    apply("tax", ["ASSERT t 1 a(x)"])
    scenarios.write_file("rules.txt", "new: b(?v) IF a(?v)")
    start([])
    expect send("tax", "COLLECT 2") == "OK done 2"

    apply("tax", ["RETRACT t 1"])
    expect send("tax", "COLLECT 0 b") == """
      GAINED b(x) 2
      CAUSE 1 ASSERT tax t 1
      DERIVED b(x) old BECAUSE a(x)
      FACT a(x) tax t 1
      LOST b(x) 4
      CAUSE 3 RETRACT tax t 1
      DERIVED b(x) new BECAUSE a(x)
      FACT a(x) tax t 1
      OK done 4
      """
  })
}

test "a peer whose name isn't a word refuses the start" {
  with_server(sample_rules, () => {
    send_sigterm()
    since = scenarios.checkpoint()
    start([tokens_for(["tax/office", "energy"])])
    expect since.exit_codes() == [2] and since.was_logged("PEERS")
  })
}

test "a rules file that doesn't exist refuses the start" {
  with_server(sample_rules, () => {
    send_sigterm()
    scenarios.remove_file("rules.txt")
    since = scenarios.checkpoint()
    start([])
    expect since.exit_codes() == [2] and since.was_logged("--rules")
  })
}

test "a mistake about trust refuses the start, and changes nothing" {
  with_server("{sample_rules}\n{two_sources}", () => {
    apply("tax", ["ASSERT t1 1 low_income(h1)"])
    for mistake in ["SOURCE cold enrgy", "SOURCE discount", "DISTRUST"] {
      expect_mistake("{two_sources}\n{mistake}", 6)
    }

    // It's no mistake that a source has lost its token, and its assertions still count.
    restart_with(two_sources, ["registry", "energy"])
    expect send("energy", "WHY low_income(h1)").ends_with("\nOK stands")
    expect send("energy", "COLLECT 2") == "OK done 2"
  })
}

test "the file may name an agency that has a token or has used an id, and no other" {
  with_server(() => {
    expect send("tax", "RETRACT t1 1") == "OK applied"
    expect send("registry", "ASSERT r1 1 a(x)") == "OK applied"
    keyword = each("SOURCE b registry", "DISTRUST")
    stranger = each("energy", "ta", "Tax")
    expect_mistake("SOURCE a\n{keyword} {stranger}\nDISTRUST {stranger}", 5, ["registry"])

    restart_with("{keyword} tax\nSOURCE c new", ["registry", "new"])
    expect send("registry", "COLLECT 1") == "OK done 1"
  })
}

test "the file may still name an agency that has no token and has forgotten all of its ids" {
  with_server(() => {
    expect send("tax", "RETRACT t1 1") == "OK applied"
    expect send("tax", "FORGET t1") == "OK forgotten"
    expect_mistake("DISTRUST tax\nDISTRUST ta", 5, ["registry"])
    restart_with("DISTRUST tax", ["registry"])
    expect send("registry", "COLLECT 0") == "OK done 0"
  })
}

test "a start that can't listen changes nothing, and one that can answers by its own rules" {
  with_server(() => {
    restart_with("")
    expect send("tax", "ASSERT t 1 low_income(h1)") == "OK applied"
    send_sigterm()

    scenarios.listen_at("another program", 8090)
    for file in ["", "{sample_rules}\nDISTRUST tax"] {
      since = scenarios.checkpoint()
      scenarios.write_file("rules.txt", file)
      start([])
      expect since.exit_codes() == [1]
    }

    scenarios.close("another program")
    restart_with("")
    expect send("tax", "COLLECT 2") == "OK done 2"

    scenarios.write_file("rules.txt", "")
    start([])
    expect send("tax", "WHY discount(h1,transit)") == "OK unsupported"
    expect send("tax", "COLLECT 2") == """
      LOST discount(h1,transit) 3
      CAUSE 2 RULES
      DERIVED discount(h1,transit) transit BECAUSE low_income(h1)
      FACT low_income(h1) tax t 1
      OK done 3
      """
  })
}
