// SOURCE and DISTRUST, and restarts that change them.
import server/scenarios { power_loss, send_sigterm, start }
import ../main {
  apply, ask_on, events_after, one_source, restart_with, sample_rules, send, sign_in, two_sources,
  with_server,
}

with scenarios

test "only a predicate's sources count, and any other assertion of it is disregarded" {
  with_server("{sample_rules}\n{one_source}", () => {
    expect send("energy", "ASSERT e1 1 low_income(h1)") == "OK disregarded"
    expect send("energy", "ASSERT e1 1 low_income(h1)") == "OK repeated"
    expect send("energy", "ASSERT e2 1 discount(h1,heating) BECAUSE low_income(h1)")
      == "OK disregarded"
    expect send("energy", "COLLECT 0") == "OK done 0"

    apply("tax", ["ASSERT t1 1 low_income(h1)"])
    expect send("tax", "SUPPORT low_income(h1)")
      == "INDEPENDENT FACT low_income(h1) tax t1 1\nOK done 1"
    expect send("tax", "WHY discount(h1,transit)").ends_with("\nOK stands")
    expect send("tax", "WHY discount(h1,heating)") == "OK unsupported"
  })
}

test "a disregarded assertion keeps its version from a different one" {
  with_server("DISTRUST energy", () => {
    sign_in("one", "energy")
    expect ask_on("one", "ASSERT e 1 a(x)") == "OK disregarded"
    expect ask_on("one", "ASSERT e 1 a(y)") == "ERR conflict"
    expect ask_on("one", "MINE ALL") == "DISREGARDED e 1 a(x)\nOK done"
  })
}

test "a correction that's disregarded still ends the assertion that it corrects" {
  with_server("{sample_rules}\n{two_sources}", () => {
    apply("registry", ["ASSERT r1 1 hardship(h2)"])
    expect send("registry", "WHY discount(h2,heating)").ends_with("\nOK stands")
    expect send("registry", "ASSERT r1 2 low_income(h2)") == "OK disregarded"
    expect events_after(2) == "LOST discount(h2,heating) 3, LOST hardship(h2) 4, OK done 4"
  })
}

test "a new source's kept assertions count from the restart that names it" {
  with_server("{sample_rules}\n{one_source}", () => {
    expect send("energy", "ASSERT e1 1 low_income(h1)") == "OK disregarded"
    expect send("energy", "ASSERT e2 1 discount(h1,heating) BECAUSE low_income(h1)")
      == "OK disregarded"
    apply("energy", ["ASSERT e3 1 tariff(h1) BECAUSE low_income(h1)"])
    apply("tax", ["ASSERT t1 1 low_income(h1)", "RETRACT t1 2"])
    expect events_after(3)
      == "LOST discount(h1,transit) 4, LOST low_income(h1) 5, LOST tariff(h1) 6, OK done 6"

    restart_with(two_sources)
    expect events_after(6)
      == "GAINED discount(h1,transit) 7, GAINED low_income(h1) 8, GAINED tariff(h1) 9, OK done 9"
    expect send("tax", "COLLECT 6 discount") == """
      GAINED discount(h1,transit) 7
      CAUSE 3 RULES
      DERIVED discount(h1,transit) transit BECAUSE low_income(h1)
      FACT low_income(h1) energy e1 1
      OK done 9
      """
  })
}

test "distrust withdraws what has no other source, and leaves past explanations as they were" {
  with_server("{sample_rules}\n{two_sources}", () => {
    apply("energy", ["ASSERT e1 1 low_income(h1)", "ASSERT e3 1 tariff(h1) BECAUSE low_income(h1)"])
    apply("tax", ["ASSERT t1 3 low_income(h1)"])

    restart_with("{two_sources}\nDISTRUST energy")
    expect send("tax", "COLLECT 3") == """
      LOST tariff(h1) 4
      CAUSE 3 RULES
      ASSERTED tariff(h1) energy e3 1 BECAUSE low_income(h1)
      FACT low_income(h1) energy e1 1
      OK done 4
      """
    expect send("tax", "WHY low_income(h1)") == "FACT low_income(h1) tax t1 3\nOK stands"
    expect send("tax", "COLLECT 0 discount") == """
      GAINED discount(h1,transit) 1
      CAUSE 1 ASSERT energy e1 1
      DERIVED discount(h1,transit) transit BECAUSE low_income(h1)
      FACT low_income(h1) energy e1 1
      OK done 4
      """
  })
}

test "what an agency retracts while it's distrusted stays retracted once it's trusted again" {
  with_server("{sample_rules}\n{two_sources}", () => {
    apply("tax", ["ASSERT t1 3 low_income(h1)"])
    apply("energy", ["ASSERT e1 1 low_income(h1)", "ASSERT e3 1 tariff(h1) BECAUSE low_income(h1)"])
    restart_with("{two_sources}\nDISTRUST energy")
    apply("energy", ["RETRACT e3 2"])

    restart_with(two_sources)
    expect send("energy", "ASSERT e3 1 tariff(h1) BECAUSE low_income(h1)") == "OK stale"
    expect events_after(3) == "LOST tariff(h1) 4, OK done 4"
  })
}

test "whatever fails during a restart, a change of trust is told once, and loses no assertion" {
  with_server(() => {
    expect send("tax", "ASSERT t1 1 a(x)") == "OK applied"
    send_sigterm()
    scenarios.write_file("rules.txt", "DISTRUST tax")
    simulate(() => start([]))
    expect events_after(0) == "GAINED a(x) 1, LOST a(x) 2, OK done 2"

    power_loss()
    restart_with("")
    expect events_after(0) == "GAINED a(x) 1, LOST a(x) 2, GAINED a(x) 3, OK done 3"
  })
}
