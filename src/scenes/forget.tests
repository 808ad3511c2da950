// FORGET, and what becomes of a forgotten id.
import tasks
import server/scenarios { power_loss, set_disk_fault, start }
import ../main {
  apply, ask_on, events_after, restart_with, send, sign_in, two_sources, with_server,
}
import ./mine { with_an_id_in_each_state }

with scenarios

test "an agency can forget a retracted id or an unused one, but not another agency's" {
  with_server(() => {
    apply("energy", ["RETRACT e3 2", "RETRACT e4 2"])
    for id in ["e4", "e4", "e99"] { expect send("energy", "FORGET {id}") == "OK forgotten" }

    expect send("tax", "FORGET e3") == "OK forgotten"
    expect send("energy", "MINE RETRACTED") == "RETRACTED e3 2\nOK done"
  })
}

test "an id that holds an assertion can't be forgotten, and the connection stays open" {
  with_an_id_in_each_state(() => {
    sign_in("one", "energy")
    for id in ["e1", "e10", "e2", "e3"] { expect ask_on("one", "FORGET {id}") == "ERR current" }
    for bad in ["FORGET", "FORGET e4 2", "FORGET a(x)"] { expect ask_on("one", bad) == "ERR bad" }

    expect ask_on("one", "WHY tariff(h1)").ends_with("\nOK stands")
  })
}

test "forgetting an id tells peers nothing, and past explanations still name it" {
  with_server(() => {
    apply("energy", ["ASSERT e1 1 low_income(h1)", "ASSERT e3 1 tariff(h1) BECAUSE low_income(h1)"])
    restart_with("DISTRUST energy")
    apply("energy", ["RETRACT e3 2"])

    expect send("energy", "FORGET e3") == "OK forgotten"
    expect send("energy", "COLLECT 4") == "OK done 4"
    expect send("energy", "COLLECT 2 tariff") == """
      LOST tariff(h1) 4
      CAUSE 3 RULES
      ASSERTED tariff(h1) energy e3 1 BECAUSE low_income(h1)
      FACT low_income(h1) energy e1 1
      OK done 4
      """
  })
}

test "a forgotten id can be used again, with a higher version" {
  with_server(() => {
    apply("energy", ["ASSERT e10 1 rebate(h1) BECAUSE meter(h1)", "RETRACT e3 2"])
    expect send("energy", "FORGET e3") == "OK forgotten"
    scenarios.kill()
    start([])

    apply("energy", ["ASSERT e3 5 meter(h1)"])
    expect events_after(0) == "GAINED meter(h1) 1, GAINED rebate(h1) 2, OK done 2"
    expect send("energy", "COLLECT 0").count("\nCAUSE 1 ASSERT energy e3 5\n") == 2
    expect send("energy", "MINE LIVE e10") == "LIVE e3 5 meter(h1)\nOK done"
  })
}

test "a delayed assertion is ignored after its id is forgotten, even after a power failure" {
  with_server(() => {
    expect send("registry", "RETRACT r1 2") == "OK applied"
    expect send("registry", "FORGET r1") == "OK forgotten"
    power_loss()
    start([])
    expect send("registry", "ASSERT r1 1 lives_in(h17,north)") == "OK stale"
    expect send("registry", "MINE ALL") == "OK done"
    expect send("registry", "ASSERT r1 3 lives_in(h17,north)") == "OK applied"
  })
}

test "when forgetting races a delayed assertion and a new one, only the new one counts" {
  with_server(() => {
    expect send("tax", "RETRACT t1 2") == "OK applied"
    requests = ["FORGET t1", "ASSERT t1 1 a(x)", "ASSERT t1 3 a(y)"]
    replies = simulate(only: [], () => tasks.map(requests, request => send("tax", request)))
    expect replies[0] is "OK forgotten" | "ERR current"
    expect replies[1..] == ["OK stale", "OK applied"]
    expect send("tax", "MINE ALL") == "LIVE t1 3 a(y)\nOK done"
    expect events_after(0) == "GAINED a(y) 1, OK done 1"
  })
}

test "after a kill, forgotten ids stay forgotten, and the others are kept" {
  with_an_id_in_each_state(() => {
    apply("energy", ["RETRACT e3 2"])
    for id in ["e3", "e4"] { expect send("energy", "FORGET {id}") == "OK forgotten" }

    scenarios.kill()
    restart_with(two_sources)
    expect send("energy", "MINE RETRACTED") == "OK done"
    expect send("energy", "MINE ALL") == """
      LIVE e1 1 low_income(h1)
      WAITING e10 1 rebate(h1) BECAUSE low_income(h1) meter(h1) MISSING meter(h1)
      DISREGARDED e2 1 discount(h1,heating) BECAUSE low_income(h1)
      OK done
      """
  })
}

test "whatever fails, a confirmed FORGET is kept, and the retraction is never lost" {
  with_server(() => {
    expect send("tax", "RETRACT t1 2") == "OK applied"
    reply = simulate(() => send("tax", "FORGET t1"))
    power_loss()
    start([])
    mine = send("tax", "MINE ALL")
    expect mine == "OK done" or (reply != "OK forgotten" and mine == "RETRACTED t1 2\nOK done")
    expect send("tax", "ASSERT t1 1 a(x)") == "OK stale"
  })
}

test "a FORGET that can't be saved isn't confirmed" {
  with_server(() => {
    expect send("tax", "RETRACT t1 2") == "OK applied"
    set_disk_fault(:full)
    expect send("tax", "FORGET t1") == "ERR down"
    expect send("tax", "MINE ALL") == "RETRACTED t1 2\nOK done"

    set_disk_fault(:ok)
    expect send("tax", "FORGET t1") == "OK forgotten"
  })
}
