// MINE, which shows an agency its own ids.
import tasks
import server/scenarios
import ../main { apply, one_source, sample_rules, send, two_sources, with_server }

with scenarios

// Gives energy an id in each state. Tax is the only source of low_income, so e1 is disregarded.
pub fn with_an_id_in_each_state(scenario: fn()) {
  with_server("{sample_rules}\n{one_source}", () => {
    apply("tax", ["ASSERT t1 1 low_income(h1)"])
    expect send("energy", "ASSERT e1 1 low_income(h1)") == "OK disregarded"
    expect send("energy", "ASSERT e2 1 discount(h1,heating) BECAUSE low_income(h1)")
      == "OK disregarded"
    apply("energy", [
      "ASSERT e3 1 tariff(h1) BECAUSE low_income(h1)",
      "ASSERT e10 1 rebate(h1) BECAUSE meter(h1) low_income(h1)",
      "RETRACT e4 2",
    ])
    scenario()
  })
}

test "MINE shows an agency each of its ids in the form for its state, and shows no other's" {
  with_an_id_in_each_state(() => {
    expect send("energy", "MINE ALL") == """
      DISREGARDED e1 1 low_income(h1)
      WAITING e10 1 rebate(h1) BECAUSE low_income(h1) meter(h1) MISSING meter(h1)
      DISREGARDED e2 1 discount(h1,heating) BECAUSE low_income(h1)
      LIVE e3 1 tariff(h1) BECAUSE low_income(h1)
      RETRACTED e4 2
      OK done
      """
    expect send("energy", "MINE DISREGARDED e1")
      == "DISREGARDED e2 1 discount(h1,heating) BECAUSE low_income(h1)\nOK done"
    expect send("registry", "MINE ALL") == "OK done"
    expect send("registry", "MINE") == "ERR bad" and send("registry", "MINE all") == "ERR bad"
  })
}

test "a page of MINE has 1,000 ids, and a forgotten one takes no place in it" {
  set_time_limit(120s)
  with_server("{sample_rules}\n{two_sources}", () => {
    ids = List.filled_by(1_000, i => "p{i.zero_pad(3)}")
    for id in ids { apply("registry", ["RETRACT {id} 1"]) }
    expect send("registry", "ASSERT r1 2 low_income(h2)") == "OK disregarded"

    retracted = ids.map(id => "RETRACTED {id} 1\n")
    last = "DISREGARDED r1 2 low_income(h2)\n"
    expect send("registry", "MINE RETRACTED") == "{retracted.join("")}OK done"
    expect send("registry", "MINE ALL") == "{retracted.join("")}OK more p999"
    expect send("registry", "MINE ALL p999") == "{last}OK done"

    expect send("registry", "FORGET p000") == "OK forgotten"
    for request in ["MINE ALL", "MINE ALL p000"] {
      expect send("registry", request) == "{retracted[1..].join("")}{last}OK done"
    }
  })
}

test "an agency's pages are its own, while others write under the same ids" {
  with_server(() => {
    expect send("tax", "ASSERT 1 1 a(x)") == "OK applied"
    (mine, _, _) = simulate(
      only: [],
      () => tasks.all(
        () => send("tax", "MINE LIVE"),
        () => send("tax", "RETRACT 0 1"),
        () => send("energy", "ASSERT 1 2 b(x)"),
      ),
    )
    expect mine == "LIVE 1 1 a(x)\nOK done"
  })
}
