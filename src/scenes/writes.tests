// Assertions and retractions, alone and in races.
import tasks
import server/scenarios { power_loss, start }
import ../main { events_after, send, with_server }

with scenarios

test "the configured rules are applied" {
  with_server(() => {
    expect send("registry", "ASSERT r1 1 lives_in(h17,north)") == "OK applied"
    expect send("energy", "WHY discount(h17)") == """
      DERIVED discount(h17) heating BECAUSE lives_in(h17,north)
      FACT lives_in(h17,north) registry r1 1
      OK stands
      """
  })
}

test "the latest version of an assertion counts, even after a power failure" {
  with_server(() => {
    expect send("registry", "ASSERT r1 2 lives_in(h17,north)") == "OK applied"
    power_loss()
    start([])
    expect send("registry", "ASSERT r1 1 lives_in(h17,east)") == "OK stale"
    expect send("registry", "ASSERT r1 2 lives_in(h17,north)") == "OK repeated"
    expect send("registry", "ASSERT r1 2 lives_in(h17,south)") == "ERR conflict"
    expect send("registry", "ASSERT r1 3 lives_in(h17,south)") == "OK applied"
  })
}

test "an assertion that arrives after its retraction is ignored, even after a power failure" {
  with_server(() => {
    expect send("registry", "RETRACT r1 2") == "OK applied"
    power_loss()
    start([])
    expect send("registry", "ASSERT r1 1 lives_in(h17,north)") == "OK stale"
    expect send("registry", "ASSERT r1 2 lives_in(h17,north)") == "OK stale"
    expect send("registry", "ASSERT r1 3 lives_in(h17,north)") == "OK applied"
    expect send("registry", "RETRACT r1 2") == "OK stale"
  })
}

test "an agency's retraction doesn't touch another's assertion with the same id" {
  with_server(() => {
    expect send("registry", "ASSERT 1 1 lives_in(h17,north)") == "OK applied"
    expect send("tax", "RETRACT 1 9") == "OK applied"
    expect send("registry", "ASSERT 1 1 lives_in(h17,north)") == "OK repeated"
  })
}

test "when two assertions race for one version, only one is applied" {
  with_server(() => {
    replies =
      simulate(only: [], () => tasks.map_index(2, i => send("tax", "ASSERT t1 1 band(h17,{i})")))
    expect replies.sorted() == ["ERR conflict", "OK applied"]
  })
}

test "when an assertion races its retraction and an echo, nothing is left standing" {
  with_server(() => {
    simulate(only: [], () => {
      _ = tasks.all(
        () => send("registry", "ASSERT r1 1 lives_in(h17,north)"),
        () => send("registry", "RETRACT r1 2"),
        () => send("tax", "ASSERT t1 1 lives_in(h17,north) BECAUSE discount(h17)"),
      )
    })

    expect send("energy", "WHY discount(h17)") == "OK unsupported"
    expect events_after(0, "discount") is "OK done 0"
      | "GAINED discount(h17) 1, LOST discount(h17) 3, OK done 4"
  })
}

test "when two agencies retract their lines at once, the conclusion is lost once" {
  with_server(() => {
    agencies = ["registry", "tax"]
    for peer in agencies {
      expect send(peer, "ASSERT 1 1 lives_in(h17,north)") == "OK applied"
    }

    replies = simulate(only: [], () => tasks.map(agencies, peer => send(peer, "RETRACT 1 1")))
    expect replies == ["OK applied", "OK applied"]
    expect events_after(0, "discount") == "GAINED discount(h17) 1, LOST discount(h17) 3, OK done 4"
  })
}
