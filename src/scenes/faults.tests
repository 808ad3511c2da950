// What becomes of a write when the disk is full or slow, or the portal stops.
import tasks
import server/scenarios { power_loss, send_sigterm, set_disk_fault, start, wait, write_bytes }
import ../main { ask_on, events_after, peers, send, sign_in, with_server }

with scenarios

// This runs many times, each with a different crash, power failure or disk fault.
test "whatever fails, a correction happens whole or not at all, and a confirmed one is kept" {
  with_server(() => {
    expect send("registry", "ASSERT r1 1 lives_in(h17,north)") == "OK applied"
    first = send("energy", "COLLECT 0")
    correction = "ASSERT r1 2 lives_in(h18,north)"
    reply = simulate(() => send("registry", correction))

    // If its connection was reset, it may still be on its way to the disk.
    if reply == "" { wait(10s) }

    was_saved = send("energy", "WHY discount(h17)") == "OK unsupported"
    expect was_saved or (reply != "OK applied" and send("energy", "COLLECT 0") == first)

    // It's always safe to send it again.
    expect send("registry", correction) == if was_saved { "OK repeated" } else { "OK applied" }
    power_loss()
    start([])
    expect events_after(0, "discount")
      == "GAINED discount(h17) 1, LOST discount(h17) 3, GAINED discount(h18) 5, OK done 6"
  })
}

test "a write that can't be saved isn't seen by any peer" {
  with_server(() => {
    set_disk_fault(:full)
    expect send("registry", "ASSERT r1 1 lives_in(h17,north)") == "ERR down"
    expect send("energy", "COLLECT 0") == "OK done 0"

    set_disk_fault(:ok)
    expect send("registry", "ASSERT r1 1 lives_in(h17,north)") == "OK applied"
  })
}

test "writes that wait minutes for each other and the disk are all saved" {
  set_time_limit(120s)
  with_server(() => {
    for peer in peers { sign_in(peer, peer) }

    sync_time = each(20s, 45s, 150s)
    set_disk_fault(:slow(sync_time))
    replies = tasks.map(peers, peer => ask_on(peer, "ASSERT 1 1 by({peer})", 10m))
    set_disk_fault(:ok)

    // The portal sends one again itself if it's still behind another after 90 s.
    expect replies.all(
      reply => reply == "OK applied" or (sync_time > 20s and reply == "OK repeated")
    )
    power_loss()
    start([])
    expect events_after(0).count("GAINED by(") == 3 and events_after(3) == "OK done 3"
  })
}

test "a shutdown waits for a write that has begun" {
  with_server(() => {
    set_disk_fault(:slow(1s))
    (reply, _) = tasks.all(
      () => {
        sign_in("tax", "tax")
        write_bytes("tax", "ASSERT t1 1 a(x)\n", 10s)
      },
      () => {
        wait(500ms)
        send_sigterm()
      },
    )
    expect reply.bytes() == "OK applied\n"
  })
}
