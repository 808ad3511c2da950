// Signing in, and how a connection carries requests and replies.
import tasks
import server/scenarios { set_disk_fault, wait, write_bytes }
import ../main { apply, ask_on, peers, sample_rules, send, sign_in, token_of, with_server }

with scenarios

test "nothing runs until a peer has signed in" {
  with_server(() => {
    first_line = each("AUTH wrong", "AUTH ", "AUTH registry", "ASSERT r1 1 a(x)", "")
    reply = write_bytes("stranger", "{first_line}\nASSERT r1 1 a(x)\n", 10s)
    expect reply.bytes() == "ERR denied\n" and reply.is_closed()
  })
}

// The library only throttles public addresses, and a scene's clients are local.
test "wrong guesses don't lock out a real token" {
  with_server(() => {
    replies = tasks.map_index(100, i => write_bytes("{i}", "AUTH {i}\n", 10s).bytes().utf8_lossy())
    expect Set.of(replies).keys().sorted() == ["ERR denied\n"]
    expect send("tax", "COLLECT 0") == "OK done 0"
  })
}

test "each connection writes under its own name, and can't sign in again as another" {
  with_server(() => {
    for peer in peers { sign_in(peer, peer) }

    replies =
      simulate(only: [], () => tasks.map(peers, peer => ask_on(peer, "ASSERT 1 1 by({peer})")))
    expect replies.all(reply => reply == "OK applied")

    again = write_bytes("tax", "AUTH {token_of("registry")}\nRETRACT 1 1\n", 10s)
    expect again.bytes() == "ERR unknown\n" and again.is_closed()
    for peer in peers {
      expect send("energy", "WHY by({peer})") == "FACT by({peer}) {peer} 1 1\nOK stands"
    }
  })
}

test "a line that isn't a command closes the connection, but a bad argument doesn't" {
  with_server(() => {
    sign_in("tax", "tax")
    reply = write_bytes("tax", "ASSERT\nHELLO\nASSERT t1 1 a(x)\n", 10s)
    expect reply.bytes() == "ERR bad\nERR unknown\n" and reply.is_closed()
    expect send("tax", "A".repeat(20_000)) == "ERR long"
  })
}

test "a line that isn't UTF-8 closes the connection, and the lines after it don't run" {
  with_server(sample_rules, () => {
    apply("tax", ["ASSERT t 1 a(x)"])
    sign_in("tax", "tax")
    reply = write_bytes("tax", concat(["WHY ", [0xff], "(x)\nRETRACT t 1\n"]), 10s)
    expect reply.bytes() == "ERR unknown\n" and reply.is_closed()
    expect send("tax", "MINE ALL") == "LIVE t 1 a(x)\nOK done"
  })
}

test "a request may end with CR LF, and have spaces and tabs around its words" {
  with_server(sample_rules, () => {
    expect ask_on("tax", "AUTH {token_of("tax")}\r") == "OK tax"
    expect ask_on("tax", "ASSERT t 1 a(x)\r") == "OK applied"
    expect ask_on("tax", "  WHY\ta(x)  \r") == "FACT a(x) tax t 1\nOK stands"
  })
}

test "a number may have leading zeros but no sign, and SUPPORT may skip past its last line" {
  with_server(sample_rules, () => {
    expect send("tax", "ASSERT z 0 a(x)") == "OK applied"
    expect send("tax", "ASSERT z 00 a(x)") == "OK repeated"
    expect send("tax", "ASSERT z +1 a(x)") == "ERR bad"
    expect send("tax", "ASSERT z 007 a(x)") == "OK applied"
    expect send("tax", "WHY a(x)") == "FACT a(x) tax z 7\nOK stands"
    expect send("tax", "SUPPORT a(x) 5") == "OK done 1"
  })
}

test "a connection is closed after five minutes of silence, counted from its last request" {
  with_server(sample_rules, () => {
    sign_in("silent", "tax")
    sign_in("busy", "tax")
    wait(285s)
    expect ask_on("busy", "COLLECT 0") == "OK done 0"

    early = write_bytes("silent", "", 13s)
    expect early.bytes() == "" and not early.is_closed()
    wait(17s)
    late = write_bytes("silent", "", 100ms)
    expect late.bytes() == "" and late.is_closed()
    expect ask_on("busy", "COLLECT 0") == "OK done 0"
  })
}

test "a reply isn't held back for the requests that were sent after it" {
  with_server(() => {
    sign_in("tax", "tax")
    set_disk_fault(:slow(1s))
    batch = List.filled_by(30, i => "RETRACT t{i} 1\n").join("")
    expect write_bytes("tax", batch, 10s).bytes() == "OK applied\n"
    set_disk_fault(:ok)
  })
}

test "a peer that doesn't take its reply holds up its own reads, and nothing else" {
  with_server(() => {
    // Each reply is more than the network holds.
    long = List.filled(8, "v".repeat(64)).join(",")
    var requests: List<Text> = ["ASSERT ground 1 s0({long})"]
    for i in 0..150 {
      requests.push("ASSERT link{i} 1 s{i + 1}({long}) BECAUSE s{i}({long})")
      requests.push("ASSERT echo{i} 1 s0({long}) BECAUSE s{i}({long})")
    }

    for request in requests { expect send("registry", request) == "OK applied" }

    query = each("WHY s150({long})", "SUPPORT s0({long})", "COLLECT 0")
    sign_in("slow", "tax")
    sign_in("next", "tax")
    _ = write_bytes("slow", "{query}\n", 0s)
    wait(1s)
    expect write_bytes("next", "WHY a(x)\n", 1s).bytes() == ""
    expect send("energy", "WHY a(x)") == "OK unsupported"
    expect send("tax", "RETRACT t1 1") == "OK applied"

    scenarios.close("slow")
    expect write_bytes("next", "", 10s).bytes() == "OK unsupported\n"
  })
}
