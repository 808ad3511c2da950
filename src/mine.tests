import random
import ./portal { Portal }

test "an id has the first form that fits its latest version" {
  var portal = Portal {}
  portal.apply("tax", [
    "ASSERT 1 1 a(x)",
    "ASSERT 2 1 a(x) BECAUSE z(x) a(x) m(x)",
    "ASSERT 3 1 a(x) BECAUSE a(x)",
    "ASSERT 4 1 b(x) BECAUSE m(x)",
    "ASSERT 5 1 b(x)",
    "RETRACT 5 2",
  ])
  portal.configure("SOURCE b")
  lines = [
    "LIVE 1 1 a(x)\n",
    "WAITING 2 1 a(x) BECAUSE a(x) m(x) z(x) MISSING m(x) z(x)\n",
    "LIVE 3 1 a(x) BECAUSE a(x)\n",
    "DISREGARDED 4 1 b(x) BECAUSE m(x)\n",
    "RETRACTED 5 2\n",
  ]
  word = each("ALL", "LIVE", "WAITING", "DISREGARDED", "RETRACTED")
  expected = lines.filter(line => word == "ALL" or line.starts_with(word))
  expect portal.send("tax", "MINE {word}") == "{expected.join("")}OK done"
}

const ids_in_order = ["-", ".", "9", "A", "ALL", "_", "a", "a-", "a.b", "a0", "a_", "aa", "done"]

test "ids come in byte order, and never from an agency with a similar name" {
  var portal = Portal {}
  names: List<Word> = ["ta", "tax", "tax-", "tax.a", "tax2", "Tax"]
  for version, name in names {
    for id in ids_in_order.reversed() { portal.apply(name, ["RETRACT {id} {version}"]) }
  }

  for after in ids_in_order[..] + ["", "a-a", "zzz"] {
    expected = ids_in_order.filter(id => id > after).map(id => "RETRACTED {id} 1\n")
    expect portal.send("tax", "MINE ALL {after}") == "{expected.join("")}OK done"
    expect portal.send("t", "MINE ALL {after}") == "OK done"
  }
}

test "a page ends at either limit, and says more only if another line is in that state" {
  var portal = Portal { page: each(PageLimits { items: 2 }, PageLimits { bytes: 28 }) }
  portal.apply("tax", ["ASSERT 1 1 a(x)", "ASSERT 2 1 a(x)", "RETRACT 3 1", "ASSERT 4 1 a(x)"])
  portal.apply("tax", ["RETRACT 5 1"])
  expect portal.send("tax", "MINE LIVE") == "LIVE 1 1 a(x)\nLIVE 2 1 a(x)\nOK more 2"
  expect portal.send("tax", "MINE LIVE 1") == "LIVE 2 1 a(x)\nLIVE 4 1 a(x)\nOK done"
}

test "paging lists once each id that stays live, whatever is written between pages" (seed: u64) {
  var rng = random.new(seed)
  var portal = Portal { page: PageLimits { items: 1 + rng.below(3) } }
  steady = ids_in_order.filter(_ => rng.below(2) == 0)
  for id in steady { portal.apply("tax", ["ASSERT {id} 1 a(x)"]) }

  var seen = List<Text>(), ending = "more ", version = 0
  while ending.strip_prefix("more ") is some(after) {
    version += 1
    portal.apply("registry", ["ASSERT a {version} b({rng.below(2)})"])
    for id in ids_in_order.filter(other => not steady.has(other) and rng.below(2) == 0) {
      requests = ["RETRACT {id} {version}", "ASSERT {id} {version} c(x) BECAUSE b(0)"]
      portal.apply("tax", [requests[rng.below(2)]])
    }

    // These may include the id that the last page ended with.
    for id in ids_in_order.filter(_ => rng.below(2) == 0) { _ = portal.send("tax", "FORGET {id}") }

    reply = portal.send("tax", "MINE LIVE {after}")
    (page, last) = reply.cut_text("OK ")
    for line in page.lines() { seen.push(line.words().list()[1]) }
    ending = last else panic("no OK")
  }

  expect seen.filter(id => steady.has(id)).join(" ") == steady.join(" ")
}
