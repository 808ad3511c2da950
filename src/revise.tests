import ./portal { Portal }

// Returns quotas that let this many short statements stand, but no more, if it's under seven.
fn room_for(statements: Int) -> Quotas { Quotas { standing_weight: statements * 3_400 } }

test "a statement stands only while all of its premises do, whichever arrives first" {
  var portal = Portal {}
  portal.apply("tax", ["ASSERT 1 1 c(x) BECAUSE a(x) b(x)", "ASSERT 2 1 a(x)"])
  expect portal.send("tax", "WHY c(x)") == "OK unsupported"

  portal.apply("registry", ["ASSERT 1 7 b(x) BECAUSE a(x)"])
  expect portal.send("tax", "WHY c(x)") == """
    ASSERTED c(x) tax 1 1 BECAUSE a(x) b(x)
    FACT a(x) tax 2 1
    ASSERTED b(x) registry 1 7 BECAUSE a(x)
    OK stands
    """

  portal.apply("registry", ["RETRACT 1 7"])
  expect portal.standing() == "a(x)"
}

test "a statement outlives all but the last of its lines of support" {
  var portal = Portal {}
  portal.apply("tax", ["ASSERT 1 1 a(x)", "ASSERT 2 1 b(x) BECAUSE a(x)"])
  portal.apply("registry", ["ASSERT 1 1 a(x)"])
  portal.apply("tax", ["RETRACT 1 1"])
  expect portal.send("tax", "WHY b(x)")
    == "ASSERTED b(x) tax 2 1 BECAUSE a(x)\nFACT a(x) registry 1 1\nOK stands"

  portal.apply("registry", ["RETRACT 1 1"])
  expect portal.standing() == ""
}

test "a circle falls together, and comes back together when any member is grounded" {
  var portal = Portal {}
  portal.apply("tax", ["ASSERT 1 1 a(x) BECAUSE b(x)"])
  portal.apply("energy", ["ASSERT 1 1 b(x) BECAUSE a(x)"])
  expect portal.standing() == ""

  portal.apply("registry", ["ASSERT 1 1 a(x)"])
  expect portal.standing() == "a(x) b(x)"
  portal.apply("registry", ["RETRACT 1 1"])
  expect portal.standing() == ""
  portal.apply("registry", ["ASSERT 1 2 b(x)"])
  expect portal.standing() == "a(x) b(x)"
}

test "a fact that's corrected to rest on its own consequence falls" {
  var portal = Portal {}
  portal.apply("tax", ["ASSERT 1 1 a(x)", "ASSERT 2 1 b(x) BECAUSE a(x)"])
  portal.apply("tax", ["ASSERT 1 2 a(x) BECAUSE {each("a(x)", "b(x)")}"])
  expect portal.standing() == ""
}

test "an agency that has used up its ids can still correct and retract" {
  var portal = Portal { quotas: Quotas { ids_per_agency: 1 } }
  portal.apply("tax", ["ASSERT 1 1 a(x)"])
  expect portal.send("tax", each("ASSERT 2 1 b(x)", "RETRACT 2 1")) == "ERR full"
  portal.apply("tax", ["ASSERT 1 2 b(x)", "RETRACT 1 3"])
  portal.apply("tax2", ["ASSERT 1 1 a(x)"])
}

test "an assertion is refused whole if too much would stand" {
  var portal = Portal { quotas: room_for(2) }
  portal.apply("tax", ["ASSERT 1 1 a(x)", "ASSERT 2 1 c(x) BECAUSE b(x)"])
  expect portal.send("tax", "ASSERT 3 1 b(x)") == "ERR full"
  portal.apply("tax", ["ASSERT 1 2 b(x)"])
  expect portal.standing() == "b(x) c(x)"
}

test "a retraction is applied even when too much stands, and frees its room" {
  var portal = Portal {}
  portal.apply("tax", ["ASSERT 1 1 a(x)", "ASSERT 2 1 b(x)", "ASSERT 3 1 a(x) BECAUSE b(x)"])
  portal.quotas = room_for(0)
  portal.apply("tax", ["RETRACT 1 1"])
  expect portal.standing() == "a(x) b(x)"
  portal.apply("tax", ["RETRACT 2 1"])
  expect portal.state.standing_weight == 0
}

test "when too much stands, a correction is applied unless it adds weight" {
  var portal = Portal {}
  portal.apply("tax", ["ASSERT 1 1 a(x)", "ASSERT 2 1 b(x) BECAUSE a(x)", "ASSERT 3 1 c(x)"])
  portal.quotas = room_for(0)
  portal.apply("tax", ["ASSERT 1 2 a(x)", "ASSERT 3 2 c(y)"])
  expect portal.send("tax", "ASSERT 2 2 b(x) BECAUSE a(x) c(y)") == "ERR full"
  expect portal.standing() == "a(x) b(x) c(y)"
}

test "with no spare memory, only a retraction of a known id is applied" {
  var portal = Portal {}
  portal.apply("tax", ["ASSERT 1 1 a(x)"])
  portal.quotas.spare_memory = 0
  expect portal.send("tax", each("ASSERT 1 2 a(y)", "ASSERT 2 1 a(y)", "RETRACT 2 1")) == "ERR full"
  expect portal.send("tax", "ASSERT 1 1 a(x)") == "OK repeated"
  portal.apply("tax", ["RETRACT 1 1"])
}

test "while the margin is short, even a correction that would restore it is refused" {
  var portal = Portal {}
  portal.apply("tax", ["ASSERT 1 1 a(x) BECAUSE b(x)"])
  just_enough = portal.quotas.reserve(portal.state) + portal.quotas.margin()
  portal.quotas.spare_memory = just_enough - 1
  expect portal.send("tax", "ASSERT 1 2 a(x)") == "ERR full"

  portal.quotas.spare_memory = just_enough
  portal.apply("tax", ["ASSERT 1 2 a(x)"])
}

test "the reserve has room for the lines that a retraction moves statements to" {
  var portal = Portal { quotas: room_for(3) }
  portal.apply("tax", ["ASSERT 1 1 a(x)", "ASSERT 2 1 b(x)", "ASSERT 3 1 c(x)"])
  expect portal.quotas.reserve(portal.state) == portal.quotas.standing_weight

  portal.apply("registry", ["ASSERT 1 1 a(x) BECAUSE b(x) c(x)"])
  expect portal.quotas.reserve(portal.state) == portal.quotas.standing_weight + 2 * 1_128

  before = portal.state.standing_weight
  portal.apply("tax", ["RETRACT 1 1"])
  expect portal.state.standing_weight == before + 1_128

  portal.apply("registry", ["RETRACT 1 1"])
  expect portal.quotas.reserve(portal.state) == portal.quotas.standing_weight
}

// ## Forgetting

test "a forgotten id isn't listed, and its versions are judged as before" {
  var portal = Portal {}
  portal.apply("tax", ["ASSERT 1 4 a(x)", "RETRACT 1 5"])
  expect portal.send("tax", "FORGET 1") == "OK forgotten"

  // The late retraction comes first, in case it lowers the version that the others are judged by.
  for delayed in ["RETRACT 1 0", "ASSERT 1 1 b(x)", "ASSERT 1 4 a(x)", "ASSERT 1 5 a(x)"] {
    expect portal.send("tax", delayed) == "OK stale"
  }

  expect portal.send("tax", "RETRACT 1 5") == "OK repeated"
  expect portal.send("tax", "MINE ALL") == "OK done" and portal.standing() == ""

  portal.apply("tax", ["ASSERT 1 6 a(x)", "ASSERT 2 1 b(x)"])
  expect portal.send("tax", "MINE ALL") == "LIVE 1 6 a(x)\nLIVE 2 1 b(x)\nOK done"
}

test "an id that's forgotten a second time keeps its later retraction's version" {
  var portal = Portal {}
  for version in [1, Int.max_value()] {
    portal.apply("tax", ["RETRACT 1 {version}"])
    expect portal.send("tax", "FORGET 1") == "OK forgotten"
    expect portal.send("tax", "ASSERT 1 {version} a(x)") == "OK stale"
  }
}

test "a distrusted agency with no room can forget an id, which then needs room as a new one does" {
  var portal = Portal {}
  portal.configure("DISTRUST tax")
  portal.apply("tax", ["RETRACT 1 1"])
  portal.quotas = each(Quotas { ids_per_agency: 0 }, Quotas { spare_memory: 0 })
  expect portal.send("tax", "FORGET 1") == "OK forgotten"
  expect portal.send("tax", each("ASSERT 1 2 a(x)", "RETRACT 1 2")) == "ERR full"
  expect portal.send("tax", "ASSERT 1 1 a(x)") == "OK stale"
}

test "forgetting frees a place in the quota, and using the id again takes one" {
  var portal = Portal {}
  portal.configure("SOURCE low_income tax energy")
  expect portal.send("registry", "ASSERT r1 2 low_income(h2)") == "OK disregarded"
  for i in 0..1_000 { portal.apply("registry", ["RETRACT p{i.zero_pad(3)} 1"]) }
  expect portal.send("registry", "FORGET p000") == "OK forgotten"

  portal.quotas.ids_per_agency = 1_000
  expect portal.send("registry", "ASSERT r2 1 hardship(h3)") == "ERR full"
  expect portal.send("registry", "FORGET p001") == "OK forgotten"
  expect portal.send("registry", "ASSERT r2 1 hardship(h3)") == "OK applied"
  expect portal.send("registry", "ASSERT p001 2 hardship(h4)") == "ERR full"
  expect portal.send("registry", "FORGET p002") == "OK forgotten"
  expect portal.send("registry", "ASSERT p001 2 hardship(h4)") == "OK applied"
}

// ## Rules

const heating = "heating: discount(?home) IF lives_in(?home,?district) cold(?district)"

test "a rule's conclusion follows a correction" {
  var portal = Portal {}
  portal.configure(heating)
  portal.apply("registry", ["ASSERT 1 1 lives_in(h1,north)", "ASSERT 2 1 lives_in(h2,south)"])
  portal.apply("weather", ["ASSERT 1 1 cold(north)"])
  expect portal.send("tax", "WHY discount(h1)") == """
    DERIVED discount(h1) heating BECAUSE lives_in(h1,north) cold(north)
    FACT lives_in(h1,north) registry 1 1
    FACT cold(north) weather 1 1
    OK stands
    """

  portal.apply("weather", ["ASSERT 1 2 cold(south)"])
  expect portal.standing() == "cold(south) discount(h2) lives_in(h1,north) lives_in(h2,south)"
}

test "a rule and an agency that echo each other fall together" {
  var portal = Portal {}
  portal.configure(heating)
  portal.apply("weather", ["ASSERT 1 1 cold(north)"])
  portal.apply("registry", ["ASSERT 1 1 lives_in(h1,north)"])
  portal.apply("energy", ["ASSERT 1 1 lives_in(h1,north) BECAUSE discount(h1)"])
  portal.apply("registry", ["RETRACT 1 1"])
  expect portal.standing() == "cold(north)"
}

test "a change of rules applies to what's already known" {
  var portal = Portal {}
  portal.apply("tax", ["ASSERT 1 1 a(x)", "ASSERT 2 1 ab(y)", "ASSERT 3 1 d(x) BECAUSE b(x)"])
  portal.configure("r: b(?v) IF a(?v)")
  expect portal.standing() == "a(x) ab(y) b(x) d(x)"
  portal.configure("r: b(?v) IF ab(?v)")
  expect portal.standing() == "a(x) ab(y) b(y)"
  portal.configure("")
  expect portal.standing() == "a(x) ab(y)"
}

test "a rule's conclusions count toward what may stand" {
  var portal = Portal { quotas: room_for(6) }
  portal.configure("r: pair(?x,?y) IF a(?x) a(?y)")
  portal.apply("tax", ["ASSERT 1 1 a(1)", "ASSERT 2 1 a(2)"])
  expect portal.send("tax", "ASSERT 3 1 a(3)") == "ERR full"
  expect portal.standing() == "a(1) a(2) pair(1,1) pair(1,2) pair(2,1) pair(2,2)"
}

test "neither an assertion nor a new rule may leave the reserve short, but a rule can be removed" {
  var portal = Portal {}
  portal.configure(heating)
  portal.apply("registry", ["ASSERT 1 1 lives_in(h1,north)", "ASSERT 2 1 discount(h2)"])
  portal.quotas.spare_memory = portal.quotas.reserve(portal.state) + portal.quotas.margin()
  expect portal.send("weather", "ASSERT 1 1 cold(north)") == "ERR full"
  expect portal.configure(
    "{heating}\nr: resident(?home) IF lives_in(?home,north)"
  ) fails Refusal.full
  portal.apply("weather", ["ASSERT 1 1 cold(south)"])

  portal.quotas.spare_memory = 0
  portal.configure("")
}

// ## Trust

test "a change of trust applies to the assertions that are kept" {
  var portal = Portal {}
  portal.apply("energy", ["ASSERT 1 1 a(x)", "ASSERT 2 1 c(x) BECAUSE d(x)"])
  portal.apply("tax", ["ASSERT 1 1 b(x) BECAUSE a(x)", "ASSERT 2 1 a(x) BECAUSE b(x)"])
  portal.apply("registry", ["ASSERT 1 1 d(x)"])
  portal.configure("SOURCE a tax")
  expect portal.standing() == "c(x) d(x)"
  portal.configure("DISTRUST energy")
  expect portal.standing() == "d(x)"
  portal.configure("SOURCE a\nSOURCE c\nr: a(?v) IF d(?v)")
  expect portal.standing() == "a(x) b(x) d(x)"
  portal.configure("")
  expect portal.standing() == "a(x) b(x) c(x) d(x)"
}

test "a statement whose source is swapped for another, or for a rule, is neither lost nor gained" {
  var portal = Portal {}
  portal.apply("energy", ["ASSERT 1 1 a(x)", "ASSERT 2 1 b(x) BECAUSE a(x)"])
  portal.apply("tax", ["ASSERT 1 1 a(x)", "ASSERT 2 1 c(x)"])
  for file in ["SOURCE a energy", "SOURCE a tax", "SOURCE a\nr: a(?v) IF c(?v)", ""] {
    portal.configure(file)
    expect portal.send("tax", "COLLECT 3") == "OK done 3"
  }
}

test "trust can be taken away when there's no room, even if heavier lines take over" {
  var portal = Portal {}
  portal.configure("SOURCE a tax energy")
  portal.apply("energy", ["ASSERT 1 1 a(x)"])
  portal.apply("tax", ["ASSERT 1 1 b(x)", "ASSERT 2 1 a(x) BECAUSE b(x)"])
  portal.quotas = Quotas { ids_per_agency: 0, standing_weight: 0, spare_memory: 0 }
  portal.configure(each("SOURCE a tax", "SOURCE a tax energy\nDISTRUST energy"))
  expect portal.send("tax", "WHY a(x)")
    == "ASSERTED a(x) tax 2 1 BECAUSE b(x)\nFACT b(x) tax 1 1\nOK stands"
}

test "added trust is refused if too much would stand, or the reserve would be short" {
  var portal = Portal {}
  portal.apply("energy", ["ASSERT 1 1 discount(h1)", "ASSERT 2 1 discount(h2)"])
  portal.configure("{heating}\n{each("DISTRUST energy", "SOURCE discount")}")
  just_enough = portal.quotas.reserve(portal.state) + portal.quotas.margin()
  portal.quotas = each(room_for(1), Quotas { spare_memory: just_enough })
  expect portal.configure(heating) fails Refusal.full

  portal.quotas = room_for(2)
  portal.configure(heating)
  expect portal.standing() == "discount(h1) discount(h2)"
}

test "a disregarded assertion is held to the same quotas as any other" {
  var portal = Portal { quotas: Quotas { ids_per_agency: 1 } }
  portal.configure("DISTRUST energy")
  expect portal.send("energy", "ASSERT 1 1 a(x)") == "OK disregarded"
  expect portal.send("energy", "ASSERT 2 1 a(x)") == "ERR full"
  portal.quotas.spare_memory = 0
  expect portal.send("energy", "ASSERT 1 2 a(y)") == "ERR full"
  portal.apply("energy", ["RETRACT 1 2"])
}
