import ./portal { Portal, headlines }

test "each gain and loss is explained as things were then" {
  var portal = Portal {}
  portal.configure("r: b(?v) IF a(?v)")
  portal.apply("tax", ["ASSERT t 1 a(x)"])
  portal.apply("registry", ["ASSERT r 1 a(x)"])
  portal.apply("tax", ["RETRACT t 2"])
  portal.apply("registry", ["ASSERT r 2 a(y)"])
  portal.configure("")
  expect portal.send("energy", "COLLECT 0 b") == """
    GAINED b(x) 2
    CAUSE 1 ASSERT tax t 1
    DERIVED b(x) r BECAUSE a(x)
    FACT a(x) tax t 1
    LOST b(x) 4
    CAUSE 3 ASSERT registry r 2
    DERIVED b(x) r BECAUSE a(x)
    FACT a(x) registry r 1
    GAINED b(y) 6
    CAUSE 3 ASSERT registry r 2
    DERIVED b(y) r BECAUSE a(y)
    FACT a(y) registry r 2
    LOST b(y) 7
    CAUSE 4 RULES
    DERIVED b(y) r BECAUSE a(y)
    FACT a(y) registry r 2
    OK done 7
    """
}

test "a loss shows the support that a premise had, and not what the same change gave it" {
  var portal = Portal {}
  portal.apply("tax", ["ASSERT 1 1 a(x)", "ASSERT 2 1 b(x) BECAUSE a(x)", "ASSERT 3 1 b(x)"])
  portal.apply("tax", ["ASSERT 4 1 c(x) BECAUSE a(x) b(x)", "RETRACT 1 1"])
  expect portal.send("energy", "COLLECT 3 c") == """
    LOST c(x) 5
    CAUSE 4 RETRACT tax 1 1
    ASSERTED c(x) tax 4 1 BECAUSE a(x) b(x)
    FACT a(x) tax 1 1
    ASSERTED b(x) tax 2 1 BECAUSE a(x)
    OK done 5
    """
}

test "a conclusion that holds before and after a correction is neither lost nor gained" {
  var portal = Portal {}
  portal.configure("r: resident(?home) IF lives_in(?home,?district)")
  portal.apply("registry", ["ASSERT 1 1 lives_in(h,north)", "ASSERT 1 2 lives_in(h,east)"])
  expect headlines(portal.send("peer", "COLLECT 2"))
    == "LOST lives_in(h,north) 3, GAINED lives_in(h,east) 4, OK done 4"
}

test "a page ends at either limit, and the next begins where it ended" {
  var portal = Portal { page: each(PageLimits { items: 2 }, PageLimits { bytes: 60 }) }
  for id, fact in ["c(1)", "a(1)", "b(1)", "a(2)", "c(2)", "b(2)"] {
    portal.apply("tax", ["ASSERT {id} 1 {fact}"])
  }

  expect headlines(portal.send("peer", "COLLECT 0 a c a"))
    == "GAINED c(1) 1, GAINED a(1) 2, OK more 2"
  expect headlines(portal.send("peer", "COLLECT 2 a c"))
    == "GAINED a(2) 4, GAINED c(2) 5, OK done 6"
  expect headlines(portal.send("peer", "COLLECT 2")) == "GAINED b(1) 3, GAINED a(2) 4, OK more 4"
  expect portal.send("peer", "COLLECT 6") == "OK done 6"
  expect portal.send("peer", "COLLECT 7") == "ERR ahead"
}

test "an echo is listed apart from independent support, until it has a source of its own" {
  var portal = Portal {}
  portal.configure("r: a(?v) IF b(?v)")
  portal.apply("registry", ["ASSERT 1 1 a(x)", "ASSERT 2 1 a(x) BECAUSE missing(x)"])
  portal.apply("tax", ["ASSERT 1 1 b(x) BECAUSE a(x)"])
  expect portal.send("tax", "SUPPORT a(x)")
    == "INDEPENDENT FACT a(x) registry 1 1\nECHO DERIVED a(x) r BECAUSE b(x)\nOK done 2"

  portal.apply("energy", ["ASSERT 1 1 b(x)"])
  expect portal.send("tax", "SUPPORT a(x) 1")
    == "INDEPENDENT DERIVED a(x) r BECAUSE b(x)\nOK done 2"
  expect portal.send("tax", "SUPPORT missing(x)") == "OK done 0"
}

test "lines of support come in pages" {
  var portal = Portal { page: each(PageLimits { items: 1 }, PageLimits { bytes: 1 }) }
  portal.apply("tax", ["ASSERT 1 1 a(x)", "ASSERT 2 1 a(x)"])
  expect portal.send("tax", "SUPPORT a(x)") == "INDEPENDENT FACT a(x) tax 1 1\nOK more 1"
  expect portal.send("tax", "SUPPORT a(x) 1") == "INDEPENDENT FACT a(x) tax 2 1\nOK done 2"
}

test "a rule's line is listed once, however many ways its premises match" {
  var portal = Portal {}
  portal.configure("r: c(1) IF a(?x) a(?y) a(?z)")
  portal.apply("tax", ["ASSERT 1 1 a(1)", "ASSERT 2 1 a(2)"])
  expect portal.send("tax", "SUPPORT c(1)") == """
    INDEPENDENT DERIVED c(1) r BECAUSE a(1)
    INDEPENDENT DERIVED c(1) r BECAUSE a(1) a(2)
    INDEPENDENT DERIVED c(1) r BECAUSE a(2)
    OK done 3
    """
  expect portal.send("tax", "SUPPORT c(1) 2")
    == "INDEPENDENT DERIVED c(1) r BECAUSE a(2)\nOK done 3"
}
