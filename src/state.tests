// These tests break each of the store's rules on purpose, which no request does.
import ./portal { Portal }

// Returns whether this edit is allowed, where b(x) rests on the fact a(x), and has an echo. A rule
// derives both(x) from the two.
fn allows(make_edit: fn(edit State)) -> Bool {
  var start = Portal {}
  start.configure("r: both(?v) IF a(?v) b(?v)")
  start.apply("tax", [
    "ASSERT fact 1 a(x)",
    "ASSERT next 1 b(x) BECAUSE a(x)",
    "ASSERT echo 1 a(x) BECAUSE b(x)",
    "RETRACT gone 5",
  ])

  var after = copy start.state
  make_edit(edit after)
  portal.is_allowed(start.state, after)
}

test "a retraction can't be forgotten, or replaced by an earlier assertion" {
  late = Assertion { statement: "c(x)", premises: [] }
  key: Key = ("tax", "gone")
  expect allows(state => state.revisions.put(key, Revision { version: 6, assertion: late }))
  expect not allows(state => state.revisions.put(key, Revision { version: 5, assertion: late }))
  expect not allows(state => state.revisions.remove(key))
}

test "a statement can't outlive its premise, or stand by its own echo" {
  expect not allows(state => state.withdraw("a(x)"))
  expect not allows(state => {
    state.stand_by(Line {
      statement: "a(x)",
      premises: ["b(x)"],
      source: :asserted(("tax", "echo"), 1),
    })
  })
}

test "a statement can't stand by an assertion that was retracted, or never made" {
  expect not allows(state => state.revisions.put(("tax", "fact"), Revision {
    version: 2,
    assertion: none,
  }))

  expect not allows(state => {
    state.stand_by(Line { statement: "c(x)", premises: [], source: :asserted(("tax", "fact"), 1) })
  })
}

test "a derived line has to be an instance of its rule" {
  derived = Line { statement: "both(x)", premises: ["a(x)", "b(x)"], source: :derived("r") }
  expect allows(state => state.stand_by(derived))

  wrong = each(
    Line { ..derived, statement: "both(y)" },
    Line { ..derived, statement: "other(x)" },
    Line { ..derived, premises: ["a(x)"] },
    Line { ..derived, premises: [] },
    Line { ..derived, source: :derived("unknown") },
  )
  expect not allows(state => state.stand_by(wrong))
}

test "a derived line can't outlive its rule, or the wording that it had" {
  rules =
    rule.parse_file("renamed: both(?w) IF a(?w) b(?w)\nstricter: both(?v) IF a(?v) b(?v) c(?v)")
  expect allows(state => state.rulebook.put("r", rules["renamed"]))
  expect not allows(state => state.rulebook.put("r", rules["stricter"]))
  expect not allows(state => state.rulebook.remove("r"))
}

test "the weight has to move with what stands" {
  expect allows(state => state.withdraw("both(x)"))
  expect not allows(state => state.standing.remove("both(x)"))
  expect not allows(state => state.standing_weight -= 1)
}
