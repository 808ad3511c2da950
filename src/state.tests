// These tests break each of the store's rules on purpose, which no request does.
import ./assertion { Assertion }
import ./portal { Portal }

const undoes_retraction = "only a higher version undoes a retraction"
const wrongly_forgotten = "only a retracted id is forgotten, and its version is kept"
const ungrounded = "what stands rests only on what stands, and not in a circle"
const out_of_date = "what stands does so by an assertion or a rule as it reads now"
const wrong_weight = "the weight is the sum of what stands"
const rewritten = "the history only grows"
const wrong_events = "a change's events are just the difference in what stands"
const wrong_lines = "the history has each line that a statement comes to stand by"

const cause: Cause = :retracted(("tax", "new"), 1)

// Returns the rule that this edit breaks, where b(x) rests on the fact a(x), and has an echo. A
// rule derives both(x) from the two. The edit is part of the change that `cause` names, and is
// given the state from before it.
fn broken_by_unrecorded(make_edit: fn(edit State, State)) -> Text? {
  var start = Portal {}
  start.configure("r: both(?v) IF a(?v) b(?v)")
  start.apply("tax", [
    "ASSERT fact 1 a(x)",
    "ASSERT next 1 b(x) BECAUSE a(x)",
    "ASSERT echo 1 a(x) BECAUSE b(x)",
    "ASSERT spare 1 both(x)",
    "RETRACT gone 5",
  ])

  var after = copy start.state
  after.put_revision(("tax", "new"), Revision { version: 1, assertion: none })
  make_edit(edit after, start.state)
  portal.broken_rule(start.state, after)
}

// The same, for an edit that's then recorded in the history.
fn broken_by(make_edit: fn(edit State)) -> Text? {
  broken_by_unrecorded((state, before) => {
    make_edit(edit state)
    state.record_since(before, cause)
  })
}

test "a retraction can't be lost, or replaced by an earlier assertion" {
  late = Assertion { statement: "c(x)", premises: ["missing(x)"] }
  key: Key = ("tax", "gone")
  expect broken_by(state => state.put_revision(key, Revision { version: 6, assertion: late }))
    is none
  expect broken_by(state => state.put_revision(key, Revision { version: 5, assertion: late }))
    == undoes_retraction
  expect broken_by(state => state.revisions.remove(key)) == undoes_retraction
}

test "an id can't be forgotten unless it's retracted, or under another version" {
  expect broken_by(state => state.move_to_forgotten(("tax", "gone"), 5)) is none
  expect broken_by(state => state.move_to_forgotten(("tax", "gone"), 4)) == undoes_retraction
  expect broken_by(state => state.move_to_forgotten(("tax", "gone"), 6)) == wrongly_forgotten
  expect broken_by(state => state.move_to_forgotten(("tax", each("spare", "unused")), 1))
    == wrongly_forgotten
}

test "a forgotten id's retraction can't be lost either, or replaced by an earlier assertion" {
  var start = Portal {}
  start.apply("tax", ["RETRACT gone 5"])
  expect start.send("tax", "FORGET gone") == "OK forgotten"

  key: Key = ("tax", "gone")
  late = Assertion { statement: "c(x)", premises: ["missing(x)"] }
  var replaced = copy start.state, lost = copy start.state
  replaced.put_revision(key, Revision { version: 5, assertion: late })
  lost.forgotten.remove(key)
  expect portal.broken_rule(start.state, replaced) == undoes_retraction
  expect portal.broken_rule(start.state, lost) == wrongly_forgotten
}

test "a statement can't outlive its premise, or stand by its own echo" {
  echo = Line { statement: "a(x)", premises: ["b(x)"], source: :asserted(("tax", "echo"), 1) }
  expect broken_by(state => state.withdraw("a(x)")) == ungrounded
  expect broken_by(state => state.stand_by(echo)) == ungrounded
}

test "a statement can't stand by an assertion that was retracted, or never made" {
  retraction = Revision { version: 2, assertion: none }
  invented = Line { statement: "c(x)", premises: [], source: :asserted(("tax", "fact"), 1) }
  expect broken_by(state => state.put_revision(("tax", "fact"), retraction)) == out_of_date
  expect broken_by(state => state.stand_by(invented)) == out_of_date
}

test "a derived line has to be an instance of its rule" {
  derived = Line { statement: "both(x)", premises: ["a(x)", "b(x)"], source: :derived("r") }
  expect broken_by(state => state.stand_by(derived)) is none

  wrong = each(
    Line { ..derived, statement: "both(y)" },
    Line { ..derived, statement: "other(x)" },
    Line { ..derived, premises: ["a(x)"] },
    Line { ..derived, premises: [] },
    Line { ..derived, source: :derived("unknown") },
  )
  expect broken_by(state => state.stand_by(wrong)) == out_of_date
}

test "a derived line can't outlive its rule, or the wording that it had" {
  rules = rule.parse_file(
    "renamed: both(?w) IF a(?w) b(?w)\nstricter: both(?v) IF a(?v) b(?v) c(?v)"
  ).rules
  expect broken_by(state => state.rulebook.put("r", rules["renamed"])) is none
  expect broken_by(state => state.rulebook.put("r", rules["stricter"])) == out_of_date
  expect broken_by(state => state.rulebook.remove("r")) == out_of_date
}

test "a statement can't stand by a disregarded assertion" {
  harmless = rule.parse_file("DISTRUST energy\nSOURCE b tax").trust
  harmful = rule.parse_file(each("DISTRUST tax", "SOURCE b")).trust
  expect broken_by(state => state.trust = Frozen.of(harmless)) is none
  expect broken_by(state => state.trust = Frozen.of(harmful)) == out_of_date
}

test "the weight has to move with what stands" {
  expect broken_by(state => state.withdraw("both(x)")) is none
  expect broken_by(state => state.standing.remove("both(x)")) == wrong_weight
  expect broken_by(state => state.standing_weight -= 1) == wrong_weight
}

// ## The history

fn loss(before: State, statement: Statement) -> Difference {
  Difference { statement, was: before.line_of(statement), now: none }
}

test "the history can't be started afresh" {
  expect broken_by(state => state.history = History.new()) == rewritten
}

// Returns the rule that's broken if b(x) and both(x) are withdrawn, and these losses are recorded.
fn broken_by_losses(told: [Statement], told_cause: Cause = cause) -> Text? {
  broken_by_unrecorded((state, before) => {
    state.withdraw("b(x)")
    state.withdraw("both(x)")
    state.history.record(told_cause, told.map(statement => loss(before, statement)))
  })
}

test "a loss can't be left out, told twice or invented" {
  expect broken_by_losses(["b(x)", "both(x)"]) is none
  expect broken_by_losses([]) == wrong_events
  expect broken_by_losses(["b(x)"]) == wrong_events
  expect broken_by_losses(["b(x)", "b(x)"]) == wrong_events
  expect broken_by_losses([each("a(x)", "absent(x)"), "b(x)"]) == wrong_events
  expect broken_by_losses(["a(x)", "b(x)", "both(x)"]) == wrong_events
}

test "an event's cause has to be the change that made it" {
  wrong = each(
    Cause.rules,
    :asserted(("tax", "new"), 1),
    :retracted(("tax", "new"), 2),
    :retracted(("tax", "gone"), 5),
  )
  expect broken_by_losses(["b(x)", "both(x)"], wrong) == wrong_events
}

test "a statement's new line has to be recorded, and no other" {
  spare = Line { statement: "both(x)", premises: [], source: :asserted(("tax", "spare"), 1) }
  expect broken_by(state => state.stand_by(spare)) is none
  expect broken_by_unrecorded((state, _) => state.stand_by(spare)) == wrong_lines

  invented = Line { ..spare, source: :asserted(("tax", "spare"), 2) }
  moves = each(true, false)
  broken = broken_by_unrecorded((state, before) => {
    if moves { state.stand_by(spare) }
    was = before.line_of("both(x)")
    state.history.record(cause, [Difference { statement: "both(x)", was, now: invented }])
  })

  expect broken == wrong_lines
}
