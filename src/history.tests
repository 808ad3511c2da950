const fact = Line { statement: "a(x)", premises: [], source: :asserted(("tax", "1"), 1) }

test "a row of the history can't be edited, removed or slipped into the past" {
  var before = History.new()
  before.record(:rules, [Difference { statement: "a(x)", was: none, now: fact }])

  var after = copy before
  after.record(:rules, [Difference { statement: "a(x)", was: fact, now: none }])
  expect after.only_grew(before)

  event = Event { kind: :gained, statement: "b(x)", change: 1, cause: :rules }
  match each(0..6) {
    0 => after.events.put(1, event)
    1 => after.events.remove(1)
    2 => after.events.put(0, event)
    3 => after.lines.put(("a(x)", 1), Line { ..fact, source: :derived("r") })
    4 => after.lines.remove(("a(x)", 1))
    else => after.lines.put(("b(x)", 1), fact)
  }

  expect not after.only_grew(before)
}
