test "a file has a rule on each line that isn't blank or a comment" {
  rules =
    parse_file("# Discounts\n\nheat: b(?x) IF a(?x,on)  # in winter\r\nlast: c(1) IF b(?y)").rules
  expect rules.keys() == ["heat", "last"]
  expect rules["heat"] == Rule {
    conclusion: parse_pattern("b(?x)"),
    premises: [Pattern { predicate: "a", terms: [:variable("x"), :value("on")] }],
  }
}

test "a mistake is reported with its line" {
  (line, mistake) = each(
    ("r b(?x) IF a(?x)", Mistake.malformed),
    ("r: b(x)", :malformed),
    ("r: b(x) IF", :malformed),
    ("r: b(?) IF a(?)", :malformed),
    ("r: b(?x) IF a(?x, y)", :malformed),
    ("r: b(?x) IF a(x)", :unbound_variable),
    ("r: b(?x) IF{" a(?x)".repeat(17)}", :too_many_premises),
    ("first: b(?x) IF a(?x)", :repeated_name),
    ("SOURCE", :malformed_trust),
    ("SOURCE a(?x) tax", :malformed_trust),
    ("SOURCE a tax,energy", :malformed_trust),
    ("DISTRUST # tax", :malformed_trust),
    ("DISTRUST tax energy", :malformed_trust),
    ("distrust tax", :malformed),
  )
  expect parse_file("first: a(?x) IF b(?x)\n{line}") fails InvalidRule { line_number: 2, mistake }
}

test "trust may be given anywhere, and only a second SOURCE for a predicate is a harmful repeat" {
  text = "DISTRUST x\nSOURCE a tax tax # y\nSOURCE: b(?v) IF a(?v)\n  SOURCE b\r\nDISTRUST x"
  file = parse_file(text)
  expect file.rules.keys() == ["SOURCE"]
  expect file.trust.distrusted.keys() == ["x"]
  expect file.trust.sources["a"].keys() == ["tax"] and file.trust.sources["b"].is_empty()
  expect parse_file("{text}\nSOURCE {each("a tax", "a energy", "b")}") fails InvalidRule {
    line_number: 6,
    mistake: :repeated_source,
  }
}

fn matches(pattern: Str, statement: Statement) -> Bool {
  parsed = parse_pattern(pattern) catch _ { panic("the pattern is well formed") }
  bindings = parsed.bind(statement, Map()) else return false
  expect parsed.fill(bindings) == statement
  true
}

test "a pattern matches a statement that has its predicate, its values and its repeats" {
  expect matches(each("a(?x,?y)", "a(1,?y)", "a(1,2)"), "a(1,2)")
  expect not matches(each("b(?x,?y)", "a(?x)", "a(?x,?y,?z)", "a(2,?y)", "a(?x,?x)"), "a(1,2)")
  expect matches("a(?x,?x)", "a(1,1)")
}
