test "a file has a rule on each line that isn't blank or a comment" {
  rules = parse_file("# Discounts\n\nheat: b(?x) IF a(?x,on)  # in winter\r\nlast: c(1) IF b(?y)")
  expect rules.keys() == ["heat", "last"]
  expect rules["heat"] == Rule {
    conclusion: parse_pattern("b(?x)"),
    premises: [Pattern { predicate: "a", terms: [:variable("x"), :value("on")] }],
  }
}

test "a mistake is reported with its line" {
  (line, mistake) = each(
    ("r b(?x) IF a(?x)", Mistake.malformed),
    ("r: b(x)", :malformed),
    ("r: b(x) IF", :malformed),
    ("r: b(?) IF a(?)", :malformed),
    ("r: b(?x) IF a(?x, y)", :malformed),
    ("r: b(?x) IF a(x)", :unbound_variable),
    ("r: b(?x) IF{" a(?x)".repeat(17)}", :too_many_premises),
    ("first: b(?x) IF a(?x)", :repeated_name),
  )
  expect parse_file("first: a(?x) IF b(?x)\n{line}") fails InvalidRule { line_number: 2, mistake }
}

fn matches(pattern: Str, statement: Statement) -> Bool {
  parsed = parse_pattern(pattern) catch _ { panic("the pattern is well formed") }
  bindings = parsed.bind(statement, Map()) else return false
  expect parsed.fill(bindings) == statement
  true
}

test "a pattern matches a statement that has its predicate, its values and its repeats" {
  expect matches(each("a(?x,?y)", "a(1,?y)", "a(1,2)"), "a(1,2)")
  expect not matches(each("b(?x,?y)", "a(?x)", "a(?x,?y,?z)", "a(2,?y)", "a(?x,?x)"), "a(1,2)")
  expect matches("a(?x,?x)", "a(1,1)")
}
