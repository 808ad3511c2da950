// The line is written as its statement, and then its premises.
fn follows(written_line: Str, written_rule: Str) -> Bool {
  statements = written_line.words().map(word => Statement(word))
  file = rule.parse_file("r: {written_rule}") catch _ { panic("the rule is well formed") }
  premises = Premises(copy statements[1..])
  Line { statement: statements[0], premises, source: :derived("r") }.follows(file.rules["r"])
}

test "a line follows a rule if it has just the rule's premises, with one value for each variable" {
  path = "e(?x,?z) IF e(?x,?y) e(?y,?z)"
  expect follows(each("e(1,3) e(1,2) e(2,3)", "e(1,1) e(1,1)"), path)
  expect not follows(each("e(1,3) e(1,2) e(4,3)", "e(1,2) e(1,2)", "e(1,3)"), path)
  expect not follows(each("e(1,4) e(1,2) e(2,3)", "e(1,3) e(1,2) e(2,3) e(3,3)"), path)
}

test "a pattern may repeat an earlier premise, even if it also matches the next" {
  expect follows("c(1) a(1) a(2) b(1,2)", "c(1) IF a(?x) a(?y) a(?z) b(?y,?z)")
}
