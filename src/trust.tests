import ./rule

test "an assertion counts unless its agency is distrusted, or isn't among its sources" {
  trust = rule.parse_file("SOURCE a tax energy\nSOURCE b\nDISTRUST energy").trust
  expect trust.counts("tax", each("a(x)", "a(x,y)", "open(x)"))
  expect trust.counts("registry", each("ab(x)", "A(x)", "open(a)"))
  expect not trust.counts(each("registry", "Tax", "energy"), each("a(x)", "a(x,y)"))
  expect not trust.counts("tax", "b(x)")
  expect not trust.counts("energy", "open(x)")
}

test "trust is added just when something could count that didn't" {
  (was, now, adds) = each(
    ("", "SOURCE a tax\nDISTRUST energy", false),
    ("SOURCE a tax energy", "SOURCE a energy", false),
    ("SOURCE a tax", "SOURCE a tax energy\nDISTRUST energy", false),
    ("SOURCE a tax", "SOURCE a energy", true),
    ("SOURCE a tax", "DISTRUST tax", true),
    ("DISTRUST tax", "SOURCE a", true),
  )
  expect rule.parse_file(now).trust.adds_to(rule.parse_file(was).trust) == adds
}
