// Counts the steps that changes take. Unlike times, those are the same on every machine.
import runtime
import ./portal { Portal }

const firms_rule = "r: discount(?home) IF lives_in(?home,?area) cold(?area) supplies(?firm,?area)"

fn steps_of(work: fn()) -> Int {
  before = runtime.read(:test_steps) else panic("a test counts its steps")
  work()
  (runtime.read(:test_steps) else panic("a test counts its steps")) - before
}

// Sends this request `count` times, with a number in place of each #.
fn apply_each(edit portal: Portal, count: Int, request: Str) {
  for i in 0..count {
    portal.apply("registry", [request.replace("#", i.zero_pad(4))])
  }
}

// Returns the steps that it takes to give 150 homes their discounts.
fn steps_to_derive(firms: Int) -> Int {
  var portal = Portal {}
  portal.configure(firms_rule)
  apply_each(edit portal, firms, "ASSERT f# 1 supplies(f#,north)")
  apply_each(edit portal, 150, "ASSERT h# 1 lives_in(h#,north)")
  steps = steps_of(() => portal.apply("registry", ["ASSERT c 1 cold(north)"]))
  expect portal.state.standing.count_prefix("discount(") == 150
  steps
}

test "discounts take about as long to derive with many firms as with one" {
  set_time_limit(120s)
  expect steps_to_derive(each(100, 200)) < 2 * steps_to_derive(1)
}

// Each of these gives every home one discount, with a line for each firm.
const many_lined_premises = [
  "lives_in(?home,?area) cold(?area) supplies(?firm,?area)",
  "lives_in(?home,?area) cold(?area) approved(?firm)",
  "lives_in(?home,?area) cold(?area) supplies(?firm,?area) approved(?firm)",
  "lives_in(?home,?area) cold(?area) supplies(?firm,?area) supplies(?rival,?area)",
  "lives_in(?tenant,?area) rents(?tenant,?home) cold(?area) supplies(?firm,?area)",
]

// Derives all of the discounts in each way that there is, and returns the steps that each way took.
fn steps_by_cause(rule: Str, homes: Int, firms: Int, empty_areas: Int) -> Map<Text, Int> {
  var portal = Portal {}, steps = Map<Text, Int>()
  portal.configure(rule)
  for area in ["north", "south"] {
    apply_each(edit portal, homes, "ASSERT h#{area} 1 lives_in(h#{area},{area}) BECAUSE on(homes)")
    apply_each(edit portal, homes, "ASSERT r#{area} 1 rents(h#{area},h#{area})")
    apply_each(edit portal, firms, "ASSERT f#{area} 1 supplies(f#,{area}) BECAUSE on(firms)")
    portal.apply("registry", ["ASSERT {area} 1 cold({area}) BECAUSE on(cold)"])
  }

  apply_each(edit portal, firms, "ASSERT a# 1 approved(f#) BECAUSE on(firms)")
  apply_each(edit portal, empty_areas, "ASSERT c# 1 cold(empty#)")
  switches = ["homes", "firms", "cold"]
  for name in switches { portal.apply("tax", ["ASSERT {name} 1 on({name})"]) }
  portal.apply("tax", ["ASSERT spare 1 on(spare)"])

  for name in switches {
    // The last of these moves everything to a longer chain.
    for request in [
      "RETRACT {name} 1",
      "ASSERT {name} 2 on({name})",
      "ASSERT {name} 3 on({name}) BECAUSE on(spare)",
    ] {
      steps[request] = steps_of(() => portal.apply("tax", [request]))
    }
  }

  for file in ["", "{rule}\nDISTRUST registry"] {
    steps["restart with '{file}'"] = steps_of(() => portal.configure(file))
    steps["restart after '{file}'"] = steps_of(() => portal.configure(rule))
  }

  expect portal.state.standing.count_prefix("discount(") == 2 * homes
  steps
}

test "a change's work grows with the statements, and not with the lines that a rule gives them" {
  set_time_limit(120s)
  var premises = each(many_lined_premises).words().list()
  if each(false, true) { premises.reverse() }
  rule = "r: discount(?home) IF {premises.join(" ")}"
  (homes, firms, empty_areas) = each((12, 10, 0), (10, 12, 0), (12, 10, 25))

  small = steps_by_cause(rule, homes, firms, empty_areas)
  large = steps_by_cause(rule, 4 * homes, 4 * firms, 4 * empty_areas)
  expect large.filter((cause, steps) => steps > 5 * small[cause]).keys() == []
}

// ## Retracting spare support

test "retracting all firms but the last doesn't move every discount each time" {
  set_time_limit(120s)
  var portal = Portal {}
  portal.configure(firms_rule)
  apply_each(edit portal, 60, "ASSERT h# 1 lives_in(h#,north)")
  apply_each(edit portal, 100, "ASSERT f# 1 supplies(f#,north)")
  portal.apply("registry", ["ASSERT c 1 cold(north)"])

  to_move_all = steps_of(() => portal.apply("registry", ["RETRACT f0000 1"]))
  others = List.filled_by(98, i => "RETRACT f{(i + 1).zero_pad(4)} 1")
  expect others.sum(request => steps_of(() => portal.apply("registry", [request])))
    < 20 * to_move_all

  expect portal.send("tax", "COLLECT 221 discount") == "OK done 320"
  expect portal.send("tax", "WHY discount(h0007)").contains("FACT supplies(f0099,north)")
}
