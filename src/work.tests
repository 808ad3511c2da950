// Counts the steps that changes take. Unlike times, those are the same on every machine.
import random
import runtime
import ./assertion { Revision }
import ./portal { Portal }
import ./revise
import ./statement { Word }

const firms_rule = "r: discount(?home) IF lives_in(?home,?area) cold(?area) supplies(?firm,?area)"

fn steps_of(work: fn()) -> Int {
  before = runtime.read(:test_steps) else panic("a test counts its steps")
  work()
  (runtime.read(:test_steps) else panic("a test counts its steps")) - before
}

// Sends this request `count` times, with a number in place of each #.
fn apply_each(edit portal: Portal, count: Int, request: Str) {
  for i in 0..count {
    portal.apply("registry", [request.replace("#", i.zero_pad(4))])
  }
}

// Returns the steps that it takes to give 150 homes their discounts.
fn steps_to_derive(firms: Int) -> Int {
  var portal = Portal {}
  portal.configure(firms_rule)
  apply_each(edit portal, firms, "ASSERT f# 1 supplies(f#,north)")
  apply_each(edit portal, 150, "ASSERT h# 1 lives_in(h#,north)")
  steps = steps_of(() => portal.apply("registry", ["ASSERT c 1 cold(north)"]))
  expect portal.state.standing.count_prefix("discount(") == 150
  steps
}

test "discounts take about as long to derive with many firms as with one" {
  set_time_limit(120s)
  expect steps_to_derive(each(100, 200)) < 2 * steps_to_derive(1)
}

// Each of these gives every home one discount, with a line for each firm.
const many_lined_premises = [
  "lives_in(?home,?area) cold(?area) supplies(?firm,?area)",
  "lives_in(?home,?area) cold(?area) approved(?firm)",
  "lives_in(?home,?area) cold(?area) supplies(?firm,?area) approved(?firm)",
  "lives_in(?home,?area) cold(?area) supplies(?firm,?area) supplies(?rival,?area)",
  "lives_in(?tenant,?area) rents(?tenant,?home) cold(?area) supplies(?firm,?area)",
]

// Derives all of the discounts in each way that there is, and returns the steps that each way took.
fn steps_by_cause(rule: Str, homes: Int, firms: Int, empty_areas: Int) -> Map<Text, Int> {
  var portal = Portal {}, steps = Map<Text, Int>()
  portal.configure(rule)
  for area in ["north", "south"] {
    apply_each(edit portal, homes, "ASSERT h#{area} 1 lives_in(h#{area},{area}) BECAUSE on(homes)")
    apply_each(edit portal, homes, "ASSERT r#{area} 1 rents(h#{area},h#{area})")
    apply_each(edit portal, firms, "ASSERT f#{area} 1 supplies(f#,{area}) BECAUSE on(firms)")
    portal.apply("registry", ["ASSERT {area} 1 cold({area}) BECAUSE on(cold)"])
  }

  apply_each(edit portal, firms, "ASSERT a# 1 approved(f#) BECAUSE on(firms)")
  apply_each(edit portal, empty_areas, "ASSERT c# 1 cold(empty#)")
  switches = ["homes", "firms", "cold"]
  for name in switches { portal.apply("tax", ["ASSERT {name} 1 on({name})"]) }
  portal.apply("tax", ["ASSERT spare 1 on(spare)"])

  for name in switches {
    // The last of these moves everything to a longer chain.
    for request in [
      "RETRACT {name} 1",
      "ASSERT {name} 2 on({name})",
      "ASSERT {name} 3 on({name}) BECAUSE on(spare)",
    ] {
      steps[request] = steps_of(() => portal.apply("tax", [request]))
    }
  }

  for file in ["", "{rule}\nDISTRUST registry"] {
    steps["restart with '{file}'"] = steps_of(() => portal.configure(file))
    steps["restart after '{file}'"] = steps_of(() => portal.configure(rule))
  }

  expect portal.state.standing.count_prefix("discount(") == 2 * homes
  steps
}

test "a change's work grows with the statements, and not with the lines that a rule gives them" {
  set_time_limit(120s)
  var premises = each(many_lined_premises).words().list()
  if each(false, true) { premises.reverse() }
  rule = "r: discount(?home) IF {premises.join(" ")}"
  (homes, firms, empty_areas) = each((12, 10, 0), (10, 12, 0), (12, 10, 25))

  small = steps_by_cause(rule, homes, firms, empty_areas)
  large = steps_by_cause(rule, 4 * homes, 4 * firms, 4 * empty_areas)
  expect large.filter((cause, steps) => steps > 5 * small[cause]).keys() == []
}

// ## Retracting spare support

// This leaves out Portal's checks, which read all that stands after each request.
fn steps_to_retract(edit portal: Portal, ids: [Text]) -> Int {
  retraction = Revision { version: 1, assertion: none }
  steps_of(() => {
    for id in ids {
      expect revise.submit(edit portal.state, ("registry", Word(id)), retraction, portal.quotas)
        is :applied
    }
  })
}

const cold_rule = "r: discount(?home) IF lives_in(?home,?area) cold(?area)"

const supplies = "ASSERT f# 1 supplies(f#,north)"
const approved = "ASSERT a# 1 approved(f#)"
const cold = "ASSERT c# 1 cold(north)"

// Each is a rules file by which any one firm is enough. Its first request is then sent for all of
// the firms, and then its second.
const ways_to_need_a_firm = [
  (firms_rule, cold, supplies),
  (firms_rule, supplies, cold),
  ("r: discount(?home) IF supplies(?firm,?any) lives_in(?home,north)", approved, supplies),
  (
    "r: discount(?home) IF lives_in(?home,?area) supplies(?firm,?area) approved(?firm)",
    approved,
    supplies,
  ),
  ("{cold_rule}\ns: cold(?area) IF supplies(?firm,?area)", approved, supplies),
  (cold_rule, "{cold} BECAUSE supplies(f#,north)", supplies),
]

type Order = rising | falling | shuffled | from_both_ends | from_the_middle

fn in_order(order: Order, count: Size) -> List<Int> {
  var numbers = List.filled_by(count, i => i), rng = random.new(1)
  match order {
    :rising => {}
    :falling => numbers.reverse()
    :shuffled => rng.shuffle(edit numbers)
    :from_both_ends => numbers.sort_by(i => min(i, count - 1 - i))
    :from_the_middle => numbers.sort_by(i => (i - count / 2).abs())
  }

  numbers
}

test "in any order, retracting 99 spare firms costs less than moving all discounts 20 times" {
  set_time_limit(120s)
  (file, first, second) = each(ways_to_need_a_firm)
  var portal = Portal {}
  portal.configure(file)
  apply_each(edit portal, 60, "ASSERT h# 1 lives_in(h#,north)")
  apply_each(edit portal, 100, first)
  apply_each(edit portal, 100, second)

  // They all rest on the first firm to begin with.
  var trial = copy portal
  to_move_all = steps_to_retract(edit trial, ["f0000"])

  var firms = in_order(each(Order.all), 100).map(i => "f{i.zero_pad(4)}")
  last = firms.pop() else panic("there are 100")
  before = portal.state.history.last_event
  expect steps_to_retract(edit portal, firms) < 20 * to_move_all

  // No discount is lost until the last firm goes, and then each loss names just that one.
  expect portal.send("tax", "COLLECT 0 discount").count("LOST ") == 0
  cursor = before + firms.size
  expect portal.send("tax", "COLLECT {before} discount") == "OK done {cursor}"
  expect portal.send("tax", "WHY discount(h0007)").contains("FACT supplies({last},north)")
  portal.apply("registry", ["RETRACT {last} 1"])
  losses = portal.send("tax", "COLLECT {cursor} discount")
  expect losses.count("LOST ") == 60 and losses.count("FACT supplies(") == 60
  expect losses.count("FACT supplies({last},north)") == 60
}
