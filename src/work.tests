// Counts the steps that changes take. Unlike times, those are the same on every machine.
import runtime
import ./portal { Portal }

const firms_rule = "r: discount(?home) IF lives_in(?home,?area) cold(?area) supplies(?firm,?area)"

fn steps_of(work: fn()) -> Int {
  before = runtime.read(:test_steps) else panic("a test counts its steps")
  work()
  (runtime.read(:test_steps) else panic("a test counts its steps")) - before
}

// Sends this request `count` times, with a number in place of each #.
fn apply_each(edit portal: Portal, count: Int, request: Str) {
  for i in 0..count {
    portal.apply("registry", [request.replace("#", i.zero_pad(4))])
  }
}

// Returns the steps that it takes to give 150 homes their discounts.
fn steps_to_derive(firms: Int) -> Int {
  var portal = Portal {}
  portal.configure(firms_rule)
  apply_each(edit portal, firms, "ASSERT f# 1 supplies(f#,north)")
  apply_each(edit portal, 150, "ASSERT h# 1 lives_in(h#,north)")
  steps = steps_of(() => portal.apply("registry", ["ASSERT c 1 cold(north)"]))
  expect portal.state.standing.count_prefix("discount(") == 150
  steps
}

test "discounts take about as long to derive with many firms as with one" {
  set_time_limit(120s)
  expect steps_to_derive(each(100, 200)) < 2 * steps_to_derive(1)
}
