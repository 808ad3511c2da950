// Tries the estimate of the memory that a retraction takes, on rules of many shapes.
import random
import tasks
import ./portal { Portal }
import ./quota { Quotas }

// Any request may take this much, however little stands.
const fixed_cost = 512 << 10

// Each conclusion rests on hub(1), and has a line for each value of the variables that it lacks.
fn draw_rule(edit rng: random.Rng) -> Text {
  conclusion = ["c(1)", "c(?x)", "c(?y)", "a(?x)", "hub(1)"][rng.below(5)]
  var premises: List<Text> = ["hub(1)", "a(?x)", "b(?y)"]
  if rng.below(2) == 0 {
    premises.push(["a(?z)", "b(?z)", "c(?z)", "c(?x)"][rng.below(4)])
  }

  rng.shuffle(edit premises)
  "{conclusion} IF {premises.join(" ")}"
}

test "a retraction fits in the reserve, and so does asking what it would withdraw" (seed: u64) {
  set_time_limit(120s)
  var rng = random.new(seed), portal = Portal {}
  portal.configure("p: {draw_rule(edit rng)}\nq: {draw_rule(edit rng)}")
  for i in 0..20 {
    portal.apply("tax", ["ASSERT a{i} 1 a({i})", "ASSERT b{i} 1 b({i})"])
  }

  portal.apply("tax", ["ASSERT hub 1 hub(1)", "ASSERT echo 1 hub(1) BECAUSE c(1)"])
  if rng.below(2) == 0 { portal.apply("tax", ["ASSERT spare 1 hub(1) BECAUSE b(0)"]) }

  expect_to_fit(portal)
}

test "a retraction fits when it moves conclusions to heavier lines" (seed: u64) {
  set_time_limit(120s)
  var rng = random.new(seed), portal = Portal {}
  terms = List.filled_by(1 + rng.below(8), _ => ["?v", "k".repeat(64)][rng.below(2)]).join(",")
  patterns = List.filled_by(1 + rng.below(15), i => "p{i}({terms})")
  value = "v".repeat(1 + rng.below(64))
  premises = patterns.map(pattern => pattern.replace("?v", value))

  // The heavier lines come from either a rule or an agency.
  is_derived = rng.below(2) == 0
  heavy = if is_derived { "heavy: c(?x) IF a(?x) {patterns.join(" ")}" } else { "" }
  portal.configure("light: c(?x) IF a(?x) hub(1)\n{heavy}")
  for i in 0..40 {
    portal.apply("tax", ["ASSERT a{i} 1 a({i})"])
    if not is_derived {
      portal.apply("tax", ["ASSERT c{i} 1 c({i}) BECAUSE {premises.join(" ")}"])
    }
  }

  portal.apply("tax", ["ASSERT hub 1 hub(1)", "ASSERT echo 1 hub(1) BECAUSE c(1)"])
  for i, premise in premises { portal.apply("tax", ["ASSERT p{i} 1 {premise}"]) }

  expect_to_fit(portal)
}

fn expect_to_fit(portal: Portal) {
  // No smaller quota would have let all this stand.
  reserve = Quotas { standing_weight: portal.state.standing_weight }.reserve(portal.state)
  for request in ["RETRACT hub 1", "SUPPORT hub(1)"] {
    reply = tasks.isolated(limits: tasks.Limits { memory: reserve + fixed_cost }, () => {
      var limited = Portal { state: copy portal.state }
      limited.send("tax", request)
    })

    expect reply.lines().last()?.starts_with("OK") == true
  }
}

test "if a retraction is refused, so is its delayed assertion, unless much memory came free" (
  spare_percent: u8,
  freed_permille: u8,
  ids_left: Bool,
) {
  limit = 1_000_000_000
  spare = Int(spare_percent % 50) * limit / 100
  var portal = Portal { quotas: Quotas { ..Quotas.for_memory(limit), spare_memory: spare } }
  if not ids_left { portal.quotas.ids_per_agency = 0 }
  retracted = portal.send("tax", "RETRACT 1 2")

  portal.quotas.spare_memory = spare + Int(freed_permille % 50) * limit / 1_000
  delayed = portal.send("tax", "ASSERT 1 1 a(x)")
  expect delayed == if retracted == "OK applied" { "OK stale" } else { "ERR full" }
}
