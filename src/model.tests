// Compares the portal with a slow model that's written from the spec. The model works everything
// out afresh from the messages received, and sees only the text of the portal's replies.
import random
import ./portal { Portal }
import ./quota { Quotas }
import ./statement { Word }

const statements = ["p(1)", "p(2)", "q(1)", "q(2)", "e(1,1)", "e(1,2)", "e(2,1)", "e(2,2)"]

// Two have the same name, so that a change of rules can redefine one.
const rule_choices = [
  ("a", "q(?x) IF p(?x)"),
  ("a", "p(?x) IF q(?x)"),
  ("b", "p(?y) IF q(?x) e(?x,?y)"),
  ("c", "e(?x,?z) IF e(?x,?y) e(?y,?z)"),
  ("d", "e(?x,?x) IF p(?x) q(?y)"),
  ("e", "q(1) IF e(?x,?x) e(2,?y)"),
  ("f", "p(2) IF q(?x) q(?y) q(?z)"),
  ("g", "q(?x) IF e(?x,?y) e(?x,?z) e(?z,?y)"),
]

const agencies = ["tax", "registry"]

const trust_choices = [
  "SOURCE p tax",
  "SOURCE p registry",
  "SOURCE q",
  "SOURCE q tax registry",
  "SOURCE e tax",
  "DISTRUST tax",
]

// A retraction says nothing. An assertion says its statement, and then its premises.
data Message { agency: Text, id: Int, version: Int, says: List<Text> }

data Model {
  received: List<Message> = [],
  rules: Map<Text, Text> = Map(),
  trust: List<Text> = [],               // The file's SOURCE and DISTRUST lines.
  forgotten: Set<(Text, Int)> = Set(),  // These ids haven't been used since.
  max_ids: Int,
}

// A line of support, as a reply would write it.
data Reason { statement: Text, premises: List<Text>, text: Text }

// Of the messages under one id, the highest version counts, then a retraction, then the first.
fn Model.current(self) -> List<Message> {
  var latest = Map<(Text, Int), Message>()
  for message in @received.reversed().sorted_by(sent => (sent.version, sent.says.is_empty())) {
    latest[(message.agency, message.id)] = message
  }

  latest.values()
}

fn Model.disregards(self, message: Message) -> Bool {
  statement = message.says.first() else return false
  @trust.has("DISTRUST {message.agency}") or @trust.any(line => {
    words = line.words().list()
    words[0] == "SOURCE"
      and statement.starts_with("{words[1]}(")
      and not words[2..].has(message.agency)
  })
}

// The messages that MINE shows, which are also those that count toward the quota.
fn Model.listed(self, agency: Str) -> List<Message> {
  @current().filter(message => {
    message.agency == agency and not @forgotten.has((message.agency, message.id))
  })
}

// This, `receive` and `judge` return the reply.
fn Model.forget(edit self, agency: Str, id: Int) -> Text {
  if @listed(agency).any(message => message.id == id and not message.says.is_empty()) {
    return "ERR current"
  }

  @forgotten.add((agency, id))
  "OK forgotten"
}

fn Model.receive(edit self, message: Message) -> Text {
  var next = copy self
  reply = next.judge(message)
  if reply is "OK applied" | "OK disregarded" {
    next.forgotten.swap_remove((message.agency, message.id))
  }

  if next.listed(message.agency).size > @max_ids { return "ERR full" }
  self = next
  reply
}

// Forgetting doesn't come into this, since a delayed assertion never undoes its own retraction.
fn Model.judge(edit self, message: Message) -> Text {
  known = @current().filter(other => other.agency == message.agency and other.id == message.id)
  @received.push(message)
  accepted = if @disregards(message) { "OK disregarded" } else { "OK applied" }
  [earlier] = known[..] else return accepted
  if not @current().has(earlier) { return accepted }
  if earlier.version > message.version or earlier.says.is_empty() != message.says.is_empty() {
    return "OK stale"
  }

  is_same = message.says.is_empty()
    or (earlier.says[0] == message.says[0]
      and Set.of(earlier.says[1..]) == Set.of(message.says[1..]))
  if is_same { "OK repeated" } else { "ERR conflict" }
}

fn Model.reasons(self) -> List<Reason> {
  var reasons = List<Reason>()
  for message in @current() {
    statement = message.says.first() else continue
    if @disregards(message) { continue }
    premises = Set.of(message.says[1..]).keys().sorted()
    origin = "{statement} {message.agency} {message.id} {message.version}"
    text = if premises.is_empty() {
      "FACT {origin}"
    } else {
      "ASSERTED {origin} BECAUSE {premises.join(" ")}"
    }

    reasons.push(Reason { statement, premises, text })
  }

  for name, rule in @rules {
    for n in 0..8 {
      filled = rule
        .replace("?x", "{1 + n % 2}")
        .replace("?y", "{1 + n / 2 % 2}")
        .replace("?z", "{1 + n / 4}")
      words = filled.words().map(word => "{word}")
      premises = Set.of(words[2..]).keys()
      text = "DERIVED {words[0]} {name} BECAUSE {premises.join(" ")}"
      reasons.push_unique(Reason { statement: words[0], premises, text })
    }
  }

  reasons
}

fn standing(reasons: [Reason]) -> Set<Text> {
  var found = Set<Text>()
  for _ in statements {
    for reason in reasons {
      if reason.premises.all(premise => found.has(premise)) { found.add(reason.statement) }
    }
  }

  found
}

// Each line has to be true, and together they have to ground the statement, which comes first.
fn check_explanation(statement: Str, lines: [Str], reasons: [Reason]) {
  used = reasons.filter(reason => lines.has(reason.text))
  expect used.size == lines.size and standing(used).size == lines.size
  expect lines[0].words().get(1) == statement
}

// The order of its premises doesn't make a line a different one.
fn with_sorted_premises(line: Str) -> Text {
  (head, premises) = line.cut_text(" BECAUSE ")
  "{head} BECAUSE {(premises else return line).words().list().sorted().join(" ")}"
}

fn check_queries(edit portal: Portal, reasons: [Reason]) {
  stands = standing(reasons)
  for statement in statements {
    why = portal.send("peer", "WHY {statement}")
    if stands.has(statement) {
      lines = (why.strip_suffix("\nOK stands") else panic("it should stand")).lines()
      check_explanation(statement, lines, reasons)
    } else {
      expect why == "OK unsupported"
    }

    without = standing(reasons.filter(reason => reason.statement != statement))
    var expected = List<Text>()
    for reason in reasons {
      if reason.statement != statement or not stands.has_all(Set.of(reason.premises)) { continue }
      label = if without.has_all(Set.of(reason.premises)) { "INDEPENDENT" } else { "ECHO" }
      expected.push_unique(with_sorted_premises("{label} {reason.text}"))
    }

    expected.push("OK done {expected.size}")
    support = portal.send("peer", "SUPPORT {statement}")
    listed = support.lines()
    expect listed.map(line => with_sorted_premises(line)).sorted() == expected.sorted()
    for line in listed[..listed.size - 1] {
      expect reasons.any(reason => line.cut(' ').1 == reason.text)
    }
  }
}

fn Model.mine_line(self, message: Message, stands: Set<Text>) -> Text {
  statement = message.says.first() else return "RETRACTED {message.id} {message.version}"
  premises = Set.of(message.says[1..]).keys().sorted()
  because = if premises.is_empty() { "" } else { " BECAUSE {premises.join(" ")}" }
  said = "{message.id} {message.version} {statement}{because}"
  if @disregards(message) { return "DISREGARDED {said}" }
  missing = premises.filter(premise => not stands.has(premise))
  if missing.is_empty() { "LIVE {said}" } else { "WAITING {said} MISSING {missing.join(" ")}" }
}

fn check_mine(edit rng: random.Rng, edit portal: Portal, model: Model, stands: Set<Text>) {
  agency = agencies[rng.below(2)]
  own = model.listed(agency).sorted_by(message => message.id)
  lines = own.map(message => "{model.mine_line(message, stands)}\n")
  for word in ["ALL", "RETRACTED", "DISREGARDED", "WAITING", "LIVE"] {
    expected = lines.filter(line => word == "ALL" or line.starts_with(word))
    expect portal.send(Word(agency), "MINE {word}") == "{expected.join("")}OK done"
  }
}

// The events have to be just the difference between the two, with the losses first.
fn check_events(page: Str, cursor: Int, cause: Str, before: [Reason], after: [Reason]) -> Int {
  lost = standing(before).difference(standing(after)).keys().sorted()
  gained = standing(after).difference(standing(before)).keys().sorted()
  lines = page.lines()
  var at = 0
  for index, statement in lost + gained {
    is_lost = index < lost.size
    expect lines[at] == "{if is_lost { "LOST" } else { "GAINED" }} {statement} {cursor + index + 1}"
    expect lines[at + 1].starts_with("CAUSE ") and lines[at + 1].ends_with(cause)
    at += 2
    size = lines[at..].find_where(text => text.cut(' ').0 is "LOST" | "GAINED" | "OK")
      else panic("no OK")
    check_explanation(statement, lines[at..at + size], if is_lost { before } else { after })
    at += size
  }

  next_cursor = cursor + lost.size + gained.size
  expect lines[at..].join("\n") == "OK done {next_cursor}"
  next_cursor
}

// Reads the history in small pages, which together have to be just the events that were asked for.
fn check_pages(edit rng: random.Rng, edit portal: Portal, collected: Str) {
  predicates = ["p", "q", "e", "unused"].filter(_ => rng.below(2) == 0)
  var expected = "", is_wanted = false
  for line in collected.lines() {
    if line.cut(' ') is ("GAINED" | "LOST", some(rest)) {
      is_wanted = predicates.is_empty() or predicates.has(rest.cut('(').0)
    }

    if is_wanted { expected.add("{line}\n") }
  }

  portal.page.items = 1 + rng.below(5)
  portal.page.bytes = 1 + rng.below(500)
  var pages = "", ending = "more 0"
  while ending.strip_prefix("more ") is some(cursor) {
    reply = portal.send("peer", "COLLECT {cursor} {predicates.join(" ")}")
    (page, last) = reply.cut_text("OK ")
    pages.add(page)
    ending = last else panic("no OK")
  }

  expect pages == expected
}

fn Model.change_a_rule(edit self, edit rng: random.Rng) {
  (name, rule) = rule_choices[rng.below(rule_choices.size)]
  if @rules.get(name) == rule { @rules.swap_remove(name) } else { @rules[name] = rule }
}

// Adds, replaces or removes the line about one predicate or agency.
fn Model.change_trust(edit self, edit rng: random.Rng) {
  line = trust_choices[rng.below(trust_choices.size)]
  @trust.retain(other => other.words().get(1) != line.words().get(1))
  if rng.below(3) > 0 { @trust.push(line) }
}

// Takes a random step in both, and returns how an event's cause would describe it.
fn take_step(edit rng: random.Rng, now: Int, edit model: Model, edit portal: Portal) -> Text {
  changes_rules = rng.below(8) == 0
  trust_changes = if rng.below(if changes_rules { 2 } else { 10 }) == 0 {
    1 + rng.below(3)
  } else {
    0
  }

  if changes_rules or trust_changes > 0 {
    if changes_rules { model.change_a_rule(edit rng) }
    for _ in 0..trust_changes { model.change_trust(edit rng) }

    lines = model.trust + model.rules.map((label, text) => "{label}: {text}")
    portal.configure(lines.join("\n"))
    return "RULES"
  }

  var says = List<Text>()
  for _ in 0..rng.below(4) { says.push(statements[rng.below(statements.size)]) }

  // Versions rise slowly, and some messages are delayed, so there are both ties and stale ones.
  version = now / 8 + rng.below(3)
  message = Message { agency: agencies[rng.below(2)], id: rng.below(4), version, says }
  expected = model.receive(message)
  verb = if says.is_empty() { "RETRACT" } else { "ASSERT" }
  if says.size > 1 { says.insert(1, "BECAUSE") }
  reply = portal.send(Word(message.agency), "{verb} {message.id} {version} {says.join(" ")}")
  expect reply == expected
  "{verb} {message.agency} {message.id} {version}"
}

fn forget_an_id(edit rng: random.Rng, edit model: Model, edit portal: Portal) {
  agency = agencies[rng.below(2)]
  id = rng.below(4)
  expect portal.send(Word(agency), "FORGET {id}") == model.forget(agency, id)
}

test "the portal agrees with the model after every step" (seed: u64) {
  set_time_limit(120s)
  var rng = random.new(seed), cursor = 0, collected = ""

  // Each agency has four ids to choose from, so a quota of four never refuses one.
  max_ids = if rng.below(4) == 0 { 3 } else { 4 }
  var model = Model { max_ids }, portal = Portal { quotas: Quotas { ids_per_agency: max_ids } }
  for now in 0..60 {
    before = model.reasons()
    cause = take_step(edit rng, now, edit model, edit portal)
    if rng.below(2) == 0 { forget_an_id(edit rng, edit model, edit portal) }
    after = model.reasons()
    check_queries(edit portal, after)
    check_mine(edit rng, edit portal, model, standing(after))

    page = portal.send("peer", "COLLECT {cursor}")
    cursor = check_events(page, cursor, cause, before, after)
    collected.add(page.trim_suffix("OK done {cursor}"))
  }

  // A peer that collects late is told just the same.
  expect portal.send("peer", "COLLECT 0") == "{collected}OK done {cursor}"
  check_pages(edit rng, edit portal, collected)
}
