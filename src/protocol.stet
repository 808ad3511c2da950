// Parses a line into a request, and words refusals and the reply to a write. README.md lists the
// commands.
import ./assertion { Assertion, Revision, Status, Verdict }
import ./history { EventNumber }
import ./refusal { Refusal }
import ./statement { Premises, Statement, Word }
import ./trust { Trust }

// There's room for a statement and all of its premises, each at its longest.
pub const max_line_size = 16 << 10

const max_predicates = 100

pub type Request = submit(id: Word, revision: Revision) | forget(id: Word) | query(Query)

pub type Query =
  | why(Statement)
  | support(statement: Statement, skip: Int)
  | collect(cursor: EventNumber, predicates: Set<Word>)
  | mine(status: Status?, after: Word?)

// Returns the token in a connection's first line.
pub fn parse_sign_in(line: [u8]) -> Str {
  line.utf8()?.strip_prefix("AUTH ") else fail Refusal.denied
}

pub fn parse(line: [u8]) -> Request {
  words = (line.utf8() else fail Refusal.unknown).words().list()
  match words[..] {
    ["ASSERT", id, version, _, ..] => :submit(parse_word(id), Revision {
      version: parse_number(version),
      assertion: parse_assertion(words[3..]),
    })
    ["RETRACT", id, version] =>
      :submit(parse_word(id), Revision { version: parse_number(version), assertion: none })
    ["FORGET", id] => :forget(parse_word(id))
    ["WHY", statement] => :query(:why(parse_statement(statement)))
    ["SUPPORT", statement] => :query(:support(parse_statement(statement), 0))
    ["SUPPORT", statement, skip] => :query(:support(parse_statement(statement), parse_number(skip)))
    ["COLLECT", cursor, ..] => :query(:collect(parse_number(cursor), parse_predicates(words[2..])))
    ["MINE", status] => :query(:mine(parse_status(status), none))
    ["MINE", status, after] => :query(:mine(parse_status(status), parse_word(after)))
    ["ASSERT" | "RETRACT" | "FORGET" | "WHY" | "SUPPORT" | "COLLECT" | "MINE", ..] =>
      fail Refusal.bad
    else => fail Refusal.unknown
  }
}

fn parse_assertion(words: [Str]) -> Assertion {
  match words {
    [fact] => Assertion { statement: parse_statement(fact), premises: [] }
    [statement, "BECAUSE", _, ..] => Assertion {
      statement: parse_statement(statement),
      premises: parse_premises(words[2..]),
    }
    else => fail Refusal.bad
  }
}

// Neither their order nor a repeat makes it a different assertion.
fn parse_premises(words: [Str]) -> Premises {
  var premises = words.map(word => parse_statement(word))
  premises.sort()
  premises.dedup()
  Premises.of(premises) else fail Refusal.bad
}

fn parse_predicates(words: [Str]) -> Set<Word> {
  if words.size > max_predicates { fail Refusal.bad }
  Set.of(words.map(word => parse_word(word)))
}

// Returns none for ALL.
fn parse_status(word: Str) -> Status? {
  status = Status.all.first_where(one => one.name.upper_ascii() == word)
  if status is none and word != "ALL" { fail Refusal.bad }
  status
}

fn parse_word(word: Str) -> Word { Word.of(word) else fail Refusal.bad }

fn parse_statement(word: Str) -> Statement { Statement.of(word) else fail Refusal.bad }

fn parse_number(word: Str) -> Int { word.parse_digits(10) else fail Refusal.bad }

pub fn refusal_reply(reason: Refusal) -> Text { "ERR {reason.name}" }

pub fn write_reply(verdict: Verdict, agency: Word, revision: Revision, trust: Trust) -> Text {
  if verdict is :conflicting { return refusal_reply(:conflict) }
  is_disregarded = revision.assertion is some(made) and not trust.counts(agency, made.statement)
  if verdict is :applied and is_disregarded { "OK disregarded" } else { "OK {verdict.name}" }
}

test "a command with bad arguments is refused" {
  line = each(
    "ASSERT",
    "WHY a",
    "SUPPORT a(x) first",
    "COLLECT",
    "COLLECT -1",
    "COLLECT 0 a(x)",
    "COLLECT 0{" a".repeat(101)}",
    "MINE",
    "MINE all",
    "MINE live",
    "MINE r1",
    "MINE ALL a(x)",
    "MINE LIVE r1 r2",
    "RETRACT r1",
    "RETRACT r1 1 a(x)",
    "FORGET",
    "FORGET r1 1",
    "FORGET a(x)",
    "ASSERT r1 1",
    "ASSERT r/1 1 a(x)",
    "ASSERT r1 -1 a(x)",
    "ASSERT r1 9223372036854775808 a(x)",
    "ASSERT r1 1 a(x) b(x)",
    "ASSERT r1 1 a(x) BECAUSE",
    "ASSERT r1 1 a(x) BECAUSE b(?x)",
    "ASSERT r1 1 a(x) BECAUSE {List.filled_by(17, i => "b({i})").join(" ")}",
  )
  expect parse(line) fails :bad
}

test "the order of the premises doesn't matter" {
  expect parse("ASSERT r1 1 a(x) BECAUSE c(x) b(x) c(x)")
    == parse("ASSERT r1 1 a(x) BECAUSE b(x) c(x)")
}
