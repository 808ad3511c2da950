// Statements, such as `lives_in(h17,north)`. Each has just one spelling, so two statements are the
// same exactly when their texts are.
part proofs/statement

pub const max_word_size = 64
pub const max_arguments = 8
pub const max_premises = 16
pub const max_statement_size = (max_word_size + 1) * (max_arguments + 1)

// A name or a value. It has none of the characters that separate the parts of a line.
pub type Word = Text where is_word(it)

pub type Statement = Text where is_statement(it)

// The statements that another one rests on.
pub type Premises = List<Statement> where it.size <= max_premises

// The parts of a text of the form `predicate(argument,argument)`.
pub data Parts { predicate: Str, arguments: List<Str> }

// Returns none if the text doesn't have that form. It doesn't check the arguments themselves.
pub fn split(text: Str) -> Parts? {
  claim if result is some(parts) {
    parts.predicate == predicate_of(text)
      and parts.arguments == arguments_of(text)
      and text == spelled(predicate_of(text), arguments_of(text))
  }

  (predicate, rest) = text.cut('(')
  inside = try (try rest).strip_suffix(")")
  arguments = inside.split(',').list()
  if not is_word(predicate) or arguments.size > max_arguments { return none }
  Parts { predicate, arguments }
}

pub fn parts_of(statement: Statement) -> Parts {
  claim result.predicate == predicate_of(statement)
  claim result.arguments == arguments_of(statement)

  split(statement) else panic("a statement has that form")
}

// It takes one to eight arguments.
pub fn of_parts(predicate: Word, arguments: [Word]) -> Statement {
  claim predicate_of(result) == predicate and arguments_of(result) == arguments

  proof if arguments.size > 0 { spelling_keeps_parts(predicate, arguments) }
  Statement("{predicate}({arguments.join(",")})")
}

// What comes before the first parenthesis.
pub spec fn predicate_of(text: [u8]) -> [u8] {
  opaque
  text[..text.find('(') else text.size]
}

// What's between the commas, from that parenthesis to the last byte.
pub spec fn arguments_of(text: [u8]) -> [[u8]] {
  opaque
  start = predicate_of(text).size + 1
  if start < text.size { text[start..text.size - 1].parts(',') } else { [] }
}

pub spec fn spelled(predicate: [u8], arguments: [[u8]]) -> [u8] {
  predicate + ['('] + arguments.join([',']) + [')']
}

fn is_word(text: Str) -> Bool {
  1 <= text.size <= max_word_size
    and text.bytes.all(c => c is 'a'..='z' | 'A'..='Z' | '0'..='9' | '_' | '-' | '.')
}

fn is_statement(text: Str) -> Bool {
  split(text) is some(parts) and parts.arguments.all(argument => is_word(argument))
}

test "a statement is a predicate with one to eight arguments" {
  expect is_statement(each("lives_in(h17,north)", "a(B-1.2)", "a(1,2,3,4,5,6,7,8)"))
  expect is_statement("a({"x".repeat(64)})")
}

test "any other text isn't a statement" {
  expect not is_statement(
    each("", "a", "a()", "(b)", "a(b", "a(b,)", "a(b))", "a(b(c))", "a(b c)", "a(?b)", "a(é)")
  )
  expect not is_statement("a(1,2,3,4,5,6,7,8,9)")
  expect not is_statement("a({"x".repeat(65)})")
}
