// Estimates the working memory that a retraction takes. A weight is a number of bytes, and
// quota.stet keeps that much free. src/reserve.tests and test/full.py try the estimate, so run both
// after changing a number here.
import ./line { Line }
import ./rule { Pattern, Rule }
import ./state { Standing, State }
import ./statement { Premises, Statement, Word, is_short, max_statement_size, max_word_size }

// What a statement and a premise each weigh, however short they are.
const per_statement = 2_500
const per_premise = 500

// A statement is copied into this many rows, and into an index for each argument and each premise.
const rows_per_statement = 3

// What each byte adds, in one of those copies and in a premise.
const per_copied_byte = 6
const per_premise_byte = 10

// To save a new line takes about this many times its weight.
const saving_factor = 2

// ## One line

// Returns what it takes to withdraw a statement that stands by this line, or to give it another.
pub fn of_line(line: Line) -> Int {
  // These only show that a sum of weights can't overflow.
  claim never panics
  claim 2_500 <= result <= 3_000_000

  proof is_short(line.statement)

  arguments = line.statement.count(",") + 1
  as_a_fact =
    per_statement + per_copied_byte * (rows_per_statement + arguments) * line.statement.size
  as_a_fact + of_premises(line.statement, line.premises)
}

pub fn of_standing(row: Standing) -> Int { of_line(row.line) }

// Returns how much more a line with these premises weighs than an original fact.
pub fn of_premises(statement: Statement, premises: Premises) -> Size {
  claim never panics
  claim result <= 10_000 * premises.size

  proof is_short(statement)
  prove every premise in premises { premise.size <= max_statement_size }
  premises.sum(premise => of_one_premise(statement.size, premise.size))
}

// Returns the most that `of_premises` can be for one of this rule's lines.
pub fn max_of_premises(applied: Rule) -> Int {
  applied.premises.sum(
    premise => of_one_premise(longest_match(applied.conclusion), longest_match(premise))
  )
}

fn of_one_premise(statement_size: Int, premise_size: Int) -> Int {
  per_premise + per_premise_byte * premise_size + per_copied_byte * statement_size
}

// Returns the size of the longest statement that the pattern matches. A parenthesis or a comma
// follows each word.
fn longest_match(pattern: Pattern) -> Int {
  pattern.predicate.size + 1 + pattern.terms.sum(term => match term {
    :value(word) => word.size + 1
    :variable(_) => max_word_size + 1
  })
}

// ## A whole State
// State.standing_weight is what it takes to withdraw all that stands.

// A retraction may also move statements to other assertions or rules, whose lines weigh far more.
// Returns the most that this could add.
pub fn of_moves(state: State) -> Int {
  saving_factor * (of_all_asserted_premises(state) + max_of_all_derived_premises(state))
}

// It counts every current assertion, whether or not its statement stands by it.
fn of_all_asserted_premises(state: State) -> Size {
  state.revisions.sum_by(it => it.premise_weight, 0)
}

// It supposes that each statement that stands moves to the heaviest line that a rule could give it.
fn max_of_all_derived_premises(state: State) -> Int {
  var heaviest = Map<Word, Int>()
  for applied in state.rulebook.all().values() {
    edit most = heaviest.get_or_insert(applied.conclusion.predicate, 0)
    most = max(most, max_of_premises(applied))
  }

  heaviest.map((predicate, most) => most * state.standing.count_prefix("{predicate}(")).sum()
}
