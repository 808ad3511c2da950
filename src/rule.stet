// The portal's rules, and the file that configures them. A rule is a line such as
//
//     heating: discount(?home) IF lives_in(?home,?district) cold(?district)
//
// The file also says who is trusted, in lines such as `SOURCE cold weather` and `DISTRUST energy`.
part proofs/rule

import ./statement { Statement, Word, arguments_of, predicate_of }
import ./trust { Trust }

pub type Term = value(Word) | variable(Word)

// A statement in which some arguments may be variables.
pub data Pattern { predicate: Word, terms: List<Term> }

pub data Rule { conclusion: Pattern, premises: List<Pattern> }

// The values that a rule's variables have been given so far.
pub type Bindings = Map<Word, Word>

// ## Matching

// With these values for its variables, the pattern is this statement.
pub spec fn Pattern.gives(self, bindings: Bindings, statement: Statement) -> Bool {
  opaque
  predicate_of(statement) == @predicate
    and arguments_of(statement).size == @terms.size
    and every position, term in @terms { term.gives(bindings, arguments_of(statement)[position]) }
}

pub spec fn Term.gives(self, bindings: Bindings, argument: [u8]) -> Bool {
  match self {
    :value(word) => word == argument
    :variable(name) => bindings.get(name) is some(word) and word == argument
  }
}

// Each variable that has a value in `fewer` has the same one in `more`.
pub spec fn extends(more: Bindings, fewer: Bindings) -> Bool {
  opaque
  every name: Word { not fewer.has(name) or more.get(name) == fewer.get(name) }
}

pub fn Term.value_in(self, bindings: Bindings) -> Word? {
  match self {
    :value(word) => word
    :variable(name) => bindings.get(name)
  }
}

// Returns the bindings with what's needed to make the pattern this statement, or none if it can't
// be.
pub fn Pattern.bind(self, to: Statement, bindings: Bindings) -> Bindings? {
  claim if result is some(found) { extends(found, bindings) and @gives(found, to) }

  // It finds a way if there is one, and binds no more than it has to.
  claim every values: Bindings {
    if extends(values, bindings) and @gives(values, to) {
      result is some(found) and extends(values, found)
    }
  }

  parts = statement.parts_of(to)
  if parts.predicate != @predicate or parts.arguments.size != @terms.size { return none }

  var extended = copy bindings
  for position, term in @terms {
    invariant extends(extended, bindings)
    invariant every done in 0..position { @terms[done].gives(extended, arguments_of(to)[done]) }
    invariant every values: Bindings {
      if extends(values, bindings) and @gives(values, to) { extends(values, extended) }
    }

    argument = parts.arguments[position]
    expected = match term {
      :value(word) => word
      :variable(name) => extended.get_or_insert(name, Word(argument))
    }

    if expected != argument { return none }
  }

  extended
}

// Returns none if one of its variables has no value yet.
pub fn Pattern.fill(self, bindings: Bindings) -> Statement? {
  claim if result is some(filled) { @gives(bindings, filled) }

  var arguments = List<Word>()
  for term in @terms { arguments.push(try term.value_in(bindings)) }

  statement.of_parts(@predicate, arguments)
}

// Returns the rule with these values written in place of their variables.
pub fn Rule.with_values(self, bindings: Bindings) -> Rule {
  claim result.conclusion.stands_for(@conclusion, bindings)
  claim result.premises.size == @premises.size
    and every at, premise in result.premises { premise.stands_for(@premises[at], bindings) }

  Rule {
    conclusion: @conclusion.with_values(bindings),
    premises: @premises.map(premise => premise.with_values(bindings)),
  }
}

fn Pattern.with_values(self, bindings: Bindings) -> Pattern {
  claim result.stands_for(self, bindings)

  terms = @terms.map(term => Term.value(term.value_in(bindings) else return term))
  Pattern { predicate: @predicate, terms }
}

// The two are the same statement, so long as these bindings are kept.
pub spec fn Pattern.stands_for(self, other: Pattern, bindings: Bindings) -> Bool {
  every values: Bindings {
    every given: Statement {
      if extends(values, bindings) { @gives(values, given) == other.gives(values, given) }
    }
  }
}

// Returns the values of both, which have to be for different variables.
pub fn joined(earlier: Bindings, later: Bindings) -> Bindings {
  claim extends(result, earlier) and extends(result, later)

  var both = copy earlier
  for name, value in later {
    if both.has(name) { panic("a variable is given its value once") }
    both[name] = value
  }

  both
}

// ## The rules file

pub data RulesFile {
  rules: Map<Word, Rule> = Map(),
  trust: Trust = Trust {},
  agency_lines: Map<Word, Int> = Map(),  // The number of the first line that names each agency.
}

pub type Mistake =
  | malformed
  | too_many_premises
  | unbound_variable
  | repeated_name
  | malformed_trust
  | repeated_source
  | unknown_agency

pub data InvalidRule { line_number: Int, mistake: Mistake }

pub InvalidRule is Shown {
  fn text(self) -> LogLine {
    at = @line_number
    match @mistake {
      :malformed => "line {at}: expected a rule such as `name: b(?x) IF a(?x,value)`"
      :too_many_premises => "line {at}: a rule may have {statement.max_premises} premises at most"
      :unbound_variable => "line {at}: the conclusion has a variable that no premise has"
      :repeated_name => "line {at}: an earlier rule has the same name"
      :malformed_trust => "line {at}: expected `SOURCE predicate agency...` or `DISTRUST agency`"
      :repeated_source => "line {at}: an earlier SOURCE has the same predicate"
      :unknown_agency => "line {at}: an agency here has no token, and has never used an id"
    }
  }
}

// A `#` begins a comment.
pub fn parse_file(text: Str) -> RulesFile {
  // A rule with no premises would let a conclusion stand without any original fact.
  claim if succeeds { result.rules_have_premises() }

  var file = RulesFile {}
  for index, line in text.lines() {
    (code, _) = line.cut('#')
    line_number = index + 1
    file.add_line(code.words().list(), line_number) catch mistake {
      fail InvalidRule { line_number, mistake }
    }
  }

  file
}

spec fn RulesFile.rules_have_premises(self) -> Bool {
  every _, rule in @rules { rule.premises.size > 0 }
}

// A misspelled name would withdraw all that the real source has said, or leave a bad peer trusted.
pub fn RulesFile.check_agencies(self, is_known: fn(Word) -> Bool) {
  for agency, line_number in @agency_lines {
    if not is_known(agency) { fail InvalidRule { line_number, mistake: :unknown_agency } }
  }
}

fn RulesFile.add_line(edit self, words: [Str], line_number: Int) {
  claim if (old self).rules_have_premises() { @rules_have_premises() }

  match words {
    [] => {}
    ["SOURCE" | "DISTRUST", ..] => @add_trust(words[0], words[1..], line_number)
    else => {
      (name, rule) = parse_rule(words)
      if @rules.has(name) { fail Mistake.repeated_name }
      @rules[name] = rule
    }
  }
}

fn RulesFile.add_trust(edit self, keyword: Str, words: [Str], line_number: Int) {
  names = words.map(word => Word.of(word) else fail Mistake.malformed_trust)
  match (keyword, names[..]) {
    ("SOURCE", [predicate, ..]) => {
      if @trust.sources.has(predicate) { fail Mistake.repeated_source }
      @trust.sources[predicate] = Set.of(names[1..])
      for agency in names[1..] { _ = @agency_lines.get_or_insert(agency, line_number) }
    }
    ("DISTRUST", [agency]) => {
      @trust.distrusted.add(agency)
      _ = @agency_lines.get_or_insert(agency, line_number)
    }
    else => fail Mistake.malformed_trust
  }
}

fn parse_rule(words: [Str]) -> (Word, Rule) {
  [label, first, "IF", _, ..] = words else fail Mistake.malformed
  name = parse_word(label.strip_suffix(":") else fail Mistake.malformed)
  conclusion = parse_pattern(first)
  premises = words[3..].map(word => parse_pattern(word))

  if premises.size > statement.max_premises { fail Mistake.too_many_premises }
  for term in conclusion.terms {
    if term is :variable(_) and not premises.any(premise => premise.terms.has(term)) {
      fail Mistake.unbound_variable
    }
  }

  (name, Rule { conclusion, premises })
}

fn parse_pattern(text: Str) -> Pattern {
  parts = statement.split(text) else fail Mistake.malformed
  Pattern {
    predicate: parse_word(parts.predicate),
    terms: parts.arguments.map(argument => parse_term(argument)),
  }
}

fn parse_term(text: Str) -> Term {
  if text.strip_prefix("?") is some(name) { return :variable(parse_word(name)) }
  :value(parse_word(text))
}

fn parse_word(text: Str) -> Word { Word.of(text) else fail Mistake.malformed }
