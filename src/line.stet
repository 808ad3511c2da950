// A line of support is one reason for a statement to stand.
import ./assertion { Key, Revision, Version }
import ./rule { Bindings, Pattern, Rule }
import ./statement { Premises, Statement, Word }
import ./trust { Trust }

pub type Source = asserted(key: Key, version: Version) | derived(rule: Word)

// A line is live while all of its premises stand.
pub data Line { statement: Statement, premises: Premises, source: Source }

pub spec fn Line.needs_no_more_than(self, other: Line) -> Bool {
  every premise in @premises { other.premises.has(premise) }
}

// Returns none for a retraction, or for an assertion that's disregarded.
pub fn of_revision(key: Key, revision: Revision, trust: Trust) -> Line? {
  asserted = try revision.assertion
  (agency, _) = key
  if not trust.counts(agency, asserted.statement) { return none }
  Line {
    statement: asserted.statement,
    premises: asserted.premises,
    source: :asserted(key, revision.version),
  }
}

// The line is what the rule says when its variables have these values.
pub spec fn Line.is_instance(self, applied: Rule, values: Bindings) -> Bool {
  applied.conclusion.gives(values, @statement)
    and (every pattern in applied.premises {
      any premise in @premises { pattern.gives(values, premise) }
    })
    and (every premise in @premises {
      any pattern in applied.premises { pattern.gives(values, premise) }
    })
}

// The bindings have to give each of the rule's variables a value.
pub fn of_rule(name: Word, applied: Rule, bindings: Bindings) -> Line {
  claim result.source == :derived(name) and result.is_instance(applied, bindings)

  var premises = List<Statement>()
  for pattern in applied.premises {
    premises.push_unique(pattern.fill(bindings) else panic("a premise was matched"))
  }

  Line {
    statement: applied.conclusion.fill(bindings) else panic("its variables are in the premises"),
    premises: Premises(premises),
    source: :derived(name),
  }
}

// Returns whether some values of the rule's variables would make it this line.
pub fn Line.follows(self, applied: Rule) -> Bool {
  bindings = applied.conclusion.bind(@statement, Map()) else return false
  yield_premises(applied.premises, bindings, @premises, 0)
}

// Returns whether the patterns can become the premises from `next` on, in order. A line lists a
// premise only once, so a pattern may also repeat an earlier one.
fn yield_premises(
  patterns: [Pattern],
  bindings: Bindings,
  premises: [Statement],
  next: Size,
) -> Bool {
  if patterns.size < premises.size - next { return false }
  pattern = patterns.first() else return true
  for at in reverse 0..min(next + 1, premises.size) {
    extended = pattern.bind(premises[at], bindings) else continue

    // allow(may-not-terminate): each level matches one of at most 16 patterns, and passes on the rest
    if yield_premises(patterns[1..], extended, premises, max(next, at + 1)) { return true }
  }

  false
}

// A rule may match this line's premises in several ways. This is true of just one of them.
pub fn Line.is_first_match(self, applied: Rule, matched: Bindings) -> Bool {
  bindings = applied.conclusion.bind(@statement, Map()) else panic("it's one of the rule's lines")
  first_match(applied.premises, bindings, @premises.sorted(), @premises) == matched
}

// Returns the first way to make each pattern one of the premises, with none of `unused` left over.
fn first_match(
  patterns: [Pattern],
  bindings: Bindings,
  premises: [Statement],
  unused: [Statement],
) -> Bindings? {
  if patterns.size < unused.size { return none }
  pattern = patterns.first() else return bindings
  for premise in premises {
    extended = pattern.bind(premise, bindings) else continue
    left = unused.filter(other => other != premise)

    // allow(may-not-terminate): each level matches one of at most 16 patterns, and passes on the rest
    if first_match(patterns[1..], extended, premises, left) is some(found) { return found }
  }

  none
}

// Returns the statement's line, and then one for everything that it rests on, down to the original
// facts. A statement appears once, however many others rest on it.
pub fn explain(statement: Statement, line_of: fn(Statement) -> Line?) -> List<Line> {
  claim result.size > 0 and line_of(statement) == result[0]
  claim every found in result {
    any asked: Statement { line_of(asked) == found }
  }

  claim every found in result {
    every premise in found.premises {
      any below in result { line_of(premise) == below }
    }
  }

  first = line_of(statement) else panic("only what stands is explained")
  var lines: List<Line> = [first], seen = Set.of([statement]), next = 0
  while next < lines.size {
    invariant lines.size > 0 and line_of(statement) == lines[0] and 0 <= next <= lines.size
    invariant every found in lines {
      any asked in seen { line_of(asked) == found }
    }

    invariant every asked in seen {
      any found in lines { line_of(asked) == found }
    }

    invariant every found in lines[..next] {
      every premise in found.premises { seen.has(premise) }
    }

    spec earlier = lines
    spec seen_earlier = seen
    premises = copy lines[next].premises
    for at, premise in premises {
      invariant lines.size >= earlier.size and lines[..earlier.size] == earlier
      invariant seen.has_all(seen_earlier) and every done in premises[..at] { seen.has(done) }
      invariant every found in lines {
        any asked in seen { line_of(asked) == found }
      }

      invariant every asked in seen {
        any found in lines { line_of(asked) == found }
      }

      if seen.add(premise) {
        lines.push(line_of(premise) else panic("its premises stand too"))
      }
    }

    next += 1
  }

  lines
}

// Returns the line as it's written in a reply.
pub fn Line.written(self) -> Text {
  because = @premises.join(" ")
  match @source {
    :asserted((agency, id), version) if @premises.is_empty() =>
      "FACT {@statement} {agency} {id} {version}"
    :asserted((agency, id), version) =>
      "ASSERTED {@statement} {agency} {id} {version} BECAUSE {because}"
    :derived(name) => "DERIVED {@statement} {name} BECAUSE {because}"
  }
}
