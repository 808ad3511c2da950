// Whose assertions count. One that doesn't is disregarded: it's kept, but supports nothing.
import ./statement { Statement, Word, predicate_of }

pub data Trust {
  sources: Map<Word, Set<Word>> = Map(),  // By predicate. One that isn't here is open to all.
  distrusted: Set<Word> = Set(),
}

// What `counts` returns, for claims.
pub spec fn Trust.accepts(self, agency: Word, statement: Statement) -> Bool {
  opaque
  not @distrusted.has(agency) and every predicate, agencies in @sources {
    if predicate == predicate_of(statement) { agencies.has(agency) }
  }
}

// Returns whether this agency's assertions of the statement count.
pub fn Trust.counts(self, agency: Word, statement: Statement) -> Bool {
  claim result == @accepts(agency, statement)

  if @distrusted.has(agency) { return false }
  (predicate, _) = statement.cut('(')
  agencies = @sources.get(Word(predicate)) else return true
  agencies.has(agency)
}

// No line has been dropped, and any new source is distrusted.
pub spec fn Trust.is_within(self, earlier: Trust) -> Bool {
  (every agency in earlier.distrusted { @distrusted.has(agency) })
    and every predicate, were in earlier.sources {
      @sources.get(predicate) is some(agencies)
        and every agency in agencies { were.has(agency) or @distrusted.has(agency) }
    }
}

// Returns whether some assertion could count now that wouldn't have earlier.
pub fn Trust.adds_to(self, earlier: Trust) -> Bool {
  claim result == not @is_within(earlier)
  claim every agency: Word {
    every statement: Statement {
      if @accepts(agency, statement) and not earlier.accepts(agency, statement) { result }
    }
  }

  not @distrusted.has_all(earlier.distrusted) or earlier.sources.any((predicate, were) => {
    agencies = @sources.get(predicate) else return true
    agencies.any(agency => not were.has(agency) and not @distrusted.has(agency))
  })
}
