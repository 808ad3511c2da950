// What an agency says under one of its ids, and which of two such messages counts.
import ./statement { Premises, Statement, Word }

// Each agency has ids of its own.
pub type Key = (Word, Word)  // The agency, and its id for the assertion.

pub type Version = Int where it >= 0

// An assertion with no premises is an original fact.
pub data Assertion { statement: Statement, premises: Premises }

// One version of what an agency says under an id. A retraction has no assertion.
pub data Revision { version: Version, assertion: Assertion? }

// What has become of the latest revision under an id.
pub type Status =
  | retracted
  | disregarded  // It doesn't count.
  | waiting      // It counts, but some of its premises don't stand.
  | live

pub type Verdict =
  | applied      // It takes the place of the known revision.
  | repeated     // It is the known revision.
  | stale        // It was delayed, and the known revision is a later one.
  | conflicting  // The agency has used this version for a different assertion.

// A retraction comes after an assertion with the same version, so an agency can retract a version
// by naming it.
spec fn is_later(a: Revision, b: Revision) -> Bool {
  a.version > b.version
    or (a.version == b.version and a.assertion is none and b.assertion is not none)
}

pub fn judge(known: Revision?, incoming: Revision) -> Verdict {
  claim if known is none { result is :applied }
  claim if known is some(current) { (result is :applied) == is_later(incoming, current) }
  claim if known is some(current) { (result is :stale) == is_later(current, incoming) }
  claim (result is :repeated) == (known == incoming)

  current = known else return :applied
  if incoming.version > current.version { return :applied }
  if incoming.version < current.version { return :stale }
  if incoming == current { return :repeated }
  if incoming.assertion is none { return :applied }
  if current.assertion is none { :stale } else { :conflicting }
}

test "a retraction wins a tie with an assertion" {
  asserted = Revision { version: 4, assertion: Assertion { statement: "a(x)", premises: [] } }
  retracted = Revision { version: 4, assertion: none }
  expect judge(asserted, retracted) == :applied
  expect judge(retracted, asserted) == :stale
  expect judge(retracted, retracted) == :repeated
}
