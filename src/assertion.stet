// What an agency says under one of its ids, and which of two such messages counts.
import ./statement { Premises, Statement, Word }

// Each agency has ids of its own.
pub type Key = (Word, Word)  // The agency, and its id for the assertion.

pub type Version = Int where it >= 0

// An assertion with no premises is an original fact.
pub data Assertion { statement: Statement, premises: Premises }

// One version of what an agency says under an id.
pub data Revision { version: Version, assertion: Assertion }

pub type Verdict =
  | applied      // It takes the place of the known revision.
  | repeated     // It is the known revision.
  | stale        // It was delayed, and the known revision is a later one.
  | conflicting  // The agency has used this version for a different assertion.

pub fn judge(known: Revision?, incoming: Revision) -> Verdict {
  current = known else return :applied
  if incoming.version > current.version { return :applied }
  if incoming.version < current.version { return :stale }
  if incoming == current { :repeated } else { :conflicting }
}
