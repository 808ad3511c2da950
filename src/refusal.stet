// Why a request was refused. The peer gets "ERR" and the case's name.
pub type Refusal =
  | unknown   // There's no such command.
  | denied    // The peer didn't begin by signing in with a valid token.
  | busy      // The peer's address has sent too many wrong tokens lately.
  | bad       // An argument is missing, malformed or out of range.
  | conflict  // The agency has used this version of this id for a different assertion.
  | current   // The id holds an assertion, so it can't be forgotten.
  | full      // It would go over a quota.
  | ahead     // The cursor is past the last event, so it isn't from this portal's history.
  | slow      // A read took too long, or waited too long for the peer's other reads.
