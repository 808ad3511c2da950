# Notes

## Open questions about the spec
- **Who may see what?** The spec has agencies share their facts, and has explanations name other
  agencies' sources. So every peer that signs in may read every statement, and may assert any. If
  some statements are confidential, the owner has to say what an explanation may show of them.
- **Does a statement that rests on several others need all of them?** We say yes. To say that any
  one will do, an agency makes an assertion for each.
- **What makes a retraction "later"?** Arrival can't, and agencies' clocks needn't agree. So an
  agency gives each of its assertions an id, and numbers the versions of it.
- **How long is the history kept?** For good, since a peer may collect at any time. Nothing erases
  a household from it.

## Rules that must always hold
1. A conclusion stands exactly as long as some chain of support reaches a current original fact.
2. Statements that only echo each other in a circle are withdrawn together.
3. A delayed assertion never undoes its own later retraction.
4. Nobody but the agency that made an assertion can correct or retract it.
5. A peer that collects is told of each gain and loss once, in order, and of nothing that didn't
   happen.
6. Every explanation leads back to original sources, and was true when the gain or loss happened.
7. Whatever the portal has confirmed survives a crash, with all that follows from it.

## Other rules
- An assertion whose premises don't all stand is kept, and takes effect whenever they do.
- The order of an assertion's premises doesn't matter, and nor do repeats. Letter case does.
- Statements don't contradict each other. If two agencies put a household in different districts,
  both stand until one is retracted.
- Every statement that stands is a conclusion that peers can collect, including an original fact.
- A statement that holds both before and after a change is neither lost nor gained, even if its
  support is different.
- A change's losses are listed before its gains. A page may end partway through a change, so a
  peer's copy is only sure to be consistent after `OK done`.
- A page ends after 1,000 events or lines, or once it has 256 KB. An explanation is never cut.
- A cursor belongs with its predicates. A peer that adds a predicate collects that one from 0.
- SUPPORT lists a rule's line once, however many ways the rule matches the same premises.
- SUPPORT's pages are counted afresh each time, so a change between two may shift them.
- A retracted id still counts toward the agency's quota.
- A correction that's refused with `ERR full` leaves the old assertion in place. It can still be
  retracted.
- Removing a peer's token doesn't retract its assertions.
- The portal doesn't start if its rules have a mistake, or would make more stand than there's room
  to retract. Removing a rule is never refused for a quota.
- A connection is closed after five minutes of silence.
