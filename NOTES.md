# Notes

## Open questions about the spec
- **Who may see what?** The spec has agencies share their facts, and has explanations name other
  agencies' sources. So every peer that signs in may read every statement, and may assert any. If
  some statements are confidential, the owner has to say what an explanation may show of them.
- **Does a statement that rests on several others need all of them?** We say yes. To say that any
  one will do, an agency makes an assertion for each.
- **What makes a retraction "later"?** Arrival can't, and agencies' clocks needn't agree. So an
  agency gives each of its assertions an id, and numbers the versions of it.
- **How long is the history kept?** For good, since a peer may collect at any time. Nothing erases
  a household from it. Each event takes about 70 bytes of disk, and an agency that keeps asserting
  and retracting a fact with many conclusions can add several GB in an hour.
- **Should each agency have a share of the room?** They all draw on the same quota and memory, so
  one can use it up. The others' assertions and corrections then get `ERR full`, though they can
  still retract what they've asserted. Shares would prevent that, but would cap the largest agency,
  and the owner would have to say whose share a rule's conclusion comes from.
- **Should a slow assertion be refused?** None is. One that completes 40 million matches of a rule
  takes 40 seconds, and every other write waits, including a retraction. A time limit would bound
  the wait, but would refuse true facts.
- **May the portal be restored from an older backup?** We assume that peers would be told to collect
  from 0, and agencies to send everything again. A cursor is only refused while it's past the last
  event. To catch every old one, it would have to name its history, which changes the protocol.

## Rules that must always hold
1. A conclusion stands exactly as long as some chain of support reaches a current original fact.
2. Statements that only echo each other in a circle are withdrawn together.
3. A delayed assertion never undoes its own later retraction.
4. Nobody but the agency that made an assertion can correct or retract it.
5. A peer that collects is told of each gain and loss once, in order, and of nothing that didn't
   happen.
6. Every explanation leads back to original sources, and was true when the gain or loss happened.
7. Whatever the portal has confirmed survives a crash, with all that follows from it.

## Other rules
- An assertion whose premises don't all stand is kept, and takes effect whenever they do.
- The order of an assertion's premises doesn't matter, and nor do repeats. Letter case does.
- Statements don't contradict each other. If two agencies put a household in different districts,
  both stand until one is retracted.
- Every statement that stands is a conclusion that peers can collect, including an original fact.
- A statement that holds both before and after a change is neither lost nor gained, even if its
  support is different.
- A change's losses are listed before its gains. A page may end partway through a change, so a
  peer's copy is only sure to be consistent after `OK done`.
- A page ends after 1,000 events or lines, or once it has 256 KB. An explanation is never cut.
- A cursor belongs with its predicates. A peer that adds a predicate collects that one from 0.
- SUPPORT lists a rule's line once, however many ways the rule matches the same premises.
- SUPPORT's pages are counted afresh each time, so a change between two may shift them.
- A retracted id still counts toward the agency's quota.
- A correction that's refused with `ERR full` leaves the old assertion in place. It can still be
  retracted.
- A correction gets `ERR full` if it leaves more weight standing than both the quota and what stood
  before.
- A shutdown waits ten seconds for a write. One that takes longer isn't saved, and gets `ERR down`.
- Removing a peer's token doesn't retract its assertions.
- The portal doesn't start if its rules have a mistake, or would make more stand than there's room
  to retract. Removing a rule is never refused for a quota.
- A connection is closed after five minutes of silence.
