# Notes

## Open questions about the spec
None.

## Rules that must always hold
1. A statement stands exactly while a chain of rules and assertions that count reaches original
   facts that count. Nothing ever stands by a disregarded assertion.
2. Statements that only echo each other in a circle are withdrawn together.
3. A delayed assertion never undoes its own later retraction, even once the id is forgotten. So a
   forgotten id's messages are judged by its retraction's version, as if it were still listed. It
   stays forgotten until an assertion or a retraction with a higher version uses it again.
4. Nobody but the agency that made an assertion can correct or retract it.
5. A peer that collects is told of each gain and loss once, in order, and of nothing that didn't
   happen.
6. Every explanation leads back to original sources, and was true when the gain or loss happened.
7. Whatever the portal has confirmed survives a crash, with all that follows from it.
8. Changing who is trusted never edits or loses an assertion or a retraction.
9. MINE shows only the caller's ids, and paging lists exactly once each id that stays in the asked
   state, whatever else is written meanwhile.
10. An agency can forget only its own ids, and only those that are retracted.
11. Forgetting an id makes nothing stand or fall, and changes nothing that a peer collects,
    including past explanations that name the id.
12. A start that fails changes nothing that stands, and nothing that a peer collects.
13. A valid write, or change of rules or trust, is never dropped for the time that it takes or
    because others are writing. It's saved as one, with all that follows from it, and other writes
    wait. The portal itself tries it again if the store's upkeep interrupts it, which is logged, or
    if it has waited 90 seconds behind another. If it was being saved at just that moment, it counts
    once but gets `OK repeated`. Only a shutdown cuts a write short: after ten seconds it gets
    `ERR down`, and isn't saved.

## Other rules
- Every peer may read every statement, even a peer that's distrusted.
- Removing a peer's token doesn't retract its assertions.
- A connection is closed after five minutes of silence.
- An assertion whose premises don't all stand is kept, and takes effect whenever they do.
- The order of an assertion's premises doesn't matter, and nor do repeats. Letter case does.
- Statements don't contradict each other. If two agencies put a household in different districts,
  both stand until one is retracted.
- Every statement that stands is a conclusion that peers can collect, including an original fact.
- A statement that holds both before and after a change is neither lost nor gained, even if its
  support is different.
- Where several chains support a statement, a new explanation may show any one of them.
- A change's losses are listed before its gains. A page may end partway through a change, so a
  peer's copy is only sure to be consistent after `OK done`.
- A page ends after 1,000 events or lines, or once it has 256 KB. An event always comes with its
  whole explanation.
- A cursor belongs with its predicates. A peer that adds a predicate collects that one from 0.
- SUPPORT lists a rule's line once, however many ways the rule matches the same premises. Its pages
  are counted afresh each time, so a change between two may shift them.
- A fifth of the memory is kept free so that any retraction fits. So is 1 to 20 KB for each premise
  of an assertion, and as much for each premise of the heaviest rule that could conclude a statement
  that stands. Assertions stop a twentieth of the memory (768 MB at most) short of that, to leave
  room for the retractions that arrive before their assertions.
- A peer's turn to read covers all of its connections, and lasts until it has taken the reply.
  Nothing limits all peers' reads together, so very many long replies could take the memory that a
  retraction needs.
- A retraction that does run out of memory has its connection reset, and changes nothing. It has to
  be sent again, and the portal may need more memory.
- A correction gets `ERR full` if it leaves more weight standing than both the quota and what stood
  before. A refused correction leaves the old assertion in place, and that can still be retracted.
- An agency that has forgotten all of its ids has still used one, so the rules file may name it
  without a token.
- A file adds trust if it drops a `SOURCE` or `DISTRUST` line, or adds to a `SOURCE` line an agency
  that isn't distrusted. That's so whether or not any kept assertion begins to count.
