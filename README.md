# Agency Fact Retractions

A portal that derives conclusions from the facts that agencies share, and withdraws exactly those
that lose their support when a source corrects itself. Peers collect what they've gained and lost,
each with an explanation that leads back to original sources. It speaks lines of text over TCP.

## Running it

    stet build
    PEERS=registry:sample-token-registry,tax:sample-token-for-tax \
      tmp/main --listen 127.0.0.1:7400 --rules rules.txt --data data

PEERS has each peer's name and token. Make real tokens from 16 random bytes, and put a TLS tunnel in
front of the portal if they cross a network. [rules.txt](rules.txt) has sample rules. To change the
rules, restart it, and peers are told what they gained and lost by that.

Connect to that port, and send the lines marked `>`:

    > AUTH sample-token-for-tax
    OK tax
    > ASSERT t1 1 low_income(h17)
    OK applied
    > ASSERT t2 1 low_income(h17) BECAUSE discount(h17,transit)
    OK applied
    > SUPPORT low_income(h17)
    INDEPENDENT FACT low_income(h17) tax t1 1
    ECHO ASSERTED low_income(h17) tax t2 1 BECAUSE discount(h17,transit)
    OK done 2
    > RETRACT t1 2
    OK applied
    > ASSERT t1 1 low_income(h17)
    OK stale
    > COLLECT 0 discount
    GAINED discount(h17,transit) 1
    CAUSE 1 ASSERT tax t1 1
    DERIVED discount(h17,transit) transit BECAUSE low_income(h17)
    FACT low_income(h17) tax t1 1
    LOST discount(h17,transit) 3
    CAUSE 2 RETRACT tax t1 2
    DERIVED discount(h17,transit) transit BECAUSE low_income(h17)
    FACT low_income(h17) tax t1 1
    OK done 4

**After a restore from an older backup,** tell every peer to discard its copy and collect from 0, and
every agency to send everything again, retractions included. The portal gives out the lost events'
numbers again, so it may accept an old cursor, and that peer would miss gains and losses.

## Sources

The rules file may also say whose assertions count, on any of its lines:

| Line | What it means |
|-|-|
| `SOURCE predicate agency…` | Only these agencies' assertions of the predicate count, whatever its number of arguments. With no agency, only rules can conclude it. A predicate without such a line is open to all |
| `DISTRUST agency` | None of its assertions count, even where it's a source |

An assertion that doesn't count is *disregarded*. It supports nothing, and neither `WHY` nor
`SUPPORT` shows it. But it's kept, and gets `OK disregarded` in place of `OK applied`. Versions,
corrections, retractions and quotas work as for any other. Anyone may use any statement as a
premise, and rules may conclude anything.

A restart applies these lines to all kept assertions. Together with any changed rules, that's one
change, whose cause is `RULES`. Past explanations stay as they were.

A malformed line, a second `SOURCE` for one predicate, or an agency that has no token and has never
used an id is a mistake. The portal gives the line's number, changes nothing and exits with code 2.
It also exits with 2 if added rules or trust would make more stand than there's room for. A restart
that only takes them away is never refused for a quota.

A start that's refused, or that can't listen (exit code 1), changes nothing. Peers that connect while
the file is being applied wait for that to finish.

## The protocol

A request is one line. Its reply ends with a line that begins `OK` or `ERR`. A *word* is 1 to 64
letters, digits, `_`, `-` and `.`. A *statement* is a word with 1 to 8 more in parentheses, and no
spaces. An assertion or a rule may have up to 16 premises, and needs all of them.

| Request | What it does | Last line |
|-|-|-|
| `AUTH token` | Signs in, and has to come first | `OK name` |
| `ASSERT id version statement` | States an original fact | `OK applied`, `OK disregarded`, `OK repeated` or `OK stale` |
| `ASSERT id version statement BECAUSE premise…` | States something that rests on other statements | The same |
| `RETRACT id version` | Ends an assertion, even one that hasn't arrived yet | `OK applied`, `OK repeated` or `OK stale` |
| `FORGET id` | Takes a retracted id out of `MINE` and the quota | `OK forgotten`, even if the id is unused or already forgotten |
| `WHY statement` | Explains it by one chain of support | `OK stands` or `OK unsupported` |
| `SUPPORT statement [skip]` | Lists each line whose premises stand, as `INDEPENDENT`, or `ECHO` if it needs the statement itself | `OK more skip` or `OK done count` |
| `COLLECT cursor [predicate…]` | Lists the gains and losses after the cursor, for up to 100 predicates or for all | `OK more cursor` or `OK done cursor` |
| `MINE state [id]` | Lists the caller's ids in that state, or in any for `ALL`, in byte order, after the given id | `OK more id` or `OK done` |

**Versions.** An id is a word that the agency chooses, and a version is a whole number. The highest
version under an id counts, and a retraction wins a tie. To correct an assertion, send its id with a
higher version. Any request is safe to send again.

**Forgetting.** `FORGET` makes nothing stand or fall, and past explanations still name the id. No
quota refuses it. A forgotten id may be used again, and then takes a place in the quota as a new one
does. But **its versions carry on from its retraction's,** so that a delayed assertion still gets
`OK stale`. `MINE` no longer shows that version, so an agency that may use the id again should note
it.

**Collecting.** A peer starts from cursor 0, and keeps the cursor that ends each reply. An event is
`GAINED` or `LOST`, its statement and its number. Then comes `CAUSE`, with the number of the change
and the request that made it (or `RULES`), and then an explanation. That's the support that the
statement got, or for a loss, the support that it had until then. Its lines are:

    FACT statement agency id version
    ASSERTED statement agency id version BECAUSE premise…
    DERIVED statement rule BECAUSE premise…

**An agency's own assertions.** `MINE` gives each id that isn't forgotten one line, for its latest
version, in the first of these forms that fits. Their first words are the states, and `MISSING` names
the premises that don't stand. For the next page, send the id from `OK more`.

    RETRACTED id version
    DISREGARDED id version statement [BECAUSE premise…]
    WAITING id version statement BECAUSE premise… MISSING premise…
    LIVE id version statement [BECAUSE premise…]

**Errors.** These leave the connection open: `bad` (an argument), `conflict` (the version was used
for a different assertion), `current` (the id holds an assertion, so it can't be forgotten), `full` (a
quota), `ahead` (the cursor is past the last event), `slow` (a read ran out of time) and `down` (the
store failed, so send it again). These close it: `denied`, `busy`, `unknown` and `long` (over 16 KB).

## Limits

An agency may have a million ids, not counting those that it has forgotten. Each of those stays on
disk with its version, and no quota limits how many there are.

About 800,000 short statements may stand, or 50,000 for each GB of memory (`STET_MEMORY`) if that's
fewer. A change and all that follows from it are saved as one, and other writes wait meanwhile,
which is about 20 seconds to withdraw 600,000 statements, or 35 if they all have to be derived again
by a longer chain. A restart takes about 15 seconds to distrust 780,000 facts, and 30 to trust them
again. `MINE` reads through the agency's ids until its page is full, which takes about 3 seconds for
a million.

A write or a restart has no time limit, though a shutdown only waits ten seconds for a write. The
store's own upkeep can make a long write start again, which is logged, and only delays its reply.

A rule may give a conclusion very many lines, such as one for each firm that supplies an area, and
only one of them has to be found. So 100,000 discounts take about 5 seconds, even with 2,000 firms.
When a firm is retracted, its discounts are spread over the others. Retracting 299 of 300 firms from
under 50,000 discounts takes up to about 45 seconds. Some rules still take minutes to match, as
when the search pairs each of 350 areas with each of 130,000 customers. Splitting such a rule helps.

A fifth of the memory is kept free so that any retraction fits. So is 1 to 20 KB for each premise of
an assertion, depending on its length, and as much for each premise of the heaviest rule that could
conclude a statement that stands. Rules with many premises and variables therefore let fewer
statements stand. If a retraction ever exceeds that estimate, its connection is reset with nothing
changed, and the portal needs more memory.

Assertions stop a twentieth of the memory (768 MB at most) short of that, to leave room for the
retractions that arrive before their assertions. One that still gets `ERR full` hasn't been noted,
so send it again until it gets `OK`.

A peer's reads take turns, over all of its connections, and a turn lasts until the peer has taken the
reply. A read may wait a minute for its turn, and take another to be worked out. Nothing limits all
peers' reads together, so very many peers with very long replies could still take the memory that a
retraction needs. It's then reset, and has to be sent again.

## How sure it is

**Proved,** for every write and every change of rules or trust:
- A statement stands just when some chain of rules and current assertions that count leads from it
  to original facts that count. So nothing stands without support or by a disregarded assertion,
  nothing with support is left out, and statements that only echo each other are withdrawn together.
  [src/meaning.stet](src/meaning.stet) has the exact words.
- Under one id, a lower version never replaces a higher one. Once a retraction is applied, only a
  higher version undoes it, even if the id has been forgotten.
- An assertion or retraction that isn't refused is applied just when it's later than the one that's
  known, and otherwise changes nothing. It's called a repeat just when it's the same as the known
  one. It touches no rule, no trust and no other id of any agency.
- A change of rules or trust edits no assertion or retraction.
- Only a peer's request changes an assertion or forgets an id, and only under the name that its
  token belongs to. A connection signs in once.
- `FORGET` takes a retracted id out of `MINE` and the quota, and is refused just when the id holds an
  assertion. It touches no other id, nothing that stands and nothing in the history.
- A new or forgotten id is only accepted if the agency has a place left, even for a retraction.
- The quota on what stands goes by the sum of each statement's *weight*, an estimate of the memory
  that it takes to withdraw it. No assertion, correction, new or edited rule, or added trust takes
  that sum over the quota, or further over.
- No quota refuses a repeat, a stale message, `FORGET`, the retraction of an id that `MINE` lists, or
  a restart that only takes rules or trust away. `FORGET`, and the retraction of a current assertion,
  also tell the store to take them even when it's full.
- Nothing in the history is ever edited or removed, and what's added is numbered after all the rest.

And for reads:
- The lines found for `WHY` begin with the statement, are all true now, and have one for each
  premise, down to original facts. None is a disregarded assertion.
- A line whose premises stand is judged an `ECHO` just when one of them has no chain of support
  without the statement itself.
- `MINE` finds only ids of the peer that signed in, which are in the asked state and after the given
  id. They're in rising order, and none is passed over. It reports more just when one is left after
  the page's last.

**Where the proofs stop.**
- They don't promise that a write is saved, even a retraction that no quota refuses. One that
  panics or runs out of memory changes nothing.
- They begin at a request or a file that has been parsed, and end before the reply is written. That
  each one is handed to the proved code at all is only tested, and the quotas' sizes aren't proved.
- They take the library's word for its tables, its saving and its check of a token.
- They follow a store from when it's empty. Nothing checks afresh what an earlier release saved.

**Checked on every write,** which isn't saved if a check fails:
- A change's events are just the difference in what stands, each once, with the losses first. Each
  names as its cause a request, or a change of rules or trust, that really was part of that change.
- The history gets each line that a statement comes to stand by, and no other.
- Each statement that stands has a line whose premises stand, and those lines form no circle. Each is
  a current assertion that counts, or follows from a rule as it reads now.
- Only a retracted id is forgotten, and what's proved of versions, the sum of the weights and the
  history still holds.

**Only tested:**
- Reading the history for `COLLECT`: its cursors, pages, predicates and explanations.
- Which lines `SUPPORT` lists, and whether `WHY` answers `OK stands` or `OK unsupported`.
- The wording of `MINE`'s lines, the size of its pages, and following them while others write.
- Reading `SOURCE` and `DISTRUST` lines, finding their mistakes, and when a reply is `OK disregarded`.
- Parsing requests and rules, writing replies, and that a valid assertion is accepted until a quota
  is reached.
- That what's confirmed survives. Simulations cover races, crashes, power failures and disk faults.
- That enough memory is kept free for a retraction. src/reserve.tests tries that on drawn rules,
  and test/full.py and test/readers.py on the built portal with its memory full. test/load.py runs
  it at size, and slow/million_ids.py uses up a million ids and forgets them.
- That a long change isn't dropped. src/turns.tests tries that on a stand-in for the store, and
  slow/long_changes.py on the built portal.
- That a start that fails changes nothing (test/starts.py).
- How much work it takes to derive conclusions and to retract spare support. src/work.tests counts
  the steps, and slow/many_firms.py and slow/spare_firms.py time them at size.
- That a restart can take trust away while the memory is full.
- That a peer's reads take turns, and are stopped after a minute (slow/endless_read.py).

The portal's replies are also compared with a slow model, over random messages, forgotten ids and
changes of rules and trust.
