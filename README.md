# Agency Fact Retractions

This is a server for a public services portal. Agencies tell it what they know, such as that a
household has a low income, and its rules work out what follows, such as a discount. When an agency
corrects itself, the portal withdraws exactly the conclusions that have lost their support. Each
peer can collect what has been gained and lost, with an explanation that leads back to original
sources. Peers talk to it in lines of text over TCP.

## The words that it uses

- A **peer** is any program that connects. It's called an **agency** when it's the source of
  something.
- A **statement** is something that may be true, such as `low_income(h17)`. The word before the
  parentheses is its **predicate**.
- An agency **asserts** a statement, and may later correct or **retract** that assertion. It may
  name other statements that this one rests on, which are its **premises**. An assertion with no
  premises is an **original fact**.
- A **line of support** is one reason for a statement. It's either an assertion of the statement, or
  a rule that concludes it from some premises. A statement may have many lines.
- A statement **stands** while a chain of such lines leads from it down to original facts. It's
  **gained** when it begins to stand, and **lost** when it stops.
- An **echo** is a line that needs the very statement that it supports. Echoes alone keep nothing
  standing.

## Running it

Build the portal and start it, from this folder:

    stet build
    PEERS=registry:sample-token-registry,tax:sample-token-for-tax \
      tmp/main --listen 127.0.0.1:7400 --rules rules.txt --data data

PEERS has each peer's name and token. Make real tokens from 16 random bytes, and put a TLS tunnel in
front of the portal if they cross a network. The portal saves everything in the folder `data`, and
the example below expects that to be new.

Once it prints `listening on`, connect from another terminal:

    curl -N telnet://127.0.0.1:7400

Then type the lines that are marked `>`, without the mark. Press Ctrl-C when you've finished. First,
tax signs in and states a fact. One of the sample rules in [rules.txt](rules.txt) gives that
household a discount.

    > AUTH sample-token-for-tax
    OK tax
    > ASSERT t1 1 low_income(h17)
    OK applied
    > WHY discount(h17,transit)
    DERIVED discount(h17,transit) transit BECAUSE low_income(h17)
    FACT low_income(h17) tax t1 1
    OK stands

Here `t1` is tax's own id for the assertion, and `1` is its version. Next, tax says that the
household must have a low income because it has the discount. That second line of support is only an
echo.

    > ASSERT t2 1 low_income(h17) BECAUSE discount(h17,transit)
    OK applied
    > SUPPORT low_income(h17)
    INDEPENDENT FACT low_income(h17) tax t1 1
    ECHO ASSERTED low_income(h17) tax t2 1 BECAUSE discount(h17,transit)
    OK done 2

So when tax retracts the fact, both statements are lost, and a late copy of the first assertion
doesn't bring them back. Any peer can then collect what happened to the discounts, and why.

    > RETRACT t1 2
    OK applied
    > ASSERT t1 1 low_income(h17)
    OK stale
    > COLLECT 0 discount
    GAINED discount(h17,transit) 1
    CAUSE 1 ASSERT tax t1 1
    DERIVED discount(h17,transit) transit BECAUSE low_income(h17)
    FACT low_income(h17) tax t1 1
    LOST discount(h17,transit) 3
    CAUSE 2 RETRACT tax t1 2
    DERIVED discount(h17,transit) transit BECAUSE low_income(h17)
    FACT low_income(h17) tax t1 1
    OK done 4

## Writing rules

A rule is one line of the rules file. It has a name, a conclusion, the word `IF` and its premises:

    heating: discount(?home,heating) IF lives_in(?home,?district) cold(?district) low_income(?home)

This one gives a heating discount to each home with a low income in a cold district. A word that
begins with `?` is a variable, which has the same value throughout the rule. The conclusion stands
whenever all of the premises do. For a choice of conditions, write a rule for each.

Each rule needs a name of its own, and each variable in its conclusion has to be in a premise. A `#`
begins a comment. To change the rules, edit the file and restart the portal. Peers then collect what
they gained and lost by that.

## Choosing whom to trust

The rules file may also say whose assertions count, on any of its lines:

| Line | What it means |
|-|-|
| `SOURCE predicate agency…` | Only these agencies' assertions of the predicate count, whatever its number of arguments. With no agency, only rules can conclude it. A predicate without such a line is open to all |
| `DISTRUST agency` | None of its assertions count, even where it's a source |

An assertion that doesn't count is *disregarded*. It supports nothing, and neither `WHY` nor
`SUPPORT` shows it. But it's kept, and gets `OK disregarded` in place of `OK applied`. Versions,
corrections, retractions and quotas work as for any other. Anyone may use any statement as a
premise, and rules may conclude anything.

A restart applies these lines to all kept assertions. Together with any changed rules, that's one
change, whose cause is `RULES`. Past explanations stay as they were.

A malformed rule or line, a second `SOURCE` for one predicate, or an agency that has no token and
has never used an id is a mistake. The portal gives the line's number and exits with code 2. It also
exits with 2 if added rules or trust would make more stand than there's room for. A restart that
only takes them away is never refused for a quota.

A start that's refused, or that can't listen (exit code 1), changes nothing. Peers that connect
while the file is being applied wait for that to finish.

## The protocol

A request is one line. Its reply ends with a line that begins `OK` or `ERR`. A *word* is 1 to 64
letters, digits, `_`, `-` and `.`. A *statement* is a word with 1 to 8 more in parentheses, and no
spaces. An assertion or a rule may have up to 16 premises, and needs all of them.

| Request | What it does | Last line |
|-|-|-|
| `AUTH token` | Signs in, and has to come first | `OK name` |
| `ASSERT id version statement` | States an original fact | `OK applied`, `OK disregarded`, `OK repeated` or `OK stale` |
| `ASSERT id version statement BECAUSE premise…` | States something that rests on other statements | The same |
| `RETRACT id version` | Ends an assertion, even one that hasn't arrived yet | `OK applied`, `OK repeated` or `OK stale` |
| `FORGET id` | Takes a retracted id out of `MINE` and the quota | `OK forgotten`, even if the id is unused or already forgotten |
| `WHY statement` | Explains it by one chain of support | `OK stands` or `OK unsupported` |
| `SUPPORT statement [skip]` | Lists each line whose premises stand, as `INDEPENDENT`, or `ECHO` if it needs the statement itself | `OK more skip` or `OK done count` |
| `COLLECT cursor [predicate…]` | Lists the gains and losses after the cursor, for up to 100 predicates or for all | `OK more cursor` or `OK done cursor` |
| `MINE state [id]` | Lists the caller's ids in that state, or in any for `ALL`, in byte order, after the given id | `OK more id` or `OK done` |

**Versions.** An id is a word that the agency chooses, and a version is a whole number. The highest
version under an id counts, and a retraction wins a tie. To correct an assertion, send its id with a
higher version. Any request is safe to send again.

**Forgetting.** `FORGET` makes nothing stand or fall, and past explanations still name the id. No
quota refuses it. A forgotten id may be used again, and then takes a place in the quota as a new one
does. But **its versions carry on from its retraction's,** so that a delayed assertion still gets
`OK stale`. `MINE` no longer shows that version, so an agency that may use the id again should note
it.

**Collecting.** A peer starts from cursor 0, and keeps the cursor that ends each reply. An event is
`GAINED` or `LOST`, its statement and its number. Then comes `CAUSE`, with the number of the change
and the request that made it (or `RULES`), and then an explanation. That's the support that the
statement got, or for a loss, the support that it had until then. Its lines are:

    FACT statement agency id version
    ASSERTED statement agency id version BECAUSE premise…
    DERIVED statement rule BECAUSE premise…

**An agency's own assertions.** `MINE` gives each id that isn't forgotten one line, for its latest
version, in the first of these forms that fits. Their first words are the states, and `MISSING`
names the premises that don't stand. For the next page, send the id from `OK more`.

    RETRACTED id version
    DISREGARDED id version statement [BECAUSE premise…]
    WAITING id version statement BECAUSE premise… MISSING premise…
    LIVE id version statement [BECAUSE premise…]

**Errors.** These leave the connection open: `bad` (an argument), `conflict` (the version was used
for a different assertion), `current` (the id holds an assertion, so it can't be forgotten), `full`
(a quota), `ahead` (the cursor is past the last event), `slow` (a read ran out of time) and `down`
(the store failed, so send it again). These close it: `denied`, `busy`, `unknown` and `long` (over
16 KB).

## Backups

Back up regularly, and **always before an upgrade.** Don't copy the folder of a portal that's
running or that was killed. If such a copy is cut short, it may still open, with confirmed
retractions undone.

Stop the portal with Ctrl-C or SIGTERM, and wait until it has exited with code 0. Then run this,
which only names the copy `backup` once it's whole and on disk. Move any earlier backup aside first.

    cp -a data backup.partial && diff -r data backup.partial && sync && mv -T backup.partial backup

Start the portal again, and keep the backup on another machine with its rules file, comparing it
there too. To restore it, stop the portal and put a whole copy in place of `data`.

**After a restore,** tell every peer to discard its copy and collect from 0, and every agency to
send everything again, retractions included. The portal gives out the lost events' numbers again, so
it may accept an old cursor, and that peer would miss gains and losses.

## Limits

**Room.** The portal keeps enough of its memory (`STET_MEMORY`) free to retract anything, and
replies `ERR full` rather than use that. Send a refused retraction again until it gets `OK`, since
the portal hasn't noted it.
- About 800,000 short statements may stand, or 50,000 for each GB of memory if that's fewer. Long
  statements, and assertions or rules with many premises, leave room for fewer.
- An agency may have a million ids. Those that it has forgotten don't count, but stay on disk for
  good.
- The history is never trimmed, and uses up room for good. With 400M, `ERR full` came after 7
  million events.
- All agencies share the room, and even a distrusted one can fill it, which leaves the others able
  only to retract and forget. So take its token away too.

**Time.** Writes are made one at a time, so a long one holds up the others. A peer's reads take
turns, and one gets `ERR slow` if it waits a minute, or takes a minute to work out.

| Job | Time that it took |
|-|-|
| Withdrawing 600,000 statements, or deriving them all again | 20 s, or 35 s |
| Deriving 100,000 discounts that each have a line for 2,000 firms | 5 s |
| Retracting 299 of 300 firms from under 50,000 discounts | Up to 45 s |
| A restart that distrusts 780,000 facts, or trusts them again | 15 s, or 30 s |
| A restart with four premises in a rule, over 130,000 homes | Two minutes. Splitting the rule helps |
| A page of `MINE` that has to look through a million ids | 3 s |
| A page of `SUPPORT` for a fact with 100,000 echoes | 8 s |
| Collecting an explanation of 640,000 lines | 7 s for one peer. Twenty at once all got `ERR slow` |

## How sure it is

**These are proved,** for every write and every change of rules or trust:
- A statement stands just when some chain of rules and current assertions that count leads from it
  to original facts that count. So nothing stands without support or by a disregarded assertion,
  nothing with support is left out, and statements that only echo each other are withdrawn together.
  [src/meaning.stet](src/meaning.stet) has the exact words.
- Under one id, a lower version never replaces a higher one. Once a retraction is applied, only a
  higher version undoes it, even if the id has been forgotten.
- An assertion or retraction that isn't refused is applied just when it's later than the one that's
  known, and otherwise changes nothing. It's called a repeat just when it's the same as the known
  one. It touches no rule, no trust and no other id of any agency.
- A change of rules or trust edits no assertion or retraction.
- Only a peer's request changes an assertion or forgets an id, and only under the name that its
  token belongs to. A connection signs in once.
- `FORGET` takes a retracted id out of `MINE` and the quota, and is refused just when the id holds
  an assertion. It touches no other id, nothing that stands and nothing in the history.
- A new or forgotten id is only accepted if the agency has a place left, even for a retraction.
- The quota on what stands goes by the sum of each statement's *weight*, an estimate of the memory
  that it takes to withdraw it. No assertion, correction, new or edited rule, or added trust takes
  that sum over the quota, or further over.
- No quota refuses a repeat, a stale message, `FORGET`, the retraction of an id that `MINE` lists,
  or a restart that only takes rules or trust away. `FORGET`, and the retraction of a current
  assertion, also tell the store to take them even when it's full.
- Nothing in the history is ever edited or removed, and what's added is numbered after all the rest.

These are proved for reads:
- The lines found for `WHY` begin with the statement, are all true now, and have one for each
  premise, down to original facts. None is a disregarded assertion.
- A line whose premises stand is judged an `ECHO` just when one of them has no chain of support
  without the statement itself.
- `MINE` finds only ids of the peer that signed in, which are in the asked state and after the given
  id. They're in rising order, and none is passed over. It reports more just when one is left after
  the page's last.

**The proofs have limits.**
- They don't promise that a write is saved, even a retraction that no quota refuses. One that
  panics or runs out of memory changes nothing.
- They begin at a request or a file that has been parsed, and end before the reply is written. That
  each one is handed to the proved code at all is only tested, and the quotas' sizes aren't proved.
- They take the library's word for its tables, its saving and its check of a token.
- They follow a store from when it's empty. Nothing checks afresh what an earlier release saved.

**These are checked on every write,** which isn't saved if a check fails:
- A change's events are just the difference in what stands, each once, with the losses first. Each
  names as its cause a request, or a change of rules or trust, that really was part of that change.
- The history gets each line that a statement comes to stand by, and no other.
- Each statement that stands has a line whose premises stand, and those lines form no circle. Each
  is a current assertion that counts, or follows from a rule as it reads now.
- Only a retracted id is forgotten, and what's proved of versions, the sum of the weights and the
  history still holds.

**These are only tested:**
- `COLLECT` reads the history rightly, with its cursors, pages, predicates and explanations.
- `SUPPORT` lists the right lines, and `WHY` chooses rightly between `OK stands` and
  `OK unsupported`.
- `MINE` words its lines and sizes its pages rightly, and they can be followed while others write.
- Requests and the rules file are parsed rightly, the file's mistakes are found, and replies are
  worded rightly, including `OK disregarded`.
- A valid assertion is accepted until a quota is reached.
- What's confirmed survives. Simulations cover races, crashes, power failures and disk faults.
- A start that fails changes nothing (test/starts.py).
- Enough memory is kept free for a retraction, and for a restart that takes trust away.
  src/reserve.tests tries retractions on drawn rules, and test/full.py and test/readers.py fill the
  built portal's memory.
- The portal works at size. test/load.py runs long chains and many peers, and slow/million_ids.py
  uses up a million ids and forgets them.
- A long change isn't dropped. src/turns.tests tries that on a stand-in for the store, and
  slow/long_changes.py on the built portal.
- Deriving conclusions and retracting spare support don't take too much work. src/work.tests counts
  the steps, and slow/many_firms.py and slow/spare_firms.py time them at size.
- A peer's reads take turns, and are stopped after a minute (slow/endless_read.py).

The portal's replies are also compared with a slow model, over random messages, forgotten ids and
changes of rules and trust. To run the proofs and the tests, use `stet prove` and
`stet test --scripts`. Each script in slow/ says how to run it.
