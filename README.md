# Agency Fact Retractions

A portal that derives conclusions from the facts that agencies share, and withdraws exactly those
that lose their support when a source corrects itself. Peers collect what they've gained and lost,
each with an explanation that leads back to original sources. It speaks lines of text over TCP.

## Running it

    stet build
    PEERS=registry:sample-token-registry,tax:sample-token-for-tax \
      tmp/main --listen 127.0.0.1:7400 --rules rules.txt --data data

PEERS has each peer's name and token. Make real tokens from 16 random bytes, and put a TLS tunnel in
front of the portal if they cross a network. [rules.txt](rules.txt) has sample rules. To change the
rules, restart it, and peers are told what they gained and lost by that.

Connect to that port, and send the lines marked `>`:

    > AUTH sample-token-for-tax
    OK tax
    > ASSERT t1 1 low_income(h17)
    OK applied
    > ASSERT t2 1 low_income(h17) BECAUSE discount(h17,transit)
    OK applied
    > SUPPORT low_income(h17)
    INDEPENDENT FACT low_income(h17) tax t1 1
    ECHO ASSERTED low_income(h17) tax t2 1 BECAUSE discount(h17,transit)
    OK done 2
    > RETRACT t1 2
    OK applied
    > ASSERT t1 1 low_income(h17)
    OK stale
    > COLLECT 0 discount
    GAINED discount(h17,transit) 1
    CAUSE 1 ASSERT tax t1 1
    DERIVED discount(h17,transit) transit BECAUSE low_income(h17)
    FACT low_income(h17) tax t1 1
    LOST discount(h17,transit) 3
    CAUSE 2 RETRACT tax t1 2
    DERIVED discount(h17,transit) transit BECAUSE low_income(h17)
    FACT low_income(h17) tax t1 1
    OK done 4

## The protocol

A request is one line. Its reply ends with a line that begins `OK` or `ERR`. A *word* is 1 to 64
letters, digits, `_`, `-` and `.`. A *statement* is a word with 1 to 8 more in parentheses, and no
spaces. An assertion or a rule may have up to 16 premises, and needs all of them.

| Request | What it does | Last line |
|-|-|-|
| `AUTH token` | Signs in, and has to come first | `OK name` |
| `ASSERT id version statement` | States an original fact | `OK applied`, `OK repeated` or `OK stale` |
| `ASSERT id version statement BECAUSE premise…` | States something that rests on other statements | The same |
| `RETRACT id version` | Ends an assertion, even one that hasn't arrived yet | The same |
| `WHY statement` | Explains it by one chain of support | `OK stands` or `OK unsupported` |
| `SUPPORT statement [skip]` | Lists each line whose premises stand, as `INDEPENDENT`, or `ECHO` if it needs the statement itself | `OK more skip` or `OK done count` |
| `COLLECT cursor [predicate…]` | Lists the gains and losses after the cursor, for up to 100 predicates or for all | `OK more cursor` or `OK done cursor` |

**Versions.** An id is a word that the agency chooses, and a version is a whole number. The highest
version under an id counts, and a retraction wins a tie. To correct an assertion, send its id with a
higher version. Any request is safe to send again.

**Collecting.** A peer starts from cursor 0, and keeps the cursor that ends each reply. An event is
`GAINED` or `LOST`, its statement and its number. Then comes `CAUSE`, with the number of the change
and the request that made it (or `RULES`), and then an explanation. That's the support that the
statement got, or for a loss, the support that it had until then. Its lines are:

    FACT statement agency id version
    ASSERTED statement agency id version BECAUSE premise…
    DERIVED statement rule BECAUSE premise…

**Errors.** These leave the connection open: `bad` (an argument), `conflict` (the version was used
for a different assertion), `full` (a quota), `ahead` (the cursor is past the last event) and `down`
(the store failed, so send it again). These close it: `denied`, `busy`, `unknown` and `long` (over
16 KB).

## Limits

An agency may use a million ids. About 800,000 short statements may stand, or 50,000 for each GB of
memory (`STET_MEMORY`) if that's fewer. A change and all that follows from it are saved as one, and
other writes wait meanwhile, which is 16 seconds to withdraw 800,000 statements.

A fifth of the memory is kept free so that any retraction fits, and 1 to 20 KB more for each premise
of an assertion, depending on its length. That's an estimate, and rules that give each conclusion
very many lines, or far longer ones than it stands by, can exceed it. The connection is then reset
with nothing changed, and the portal needs more memory.

## How sure it is

**Proved:**
- Under one id, a lower version never replaces a higher one, and only a higher version undoes a
  retraction. That covers every write to the store.
- A message that isn't refused is applied just when it's later than the one that's known, and
  otherwise changes nothing. It touches no other id of any agency. No quota refuses the retraction
  of a known id. That the agency is the one that signed in is only tested.
- Given the lines of the statements that a retraction puts in doubt, the search for survivors finds
  every one that some chain supports, and none that only a circle does. Finding those statements and
  their lines is only tested.

**Checked on every write,** which isn't saved otherwise: each statement that stands has a line whose
premises stand, those lines form no circle, and none is an assertion that has ended.

**Only tested:** that everything with support does stand, matching rules, events, explanations and
the protocol. They're compared with a slow model, over random messages and changes of rules.
Simulations cover races, crashes, power failures and disk faults. test/load.py runs the built portal
at size, and test/full.py with its memory full.
