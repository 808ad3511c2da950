# Reviews

## 2027-01-08, at 0f42468

Three bugs, all with large writes. I saw no wrong conclusion or explanation in what was saved.
Times are for `stet build`'s program, on 4 cores with 24 GB, often beside other trials.

**Tried, with nothing wrong:** 50,000 random writes and restarts with changed rules and trust,
against a model of my own that checked every reply, event and explanation, and `WHY`, `SUPPORT` and
`MINE`. The longest words, lines and versions, keywords as values, and names that begin with each
other. Requests cut short, wrong tokens, odd rules files and PEERS. A second portal on the same data
through a link, and a disk that refuses writes. A kill and a shutdown during a large write. 100
connections writing while 510,000 statements were withdrawn.

### Bugs

All three use this rule, which is also in test/full.py:

    r: discount(?home) IF lives_in(?home,?area) cold(?area) supplies(?firm,?area)

One agency sends the *homes*, as `ASSERT h0 1 lives_in(h0,north)` and so on, and the *firms*, as
`ASSERT f0000 1 supplies(f0000,north)` and so on.

**1. A long write is thrown away while another agency is writing, so a retracted fact stays.**
- *Input:* `ASSERT c 1 cold(north)`, then 2,000 firms and 100,000 homes, `ASSERT d 1 frost(north)`
  and `ASSERT e 1 cold(north) BECAUSE frost(north)`. Another agency keeps asserting unrelated facts,
  each a second after the last one's reply. Send `RETRACT c 1`.
- *Right:* `OK applied`. NOTES.md says "A write has no time limit, and other writes wait for it".
  About 200,000 statements stand, and there's plenty of disk and memory.
- *Got:* `ERR down` after 301 s. Sent again as README.md says, `ERR down` after 280 s.
  `WHY cold(north)` still gave the fact under `c`. It was applied once the other agency stopped.
  The log said "saved rows weren't read in time" for the first try, and "it took more than 10 s and
  other writers that were waiting went first" for the second.
- Bug 2's assertion also got `ERR down`, after 229 s, with just one other write waiting. Writes of up
  to 24 s did go through among other writers.
- A short write can fail too, with no other peer connected. In 3 of 9 runs of bug 3's retractions
  (31 firms) just after a restart that logged "it will be compacted later", the 14th got `ERR down`,
  with "saved rows weren't read in time". In the run that I timed, it had taken 3.6 s and failed 60 s
  after the start. Sending it again worked.

**2. One write takes minutes where seconds would do, and holds up every agency's writes.**
- *Input:* 100,000 homes and 2,000 firms, and then `ASSERT c 1 cold(north)`.
- *Right:* a few seconds. README.md gives 35 s to derive 600,000 statements again. With the rule split
  in two, by `supplied(?area) IF supplies(?firm,?area)`, the same 100,000 discounts take 2.9 s.
- *Got:* `OK applied` after 236 s. In another run, a second agency's retraction of an unrelated fact
  waited 119 s behind it. Bug 1's retraction took 238 s by itself.
- With 50,000 homes it takes 2 s for 30 firms, and 14 s for 300. Restarts suffer too. With those 300,
  one that trusts the agency again takes 24 s, against 5 s with 30.

**3. Retracting spare support takes seconds for each fact, though no discount is gained or lost.**
- *Input:* 50,000 homes, 300 firms and `cold(north)`. Retract the first 20 firms, in rising order.
- *Right:* a few seconds at most in all. The last 20 firms take under 0.01 s together.
- *Got:* 63 s, about 3 s each. At that pace an agency that retracts its 300 firms in the order that
  `MINE` lists them keeps the portal busy for 15 minutes. Splitting the rule as in bug 2 doesn't
  help: 20 took 69 s with 100,000 homes.

### For the owner to decide

I saw each of these. README.md or NOTES.md names the first four.

- **A distrusted agency can still shut out the rest.** In 13 s it filled the room of a 24 GB machine,
  with 46,036 disregarded assertions of 16 long premises each. Another agency's first short fact then
  got `ERR full`. With `STET_MEMORY=400M` I saw a correction refused too, so the wrong fact stood, and
  taking the distrusted agency's token away freed nothing. Should each agency have its own share?
- **A refused retraction doesn't stop its delayed assertion.** With 400M, a distrusted agency went on
  to use up the room for early retractions, with 775,575 of its own. Another's `RETRACT g 3`, for an
  id that it had forgotten, got `ERR full`. Once there was room, its delayed `ASSERT g 2 a(7)` stood.
- **A forgotten id can't start again from version 1.** After `RETRACT a 1` and `FORGET a`, a new
  `ASSERT a 1 a(9)` gets `OK stale` and is dropped, and no request shows which version it needs.
  This is the open question in NOTES.md.
- **After a restore, an old cursor misses losses with no warning.** `COLLECT 4` got `ERR ahead` at
  first. After one retraction it got only `OK done 4`, so that peer would keep what was withdrawn.
- **A journal that's cut short undoes confirmed retractions.** I killed the portal and cut a quarter
  off the records in data/state.1, as an unfinished copy would. It started, logged only 68 torn
  bytes, and 66 retracted facts stood again. After a clean stop, the same damage gets exit code 4.
- **A start that fails can still change what stands.** With an empty rules file and its port in use,
  the portal exited with 1, but had saved the loss of every derived conclusion. The next good start
  gained them back, and both are in the history for good.
