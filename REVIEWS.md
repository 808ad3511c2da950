# Reviews

## 2027-01-08, at 0f42468

Three bugs, all with large writes. I saw no wrong conclusion or explanation in what was saved.
Times are for `stet build`'s program, on 4 cores with 24 GB, often beside other trials.

**Tried, with nothing wrong:** 50,000 random writes and restarts with changed rules and trust,
against a model of my own that checked every reply, event and explanation, and `WHY`, `SUPPORT` and
`MINE`. The longest words, lines and versions, keywords as values, and names that begin with each
other. Requests cut short, wrong tokens, odd rules files and PEERS. A second portal on the same data
through a link, and a disk that refuses writes. A kill and a shutdown during a large write. 100
connections writing while 510,000 statements were withdrawn.

### Bugs

All three use this rule, which is also in test/full.py:

    r: discount(?home) IF lives_in(?home,?area) cold(?area) supplies(?firm,?area)

One agency sends the *homes*, as `ASSERT h0 1 lives_in(h0,north)` and so on, and the *firms*, as
`ASSERT f0000 1 supplies(f0000,north)` and so on.

**1. A long write is thrown away while another agency is writing, so a retracted fact stays.**
- *Input:* `ASSERT c 1 cold(north)`, then 2,000 firms and 100,000 homes, `ASSERT d 1 frost(north)`
  and `ASSERT e 1 cold(north) BECAUSE frost(north)`. Another agency keeps asserting unrelated facts,
  each a second after the last one's reply. Send `RETRACT c 1`.
- *Right:* `OK applied`. NOTES.md says "A write has no time limit, and other writes wait for it".
  About 200,000 statements stand, and there's plenty of disk and memory.
- *Got:* `ERR down` after 301 s. Sent again as README.md says, `ERR down` after 280 s.
  `WHY cold(north)` still gave the fact under `c`. It was applied once the other agency stopped.
  The log said "saved rows weren't read in time" for the first try, and "it took more than 10 s and
  other writers that were waiting went first" for the second.
- Bug 2's assertion also got `ERR down`, after 229 s, with just one other write waiting. Writes of up
  to 24 s did go through among other writers.
- A short write can fail too, with no other peer connected. In 3 of 9 runs of bug 3's retractions
  (31 firms) just after a restart that logged "it will be compacted later", the 14th got `ERR down`,
  with "saved rows weren't read in time". In the run that I timed, it had taken 3.6 s and failed 60 s
  after the start. Sending it again worked.

**2. One write takes minutes where seconds would do, and holds up every agency's writes.**
- *Input:* 100,000 homes and 2,000 firms, and then `ASSERT c 1 cold(north)`.
- *Right:* a few seconds. README.md gives 35 s to derive 600,000 statements again. With the rule split
  in two, by `supplied(?area) IF supplies(?firm,?area)`, the same 100,000 discounts take 2.9 s.
- *Got:* `OK applied` after 236 s. In another run, a second agency's retraction of an unrelated fact
  waited 119 s behind it. Bug 1's retraction took 238 s by itself.
- With 50,000 homes it takes 2 s for 30 firms, and 14 s for 300. Restarts suffer too. With those 300,
  one that trusts the agency again takes 24 s, against 5 s with 30.

**3. Retracting spare support takes seconds for each fact, though no discount is gained or lost.**
- *Input:* 50,000 homes, 300 firms and `cold(north)`. Retract the first 20 firms, in rising order.
- *Right:* a few seconds at most in all. The last 20 firms take under 0.01 s together.
- *Got:* 63 s, about 3 s each. At that pace an agency that retracts its 300 firms in the order that
  `MINE` lists them keeps the portal busy for 15 minutes. Splitting the rule as in bug 2 doesn't
  help: 20 took 69 s with 100,000 homes.

### For the owner to decide

I saw each of these. README.md or NOTES.md names the first four.

- **A distrusted agency can still shut out the rest.** In 13 s it filled the room of a 24 GB machine,
  with 46,036 disregarded assertions of 16 long premises each. Another agency's first short fact then
  got `ERR full`. With `STET_MEMORY=400M` I saw a correction refused too, so the wrong fact stood, and
  taking the distrusted agency's token away freed nothing. Should each agency have its own share?
- **A refused retraction doesn't stop its delayed assertion.** With 400M, a distrusted agency went on
  to use up the room for early retractions, with 775,575 of its own. Another's `RETRACT g 3`, for an
  id that it had forgotten, got `ERR full`. Once there was room, its delayed `ASSERT g 2 a(7)` stood.
- **A forgotten id can't start again from version 1.** After `RETRACT a 1` and `FORGET a`, a new
  `ASSERT a 1 a(9)` gets `OK stale` and is dropped, and no request shows which version it needs.
  This is the open question in NOTES.md.
- **After a restore, an old cursor misses losses with no warning.** `COLLECT 4` got `ERR ahead` at
  first. After one retraction it got only `OK done 4`, so that peer would keep what was withdrawn.
- **A journal that's cut short undoes confirmed retractions.** I killed the portal and cut a quarter
  off the records in data/state.1, as an unfinished copy would. It started, logged only 68 torn
  bytes, and 66 retracted facts stood again. After a clean stop, the same damage gets exit code 4.
- **A start that fails can still change what stands.** With an empty rules file and its port in use,
  the portal exited with 1, but had saved the loss of every derived conclusion. The next good start
  gained them back, and both are in the history for good.

## 2027-01-08, second review, at 63c7862

Four more bugs: a restart that fails, and three kinds of slow work. I saw no wrong conclusion and no
lost data. The program and the machine are as above, and times are often beside other trials.

**Tried, with nothing wrong:** data from three earlier releases (77cdfa3, b7f315e and 82d4aca), after
a kill and after a clean stop, with the first starts killed too. Going back to those releases after
`FORGET`, which is refused. 40 kills while one peer collected and eight connections wrote, with no
collected event changed. A batch with CRLF from a peer that then half-closes. Six years of asserting,
retracting and forgetting fresh ids in 400M. A retraction with the memory full while up to 20 peers
asked for `SUPPORT`, and a restart after it. Collecting an explanation of 640,000 lines during writes.
Five changes of trust or of the sample rules, with up to 720,000 statements, which took 24 to 69 s.

### Bugs

**4. The portal can't start with a valid change of trust or rules, so a bad agency stays trusted.**
- *Input:* start with this rule.

      r: discount(?home) IF lives_in(?home,?area) cold(?area) customer(?home,?firm) approved(?firm)

  Energy asserts `cold(a0)` to `cold(a349)` and `discount(fake)`, and then weather asserts the same
  350 areas. Registry asserts `approved(f0)` to `approved(f349)`. For each i below 130,000, it then
  asserts `lives_in(h{i},a{i % 350})` and `customer(h{i},f{i * 350 / 130000})`. Stop the portal, add
  `DISTRUST energy`, and start it.
- *Right:* it starts, and only `discount(fake)` is lost. README.md says that a restart applies these
  lines to all kept assertions, and that no quota refuses one that takes trust away. NOTES.md gives a
  write no time limit. About 390,000 statements stand, which is half of the limit.
- *Got:* exit code 1, with "error: it took too long, so it wasn't saved", after 304 s, and again after
  208 s on an idle machine. `SOURCE cold weather` in its place failed too, after 250 s. With the old
  file it started, and `discount(fake)` stood.
- Adding the rule to a store that has such facts and no rules failed in the same way, three times out
  of three, after 157 to 246 s.
- The log says "other writers that were waiting went first", as in bug 1. But the portal wasn't
  listening yet, so there's no agency to ask to stop.

**5. That rule takes minutes to apply, though each discount has just one line of support.**
- *Input:* bug 4's.
- *Right:* well under a minute. README.md gives 35 s to derive 600,000 statements again. The same
  `DISTRUST` took 38 s on the idle machine with the rule split as below, which derives three times as
  many statements.

      a: chilly(?home) IF lives_in(?home,?area) cold(?area)
      b: covered(?home) IF customer(?home,?firm) approved(?firm)
      r: discount(?home) IF chilly(?home) covered(?home)

- *Got:* the portal was down for 208 s, over 130,000 discounts. Bug 2's rule has 200 million matches,
  but this one has only 130,000.

**6. Retracting 40,000 homes takes 18 minutes if another agency rests one statement on each of them.**
- *Input:* the sample rules, though none of them applies. Registry sends
  `ASSERT h00000 1 lives_in(h00000,north)` and so on, up to h39999. For each, energy sends
  `ASSERT h00000 1 served(north) BECAUSE lives_in(h00000,north)`. Registry then retracts its ids in
  the order that `MINE` lists them, on one connection.
- *Right:* about as long as in the opposite order, which took 97 s. Every retraction but the last
  withdraws just one statement, and unlike in bug 3, only one other rests on it.
- *Got:* 1,092 s. It slows as it goes: with 200,000 homes, the first 10,000 took 86 s, and the next
  10,000 took 205 s.

**7. Listing the support of a widely echoed fact takes 18 minutes.**
- *Input:* the sample rules, `cold(north)`, and 100,000 homes, each with `lives_in(h0,north)` and
  `low_income(h0)`. For each, energy sends `ASSERT h0 1 cold(north) BECAUSE discount(h0,heating)`.
  Follow the pages of `SUPPORT cold(north)`, with nobody writing.
- *Right:* seconds. Really retracting the fact, which settles all the same echoes, took 15 s.
- *Got:* the right lines after 1,103 s, at about 11 s for each of 101 pages.
- Pages also slow down with no echo at all. With `inhabited(?d) IF lives_in(?home,?d)` and 200,000
  homes, the first page of `SUPPORT inhabited(north)` took 0.01 s, the last 0.47 s, and all of them
  52 s. `COLLECT` gave as many events in 4 s.

### For the owner to decide

- **The history uses up room for assertions, and nothing gives it back.** README.md's "Limits"
  doesn't say so. With `STET_MEMORY=400M`, `discount(?home) IF lives_in(?home,?d) cold(?d)` and 8,000
  homes, I asserted and retracted `cold(north)` under one id, over and over. The 522nd assertion got
  `ERR full`, after 8 million events, with no more standing than at the first. At 13 million, after a
  restart, 13 were applied and then 17 in a row were refused. Retractions still worked. I didn't try
  it with more memory.
- **Peers that collect one long explanation together can keep each other from getting it.** I rested
  `closed(2026)` on 600,000 facts, by a tree of assertions with 16 premises each. One peer's
  `COLLECT 0 closed` took 12 s. Eight at once all got `ERR slow`, and then succeeded. Of 20 at once,
  16 got `ERR slow` on each of three tries. Should a peer be able to get an event without all of its
  explanation?
