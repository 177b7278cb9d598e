# Reviews

## 2027-01-09, at c2dd5b5: no bug found

I called the package from a separate project, and tried:
- README's example, negative amounts and settings that are out of range.
- Over 2,000 made-up swarms, with outages, dips in capacity, gifts, reconnections and suspensions,
  with and without a round's lag and `weigh_returns`. Each good peer asked no more than the saved
  share. Unless one trickled, they brought at least 88% of what ranking by the true prices would.
- 1,500 random runs with amounts, settings and suspensions up to the largest Int. Nothing panicked,
  passed the capacity or went to a peer that was sitting out, and no refused `suspend` changed a
  record.
- A million partners, tied, in reverse order and mixed. A round took 0.2 to 0.3 s and about 350 MB.
  Time grows with `memory_rounds`: 20,000 rounds of 100 partners took 0.2 s at 8, and 15 s at a
  million.

### Gaps for the owner to decide

Each follows the written rules, but could hurt a user. Settings are the defaults with `first_offer`
10 unless given, offers are delivered in full, and returns are means of the last rounds of a long
run. A free rider never gives.

**README.md doesn't warn of these, or its advice isn't enough.**
1. **One tight round can lose a trickling peer for good.** `weigh_returns` is on, `first_offer` is
   200 and capacity is 1,000. Ann gives 500 for 100 or more, and 1 for less. She brings 477 a round,
   but just 1 if round 1 alone has a capacity of 50. README only says to keep `first_offer` high.
2. **`weigh_returns` doesn't keep idle capacity from a trickler,** though "Limits" reads as if it
   did. Capacity is 1,000, with three free riders and a partner that asks 10. A peer that gives 1
   every fifth round gets 246 a round with the setting on or off. A free rider gets 50.
3. **Peers that react late need more than a high `stop_rounds`,** which is README's only advice
   without `weigh_returns`. Ann gives 1,000 for 10 or more, beside four free riders, at capacity
   1,000. If she's a round late, she brings 931 a round with the defaults, but:
   - 286 with `steady_rounds` 1. Three rounds late, with `stop_rounds` 4, she brings 456, and 860
     once `steady_rounds` is 4 too.
   - 200 with `trial_rounds` 1, at capacity 100, if she was silent in rounds 100 to 159. Her asking
     level is still 144 at round 5,000, though she repays every trial.
4. **With `memory_rounds` no more than `stop_rounds`, a routine cut drops the best partner.** Ann
   answers at once, beside 50 free riders at capacity 100. She brings 213 a round with
   `memory_rounds` 1 or 2, and 953 with 3.

**README.md or NOTES.md names these.**

5. **A peer on trial can't be suspended** (NOTES.md's open question). A corrupt stranger keeps two
   more offers after its first, unless the caller uses `leave`, `suspend` and `join`, which works.
6. **A good peer that asks for more than the saved share isn't found in a full swarm.** At capacity
   100, nine peers give 1 for 10, and from round 101 Ann gives 1,000 for 30. That brings 8 a round,
   and 960 with `trial_percent` 30. A top-up hides such a peer too: 773 against 4,761.
7. **Tokens can lose a peer for good.** At capacity 100, a peer asks 75, and goes from giving 1,000
   to 50. It brings 0 a round with `weigh_returns`, and 48 without.
8. **A late peer that stops just after a cut isn't won back.** With gap 6's poor peers, and Ann
   an earlier partner that asks 70, two silent rounds lost her at 4 of 90 starting points.
9. **A peer that asks for more than the capacity less the share is served only in its own trials.**
   Ann gives 1,000 for 90 of 100, with `first_offer` 90. Beside nine free riders she brings 95 a
   round, while 70% of the capacity is idle.
10. **An offer that can't be delivered counts against its peer.** A partner whose connection dropped
    before each of eight deliveries went from a return of 40 to 0, and back to trials.

## 2027-01-09, at b005e13: one bug

I looked where the review above didn't. From separate projects, I tried:
- Adding the package as README says, and then running, testing, proving, building and releasing.
- Eight types of `Id`, including byte arrays, records and optionals. All gave the same offers.
  200,000 Ids that differ only in their high bits, or in a few of 2,000 bytes, caused no stall.
- A million strangers passing through, 250 at a time. A round took 18 ms by the end.
- Changing a record, a setting or the trial from outside. The compiler refuses each.
- Peers that are noisy, lose returns, pay in batches, decline offers or run this package themselves.
  Amounts that vary by up to 30% lowered the return by under 3%, with `weigh_returns` on or off.

### Bug: a program that uses the package can't be released

**Input.** Run `stet new app tool`, and in that folder `stet add PATH_TO_THIS_FOLDER
peers/reciprocal`. Replace src/main.stet with README's example, delete src/main.tests, and run
`stet release`.

**Right answer.** It writes out/main, which prints "ann gets 6" and "bo gets 10 on trial". SPEC.md
asks for "a package that other programs import", and `stet release` is how such a program ships.

**What happened.** It exits with 1, and prints "FAILED: 14 errors. Nothing was built." The errors
are in giving_way.stet, reciprocal.stet and serving.stet, and the first is:

```
deps/peers.reciprocal/giving_way.stet:40:12: error: unproved: This index may be out of range, and
`must only panic explicitly` covers it. This is in package `peers/reciprocal`. Its author needs to
fix it. Also at 52:25, 87:5.
```

- It's the same with `Text`, `Int` or `[u8; 32]` as the `Id`, and after `stet prove deps`. A program
  that only calls `new`, `join` and `is_connected` is released.
- Nothing warns of it earlier. The caller's `stet run`, `test`, `prove` and `build` pass, and so
  does `stet release` here, of the package or of demo/main.stet. **So check a fix from a separate
  project.**
- The example is released with the package as it was at 9d8e723, and fails at 044595d.
- Meanwhile, a user can copy the source files into their own src/, and import them by path.

### More gaps for the owner to decide

These follow the written rules, and are measured like those above. Capacity is 100 unless given.

11. **A partner that declines a low offer is lost for good at its first refused cut.** Ann, alone,
    gives 1,000 for 10 or more, and won't take less, so the caller truthfully reports `given: 0`.
    She's offered 10 in rounds 1 to 3, and then 9 for all of 4,000 rounds, in which she never gives
    again. A round in which half or less was given never undoes a cut, which only NOTES.md implies.
    Reporting the offer as `given` brings 952 a round, so that's what such a caller has to do.
12. **A peer that pays in batches, or loses returns, is raised until it no longer fits.** Ann gives
    1,000 for 10 or more, beside four free riders. If she pays what she owes every third round, her
    asking level ends at 101, and she brings 199 a round. If she pays at once but 40% is lost, she
    brings about 170 of a possible 600. With `stop_rounds` 3, those become 976 and about 560.
    README's advice on `stop_rounds` mentions only peers that react late.
13. **Peers that all run this package with the defaults cut each other to `min_offer`.** Five with a
    capacity of 1,000 each end up getting 4 a round. With `weigh_returns` they get 300 to 760.
    README warns of peers that give back what they get, but not that this is such a case.
14. **The saved share stays idle when there's nobody to try,** though a top-up could use it. With
    `weigh_returns` and capacity 1,000, a lone peer that matches any offer never gets more than 800.
15. **NOTES.md's rule 8 promises more than the last rate gives.** `first_offer` and `min_offer` are
    40, and capacity is 50. Ann gives 400 for 40. Eve makes a gift of 1,000 in round 10, answers 40
    with 1 in round 11, and never gives again. Ann gives way to her trials, from round 14 on, and
    isn't served in about 30 of 4,000 rounds. README.md already says that gifts can do this.
