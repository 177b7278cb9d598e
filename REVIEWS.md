# Reviews

## 2027-01-09, at c2dd5b5: no bug found

I called the package from a separate project, and tried:
- README's example, negative amounts and settings that are out of range.
- Over 2,000 made-up swarms, with outages, dips in capacity, gifts, reconnections and suspensions,
  with and without a round's lag and `weigh_returns`. Each good peer asked no more than the saved
  share. Unless one trickled, they brought at least 88% of what ranking by the true prices would.
- 1,500 random runs with amounts, settings and suspensions up to the largest Int. Nothing panicked,
  passed the capacity or went to a peer that was sitting out, and no refused `suspend` changed a
  record.
- A million partners, tied, in reverse order and mixed. A round took 0.2 to 0.3 s and about 350 MB.
  Time grows with `memory_rounds`: 20,000 rounds of 100 partners took 0.2 s at 8, and 15 s at a
  million.

### Gaps for the owner to decide

Each follows the written rules, but could hurt a user. Settings are the defaults with `first_offer`
10 unless given, offers are delivered in full, and returns are means of the last rounds of a long
run. A free rider never gives.

**README.md doesn't warn of these, or its advice isn't enough.**
1. **One tight round can lose a trickling peer for good.** `weigh_returns` is on, `first_offer` is
   200 and capacity is 1,000. Ann gives 500 for 100 or more, and 1 for less. She brings 477 a round,
   but just 1 if round 1 alone has a capacity of 50. README only says to keep `first_offer` high.
2. **`weigh_returns` doesn't keep idle capacity from a trickler,** though "Limits" reads as if it
   did. Capacity is 1,000, with three free riders and a partner that asks 10. A peer that gives 1
   every fifth round gets 246 a round with the setting on or off. A free rider gets 50.
3. **Peers that react late need more than a high `stop_rounds`,** which is README's only advice
   without `weigh_returns`. Ann gives 1,000 for 10 or more, beside four free riders, at capacity
   1,000. If she's a round late, she brings 931 a round with the defaults, but:
   - 286 with `steady_rounds` 1. Three rounds late, with `stop_rounds` 4, she brings 456, and 860
     once `steady_rounds` is 4 too.
   - 200 with `trial_rounds` 1, at capacity 100, if she was silent in rounds 100 to 159. Her asking
     level is still 144 at round 5,000, though she repays every trial.
4. **With `memory_rounds` no more than `stop_rounds`, a routine cut drops the best partner.** Ann
   answers at once, beside 50 free riders at capacity 100. She brings 213 a round with
   `memory_rounds` 1 or 2, and 953 with 3.

**README.md or NOTES.md names these.**

5. **A peer on trial can't be suspended** (NOTES.md's open question). A corrupt stranger keeps two
   more offers after its first, unless the caller uses `leave`, `suspend` and `join`, which works.
6. **A good peer that asks for more than the saved share isn't found in a full swarm.** At capacity
   100, nine peers give 1 for 10, and from round 101 Ann gives 1,000 for 30. That brings 8 a round,
   and 960 with `trial_percent` 30. A top-up hides such a peer too: 773 against 4,761.
7. **Tokens can lose a peer for good.** At capacity 100, a peer asks 75, and goes from giving 1,000
   to 50. It brings 0 a round with `weigh_returns`, and 48 without.
8. **A late peer that stops just after a cut isn't won back.** With gap 6's poor peers, and Ann
   an earlier partner that asks 70, two silent rounds lost her at 4 of 90 starting points.
9. **A peer that asks for more than the capacity less the share is served only in its own trials.**
   Ann gives 1,000 for 90 of 100, with `first_offer` 90. Beside nine free riders she brings 95 a
   round, while 70% of the capacity is idle.
10. **An offer that can't be delivered counts against its peer.** A partner whose connection dropped
    before each of eight deliveries went from a return of 40 to 0, and back to trials.
