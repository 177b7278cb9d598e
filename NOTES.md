# Notes

## Open questions about the spec
- **Should a gift renew a peer's right to have partners give way?** Here it does, since trials are
  counted from when the peer last gave anything, and only an answer changes its last rate. So a
  former good partner that never answers again, but gives 1 unit between trials, displaces partners
  in every one. With the peers of a test (it asks 70 of 100, and nine others give 60 for 10), that
  takes the return from 481 a round to 342 for good. The alternative is to count, for giving way,
  the trials since the peer last answered.
- **Should a late answer set the last price?** Here it does. A peer that reacts a round late seems
  to answer the first round of a cut, so one that asks 70 has a last price of 63 for a few rounds.
  If it stops just then, it isn't won back. That was so for 6 of 90 stops that were tried. The
  alternative is to keep the price from before a cut until the cut has held for `stop_rounds`.
- **Does the offer that a peer last answered count among those "since the round in which it last
  gave"?** Here it doesn't. If it did, a peer that answered 90 and was then tried through tight
  rounds couldn't be offered 90 again until its next 1st, 2nd, 4th, 8th… trial.
- **Is a trial a step up if the saved share alone covers its first offer?** Here it is, whenever that
  offer is the largest yet. So if the peer's level doubles during the term, the trial may use what
  the partners leave.

## Rules that must always hold
1. I'm never told to give more than my capacity, and every offer is a whole number of units.
2. A trial lasts its full term, unless the peer leaves.
3. A trial goes to the eligible peer that has waited longest.
4. Nobody erases a record by reconnecting, or changes a last price or a last rate that way.
5. Apart from the trial, my capacity goes first to the peers that give back the most per unit, and a
   peer that gives back nothing gets only trials.
6. A steady partner is offered less, and one that stops is offered more.
7. A peer isn't marked down for a round in which it was offered less than it asks, or nothing.
8. A partner gives way only to a peer that has answered an offer, and at a better rate than the
   partner's.

## Other rules that a user would notice
- Every connected peer that isn't a partner is eligible for a trial, even one that has never given.
- Time away counts as waiting, so reconnecting neither gains nor loses a place in line.
- A round with no capacity pauses a trial, and the peer gets the rest of its term afterward.
- Any return at all counts as reciprocating, however small. So a peer that gives a token for any
  offer is lowered all the way to `min_offer`.
- Peers with the same return per unit, or the same wait, are taken in the order that they first joined.
- A peer on trial can't become a partner until its term is over.
- A trial that ends because its peer left still counts as that peer's turn.
- A trial's offer shrinks when capacity does, even below `min_offer`.
- A peer that asks for more than the capacity less the saved share can be served only by a trial, or
  from what a trial leaves.
- A silent round leads toward a raise only if the peer was offered its whole asking level, and was
  given more than half of that. It lowers the peer's return if it was offered that level, however
  little it was given.
- A gift from a peer that has no offer ends its run of silent rounds, but doesn't count toward a cut.
- A silent round that's short of a stop doesn't restart the count of returns toward a cut.
- Only the latest cut can be undone. Once a peer has been steady at `min_offer`, a stop gets a raise.
- A partner that gives way competes with the other peers for what the trial leaves, so it may keep
  its offer after all. It's then listed after the trial.
- A last price can be below `min_offer`, if the peer answered a trial that small.
- A peer that reciprocates a trial offer below its asking level has its level lowered to that offer
  at once, or to `min_offer`.
- A peer with an offer and no report counts as having given nothing, even if it has left.
- What's given to a peer that has no offer teaches nothing about its asking level.
- Once a peer's return has fallen to zero, its next return starts a new average.
- Returns, cuts and raises are rounded up to whole units, so small units give finer results.
