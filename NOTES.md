# Notes

## Open questions about the spec
None.

## Rules that must always hold
1. I'm never told to give more than my capacity, top-ups included, and every offer is a whole number
   of units.
2. A trial lasts its full term, unless the peer leaves.
3. A trial goes to the eligible peer that has waited longest.
4. Nobody erases a record by reconnecting, or changes a last price, a last rate, a target or a
   previous review that way.
5. Apart from the trial, my capacity goes first to the peers that give back the most per unit asked,
   of those that aren't away or sitting out, and a peer that gives back nothing gets only trials.
6. A steady partner is offered less, and one that stops is offered more. With `weigh_returns`, a
   steady partner may be offered more, and a stop may shrink a topped-up offer. Either way, an
   asking level rises only at a stop.
7. A peer isn't marked down for a round in which it was offered less than it asks, or nothing.
8. A partner gives way only to a peer that has answered an offer, and at a better rate than the
   partner's.
9. No top-up takes an offer more than one raise above an offer that its peer has answered.
10. A trial keeps first call on the saved share, and never has a top-up.
11. A token never lowers an asking level.
12. A peer gets no offer in a round that it sits out.
13. Reconnecting never shortens a suspension.
14. If nobody is ever suspended, suspensions make no difference to any answer.
15. Offers that aren't delivered can undo a cut, but never raise an asking level otherwise.
16. In a round with no trial, no capacity is idle while a partner is short of its target.

## Other rules that a user would notice
- Every connected peer that isn't a partner or sitting out is eligible for a trial, even one that
  has never given.
- Time away or sitting out counts as waiting, so neither gains nor loses a peer its place in line.
- A peer can be suspended in the last round of its trial, but not while its trial is paused.
  Suspending it for 0 rounds succeeds even during a trial.
- Lifting a suspension brings no offer until the next round.
- A round with no capacity pauses a trial, and the peer gets the rest of its term afterward.
- Without `weigh_returns`, any return at all counts as reciprocating, however small. So a peer that
  gives a trickle for any offer is lowered all the way to `min_offer`.
- With `weigh_returns`, every rule treats a token as giving nothing. A gift is never a token, and
  nor is anything from a peer that has no return.
- With `weigh_returns`, a review takes the place of each cut of a steady peer, even one on trial,
  and sets its target. A stop, or an answer to a trial offer below its asking level, sets the target
  to the new level and forgets the previous review.
- In a round that has a trial, a top-up that was cut short isn't made up from what the trial leaves.
- A top-up doesn't give way to a stranger's trial, and isn't spare capacity in a full turn.
- A token for an offer below the asking level never lowers a return, even if that offer was at least
  the last price.
- In a topped-up round, the return learns only the asking level's part of what the peer gave.
- Trials are counted for full turns from a peer's last answer, or else from when it first joined. A
  gift doesn't restart that count, but it does clear the offers that a step up has to pass.
- The offer that a peer last answered isn't among those that a step up has to pass.
- A trial is a step up whenever its first offer is the largest yet, even if the saved share covers
  it.
- An answer sets the last price even if it was a late reaction to an earlier offer.
- Peers with the same return per unit, or the same wait, are taken in the order that they first
  joined.
- A peer on trial can't become a partner until its term is over.
- A trial that ends because its peer left still counts as that peer's turn.
- A trial's offer shrinks when capacity does, even below `min_offer`.
- A peer that asks for more than the capacity less the saved share can be served only by a trial, or
  from what a trial leaves.
- A silent round lowers the peer's return if it was offered its whole asking level, however little
  it was given.
- A gift from a peer that has no offer ends its run of silent rounds, but doesn't count toward a
  cut.
- A silent round that's short of a stop doesn't restart the count of returns toward a cut.
- Only the latest cut can be undone. Once a peer has been steady at `min_offer`, or has had a review
  that left its level alone, a stop gets a raise.
- A partner that gives way competes with the other peers for what the trial leaves, so it may be
  a partner after all, perhaps with a smaller top-up. It's then listed after the trial.
- A last price can be below `min_offer`, if the peer answered a trial that small.
- A peer that reciprocates a trial offer below its asking level has its level lowered to that offer
  at once, or to `min_offer`. That's a cut, and can be undone like any other.
- A peer with an offer and no report counts as having given nothing, even if it has left.
- What's given to a peer that has no offer teaches nothing about its asking level.
- Once a peer's return has fallen to zero, its next return starts a new average.
- Returns, cuts and raises are rounded up to whole units, so small units give finer results.
