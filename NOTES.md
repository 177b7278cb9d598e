# Notes

## Open questions about the spec
- **What counts as reciprocating?** Here it's giving back anything at all in a round. So a peer that
  returns in proportion to what it gets is lowered all the way to `min_offer`, and a caller with such
  peers should set that higher.
- **Who is eligible for a trial?** Here it's every connected peer that isn't a partner in that round,
  even one that has never returned anything, since peers change.
- **Does time away count as waiting?** Here it does: a peer's place in line is part of its record, so
  reconnecting neither gains nor loses one.
- **What becomes of a trial in a round with no capacity?** Here it's paused, and the peer gets the
  rest of its term afterward.
- **May a record ever be dropped?** Here none is, so memory grows with the number of identities seen.

## Rules that must always hold
1. I'm never told to give more than my capacity, and every offer is a whole number of units.
2. A trial lasts its full term, unless the peer leaves.
3. A trial goes to the eligible peer that has waited longest.
4. Nobody erases a record by reconnecting.
5. My capacity goes first to the peers that give back the most per unit, and a peer that gives back
   nothing gets only trials.
6. A steady partner is offered less, and one that stops is offered more.
7. A peer isn't marked down for a round in which it was offered less than it asks, or nothing.

## Other rules that a user would notice
- Peers with the same return per unit, or the same wait, are taken in the order that they first joined.
- A peer on trial can't become a partner until its term is over.
- A trial that ends because its peer left still counts as that peer's turn.
- A trial's offer shrinks when capacity does, even below `min_offer`.
- A peer that asks for more than the capacity less the saved share can be served only by a trial, or
  from what a trial leaves.
- A silent round leads toward a raise only if the peer was offered its whole asking level, and was
  given more than half of that. It lowers the peer's return if it was offered that level, however
  little it was given.
- A gift from a peer that has no offer ends its run of silent rounds, but doesn't count toward a cut.
- A silent round that's short of a stop doesn't restart the count of returns toward a cut.
- Only the latest cut can be undone. Once a peer has been steady at `min_offer`, a stop gets a raise.
- A peer that gives something during its trial may use spare capacity for the rest of that term.
- A peer that reciprocates a trial offer below its asking level has its level lowered to that offer
  at once, or to `min_offer`.
- A peer with an offer and no report counts as having given nothing, even if it has left.
- What's given to a peer that has no offer teaches nothing about its asking level.
- Once a peer's return has fallen to zero, its next return starts a new average.
- Returns, cuts and raises are rounded up to whole units, so small units give finer results.
