# Notes

## Open questions about the spec
None.

## Rules that must always hold
1. Offers are whole units, and never add up to more than the capacity, top-ups included.
2. A trial goes to the eligible peer that has waited longest, and lasts its full term unless that
   peer leaves. It has first call on the saved share, and never has a top-up.
3. Reconnecting never erases a record, shortens a suspension, or changes a last price, a last rate,
   a target or a previous review.
4. Apart from the trial, capacity goes first to the peers that give back the most per unit asked, of
   those that aren't away or sitting out. A peer that gives back nothing gets only trials.
5. A steady partner is offered less, and one that stops is offered more. With `weigh_returns`, a
   steady partner may be offered more, and a stop may shrink a topped-up offer.
6. An asking level rises only at a stop, and a token never lowers it. Offers that aren't delivered
   can undo a cut, but never raise it otherwise.
7. A peer isn't marked down for a round in which it was offered less than it asks, or nothing.
8. A partner gives way only to a peer that has answered an offer, and whose last rate is above the
   partner's return per unit. A gift can lift that rate above anything that the peer gave for an
   offer.
9. No top-up takes an offer more than one raise above an offer that its peer has answered.
10. In a round with no trial, no capacity is idle while a partner is short of its target.
11. A peer gets no offer in a round that it sits out.

## Other rules that a user would notice

Choosing peers:
- Peers with the same return per unit, or the same wait, are taken in the order that they first
  joined.
- A peer that asks for more than the capacity less the saved share can be served only by a trial, or
  from what a trial leaves.
- A partner that gives way, and then fits in what the trial leaves, is listed after the trial. Its
  top-up may be smaller.
- Lifting a suspension brings no offer until the next round.

Trials:
- A peer on trial can't become a partner until its term is over.
- A peer can't be suspended while its trial is paused for lack of capacity.
- A trial that ends because its peer left still counts as that peer's turn.
- A trial's offer shrinks when capacity does, even below `min_offer`. If the peer answers it, its
  last price is that small too.
- If a peer has never answered, its trials are counted for full turns from when it first joined. A
  gift never restarts that count.
- A trial can be a step up even if the saved share covers its first offer.

Learning:
- Returns, cuts and raises are rounded up to whole units, so small units give finer results.
- A peer with an offer and no report counts as having given nothing, even if it has left.
- A silent round lowers the peer's return if it was offered its whole asking level, however little
  it was given.
- What's given to a peer that has no offer teaches nothing about its asking level.
- A gift ends a peer's run of silent rounds, but doesn't count toward a cut.
- A silent round that's short of a stop doesn't restart the count of returns toward a cut.
- A peer that answers a trial offer below its asking level has its level lowered to that offer at
  once, or to `min_offer`. That's a cut, and can be undone like any other.
- Only the latest cut can be undone. Once a peer has been steady at `min_offer`, or has had a review
  that left its level alone, a stop gets a raise.

With `weigh_returns`:
- A gift is never a token, and nor is anything from a peer that has no return.
- A token for an offer below the asking level never lowers a return, even if that offer was at least
  the last price.
- A steady peer gets its reviews even while it's on trial.
- In a round that has a trial, a top-up that was cut short isn't made up from what the trial leaves.
- A top-up doesn't give way to a stranger's trial, and isn't spare capacity in a full turn.
