// Spends a budget on the peers that give back the most per unit.

import ./settings { Positive, Units }

// What a peer is expected to give back in a round, if it's given its asking level.
pub data Bid<Id: Key + Copy + Owned> { peer: Id, expected_return: Positive, asking_level: Positive }

// Whether a gives back more per unit than b. The products are exact, so close ratios never tie.
fn is_better<Id: Key + Copy + Owned>(a: Bid<Id>, b: Bid<Id>) -> Bool {
  i128(a.expected_return) * b.asking_level > i128(b.expected_return) * a.asking_level
}

// Returns the accepted bids, best first. A bid that doesn't fit is passed over, since a peer
// wouldn't reciprocate part of its asking level. Equal bids are taken in the order that they came.
pub fn accept_best<Id: Key + Copy + Owned>(
  take bids: List<Bid<Id>>,
  budget: Units,
) -> List<Bid<Id>> {
  claim result.sum(bid => bid.asking_level) <= budget

  bids.sort_with(is_better)
  var accepted = List<Bid<Id>>(), left: Units = budget
  for bid in take bids {
    if bid.asking_level <= left {
      left -= bid.asking_level
      accepted.push(bid)
    }
  }

  accepted
}
