// Spends a budget on the peers that give back the most per unit.

import ./settings { Positive, Units }

pub data Bid<Id: Key + Copy + Owned> {
  peer: Id,
  // What the peer is expected to give back in a round, if it's given its asking level.
  expected_return: Positive,
  asking_level: Positive,
  target: Positive,
} where asking_level <= target

// A bid that was accepted, and what's spent on it.
pub data Award<Id: Key + Copy + Owned> { bid: Bid<Id>, amount: Positive }
  where bid.asking_level <= amount <= bid.target

// Whether a gives back more per unit than b. The products are exact, so close ratios never tie.
fn is_better<Id: Key + Copy + Owned>(a: Bid<Id>, b: Bid<Id>) -> Bool {
  i128(a.expected_return) * b.asking_level > i128(b.expected_return) * a.asking_level
}

// Returns the accepted bids, best first. A bid that doesn't fit is passed over, since a peer
// wouldn't reciprocate part of its asking level. Equal bids are taken in the order that they came.
// Each gets its target, or all that's left if that's less.
pub fn accept_best<Id: Key + Copy + Owned>(
  take bids: List<Bid<Id>>,
  budget: Units,
) -> List<Award<Id>> {
  claim result.sum(award => award.amount) <= budget
  claim every award in result { (old bids).has(award.bid) }
  claim if (old bids).all_distinct(bid => bid.peer) { result.all_distinct(award => award.bid.peer) }

  // They're in order of return per unit.
  claim every i in 0..result.size {
    every j in i..result.size { not is_better(result[j].bid, result[i].bid) }
  }

  // Only the last can be short of its target, and then nothing is left.
  claim every at, award in result {
    award.amount == award.bid.target
      or (at == result.size - 1 and result.sum(each => each.amount) == budget)
  }

  // Whatever is left is too little for any other bid.
  claim every bid in old bids {
    result.any(award => award.bid == bid)
      or bid.asking_level + result.sum(each => each.amount) > budget
  }

  // A bid is only passed over if it doesn't fit beside those that give back at least as much per
  // unit.
  claim every bid in old bids {
    result.any(award => award.bid == bid) or bid.asking_level + cost_of_rivals(bid, result) > budget
  }

  bids.sort_with(is_better)
  var accepted = List<Award<Id>>(), left: Units = budget
  for at, bid in bids {
    invariant left == budget - accepted.sum(each => each.amount)
    invariant every each in accepted { bids[..at].has(each.bid) }
    invariant if bids.all_distinct(each => each.peer) {
      accepted.all_distinct(each => each.bid.peer)
    }

    // A bid that's short of its target took all that was left, so no later one is accepted.
    invariant every i, award in accepted {
      award.amount == award.bid.target or (i == accepted.size - 1 and left == 0)
    }

    invariant every each in bids[..at] {
      accepted.any(award => award.bid == each)
        or each.asking_level + cost_of_rivals(each, accepted) > budget
    }

    // The bids are sorted, so each one that has been accepted is a rival of this one.
    prove every rival in accepted { not is_better(bid, rival.bid) }

    // So all that has been spent went to its rivals.
    prove cost_of_rivals(bid, accepted) == budget - left
    if bid.asking_level <= left {
      amount = min(bid.target, left)
      left -= amount
      accepted.push(Award { bid, amount })
    }
  }

  accepted
}

// What's spent on the accepted bids that give back at least as much per unit as this one.
pub spec fn cost_of_rivals<Id: Key + Copy + Owned>(bid: Bid<Id>, accepted: [Award<Id>]) -> Int {
  accepted.sum(award => {
    rival = award.bid
    is_as_good =
      rival.expected_return * bid.asking_level >= bid.expected_return * rival.asking_level
    if is_as_good { award.amount } else { 0 }
  })
}
