// Decides what to offer a steady peer next, from whether it gives more for more.

import ./settings { Positive, Settings, lowered, raised }

// An offer that a steady peer answered, and what it gave for it.
pub data Review { offer: Positive, received: Positive }

// The offer to aim for after this review. It climbs while the peer follows, and otherwise falls. At
// min_offer it can't fall, so it tries a raise to see whether the peer would follow.
pub fn Review.next_target(self, previous: Review?, settings: Settings) -> Positive {
  claim result == due_target(@offer, @received, previous, settings)

  if previous is some(other) and @follows(other) {
    if other.offer > @offer { other.offer } else { raised(@offer, settings.raise_percent) }
  } else if @offer == settings.min_offer {
    raised(@offer, settings.raise_percent)
  } else {
    max(lowered(@offer, settings.lower_percent), settings.min_offer)
  }
}

// Whether the larger of two offers brought more, by at least half as large a share.
fn Review.follows(self, other: Review) -> Bool {
  (small, large) = if @offer < other.offer { (self, other) } else { (other, self) }
  offered_more = large.offer - small.offer
  brought_more = large.received - small.received

  // Both shares are multiplied out, so neither is rounded.
  offered_share = i128(offered_more) * small.received
  brought_share = i128(brought_more) * small.offer
  offered_more > 0 and brought_share >= (offered_share + 1) / 2
}

// The target that a review of this offer should set. It's for claims, and is never compiled.
pub spec fn due_target(offer: Int, received: Int, previous: Review?, settings: Settings) -> Int {
  one_raise = min((offer * (100 + settings.raise_percent) + 99) / 100, Int.max_value())
  if previous is some(before) and brings_more(offer, received, before.offer, before.received) {
    before.offer
  } else if previous is some(before)
      and brings_more(before.offer, before.received, offer, received) {
    one_raise
  } else if offer == settings.min_offer {
    one_raise
  } else {
    max(offer * (100 - settings.lower_percent) / 100, settings.min_offer)
  }
}

// Whether the other offer is larger, and brought more by at least half as large a share.
spec fn brings_more(offer: Int, received: Int, other_offer: Int, other_received: Int) -> Bool {
  other_offer > offer
    and 2 * (other_received - received) * offer >= (other_offer - offer) * received
}
