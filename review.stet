// Decides what to offer a steady peer next, from whether it gives more for more.

import ./settings { Positive, Settings, lowered, raised }

// An offer that a steady peer answered, and what it gave for it.
pub data Review { offer: Positive, received: Positive }

// The offer to aim for after this review. It climbs while the peer follows, and otherwise falls. At
// min_offer it can't fall, so it tries a raise to see whether the peer would follow.
pub fn Review.next_target(self, previous: Review?, settings: Settings) -> Positive {
  if previous is some(other) and @follows(other) {
    if other.offer > @offer { other.offer } else { raised(@offer, settings.raise_percent) }
  } else if @offer == settings.min_offer {
    raised(@offer, settings.raise_percent)
  } else {
    max(lowered(@offer, settings.lower_percent), settings.min_offer)
  }
}

// Whether the larger of two offers brought more, by at least half as large a share.
fn Review.follows(self, other: Review) -> Bool {
  (small, large) = if @offer < other.offer { (self, other) } else { (other, self) }
  small.offer < large.offer
    and 2 * i128(large.received - small.received) * small.offer
      >= i128(large.offer - small.offer) * small.received
}
