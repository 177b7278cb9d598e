// What the tests that follow a few named peers, round by round, have in common.

import reciprocal { Offer, Record, Settings, Slots, Units }

pub const defaults = Settings { first_offer: 10 }

// Makes slots that these peers have joined, in this order.
pub fn with_peers(peers: [Str], settings: Settings = defaults) -> Slots<Text> {
  var slots = Slots<Text>.new(settings)
  for peer in peers { slots.join(peer) }
  slots
}

// Makes slots in which each peer has joined and made a gift, so that it's a partner.
pub fn with_gifts(gifts: [(Str, Units)], settings: Settings = defaults) -> Slots<Text> {
  var slots = Slots<Text>.new(settings)
  for (peer, gift) in gifts {
    slots.join(peer)
    slots.report(peer, given: 0, received: gift)
  }

  slots
}

pub fn record_of(slots: Slots<Text>, peer: Str) -> Record {
  slots.record(peer) else panic("the peer has never joined")
}

// Plays a round in which each offer is given in full, and answered as `gives` says. An offer below
// `declines_below` is turned down instead, so nothing is exchanged. Returns the offers as text.
pub fn play(
  edit slots: Slots<Text>,
  capacity: Units,
  gives: fn(Offer<Text>) -> Units,
  declines_below: Units = 0,
) -> Text {
  offers = slots.next_round(capacity)
  for offer in offers {
    if offer.amount < declines_below {
      slots.report(offer.peer, given: 0, received: 0)
    } else {
      slots.report(offer.peer, given: offer.amount, received: gives(offer))
    }
  }

  shown(offers)
}

// Plays several rounds in the same way, and returns each one's offers as text.
pub fn run(
  edit slots: Slots<Text>,
  rounds: Int,
  capacity: Units,
  gives: fn(Offer<Text>) -> Units,
  declines_below: Units = 0,
) -> List<Text> {
  var played = List<Text>()
  for _ in 0..rounds {
    played.push(play(edit slots, capacity, gives, declines_below))
  }

  played
}

// The `gives` of peers that never give back.
pub fn nothing(_offer: Offer<Text>) -> Units { 0 }

// Writes offers as in "ann=120(30) bo=10?". A top-up is in brackets, and a trial has a ? after it.
pub fn shown(offers: [Offer<Text>]) -> Text {
  offers
    .map(offer => {
      top_up = if offer.top_up > 0 { "({offer.top_up})" } else { "" }
      "{offer.peer}={offer.amount}{top_up}{if offer.is_trial { "?" } else { "" }}"
    })
    .join(" ")
}
