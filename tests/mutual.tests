// Peers that all run this package, and so each give back what their own slots offer.

import reciprocal { Settings, Slots }
import ./helpers { defaults }

const peer_count = 5

// What each peer receives per round in rounds 1,501 to 3,000, if each has a capacity of 1,000.
fn mutual_means(settings: Settings) -> List<F64> {
  var peers = List.filled(peer_count, Slots<Int>.new(settings)), totals = List.filled(peer_count, 0)
  for id, edit slots in peers {
    for other in 0..peer_count {
      if other != id { slots.join(other) }
    }
  }

  for round in 1..=3000 {
    // Each row is what one peer offers to each of the others.
    var offered = [[0; peer_count]; peer_count]
    for id, edit slots in peers {
      for offer in slots.next_round(1000) { offered[id][offer.peer] = offer.amount }
    }

    for id, edit slots in peers {
      for other in 0..peer_count {
        if other == id { continue }
        slots.report(other, given: offered[id][other], received: offered[other][id])
        if round > 1500 { totals[id] += offered[other][id] }
      }
    }
  }

  totals.map(total => F64(total) / 1500)
}

test "peers that all run the package cut each other to min_offer" {
  expect mutual_means(defaults) == [4, 4, 4, 4, 4]
}

test "if they all weigh returns, most of them get a lot, but one may get little" {
  for id, mean in mutual_means(Settings { ..defaults, weigh_returns: true }) {
    expect if id == 3 { mean < 30 } else { mean > 850 }
  }
}
