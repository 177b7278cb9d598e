// Runs the package against simulated peers, to check that it finds good terms and keeps them.

import random
import reciprocal { Settings, Slots, Units }
import ./helpers { defaults }

// A peer that gives back a fixed amount whenever it gets at least what it asks.
data Peer {
  asks: Int,
  gives: Units,
  // Whether it gives no more than it gets.
  is_matching: Bool = false,
  // What it gives when it gets something, but less than it asks.
  trickle: Units = 0,
  // How much it takes of an offer that's less than it asks.
  low_offer_percent: Int = 100,
  // It pays all that it owes in each round whose number is a multiple of this.
  batch_rounds: Int = 1,
  // It gives 1 in each round whose number is a multiple of this, whether or not it has an offer.
  trickle_rounds: Int? = none,
  owed: Units = 0,
  last_given: Int = 0,
  total_given: Int = 0,
}

fn free_riders(count: Int) -> List<Peer> { List.filled(count, Peer { asks: 1, gives: 0 }) }

fn Peer.reply_to(self, amount: Units) -> Units {
  if amount < @asks {
    return if amount > 0 { @trickle } else { 0 }
  }

  if @is_matching { min(amount, @gives) } else { @gives }
}

type Swarm {
  peers: List<Peer>,
  slots: Slots<Int>,
  // Whether peers answer what they got in the round before, as tit-for-tat clients do.
  is_lagging: Bool,
  // How often a return is lost on the way.
  loss_percent: Int,
  rng: random.Rng = random.new(1),
  round: Int = 0,
}

fn Swarm.new(
  take peers: List<Peer>,
  is_lagging: Bool,
  settings: Settings = defaults,
  loss_percent: Int = 0,
) -> Swarm {
  var slots = Slots<Int>.new(settings)
  for id in 0..peers.size { slots.join(id) }
  Swarm { peers, slots, is_lagging, loss_percent }
}

// Returns the total that was received. Each peer's total_given starts again from 0.
fn Swarm.run(edit self, rounds: Int, capacity: Units) -> Int {
  for edit peer in @peers { peer.total_given = 0 }
  var total_received = 0
  for _ in 0..rounds {
    @round += 1
    offers = Map.of(@slots.next_round(capacity), offer => (offer.peer, Int(offer.amount)))
    for id, edit peer in @peers {
      offer = offers.get(id) else 0
      given = if offer < peer.asks { offer * peer.low_offer_percent / 100 } else { offer }
      seen = if @is_lagging { peer.last_given } else { given }
      is_lost = seen >= peer.asks and @rng.below(100) < @loss_percent
      if not is_lost { peer.owed += peer.reply_to(seen) }
      if peer.trickle_rounds is some(period) and @round % period == 0 { peer.owed += 1 }
      received = if @round % peer.batch_rounds == 0 { replace(edit peer.owed, 0) } else { 0 }
      @slots.report(id, given, received)
      peer.last_given = given
      peer.total_given += given
      total_received += received
    }
  }

  total_received
}

// Runs on to round `last`, and returns the mean of what was received from round `first` on.
fn Swarm.mean_return(edit self, capacity: Units, first: Int = 1501, last: Int = 3000) -> F64 {
  _ = @run(first - 1 - @round, capacity)
  rounds = last - @round
  F64(@run(rounds, capacity)) / F64(rounds)
}

test "a lone peer's asking level is learned to within one cut" {
  asks = each(1, 2, 7, 10, 19, 45, 150, 333, 800, 990)
  var swarm = Swarm.new([Peer { asks, gives: 50 }], is_lagging: each(false, true))
  _ = swarm.run(300, capacity: 1000)
  expect swarm.run(1000, capacity: 1000) >= 50 * 1000 * 90 / 100
  expect swarm.peers[0].total_given <= asks * 1000 * 112 / 100
}

// This shares no rule with the package. It draws the prices and what's taken of a low offer, and
// only asks that the returns keep coming, at about the true prices.
test "no partner is lost by turning down all or part of a low offer" (seed: u32) {
  var rng = random.new(seed)
  peers = List.filled_by(1 + rng.below(4), _ => {
    low_offer_percent = if rng.below(2) == 0 { 0 } else { rng.below(100) }
    Peer { asks: 10 + rng.below(91), gives: 1000, low_offer_percent }
  })

  settings = Settings { first_offer: 100 + rng.below(50), weigh_returns: each(false, true) }
  var swarm = Swarm.new(peers, is_lagging: rng.below(2) == 0, settings)
  _ = swarm.run(150, capacity: 1000)
  expect swarm.run(200, capacity: 1000) >= peers.size * 1000 * 200 * 90 / 100
  for peer in swarm.peers { expect peer.total_given <= peer.asks * 200 * 112 / 100 }
}

test "the best partners are found in a crowd of free riders and poor deals" {
  var peers = free_riders(10)
  peers.append(List.filled(5, Peer { asks: 30, gives: 10 }))
  peers.append(List.filled(4, Peer { asks: 17, gives: 100 }))
  var swarm = Swarm.new(peers, is_lagging: each(false, true))
  _ = swarm.run(500, capacity: 100)
  expect swarm.run(1000, capacity: 100) >= 4 * 100 * 1000 * 90 / 100
  expect swarm.peers[..10].sum(peer => peer.total_given) <= 20 * 1000
}

test "lost returns don't drive the offer up and up" {
  var swarm =
    Swarm.new([Peer { asks: 100_000, gives: 50 }], is_lagging: each(false, true), loss_percent: 10)
  _ = swarm.run(500, capacity: 10_000_000)
  expect swarm.run(2000, capacity: 10_000_000) >= 50 * 2000 * 80 / 100
  expect swarm.peers[0].total_given <= 100_000 * 2000 * 125 / 100
}

test "the offer follows a partner whose asking level moves" {
  var swarm = Swarm.new([Peer { asks: 40, gives: 50 }], is_lagging: each(false, true))
  for asks in [40, 70, 15] {
    swarm.peers[0].asks = asks
    _ = swarm.run(150, capacity: 100)
    expect swarm.run(200, capacity: 100) >= 50 * 200 * 90 / 100
    expect swarm.peers[0].total_given <= asks * 200 * 112 / 100
  }
}

test "a partner that asks for more than the saved share is won back after an outage" {
  var swarm =
    Swarm.new([Peer { asks: 60, gives: 50 }] + free_riders(1), is_lagging: each(false, true))
  _ = swarm.run(100, capacity: 100)
  swarm.peers[0].gives = 0

  // Its return only falls to zero if there's capacity for its raised level. If not, some is left.
  (capacity, is_forgotten) = each((1000, true), (100, false))
  _ = swarm.run(100, capacity)
  expect (swarm.slots.record(0)?.expected_return() == 0) == is_forgotten
  swarm.peers[0].gives = 50
  _ = swarm.run(200, capacity: 100)
  expect swarm.run(200, capacity: 100) >= 50 * 200 * 90 / 100
}

test "a share that covers what a peer asks wins it back, though others fill the capacity" {
  peers = List.filled(9, Peer { asks: 10, gives: 1 }) + [Peer { asks: 30, gives: 1000 }]
  settings = Settings { first_offer: 10, trial_percent: 35 }
  var swarm = Swarm.new(peers, is_lagging: each(false, true), settings)
  _ = swarm.run(300, capacity: 100)
  swarm.peers[9].gives = 0
  _ = swarm.run(each(2, 8, 200), capacity: 100)
  swarm.peers[9].gives = 1000
  _ = swarm.run(200, capacity: 100)
  expect swarm.run(200, capacity: 100) >= 1000 * 200 * 90 / 100
}

test "the best partner is won back after a stop, though others have taken its place" {
  (others_give, silent_rounds, least_mean) = each((1, 2, 940), (60, 20, 1100))
  settings = Settings { first_offer: 70 }
  var swarm = Swarm.new([Peer { asks: 70, gives: 1000 }], is_lagging: false, settings)
  _ = swarm.run(100, capacity: 100)
  for id in 1..=9 {
    swarm.peers.push(Peer { asks: 10, gives: others_give })
    swarm.slots.join(id)
  }

  _ = swarm.run(200, capacity: 100)
  swarm.peers[0].gives = 0
  _ = swarm.run(silent_rounds, capacity: 100)
  swarm.peers[0].gives = 1000
  _ = swarm.run(100 - silent_rounds, capacity: 100)
  expect swarm.run(1000, capacity: 100) >= least_mean * 1000
}

// This shares no rule with the package. It draws the prices, the crowd and the stop, and only asks
// that the best deal is taken up again.
test "the best partner is won back after any stop, from any poorer crowd" (seed: u32) {
  var rng = random.new(seed)
  asks = 21 + rng.below(50)
  settings = Settings { first_offer: asks }
  var swarm = Swarm.new([Peer { asks, gives: 10_000 }], is_lagging: false, settings)
  _ = swarm.run(20, capacity: 100)
  for id in 1..=4 + rng.below(6) {
    swarm.peers.push(Peer { asks: 10 + rng.below(11), gives: 1 + rng.below(300) })
    swarm.slots.join(id)
  }

  _ = swarm.run(60 + rng.below(60), capacity: 100)
  swarm.peers[0].gives = 0
  _ = swarm.run(1 + rng.below(60), capacity: 100)
  swarm.peers[0].gives = 10_000
  _ = swarm.run(150, capacity: 100)
  expect swarm.run(100, capacity: 100) >= 10_000 * 100 * 90 / 100
}

test "gifts between trials don't keep displacing partners" {
  var slots = Slots<Int>.new(Settings { first_offer: 70 }), total = 0
  slots.join(0)
  for round in 1..=1400 {
    if round == 101 {
      for id in 1..=9 { slots.join(id) }
    }

    offers = slots.next_round(100)
    if round > 300 and not offers.any(offer => offer.peer == 0) {
      slots.report(0, given: 0, received: 1)
      if round > 400 { total += 1 }
    }

    for offer in offers {
      (asks, gives) = if offer.peer > 0 {
        (10, 60)
      } else {
        (70, if round > 300 { 0 } else { 1000 })
      }

      received = if offer.amount >= asks { gives } else { 0 }
      slots.report(offer.peer, given: offer.amount, received)
      if round > 400 { total += received }
    }
  }

  expect total >= 475 * 1000
}

test "a good partner is served again after a long spell of too little capacity" {
  var swarm = Swarm.new([Peer { asks: 30, gives: 1000 }], is_lagging: each(false, true))
  _ = swarm.run(100, capacity: 100)
  for id in 1..=each(0, 9) {
    swarm.peers.push(Peer { asks: 10, gives: 1 })
    swarm.slots.join(id)
  }

  _ = swarm.run(300, capacity: 100)
  _ = swarm.run(1600, capacity: 20)
  expect swarm.run(200, capacity: 100) >= 1000 * 200 * 90 / 100
}

// This shares no rule with the package. However the tight rounds went, one turn each is enough.
test "a good stranger is found in its next trial once there's capacity for it" (seed: u32) {
  var rng = random.new(seed)
  asks = 21 + rng.below(60)
  var peers = free_riders(1 + rng.below(4))
  peers[rng.below(peers.size)] = Peer { asks, gives: 1000 }
  settings = Settings { first_offer: asks + rng.below(20), trial_rounds: 1 + rng.below(4) }
  var swarm = Swarm.new(peers, is_lagging: false, settings)
  for _ in 0..rng.below(20) {
    expect swarm.run(1 + rng.below(30), capacity: rng.below(asks)) == 0
  }

  expect swarm.run((peers.size + 1) * settings.trial_rounds, capacity: 100) > 0
}

// This shares no rule with the package: it knows what each peer really asks and gives.
test "a peer that answers every whole offer keeps its return, whatever the capacity" (seed: u32) {
  var rng = random.new(seed), slots = Slots<Int>.new(Settings { first_offer: 30, min_offer: 30 })
  gives = List.filled_by(5, _ => 1 + rng.below(1000))
  var is_known = List.filled(5, false)
  for id in 0..5 { slots.join(id) }
  for _ in 0..200 {
    offers = Map.of(slots.next_round(rng.below(120)), offer => (offer.peer, Int(offer.amount)))
    for id in 0..5 {
      if is_known[id] { expect slots.record(id)?.expected_return() == gives[id] }

      // Once it's known, a peer that isn't paid may still make a small gift.
      given = offers.get(id) else 0
      gift = if is_known[id] and rng.below(3) == 0 { rng.below(gives[id]) } else { 0 }
      slots.report(id, given, received: if given >= 30 { gives[id] } else { gift })
      if given >= 30 { is_known[id] = true }
    }
  }
}

test "a better peer that comes late displaces a settled partner" {
  var swarm = Swarm.new(List.filled(3, Peer { asks: 24, gives: 30 }), is_lagging: each(false, true))
  _ = swarm.run(200, capacity: 100)
  swarm.peers.push(Peer { asks: 18, gives: 500 })
  swarm.slots.join(3)
  _ = swarm.run(100, capacity: 100)
  expect swarm.run(200, capacity: 100) >= (500 + 30 + 30) * 200 * 90 / 100
}

const ann = Peer { asks: 10, gives: 1000 }

test "a peer that pays every third round is lost with the defaults, and kept with stop_rounds 3" {
  peers = [Peer { ..ann, batch_rounds: 3 }] + free_riders(4)
  patient = Settings { ..defaults, stop_rounds: 3 }
  expect Swarm.new(peers, is_lagging: false).mean_return(capacity: 100) <= 210
  expect Swarm.new(peers, is_lagging: false, patient).mean_return(capacity: 100) >= 950
}

test "a peer that pays in batches is kept if stop_rounds is above its run of silent rounds" {
  batch_rounds = each(2, 3, 4, 5, 8, 20)
  settings = Settings {
    first_offer: 10,
    stop_rounds: batch_rounds,
    memory_rounds: max(8, batch_rounds + 1),
    weigh_returns: each(false, true),
  }

  peers = [Peer { ..ann, batch_rounds }] + free_riders(each(4, 50))
  expect Swarm.new(peers, is_lagging: false, settings).mean_return(capacity: 100) >= 940
}

test "a peer that loses returns is kept if stop_rounds is above its usual run of silent rounds" {
  (loss_percent, stop_rounds) = each((40, 3), (60, 5))
  possible = F64(1000 * (100 - loss_percent) / 100)
  peers = [ann] + free_riders(each(4, 50))
  settings = Settings { ..defaults, stop_rounds, memory_rounds: 20 }
  var usual = Swarm.new(peers, is_lagging: false, defaults, loss_percent)
  var patient = Swarm.new(peers, is_lagging: false, settings, loss_percent)
  expect usual.mean_return(capacity: 100) <= possible / 2
  expect patient.mean_return(capacity: 100) >= possible * 90 / 100
}

test "a routine cut drops the best partner unless memory_rounds is above stop_rounds" {
  (stop_rounds, least_mean) = each((1, 970.0), (2, 940.0), (3, 920.0), (8, 800.0))
  long = Settings {
    first_offer: 10,
    stop_rounds,
    memory_rounds: stop_rounds + 1,
    weigh_returns: each(false, true),
  }

  short = Settings { ..long, memory_rounds: stop_rounds }
  peers = [ann] + free_riders(50)
  expect Swarm.new(peers, is_lagging: false, long).mean_return(capacity: 100) >= least_mean
  expect Swarm.new(peers, is_lagging: false, short).mean_return(capacity: 100) <= 220
}

test "peers that match what they get are only worth having if returns are weighed" {
  peers = List.filled(4, Peer { asks: 1, gives: 150, is_matching: true }) + free_riders(10)
  settings = Settings { first_offer: 20, weigh_returns: true }
  var weighing = Swarm.new(peers, is_lagging: each(false, true), settings)
  var plain = Swarm.new(peers, is_lagging: false, Settings { first_offer: 20 })
  expect weighing.mean_return(capacity: 1000, first: 401, last: 1000) >= 570
  expect plain.mean_return(capacity: 1000, first: 401, last: 1000) == 4
}

test "a lone peer that matches any offer gets nearly all of the capacity" {
  settings = Settings { first_offer: 10, weigh_returns: true }
  peers: List<Peer> = [Peer { asks: 1, gives: Int.max_value(), is_matching: true }]
  expect Swarm.new(peers, is_lagging: false, settings).mean_return(capacity: 1000) >= 950
}

test "a trickle doesn't hide what a peer asks, if returns are weighed" {
  peers: List<Peer> = [Peer { asks: 100, gives: 500, trickle: 1 }]
  settings = Settings { first_offer: 150, weigh_returns: true }
  var weighing = Swarm.new(peers, is_lagging: false, settings)
  var plain = Swarm.new(peers, is_lagging: false, Settings { first_offer: 150 })
  expect weighing.mean_return(capacity: 1000, first: 401, last: 1000) >= 470
  expect plain.mean_return(capacity: 1000, first: 401, last: 1000) == 1
}

// This shares no rule with the package. It draws the peers' limits, and only asks that most of what
// they could give comes in, and that they aren't given much more than they match.
test "any matching peers that fit are found, and aren't overpaid" (seed: u32) {
  var rng = random.new(seed)
  peers = List.filled_by(1 + rng.below(4), _ => {
    Peer { asks: 1, gives: 40 + rng.below(110), is_matching: true }
  })

  settings = Settings { first_offer: 1 + rng.below(150), weigh_returns: true }
  var swarm = Swarm.new(peers, is_lagging: rng.below(2) == 0, settings)
  _ = swarm.run(200, capacity: 1000)
  expect swarm.run(200, capacity: 1000) >= peers.sum(peer => peer.gives) * 200 * 90 / 100
  for peer in swarm.peers { expect peer.total_given <= peer.gives * 200 * 125 / 100 }
}

test "weighing returns doesn't overpay a peer that gives a fixed amount" {
  asks = each(19, 45, 150, 333, 700)
  settings = Settings { first_offer: 10, weigh_returns: true }
  var swarm = Swarm.new([Peer { asks, gives: 50 }], is_lagging: each(false, true), settings)
  _ = swarm.run(300, capacity: 1000)
  expect swarm.run(1000, capacity: 1000) >= 50 * 1000 * 90 / 100
  expect swarm.peers[0].total_given <= asks * 1000 * 112 / 100
}

test "one small first trial loses a trickling peer for good, though first_offer covers its price" {
  peers: List<Peer> = [Peer { asks: 100, gives: 500, trickle: 1 }]
  settings = Settings { first_offer: 200, weigh_returns: true }
  expect Swarm.new(peers, is_lagging: false, settings).mean_return(capacity: 1000) >= 470

  var swarm =
    Swarm.new(peers, is_lagging: false, Settings { ..settings, first_offer: each(200, 1_000_000) })
  _ = swarm.run(1, capacity: 50)
  expect swarm.mean_return(capacity: 1000) == 1
}

test "a peer that gives a little now and then collects idle capacity, even if returns are weighed" {
  trickler = Peer { asks: 1, gives: 0, trickle_rounds: 5 }
  peers = [trickler, Peer { asks: 10, gives: 1000 }] + free_riders(3)
  var swarm =
    Swarm.new(peers, is_lagging: false, Settings { ..defaults, weigh_returns: each(false, true) })
  _ = swarm.run(1500, capacity: 1000)
  _ = swarm.run(1500, capacity: 1000)
  expect 240 * 1500 <= swarm.peers[0].total_given <= 255 * 1500
}

test "a peer that reacts late needs steady_rounds above its lag" {
  (steady_rounds, mean) = each((1, 286.0), (2, 930.0))
  settings = Settings { ..defaults, steady_rounds, weigh_returns: each(false, true) }
  var swarm = Swarm.new([ann] + free_riders(4), is_lagging: true, settings)
  expect swarm.mean_return(capacity: 1000) == mean
}

test "a peer that reacts late needs trial_rounds above its lag to be won back" {
  (trial_rounds, mean) = each((1, 200.0), (2, 932.0))
  settings = Settings { ..defaults, trial_rounds, weigh_returns: each(false, true) }
  var swarm = Swarm.new([ann] + free_riders(4), is_lagging: true, settings)
  _ = swarm.run(99, capacity: 100)
  swarm.peers[0].gives = 0
  _ = swarm.run(60, capacity: 100)
  swarm.peers[0].gives = 1000
  expect swarm.mean_return(capacity: 100) == mean
}
