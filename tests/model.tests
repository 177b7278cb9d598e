// Compares the package with a plain model, which is given the same calls and takes nothing from it.
// Every offer, estimate and wait has to match exactly.

import random
import reciprocal { Offer, Settings, Slots, SuspendError, Trial, Units }
import ./learner { Learner, Round, share }

type Name = ann | bo | cy | di | ed

type Peer {
  learner: Learner,
  is_connected: Bool = true,
  this_round: Round = Round {},
  // The first round in which the peer went without an offer, counting the one that it joined in.
  waiting_since: Int,
  // It sits out every round up to and including this one.
  suspended_through: i128 = 0,
  trials_since_answer: Int = 0,
  // Its offer in each round after the one in which it last gave.
  offers_since_return: List<Int> = [],
}

type Model {
  settings: Settings,
  // In the order that they first joined.
  peers: Map<Name, Peer> = Map(),
  round: Int = 0,
  trial: Trial<Name>? = none,
  is_step_up: Bool = false,
}

fn Model.join(edit self, name: Name) {
  newcomer = Peer { learner: Learner.new(@settings), waiting_since: @round }
  @peers.get_or_insert(name, newcomer).is_connected = true
}

fn Model.leave(edit self, name: Name) {
  if @peers.has(name) { @peers[name].is_connected = false }
  if @trial?.peer == name { @trial = none }
}

// Returns why the call is refused, if it is.
fn Model.suspend(edit self, name: Name, rounds: Int) -> SuspendError? {
  if not @peers.has(name) { return :unknown_peer }
  if @trial?.peer == name and rounds != 0 { return :on_trial }
  @peers[name].suspended_through = i128(@round) + rounds
  none
}

fn Model.next_round(edit self, capacity: Int) -> List<Offer<Name>> {
  @round += 1
  for _, edit peer in @peers {
    peer.this_round = peer.learner.without_token(peer.this_round)
    peer.learner.learn(peer.this_round)
    if peer.this_round.received > 0 {
      if peer.this_round.offer > 0 { peer.trials_since_answer = 0 }
      peer.offers_since_return = []
    } else {
      peer.offers_since_return.push(peer.this_round.offer)
    }

    peer.this_round = Round {}
  }

  var offers = List<Offer<Name>>()
  if capacity == 0 { return offers }

  saved = share(capacity, @settings.trial_percent)
  @add_partners(edit offers, capacity - saved)
  @add_trial(edit offers, saved, capacity)
  @add_partners(edit offers, capacity)
  if not offers.any(offer => offer.is_trial) { @top_up(edit offers, capacity) }
  for offer in offers {
    @peers[offer.peer].this_round.offer = offer.amount
    @peers[offer.peer].waiting_since = @round + 1
  }

  offers
}

// Keeps adding the best partner that fits, until the offers can't grow without passing the limit.
fn Model.add_partners(self, edit offers: List<Offer<Name>>, limit: Int) {
  loop {
    left = limit - offers.sum(offer => offer.amount)
    fitting = @unserved(offers).filter(name => {
      @trial?.peer != name and @return_of(name) > 0 and @level_of(name) <= left
    })

    best = fitting.first_where(name => not fitting.any(other => @beats(other, name))) else return
    amount = min(@peers[best].learner.target, left)
    offers.push(Offer { peer: best, amount, is_trial: false, top_up: amount - @level_of(best) })
  }
}

// Each partner gets its target, or its offer plus all the capacity that's left if that's less.
fn Model.top_up(self, edit offers: List<Offer<Name>>, capacity: Int) {
  var left = capacity - offers.sum(offer => offer.amount)
  for edit offer in offers {
    extra = min(@peers[offer.peer].learner.target - offer.amount, left)
    offer = Offer { ..offer, amount: offer.amount + extra, top_up: offer.top_up + extra }
    left -= extra
  }
}

fn Model.add_trial(edit self, edit offers: List<Offer<Name>>, saved: Int, capacity: Int) {
  left = capacity - offers.sum(offer => offer.amount)
  if @trial is none and @unserved(offers).min_by(name => @peers[name].waiting_since) is some(next) {
    @trial = Trial { peer: next, rounds_left: @settings.trial_rounds }
    @peers[next].trials_since_answer += 1
    first_offer = min(@level_of(next), left)
    @is_step_up = @peers[next].offers_since_return.all(earlier => first_offer > earlier)
  }

  Trial { peer, rounds_left } = @trial else return
  @trial = if rounds_left == 1 { none } else { Trial { peer, rounds_left: rounds_left - 1 } }

  // The count is 0 if the peer has answered during this trial.
  count = @peers[peer].trials_since_answer
  is_full_turn = [0, 1, 2, 4, 8, 16, 32, 64, 128, 256, 512].has(count)
  var amount = min(@level_of(peer), if is_full_turn or @is_step_up { left } else { saved })

  // A peer that has never answered has a last price of 0, so it needs nothing.
  learner = @peers[peer].learner
  need = min(learner.last_price, learner.level)
  poorer = offers.filter(offer => {
    i128(@return_of(offer.peer)) * learner.last_price
      < i128(learner.last_worth) * @level_of(offer.peer)
  })

  if is_full_turn and left < need <= left + poorer.sum(offer => offer.amount) {
    for _, worst in reverse poorer {
      if capacity - offers.sum(offer => offer.amount) < need {
        offers.retain(offer => offer != worst)
      }
    }

    amount = need
  }

  offers.push(Offer { peer, amount, is_trial: true })
}

fn Model.unserved(self, offers: [Offer<Name>]) -> List<Name> {
  @peers.keys().filter(name => {
    @peers[name].is_connected
      and @round > @peers[name].suspended_through
      and not offers.any(offer => offer.peer == name)
  })
}

fn Model.beats(self, a: Name, b: Name) -> Bool {
  i128(@return_of(a)) * @level_of(b) > i128(@return_of(b)) * @level_of(a)
}

fn Model.level_of(self, name: Name) -> Int { @peers[name].learner.level }

fn Model.return_of(self, name: Name) -> Int { @peers[name].learner.expected_return() }

// Makes each call on both the package and the model, and compares all that a caller can see.
type Both { slots: Slots<Name>, model: Model }

fn Both.new(settings: Settings) -> Both {
  Both { slots: Slots<Name>.new(settings), model: Model { settings } }
}

fn Both.join(edit self, name: Name) {
  @slots.join(name)
  @model.join(name)
  @expect_same_state()
}

fn Both.leave(edit self, name: Name) {
  @slots.leave(name)
  @model.leave(name)
  @expect_same_state()
}

fn Both.suspend(edit self, name: Name, rounds: Units) {
  match @model.suspend(name, rounds) {
    none => @slots.suspend(name, rounds)
    some(:unknown_peer) => expect @slots.suspend(name, rounds) fails :unknown_peer
    some(:on_trial) => expect @slots.suspend(name, rounds) fails :on_trial
  }

  @expect_same_state()
}

// Now and then suspends a peer for a few rounds or for good, or lifts its suspension.
fn Both.maybe_suspend(edit self, edit rng: random.Rng) {
  if rng.below(4) > 0 { return }
  @suspend(Name.all[rng.below(5)], if rng.below(12) == 0 { Int.max_value() } else { rng.below(8) })
}

fn Both.report(edit self, name: Name, given: Units, received: Units) {
  if edit @model.peers.get(name) is some(peer) {
    @slots.report(name, given, received)
    peer.this_round.given += given
    peer.this_round.received += received
  } else {
    expect @slots.report(name, given, received) fails :unknown_peer
  }

  @expect_same_state()
}

fn Both.next_round(edit self, capacity: Units) -> List<Offer<Name>> {
  offers = @slots.next_round(capacity)
  expect offers == @model.next_round(capacity)
  expect offers.sum(offer => offer.amount) <= capacity
  @expect_same_state()
  offers
}

fn Both.expect_same_state(self) {
  expect @slots.settings == @model.settings and @slots.trial == @model.trial
  for name in Name.all {
    expect (@slots.record(name) is not none) == @model.peers.has(name)
  }

  for name, peer in @model.peers {
    record = @slots.record(name) else panic("a record was lost")
    expect @slots.is_connected(name) == peer.is_connected
    expect record.rounds_to_sit_out == max(peer.suspended_through - @model.round, 0)
    expect record.asking_level() == @model.level_of(name)
    expect record.target() == peer.learner.target
    expect record.expected_return() == @model.return_of(name)
    expect (record.last_answer?.price else 0) == peer.learner.last_price
    expect (record.last_answer?.worth else 0) == peer.learner.last_worth

    // A record only learns of an offer when its round ends.
    if peer.this_round.offer == 0 {
      expect record.rounds_waited == @model.round - peer.waiting_since
    }
  }
}

type Step = join(Name) | leave(Name) | suspend(Name, Units) | report(Name, u8, u8) | round(u8)

fn compare(settings: Settings, steps: [Step]) {
  var both = Both.new(settings)
  for step in steps {
    match step {
      :join(name) => both.join(name)
      :leave(name) => both.leave(name)
      :suspend(name, rounds) => both.suspend(name, rounds)
      :report(name, given, received) => both.report(name, given, received)
      :round(capacity) => _ = both.next_round(capacity)
    }
  }
}

type Few = Int where 1 <= it <= 5

test "the offers match the model's" (trial_rounds: Few, trial_fifths: Few, steps: List<Step>) {
  settings = Settings { first_offer: 10, trial_rounds, trial_percent: trial_fifths * 20 }
  compare(Settings { ..settings, weigh_returns: each(false, true) }, steps)
}

// Generated lists are short, and seldom get as far as a crowd of partners.
test "the offers match the model's in long runs" (seed: u32, trial_rounds: Few, first_offer: Few) {
  var rng = random.new(seed), steps = List<Step>()
  has_suspensions = each(false, true)
  for _ in 0..400 {
    name = Name.all[rng.below(5)]
    if has_suspensions and rng.below(10) == 0 { steps.push(:suspend(name, rng.below(8))) }
    steps.push(match rng.below(12) {
      0 => :leave(name)
      1..=2 => :join(name)
      3..=5 => :report(name, u8(rng.below(40)), 0)
      6..=7 => :report(name, u8(rng.below(40)), u8(rng.below(20)))
      else => :round(u8(rng.below(40)))
    })
  }

  settings = Settings { first_offer: first_offer * 3, trial_rounds, stop_rounds: 1 }
  compare(Settings { ..settings, weigh_returns: each(false, true) }, steps)
}

// Draws every number, and keeps the counts small enough for a run to pass them many times.
fn random_settings(edit rng: random.Rng) -> Settings {
  min_offer = 1 + rng.below(12)
  Settings {
    first_offer: min_offer + rng.below(30),
    min_offer,
    trial_percent: 1 + rng.below(100),
    trial_rounds: 1 + rng.below(5),
    steady_rounds: 1 + rng.below(5),
    lower_percent: 1 + rng.below(100),
    stop_rounds: 1 + rng.below(4),
    raise_percent: 1 + rng.below(100),
    retest_rounds: 1 + rng.below(12),
    memory_rounds: 1 + rng.below(12),
  }
}

// Random reports seldom make a peer steady, so these peers answer their offers. Now and then one
// changes its price, comes or goes, makes a gift, or is given only part of its offer.
test "the learning matches the model's for peers that react" (seed: u32) {
  var rng = random.new(seed)
  var both = Both.new(Settings { ..random_settings(edit rng), weigh_returns: each(false, true) })
  var prices = List.filled_by(5, _ => rng.below(40))
  has_suspensions = each(false, true)
  for name in Name.all { both.join(name) }
  for _ in 0..200 {
    if has_suspensions { both.maybe_suspend(edit rng) }
    for offer in both.next_round(if rng.below(20) == 0 { 0 } else { rng.below(200) }) {
      given = if rng.below(8) == 0 { rng.below(offer.amount) } else { offer.amount }
      received = if given >= prices[Int(offer.peer)] { 1 + rng.below(50) } else { 0 }
      both.report(offer.peer, given, received)
    }

    name = Name.all[rng.below(5)]
    match rng.below(16) {
      0 => prices[Int(name)] = rng.below(40)
      1 => prices[Int(name)] = Int.max_value()
      2 => both.leave(name)
      3..=7 => both.join(name)
      8..=10 => both.report(name, given: 0, received: 1 + rng.below(50))
      else => {}
    }
  }
}

// These peers give in proportion to what they get, up to a limit, so their top-ups grow until they
// compete for capacity. Now and then one is silent for a while, and comes back on trial.
test "the top-ups match the model's for peers that give more for more" (seed: u32) {
  var rng = random.new(seed)
  var both = Both.new(Settings { ..random_settings(edit rng), weigh_returns: true })
  percents = List.filled_by(5, _ => 10 + rng.below(300))
  var limits = List.filled_by(5, _ => rng.below(200))
  has_suspensions = each(false, true)
  for name in Name.all { both.join(name) }
  for _ in 0..200 {
    if has_suspensions { both.maybe_suspend(edit rng) }
    for offer in both.next_round(if rng.below(8) == 0 { rng.below(300) } else { 200 }) {
      at = Int(offer.peer)
      given = if rng.below(8) == 0 { rng.below(offer.amount) } else { offer.amount }
      both.report(offer.peer, given, received: min(given, limits[at]) * percents[at] / 100)
    }

    name = Name.all[rng.below(5)]
    match rng.below(16) {
      0 => limits[Int(name)] = 0
      1..=2 => limits[Int(name)] = rng.below(200)
      3 => both.leave(name)
      4..=9 => both.join(name)
      else => {}
    }
  }
}

test "any settings and amounts match the model's" (
  settings: Settings,
  rounds: List<(Units, [Units; 5])>,
) {
  var both = Both.new(settings)
  for name in Name.all { both.join(name) }
  for (capacity, returns) in rounds {
    for offer in both.next_round(capacity) {
      both.report(offer.peer, given: offer.amount, received: returns[Int(offer.peer)])
    }
  }
}

test "any settings and amounts stay within capacity" (
  settings: Settings,
  rounds: List<(Units, [Units; 3])>,
) {
  var slots = Slots<Int>.new(settings)
  for peer in 0..3 { slots.join(peer) }
  for (capacity, returns) in rounds {
    var left: Int = capacity
    for offer in slots.next_round(capacity) {
      left -= offer.amount
      expect left >= 0
      slots.report(offer.peer, given: offer.amount, received: returns[offer.peer])
    }
  }
}
