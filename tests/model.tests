// Compares the offers with those of a plain model. The model keeps its own account of who is
// connected, who has waited and who is on trial, and takes only the two estimates from the package.

import random
import reciprocal { Offer, Settings, Slots, Units }

type Name = ann | bo | cy | di | ed

type Step = join(Name) | leave(Name) | report(Name, u8, u8) | round(u8)

type Model {
  joined: List<Name> = [],
  connected: Set<Name> = Set(),
  round: Int = 0,
  // The first round in which each peer went without an offer, counting the one that it joined in.
  waiting_since: Map<Name, Int> = Map(),
  // Holds the peer on trial, once for each round that it's owed.
  trial_queue: List<Name> = [],
}

fn Model.join(edit self, name: Name) {
  @connected.add(name)
  if @joined.has(name) { return }
  @joined.push(name)
  @waiting_since[name] = @round
}

fn Model.leave(edit self, name: Name) {
  @connected.swap_remove(name)
  @trial_queue.retain(other => other != name)
}

fn Model.unserved(self, offers: [Offer<Name>]) -> List<Name> {
  @joined.filter(name => @connected.has(name) and not offers.any(offer => offer.peer == name))
}

// Keeps adding the best partner that fits, until the offers can't grow without passing the limit.
fn Model.add_partners(self, edit offers: List<Offer<Name>>, limit: Int, slots: Slots<Name>) {
  loop {
    left = limit - offers.sum(offer => offer.amount)
    fitting = @unserved(offers).filter(name => {
      not @trial_queue.has(name) and return_of(slots, name) > 0 and level_of(slots, name) <= left
    })

    best =
      fitting.min_by(name => F64(level_of(slots, name)) / F64(return_of(slots, name))) else return
    offers.push(Offer { peer: best, amount: level_of(slots, best), is_trial: false })
  }
}

fn Model.check_round(edit self, actual: [Offer<Name>], capacity: Int, slots: Slots<Name>) {
  @round += 1
  var offers = List<Offer<Name>>()
  if capacity > 0 {
    saved = (capacity * slots.settings.trial_percent + 99) / 100
    @add_partners(edit offers, capacity - saved, slots)
    if @trial_queue.is_empty()
        and @unserved(offers).min_by(name => @waiting_since[name]) is some(next) {
      @trial_queue = List.filled(slots.settings.trial_rounds, next)
    }

    if @trial_queue.pop() is some(peer) {
      // A trial gets its asking level, or else the saved share, or else all that's left.
      amount = actual.first_where(offer => offer.is_trial)?.amount else panic("no trial")
      left = capacity - offers.sum(offer => offer.amount)
      expect [saved, left].any(room => amount == min(level_of(slots, peer), room))
      offers.push(Offer { peer, amount, is_trial: true })
    }

    @add_partners(edit offers, capacity, slots)
  }

  expect actual == offers
  expect actual.sum(offer => offer.amount) <= capacity
  for offer in offers { @waiting_since[offer.peer] = @round + 1 }
}

fn level_of(slots: Slots<Name>, name: Name) -> Int {
  slots.record(name)?.asking_level() else panic("a record was lost")
}

fn return_of(slots: Slots<Name>, name: Name) -> Int {
  slots.record(name)?.expected_return() else panic("a record was lost")
}

fn compare(settings: Settings, steps: [Step]) {
  var slots = Slots<Name>.new(settings), model = Model {}
  for step in steps {
    match step {
      :join(name) => {
        before = copy slots.record(name)
        slots.join(name)
        model.join(name)
        if before is some(record) {
          expect level_of(slots, name) == record.asking_level()
          expect return_of(slots, name) == record.expected_return()
        }
      }
      :leave(name) => {
        slots.leave(name)
        model.leave(name)
      }
      :report(name, given, received) => if model.joined.has(name) {
        slots.report(name, given, received)
      } else {
        expect slots.report(name, given, received) fails :unknown_peer
      }
      :round(capacity) => {
        offers = slots.next_round(capacity)
        model.check_round(offers, capacity, slots)
      }
    }
  }
}

type Few = Int where 1 <= it <= 5

test "the offers match the model's" (trial_rounds: Few, trial_fifths: Few, steps: List<Step>) {
  compare(Settings { first_offer: 10, trial_rounds, trial_percent: trial_fifths * 20 }, steps)
}

// Generated lists are short, and seldom get as far as a crowd of partners.
test "the offers match the model's in long runs" (seed: u32, trial_rounds: Few, first_offer: Few) {
  var rng = random.new(seed), steps = List<Step>()
  for _ in 0..400 {
    name = Name.all[rng.below(5)]
    steps.push(match rng.below(12) {
      0 => :leave(name)
      1..=2 => :join(name)
      3..=5 => :report(name, u8(rng.below(40)), 0)
      6..=7 => :report(name, u8(rng.below(40)), u8(rng.below(20)))
      else => :round(u8(rng.below(40)))
    })
  }

  compare(Settings { first_offer: first_offer * 3, trial_rounds, stop_rounds: 1 }, steps)
}

test "any settings and amounts stay within capacity" (
  settings: Settings,
  rounds: List<(Units, [Units; 3])>,
) {
  var slots = Slots<Int>.new(settings)
  for peer in 0..3 { slots.join(peer) }
  for (capacity, returns) in rounds {
    var left: Int = capacity
    for offer in slots.next_round(capacity) {
      left -= offer.amount
      expect left >= 0
      slots.report(offer.peer, given: offer.amount, received: returns[offer.peer])
    }
  }
}
