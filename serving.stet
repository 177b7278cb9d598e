// The steps by which `next_round` makes its offers.

part of reciprocal

fn Slots.close_round(edit self) {
  claim @settings == old @settings and @trial == old @trial
  claim every _, record in @records { record.offer == 0 }
  claim every peer, record in @records {
    (old self).record(peer) is some(before)
      and record.trials_since_return
        == if before.received > 0 { 0 } else { before.trials_since_return }
  }

  claim every peer: Id {
    if (old self).record(peer) is some(before) {
      @record(peer) is some(after) and after.has_learned(before, @settings)
    } else {
      @record(peer) is none
    }
  }

  for _, edit record in @records { record.close_round(@settings) }
}

fn Slots.serve_partners(edit self, budget: Units) -> List<Offer<Id>> {
  claim @settings == old @settings and @trial == old @trial
  claim @only_adds(result, old self) and @counts_trial(none, old self)
  claim result.sum(offer => offer.amount) <= budget
  claim result.all_distinct(offer => offer.peer)
  claim every offer in result {
    not offer.is_trial and @is_fair_price(offer) and not @is_on_trial(offer.peer)
  }

  claim every peer, record in @records {
    if record.is_waiting() and record.expected_return() > 0 and not @is_on_trial(peer) {
      record.asking_level() > budget - result.sum(offer => offer.amount)
        and record.asking_level() + @spent_on_rivals(record, result) > budget
    }
  }

  var offers = List<Offer<Id>>()
  accepted = accept_best(@open_bids(), budget)
  for at, bid in accepted {
    invariant offers.size == at
    invariant every i in 0..at {
      offers[i]
        == Offer { peer: accepted[i].peer, amount: accepted[i].asking_level, is_trial: false }
    }

    invariant offers.sum(offer => offer.amount) == accepted[..at].sum(each => each.asking_level)
    invariant @only_adds(offers, old self) and @counts_trial(none, old self)

    @records[bid.peer].offer = bid.asking_level
    offers.push(Offer { peer: bid.peer, amount: bid.asking_level, is_trial: false })
  }

  prove every peer, record in @records {
    if record.is_waiting() {
      not accepted.any(bid => bid.peer == peer)
        and (old self).record(peer) is some(was)
        and was.is_waiting()
        and record.has_same_history(was)
    }
  }

  // Each offer stands for its bid, so the two lists have the same rivals.
  prove every at in 0..offers.size {
    (@record(offers[at].peer)?.expected_return() else 0) == accepted[at].expected_return
  }

  prove every peer, record in @records {
    if record.expected_return() > 0 {
      @spent_on_rivals(record, offers) == cost_of_rivals(
        Bid {
          peer,
          expected_return: record.expected_return(),
          asking_level: record.asking_level(),
        },
        accepted,
      )
    }
  }

  offers
}

// A peer on trial makes no bid, since its term has to run out before it can be a partner.
fn Slots.open_bids(self) -> List<Bid<Id>> {
  claim result.all_distinct(bid => bid.peer)
  claim every bid in result { @is_open(bid) }
  claim every peer, record in @records {
    if record.is_waiting() and record.expected_return() > 0 and not @is_on_trial(peer) {
      result.has(Bid {
        peer,
        expected_return: record.expected_return(),
        asking_level: record.asking_level(),
      })
    }
  }

  var bids = List<Bid<Id>>()
  for peer, record in @records {
    if record.is_waiting() and record.expected_return() > 0 and not @is_on_trial(peer) {
      bids.push(Bid {
        peer,
        expected_return: record.expected_return(),
        asking_level: record.asking_level(),
      })
    }
  }

  bids
}

fn Slots.is_on_trial(self, peer: Id) -> Bool { @trial is some(trial) and trial.peer == peer }

// The room is all that the partners have left, which includes the saved share.
fn Slots.start_trial(edit self, room: Positive) {
  require @trial is none

  claim @settings == old @settings and @only_adds([], old self)
  claim @counts_trial(@trial?.peer, old self)
  claim if @trial is some(trial) {
    trial.rounds_left == @settings.trial_rounds
      and @records[trial.peer].is_waiting()
      and @has_waited_longest(trial.peer)
  } else {
    every _, record in @records { not record.is_waiting() }
  }

  peer = @longest_waiting() else return
  edit record = @records[peer]
  record.trials_since_return += 1
  @is_trial_a_step_up = min(record.asking_level(), room) > record.largest_unanswered
  @trial = Trial { peer, rounds_left: @settings.trial_rounds }
}

// A tie goes to the peer that joined first.
fn Slots.longest_waiting(self) -> Id? {
  claim if result is some(peer) { @records.get(peer) is some(chosen) and chosen.is_waiting() }
  claim every _, record in @records {
    if record.is_waiting() {
      result is some(peer) and @records[peer].rounds_waited >= record.rounds_waited
    }
  }

  var longest: Id? = none, most_rounds = -1
  for peer, record in @records {
    invariant if longest is some(leader) {
      @records.get(leader) is some(chosen)
        and chosen.is_waiting()
        and chosen.rounds_waited == most_rounds
    } else {
      most_rounds == -1
    }

    if record.is_waiting() and record.rounds_waited > most_rounds {
      longest = peer
      most_rounds = record.rounds_waited
    }
  }

  longest
}

// If the trial's peer needs more than the room that the partners have left, withdraws the offers of
// the worst until it fits, and returns what it needs. Returns none if nobody gives way.
fn Slots.make_way(edit self, edit partners: List<Offer<Id>>, room: Positive) -> Positive? {
  record = @records[try @trial?.peer]
  answer = try record.last_answer
  need = min(answer.price, record.asking_level())
  if not record.is_in_full_turn() or need <= room { return none }

  // The partners are in order, best first.
  var kept = partners.size, shortfall = need - room
  while shortfall > 0 {
    if kept == 0 or not @records[partners[kept - 1].peer].is_outbid_by(answer) { return none }
    kept -= 1
    shortfall -= partners[kept].amount
  }

  for offer in partners.split_off(kept) { @records[offer.peer].offer = 0 }
  need
}

fn Slots.may_trial_use_spare(self) -> Bool {
  @trial is some(trial) and (@is_trial_a_step_up or @records[trial.peer].is_in_full_turn())
}

fn Slots.serve_trial(edit self, limit: Positive) -> Offer<Id>? {
  claim @settings == old @settings and @counts_trial(none, old self)
  claim if old @trial is some(trial) {
    result is some(offer)
      and offer.peer == trial.peer
      and offer.is_trial
      and offer.amount == min(@records[trial.peer].asking_level(), limit)
      and @owes(trial.peer, trial.rounds_left - 1)
      and @keeps_all_but(old self, trial.peer)
      and @has_made(offer)
      and @records[trial.peer].has_same_history((old @records)[trial.peer])
  } else {
    result is none and identical(self, old self)
  }

  Trial { peer, rounds_left } = try @trial.take()
  edit record = @records[peer]
  record.offer = min(record.asking_level(), limit)
  if rounds_left > 1 { @trial = Trial { peer, rounds_left: rounds_left - 1 } }
  Offer { peer, amount: record.offer, is_trial: true }
}

// Whether the same peers are known, with the same estimates and waits.
spec fn Slots.has_same_history(self, before: Slots<Id>) -> Bool {
  every peer: Id {
    if before.record(peer) is some(was) {
      @record(peer) is some(now) and now.has_same_history(was)
    } else {
      @record(peer) is none
    }
  }
}

// Whether the records are as they were before, but for these offers to peers that were waiting.
spec fn Slots.only_adds(self, offers: [Offer<Id>], before: Slots<Id>) -> Bool {
  (every offer in offers {
    @has_made(offer) and before.record(offer.peer) is some(was) and was.is_waiting()
  })
    and every peer: Id {
      if before.record(peer) is some(was) {
        @record(peer) is some(now)
          and now.has_same_history(was)
          and (now.offer == was.offer or offers.any(offer => offer.peer == peer))
      } else {
        @record(peer) is none
      }
    }
}

// Whether one more trial is counted for this peer, if there is one, and none for any other.
spec fn Slots.counts_trial(self, chosen: Id?, before: Slots<Id>) -> Bool {
  every peer, now in @records {
    before.record(peer) is some(was)
      and now.trials_since_return == was.trials_since_return + Int(chosen == peer)
  }
}

spec fn Slots.is_open(self, bid: Bid<Id>) -> Bool {
  @record(bid.peer) is some(record)
    and record.is_waiting()
    and not @is_on_trial(bid.peer)
    and bid.expected_return == record.expected_return()
    and bid.asking_level == record.asking_level()
}

proof fn later_offers_keep_rivals<Id: Key + Copy + Owned>(
  now: Slots<Id>,
  before: Slots<Id>,
  peer: Id,
  offers: [Offer<Id>],
  first: [Offer<Id>],
) {
  require now.has_same_history(before), now.records.has(peer)
  require first.size <= offers.size, offers[..first.size] == first

  claim now.spent_on_rivals(now.records[peer], offers)
    >= before.spent_on_rivals(before.records[peer], first)

  prove every offer in first {
    (now.record(offer.peer)?.expected_return() else 0)
      == (before.record(offer.peer)?.expected_return() else 0)
  }
}
