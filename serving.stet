// The steps by which `next_round` makes its offers.

part of reciprocal

fn Slots.close_round(edit self) {
  claim @settings == old @settings and @trial == old @trial
  claim @is_trial_a_step_up == old @is_trial_a_step_up
  claim every _, record in @records { record.offer == 0 }
  claim every peer, record in @records {
    (old self).record(peer) is some(before)
      and record.trials_since_answer
        == if before.has_answered(@settings) { 0 } else { before.trials_since_answer }
  }

  claim every peer: Id {
    if (old self).record(peer) is some(before) {
      @record(peer) is some(after) and after.has_learned(before, @settings)
    } else {
      @record(peer) is none
    }
  }

  for _, edit record in @records { record.close_round(@settings) }
}

fn Slots.serve_partners(edit self, budget: Units) -> List<Offer<Id>> {
  claim @settings == old @settings and @trial == old @trial
  claim @is_trial_a_step_up == old @is_trial_a_step_up
  claim @only_adds(result, old self) and @counts_trial(none, old self)
  claim result.sum(offer => offer.amount) <= budget
  claim result.all_distinct(offer => offer.peer) and @is_ranked(result)
  claim @tops_up_in_order(result, budget)
  claim every offer in result {
    not offer.is_trial and @is_fair_price(offer) and not @is_on_trial(offer.peer)
  }

  claim every peer, record in @records {
    if record.is_waiting() and record.expected_return() > 0 and not @is_on_trial(peer) {
      record.asking_level() > budget - result.sum(offer => offer.amount)
        and record.asking_level() + @spent_on_rivals(record, result) > budget
    }
  }

  var offers = List<Offer<Id>>()
  accepted = accept_best(@open_bids(), budget)
  for at, award in accepted {
    invariant offers.size == at
    invariant every i in 0..at { offers[i] == offer_for(accepted[i]) }
    invariant offers.sum(offer => offer.amount) == accepted[..at].sum(each => each.amount)
    invariant @only_adds(offers, old self) and @counts_trial(none, old self)

    @records[award.bid.peer].offer = award.amount
    offers.push(offer_for(award))
  }

  prove every peer, record in @records {
    if record.is_waiting() {
      not accepted.any(award => award.bid.peer == peer)
        and (old self).record(peer) is some(was)
        and was.is_waiting()
        and record.has_same_history(was)
    }
  }

  // Each offer stands for its bid, so the two lists have the same rivals.
  prove every at in 0..offers.size {
    @return_of(offers[at].peer) == accepted[at].bid.expected_return
  }

  prove every peer, record in @records {
    if record.expected_return() > 0 {
      @spent_on_rivals(record, offers) == cost_of_rivals(bid_of(peer, record), accepted)
    }
  }

  offers
}

fn offer_for<Id: Key + Copy + Owned>(award: Award<Id>) -> Offer<Id> {
  Award { bid, amount } = award
  Offer { peer: bid.peer, amount, is_trial: false, top_up: amount - bid.asking_level }
}

fn bid_of<Id: Key + Copy + Owned>(peer: Id, record: Record) -> Bid<Id> {
  require record.expected_return() > 0

  Bid {
    peer,
    expected_return: record.expected_return(),
    asking_level: record.asking_level(),
    target: record.target(),
  }
}

// A peer on trial makes no bid, since its term has to run out before it can be a partner.
fn Slots.open_bids(self) -> List<Bid<Id>> {
  claim result.all_distinct(bid => bid.peer)
  claim every bid in result { @is_open(bid) }
  claim every peer, record in @records {
    if record.is_waiting() and record.expected_return() > 0 and not @is_on_trial(peer) {
      result.has(bid_of(peer, record))
    }
  }

  var bids = List<Bid<Id>>()
  for peer, record in @records {
    if record.is_waiting() and record.expected_return() > 0 and not @is_on_trial(peer) {
      bids.push(bid_of(peer, record))
    }
  }

  bids
}

fn Slots.is_on_trial(self, peer: Id) -> Bool { @trial is some(trial) and trial.peer == peer }

// The room is all that the partners have left, which includes the saved share.
fn Slots.start_trial(edit self, room: Positive) {
  require @trial is none

  claim @settings == old @settings and @only_adds([], old self)
  claim @counts_trial(@trial?.peer, old self)
  claim if @trial is some(trial) {
    trial.rounds_left == @settings.trial_rounds
      and @records[trial.peer].is_waiting()
      and @has_waited_longest(trial.peer)
      and @is_trial_a_step_up == @steps_up(trial.peer, room)
  } else {
    every _, record in @records { not record.is_waiting() }
  }

  peer = @longest_waiting() else return
  edit record = @records[peer]
  record.trials_since_answer += 1
  @is_trial_a_step_up = min(record.asking_level(), room) > record.largest_unanswered
  @trial = Trial { peer, rounds_left: @settings.trial_rounds }
}

// A tie goes to the peer that joined first.
fn Slots.longest_waiting(self) -> Id? {
  claim if result is some(peer) { @records.get(peer) is some(chosen) and chosen.is_waiting() }
  claim every _, record in @records {
    if record.is_waiting() {
      result is some(peer) and @records[peer].rounds_waited >= record.rounds_waited
    }
  }

  var longest: Id? = none, most_rounds = -1
  for peer, record in @records {
    invariant if longest is some(leader) {
      @records.get(leader) is some(chosen)
        and chosen.is_waiting()
        and chosen.rounds_waited == most_rounds
    } else {
      most_rounds == -1
    }

    if record.is_waiting() and record.rounds_waited > most_rounds {
      longest = peer
      most_rounds = record.rounds_waited
    }
  }

  longest
}

// Completes the offers of a round that has no trial. Only the last partner can be short of its
// target, and it may have all the capacity that's left.
fn Slots.finish_top_up(edit self, edit offers: List<Offer<Id>>, capacity: Units) {
  proved require @holds(offers) and offers.sum(offer => offer.amount) <= capacity
  proved require every at, offer in offers {
    not offer.is_trial and @is_fair_price(offer) and (at == offers.size - 1 or @meets_target(offer))
  }

  claim @settings == old @settings and @trial == old @trial
  claim @is_trial_a_step_up == old @is_trial_a_step_up
  claim @has_same_history(old self) and @counts_trial(none, old self)
  claim @holds(offers) and offers.sum(offer => offer.amount) <= capacity
  claim every offer in offers { not offer.is_trial and @is_fair_price(offer) }
  claim @tops_up_from(capacity - (old offers).sum(offer => offer.amount), old offers, offers)
  claim offers.sum(offer => offer.amount) == capacity
    or every offer in offers { @meets_target(offer) }

  left = capacity - offers.sum(offer => offer.amount)
  last = offers.pop() else return
  edit record = @records[last.peer]
  record.offer = min(record.target(), last.amount + left)
  offers.push(Offer { ..last, amount: record.offer, top_up: record.offer - record.asking_level() })
}

// Completes a round's offers, which start as those of the partners that were chosen first.
fn Slots.serve_the_rest(
  edit self,
  trial: Trial<Id>,
  edit offers: List<Offer<Id>>,
  saved: Positive,
  capacity: Units,
) {
  proved require saved == @share_of(capacity)
    and offers.sum(offer => offer.amount) <= capacity - saved
  proved require @trial == trial and @holds(offers) and @is_ranked(offers)
  proved require every offer in offers {
    not offer.is_trial and @is_fair_price(offer) and not @is_on_trial(offer.peer)
  }

  proved require every peer, record in @records {
    if record.is_waiting() and record.expected_return() > 0 and not @is_on_trial(peer) {
      record.asking_level() + @spent_on_rivals(record, offers) > capacity - saved
    }
  }

  claim @settings == old @settings and @is_trial_a_step_up == old @is_trial_a_step_up
  claim @has_same_history(old self) and @counts_trial(none, old self)
  claim @holds(offers) and offers.sum(offer => offer.amount) <= capacity
  claim @tops_up_the_rest(old offers, offers, capacity)
  claim offers.count(offer => offer.is_trial) == 1 and @owes(trial.peer, trial.rounds_left - 1)
  claim offers.any(offer => offer.is_trial and offer.peer == trial.peer)
  claim every offer in offers {
    if offer.is_trial {
      offer.peer == trial.peer
        and offer.top_up == 0
        and @is_trial_price(offer, old offers, capacity)
        and @displaces_fairly(offer, old offers, capacity)
        and @leaves_out_fairly(offer, offers, capacity)
    } else {
      @is_fair_price(offer)
    }
  }

  claim every _, record in @records {
    if record.is_waiting() and record.expected_return() > 0 {
      record.asking_level() > capacity - offers.sum(offer => offer.amount)
    }
  }

  spec started = self
  spec partners = offers
  room = capacity - offers.sum(offer => offer.amount)
  may_use_spare = @is_trial_a_step_up or @records[trial.peer].is_in_full_turn()
  limit = @make_way(trial.peer, edit offers, room) else if may_use_spare { room } else { saved }
  spec kept = offers
  spec cleared = self
  prove offers.count(offer => offer.is_trial) == 0
  prove offers.sum(offer => offer.amount) + limit <= capacity
  left = capacity - offers.sum(offer => offer.amount)
  trial_offer = @serve_trial(trial, limit)
  budget = left - trial_offer.amount
  offers.push(trial_offer)
  spec tried = offers[kept.size]
  prove @holds(offers) and offers.sum(offer => offer.amount) + budget == capacity
  prove every offer in offers { offer.is_trial or @is_fair_price(offer) }
  prove @has_same_history(cleared)
  prove started.is_trial_price(tried, partners, capacity)
  prove every peer, record in cleared.records {
    record.offer == started.records[peer].offer
      or (tried.amount > room and started.outbids(tried, started.records[peer]))
  }

  // What the trial doesn't need may be enough for more partners.
  more = @serve_partners(budget)
  prove @has_same_history(cleared) and @counts_trial(none, cleared)
  prove @has_same_history(started) and @counts_trial(none, started)
  prove @holds(offers + more)
  prove every offer in offers + more { offer.is_trial or @is_fair_price(offer) }
  prove every offer in offers + more { not offer.is_trial or offer == tried }
  proof same_history_same_turn(self, started, tried)
  prove @is_trial_price(tried, partners, capacity) by {
    same_history_same_rates(self, started, partners)
  }

  prove @displaces_fairly(tried, partners, capacity) by {
    prove every offer in partners {
      @has_made(offer)
        or (tried.amount > room and started.outbids(tried, started.records[offer.peer]))
    }
  }

  prove @leaves_out_fairly(tried, offers + more, capacity) by {
    same_history_same_rates(self, started, kept)
    prove every peer, record in @records {
      if record.is_waiting() { cleared.records[peer].is_waiting() and peer != trial.peer }
    }

    prove every peer, record in @records {
      if record.is_waiting() and record.expected_return() > 0 {
        record.asking_level() + @spent_on_rivals(record, more)
          > capacity - kept.sum(offer => offer.amount) - tried.amount
      }
    }

    prove every peer, record in @records {
      if record.is_waiting() and record.expected_return() > 0 {
        record.asking_level() + @spent_on_rivals(record, kept) > capacity - saved
          or (@outbids(tried, record)
            and @spent_on_rivals(record, kept) == kept.sum(offer => offer.amount))
      }
    }

    rivals_add_up(self, kept, tried, more, capacity)
  }

  offers += more
}

fn Slots.serve_trial(edit self, trial: Trial<Id>, limit: Positive) -> Offer<Id> {
  proved require @trial == trial

  claim result.peer == trial.peer and result.is_trial and result.top_up == 0 and @has_made(result)
  claim result.amount == min(@records[trial.peer].asking_level(), limit)
  claim @owes(trial.peer, trial.rounds_left - 1) and @counts_trial(none, old self)
  claim @keeps_all_but(old self, trial.peer)
  claim @records[trial.peer].has_same_history((old @records)[trial.peer])

  Trial { peer, rounds_left } = trial
  @trial = if rounds_left > 1 { Trial { peer, rounds_left: rounds_left - 1 } } else { none }
  edit record = @records[peer]
  record.offer = min(record.asking_level(), limit)
  Offer { peer, amount: record.offer, is_trial: true }
}

// Whether the same peers are known, with the same estimates and waits.
spec fn Slots.has_same_history(self, before: Slots<Id>) -> Bool {
  every peer: Id {
    if before.record(peer) is some(was) {
      @record(peer) is some(now) and now.has_same_history(was)
    } else {
      @record(peer) is none
    }
  }
}

// Whether the records are as they were before, but for these offers to peers that were waiting.
spec fn Slots.only_adds(self, offers: [Offer<Id>], before: Slots<Id>) -> Bool {
  (every offer in offers {
    @has_made(offer) and before.record(offer.peer) is some(was) and was.is_waiting()
  })
    and every peer: Id {
      if before.record(peer) is some(was) {
        @record(peer) is some(now)
          and now.has_same_history(was)
          and (now.offer == was.offer or offers.any(offer => offer.peer == peer))
      } else {
        @record(peer) is none
      }
    }
}

// Whether one more trial is counted for this peer, if there is one, and none for any other.
spec fn Slots.counts_trial(self, chosen: Id?, before: Slots<Id>) -> Bool {
  every peer, now in @records {
    before.record(peer) is some(was)
      and now.trials_since_answer == was.trials_since_answer + Int(chosen == peer)
  }
}

spec fn Slots.is_open(self, bid: Bid<Id>) -> Bool {
  @record(bid.peer) is some(record)
    and record.is_waiting()
    and not @is_on_trial(bid.peer)
    and bid.expected_return == record.expected_return()
    and bid.asking_level == record.asking_level()
    and bid.target == record.target()
}

spec fn Slots.has_waited_longest(self, peer: Id) -> Bool {
  @record(peer) is some(chosen) and every _, other in @records {
    not other.is_waiting() or other.rounds_waited <= chosen.rounds_waited
  }
}

// Whether these are all of the offers that the records hold.
spec fn Slots.holds(self, offers: [Offer<Id>]) -> Bool {
  offers.all_distinct(offer => offer.peer)
    and (every offer in offers { @is_available(offer.peer) and @has_made(offer) })
    and every peer, record in @records {
      record.offer == 0 or offers.any(offer => offer.peer == peer)
    }
}

// Whether the partners are in order of return per unit, best first.
spec fn Slots.is_ranked(self, partners: [Offer<Id>]) -> Bool {
  every i in 0..partners.size {
    every j in i..partners.size {
      @return_of(partners[i].peer) * partners[j].asked()
        >= @return_of(partners[j].peer) * partners[i].asked()
    }
  }
}
