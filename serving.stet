// The steps by which `next_round` makes its offers.

part of reciprocal

fn Slots.close_round(edit self) {
  claim @settings == old @settings and @trial == old @trial
  claim @is_trial_a_step_up == old @is_trial_a_step_up
  claim every _, record in @records { record.offer == 0 }
  claim every peer, record in @records {
    (old self).record(peer) is some(before)
      and record.trials_since_answer
        == if before.has_answered(@settings) { 0 } else { before.trials_since_answer }
  }

  claim every peer: Id {
    if (old self).record(peer) is some(before) {
      @record(peer) is some(after) and after.has_learned(before, @settings)
    } else {
      @record(peer) is none
    }
  }

  for _, edit record in @records { record.close_round(@settings) }
}

fn Slots.serve_partners(edit self, budget: Units) -> List<Offer<Id>> {
  claim @settings == old @settings and @trial == old @trial
  claim @is_trial_a_step_up == old @is_trial_a_step_up
  claim @only_adds(result, old self) and @counts_trial(none, old self)
  claim result.sum(offer => offer.amount) <= budget
  claim @fills_budget(result, budget)

  var offers = List<Offer<Id>>()
  accepted = accept_best(@open_bids(), budget)
  for at, award in accepted {
    invariant offers.size == at
    invariant every i in 0..at { offers[i] == offer_for(accepted[i]) }
    invariant offers.sum(offer => offer.amount) == accepted[..at].sum(each => each.amount)
    invariant @only_adds(offers, old self) and @counts_trial(none, old self)

    @records[award.bid.peer].offer = award.amount
    offers.push(offer_for(award))
  }

  prove every peer, record in @records {
    if record.is_waiting() {
      not accepted.any(award => award.bid.peer == peer)
        and (old self).record(peer) is some(was)
        and was.is_waiting()
        and record.has_same_history(was)
    }
  }

  // Each offer stands for its bid, so the two lists have the same rivals.
  prove every at in 0..offers.size {
    @return_of(offers[at].peer) == accepted[at].bid.expected_return
  }

  prove every peer, record in @records {
    if record.expected_return() > 0 {
      @spent_on_rivals(record, offers) == cost_of_rivals(bid_of(peer, record), accepted)
    }
  }

  offers
}

fn offer_for<Id: Key + Copy + Owned>(award: Award<Id>) -> Offer<Id> {
  Award { bid, amount } = award
  Offer { peer: bid.peer, amount, is_trial: false, top_up: amount - bid.asking_level }
}

fn bid_of<Id: Key + Copy + Owned>(peer: Id, record: Record) -> Bid<Id> {
  require record.expected_return() > 0

  Bid {
    peer,
    expected_return: record.expected_return(),
    asking_level: record.asking_level(),
    target: record.target(),
  }
}

// A peer on trial makes no bid, since its term has to run out before it can be a partner.
fn Slots.open_bids(self) -> List<Bid<Id>> {
  claim result.all_distinct(bid => bid.peer)
  claim every bid in result { @is_open(bid) }
  claim every peer, record in @records {
    if record.is_waiting() and record.expected_return() > 0 and not @is_on_trial(peer) {
      result.has(bid_of(peer, record))
    }
  }

  var bids = List<Bid<Id>>()
  for peer, record in @records {
    if record.is_waiting() and record.expected_return() > 0 and not @is_on_trial(peer) {
      bids.push(bid_of(peer, record))
    }
  }

  bids
}

fn Slots.is_on_trial(self, peer: Id) -> Bool { @trial is some(trial) and trial.peer == peer }

// The room is all that the partners have left, which includes the saved share.
fn Slots.start_trial(edit self, room: Positive) {
  require @trial is none

  claim @settings == old @settings and @only_adds([], old self)
  claim @counts_trial(@trial?.peer, old self)
  claim if @trial is some(trial) {
    trial.rounds_left == @settings.trial_rounds
      and @records[trial.peer].is_waiting()
      and @has_waited_longest(trial.peer)
      and @is_trial_a_step_up == @steps_up(trial.peer, room)
  } else {
    every _, record in @records { not record.is_waiting() }
  }

  peer = @longest_waiting() else return
  edit record = @records[peer]
  record.trials_since_answer += 1
  @is_trial_a_step_up = min(record.asking_level(), room) > record.largest_unanswered
  @trial = Trial { peer, rounds_left: @settings.trial_rounds }
}

// A tie goes to the peer that joined first.
fn Slots.longest_waiting(self) -> Id? {
  claim if result is some(peer) { @records.get(peer) is some(chosen) and chosen.is_waiting() }
  claim every _, record in @records {
    if record.is_waiting() {
      result is some(peer) and @records[peer].rounds_waited >= record.rounds_waited
    }
  }

  var longest: Id? = none, most_rounds = -1
  for peer, record in @records {
    invariant if longest is some(leader) {
      @records.get(leader) is some(chosen)
        and chosen.is_waiting()
        and chosen.rounds_waited == most_rounds
    } else {
      most_rounds == -1
    }

    if record.is_waiting() and record.rounds_waited > most_rounds {
      longest = peer
      most_rounds = record.rounds_waited
    }
  }

  longest
}

// Completes the offers of a round that has no trial. Only the last partner can be short of its
// target, and it may have all the capacity that's left.
fn Slots.finish_top_up(edit self, edit offers: List<Offer<Id>>, capacity: Units) {
  proved require @holds(offers) and offers.sum(offer => offer.amount) <= capacity
  proved require every at, offer in offers {
    not offer.is_trial and @is_fair_price(offer) and (at == offers.size - 1 or @meets_target(offer))
  }

  claim @settings == old @settings and @trial == old @trial
  claim @is_trial_a_step_up == old @is_trial_a_step_up
  claim @has_same_history(old self) and @counts_trial(none, old self)
  claim @holds(offers) and offers.sum(offer => offer.amount) <= capacity
  claim every offer in offers { not offer.is_trial and @is_fair_price(offer) }
  claim @spends_room_on_top_ups(
    capacity - (old offers).sum(offer => offer.amount),
    old offers,
    offers,
  )
  claim offers.sum(offer => offer.amount) == capacity
    or every offer in offers { @meets_target(offer) }

  room = capacity - offers.sum(offer => offer.amount)
  last = offers.pop() else return
  edit record = @records[last.peer]
  record.offer = min(record.target(), last.amount + room)
  offers.push(Offer { ..last, amount: record.offer, top_up: record.offer - record.asking_level() })
}

// Completes the offers of a round that has a trial. They start as those of the first partners.
fn Slots.serve_trial_and_later_partners(
  edit self,
  trial: Trial<Id>,
  edit offers: List<Offer<Id>>,
  saved: Positive,
  capacity: Units,
) {
  proved require @trial == trial and saved == @share_of(capacity)
  proved require offers.sum(offer => offer.amount) <= capacity - saved
  proved require @holds_first_partners(offers, capacity - saved)

  claim @settings == old @settings and @is_trial_a_step_up == old @is_trial_a_step_up
  claim @has_same_history(old self) and @counts_trial(none, old self)
  claim @owes(trial.peer, trial.rounds_left - 1)
  claim @is_full_round_with_trial(offers, trial.peer, old offers, capacity)

  spec partners = offers
  @serve_trial(trial, edit offers, saved, capacity)

  // What the trial doesn't need may be enough for more partners.
  spec before = self
  later = @serve_partners(capacity - offers.sum(offer => offer.amount))
  proof later_partners_complete_the_round(
    self, before, offers, later, trial.peer, partners, capacity,
  )
  offers += later
}

// Adds the trial's offer to those of the first partners, less any that give way to it.
fn Slots.serve_trial(
  edit self,
  trial: Trial<Id>,
  edit offers: List<Offer<Id>>,
  saved: Positive,
  capacity: Units,
) {
  proved require @trial == trial and saved == @share_of(capacity)
  proved require offers.sum(offer => offer.amount) <= capacity - saved
  proved require @holds_first_partners(offers, capacity - saved)

  claim @settings == old @settings and @is_trial_a_step_up == old @is_trial_a_step_up
  claim @has_same_history(old self) and @counts_trial(none, old self)
  claim @owes(trial.peer, trial.rounds_left - 1)
  claim offers.sum(offer => offer.amount) <= capacity
  claim @ends_with_fair_trial(offers, trial.peer, old offers, capacity)

  room = capacity - offers.sum(offer => offer.amount)

  // If partners give way, the peer gets just what it needs, since any more would be at their cost.
  need = @make_way(trial.peer, edit offers, room)
  amount = need else @usual_trial_amount(trial.peer, saved, room)
  spec kept = offers
  offers.push(@offer_trial(trial, amount))

  // The trial's offer is fair to the records as they were, and none of their estimates has changed.
  spec trial_offer = offers[kept.size]
  prove offers[..offers.size - 1] == kept and @holds(offers)
  prove (old self).is_trial_price(trial_offer, old offers, capacity)
  proof same_history_same_turn(self, old self, trial_offer)
  proof same_history_same_rates(self, old self, old offers)
  proof same_history_same_rates(self, old self, kept)
  prove @displaces_fairly(trial_offer, old offers, capacity)
  prove @leaves_out_fairly_so_far(trial_offer, kept, capacity)
}

// What a trial is offered if nobody gives way: its peer's asking level, up to the saved share. A
// step up or a full turn may also use the rest of the room that the first partners left.
fn Slots.usual_trial_amount(self, peer: Id, saved: Positive, room: Positive) -> Positive {
  proved require @records.has(peer)

  record = @records[peer]
  may_use_room = @is_trial_a_step_up or record.is_in_full_turn()
  min(record.asking_level(), if may_use_room { room } else { saved })
}

// Records the trial's offer, which uses up one round of its term.
fn Slots.offer_trial(edit self, trial: Trial<Id>, amount: Positive) -> Offer<Id> {
  proved require @trial == trial and amount <= @records[trial.peer].asking_level()

  claim result.peer == trial.peer and result.is_trial and result.top_up == 0 and @has_made(result)
  claim result.amount == amount
  claim @owes(trial.peer, trial.rounds_left - 1) and @counts_trial(none, old self)
  claim @keeps_all_but(old self, trial.peer)
  claim @records[trial.peer].has_same_history((old @records)[trial.peer])

  Trial { peer, rounds_left } = trial
  @trial = if rounds_left > 1 { Trial { peer, rounds_left: rounds_left - 1 } } else { none }
  @records[peer].offer = amount
  Offer { peer, amount, is_trial: true }
}
