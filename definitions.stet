// The terms that the claims about Slots are written in. Every spec function of this module goes
// here, and every lemma in proofs/rounds.stet. None of them is compiled.

part of reciprocal

// Records, and the offers that they hold.

// Whether the settings are as they were, and so is every record but this peer's.
spec fn Slots.keeps_all_but(self, before: Slots<Id>, peer: Id) -> Bool {
  @settings == before.settings
    and @is_trial_a_step_up == before.is_trial_a_step_up
    and every other: Id {
      other == peer or identical(@record(other), before.record(other))
    }
}

spec fn Slots.is_available(self, peer: Id) -> Bool {
  @record(peer) is some(record) and record.is_available()
}

spec fn Slots.has_made(self, offer: Offer<Id>) -> Bool {
  @record(offer.peer) is some(record) and record.offer == offer.amount
}

spec fn Slots.return_of(self, peer: Id) -> Int { @record(peer)?.expected_return() else 0 }

spec fn Offer.asked(self) -> Int { @amount - @top_up }

spec fn Slots.share_of(self, capacity: Int) -> Int {
  (capacity * @settings.trial_percent + 99) / 100
}

// A whole round.

// Whether a round's offers are right, if these partners were chosen first. on_trial is the peer
// whose trial was already under way, if any.
spec fn Slots.is_round_built_on(
  self,
  partners: [Offer<Id>],
  offers: [Offer<Id>],
  capacity: Int,
  on_trial: Id?,
) -> Bool {
  room = capacity - partners.sum(offer => offer.amount)
  @is_best_choice(partners, capacity - @share_of(capacity), on_trial)
    and @later_partners_meet_targets(partners, offers, capacity)
    and (offers.any(offer => offer.is_trial) or @spends_room_on_top_ups(room, partners, offers))
    and every offer in offers {
      if offer.is_trial {
        @is_trial_price(offer, partners, capacity)
          and @displaces_fairly(offer, partners, capacity)
          and if on_trial is none {
            @is_next_in_line(offer.peer, partners)
              and @is_trial_a_step_up == @steps_up(offer.peer, room)
          }
      }
    }
}

// Partners.

// Whether an offer is the asking level of a peer that gives something back, plus a top-up that
// doesn't pass its target.
spec fn Slots.is_fair_price(self, offer: Offer<Id>) -> Bool {
  @record(offer.peer) is some(record)
    and record.expected_return() > 0
    and offer.asked() == record.asking_level()
    and offer.amount <= record.target()
}

// Whether these partners fit in the budget and are topped up best first, and any other available
// peer with a return, unless it's on trial, doesn't fit beside those that give back at least as
// much per unit.
spec fn Slots.is_best_choice(self, partners: [Offer<Id>], budget: Int, on_trial: Id?) -> Bool {
  partners.sum(offer => offer.amount) <= budget
    and partners.all_distinct(offer => offer.peer)
    and @is_ranked(partners)
    and @only_last_is_short(partners, budget)
    and (every offer in partners {
      not offer.is_trial
        and @is_available(offer.peer)
        and @is_fair_price(offer)
        and on_trial != offer.peer
    })
    and every peer, record in @records {
      if record.is_available() and record.expected_return() > 0 and on_trial != peer {
        partners.any(offer => offer.peer == peer)
          or record.asking_level() + @spent_on_rivals(record, partners) > budget
      }
    }
}

// Whether the partners are in order of return per unit, best first.
spec fn Slots.is_ranked(self, partners: [Offer<Id>]) -> Bool {
  every i in 0..partners.size {
    every j in i..partners.size {
      @return_of(partners[i].peer) * partners[j].asked()
        >= @return_of(partners[j].peer) * partners[i].asked()
    }
  }
}

// The total offered to partners that give back at least as much per unit as this peer.
spec fn Slots.spent_on_rivals(self, record: Record, offers: [Offer<Id>]) -> Int {
  offers.sum(offer => {
    is_counted = @is_rival(offer, record) and not offer.is_trial
    if is_counted { offer.amount } else { 0 }
  })
}

spec fn Slots.is_rival(self, offer: Offer<Id>, record: Record) -> Bool {
  @return_of(offer.peer) * record.asking_level() >= record.expected_return() * offer.asked()
}

// Whether each peer with a return that's left out doesn't fit beside its rivals and what the trial
// may keep from it. That's the saved share, or the trial's offer if the trial outbids it.
spec fn Slots.leaves_out_fairly(
  self,
  trial: Offer<Id>,
  offers: [Offer<Id>],
  capacity: Int,
) -> Bool {
  every _, record in @records {
    if record.is_waiting() and record.expected_return() > 0 {
      spare = capacity - record.asking_level() - @spent_on_rivals(record, offers)
      spare < @share_of(capacity) or (spare < trial.amount and @outbids(trial, record))
    }
  }
}

// Top-ups.

spec fn Slots.meets_target(self, offer: Offer<Id>) -> Bool {
  @record(offer.peer) is some(record) and offer.amount == record.target()
}

// Whether each of these partners has its target, or else is the last and has all that was left.
spec fn Slots.only_last_is_short(self, partners: [Offer<Id>], budget: Int) -> Bool {
  every at, offer in partners {
    @meets_target(offer)
      or (at == partners.size - 1 and partners.sum(each => each.amount) == budget)
  }
}

// Whether the offers go to just these partners, in the same order, and each is its peer's target,
// or the first offer plus all of the room if that's less.
spec fn Slots.spends_room_on_top_ups(
  self,
  room: Int,
  partners: [Offer<Id>],
  offers: [Offer<Id>],
) -> Bool {
  offers.size == partners.size and every at, offer in offers {
    offer.peer == partners[at].peer
      and @record(offer.peer) is some(record)
      and offer.amount == min(record.target(), partners[at].amount + room)
  }
}

// Whether each partner that wasn't chosen first has its target, unless no capacity is left.
spec fn Slots.later_partners_meet_targets(
  self,
  partners: [Offer<Id>],
  offers: [Offer<Id>],
  capacity: Int,
) -> Bool {
  offers.sum(offer => offer.amount) == capacity or every offer in offers {
    offer.is_trial or partners.has(offer) or @meets_target(offer)
  }
}

// Trials.

// Whether a peer's trial has exactly this many rounds to come.
spec fn Slots.owes(self, peer: Id, rounds: Int) -> Bool {
  if @trial is some(trial) {
    trial.peer == peer and trial.rounds_left == rounds
  } else {
    rounds == 0
  }
}

// Whether this peer has waited longest of those that are available and aren't among the partners.
spec fn Slots.is_next_in_line(self, peer: Id, partners: [Offer<Id>]) -> Bool {
  @record(peer) is some(chosen)
    and not partners.any(offer => offer.peer == peer)
    and every other, record in @records {
      not record.is_available()
        or record.rounds_waited <= chosen.rounds_waited
        or partners.any(offer => offer.peer == other)
    }
}

// Whether the room makes a first offer larger than any that the peer has had since it last gave.
spec fn Slots.steps_up(self, peer: Id, room: Int) -> Bool {
  @record(peer) is some(record) and min(record.asking_level(), room) > record.largest_unanswered
}

// Whether a trial's amount is right, given the partners that were chosen before it.
spec fn Slots.is_trial_price(self, offer: Offer<Id>, partners: [Offer<Id>], capacity: Int) -> Bool {
  record = @record(offer.peer) else return false
  room = capacity - partners.sum(each => each.amount)
  if @need_to_make_way(record, partners, room) is some(need) {
    offer.amount == need
  } else if record.has_full_turn() or @is_trial_a_step_up {
    offer.amount == min(record.asking_level(), room)
  } else {
    offer.amount == min(record.asking_level(), @share_of(capacity))
  }
}

// Giving way.

// What a peer on trial needs, if the room is too little and the partners below its last rate could
// free enough.
spec fn Slots.need_to_make_way(self, record: Record, partners: [Offer<Id>], room: Int) -> Int? {
  answer = try record.last_answer
  need = min(answer.price, record.asking_level())
  is_due = record.has_full_turn() and room < need <= room + @spent_below(answer, partners)
  if is_due { need } else { none }
}

// The total offered to partners whose return per unit is strictly below an answer's rate.
spec fn Slots.spent_below(self, answer: Answer, partners: [Offer<Id>]) -> Int {
  partners.sum(offer => if @is_below(offer, answer) { offer.amount } else { 0 })
}

spec fn Slots.is_below(self, partner: Offer<Id>, answer: Answer) -> Bool {
  @return_of(partner.peer) * answer.price < answer.worth * partner.asked()
}

// Whether a trial is in a full turn, and is offered just what it needs, and its peer has answered
// at a better rate than this other peer's.
spec fn Slots.outbids(self, trial: Offer<Id>, other: Record) -> Bool {
  @record(trial.peer) is some(record)
    and record.has_full_turn()
    and record.last_answer is some(answer)
    and trial.amount == min(answer.price, record.asking_level())
    and other.expected_return() * answer.price < answer.worth * other.asking_level()
}

// Whether each partner keeps its offer, unless they left too little for a trial that outbids it.
spec fn Slots.displaces_fairly(
  self,
  trial: Offer<Id>,
  partners: [Offer<Id>],
  capacity: Int,
) -> Bool {
  is_short = trial.amount > capacity - partners.sum(offer => offer.amount)
  every offer in partners {
    @has_made(offer)
      or (is_short and @record(offer.peer) is some(record) and @outbids(trial, record))
  }
}

// The states between the steps of a round. No claim of a public call rests on these.

// Whether these are all of the offers that the records hold.
spec fn Slots.holds(self, offers: [Offer<Id>]) -> Bool {
  offers.all_distinct(offer => offer.peer)
    and (every offer in offers { @is_available(offer.peer) and @has_made(offer) })
    and every peer, record in @records {
      record.offer == 0 or offers.any(offer => offer.peer == peer)
    }
}

// Whether the same peers are known, with the same estimates and waits.
spec fn Slots.has_same_history(self, before: Slots<Id>) -> Bool {
  every peer: Id {
    if before.record(peer) is some(was) {
      @record(peer) is some(now) and now.has_same_history(was)
    } else {
      @record(peer) is none
    }
  }
}

// Whether the records are as they were before, but for these offers to peers that were waiting.
spec fn Slots.only_adds(self, offers: [Offer<Id>], before: Slots<Id>) -> Bool {
  (every offer in offers {
    @has_made(offer) and before.record(offer.peer) is some(was) and was.is_waiting()
  })
    and every peer: Id {
      if before.record(peer) is some(was) {
        @record(peer) is some(now)
          and now.has_same_history(was)
          and (now.offer == was.offer or offers.any(offer => offer.peer == peer))
      } else {
        @record(peer) is none
      }
    }
}

// Whether one more trial is counted for this peer, if there is one, and none for any other.
spec fn Slots.counts_trial(self, chosen: Id?, before: Slots<Id>) -> Bool {
  every peer, now in @records {
    before.record(peer) is some(was)
      and now.trials_since_answer == was.trials_since_answer + Int(chosen == peer)
  }
}

spec fn Slots.is_open(self, bid: Bid<Id>) -> Bool {
  @record(bid.peer) is some(record)
    and record.is_waiting()
    and not @is_on_trial(bid.peer)
    and bid.expected_return == record.expected_return()
    and bid.asking_level == record.asking_level()
    and bid.target == record.target()
}

spec fn Slots.has_waited_longest(self, peer: Id) -> Bool {
  @record(peer) is some(chosen) and every _, other in @records {
    not other.is_waiting() or other.rounds_waited <= chosen.rounds_waited
  }
}

// Whether these partners fit in the budget and are topped up best first, and no peer with a return
// that's still waiting would fit beside its rivals, or in what's left.
spec fn Slots.fills_budget(self, partners: [Offer<Id>], budget: Int) -> Bool {
  partners.sum(offer => offer.amount) <= budget
    and partners.all_distinct(offer => offer.peer)
    and @is_ranked(partners)
    and @only_last_is_short(partners, budget)
    and (every offer in partners {
      not offer.is_trial and @is_fair_price(offer) and not @is_on_trial(offer.peer)
    })
    and every peer, record in @records {
      if record.is_waiting() and record.expected_return() > 0 and not @is_on_trial(peer) {
        record.asking_level() > budget - partners.sum(offer => offer.amount)
          and record.asking_level() + @spent_on_rivals(record, partners) > budget
      }
    }
}

// Whether the records hold just these offers, to the best partners that fit in the budget.
spec fn Slots.holds_first_partners(self, partners: [Offer<Id>], budget: Int) -> Bool {
  @holds(partners)
    and @is_ranked(partners)
    and (every offer in partners {
      not offer.is_trial and @is_fair_price(offer) and not @is_on_trial(offer.peer)
    })
    and every peer, record in @records {
      if record.is_waiting() and record.expected_return() > 0 and not @is_on_trial(peer) {
        record.asking_level() + @spent_on_rivals(record, partners) > budget
      }
    }
}

// Whether the records hold just these offers, which are those of the first partners that didn't
// give way, and then the trial that this peer is due.
spec fn Slots.ends_with_fair_trial(
  self,
  offers: [Offer<Id>],
  peer: Id,
  partners: [Offer<Id>],
  capacity: Int,
) -> Bool {
  trial = offers.last() else return false
  kept = offers[..offers.size - 1]
  @holds(offers)
    and offers.sum(offer => offer.amount) <= capacity
    and kept.is_prefix_of(partners)
    and (every offer in kept { not offer.is_trial and @is_fair_price(offer) })
    and trial.is_trial
    and trial.peer == peer
    and trial.top_up == 0
    and @is_trial_price(trial, partners, capacity)
    and @displaces_fairly(trial, partners, capacity)
    and @leaves_out_fairly_so_far(trial, kept, capacity)
}

// Whether each peer with a return that has no offer doesn't fit beside the saved share and its
// rivals among the kept partners, or else is outbid by the trial and no better than any of them.
spec fn Slots.leaves_out_fairly_so_far(
  self,
  trial: Offer<Id>,
  kept: [Offer<Id>],
  capacity: Int,
) -> Bool {
  every _, record in @records {
    if record.is_waiting() and record.expected_return() > 0 {
      spent = @spent_on_rivals(record, kept)
      record.asking_level() + spent > capacity - @share_of(capacity)
        or (@outbids(trial, record) and spent == kept.sum(offer => offer.amount))
    }
  }
}

// Whether the records hold just these offers, which include the one trial that this peer is due,
// and leave nothing idle that another partner could use. `partners` are those chosen first.
spec fn Slots.is_full_round_with_trial(
  self,
  offers: [Offer<Id>],
  peer: Id,
  partners: [Offer<Id>],
  capacity: Int,
) -> Bool {
  @holds(offers)
    and offers.sum(offer => offer.amount) <= capacity
    and @later_partners_meet_targets(partners, offers, capacity)
    and offers.count(offer => offer.is_trial) == 1
    and offers.any(offer => offer.is_trial and offer.peer == peer)
    and (every offer in offers {
      if offer.is_trial {
        offer.peer == peer
          and offer.top_up == 0
          and @is_trial_price(offer, partners, capacity)
          and @displaces_fairly(offer, partners, capacity)
          and @leaves_out_fairly(offer, offers, capacity)
      } else {
        @is_fair_price(offer)
      }
    })
    and every _, record in @records {
      if record.is_waiting() and record.expected_return() > 0 {
        record.asking_level() > capacity - offers.sum(offer => offer.amount)
      }
    }
}
