// Lemmas for the proofs about a round's offers.

part of reciprocal

// Making and withdrawing offers doesn't change how peers compare.
proof fn same_history_same_rates<Id: Key + Copy + Owned>(
  now: Slots<Id>,
  before: Slots<Id>,
  offers: [Offer<Id>],
) {
  require now.has_same_history(before)

  claim if before.is_ranked(offers) { now.is_ranked(offers) }
  claim every peer, record in now.records {
    before.record(peer) is some(was)
      and now.spent_on_rivals(record, offers) == before.spent_on_rivals(was, offers)
  }

  claim every answer: Answer {
    now.spent_below(answer, offers) == before.spent_below(answer, offers)
  }

  prove every offer in offers { now.return_of(offer.peer) == before.return_of(offer.peer) }
}

// Nor does it change who should be a partner, or who is next in line.
proof fn same_history_same_choice<Id: Key + Copy + Owned>(
  now: Slots<Id>,
  before: Slots<Id>,
  partners: [Offer<Id>],
  budget: Int,
  on_trial: Id?,
) {
  require now.has_same_history(before), before.is_best_choice(partners, budget, on_trial)

  claim now.is_best_choice(partners, budget, on_trial)
  claim every peer: Id {
    if before.is_next_in_line(peer, partners) { now.is_next_in_line(peer, partners) }
  }

  same_history_same_rates(now, before, partners)
}

// Nor does it change what a trial may do.
proof fn same_history_same_turn<Id: Key + Copy + Owned>(
  now: Slots<Id>,
  before: Slots<Id>,
  trial: Offer<Id>,
) {
  require now.has_same_history(before), now.counts_trial(none, before), now.records.has(trial.peer)

  claim now.records[trial.peer].has_full_turn() == before.records[trial.peer].has_full_turn()
  claim every peer, record in now.records {
    now.outbids(trial, record) == before.outbids(trial, before.records[peer])
  }
}

// Partners that are added after the trial take nothing from it, and use up what it left.
proof fn later_partners_complete_the_round<Id: Key + Copy + Owned>(
  now: Slots<Id>,
  before: Slots<Id>,
  offers: [Offer<Id>],
  later: [Offer<Id>],
  on_trial: Id,
  partners: [Offer<Id>],
  capacity: Int,
) {
  require before.ends_with_fair_trial(offers, on_trial, partners, capacity)
  require now.settings == before.settings, now.is_trial_a_step_up == before.is_trial_a_step_up
  require now.only_adds(later, before), now.counts_trial(none, before)
  require now.trial is none or now.is_on_trial(on_trial)
  require now.fills_budget(later, capacity - offers.sum(offer => offer.amount))

  claim now.is_full_round_with_trial(offers + later, on_trial, partners, capacity)

  kept = offers[..offers.size - 1]
  trial_offer = offers[offers.size - 1]
  prove offers == kept + [trial_offer]
  prove now.has_same_history(before)
  prove now.holds(offers + later)
  prove kept.count(offer => offer.is_trial) == 0 and later.count(offer => offer.is_trial) == 0
  prove (offers + later).count(offer => offer.is_trial) == 1
  prove every offer in offers + later { offer.is_trial or now.is_fair_price(offer) }
  prove every offer in offers + later { not offer.is_trial or offer == trial_offer }
  same_history_same_turn(now, before, trial_offer)
  same_history_same_rates(now, before, partners)
  same_history_same_rates(now, before, kept)
  prove now.is_trial_price(trial_offer, partners, capacity)
  prove now.displaces_fairly(trial_offer, partners, capacity)
  prove every peer, record in now.records {
    if record.is_waiting() { before.records[peer].is_waiting() and peer != on_trial }
  }

  prove now.leaves_out_fairly_so_far(trial_offer, kept, capacity)
  rivals_add_up(now, kept, trial_offer, later, capacity)
  prove now.leaves_out_fairly(trial_offer, offers + later, capacity)
}

// A peer's rivals are those among the partners that kept their offers, and among those added later.
proof fn rivals_add_up<Id: Key + Copy + Owned>(
  slots: Slots<Id>,
  kept: [Offer<Id>],
  trial_offer: Offer<Id>,
  later: [Offer<Id>],
  capacity: Int,
) {
  require slots.leaves_out_fairly_so_far(trial_offer, kept, capacity)
  require every _, record in slots.records {
    if record.is_waiting() and record.expected_return() > 0 {
      record.asking_level() + slots.spent_on_rivals(record, later)
        > capacity - kept.sum(offer => offer.amount) - trial_offer.amount
    }
  }

  claim slots.leaves_out_fairly(trial_offer, kept + [trial_offer] + later, capacity)
}

// The partners that give way all count toward what could be freed.
proof fn the_worst_are_below<Id: Key + Copy + Owned>(
  slots: Slots<Id>,
  partners: [Offer<Id>],
  kept: Int,
  answer: Answer,
) {
  require 0 <= kept <= partners.size,
    every offer in partners[kept..] { slots.is_below(offer, answer) }

  claim slots.spent_below(answer, partners)
    == slots.spent_below(answer, partners[..kept]) + partners[kept..].sum(offer => offer.amount)
  claim slots.spent_below(answer, partners[..kept]) >= 0
}

// If a partner isn't below an answer's rate, nor is any that's ranked above it.
proof fn only_the_worst_are_below<Id: Key + Copy + Owned>(
  slots: Slots<Id>,
  partners: [Offer<Id>],
  kept: Int,
  answer: Answer,
) {
  require 0 <= kept <= partners.size,
    every offer in partners[kept..] { slots.is_below(offer, answer) }
  require slots.is_ranked(partners), kept == 0 or not slots.is_below(partners[kept - 1], answer)

  claim slots.spent_below(answer, partners) == partners[kept..].sum(offer => offer.amount)

  the_worst_are_below(slots, partners, kept, answer)
}

// If one of a peer's rivals gives way, then the peer is outbid too, and those who stay are all
// rivals.
proof fn rivals_are_kept<Id: Key + Copy + Owned>(
  slots: Slots<Id>,
  partners: [Offer<Id>],
  kept: Int,
  answer: Answer,
  record: Record,
) {
  require 0 <= kept <= partners.size,
    every offer in partners[kept..] { slots.is_below(offer, answer) }
  require slots.is_ranked(partners), every offer in partners { not offer.is_trial }

  claim if partners[kept..].any(offer => slots.is_rival(offer, record)) {
    record.is_outbid_by(answer)
      and slots.spent_on_rivals(record, partners[..kept])
        == partners[..kept].sum(offer => offer.amount)
  } else {
    slots.spent_on_rivals(record, partners[..kept]) == slots.spent_on_rivals(record, partners)
  }
}

// A top-up needs a target above the asking level, which only a review can set.
proof fn top_ups_need_weighing<Id: Key + Copy + Owned>(slots: Slots<Id>, offers: [Offer<Id>]) {
  require every offer in offers {
    if offer.is_trial { offer.top_up == 0 } else { slots.is_fair_price(offer) }
  }

  claim every offer in offers { offer.top_up == 0 or slots.settings.weigh_returns }
}
