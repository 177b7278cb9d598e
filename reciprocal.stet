// Chooses which peers to serve from what they give back. It learns the least that each one will
// reciprocate, and saves a slot to try strangers.
//
// Call `join` and `leave` as peers come and go, `next_round` to get a round's offers, and `report`
// to say what was given and received in it. Call `suspend` to stop serving a peer for a while.
//
// The steps of a round are in serving.stet, and the terms that claims use are in definitions.stet.

pub module

part serving, giving_way, definitions, proofs/rounds

import ./fill { Award, Bid, accept_best, cost_of_rivals }
import ./record as records
import ./settings as options { percent_of }

pub type Percent = options.Percent
pub type Units = options.Units
pub type Positive = options.Positive
pub type Settings = options.Settings
pub type Record = records.Record
pub type Answer = records.Answer

// How much to give a peer in this round.
pub data Offer<Id: Key + Copy + Owned> {
  peer: Id,
  amount: Positive,
  is_trial: Bool,
  // The part of the amount that's above the peer's asking level.
  top_up: Units = 0,
} where top_up < amount

// A trial that's under way, and the number of rounds that it's still owed after this one.
pub data Trial<Id: Key + Copy + Owned> { peer: Id, rounds_left: Positive }

pub type ReportError = unknown_peer | total_too_large

pub ReportError is Shown {
  fn text(self) -> Text {
    match self {
      :unknown_peer => "the peer has never joined"
      :total_too_large => "the peer's total for this round doesn't fit in an Int"
    }
  }
}

pub type SuspendError = unknown_peer | on_trial

pub SuspendError is Shown {
  fn text(self) -> Text {
    match self {
      :unknown_peer => "the peer has never joined"
      :on_trial => "the peer is owed more rounds of its trial"
    }
  }
}

// Id is whatever identifies a peer from one connection to the next, such as its public key.
pub type Slots<Id: Key + Copy + Owned> {
  pub readonly settings: Settings,
  // Nothing is ever removed, so these are in the order that the peers first joined.
  records: Map<Id, Record>,
  pub readonly trial: Trial<Id>? = none,
  // Whether the latest trial began with a larger offer than any that its peer had had since it last
  // gave. Such a trial may use what the partners leave, for its whole term.
  is_trial_a_step_up: Bool = false,
}
  claim if @trial is some(trial) {
    @records.get(trial.peer) is some(record) and record.is_available()
  }

  // No asking level is below min_offer, no offer is above its peer's target, and no record has let
  // a count of rounds run past its setting.
  claim every _, record in @records { record.obeys(@settings) }

pub fn Slots.new(settings: Settings) -> Slots<Id> {
  claim result.settings == settings and result.trial is none and result.records.is_empty()

  Slots { settings, records: Map() }
}

// Returns what's known about a peer, even one that has left, or none if it has never joined.
pub fn Slots.record(self, peer: Id) -> read Record? { @records.get(peer) }

pub fn Slots.is_connected(self, peer: Id) -> Bool {
  @records.get(peer) is some(record) and record.is_connected
}

// Lets a peer be served from the next round on. One that has been here before keeps its record, and
// what's left of any suspension.
pub fn Slots.join(edit self, peer: Id) {
  claim @is_connected(peer) and @trial == old @trial
  claim @keeps_all_but(old self, peer)
  claim if (old self).record(peer) is some(before) {
    @record(peer) is some(after) and identical(after, before.with_connection(true))
  } else {
    @record(peer) is some(after) and after.is_new(@settings)
  }

  @records.get_or_insert(peer, Record.new(@settings)).is_connected = true
}

// Stops making offers to a peer, ends its trial if it has one, and keeps its record. It does
// nothing if the peer isn't connected.
pub fn Slots.leave(edit self, peer: Id) {
  claim not @is_connected(peer)
  claim @trial == if (old self).is_on_trial(peer) { none } else { old @trial }
  claim @keeps_all_but(old self, peer)
  claim if (old self).record(peer) is some(before) {
    @record(peer) is some(after) and identical(after, before.with_connection(false))
  } else {
    @record(peer) is none
  }

  if @is_on_trial(peer) { @trial = none }
  if edit @records.get(peer) is some(record) { record.is_connected = false }
}

// Has a peer sit out this many rounds after the one that's under way, whether or not it's
// connected. That replaces what's left of any earlier suspension, so 0 lifts one. A trial lasts its
// full term unless its peer leaves, so a peer that's owed more rounds of one can't be made to sit
// any out.
pub fn Slots.suspend(edit self, peer: Id, rounds: Units) fails SuspendError {
  claim @trial == old @trial and @keeps_all_but(old self, peer)
  claim if fails { identical(self, old self) }
  claim if (old self).record(peer) is some(before) {
    if rounds > 0 and old @trial?.peer == peer {
      fails :on_trial
    } else {
      succeeds and @record(peer) is some(after) and identical(after, before.with_suspension(rounds))
    }
  } else {
    fails :unknown_peer
  }

  if rounds > 0 and @is_on_trial(peer) { fail :on_trial }
  edit record = @records.get(peer) else fail :unknown_peer
  record.suspend(rounds)
}

// Adds to what a peer was given, and what it gave back, in this round. The peer needn't have an
// offer, or still be connected. A peer with no report counts as having exchanged nothing.
pub fn Slots.report(edit self, peer: Id, given: Units, received: Units) fails ReportError {
  claim @trial == old @trial and @keeps_all_but(old self, peer)
  claim if fails { identical(self, old self) }
  claim if (old self).record(peer) is some(before)
      and max(before.given + given, before.received + received) <= Int.max_value() {
    succeeds and @record(peer) is some(after) and after.adds_report(before, given, received)
  } else {
    fails
  }

  edit record = @records.get(peer) else fail :unknown_peer
  total_given = record.given.checked_add(given) else fail :total_too_large
  total_received = record.received.checked_add(received) else fail :total_too_large
  record.given = total_given
  record.received = total_received
}

// Ends the round, learns from its reports, and returns the next round's offers. With no capacity
// there are none, and a trial that's under way is paused.
pub fn Slots.next_round(edit self, capacity: Units) -> List<Offer<Id>> {
  // Learning. Every record is kept, and has learned from the round that ended.
  claim @settings == old @settings
  claim every peer: Id {
    if (old self).record(peer) is some(before) {
      @record(peer) is some(after) and after.has_learned(before, @settings)
    } else {
      @record(peer) is none
    }
  }

  // Offers. They go to connected peers that aren't sitting out, and are the ones in the records.
  claim result.all_distinct(offer => offer.peer)
  claim every offer in result { @is_available(offer.peer) and @has_made(offer) }
  claim every peer, record in @records {
    record.offer == 0 or result.any(offer => offer.peer == peer)
  }

  // The round is built on one choice of partners, made before any of them gives way. That settles
  // who begins a trial, what it's offered, and who may lose an offer to it.
  claim if capacity > 0 {
    any partners: List<Offer<Id>> {
      @is_round_built_on(partners, result, capacity, old @trial?.peer)
    }
  }

  // Capacity. The offers fit in it, and none is left idle that a peer who gives back would accept.
  claim result.sum(offer => offer.amount) <= capacity
  claim every _, record in @records {
    if record.is_waiting() and record.expected_return() > 0 {
      record.asking_level() > capacity - result.sum(offer => offer.amount)
    }
  }

  // Partners. A peer that gives nothing back can only get a trial.
  claim every offer in result { offer.is_trial or @is_fair_price(offer) }

  // One that does give back isn't left out unless it doesn't fit beside the trial's share and the
  // partners that give back at least as much per unit. It only has to fit beside more than the
  // share if the trial's peer needs that, and has answered at a better rate. (With no trial, none
  // is left out.)
  claim every offer in result {
    if offer.is_trial { @leaves_out_fairly(offer, result, capacity) }
  }

  // Top-ups. There are none unless returns are weighed. In a round with no trial, no capacity is
  // idle while a partner is short of its target.
  claim every offer in result { offer.top_up == 0 or @settings.weigh_returns }
  claim result.any(offer => offer.is_trial)
    or result.sum(offer => offer.amount) == capacity
    or every offer in result { @meets_target(offer) }

  // Trials. There's one slot. It has no top-up, and gets all of the saved share that its peer asks.
  claim result.count(offer => offer.is_trial) <= 1
  claim every offer in result {
    if offer.is_trial {
      offer.top_up == 0
        and @record(offer.peer) is some(record)
        and min(record.asking_level(), @share_of(capacity)) <= offer.amount <= record.asking_level()
    }
  }

  // A new trial starts if anyone is left out. It's for a full term.
  claim if capacity > 0 and not result.any(offer => offer.is_trial) {
    @trial is none and every _, record in @records { not record.is_waiting() }
  }

  claim every offer in result {
    if offer.is_trial and old @trial is none { @owes(offer.peer, @settings.trial_rounds - 1) }
  }

  // A trial gets each round that it's owed, and is a step up in all of them or in none.
  claim if capacity == 0 { @trial == old @trial }
  claim if capacity > 0 and old @trial is some(trial) {
    result.any(offer => offer.is_trial and offer.peer == trial.peer)
      and @owes(trial.peer, trial.rounds_left - 1)
  }

  claim if old @trial is not none { @is_trial_a_step_up == old @is_trial_a_step_up }

  // Each trial is counted once, when it begins, and the count starts again when its peer answers.
  claim every peer, record in @records {
    is_beginning = old @trial is none and result.any(offer => offer.is_trial and offer.peer == peer)
    (old self).record(peer) is some(before)
      and record.trials_since_answer
        == (if before.has_answered(@settings) { 0 } else { before.trials_since_answer })
          + Int(is_beginning)
  }

  @close_round()
  if capacity == 0 { return [] }

  spec closed = self
  saved = percent_of(capacity, @settings.trial_percent)
  prove saved == @share_of(capacity)
  var offers = @serve_partners(capacity - saved)
  spec partners = offers
  spec ranked = self
  prove @holds(partners)
  if @trial is none { @start_trial(capacity - offers.sum(offer => offer.amount)) }
  spec started = self
  spec newcomer = if old @trial is none { @trial?.peer } else { none }
  prove @counts_trial(newcomer, closed)
  prove @has_same_history(ranked)
  prove @holds(partners)
  prove if newcomer is some(peer) { @is_next_in_line(peer, partners) }
  proof same_history_same_rates(self, ranked, partners)
  proof same_history_same_choice(self, ranked, partners, capacity - saved, old @trial?.peer)

  // If there's nobody to try, every available peer is a partner, and nothing has to be saved.
  trial = copy @trial else {
    @finish_top_up(edit offers, capacity)
    proof same_history_same_choice(self, started, partners, capacity - saved, old @trial?.peer)
    proof top_ups_need_weighing(self, offers)
    return offers
  }

  @serve_trial_and_later_partners(trial, edit offers, saved, capacity)
  prove @counts_trial(newcomer, closed)
  proof same_history_same_choice(self, started, partners, capacity - saved, old @trial?.peer)
  proof top_ups_need_weighing(self, offers)
  offers
}
