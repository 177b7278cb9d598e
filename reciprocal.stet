// Chooses which peers to serve from what they give back. It learns the least that each one will
// reciprocate, and saves a slot to try strangers.
//
// Call `join` and `leave` as peers come and go, `next_round` to get a round's offers, and `report`
// to say what was given and received in it.

pub module

part serving

// Amounts come from untrusted peers, so a release has to prove that none can cause a panic.
must only panic explicitly

import ./fill { Bid, accept_best, cost_of_rivals }
import ./record as records
import ./settings as options { percent_of }

pub type Percent = options.Percent
pub type Units = options.Units
pub type Positive = options.Positive
pub type Settings = options.Settings
pub type Record = records.Record
pub type Answer = records.Answer

// How much to give a peer in this round.
pub data Offer<Id: Key + Copy + Owned> { peer: Id, amount: Positive, is_trial: Bool }

// A trial that's under way, and the number of rounds that it's still owed after this one.
pub data Trial<Id: Key + Copy + Owned> { peer: Id, rounds_left: Positive }

pub type ReportError = unknown_peer | total_too_large

pub ReportError is Shown {
  fn text(self) -> Text {
    match self {
      :unknown_peer => "the peer has never joined"
      :total_too_large => "the peer's total for this round doesn't fit in an Int"
    }
  }
}

// Id is whatever identifies a peer from one connection to the next, such as its public key.
pub type Slots<Id: Key + Copy + Owned> {
  pub readonly settings: Settings,
  // Nothing is ever removed, so these are in the order that the peers first joined.
  records: Map<Id, Record>,
  pub readonly trial: Trial<Id>? = none,
  // Whether the latest trial began with a larger offer than any that its peer had had since it last
  // gave. Such a trial may use what the partners leave, for its whole term.
  is_trial_a_step_up: Bool = false,
}
  claim if @trial is some(trial) {
    @records.get(trial.peer) is some(record) and record.is_connected
  }

  // No asking level is below min_offer, no offer is above its peer's level, and no record has let
  // a count of rounds run past its setting.
  claim every _, record in @records { record.obeys(@settings) }

pub fn Slots.new(settings: Settings) -> Slots<Id> {
  claim result.settings == settings and result.trial is none and result.records.is_empty()

  Slots { settings, records: Map() }
}

// Returns what's known about a peer, even one that has left, or none if it has never joined.
pub fn Slots.record(self, peer: Id) -> read Record? { @records.get(peer) }

pub fn Slots.is_connected(self, peer: Id) -> Bool {
  @records.get(peer) is some(record) and record.is_connected
}

// Makes a peer available from the next round on. One that has been here before keeps its record.
pub fn Slots.join(edit self, peer: Id) {
  claim @is_connected(peer) and @trial == old @trial
  claim @keeps_all_but(old self, peer)
  claim if (old self).record(peer) is some(before) {
    @record(peer) is some(after) and identical(after, before.with_connection(true))
  } else {
    @record(peer) is some(after) and after.is_new(@settings)
  }

  @records.get_or_insert(peer, Record.new(@settings)).is_connected = true
}

// Stops making offers to a peer, ends its trial if it has one, and keeps its record. It does
// nothing if the peer isn't connected.
pub fn Slots.leave(edit self, peer: Id) {
  claim not @is_connected(peer)
  claim @trial == if (old self).is_on_trial(peer) { none } else { old @trial }
  claim @keeps_all_but(old self, peer)
  claim if (old self).record(peer) is some(before) {
    @record(peer) is some(after) and identical(after, before.with_connection(false))
  } else {
    @record(peer) is none
  }

  if @is_on_trial(peer) { @trial = none }
  if edit @records.get(peer) is some(record) { record.is_connected = false }
}

// Adds to what a peer was given, and what it gave back, in this round. The peer needn't have an
// offer, or still be connected. A peer with no report counts as having exchanged nothing.
pub fn Slots.report(edit self, peer: Id, given: Units, received: Units) fails ReportError {
  claim @trial == old @trial and @keeps_all_but(old self, peer)
  claim if fails { identical(self, old self) }
  claim if (old self).record(peer) is some(before)
      and max(before.given + given, before.received + received) <= Int.max_value() {
    succeeds and @record(peer) is some(after) and after.adds_report(before, given, received)
  } else {
    fails
  }

  edit record = @records.get(peer) else fail :unknown_peer
  total_given = record.given.checked_add(given) else fail :total_too_large
  total_received = record.received.checked_add(received) else fail :total_too_large
  record.given = total_given
  record.received = total_received
}

// Ends the round, learns from its reports, and returns the next round's offers. With no capacity
// there are none, and a trial that's under way is paused.
pub fn Slots.next_round(edit self, capacity: Units) -> List<Offer<Id>> {
  // The offers fit in the capacity, go to connected peers, and are the ones in the records.
  claim result.sum(offer => offer.amount) <= capacity
  claim result.all_distinct(offer => offer.peer)
  claim every offer in result { @is_connected(offer.peer) and @has_made(offer) }
  claim every peer, record in @records {
    record.offer == 0 or result.any(offer => offer.peer == peer)
  }

  // A peer that gives nothing back can only get the one trial slot.
  claim result.count(offer => offer.is_trial) <= 1
  claim every offer in result { offer.is_trial or @is_fair_price(offer) }

  // No capacity is left idle that a peer who gives back would accept.
  claim every _, record in @records {
    if record.is_waiting() and record.expected_return() > 0 {
      record.asking_level() > capacity - result.sum(offer => offer.amount)
    }
  }

  // Nor is such a peer left out unless it doesn't fit beside the trial's share and the partners
  // that give back at least as much per unit.
  claim every _, record in @records {
    if record.is_waiting() and record.expected_return() > 0 {
      record.asking_level() + @spent_on_rivals(record, result)
        > capacity - percent_of(capacity, @settings.trial_percent)
    }
  }

  // The same goes for a peer whose trial begins, so a trial never takes a partner's place from it.
  claim every offer in result {
    if offer.is_trial
        and old @trial is none
        and @record(offer.peer) is some(record)
        and record.expected_return() > 0 {
      record.asking_level() + @spent_on_rivals(record, result)
        > capacity - percent_of(capacity, @settings.trial_percent)
    }
  }

  // A trial gets each round that it's owed.
  claim if capacity == 0 { @trial == old @trial }
  claim if capacity > 0 and old @trial is some(trial) {
    result.any(offer => offer.is_trial and offer.peer == trial.peer)
      and @owes(trial.peer, trial.rounds_left - 1)
  }

  // A trial is never starved: it's offered the peer's asking level, or at least the saved share.
  // It only goes beyond that share in a spare turn, and then leaves nothing idle that it could use.
  claim every offer in result {
    if offer.is_trial {
      @is_trial_price(offer, capacity, result.sum(each => each.amount))
    }
  }

  // A new trial starts if anyone is left out. It's for a full term, and nobody has waited longer.
  claim if capacity > 0 and not result.any(offer => offer.is_trial) {
    @trial is none and every _, record in @records { not record.is_waiting() }
  }

  claim every offer in result {
    if offer.is_trial and old @trial is none {
      @owes(offer.peer, @settings.trial_rounds - 1) and @has_waited_longest(offer.peer)
    }
  }

  // Each trial is counted once, when it begins, and the count starts again when its peer gives.
  claim every peer, record in @records {
    is_beginning = old @trial is none and result.any(offer => offer.is_trial and offer.peer == peer)
    (old self).record(peer) is some(before)
      and record.trials_since_return
        == (if before.received > 0 { 0 } else { before.trials_since_return }) + Int(is_beginning)
  }

  // Every record is kept, and has learned from the round that ended.
  claim @settings == old @settings
  claim every peer: Id {
    if (old self).record(peer) is some(before) {
      @record(peer) is some(after) and after.has_learned(before, @settings)
    } else {
      @record(peer) is none
    }
  }

  @close_round()
  if capacity == 0 { return [] }

  spec closed = self
  saved = percent_of(capacity, @settings.trial_percent)
  prove saved == (capacity * @settings.trial_percent + 99) / 100
  var offers = @serve_partners(capacity - saved)
  spec first = offers
  spec ranked = self
  prove offers.count(offer => offer.is_trial) == 0
  room = capacity - offers.sum(offer => offer.amount)
  if @trial is none { @start_trial(room) }
  spec newcomer = if old @trial is none { @trial?.peer } else { none }
  prove @counts_trial(newcomer, closed)
  limit = @make_way(edit offers, room) else if @may_trial_use_spare() { room } else { saved }
  if @serve_trial(limit) is some(offer) { offers.push(offer) }
  left = capacity - offers.sum(offer => offer.amount)

  prove every offer in offers { offer.is_trial or @is_fair_price(offer) }
  prove every offer in offers {
    if offer.is_trial and old @trial is none { @has_waited_longest(offer.peer) }
  }

  prove every peer, record in @records {
    record.offer == 0 or offers.any(offer => offer.peer == peer)
  }

  prove @counts_trial(newcomer, closed)
  prove every offer in offers {
    if offer.is_trial { @is_trial_price(offer, capacity, capacity - left) }
  }

  // What the trial doesn't need may be enough for more partners.
  more = @serve_partners(left)
  prove every offer in offers {
    if offer.is_trial and old @trial is none { @has_waited_longest(offer.peer) }
  }

  prove @counts_trial(newcomer, closed)
  spec total = (offers + more).sum(offer => offer.amount)
  prove capacity - left <= total <= capacity
  prove every offer in offers {
    if offer.is_trial { @is_trial_price(offer, capacity, total) }
  }

  prove @has_same_history(ranked)
  prove every offer in offers + more {
    if offer.is_trial and old @trial is none { newcomer == offer.peer }
  }

  prove every peer, record in @records {
    if record.is_waiting() or newcomer == peer {
      ranked.record(peer) is some(was)
        and was.is_waiting()
        and not ranked.is_on_trial(peer)
        and record.asking_level() == was.asking_level()
        and record.expected_return() == was.expected_return()
    }
  }

  prove every peer, record in @records {
    @spent_on_rivals(record, offers + more) >= ranked.spent_on_rivals(ranked.records[peer], first)
  } by {
    later_offers_keep_rivals(self, ranked, peer, offers + more, first)
  }

  offers + more
}

// The claims above are written in terms of these definitions, which are never compiled.

// Whether the settings are as they were, and so is every record but this peer's.
spec fn Slots.keeps_all_but(self, before: Slots<Id>, peer: Id) -> Bool {
  @settings == before.settings and every other: Id {
    other == peer or identical(@record(other), before.record(other))
  }
}

spec fn Slots.has_made(self, offer: Offer<Id>) -> Bool {
  @record(offer.peer) is some(record) and record.offer == offer.amount
}

// Whether an offer is exactly the asking level of a peer that gives something back.
spec fn Slots.is_fair_price(self, offer: Offer<Id>) -> Bool {
  @record(offer.peer) is some(record)
    and record.expected_return() > 0
    and offer.amount == record.asking_level()
}

// Whether a trial's amount is right, in a round whose offers add up to this total.
spec fn Slots.is_trial_price(self, offer: Offer<Id>, capacity: Int, total: Int) -> Bool {
  record = @record(offer.peer) else return false
  level = record.asking_level()
  share = (capacity * @settings.trial_percent + 99) / 100
  if record.has_full_turn() {
    offer.amount == level or (share <= offer.amount < level and total == capacity)
  } else {
    offer.amount == min(level, share)
  }
}

// The total offered to partners that give back at least as much per unit as this peer.
spec fn Slots.spent_on_rivals(self, record: Record, offers: [Offer<Id>]) -> Int {
  offers.sum(offer => {
    rival_return = @record(offer.peer)?.expected_return() else 0
    is_as_good = rival_return * record.asking_level() >= record.expected_return() * offer.amount
    if is_as_good and not offer.is_trial { offer.amount } else { 0 }
  })
}

// Whether a peer's trial has exactly this many rounds to come.
spec fn Slots.owes(self, peer: Id, rounds: Int) -> Bool {
  if @trial is some(trial) {
    trial.peer == peer and trial.rounds_left == rounds
  } else {
    rounds == 0
  }
}

spec fn Slots.has_waited_longest(self, peer: Id) -> Bool {
  @record(peer) is some(chosen) and every _, other in @records {
    not other.is_waiting() or other.rounds_waited <= chosen.rounds_waited
  }
}
