// Chooses which peers to serve from what they give back. It learns the least that each one will
// reciprocate, and saves a slot to try strangers.
//
// Call `join` and `leave` as peers come and go, `next_round` to get a round's offers, and `report`
// to say what was given and received in it. Call `suspend` to stop serving a peer for a while.

pub module

part serving, giving_way, proofs/rounds

import ./fill { Award, Bid, accept_best, cost_of_rivals }
import ./record as records
import ./settings as options { percent_of }

pub type Percent = options.Percent
pub type Units = options.Units
pub type Positive = options.Positive
pub type Settings = options.Settings
pub type Record = records.Record
pub type Answer = records.Answer

// How much to give a peer in this round.
pub data Offer<Id: Key + Copy + Owned> {
  peer: Id,
  amount: Positive,
  is_trial: Bool,
  // The part of the amount that's above the peer's asking level.
  top_up: Units = 0,
} where top_up < amount

// A trial that's under way, and the number of rounds that it's still owed after this one.
pub data Trial<Id: Key + Copy + Owned> { peer: Id, rounds_left: Positive }

pub type ReportError = unknown_peer | total_too_large

pub ReportError is Shown {
  fn text(self) -> Text {
    match self {
      :unknown_peer => "the peer has never joined"
      :total_too_large => "the peer's total for this round doesn't fit in an Int"
    }
  }
}

pub type SuspendError = unknown_peer | on_trial

pub SuspendError is Shown {
  fn text(self) -> Text {
    match self {
      :unknown_peer => "the peer has never joined"
      :on_trial => "the peer is owed more rounds of its trial"
    }
  }
}

// Id is whatever identifies a peer from one connection to the next, such as its public key.
pub type Slots<Id: Key + Copy + Owned> {
  pub readonly settings: Settings,
  // Nothing is ever removed, so these are in the order that the peers first joined.
  records: Map<Id, Record>,
  pub readonly trial: Trial<Id>? = none,
  // Whether the latest trial began with a larger offer than any that its peer had had since it last
  // gave. Such a trial may use what the partners leave, for its whole term.
  is_trial_a_step_up: Bool = false,
}
  claim if @trial is some(trial) {
    @records.get(trial.peer) is some(record) and record.is_available()
  }

  // No asking level is below min_offer, no offer is above its peer's target, and no record has let
  // a count of rounds run past its setting.
  claim every _, record in @records { record.obeys(@settings) }

pub fn Slots.new(settings: Settings) -> Slots<Id> {
  claim result.settings == settings and result.trial is none and result.records.is_empty()

  Slots { settings, records: Map() }
}

// Returns what's known about a peer, even one that has left, or none if it has never joined.
pub fn Slots.record(self, peer: Id) -> read Record? { @records.get(peer) }

pub fn Slots.is_connected(self, peer: Id) -> Bool {
  @records.get(peer) is some(record) and record.is_connected
}

// Lets a peer be served from the next round on. One that has been here before keeps its record, and
// what's left of any suspension.
pub fn Slots.join(edit self, peer: Id) {
  claim @is_connected(peer) and @trial == old @trial
  claim @keeps_all_but(old self, peer)
  claim if (old self).record(peer) is some(before) {
    @record(peer) is some(after) and identical(after, before.with_connection(true))
  } else {
    @record(peer) is some(after) and after.is_new(@settings)
  }

  @records.get_or_insert(peer, Record.new(@settings)).is_connected = true
}

// Stops making offers to a peer, ends its trial if it has one, and keeps its record. It does
// nothing if the peer isn't connected.
pub fn Slots.leave(edit self, peer: Id) {
  claim not @is_connected(peer)
  claim @trial == if (old self).is_on_trial(peer) { none } else { old @trial }
  claim @keeps_all_but(old self, peer)
  claim if (old self).record(peer) is some(before) {
    @record(peer) is some(after) and identical(after, before.with_connection(false))
  } else {
    @record(peer) is none
  }

  if @is_on_trial(peer) { @trial = none }
  if edit @records.get(peer) is some(record) { record.is_connected = false }
}

// Has a peer sit out this many rounds after the one that's under way, whether or not it's
// connected. That replaces what's left of any earlier suspension, so 0 lifts one. A trial lasts its
// full term unless its peer leaves, so a peer that's owed more rounds of one can't be made to sit
// any out.
pub fn Slots.suspend(edit self, peer: Id, rounds: Units) fails SuspendError {
  claim @trial == old @trial and @keeps_all_but(old self, peer)
  claim if fails { identical(self, old self) }
  claim if (old self).record(peer) is some(before) {
    if rounds > 0 and old @trial?.peer == peer {
      fails :on_trial
    } else {
      succeeds and @record(peer) is some(after) and identical(after, before.with_suspension(rounds))
    }
  } else {
    fails :unknown_peer
  }

  if rounds > 0 and @is_on_trial(peer) { fail :on_trial }
  edit record = @records.get(peer) else fail :unknown_peer
  record.suspend(rounds)
}

// Adds to what a peer was given, and what it gave back, in this round. The peer needn't have an
// offer, or still be connected. A peer with no report counts as having exchanged nothing.
pub fn Slots.report(edit self, peer: Id, given: Units, received: Units) fails ReportError {
  claim @trial == old @trial and @keeps_all_but(old self, peer)
  claim if fails { identical(self, old self) }
  claim if (old self).record(peer) is some(before)
      and max(before.given + given, before.received + received) <= Int.max_value() {
    succeeds and @record(peer) is some(after) and after.adds_report(before, given, received)
  } else {
    fails
  }

  edit record = @records.get(peer) else fail :unknown_peer
  total_given = record.given.checked_add(given) else fail :total_too_large
  total_received = record.received.checked_add(received) else fail :total_too_large
  record.given = total_given
  record.received = total_received
}

// Ends the round, learns from its reports, and returns the next round's offers. With no capacity
// there are none, and a trial that's under way is paused.
pub fn Slots.next_round(edit self, capacity: Units) -> List<Offer<Id>> {
  // The offers fit in the capacity, go to connected peers that aren't sitting out, and are the ones
  // in the records.
  claim result.sum(offer => offer.amount) <= capacity
  claim result.all_distinct(offer => offer.peer)
  claim every offer in result { @is_available(offer.peer) and @has_made(offer) }
  claim every peer, record in @records {
    record.offer == 0 or result.any(offer => offer.peer == peer)
  }

  // A peer that gives nothing back can only get the one trial slot.
  claim result.count(offer => offer.is_trial) <= 1
  claim every offer in result { offer.is_trial or @is_fair_price(offer) }

  // Only a partner is topped up, and only if returns are weighed. No top-up takes any of the saved
  // share that the trial's peer asks for.
  claim every offer in result { offer.top_up == 0 or @settings.weigh_returns }
  claim every offer in result {
    if offer.is_trial {
      offer.top_up == 0
        and @record(offer.peer) is some(record)
        and min(record.asking_level(), @share_of(capacity)) <= offer.amount <= record.asking_level()
    }
  }

  // No capacity is left idle that a peer who gives back would accept.
  claim every _, record in @records {
    if record.is_waiting() and record.expected_return() > 0 {
      record.asking_level() > capacity - result.sum(offer => offer.amount)
    }
  }

  // Nor is such a peer left out unless it doesn't fit beside the trial's share and the partners
  // that give back at least as much per unit. It only has to fit beside more than the share if the
  // trial's peer needs that, and has answered at a better rate. (With no trial, none is left out.)
  claim every offer in result {
    if offer.is_trial { @leaves_out_fairly(offer, result, capacity) }
  }

  // In a round with no trial, no capacity is idle while a partner is short of its target.
  claim result.any(offer => offer.is_trial)
    or result.sum(offer => offer.amount) == capacity
    or every offer in result { @meets_target(offer) }

  // A trial gets each round that it's owed.
  claim if capacity == 0 { @trial == old @trial }
  claim if capacity > 0 and old @trial is some(trial) {
    result.any(offer => offer.is_trial and offer.peer == trial.peer)
      and @owes(trial.peer, trial.rounds_left - 1)
  }

  // The round follows from one choice of partners, made before any of them gives way. That settles
  // who begins a trial, what it's offered, and who may lose an offer to it.
  claim if capacity > 0 {
    any partners: List<Offer<Id>> {
      @follows_choice(partners, result, capacity, old @trial?.peer)
    }
  }

  claim if old @trial is not none { @is_trial_a_step_up == old @is_trial_a_step_up }

  // A new trial starts if anyone is left out. It's for a full term.
  claim if capacity > 0 and not result.any(offer => offer.is_trial) {
    @trial is none and every _, record in @records { not record.is_waiting() }
  }

  claim every offer in result {
    if offer.is_trial and old @trial is none { @owes(offer.peer, @settings.trial_rounds - 1) }
  }

  // Each trial is counted once, when it begins, and the count starts again when its peer answers.
  claim every peer, record in @records {
    is_beginning = old @trial is none and result.any(offer => offer.is_trial and offer.peer == peer)
    (old self).record(peer) is some(before)
      and record.trials_since_answer
        == (if before.has_answered(@settings) { 0 } else { before.trials_since_answer })
          + Int(is_beginning)
  }

  // Every record is kept, and has learned from the round that ended.
  claim @settings == old @settings
  claim every peer: Id {
    if (old self).record(peer) is some(before) {
      @record(peer) is some(after) and after.has_learned(before, @settings)
    } else {
      @record(peer) is none
    }
  }

  @close_round()
  if capacity == 0 { return [] }

  spec closed = self
  saved = percent_of(capacity, @settings.trial_percent)
  prove saved == @share_of(capacity)
  var offers = @serve_partners(capacity - saved)
  spec partners = offers
  spec ranked = self
  prove @holds(partners)
  if @trial is none { @start_trial(capacity - offers.sum(offer => offer.amount)) }
  spec started = self
  spec newcomer = if old @trial is none { @trial?.peer } else { none }
  prove @counts_trial(newcomer, closed)
  prove @has_same_history(ranked)
  prove @holds(partners)
  prove if newcomer is some(peer) { @is_next_in_line(peer, partners) }
  proof same_history_same_rates(self, ranked, partners)
  proof same_history_same_choice(self, ranked, partners, capacity - saved, old @trial?.peer)

  // If there's nobody to try, every available peer is a partner, and nothing has to be saved.
  trial = copy @trial else {
    @finish_top_up(edit offers, capacity)
    proof same_history_same_choice(self, started, partners, capacity - saved, old @trial?.peer)
    proof top_ups_need_weighing(self, offers)
    return offers
  }

  @serve_trial_and_later_partners(trial, edit offers, saved, capacity)
  prove @counts_trial(newcomer, closed)
  proof same_history_same_choice(self, started, partners, capacity - saved, old @trial?.peer)
  proof top_ups_need_weighing(self, offers)
  offers
}

// The claims above are written in terms of these definitions, which are never compiled.

// Whether the settings are as they were, and so is every record but this peer's.
spec fn Slots.keeps_all_but(self, before: Slots<Id>, peer: Id) -> Bool {
  @settings == before.settings
    and @is_trial_a_step_up == before.is_trial_a_step_up
    and every other: Id {
      other == peer or identical(@record(other), before.record(other))
    }
}

spec fn Slots.is_available(self, peer: Id) -> Bool {
  @record(peer) is some(record) and record.is_available()
}

spec fn Slots.has_made(self, offer: Offer<Id>) -> Bool {
  @record(offer.peer) is some(record) and record.offer == offer.amount
}

// Whether an offer is the asking level of a peer that gives something back, plus a top-up that
// doesn't pass its target.
spec fn Slots.is_fair_price(self, offer: Offer<Id>) -> Bool {
  @record(offer.peer) is some(record)
    and record.expected_return() > 0
    and offer.asked() == record.asking_level()
    and offer.amount <= record.target()
}

spec fn Offer.asked(self) -> Int { @amount - @top_up }

spec fn Slots.meets_target(self, offer: Offer<Id>) -> Bool {
  @record(offer.peer) is some(record) and offer.amount == record.target()
}

// Whether each of these partners has its target, or else is the last and has all that was left.
spec fn Slots.tops_up_in_order(self, partners: [Offer<Id>], budget: Int) -> Bool {
  every at, offer in partners {
    @meets_target(offer)
      or (at == partners.size - 1 and partners.sum(each => each.amount) == budget)
  }
}

spec fn Slots.share_of(self, capacity: Int) -> Int {
  (capacity * @settings.trial_percent + 99) / 100
}

spec fn Slots.return_of(self, peer: Id) -> Int { @record(peer)?.expected_return() else 0 }

// Whether a round's offers are right, if these partners were chosen first. on_trial is the peer
// whose trial was already under way, if any.
spec fn Slots.follows_choice(
  self,
  partners: [Offer<Id>],
  offers: [Offer<Id>],
  capacity: Int,
  on_trial: Id?,
) -> Bool {
  room = capacity - partners.sum(offer => offer.amount)
  @is_best_choice(partners, capacity - @share_of(capacity), on_trial)
    and @tops_up_the_rest(partners, offers, capacity)
    and (offers.any(offer => offer.is_trial) or @tops_up_from(room, partners, offers))
    and every offer in offers {
      if offer.is_trial {
        @is_trial_price(offer, partners, capacity)
          and @displaces_fairly(offer, partners, capacity)
          and if on_trial is none {
            @is_next_in_line(offer.peer, partners)
              and @is_trial_a_step_up == @steps_up(offer.peer, room)
          }
      }
    }
}

// Whether the offers go to just these partners, in the same order, and each is its peer's target,
// or the first offer plus all of the room if that's less.
spec fn Slots.tops_up_from(self, room: Int, partners: [Offer<Id>], offers: [Offer<Id>]) -> Bool {
  offers.size == partners.size and every at, offer in offers {
    offer.peer == partners[at].peer
      and @record(offer.peer) is some(record)
      and offer.amount == min(record.target(), partners[at].amount + room)
  }
}

// Whether each partner that wasn't chosen first has its target, unless no capacity is left.
spec fn Slots.tops_up_the_rest(
  self,
  partners: [Offer<Id>],
  offers: [Offer<Id>],
  capacity: Int,
) -> Bool {
  offers.sum(offer => offer.amount) == capacity or every offer in offers {
    offer.is_trial or partners.has(offer) or @meets_target(offer)
  }
}

// Whether each partner keeps its offer, unless they left too little for a trial that outbids it.
spec fn Slots.displaces_fairly(
  self,
  trial: Offer<Id>,
  partners: [Offer<Id>],
  capacity: Int,
) -> Bool {
  is_short = trial.amount > capacity - partners.sum(offer => offer.amount)
  every offer in partners {
    @has_made(offer)
      or (is_short and @record(offer.peer) is some(record) and @outbids(trial, record))
  }
}

// Whether these partners fit in the budget and are topped up best first, and any other available
// peer with a return, unless it's on trial, doesn't fit beside those that give back at least as
// much per unit.
spec fn Slots.is_best_choice(self, partners: [Offer<Id>], budget: Int, on_trial: Id?) -> Bool {
  partners.sum(offer => offer.amount) <= budget
    and partners.all_distinct(offer => offer.peer)
    and @is_ranked(partners)
    and @tops_up_in_order(partners, budget)
    and (every offer in partners {
      not offer.is_trial
        and @is_available(offer.peer)
        and @is_fair_price(offer)
        and on_trial != offer.peer
    })
    and every peer, record in @records {
      if record.is_available() and record.expected_return() > 0 and on_trial != peer {
        partners.any(offer => offer.peer == peer)
          or record.asking_level() + @spent_on_rivals(record, partners) > budget
      }
    }
}

// Whether a trial's amount is right, given the partners that were chosen before it.
spec fn Slots.is_trial_price(self, offer: Offer<Id>, partners: [Offer<Id>], capacity: Int) -> Bool {
  record = @record(offer.peer) else return false
  room = capacity - partners.sum(each => each.amount)
  if @need_to_make_way(record, partners, room) is some(need) {
    offer.amount == need
  } else if record.has_full_turn() or @is_trial_a_step_up {
    offer.amount == min(record.asking_level(), room)
  } else {
    offer.amount == min(record.asking_level(), @share_of(capacity))
  }
}

// What a peer on trial needs, if the room is too little and the partners below its last rate could
// free enough.
spec fn Slots.need_to_make_way(self, record: Record, partners: [Offer<Id>], room: Int) -> Int? {
  answer = try record.last_answer
  need = min(answer.price, record.asking_level())
  is_due = record.has_full_turn() and room < need <= room + @spent_below(answer, partners)
  if is_due { need } else { none }
}

// Whether a trial is in a full turn, and is offered just what it needs, and its peer has answered
// at a better rate than this other peer's.
spec fn Slots.outbids(self, trial: Offer<Id>, other: Record) -> Bool {
  @record(trial.peer) is some(record)
    and record.has_full_turn()
    and record.last_answer is some(answer)
    and trial.amount == min(answer.price, record.asking_level())
    and other.expected_return() * answer.price < answer.worth * other.asking_level()
}

// Whether each peer with a return that's left out doesn't fit beside its rivals and what the trial
// may keep from it. That's the saved share, or the trial's offer if the trial outbids it.
spec fn Slots.leaves_out_fairly(
  self,
  trial: Offer<Id>,
  offers: [Offer<Id>],
  capacity: Int,
) -> Bool {
  every _, record in @records {
    if record.is_waiting() and record.expected_return() > 0 {
      spare = capacity - record.asking_level() - @spent_on_rivals(record, offers)
      spare < @share_of(capacity) or (spare < trial.amount and @outbids(trial, record))
    }
  }
}

// Whether the room makes a first offer larger than any that the peer has had since it last gave.
spec fn Slots.steps_up(self, peer: Id, room: Int) -> Bool {
  @record(peer) is some(record) and min(record.asking_level(), room) > record.largest_unanswered
}

// The total offered to partners that give back at least as much per unit as this peer.
spec fn Slots.spent_on_rivals(self, record: Record, offers: [Offer<Id>]) -> Int {
  offers.sum(offer => {
    is_counted = @is_rival(offer, record) and not offer.is_trial
    if is_counted { offer.amount } else { 0 }
  })
}

spec fn Slots.is_rival(self, offer: Offer<Id>, record: Record) -> Bool {
  @return_of(offer.peer) * record.asking_level() >= record.expected_return() * offer.asked()
}

// The total offered to partners whose return per unit is strictly below an answer's rate.
spec fn Slots.spent_below(self, answer: Answer, partners: [Offer<Id>]) -> Int {
  partners.sum(offer => if @is_below(offer, answer) { offer.amount } else { 0 })
}

spec fn Slots.is_below(self, partner: Offer<Id>, answer: Answer) -> Bool {
  @return_of(partner.peer) * answer.price < answer.worth * partner.asked()
}

// Whether a peer's trial has exactly this many rounds to come.
spec fn Slots.owes(self, peer: Id, rounds: Int) -> Bool {
  if @trial is some(trial) {
    trial.peer == peer and trial.rounds_left == rounds
  } else {
    rounds == 0
  }
}

// Whether this peer has waited longest of those that are available and aren't among the partners.
spec fn Slots.is_next_in_line(self, peer: Id, partners: [Offer<Id>]) -> Bool {
  @record(peer) is some(chosen)
    and not partners.any(offer => offer.peer == peer)
    and every other, record in @records {
      not record.is_available()
        or record.rounds_waited <= chosen.rounds_waited
        or partners.any(offer => offer.peer == other)
    }
}
