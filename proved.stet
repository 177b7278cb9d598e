// Laws about several calls. This file has no "pub module" line, so users can't import it.
// Each law is named for what it promises, and the helpers that make its calls are at the end.

// Amounts come from untrusted peers, so the package has to prove that none can cause a panic. This
// line covers every module that's imported from here. It mustn't be in one that users import, or
// their own releases would have to prove the same guards, and fail on those that need claims.
must only panic explicitly

import ./reciprocal { Offer, Record, Settings, Slots, Units }
import ./record { unanswered_offer_counts }

pub type Call =
  | join(Text)
  | leave(Text)
  | suspend(Text, Units)
  | report(Text, Units, Units)
  | next_round(Units)

// Whatever else happens, a peer that doesn't leave gets each round that its trial is owed, in the
// first rounds that have any capacity. Returns true if it did, or the calls ran out first.
pub fn trial_lasts_its_term(edit slots: Slots<Text>, calls: [Call]) -> Bool {
  claim result

  trial = copy slots.trial else return true
  var owed: Int = trial.rounds_left
  for call in calls {
    invariant slots.trial is some(now) and now.peer == trial.peer and now.rounds_left == owed

    if call is :leave(peer) and peer == trial.peer { continue }
    offer = offer_after(edit slots, call, trial.peer)
    if call is :next_round(capacity) and capacity > 0 {
      if offer?.is_trial != true { return false }
      owed -= 1
      if owed == 0 { break }
    }
  }

  true
}

// Leaving and joining again puts every record back exactly as it was.
pub fn reconnecting_changes_no_record(edit slots: Slots<Text>, peer: Text) {
  require slots.is_connected(peer)

  claim every anyone: Text { identical(slots.record(anyone), (old slots).record(anyone)) }

  slots.leave(peer)
  slots.join(peer)
}

// Being away when a round ends doesn't change what's learned from it.
pub proof fn absence_hides_nothing(record: Record, settings: Settings) {
  claim if after_round(record.with_connection(false), settings) returns away {
    if after_round(record.with_connection(true), settings) returns here {
      identical(away.with_connection(true), here)
    }
  }
}

// A claim can't call `close_round`, which edits its record, so this gives the change as a value.
fn after_round(record: Record, settings: Settings) -> Record {
  var next = record
  next.close_round(settings)
  next
}

// Unless returns are weighed, a partner that gives something for each offer is never offered more,
// and is offered less within steady_rounds of those, or retest_rounds if that's longer. Returns
// true if that held until the calls ran out or the peer let an offer go unanswered.
pub fn steady_partner_is_offered_less(edit slots: Slots<Text>, peer: Text, calls: [Call]) -> Bool {
  require not slots.settings.weigh_returns
  require slots.record(peer) is some(record) and record.offer == record.asking_level()

  claim result

  settings = slots.settings
  first = record_of(slots, peer).offer
  longest_wait = max(settings.steady_rounds, settings.retest_rounds)
  var answered = 0
  for call in calls {
    invariant slots.record(peer) is some(now)
      and now.asking_level() <= first
      and (now.asking_level() < first
        or first == settings.min_offer
        or answered + now.rounds_until_cut_or_review() <= longest_wait)

    before = record_of(slots, peer)
    if call is :next_round(_) and before.offer > 0 {
      if before.received == 0 { break }
      answered += 1
    }

    offer = offer_after(edit slots, call, peer) else continue
    if offer.amount > first { return false }
    if answered >= longest_wait and offer.amount == first > settings.min_offer { return false }
  }

  true
}

// Top-ups aside, a partner that gives nothing is never offered less as a partner. Once it has been
// given more than half of its asking level in stop_rounds rounds, each offer as a partner is
// larger. Returns true if that held until the calls ran out or the peer gave something.
pub fn stopped_partner_is_offered_more(edit slots: Slots<Text>, peer: Text, calls: [Call]) -> Bool {
  require slots.record(peer) is some(record) and record.offer >= record.asking_level()

  claim result

  settings = slots.settings
  first = record_of(slots, peer).asking_level()
  var unanswered = 0
  for call in calls {
    invariant slots.settings == settings
    invariant slots.record(peer) is some(now)
      and now.asking_level() >= first
      and (now.asking_level() > first
        or first == Int.max_value()
        or now.silent_rounds() >= unanswered)

    before = record_of(slots, peer)
    if before.counted_return(settings) > 0 { break }
    if call is :next_round(_) and before.offer >= first and before.given > first / 2 {
      unanswered += 1
    }

    offer = offer_after(edit slots, call, peer) else continue
    if offer.is_trial { continue }
    asked = offer.amount - offer.top_up
    if asked < first { return false }
    if unanswered >= settings.stop_rounds and asked == first < Int.max_value() { return false }
  }

  true
}

// No cut is left standing that a peer won't answer. If this new round brings one, it's undone once
// stop_rounds offers of the whole asking level have gone unanswered, however little was given.
// Returns true if that held until the calls ran out or the peer gave something.
pub fn refused_cut_is_undone(
  edit slots: Slots<Text>,
  peer: Text,
  capacity: Units,
  calls: [Call],
) -> Bool {
  require slots.record(peer) is not none

  claim result

  settings = slots.settings
  uncut = record_of(slots, peer).asking_level()
  make_call(edit slots, :next_round(capacity))
  if record_of(slots, peer).asking_level() >= uncut { return true }

  var unanswered = 0
  for call in calls {
    invariant slots.settings == settings
    invariant slots.record(peer) is some(now)
      and now.level_before_cut() == uncut
      and now.silent_rounds() == unanswered

    before = record_of(slots, peer)
    if before.counted_return(settings) > 0 { break }
    make_call(edit slots, call)
    if call is :next_round(_) and before.offer >= before.asking_level() { unanswered += 1 }
    if unanswered == settings.stop_rounds { return record_of(slots, peer).asking_level() == uncut }
  }

  true
}

// Offers that aren't delivered can undo a cut, but never raise an asking level otherwise. This
// makes the calls until the peer has been given more than half of its level in a round.
pub fn undelivered_offers_only_undo_a_cut(edit slots: Slots<Text>, peer: Text, calls: [Call]) {
  require slots.record(peer) is not none

  claim (old slots).record(peer) is some(first)
    and slots.record(peer) is some(last)
    and last.asking_level() <= first.uncut_level()

  spec highest = slots.record(peer)?.uncut_level() else 0
  for call in calls {
    invariant slots.record(peer) is some(now) and now.uncut_level() <= highest

    before = record_of(slots, peer)
    if before.given > before.asking_level() / 2 { break }
    make_call(edit slots, call)
  }
}

// A peer that has no return, or has let memory_rounds offers of its whole asking level go
// unanswered, gets only trials. Returns true if that held until the calls ran out or the peer gave
// something.
pub fn free_rider_gets_only_trials(edit slots: Slots<Text>, peer: Text, calls: [Call]) -> Bool {
  require slots.record(peer) is not none

  claim result

  settings = slots.settings
  had_no_return = record_of(slots, peer).expected_return() == 0
  var unanswered = 0
  for call in calls {
    invariant slots.record(peer) is some(now)
      and now.ends_in_silence(unanswered)
      and if had_no_return or unanswered >= settings.memory_rounds { now.expected_return() == 0 }

    before = record_of(slots, peer)
    if before.counted_return(settings) > 0 { break }
    offer = offer_after(edit slots, call, peer)
    if call is :next_round(_) and before.offer >= before.asking_level() {
      proof unanswered_offer_counts(before, record_of(slots, peer), unanswered, settings)
      unanswered += 1
    }

    is_partner = offer?.is_trial == false
    if is_partner and (had_no_return or unanswered >= settings.memory_rounds) { return false }
  }

  true
}

// A peer isn't marked down while it's offered less than it asks, or nothing, whatever it gives.
// Returns true if that held until the calls ran out or the peer was offered its whole asking level.
pub fn unpaid_peer_keeps_its_return(edit slots: Slots<Text>, peer: Text, calls: [Call]) -> Bool {
  require slots.record(peer) is some(record) and record.offer < record.asking_level()

  claim result

  for call in calls {
    invariant slots.record(peer) is some(now) and now.offer < now.asking_level()

    before = record_of(slots, peer)
    make_call(edit slots, call)
    after = record_of(slots, peer)
    if after.expected_return() < before.expected_return() { return false }
    if after.offer >= after.asking_level() { break }
  }

  true
}

// No top-up takes an offer more than one raise above an offer that its peer has answered, counting
// from when it first joined or last started over. Returns true if that held for all of the calls.
pub fn top_up_stays_near_an_answer(edit slots: Slots<Text>, peer: Text, calls: [Call]) -> Bool {
  proved require slots.record(peer) is some(record) and record.has_started_over()

  claim result

  settings = slots.settings
  var largest_answered: Units = 0
  for call in calls {
    invariant slots.record(peer) is some(now) and now.aims_within(largest_answered, settings)

    before = record_of(slots, peer)
    if call is :next_round(_) and before.counted_return(settings) > 0 {
      largest_answered = max(largest_answered, before.offer)
    }

    offer = offer_after(edit slots, call, peer) else continue
    one_raise = (i128(largest_answered) * (100 + settings.raise_percent) + 99) / 100
    if offer.top_up > 0 and offer.amount > one_raise { return false }
  }

  true
}

// A token never lowers an asking level, and sets no last price or last rate.
pub fn token_never_lowers_a_level(edit slots: Slots<Text>, peer: Text, capacity: Units) {
  claim if slots.settings.weigh_returns
      and (old slots).record(peer) is some(before)
      and before.has_given_token() {
    slots.record(peer) is some(after)
      and after.asking_level() >= before.asking_level()
      and after.last_answer == before.last_answer
  }

  _ = slots.next_round(capacity)
}

// A peer that's suspended gets no offer in that many rounds, whatever their capacity and however
// often it reconnects, and after those it's available whenever it's connected. Returns true if that
// held until the calls ran out or the peer was suspended again.
pub fn suspension_lasts_its_rounds(
  edit slots: Slots<Text>,
  peer: Text,
  rounds: Units,
  calls: [Call],
) -> Bool {
  claim result

  slots.suspend(peer, rounds) catch _ { return true }
  var begun = 0
  for call in calls {
    invariant slots.record(peer) is some(now) and now.rounds_to_sit_out == max(rounds - begun, 0)

    if call is :suspend(anyone, _) and anyone == peer { break }
    offer = offer_after(edit slots, call, peer)
    if call is not :next_round(_) { continue }
    begun += 1
    if begun <= rounds {
      if offer is not none { return false }
    } else if record_of(slots, peer).is_available() != slots.is_connected(peer) {
      return false
    }
  }

  true
}

// Makes a call. One that's refused is ignored, since the laws have to hold then too.
fn make_call(edit slots: Slots<Text>, call: Call) {
  claim slots.settings == old slots.settings
  claim every peer: Text { is_record_kept(call, peer, old slots, slots) }

  match call {
    :join(peer) => slots.join(peer)
    :leave(peer) => slots.leave(peer)
    :suspend(peer, rounds) => slots.suspend(peer, rounds) catch _ {}
    :report(peer, given, received) => slots.report(peer, given, received) catch _ {}
    :next_round(capacity) => _ = slots.next_round(capacity)
  }
}

// Makes a call, and returns the peer's offer if the call began a round in which it has one.
fn offer_after(edit slots: Slots<Text>, call: Call, peer: Text) -> Offer<Text>? {
  require slots.record(peer) is not none

  claim slots.settings == old slots.settings
  claim is_record_kept(call, peer, old slots, slots)
  claim if result is some(offer) {
    call is :next_round(_)
      and slots.record(peer) is some(after)
      and after.is_available()
      and offer.amount <= after.target()
      and if offer.is_trial {
        offer.top_up == 0
      } else {
        offer.amount - offer.top_up == after.asking_level() and after.expected_return() > 0
      }
  }

  :next_round(capacity) = call else {
    make_call(edit slots, call)
    return none
  }

  slots.next_round(capacity).first_where(offer => offer.peer == peer)
}

fn record_of(slots: Slots<Text>, peer: Text) -> Record {
  require slots.record(peer) is not none

  slots.record(peer) else panic("a record was lost")
}

// Whether any record that the peer had is kept, and learns from the call only if it ends a round.
// Otherwise its estimates stay, and so does its suspension unless the call replaces that.
spec fn is_record_kept(call: Call, peer: Text, was: Slots<Text>, now: Slots<Text>) -> Bool {
  before = was.record(peer) else return true
  now.record(peer) is some(after)
    and after.obeys(now.settings)
    and if call is :next_round(_) {
      after.has_learned(before, now.settings)
    } else {
      after.has_same_estimates(before)
        and (after.rounds_to_sit_out == before.rounds_to_sit_out
          or (call is :suspend(anyone, _) and anyone == peer))
    }
}
