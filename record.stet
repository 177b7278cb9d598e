// All that's known about one identity, and what a round teaches about it.

import ./asking { Asking }
import ./returns { Returns }
import ./settings { Positive, Settings, Units }

// An offer for which a peer gave something. Its rate is `worth` per unit of `price`.
pub data Answer {
  // The amount that was offered.
  price: Positive,
  // What the peer gave in that round, or its return just after it if that's more.
  worth: Positive,
}

pub type Record {
  internal is_connected: Bool = true,
  // Whether the peer sits out the round that's under way, and how many more it has to after that.
  internal is_sitting_out: Bool = false,
  pub readonly rounds_to_sit_out: Units = 0,
  // These three are about the round that's under way. The offer is 0 if the peer has none.
  internal offer: Units = 0,
  internal given: Units = 0,
  internal received: Units = 0,
  // How many rounds have ended since the peer last had an offer, or else since it first joined.
  pub readonly rounds_waited: Size = 0,
  // How many trials the peer has begun since it last answered an offer, or else ever.
  internal trials_since_answer: Size = 0,
  // The largest offer that it has had after the round in which it last gave, or else ever.
  internal largest_unanswered: Units = 0,
  // The peer's last price and last rate, or none if it has never answered an offer.
  pub readonly last_answer: Answer? = none,
  asking: Asking,
  returns: Returns = Returns.new(),
}

internal fn Record.new(settings: Settings) -> Record { Record { asking: Asking.new(settings) } }

// The estimate of the least offer that the peer will reciprocate.
pub fn Record.asking_level(self) -> Int {
  claim result == @asking.level

  @asking.level
}

// What the peer is offered as a partner, if there's room. It's never below the asking level, and is
// only above it with weigh_returns.
pub fn Record.target(self) -> Int {
  claim result == @asking.target

  @asking.target
}

// The estimate of how much the peer gives back in a round.
pub fn Record.expected_return(self) -> Int {
  claim result == @returns.expected

  @returns.expected
}

// Has the peer sit out this many rounds after the one that's under way, in place of any others.
internal fn Record.suspend(edit self, rounds: Units) { @rounds_to_sit_out = rounds }

// Whether the peer is connected, and has no round to sit out, now or to come.
internal fn Record.is_available(self) -> Bool {
  claim result == (@is_connected and not @is_suspended())

  @is_connected and not @is_sitting_out and @rounds_to_sit_out == 0
}

// Whether the peer could be served in this round, and isn't yet.
internal fn Record.is_waiting(self) -> Bool {
  // The claims about who is left out rely on this, so no available peer may be overlooked.
  claim result == (@is_available() and @offer == 0)

  @is_available() and @offer == 0
}

// Whether the peer's trial may use capacity that no partner is using, and have poorer partners give
// way. Never allowing that would hide a good peer that asks for more than the saved share, and
// always allowing it would feed free riders. So it's allowed in the first trial since the peer last
// answered an offer, and then in the 2nd, the 4th, the 8th and so on.
internal fn Record.is_in_full_turn(self) -> Bool {
  claim result == @has_full_turn()

  // A power of two has one bit set. A trial is counted as it begins, so a count of 0 means that the
  // peer has answered during this one, which makes the rest of it a full turn too.
  @trials_since_answer.count_ones() <= 1
}

// Whether this peer's return per unit is strictly below the rate of another's answer.
internal fn Record.is_outbid_by(self, answer: Answer) -> Bool {
  i128(@expected_return()) * answer.price < i128(answer.worth) * @asking_level()
}

// Learns from the round, clears its amounts, and uses up a round of any suspension. It makes no
// difference whether the peer is still connected, or it could escape a bad round by leaving.
internal fn Record.close_round(edit self, settings: Settings) {
  claim @is_connected == old @is_connected and @offer == 0 and @has_used_up_a_round(old self)
  claim @rounds_waited == if old @offer > 0 { 0 } else { old @rounds_waited + 1 }

  // A peer is only expected to give something if it has, and its level doesn't rise for having done
  // so. A token is as good as nothing.
  claim if (old self).has_given(settings) {
    @expected_return() > 0 and @asking_level() <= (old self).asking_level()
  } else {
    @asking_level() >= (old self).asking_level()
      and ((old self).expected_return() > 0 or @expected_return() == 0)
  }

  claim if (old self).obeys(settings) { @obeys(settings) and @has_learned(old self, settings) }
  claim @trials_since_answer
    == if (old self).has_answered(settings) { 0 } else { old @trials_since_answer }

  // The order matters. A token and the return are judged by the estimates that the round began
  // with, but the level and the last answer learn from the new return.
  received = @counted_return(settings)
  @learn_return(received, settings)
  if received > 0 { @note_return(received, settings) } else { @note_silence(settings) }
  @advance_round()
}

fn Record.learn_return(edit self, received: Units, settings: Settings) {
  if @offer >= @asking.level {
    @returns.add(@without_top_up(received), settings.memory_rounds)
  } else {
    @returns.add_if_better(received, settings.memory_rounds)
  }
}

// A gift clears the offers that a step up has to pass, just as an answer does.
fn Record.note_return(edit self, received: Positive, settings: Settings) {
  @largest_unanswered = 0
  @asking.note_return(@offer, received, settings)
  if @offer > 0 { @note_answer(received) }
}

fn Record.note_answer(edit self, received: Positive) {
  proved require @offer > 0

  @trials_since_answer = 0
  @last_answer = Answer { price: @offer, worth: max(received, @returns.expected) }
}

fn Record.note_silence(edit self, settings: Settings) {
  @largest_unanswered = max(@largest_unanswered, @offer)
  if @counts_toward_stop() {
    @asking.note_silence(has_return: @returns.expected > 0, settings)
  }
}

// Counts the round toward the peer's wait, clears its amounts, and settles whether the peer sits
// out the next one.
fn Record.advance_round(edit self) {
  if @offer > 0 { @rounds_waited = 0 } else { @rounds_waited += 1 }
  @offer = 0
  @given = 0
  @received = 0

  @is_sitting_out = @rounds_to_sit_out > 0
  if @is_sitting_out { @rounds_to_sit_out -= 1 }
}

// What the peer has given in this round, or 0 if that's a token.
internal fn Record.counted_return(self, settings: Settings) -> Units {
  claim result == if @has_given(settings) { @received } else { 0 }

  if settings.weigh_returns and @is_token() { 0 } else { @received }
}

// Whether what the peer gave, per unit of its offer, is strictly below a quarter of its return per
// unit asked. That's never so without an offer. Multiplying by 4 instead could overflow an i128.
fn Record.is_token(self) -> Bool {
  claim result == @has_given_token()

  i128(@received) * @asking.level < (i128(@returns.expected) * @offer + 3) / 4
}

// The part of what the peer gave that its asking level paid for, rounded up.
fn Record.without_top_up(self, received: Units) -> Units {
  require @offer >= @asking.level

  claim result == @share_for_level(received) and (result > 0) == (received > 0)

  if @offer == @asking.level { return received }
  Int((i128(received) * @asking.level + @offer - 1) / @offer)
}

// Whether silence in this round suggests that the asking level is too low. The peer must have been
// offered that level, and have got most of it, or a higher one wouldn't have helped. Real transfers
// seldom come to the exact offer, so that isn't required. Just after a cut it needn't have got any,
// since it may have turned the offer down, and a stop would then only undo the cut.
fn Record.counts_toward_stop(self) -> Bool {
  @offer >= @asking.level and (@given > @asking.level / 2 or @asking.level_before_cut is not none)
}

// These definitions are for claims, and are never compiled.

// Whether this is the record of a peer that has done nothing but join.
internal spec fn Record.is_new(self, settings: Settings) -> Bool {
  @asking.is_new(settings)
    and @expected_return() == 0
    and @last_answer is none
    and not @is_suspended()
    and @offer == @given == @received == 0
    and @rounds_waited == @trials_since_answer == @largest_unanswered == 0
}

// Whether the record is within the limits that the settings give.
internal spec fn Record.obeys(self, settings: Settings) -> Bool {
  @asking.obeys(settings) and @returns.fits(settings.memory_rounds) and @offer <= @target()
}

// Whether this is exactly what the record should be once its round has ended, apart from what the
// next offer changes.
internal spec fn Record.has_learned(self, before: Record, settings: Settings) -> Bool {
  received = if before.has_given(settings) { before.received } else { 0 }
  is_return_right = if before.offer >= before.asking_level() {
    learned = before.share_for_level(received)
    @returns.is_after_adding(before.returns, learned, settings.memory_rounds, at_least: 0)
  } else if received > before.expected_return() {
    @returns.is_after_adding(
      before.returns,
      received,
      settings.memory_rounds,
      at_least: before.expected_return(),
    )
  } else {
    @returns == before.returns
  }

  is_level_right = if received > 0 {
    @asking.is_after_return(before.asking, before.offer, received, settings)
  } else if before.offer < before.asking_level() {
    @asking == before.asking
  } else if before.level_before_cut() is none and 2 * before.given <= before.asking_level() {
    @asking == before.asking
  } else {
    @asking.is_after_silence(before.asking, has_return: @expected_return() > 0, settings)
  }

  is_answer_right = if before.has_answered(settings) {
    @last_answer is some(answer)
      and answer.price == before.offer
      and answer.worth == max(before.received, @expected_return())
  } else {
    @last_answer == before.last_answer
  }

  is_return_right
    and is_level_right
    and is_answer_right
    and @is_connected == before.is_connected
    and @has_used_up_a_round(before)
    and @given == @received == 0
    and @largest_unanswered
      == (if received > 0 { 0 } else { max(before.largest_unanswered, before.offer) })
    and @rounds_waited == if before.offer > 0 { 0 } else { before.rounds_waited + 1 }
}

internal spec fn Record.is_suspended(self) -> Bool { @is_sitting_out or @rounds_to_sit_out > 0 }

// Whether the peer sits out a new round just if it had any to sit out, and now has one fewer.
spec fn Record.has_used_up_a_round(self, before: Record) -> Bool {
  @is_sitting_out == (before.rounds_to_sit_out > 0)
    and @rounds_to_sit_out == max(before.rounds_to_sit_out - 1, 0)
}

// Whether the peer has given something that counts in the round that's under way.
internal spec fn Record.has_given(self, settings: Settings) -> Bool {
  @received > 0 and not (settings.weigh_returns and @has_given_token())
}

internal spec fn Record.has_given_token(self) -> Bool {
  @offer > 0 and 4 * @received * @asking_level() < @expected_return() * @offer
}

internal spec fn Record.has_answered(self, settings: Settings) -> Bool {
  @offer > 0 and @has_given(settings)
}

// An amount times the asking level, divided by the offer, and rounded up.
spec fn Record.share_for_level(self, amount: Int) -> Int {
  if @offer <= @asking_level() { amount } else { (amount * @asking_level()).ceil_div(@offer) }
}

internal spec fn Record.has_started_over(self) -> Bool { @asking.has_started_over() }

internal spec fn Record.aims_within(self, amount: Int, settings: Settings) -> Bool {
  @asking.aims_within(amount, settings)
}

// Whether the peer has answered during this trial, or it's the 1st, 2nd, 4th and so on. The count
// is a Size, which is at most 2^56, so no higher power can match it.
internal spec fn Record.has_full_turn(self) -> Bool {
  opaque
  @trials_since_answer == 0 or any power in 0..=56 { @trials_since_answer == 1 << power }
}

internal spec fn Record.rounds_until_cut_or_review(self) -> Int {
  @asking.rounds_until_cut_or_review
}

internal spec fn Record.level_before_cut(self) -> Int? { @asking.level_before_cut }

// The asking level as it would be if the latest cut were undone, should that be possible.
internal spec fn Record.uncut_level(self) -> Int { @level_before_cut() else @asking_level() }

internal spec fn Record.silent_rounds(self) -> Int { @asking.silent_rounds }

internal spec fn Record.with_connection(self, is_connected: Bool) -> Record {
  Record { ..self, is_connected }
}

internal spec fn Record.with_suspension(self, rounds_to_sit_out: Units) -> Record {
  Record { ..self, rounds_to_sit_out }
}

internal spec fn Record.adds_report(self, before: Record, given: Int, received: Int) -> Bool {
  @given == before.given + given
    and @received == before.received + received
    and identical(self, Record { ..before, given: @given, received: @received })
}

// Whether two records differ at most in what making an offer changes.
internal spec fn Record.has_same_history(self, other: Record) -> Bool {
  identical(self, Record { ..other, offer: @offer, trials_since_answer: @trials_since_answer })
}

internal spec fn Record.has_same_estimates(self, other: Record) -> Bool {
  @asking == other.asking and @returns == other.returns
}

internal spec fn Record.ends_in_silence(self, rounds: Int) -> Bool {
  @returns.ends_in_silence(rounds)
}

// Each whole offer that goes unanswered pushes an older round out of the mean, until none is left.
internal proof fn unanswered_offer_counts(
  before: Record,
  after: Record,
  rounds: Int,
  settings: Settings,
) {
  require before.obeys(settings), after.has_learned(before, settings)
  require before.offer >= before.asking_level(),
    not before.has_given(settings),
    before.ends_in_silence(rounds)

  claim after.ends_in_silence(rounds + 1)
  claim if before.expected_return() == 0 or rounds + 1 >= settings.memory_rounds {
    after.expected_return() == 0
  }
}
