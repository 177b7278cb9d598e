// Searches for a peer's asking level: the least offer that it will reciprocate.
//
// The level is cut while the peer is steady. When the peer refuses a cut, the cut is undone and the
// level rests there for a long while, since each refusal costs some rounds of return. At any
// other stop the level is raised, or doubled if the peer has no return.
//
// With weigh_returns, a review takes the place of each cut. It moves the target, which is what a
// partner is offered if there's room, and the level is only cut if the target falls below it.

import ./review { Review, due_target }
import ./settings { Positive, Settings, Units, doubled, lowered, raised }

pub type Asking {
  pub readonly level: Positive,
  pub readonly target: Positive,
  previous_review: Review? = none,
  // The level to go back to if the peer refuses the latest cut.
  pub readonly level_before_cut: Positive? = none,
  // How many more whole offers the peer has to answer before its next cut. With weigh_returns it
  // gets a review instead, which may raise the target.
  pub readonly rounds_until_cut_or_review: Positive,
  pub readonly silent_rounds: Units = 0,
}
  claim @target >= @level
  claim if @level_before_cut is some(before) { before > @level }

pub fn Asking.new(settings: Settings) -> Asking {
  claim result.is_new(settings)

  Asking {
    level: settings.first_offer,
    target: settings.first_offer,
    rounds_until_cut_or_review: settings.steady_rounds,
  }
}

// Learns from a round in which the peer gave something. The offer is 0 if it had none.
pub fn Asking.note_return(edit self, offer: Units, received: Positive, settings: Settings) {
  // A level never rises for reciprocating, and a steady peer's is cut unless returns are weighed.
  claim @level <= old @level
  claim @level >= min(old @level, settings.min_offer)
  claim if offer > 0 and old @rounds_until_cut_or_review == 1 and old @level > settings.min_offer {
    settings.weigh_returns or @level < old @level
  }

  claim @is_after_return(old self, offer, received, settings)

  @silent_rounds = 0
  if offer == 0 { return }

  if offer < @level {
    @cut_to(offer, settings)
    @forget_reviews()
  } else if @rounds_until_cut_or_review > 1 {
    @rounds_until_cut_or_review -= 1
  } else if settings.weigh_returns {
    @apply_review(Review { offer, received }, settings)
  } else {
    @cut_to(lowered(@level, settings.lower_percent), settings)
    @forget_reviews()
  }
}

// Moves the target, and cuts the level if the target falls below it. The review is kept even then,
// since the next one has to see what the cut cost.
fn Asking.apply_review(edit self, review: Review, settings: Settings) {
  proved require review.offer >= @level

  target = review.next_target(@previous_review, settings)
  @cut_to(target, settings)
  @target = target
  @previous_review = review
}

// Lowers the level, and starts counting toward the next cut or review. If the level is no higher
// than what's wanted, it stays, and no earlier cut can be undone.
fn Asking.cut_to(edit self, wanted: Units, settings: Settings) {
  level = min(max(wanted, settings.min_offer), @level)
  @level_before_cut = if level < @level { @level } else { none }
  @level = level
  @rounds_until_cut_or_review = settings.steady_rounds
}

// Only a review can keep the target above the level, so any other cut brings it down too.
fn Asking.forget_reviews(edit self) {
  @target = @level
  @previous_review = none
}

// Learns from a silent round that counts toward a stop.
pub fn Asking.note_silence(edit self, has_return: Bool, settings: Settings) {
  // A peer that has stopped gets a higher level, and until then its level stays the same.
  claim if old @silent_rounds + 1 >= settings.stop_rounds {
    @level > old @level or @level == old @level == Int.max_value()
  } else {
    @level == old @level and @silent_rounds == old @silent_rounds + 1
  }

  claim @is_after_silence(old self, has_return, settings)

  if @silent_rounds < settings.stop_rounds - 1 {
    @silent_rounds += 1
    return
  }

  if @level_before_cut is some(before) {
    @start_over(before, settings.retest_rounds)
  } else if has_return {
    @start_over(raised(@level, settings.raise_percent), settings.steady_rounds)
  } else {
    // A peer that's giving nothing could be asking for any amount, so the search moves faster.
    @start_over(doubled(@level), settings.steady_rounds)
  }
}

fn Asking.start_over(edit self, level: Positive, rounds_until_cut_or_review: Positive) {
  self = Asking { level, target: level, rounds_until_cut_or_review }
}

// These definitions are for claims, and are never compiled.

pub spec fn Asking.is_new(self, settings: Settings) -> Bool {
  @starts_at(settings.first_offer, settings.steady_rounds)
    and @level_before_cut is none
    and @has_started_over()
}

// Whether this is exactly what a round with a return should lead to.
pub spec fn Asking.is_after_return(
  self,
  before: Asking,
  offer: Int,
  received: Int,
  settings: Settings,
) -> Bool {
  if 0 < offer < before.level {
    @is_after_cut(before, offer, settings) and @has_started_over()
  } else if offer <= 0 or before.rounds_until_cut_or_review > 1 {
    @rounds_until_cut_or_review == before.rounds_until_cut_or_review - Int(offer > 0)
      and self == Asking {
        ..before,
        rounds_until_cut_or_review: @rounds_until_cut_or_review,
        silent_rounds: 0,
      }
  } else if settings.weigh_returns {
    @target == due_target(offer, received, before.previous_review, settings)
      and @is_after_cut(before, @target, settings)
      and @previous_review is some(review)
      and review.offer == offer
      and review.received == received
  } else {
    // The part that's kept is rounded down, since the cut is rounded up.
    @is_after_cut(before, before.level * (100 - settings.lower_percent) / 100, settings)
      and @has_started_over()
  }
}

// Whether the level has come down to what's wanted, if that's lower, and only that can be undone.
spec fn Asking.is_after_cut(self, before: Asking, wanted: Int, settings: Settings) -> Bool {
  @starts_at(min(max(wanted, settings.min_offer), before.level), settings.steady_rounds)
    and if @level < before.level {
      @level_before_cut == before.level
    } else {
      @level_before_cut is none
    }
}

// Whether this is exactly what a silent round that counts toward a stop should lead to.
pub spec fn Asking.is_after_silence(
  self,
  before: Asking,
  has_return: Bool,
  settings: Settings,
) -> Bool {
  if before.silent_rounds + 1 < settings.stop_rounds {
    @silent_rounds == before.silent_rounds + 1
      and self == Asking { ..before, silent_rounds: @silent_rounds }
  } else if before.level_before_cut is some(level) {
    @starts_at(level, settings.retest_rounds) and @level_before_cut is none and @has_started_over()
  } else {
    one_raise = (before.level * (100 + settings.raise_percent) + 99) / 100
    wanted = if has_return { one_raise } else { 2 * before.level }
    @starts_at(min(wanted, Int.max_value()), settings.steady_rounds)
      and @level_before_cut is none
      and @has_started_over()
  }
}

// Whether the level is at least min_offer, neither a cut nor a raise is overdue, and the target is
// only above the level if returns are weighed.
pub spec fn Asking.obeys(self, settings: Settings) -> Bool {
  @level >= settings.min_offer
    and @rounds_until_cut_or_review <= max(settings.steady_rounds, settings.retest_rounds)
    and @silent_rounds < settings.stop_rounds
    and (settings.weigh_returns or @target == @level)
}

// Whether the peer has a fresh start at a level, which is cut or reviewed after so many returns.
spec fn Asking.starts_at(self, level: Int, rounds: Int) -> Bool {
  @level == level and @rounds_until_cut_or_review == rounds and @silent_rounds == 0
}

pub spec fn Asking.has_started_over(self) -> Bool { @target == @level and @previous_review is none }

// Whether any top-up that's aimed for, now or by going back to the previous review's offer, is
// within one raise of this amount.
pub spec fn Asking.aims_within(self, amount: Int, settings: Settings) -> Bool {
  (@target == @level or @target <= (amount * (100 + settings.raise_percent) + 99) / 100)
    and if @previous_review is some(review) { review.offer <= amount }
}
