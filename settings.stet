// The package's number types, and the choices that a caller can make.

// An amount of whatever is being shared, such as bytes, blocks or seconds of work.
pub type Units = Int where it >= 0
pub type Positive = Int where it >= 1
pub type Percent = Int where 1 <= it <= 100

pub data Settings {
  // The asking level that's assumed for a stranger. It has no default, since it depends on the
  // unit.
  first_offer: Positive,
  // No asking level is lowered below this.
  min_offer: Positive = 1,
  // The share of capacity that's saved for the trial slot, and how many rounds a trial lasts. Keep
  // trial_rounds above the number of rounds that peers take to react.
  trial_percent: Percent = 20,
  trial_rounds: Positive = 3,
  // A partner's offer is cut by lower_percent each time it has reciprocated for steady_rounds. Keep
  // that above the number of rounds that peers take to react.
  steady_rounds: Positive = 3,
  lower_percent: Percent = 10,
  // A peer has stopped once it has given nothing for stop_rounds in a row, and its offer then goes
  // up by raise_percent. Keep stop_rounds above the number of rounds that peers take to react,
  // and above a good peer's longest usual run of silent rounds.
  stop_rounds: Positive = 2,
  raise_percent: Percent = 20,
  // After a partner refuses a cut, it has to reciprocate for this many rounds before the next.
  retest_rounds: Positive = 40,
  // How many of the latest rounds with a peer its return is averaged over. A partner that gives
  // nothing for this many offers of its whole asking level is dropped. Keep it above stop_rounds,
  // or a refused cut will drop its partner.
  memory_rounds: Positive = 8,
  // Whether it matters how much a peer gives for an offer, and not just that it gives something.
  // If so, a token counts as nothing, and a steady peer's offer is reviewed where it would be cut.
  weigh_returns: Bool = false,
} where min_offer <= first_offer

// Rounds up, so that a percentage of a small amount is still at least one unit.
pub fn percent_of(amount: Units, percent: Percent) -> Units {
  claim amount * percent <= result * 100 < amount * percent + 100

  amount / 100 * percent + (amount % 100 * percent).ceil_div(100)
}

pub fn lowered(amount: Positive, percent: Percent) -> Units {
  // The part that's kept is rounded down, since the cut is rounded up.
  claim result == amount * (100 - percent) / 100

  amount - percent_of(amount, percent)
}

// No capacity is larger than the largest Int, so a search can end there.
pub fn raised(amount: Positive, percent: Percent) -> Positive {
  claim result == min((amount * (100 + percent) + 99) / 100, Int.max_value())

  amount.saturating_add(percent_of(amount, percent))
}

// Like a raise, this ends at the largest Int.
pub fn doubled(amount: Positive) -> Positive {
  claim result == min(2 * amount, Int.max_value())

  amount.saturating_add(amount)
}
