// Searches for a peer's asking level: the least offer that it will reciprocate.
//
// The level is cut while the peer is steady. When the peer refuses a cut, the cut is undone and the
// level rests there for a long while, since each refusal costs some rounds of return.

import ./settings { Percent, Positive, Settings, Units, percent_of }

pub type Asking {
  pub readonly level: Positive,
  // The level to go back to if the peer refuses the latest cut.
  level_before_cut: Positive? = none,
  rounds_until_cut: Positive,
  silent_rounds: Units = 0,
}
  claim if @level_before_cut is some(before) { before > @level }

pub fn Asking.new(settings: Settings) -> Asking {
  Asking { level: settings.first_offer, rounds_until_cut: settings.steady_rounds }
}

// Learns from a round in which the peer gave something. The offer is 0 if it had none.
pub fn Asking.note_return(edit self, offer: Units, settings: Settings) {
  // A peer is never offered more for reciprocating, and a steady one is offered less.
  claim @level <= old @level
  claim @level >= min(old @level, settings.min_offer)
  claim if offer > 0 and old @rounds_until_cut == 1 and old @level > settings.min_offer {
    @level < old @level
  }

  @silent_rounds = 0
  if offer == 0 { return }

  if offer < @level {
    @cut_to(offer, settings)
  } else if @rounds_until_cut > 1 {
    @rounds_until_cut -= 1
  } else {
    @cut_to(@level - percent_of(@level, settings.lower_percent), settings)
  }
}

fn Asking.cut_to(edit self, wanted: Units, settings: Settings) {
  level = max(wanted, settings.min_offer)
  @rounds_until_cut = settings.steady_rounds
  if level < @level {
    @level_before_cut = @level
    @level = level
  } else {
    @level_before_cut = none
  }
}

// Learns from a round in which the peer was paid its level and gave nothing.
pub fn Asking.note_silence(edit self, raise_percent: Percent, settings: Settings) {
  // A peer that has stopped is offered more, and until then its offer stays the same.
  claim if old @silent_rounds + 1 >= settings.stop_rounds {
    @level > old @level or @level == old @level == Int.max_value()
  } else {
    @level == old @level and @silent_rounds == old @silent_rounds + 1
  }

  if @silent_rounds < settings.stop_rounds - 1 {
    @silent_rounds += 1
    return
  }

  @silent_rounds = 0
  if @level_before_cut.take() is some(before) {
    @level = before
    @rounds_until_cut = settings.retest_rounds
  } else {
    // No capacity is larger than the largest Int, so the search can end there.
    @level = @level.saturating_add(percent_of(@level, raise_percent))
    @rounds_until_cut = settings.steady_rounds
  }
}
