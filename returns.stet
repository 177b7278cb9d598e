// Estimates how much a peer gives back in a round.

import ./settings { Positive, Units }

pub type Returns {
  recent: List<Units> = [],
  // The mean of the recent rounds, except where `add_if_better` has kept it from falling. It's
  // rounded up, so that any return at all counts.
  pub readonly expected: Units = 0,
}

pub fn Returns.new() -> Returns { Returns {} }

// Adds a round in which the peer was offered its whole asking level.
pub fn Returns.add(edit self, received: Units, memory_rounds: Positive) {
  claim if received > 0 { @expected > 0 } else { old @expected > 0 or @expected == 0 }
  claim if (old self).fits(memory_rounds) {
    @is_after_adding(old self, received, memory_rounds, at_least: 0)
  }

  // The rounds before a peer starts to give say nothing about how much it gives.
  if @expected == 0 { @recent.clear() }

  if @recent.size >= memory_rounds { _ = @recent.remove(0) }
  @recent.push(received)
  @expected = mean_rounded_up(@recent)
}

// Adds a round in which the peer was offered less than it asks, or nothing. It owed nothing then,
// so the round can show that it gives more than was thought, but never that it gives less.
pub fn Returns.add_if_better(edit self, received: Units, memory_rounds: Positive) {
  before = @expected
  if received <= before { return }

  @add(received, memory_rounds)

  // The round may have pushed a still better one out of the mean.
  @expected = max(@expected, before)
}

fn mean_rounded_up(amounts: [Units]) -> Units {
  require amounts.size > 0

  claim (result - 1) * amounts.size < amounts.sum() <= result * amounts.size

  var total: i128 = 0
  for amount in amounts { total += amount }
  Int((total + amounts.size - 1) / amounts.size)
}

// These definitions are for claims, and are never compiled.

// Whether the estimate is the mean, rounded up, of the latest rounds since the peer began to give,
// or else at_least if that's more.
pub spec fn Returns.is_after_adding(
  self,
  before: Returns,
  received: Int,
  memory_rounds: Positive,
  at_least: Int,
) -> Bool {
  rounds = if before.expected == 0 { [received] } else { before.recent + [received] }
  @recent == rounds[max(0, rounds.size - memory_rounds)..]
    and @expected >= at_least
    and @recent.sum() <= @expected * @recent.size
    and (@expected == at_least or (@expected - 1) * @recent.size < @recent.sum())
}

pub spec fn Returns.fits(self, memory_rounds: Int) -> Bool { @recent.size <= memory_rounds }

// Whether the estimate is zero, or else this many of the rounds that it's made from were silent.
pub spec fn Returns.ends_in_silence(self, rounds: Int) -> Bool {
  @expected == 0
    or (0 <= rounds <= @recent.size
      and every at in @recent.size - rounds..@recent.size { @recent[at] == 0 })
}
