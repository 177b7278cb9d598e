// Estimates how much a peer gives back in a round.

import ./settings { Positive, Units }

pub type Returns {
  recent: List<Units> = [],
  // The mean of the recent rounds. It's rounded up, so that any return at all counts.
  pub readonly expected: Units = 0,
}

pub fn Returns.new() -> Returns { Returns {} }

// Adds a round in which the peer had an offer or gave something.
pub fn Returns.add(edit self, received: Units, memory_rounds: Positive) {
  claim if received > 0 { @expected > 0 } else { old @expected > 0 or @expected == 0 }
  claim if (old self).fits(memory_rounds) { @follows(old self, received, memory_rounds) }

  // The rounds before a peer starts to give say nothing about how much it gives.
  if @expected == 0 { @recent.clear() }

  if @recent.size >= memory_rounds { _ = @recent.remove(0) }
  @recent.push(received)
  @expected = mean_rounded_up(@recent)
}

fn mean_rounded_up(amounts: [Units]) -> Units {
  require amounts.size > 0

  claim (result - 1) * amounts.size < amounts.sum() <= result * amounts.size

  var total: i128 = 0
  for amount in amounts { total += amount }
  Int((total + amounts.size - 1) / amounts.size)
}

// These definitions are for claims, and are never compiled.

// Whether the estimate is the mean, rounded up, of the latest rounds since the peer began to give.
pub spec fn Returns.follows(self, before: Returns, received: Int, memory_rounds: Positive) -> Bool {
  rounds = if before.expected == 0 { [received] } else { before.recent + [received] }
  @recent == rounds[max(0, rounds.size - memory_rounds)..]
    and (@expected - 1) * @recent.size < @recent.sum() <= @expected * @recent.size
}

pub spec fn Returns.fits(self, memory_rounds: Int) -> Bool { @recent.size <= memory_rounds }

// Whether the estimate is zero, or else this many of the rounds that it's made from were silent.
pub spec fn Returns.ends_in_silence(self, rounds: Int) -> Bool {
  @expected == 0
    or (0 <= rounds <= @recent.size
      and every at in @recent.size - rounds..@recent.size { @recent[at] == 0 })
}
