// Peers that turn an offer down, so that it's reported as not given.

import reciprocal { Settings, Slots, Units }
import ./helpers { defaults, record_of, run, with_peers }

// Ann, who is alone, gives 1,000 for what she asks, and won't take less.
fn run_asking(edit slots: Slots<Text>, rounds: Int, asks: Units) -> List<Text> {
  run(edit slots, rounds, 100, _ => 1000, declines_below: asks)
}

test "a cut that a partner turns down is undone" {
  var slots = with_peers(["ann"], Settings { ..defaults, weigh_returns: each(false, true) })
  expect run_asking(edit slots, 5, asks: 10) == ["ann=10?", "ann=10?", "ann=10?", "ann=9", "ann=9"]
  expect run_asking(edit slots, 40, asks: 10) == List.filled(40, "ann=10")
  expect run_asking(edit slots, 3, asks: 10) == ["ann=9", "ann=9", "ann=10"]
}

test "a partner that turns down everything has its cut undone, and is never raised" {
  var slots = with_peers(["ann"])
  expect run_asking(edit slots, 3, asks: 10) == List.filled(3, "ann=10?")
  expect run_asking(edit slots, 2, asks: 101) == ["ann=9", "ann=9"]
  expect run_asking(edit slots, 6, asks: 101) == List.filled(6, "ann=10")
  for _ in 0..3000 {
    expect run_asking(edit slots, 1, asks: 101) == ["ann=10?"]
    expect record_of(slots, "ann").asking_level() == 10
  }
}
