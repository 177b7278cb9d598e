// Suspending a peer for a number of rounds.

import random
import reciprocal { Offer, Settings, Slots, Units }
import sim
import tasks
import ./helpers { defaults, nothing, play, record_of, run, shown, with_peers }

// For any offer, Ann gives 40, Bo gives 20, and the others give nothing.
fn fixed(offer: Offer<Text>) -> Units {
  match offer.peer {
    "ann" => 40
    "bo" => 20
    else => 0
  }
}

// Ann is alone, and has just answered her first offer as a partner.
fn with_ann_as_partner() -> Slots<Text> {
  var slots = with_peers(["ann"])
  expect run(edit slots, 4, 50, fixed) == ["ann=10?", "ann=10?", "ann=10?", "ann=9"]
  slots
}

test "a suspended peer sits out its rounds, and comes back to its estimates" {
  var slots = with_ann_as_partner()
  slots.suspend("ann", 2)
  expect record_of(slots, "ann").rounds_to_sit_out == 2 and slots.is_connected("ann")
  for left in [1, 0] {
    expect play(edit slots, 50, fixed) == ""
    expect record_of(slots, "ann").rounds_to_sit_out == left and slots.is_connected("ann")
  }

  expect play(edit slots, 50, fixed) == "ann=9" and slots.is_connected("ann")
  expect record_of(slots, "ann").expected_return() == 40
  expect record_of(slots, "ann").rounds_waited == 2
}

test "a round with no capacity, or while the peer is away, is one of its rounds" {
  var slots = with_ann_as_partner()
  slots.suspend("ann", 3)
  expect play(edit slots, 0, fixed) == ""
  slots.leave("ann")
  expect play(edit slots, 50, fixed) == ""
  slots.join("ann")
  expect run(edit slots, 2, 50, fixed) == ["", "ann=9"]
}

test "a peer that's away can be suspended, and stays away" {
  var slots = with_ann_as_partner()
  slots.leave("ann")
  slots.suspend("ann", 2)
  expect not slots.is_connected("ann")
  slots.join("ann")
  expect run(edit slots, 3, 50, fixed) == ["", "", "ann=9"]
}

test "a second suspension replaces what's left of the first" {
  var slots = with_ann_as_partner()
  slots.suspend("ann", Int.max_value())
  expect play(edit slots, 50, fixed) == ""
  expect record_of(slots, "ann").rounds_to_sit_out == Int.max_value() - 1

  var lifted = copy slots
  lifted.suspend("ann", 0)
  expect play(edit lifted, 50, fixed) == "ann=9"
  slots.suspend("ann", 1)
  expect run(edit slots, 2, 50, fixed) == ["", "ann=9"]
}

test "the others get a suspended partner's capacity" {
  var slots =
    with_peers(["ann", "bo", "cy"], Settings { ..defaults, trial_rounds: 1, steady_rounds: 20 })
  expect run(edit slots, 3, 20, fixed) == ["ann=10?", "ann=10 bo=10?", "ann=10 cy=10?"]
  slots.suspend("ann", 2)
  expect run(edit slots, 3, 20, fixed) == ["bo=10 cy=10?", "bo=10 cy=4?", "ann=10 bo=10?"]
}

test "a suspended stranger is passed over for trials, and keeps its place in line" {
  var slots = with_peers(["ann", "bo", "cy"])
  slots.suspend("ann", 4)
  expect run(edit slots, 7, 50, nothing)
    == ["bo=10?", "bo=10?", "bo=20?", "cy=10?", "cy=10?", "cy=20?", "ann=10?"]
}

test "a gift from a peer that's sitting out can make it a partner afterward" {
  var slots = with_peers(["ann"])
  slots.suspend("ann", 2)
  expect play(edit slots, 50, fixed) == ""
  slots.report("ann", given: 0, received: 30)
  expect run(edit slots, 2, 50, fixed) == ["", "ann=10"]
}

test "a suspended peer keeps its target and its previous review" {
  var slots = with_peers(["ann"], Settings {
    first_offer: 100,
    steady_rounds: 1,
    trial_rounds: 1,
    memory_rounds: 1,
    weigh_returns: true,
  })

  expect run(edit slots, 5, 1000, offer => min(offer.amount, 150))[4] == "ann=144(54)"
  slots.suspend("ann", 2)
  expect run(edit slots, 4, 1000, offer => min(offer.amount, 150))
    == ["", "", "ann=173(83)", "ann=155(65)"]
}

test "an offer stands in the round when its peer is suspended, and so does the silence after it" {
  var slots = with_peers(["ann"])
  slots.report("ann", given: 0, received: 30)
  expect shown(slots.next_round(50)) == "ann=10"
  slots.suspend("ann", 1)
  slots.report("ann", given: 10, received: 0)
  expect play(edit slots, 50, fixed) == "" and record_of(slots, "ann").expected_return() == 15
}

test "a peer that has never joined can't be suspended" {
  var slots = with_peers([])
  expect slots.suspend("zed", each(0, 2)) fails :unknown_peer
  expect slots.record("zed") is none
  slots.join("zed")
  expect play(edit slots, 50, fixed) == "zed=10?"
}

test "a peer can't be suspended until the last round of its trial, even if that's paused" {
  var slots = with_peers(["ann", "cy"])
  for (capacity, offers) in [(50, "ann=10?"), (0, ""), (50, "ann=10?")] {
    expect play(edit slots, capacity, fixed) == offers
    expect slots.suspend("ann", 1) fails :on_trial
    slots.suspend("ann", 0)
  }

  expect play(edit slots, 50, fixed) == "ann=10?"
  slots.suspend("ann", 1)
  expect run(edit slots, 2, 50, fixed) == ["cy=10?", "ann=9 cy=10?"]
}

test "a peer on trial can be suspended once it has left, and joining doesn't undo that" {
  var slots = with_peers(["ann", "cy"])
  expect play(edit slots, 50, fixed) == "ann=10?"
  slots.leave("ann")
  slots.suspend("ann", 2)
  slots.join("ann")
  expect run(edit slots, 3, 50, fixed) == ["cy=10?", "cy=10?", "ann=10 cy=20?"]
}

test "a negative number of rounds panics" {
  rounds = each(-1, Int.min_value())
  sim.allow_panics(1)
  expect tasks.isolated(() => {
    var slots = with_peers(["ann"])
    slots.suspend("ann", rounds) catch _ {}
  }) fails tasks.StopReport { .. }
}

test "the others are served just as if a suspended peer were away" (seed: u32) {
  var rng = random.new(seed)
  peers: List<Str> = ["ann", "bo", "cy", "di"]
  settings = Settings {
    ..defaults,
    trial_rounds: 1 + rng.below(3),
    weigh_returns: each(false, true),
  }

  var suspended = with_peers(peers, settings), away = with_peers(peers, settings)
  for _ in 0..30 {
    peer = peers[rng.below(4)]
    if suspended.trial?.peer != peer {
      rounds = rng.below(6)
      suspended.suspend(peer, rounds)
      away.leave(peer)
      expect_same_offers(edit suspended, edit away, rounds, edit rng)
      away.join(peer)
    }

    expect_same_offers(edit suspended, edit away, rng.below(4), edit rng)
  }
}

fn expect_same_offers(edit a: Slots<Text>, edit b: Slots<Text>, rounds: Int, edit rng: random.Rng) {
  for _ in 0..rounds {
    capacity = rng.below(60)
    gives_up_to = rng.below(30)
    expect play(edit a, capacity, offer => min(fixed(offer), gives_up_to))
      == play(edit b, capacity, offer => min(fixed(offer), gives_up_to))
  }
}
