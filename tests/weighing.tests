// What changes when weigh_returns is on.

import reciprocal { Answer, Settings, Slots }
import ./helpers { nothing, play, record_of, run, shown, with_peers }

const weighing = Settings { first_offer: 100, weigh_returns: true }
const quick = Settings { ..weighing, steady_rounds: 1, trial_rounds: 1, memory_rounds: 1 }

// Ann gives what she's offered, up to 150.
fn run_matching(edit slots: Slots<Text>, rounds: Int) -> Text {
  run(edit slots, rounds, 1000, offer => min(offer.amount, 150)).join(" ")
}

test "less than a quarter of the usual rate is a token, which counts as nothing" {
  (gives, third_round, expected_return) = each((124, "ann=120", 250), (125, "ann=100", 313))
  var slots = with_peers(["ann"], Settings { ..weighing, stop_rounds: 1, trial_rounds: 1 })
  expect play(edit slots, 1000, _ => 500) == "ann=100?"
  expect play(edit slots, 1000, _ => gives) == "ann=100"
  expect play(edit slots, 1000, nothing) == third_round
  expect record_of(slots, "ann").expected_return() == expected_return
}

test "a token for a small trial lowers no asking level, and sets no last price" {
  (gives, level) = each((24, 100), (25, 20))
  var slots = with_peers(["ann"], weighing)
  expect play(edit slots, 1000, _ => 500) == "ann=100?"
  expect play(edit slots, 20, _ => gives) == "ann=20?"
  _ = slots.next_round(0)
  expect record_of(slots, "ann").asking_level() == level
  expect record_of(slots, "ann").last_answer?.price == level
}

test "a gift is never a token" {
  var slots = with_peers(["ann"], Settings { ..weighing, trial_rounds: 1 })
  expect [500, 0].map(gives => play(edit slots, 1000, _ => gives)) == ["ann=100?", "ann=100"]

  // This ends her run of silent rounds, so the next one isn't a stop.
  expect play(edit slots, 0, nothing) == ""
  slots.report("ann", given: 0, received: 1)
  expect run(edit slots, 3, 1000, nothing) == ["ann=100", "ann=100", "ann=120"]
}

test "tokens are told apart exactly at the largest amounts" {
  most = Int.max_value()
  (gives, is_token) = each((most / 4, true), (most / 4 + 1, false), (most, false))
  var slots = with_peers(["ann"], Settings { ..weighing, first_offer: most, memory_rounds: 1 })
  for received in [most, gives, 0] { _ = play(edit slots, most, _ => received) }
  expect record_of(slots, "ann").expected_return() == if is_token { 0 } else { gives }
}

test "a peer that matches is topped up until it stops following" {
  var slots = with_peers(["ann"], quick)
  expect run_matching(edit slots, 7)
    == "ann=100? ann=90 ann=100(10) ann=120(30) ann=144(54) ann=173(83) ann=155(65)"
  expect record_of(slots, "ann").asking_level() == 90
  expect record_of(slots, "ann").expected_return() == 79
  expect record_of(slots, "ann").last_answer == Answer { price: 173, worth: 150 }
  expect run_matching(edit slots, 3) == "ann=139(49) ann=155(65) ann=186(96)"
}

test "a stop takes the top-up away, and the search starts over" {
  var slots = with_peers(["ann"], Settings { ..quick, memory_rounds: 8 })
  _ = run_matching(edit slots, 5)
  expect run(edit slots, 2, 1000, nothing) == ["ann=173(83)", "ann=173(83)"]
  expect run_matching(edit slots, 3) == "ann=108 ann=97 ann=108(11)"
}

test "a top-up comes before poorer partners, and never out of a trial's share" {
  var slots = with_peers(["ann"], quick), rounds = List<Text>()
  for round in 1..=8 {
    if round == 2 { slots.join("bo") }
    if round == 3 { slots.join("cy") }
    rounds += run(edit slots, 1, 250, offer => match offer.peer[..] {
      "ann" => 2 * offer.amount
      "bo" => 10
      else => 0
    })

    if round == 7 { expect record_of(slots, "ann").target() == 208 }
  }

  expect rounds == [
    "ann=100?",
    "ann=90 bo=100?",
    "ann=100(10) bo=90 cy=60?",
    "ann=120(30) bo=81?",
    "ann=144(54) cy=100?",
    "ann=173(83) bo=72?",
    "ann=200(110) cy=50?",
    "ann=200(110) bo=50?",
  ]
}

test "a top-up may use the saved share when there's nobody to try" {
  var slots = with_peers(["ann"], Settings { ..quick, first_offer: 70 })
  expect run(edit slots, 7, 100, offer => offer.amount).join(" ")
    == "ann=70? ann=63 ann=70(7) ann=84(21) ann=100(37) ann=100(37) ann=90(27)"
}

test "a top-up is only kept short in the rounds that have a trial" {
  var slots = with_peers(["ann"], Settings { ..quick, first_offer: 70 }), rounds = List<Text>()
  for round in 1..=7 {
    if round == 4 { slots.join("bo") }
    if round == 5 { slots.suspend("bo", 1) }
    if round == 7 { slots.leave("bo") }
    rounds += run(edit slots, 1, 100, offer => if offer.peer == "ann" { offer.amount } else { 0 })
  }

  expect rounds[3..] == ["ann=80(17) bo=20?", "ann=96(33)", "ann=80(17) bo=20?", "ann=96(33)"]
}

test "a peer at min_offer is tried with a raise, and comes back down if it doesn't follow" {
  var slots = with_peers(["ann"], Settings { ..quick, min_offer: 100 })
  for offer in ["100?", "120(20)", "108(8)", "100", "120(20)", "108(8)", "100"] {
    expect play(edit slots, 1000, _ => 50) == "ann={offer}"
    expect record_of(slots, "ann").asking_level() == 100
  }
}

test "a trial has no top-up, though its peer's target has risen" {
  var slots = with_peers(["ann"], Settings { ..quick, trial_rounds: 4 })
  expect run_matching(edit slots, 4) == "ann=100? ann=90? ann=90? ann=81?"
  expect run_matching(edit slots, 1) == "ann=90(9)"
}

test "silence in a topped-up round counts once more than half the asking level was given" {
  (given, next) = each((45, "ann=173(83)"), (46, "ann=108"))
  var slots = with_peers(["ann"], Settings { ..quick, memory_rounds: 8, stop_rounds: 1 })
  _ = run_matching(edit slots, 5)
  expect shown(slots.next_round(1000)) == "ann=173(83)"
  slots.report("ann", given, received: 0)
  expect shown(slots.next_round(1000)) == next
}

test "reconnecting keeps the target and the previous review" {
  var slots = with_peers(["ann"], quick)
  _ = run_matching(edit slots, 4)
  slots.leave("ann")
  expect shown(slots.next_round(1000)) == "" and record_of(slots, "ann").target() == 144
  slots.join("ann")
  expect run_matching(edit slots, 2) == "ann=144(54) ann=173(83)"
}

test "a partner that gives way frees its top-up too, and is topped up from what the trial leaves" {
  var slots = with_peers(["ann"], quick)
  _ = run_matching(edit slots, 5)
  slots.leave("ann")

  // Bo answers a trial at 10 for 1, and then loses his return.
  slots.join("bo")
  expect run(edit slots, 1, 1000, _ => 1000) == ["bo=100?"]
  expect run(edit slots, 1, 1000, nothing) == ["bo=90"]
  slots.join("ann")
  expect shown(slots.next_round(200)) == "bo=90? ann=110(20)"
}
