// What changes when weigh_returns is on.

import reciprocal { Offer, Record, Settings, Slots, Units }

const usual = Settings { first_offer: 100, weigh_returns: true }

fn with_ann(settings: Settings) -> Slots<Text> {
  var slots = Slots<Text>.new(settings)
  slots.join("ann")
  slots
}

fn ann(slots: Slots<Text>) -> Record { slots.record("ann") else panic("Ann has joined") }

// Plays a round in which Ann, who is alone, is given her offer and gives this much back. Returns
// the offer as text.
fn play(edit slots: Slots<Text>, received: Units, capacity: Units = 1000) -> Text {
  offers = slots.next_round(capacity)
  slots.report("ann", given: offers.sum(offer => offer.amount), received)
  shown(offers)
}

// A trial has a ? after it.
fn shown(offers: [Offer<Text>]) -> Text {
  offers
    .map(offer => "{offer.peer}={offer.amount}{if offer.is_trial { "?" } else { "" }}")
    .join(" ")
}

test "less than a quarter of the usual rate is a token, which counts as nothing" {
  (gives, third_round, expected_return) = each((124, "ann=120", 250), (125, "ann=100", 313))
  var slots = with_ann(Settings { ..usual, stop_rounds: 1, trial_rounds: 1 })
  expect play(edit slots, 500) == "ann=100?" and play(edit slots, gives) == "ann=100"
  expect play(edit slots, 0) == third_round and ann(slots).expected_return() == expected_return
}

test "a token for a small trial lowers no asking level, and sets no last price" {
  (gives, level) = each((24, 100), (25, 20))
  var slots = with_ann(usual)
  expect play(edit slots, 500) == "ann=100?" and play(edit slots, gives, capacity: 20) == "ann=20?"
  _ = slots.next_round(0)
  expect ann(slots).asking_level() == level and ann(slots).last_answer?.price == level
}

test "a gift is never a token" {
  var slots = with_ann(Settings { ..usual, trial_rounds: 1 })
  expect [500, 0].map(gives => play(edit slots, gives)) == ["ann=100?", "ann=100"]

  // This ends her run of silent rounds, so the next one isn't a stop.
  expect play(edit slots, 1, capacity: 0) == ""
  expect [0, 0, 0].map(gives => play(edit slots, gives)) == ["ann=100", "ann=100", "ann=120"]
}

test "tokens are told apart exactly at the largest amounts" {
  most = Int.max_value()
  (gives, is_token) = each((most / 4, true), (most / 4 + 1, false), (most, false))
  var slots = with_ann(Settings { ..usual, first_offer: most, memory_rounds: 1 })
  for received in [most, gives, 0] { _ = play(edit slots, received, capacity: most) }
  expect ann(slots).expected_return() == if is_token { 0 } else { gives }
}
