// Peers that turn an offer down, so that it's reported as not given.

import reciprocal { Record, Settings, Slots }

fn with_ann(settings: Settings) -> Slots<Text> {
  var slots = Slots<Text>.new(settings)
  slots.join("ann")
  slots
}

fn ann(slots: Slots<Text>) -> Record { slots.record("ann") else panic("Ann has joined") }

// Plays rounds in which Ann, who is alone, gives 1,000 for what she asks, and won't take less.
// Returns her offers, with a ? after each trial.
fn run(edit slots: Slots<Text>, rounds: Int, asks: Int) -> List<Text> {
  var played = List<Text>()
  for _ in 0..rounds {
    for offer in slots.next_round(100) {
      (given, received) = if offer.amount >= asks { (offer.amount, 1000) } else { (0, 0) }
      slots.report("ann", given, received)
      played.push("{offer.amount}{if offer.is_trial { "?" } else { "" }}")
    }
  }

  played
}

test "a cut that a partner turns down is undone" {
  var slots = with_ann(Settings { first_offer: 10, weigh_returns: each(false, true) })
  expect run(edit slots, 5, asks: 10) == ["10?", "10?", "10?", "9", "9"]
  expect run(edit slots, 40, asks: 10).all(offer => offer == "10")
  expect run(edit slots, 3, asks: 10) == ["9", "9", "10"]
}

test "a partner that turns down everything has its cut undone, and is never raised" {
  var slots = with_ann(Settings { first_offer: 10 })
  expect run(edit slots, 3, asks: 10) == ["10?", "10?", "10?"]
  expect run(edit slots, 8, asks: 101) == ["9", "9", "10", "10", "10", "10", "10", "10"]
  for _ in 0..3000 {
    expect run(edit slots, 1, asks: 101) == ["10?"] and ann(slots).asking_level() == 10
  }
}
