// Makes slots in which each peer has joined and made a gift, so that it's a partner.
fn with_gifts(
  gifts: [(Str, Units)],
  settings: Settings = Settings { first_offer: 10 },
) -> Slots<Text> {
  var slots = Slots<Text>.new(settings)
  for (peer, gift) in gifts {
    slots.join(peer)
    slots.report(peer, given: 0, received: gift)
  }

  slots
}

fn with_strangers(peers: [Str]) -> Slots<Text> {
  var slots = Slots<Text>.new(Settings { first_offer: 10 })
  for peer in peers { slots.join(peer) }
  slots
}

// Plays a round in which each offer is given in full, and only the generous peers give back.
// Returns its offers as text, with a ? after the trial.
fn play(edit slots: Slots<Text>, capacity: Units, generous: [Str] = []) -> Text {
  offers = slots.next_round(capacity)
  for offer in offers {
    slots.report(
      offer.peer,
      given: offer.amount,
      received: if generous.has(offer.peer) { 30 } else { 0 },
    )
  }

  offers
    .map(offer => "{offer.peer}={offer.amount}{if offer.is_trial { "?" } else { "" }}")
    .join(" ")
}

fn level_of(slots: Slots<Text>, peer: Str) -> Int? { slots.record(peer)?.asking_level() }

fn return_of(slots: Slots<Text>, peer: Str) -> Int? { slots.record(peer)?.expected_return() }

test "there are no offers without peers or without capacity" {
  var nobody = with_gifts([]), somebody = with_gifts([("ann", 5)])
  expect play(edit nobody, 100) == "" and play(edit somebody, 0) == ""
}

test "partners come in order of return per unit" {
  var slots = with_gifts([("ann", 5), ("bo", 50), ("cy", 20)])
  expect play(edit slots, 100) == "bo=10 cy=10 ann=10"
}

test "a steady partner is offered less, and one that stops is offered more" {
  var slots = with_gifts([("ann", 30), ("bo", 30)])
  for _ in 0..3 { _ = play(edit slots, 100, ["ann"]) }
  expect play(edit slots, 100) == "ann=9 bo=12"
}

test "the settings say when raises come, and how large they are" {
  settings = Settings { first_offer: 10, stop_rounds: 3, raise_percent: 50 }
  var slots = with_gifts([("ann", 30)], settings), rounds = List<Text>()
  for _ in 0..7 { rounds.push(play(edit slots, 100)) }
  expect rounds == ["ann=10", "ann=10", "ann=10", "ann=15", "ann=15", "ann=15", "ann=23"]
}

test "a partner that's silent for memory_rounds gets only trials" {
  memory_rounds = each(1, 3, 12)
  var slots = with_gifts([("ann", 30)], Settings { first_offer: 10, memory_rounds })
  for _ in 0..memory_rounds { expect not play(edit slots, 1000).ends_with("?") }
  for _ in 0..20 { expect play(edit slots, 1000).ends_with("?") }
}

test "a partner isn't offered more when most of its offer never reached it" {
  var slots = with_gifts([("ann", 30), ("bo", 30)])
  for _ in 0..3 {
    _ = slots.next_round(100)
    slots.report("ann", given: 5, received: 0)
    slots.report("bo", given: 6, received: 0)
  }

  expect level_of(slots, "ann") == 10 and level_of(slots, "bo") == 12
}

test "a small gift doesn't cost a good partner its place" {
  var slots = with_gifts([("ann", 30), ("bo", 5)])
  for _ in 0..10 {
    _ = slots.next_round(0)
    slots.report("ann", given: 0, received: 1)
  }

  expect play(edit slots, 15) == "ann=10 bo=5?"
}

test "reports within a round add up" {
  var slots = with_gifts([("ann", 5), ("ann", 7)])
  _ = slots.next_round(100)
  expect return_of(slots, "ann") == 12
}

test "a refused report changes nothing" {
  var slots = with_gifts([("ann", 5)])
  slots.report("ann", given: 1, received: 0)
  before = copy slots
  expect slots.report("bo", given: 1, received: 1) fails :unknown_peer
  expect slots.report("ann", given: 1, received: Int.max_value()) fails :total_too_large
  expect slots.report("ann", given: Int.max_value(), received: 1) fails :total_too_large
  expect slots == before
}

test "a peer that leaves gets no offer, and comes back to its record" {
  var slots = with_gifts([("ann", 30)])
  for _ in 0..3 { _ = play(edit slots, 100, ["ann"]) }
  slots.leave("ann")
  expect play(edit slots, 100) == "" and not slots.is_connected("ann")
  slots.join("ann")
  expect play(edit slots, 100) == "ann=9" and return_of(slots, "ann") == 30
}

test "reconnecting doesn't hide a round without a return" {
  var slots = with_gifts([("ann", 30)])
  _ = play(edit slots, 100)
  slots.leave("ann")
  slots.join("ann")
  _ = play(edit slots, 100)
  expect return_of(slots, "ann") == 15
}

test "the last answer is the latest offer for which the peer gave something" {
  var slots = with_gifts([("ann", 90)])
  expect play(edit slots, 100, ["ann"]) == "ann=10" and slots.record("ann")?.last_answer is none

  // Her return is now 60, which is more than the 30 that she gave.
  _ = play(edit slots, 100)
  expect slots.record("ann")?.last_answer == Answer { price: 10, worth: 60 }

  // Silence, a gift without an offer and reconnecting all leave it alone.
  _ = play(edit slots, 0)
  slots.report("ann", given: 0, received: 5)
  slots.leave("ann")
  slots.join("ann")
  expect play(edit slots, 4) == "ann=4?"
  expect slots.record("ann")?.last_answer == Answer { price: 10, worth: 60 }

  slots.report("ann", given: 0, received: 200)
  _ = play(edit slots, 0)
  expect slots.record("ann")?.last_answer == Answer { price: 4, worth: 200 }
}

test "a stranger that leaves gets no record" {
  var slots = with_gifts([])
  slots.leave("ann")
  expect slots.record("ann") is none
}

// Plays some rounds in which nobody gives back, and lists who was on trial in each.
fn tried_in(edit slots: Slots<Text>, rounds: Int) -> Text {
  var names = List<Text>()
  for _ in 0..rounds {
    for offer in slots.next_round(100) {
      if offer.is_trial { names.push(offer.peer) }
    }
  }

  names.join(" ")
}

test "strangers take turns, each for a full term" {
  var slots = with_strangers(["ann", "bo"])
  expect tried_in(edit slots, 9) == "ann ann ann bo bo bo ann ann ann"
}

test "a newcomer goes behind those who were already waiting" {
  var slots = with_strangers(["ann", "bo"])
  expect tried_in(edit slots, 4) == "ann ann ann bo"
  slots.join("cy")
  expect tried_in(edit slots, 9) == "bo bo ann ann ann cy cy cy bo"
}

test "a stranger that gives back becomes a partner when its term is over" {
  var slots = with_strangers(["ann", "bo"])
  for _ in 0..3 { expect play(edit slots, 100, ["ann"]) == "ann=10?" }
  expect play(edit slots, 100) == "ann=9 bo=10?"
}

test "partners can't crowd out the trial slot" {
  var slots = with_gifts([("cy", 0), ("ann", 90), ("bo", 80), ("di", 70), ("ed", 60)])
  expect play(edit slots, 40) == "ann=10 bo=10 di=10 cy=10?"
}

test "what the trial doesn't need goes to partners" {
  var slots = Slots<Int>.new(Settings { first_offer: 10 })
  for peer in 0..200 {
    slots.join(peer)
    slots.report(peer, given: 0, received: 30)
  }

  offers = slots.next_round(1000)
  expect offers.size == 100 and offers.count(offer => offer.is_trial) == 1
}

test "leaving ends a trial, and rejoining doesn't win it back" {
  var slots = with_strangers(["ann", "bo"])
  expect tried_in(edit slots, 1) == "ann"
  slots.leave("ann")
  slots.join("ann")
  expect tried_in(edit slots, 4) == "bo bo bo ann"
}

test "a waiting peer keeps its place in line when it reconnects" {
  var slots = with_strangers(["ann", "bo", "cy"])
  slots.leave("bo")
  expect tried_in(edit slots, 4) == "ann ann ann cy"
  slots.join("bo")
  expect tried_in(edit slots, 3) == "cy cy bo"
}

test "a trial shrinks with capacity, and pauses while there's none" {
  var slots = with_strangers(["ann", "bo"])
  rounds = [100, 0, 0, 1, 100, 100].map(capacity => play(edit slots, capacity))
  expect rounds == ["ann=10?", "", "", "ann=1?", "ann=10?", "bo=10?"]
}

test "a free rider is offered more than the saved share ever more rarely" {
  var slots = with_strangers(["ann"]), generous_trials = List<Int>()
  for trial in 1..=40 {
    for _ in 0..3 {
      amount = slots.next_round(100)[0].amount
      slots.report("ann", given: amount, received: 0)
      if amount > 20 { generous_trials.push_unique(trial) }
    }
  }

  expect generous_trials == [2, 4, 8, 16, 32]
}

test "a free rider that starts to give becomes a partner at what it was offered" {
  var slots = with_strangers(["ann"])
  for _ in 0..60 { _ = play(edit slots, 100) }
  expect level_of(slots, "ann") == 160
  expect play(edit slots, 100, ["ann"]) == "ann=20?"
  for _ in 0..2 { _ = play(edit slots, 100, ["ann"]) }
  expect play(edit slots, 100) == "ann=20"
}
