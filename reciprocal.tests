import sim
import tasks
import ./tests/helpers { defaults, nothing, play, record_of, run, shown, with_gifts, with_peers }

fn ann_gives_30(offer: Offer<Text>) -> Units {
  if offer.peer == "ann" { 30 } else { 0 }
}

fn bo_gives_30(offer: Offer<Text>) -> Units {
  if offer.peer == "bo" { 30 } else { 0 }
}

test "there are no offers without peers or without capacity" {
  var nobody = with_peers([]), somebody = with_gifts([("ann", 5)])
  expect play(edit nobody, 100, nothing) == "" and play(edit somebody, 0, nothing) == ""
}

test "partners come in order of return per unit" {
  var slots = with_gifts([("ann", 5), ("bo", 50), ("cy", 20)])
  expect play(edit slots, 100, nothing) == "bo=10 cy=10 ann=10"
}

test "a steady partner is offered less, and one that stops is offered more" {
  var slots = with_gifts([("ann", 30), ("bo", 30)])
  _ = run(edit slots, 3, 100, ann_gives_30)
  expect play(edit slots, 100, nothing) == "ann=9 bo=12"
}

test "the settings say when raises come, and how large they are" {
  settings = Settings { first_offer: 10, stop_rounds: 3, raise_percent: 50 }
  var slots = with_gifts([("ann", 30)], settings)
  rounds = run(edit slots, 7, 100, nothing)
  expect rounds == ["ann=10", "ann=10", "ann=10", "ann=15", "ann=15", "ann=15", "ann=23"]
}

test "a partner that's silent for memory_rounds gets only trials" {
  memory_rounds = each(1, 3, 12)
  var slots = with_gifts([("ann", 30)], Settings { first_offer: 10, memory_rounds })
  for _ in 0..memory_rounds { expect not play(edit slots, 1000, nothing).ends_with("?") }
  for _ in 0..20 { expect play(edit slots, 1000, nothing).ends_with("?") }
}

test "a partner isn't offered more when most of its offer never reached it" {
  var slots = with_gifts([("ann", 30), ("bo", 30)])
  for _ in 0..3 {
    _ = slots.next_round(100)
    slots.report("ann", given: 5, received: 0)
    slots.report("bo", given: 6, received: 0)
  }

  expect record_of(slots, "ann").asking_level() == 10
  expect record_of(slots, "bo").asking_level() == 12
}

test "a small gift doesn't cost a good partner its place" {
  var slots = with_gifts([("ann", 30), ("bo", 5)])
  for _ in 0..10 {
    _ = slots.next_round(0)
    slots.report("ann", given: 0, received: 1)
  }

  expect play(edit slots, 15, nothing) == "ann=10 bo=5?"
}

test "reports within a round add up" {
  var slots = with_gifts([("ann", 5), ("ann", 7)])
  _ = slots.next_round(100)
  expect record_of(slots, "ann").expected_return() == 12
}

test "a refused report changes nothing" {
  var slots = with_gifts([("ann", 5)])
  slots.report("ann", given: 1, received: 0)
  before = copy slots
  expect slots.report("bo", given: 1, received: 1) fails :unknown_peer
  expect slots.report("ann", given: 1, received: Int.max_value()) fails :total_too_large
  expect slots.report("ann", given: Int.max_value(), received: 1) fails :total_too_large
  expect slots == before
}

test "a negative capacity or amount panics" {
  (capacity, given, received) = each((-1, 0, 0), (100, -1, 0), (100, 0, -1))
  sim.allow_panics(1)
  expect tasks.isolated(() => {
    var slots = with_peers(["ann"])
    _ = slots.next_round(capacity)
    slots.report("ann", given, received) catch _ {}
  }) fails tasks.StopReport { .. }
}

test "a setting that's out of range panics" {
  (first_offer, min_offer, trial_percent) = each((0, 1, 20), (10, 11, 20), (10, 1, 0), (10, 1, 101))
  sim.allow_panics(1)
  expect tasks.isolated(() => {
    _ = with_peers([], Settings { first_offer, min_offer, trial_percent })
  }) fails tasks.StopReport { .. }
}

test "each failure says what went wrong" {
  expect "{ReportError.unknown_peer}" == "the peer has never joined"
  expect "{ReportError.total_too_large}" == "the peer's total for this round doesn't fit in an Int"
  expect "{SuspendError.unknown_peer}" == "the peer has never joined"
  expect "{SuspendError.on_trial}" == "the peer is owed more rounds of its trial"
}

test "a peer that leaves gets no offer, and comes back to its record" {
  var slots = with_gifts([("ann", 30)])
  _ = run(edit slots, 3, 100, ann_gives_30)
  slots.leave("ann")
  expect play(edit slots, 100, nothing) == "" and not slots.is_connected("ann")
  slots.join("ann")
  expect play(edit slots, 100, nothing) == "ann=9"
  expect record_of(slots, "ann").expected_return() == 30
}

test "reconnecting doesn't hide a round without a return" {
  var slots = with_gifts([("ann", 30)])
  _ = play(edit slots, 100, nothing)
  slots.leave("ann")
  slots.join("ann")
  _ = play(edit slots, 100, nothing)
  expect record_of(slots, "ann").expected_return() == 15
}

test "the last answer is the latest offer for which the peer gave something" {
  var slots = with_gifts([("ann", 90)])
  expect play(edit slots, 100, ann_gives_30) == "ann=10"
  expect slots.record("ann")?.last_answer is none

  // Her return is now 60, which is more than the 30 that she gave.
  _ = play(edit slots, 100, nothing)
  expect slots.record("ann")?.last_answer == Answer { price: 10, worth: 60 }

  // Silence, a gift without an offer and reconnecting all leave it alone.
  _ = play(edit slots, 0, nothing)
  slots.report("ann", given: 0, received: 5)
  slots.leave("ann")
  slots.join("ann")
  expect play(edit slots, 4, nothing) == "ann=4?"
  expect slots.record("ann")?.last_answer == Answer { price: 10, worth: 60 }

  slots.report("ann", given: 0, received: 200)
  _ = play(edit slots, 0, nothing)
  expect slots.record("ann")?.last_answer == Answer { price: 4, worth: 200 }
}

test "an answer to a trial below min_offer sets the last price, and cuts the level to min_offer" {
  var slots = with_peers(["ann"], Settings { ..defaults, min_offer: 5, trial_rounds: 1 })
  expect play(edit slots, 3, ann_gives_30) == "ann=3?"

  // From here on, nothing is given or received.
  for offers in ["ann=5", "ann=5", "ann=10"] {
    expect shown(slots.next_round(100)) == offers
    expect record_of(slots, "ann").last_answer == Answer { price: 3, worth: 30 }
  }
}

test "a stranger that leaves gets no record" {
  var slots = with_peers([])
  slots.leave("ann")
  expect slots.record("ann") is none
}

// Plays some rounds in which nobody gives back, and lists who was on trial in each.
fn tried_in(edit slots: Slots<Text>, rounds: Int) -> Text {
  var names = List<Text>()
  for _ in 0..rounds {
    for offer in slots.next_round(100) {
      if offer.is_trial { names.push(offer.peer) }
    }
  }

  names.join(" ")
}

test "strangers take turns, each for a full term" {
  var slots = with_peers(["ann", "bo"])
  expect tried_in(edit slots, 9) == "ann ann ann bo bo bo ann ann ann"
}

test "a newcomer goes behind those who were already waiting" {
  var slots = with_peers(["ann", "bo"])
  expect tried_in(edit slots, 4) == "ann ann ann bo"
  slots.join("cy")
  expect tried_in(edit slots, 9) == "bo bo ann ann ann cy cy cy bo"
}

test "a stranger that gives back becomes a partner when its term is over" {
  var slots = with_peers(["ann", "bo"])
  for _ in 0..3 { expect play(edit slots, 100, ann_gives_30) == "ann=10?" }
  expect play(edit slots, 100, nothing) == "ann=9 bo=10?"
}

test "partners can't crowd out the trial slot" {
  var slots = with_gifts([("cy", 0), ("ann", 90), ("bo", 80), ("di", 70), ("ed", 60)])
  expect play(edit slots, 40, nothing) == "ann=10 bo=10 di=10 cy=10?"
}

test "what the trial doesn't need goes to partners" {
  var slots = Slots<Int>.new(Settings { first_offer: 10 })
  for peer in 0..200 {
    slots.join(peer)
    slots.report(peer, given: 0, received: 30)
  }

  offers = slots.next_round(1000)
  expect offers.size == 100 and offers.count(offer => offer.is_trial) == 1
}

test "leaving ends a trial, and rejoining doesn't win it back" {
  var slots = with_peers(["ann", "bo"])
  expect tried_in(edit slots, 1) == "ann"
  slots.leave("ann")
  slots.join("ann")
  expect tried_in(edit slots, 4) == "bo bo bo ann"
}

test "a waiting peer keeps its place in line when it reconnects" {
  var slots = with_peers(["ann", "bo", "cy"])
  slots.leave("bo")
  expect tried_in(edit slots, 4) == "ann ann ann cy"
  slots.join("bo")
  expect tried_in(edit slots, 3) == "cy cy bo"
}

test "a trial shrinks with capacity, and pauses while there's none" {
  var slots = with_peers(["ann", "bo"])
  rounds = [100, 0, 0, 1, 100, 100].map(capacity => play(edit slots, capacity, nothing))
  expect rounds == ["ann=10?", "", "", "ann=1?", "ann=10?", "bo=10?"]
}

test "a free rider is offered more than the saved share ever more rarely" {
  var slots = with_peers(["ann"]), generous_trials = List<Int>()
  for trial in 1..=40 {
    for _ in 0..3 {
      amount = slots.next_round(100)[0].amount
      slots.report("ann", given: amount, received: 0)
      if amount > 20 { generous_trials.push_unique(trial) }
    }
  }

  expect generous_trials == [2, 3, 4, 8, 16, 32]
}

test "a stranger is offered its asking level in its next trial after capacity opens up" {
  var slots = with_peers(["bo"], Settings { first_offer: 30 })
  _ = run(edit slots, 1600, 20, nothing)
  expect [100; 3].map(capacity => play(edit slots, capacity, nothing))
    == ["bo=20?", "bo=20?", "bo=30?"]
}

test "a trial uses spare capacity for its whole term if that makes its first offer the largest yet" {
  var slots = with_peers(["cy"])
  terms = [[10, 10, 20], [20, 40, 40], [80, 80, 100], [100; 3], [20; 3], [20; 3], [20; 3], [100; 3]]
  for term in terms {
    for amount in term { expect play(edit slots, 100, nothing) == "cy={amount}?" }
  }
}

test "a gift doesn't restart the count of trials, and still clears the way for a step up" {
  var slots = with_peers(["ann"], Settings { first_offer: 200, trial_rounds: 2 })
  for _ in 0..4 { expect play(edit slots, 100, nothing) == "ann=100?" }
  expect play(edit slots, 100, nothing) == "ann=20?"

  // She makes a gift while her 3rd trial is paused, and the rest of it still isn't a full turn.
  _ = play(edit slots, 0, nothing)
  slots.report("ann", given: 0, received: 1)
  expect play(edit slots, 100, nothing) == "ann=20?"

  // Her 4th is, and her 5th offers more than any since the gift.
  rounds = [50, 50, 100, 100, 100].map(capacity => play(edit slots, capacity, nothing))
  expect rounds == ["ann=50?", "ann=50?", "ann=100?", "ann=100?", "ann=20?"]
}

test "the offer that a peer last answered isn't among those that a trial has to pass" {
  var slots = with_peers(["ann"], Settings { first_offer: 90, trial_rounds: 1 })
  expect play(edit slots, 100, ann_gives_30) == "ann=90?"
  rounds = [50, 50, 100].map(capacity => play(edit slots, capacity, nothing))
  expect rounds == ["ann=50?", "ann=50?", "ann=90?"]
}

test "a trial whose first offer is the largest yet makes no partner give way" {
  // Ann's return becomes 16, and her last rate 30 for 90. Bo comes in between the two.
  var slots = with_gifts([("ann", 2)], Settings { first_offer: 90, trial_rounds: 1 })
  expect play(edit slots, 120, ann_gives_30) == "ann=90"
  for _ in 0..2 { expect play(edit slots, 50, nothing) == "ann=50?" }
  slots.join("bo")
  slots.report("bo", given: 0, received: 20)

  // Her 3rd trial only gets what Bo leaves, and he gives way to her 4th.
  expect play(edit slots, 160, bo_gives_30) == "bo=90 ann=70?"
  expect play(edit slots, 160, bo_gives_30) == "ann=90?"
}

test "a free rider that starts to give becomes a partner at what it was offered" {
  var slots = with_peers(["ann"])
  _ = run(edit slots, 60, 100, nothing)
  expect record_of(slots, "ann").asking_level() == 160
  expect play(edit slots, 100, ann_gives_30) == "ann=20?"
  _ = run(edit slots, 2, 100, ann_gives_30)
  expect play(edit slots, 100, nothing) == "ann=20"
}

// Ann is alone for two rounds, and only gives in the first. The others then join with a gift, and
// give as much for each offer. Returns the offers of round 3 and those after it, at each capacity.
fn after_ann_stops(ann_gives: Units, others: [(Str, Units)], capacities: [Units]) -> List<Text> {
  var slots = with_peers(["ann"], Settings {
    first_offer: 40,
    trial_rounds: 1,
    memory_rounds: 1,
    steady_rounds: 100,
    stop_rounds: 100,
  })

  expect play(edit slots, 100, _ => ann_gives) == "ann=40?"
  expect play(edit slots, 100, nothing) == if ann_gives > 0 { "ann=40" } else { "ann=40?" }
  for (peer, gift) in others {
    slots.join(peer)
    slots.report(peer, given: 0, received: gift)
  }

  gifts = Map.of_pairs(others)
  capacities.map(capacity => play(edit slots, capacity, offer => gifts.get(offer.peer) else 0))
}

test "a partner gives way in a better peer's 1st, 2nd and 4th trial since it answered" {
  way = "bo=40 ann=40?"
  no_way = "bo=40 cy=40 ann=20?"
  expect after_ann_stops(400, [("bo", 80), ("cy", 40)], [100; 5]) == [way, way, no_way, way, no_way]
}

test "the worst partner gives way, and not the latest" {
  expect after_ann_stops(400, [("bo", 40), ("cy", 800)], [100]) == ["cy=40 ann=40?"]
}

test "nobody gives way to a peer that only ties, or has never answered" {
  (ann_gives, bo_gives, cy_gives) = each((400, 400, 400), (0, 80, 40))
  rounds = after_ann_stops(ann_gives, [("bo", bo_gives), ("cy", cy_gives)], [100; 5])
  expect rounds == List.filled(5, "bo=40 cy=40 ann=20?")
}

test "nobody gives way if the trial has enough without that" {
  expect after_ann_stops(400, [("bo", 80), ("cy", 40)], [120]) == ["bo=40 cy=40 ann=40?"]
}

test "a gift can lift a last rate, so that a partner gives way to a peer that answered with 1" {
  settings = Settings { first_offer: 40, min_offer: 40, trial_rounds: 1, memory_rounds: 2 }
  var slots = with_peers(["ann", "eve"], settings)
  expect play(edit slots, 0, nothing) == ""
  slots.report("ann", given: 0, received: 100)
  slots.report("eve", given: 0, received: 1000)
  expect play(edit slots, 50, offer => if offer.peer == "eve" { 1 } else { 0 }) == "eve=40 ann=10?"
  expect run(edit slots, 2, 50, nothing) == ["eve=40 ann=10?", "eve=40?"]
  expect record_of(slots, "eve").last_answer == Answer { price: 40, worth: 501 }
}

// Ann has answered 50 with 500, and then asks 100. Each of the others has answered a trial at
// its own price. Returns the offers as Ann's first trial begins.
fn with_ann_outbid(others: [(Str, Positive, Units)], capacity: Units) -> Text {
  var slots = Slots<Text>.new(Settings {
    first_offer: 50,
    trial_rounds: 1,
    stop_rounds: 1,
    raise_percent: 100,
  })

  for (peer, price, gives) in others {
    slots.join(peer)
    expect play(edit slots, price, _ => gives) == "{peer}={price}?"
    slots.leave(peer)
  }

  slots.join("ann")
  _ = slots.next_round(50)
  slots.report("ann", given: 50, received: 500)
  expect play(edit slots, 100, nothing) == "ann=50"
  for (peer, _, _) in others { slots.join(peer) }
  shown(slots.next_round(capacity))
}

test "a trial that partners give way to gets just its last price, and the rest is used" {
  // Cy and then Bo give way, which leaves enough for Cy after all.
  offers = with_ann_outbid([("al", 20, 900), ("bo", 30, 60), ("cy", 5, 5)], 80)
  expect offers == "al=20 ann=50? cy=5"
}

test "nobody gives way if all of the poorer partners wouldn't free enough" {
  expect with_ann_outbid([("al", 40, 900), ("bo", 10, 10)], 89) == "al=40 bo=10 ann=39?"
  expect with_ann_outbid([("al", 40, 900), ("bo", 10, 10)], 90) == "al=40 ann=50?"
}
