// Makes slots in which each peer has joined and made a gift, so that it's a partner at 10 units.
fn with_gifts(gifts: [(Str, Units)]) -> Slots<Text> {
  var slots = Slots<Text>.new(Settings { first_offer: 10 })
  for (peer, gift) in gifts {
    slots.join(peer)
    slots.report(peer, given: 0, received: gift)
  }

  slots
}

// Plays a round in which each offer is given in full, and only the generous peers give back.
// Returns its offers as text.
fn play(edit slots: Slots<Text>, capacity: Units, generous: [Str] = []) -> Text {
  offers = slots.next_round(capacity)
  for offer in offers {
    slots.report(
      offer.peer,
      given: offer.amount,
      received: if generous.has(offer.peer) { 30 } else { 0 },
    )
  }

  offers.map(offer => "{offer.peer}={offer.amount}").join(" ")
}

fn level_of(slots: Slots<Text>, peer: Str) -> Int? { slots.record(peer)?.asking_level() }

fn return_of(slots: Slots<Text>, peer: Str) -> Int? { slots.record(peer)?.expected_return() }

test "there are no offers without peers or without capacity" {
  var nobody = with_gifts([]), somebody = with_gifts([("ann", 5)])
  expect play(edit nobody, 100) == "" and play(edit somebody, 0) == ""
}

test "partners come in order of return per unit" {
  var slots = with_gifts([("ann", 5), ("bo", 50), ("cy", 20)])
  expect play(edit slots, 100) == "bo=10 cy=10 ann=10"
}

test "a steady partner is offered less, and one that stops is offered more" {
  var slots = with_gifts([("ann", 30), ("bo", 30)])
  for _ in 0..3 { _ = play(edit slots, 100, ["ann"]) }
  expect play(edit slots, 100) == "ann=9 bo=12"
}

test "a partner isn't offered more when most of its offer never reached it" {
  var slots = with_gifts([("ann", 30), ("bo", 30)])
  for _ in 0..3 {
    _ = slots.next_round(100)
    slots.report("ann", given: 5, received: 0)
    slots.report("bo", given: 6, received: 0)
  }

  expect level_of(slots, "ann") == 10 and level_of(slots, "bo") == 12
}

test "reports within a round add up" {
  var slots = with_gifts([("ann", 5), ("ann", 7)])
  _ = slots.next_round(100)
  expect return_of(slots, "ann") == 12
}

test "a refused report changes nothing" {
  var slots = with_gifts([("ann", 5)])
  before = copy slots
  expect slots.report("bo", given: 1, received: 1) fails :unknown_peer
  expect slots.report("ann", given: 1, received: Int.max_value()) fails :total_too_large
  expect slots == before
}

test "a peer that leaves gets no offer, and comes back to its record" {
  var slots = with_gifts([("ann", 30)])
  for _ in 0..3 { _ = play(edit slots, 100, ["ann"]) }
  slots.leave("ann")
  expect play(edit slots, 100) == "" and not slots.is_connected("ann")
  slots.join("ann")
  expect play(edit slots, 100) == "ann=9" and return_of(slots, "ann") == 30
}

test "reconnecting doesn't hide a round without a return" {
  var slots = with_gifts([("ann", 30)])
  _ = play(edit slots, 100)
  slots.leave("ann")
  slots.join("ann")
  _ = play(edit slots, 100)
  expect return_of(slots, "ann") == 15
}

test "a stranger that leaves gets no record" {
  var slots = with_gifts([])
  slots.leave("ann")
  expect slots.record("ann") is none
}
