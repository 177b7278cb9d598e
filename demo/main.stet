// Shares 100 units a round among six made-up peers, and prints what each is offered.

import reciprocal { Offer, Settings, Slots }

const capacity = 100

// A peer gives back a fixed amount whenever it gets what it asks. The package is told neither.
data Peer { name: Text, asks: Int, gives: Int }

const peers: List<Peer> = [
  Peer { name: "leech", asks: 1, gives: 0 },
  Peer { name: "ann", asks: 6, gives: 40 },
  Peer { name: "bo", asks: 25, gives: 90 },
  Peer { name: "cy", asks: 35, gives: 70 },
  Peer { name: "dear", asks: 30, gives: 10 },
  Peer { name: "mooch", asks: 1, gives: 0 },
]

fn main() {
  var slots = Slots<Text>.new(Settings { first_offer: 15 })
  for peer in peers { slots.join(peer.name) }

  print_row("round", peers.map(peer => peer.name) + ["back"])
  for round in 1..=200 {
    offers = slots.next_round(capacity)
    var total_received = 0
    for offer in offers {
      received = exchange(offer.peer, offer.amount)
      slots.report(offer.peer, given: offer.amount, received)
      total_received += received
    }

    if round % 20 == 0 or round is 1 | 5 | 10 {
      print_row("{round}", peers.map(peer => cell(offers, peer.name)) + ["{total_received}"])
    }
  }

  print_row("asks", peers.map(peer => if peer.gives > 0 { "{peer.asks}" } else { "-" }))
  print_row("gives", peers.map(peer => "{peer.gives}"))
  Console.print("A ? marks the trial slot.")
}

// Stands in for the network. Returns what the peer gives back.
fn exchange(name: Str, amount: Int) -> Int {
  peer = peers.first_where(peer => peer.name == name) else panic("only these peers have joined")
  if amount >= peer.asks { peer.gives } else { 0 }
}

fn cell(offers: [Offer<Text>], name: Str) -> Text {
  offer = offers.first_where(offer => offer.peer == name) else return "."
  if offer.is_trial { "?{offer.amount}" } else { "{offer.amount}" }
}

fn print_row(label: Str, cells: [Text]) {
  Console.print(label.pad_start(5) + cells.map(cell => cell.pad_start(7)).join(""))
}
