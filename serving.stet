// The steps by which `next_round` makes its offers.

part of reciprocal

fn Slots.serve_partners(edit self, budget: Units) -> List<Offer<Id>> {
  var offers = List<Offer<Id>>()
  for bid in accept_best(@open_bids(), budget) {
    @records[bid.peer].offer = bid.asking_level
    offers.push(Offer { peer: bid.peer, amount: bid.asking_level, is_trial: false })
  }

  offers
}

// A peer on trial makes no bid, since its term has to run out before it can be a partner.
fn Slots.open_bids(self) -> List<Bid<Id>> {
  var bids = List<Bid<Id>>()
  for peer, record in @records {
    if record.is_waiting() and record.expected_return() > 0 and not @is_on_trial(peer) {
      bids.push(Bid {
        peer,
        expected_return: record.expected_return(),
        asking_level: record.asking_level(),
      })
    }
  }

  bids
}

fn Slots.is_on_trial(self, peer: Id) -> Bool { @trial is some(trial) and trial.peer == peer }

fn Slots.start_trial(edit self) {
  peer = @longest_waiting() else return
  @records[peer].trials_since_return += 1
  @trial = Trial { peer, rounds_left: @settings.trial_rounds }
}

// A tie goes to the peer that joined first.
fn Slots.longest_waiting(self) -> Id? {
  claim if result is some(peer) { @records.get(peer) is some(chosen) and chosen.is_waiting() }
  claim every _, record in @records {
    if record.is_waiting() {
      result is some(peer) and @records[peer].rounds_waited >= record.rounds_waited
    }
  }

  var longest: Id? = none, most_rounds = -1
  for peer, record in @records {
    invariant if longest is some(leader) {
      @records.get(leader) is some(chosen)
        and chosen.is_waiting()
        and chosen.rounds_waited == most_rounds
    } else {
      most_rounds == -1
    }

    invariant every seen, other in @records {
      _rest.has(seen) or not other.is_waiting() or other.rounds_waited <= most_rounds
    }

    if record.is_waiting() and record.rounds_waited > most_rounds {
      longest = peer
      most_rounds = record.rounds_waited
    }
  }

  longest
}

fn Slots.serve_trial(edit self, saved: Positive, spare: Units) -> Offer<Id>? {
  Trial { peer, rounds_left } = try @trial.take()
  edit record = @records[peer]
  record.offer =
    min(record.asking_level(), if record.may_use_spare() { saved + spare } else { saved })
  if rounds_left > 1 { @trial = Trial { peer, rounds_left: rounds_left - 1 } }
  Offer { peer, amount: record.offer, is_trial: true }
}
