// Laws about several calls. This file has no "pub module" line, so users can't import it.

import ./reciprocal { Record, Settings, Slots, Units }

pub type Call = join(Text) | leave(Text) | report(Text, Units, Units) | next_round(Units)

// Whatever else happens, a peer that doesn't leave gets each round that its trial is owed, in the
// first rounds that have any capacity. Returns true if it did, or the calls ran out first.
pub fn trial_lasts_its_term(edit slots: Slots<Text>, calls: [Call]) -> Bool {
  claim result

  trial = copy slots.trial else return true
  var owed: Int = trial.rounds_left
  for call in calls {
    invariant slots.trial is some(now) and now.peer == trial.peer and now.rounds_left == owed

    match call {
      :join(peer) => slots.join(peer)
      :leave(peer) => if peer != trial.peer { slots.leave(peer) }
      :report(peer, given, received) => slots.report(peer, given, received) catch _ {}
      :next_round(capacity) => {
        offers = slots.next_round(capacity)
        if capacity == 0 { continue }
        if not offers.any(offer => offer.is_trial and offer.peer == trial.peer) { return false }
        owed -= 1
        if owed == 0 { break }
      }
    }
  }

  true
}

// Leaving and joining again puts every record back exactly as it was.
pub fn reconnect(edit slots: Slots<Text>, peer: Text) {
  require slots.is_connected(peer)

  claim every anyone: Text { identical(slots.record(anyone), (old slots).record(anyone)) }

  slots.leave(peer)
  slots.join(peer)
}

// Being away when a round ends doesn't change what's learned from it.
pub proof fn absence_hides_nothing(record: Record, settings: Settings) {
  claim if record.with_connection(false).after_round(settings) returns away {
    if record.with_connection(true).after_round(settings) returns here {
      identical(away.with_connection(true), here)
    }
  }
}
