// Chooses which peers to serve from what they give back. It learns the least that each one will
// reciprocate, and saves a slot to try strangers.
//
// Call `join` and `leave` as peers come and go, `next_round` to get a round's offers, and `report`
// to say what was given and received in it.

pub module

import ./fill { Bid, accept_best }
import ./record as records
import ./settings as options

pub type Percent = options.Percent

pub type Units = options.Units
pub type Positive = options.Positive
pub type Settings = options.Settings
pub type Record = records.Record

// How much to give a peer in this round.
pub data Offer<Id: Key + Copy + Owned> { peer: Id, amount: Positive }

pub type ReportError = unknown_peer | total_too_large

pub ReportError is Shown {
  fn text(self) -> Text {
    match self {
      :unknown_peer => "the peer has never joined"
      :total_too_large => "the peer's total for this round doesn't fit in an Int"
    }
  }
}

// Id is whatever identifies a peer from one connection to the next, such as its public key.
pub type Slots<Id: Key + Copy + Owned> {
  pub readonly settings: Settings,
  // Nothing is ever removed, so these are in the order that the peers first joined.
  records: Map<Id, Record>,
}

pub fn Slots.new(settings: Settings) -> Slots<Id> { Slots { settings, records: Map() } }

// Returns what's known about a peer, even one that has left, or none if it has never joined.
pub fn Slots.record(self, peer: Id) -> read Record? { @records.get(peer) }

pub fn Slots.is_connected(self, peer: Id) -> Bool {
  @records.get(peer) is some(record) and record.is_connected
}

// Makes a peer available from the next round on. One that has been here before keeps its record.
pub fn Slots.join(edit self, peer: Id) {
  @records.get_or_insert(peer, Record.new(@settings)).is_connected = true
}

// Stops making offers to a peer, and keeps its record. It does nothing if the peer isn't connected.
pub fn Slots.leave(edit self, peer: Id) {
  if edit @records.get(peer) is some(record) { record.is_connected = false }
}

// Adds to what a peer was given, and what it gave back, in this round. The peer needn't have an
// offer, or still be connected. A peer with no report counts as having exchanged nothing.
pub fn Slots.report(edit self, peer: Id, given: Units, received: Units) fails ReportError {
  edit record = @records.get(peer) else fail :unknown_peer
  total_given = record.given.checked_add(given) else fail :total_too_large
  total_received = record.received.checked_add(received) else fail :total_too_large
  record.given = total_given
  record.received = total_received
}

// Ends the round, learns from its reports, and returns the next round's offers, best partner first.
pub fn Slots.next_round(edit self, capacity: Units) -> List<Offer<Id>> {
  for _, edit record in @records { record.close_round(@settings) }

  offers = accept_best(@bids(), capacity)
    .map(bid => { Offer { peer: bid.peer, amount: bid.asking_level } })

  for offer in offers { @records[offer.peer].offer = offer.amount }
  offers
}

fn Slots.bids(self) -> List<Bid<Id>> {
  var bids = List<Bid<Id>>()
  for peer, record in @records {
    if record.is_connected and record.expected_return() > 0 {
      bids.push(Bid {
        peer,
        expected_return: record.expected_return(),
        asking_level: record.asking_level(),
      })
    }
  }

  bids
}
