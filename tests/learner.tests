// A plain model of what's learned about one peer, written from README.md and NOTES.md. It shares no
// code with the package, keeps every return, and does its arithmetic in i128s.

import reciprocal { Settings }

// What a peer was offered, was given and gave back in one round.
pub data Round { offer: Int = 0, given: Int = 0, received: Int = 0 }

type Move = start | cut(Int) | undo | raise

pub type Learner {
  settings: Settings,
  pub readonly level: Int,
  pub readonly target: Int,
  // Each round that brought a review, since the peer last started over.
  reviews: List<Round> = [],
  // What the peer gave in each round that counts, from when it last started to give.
  returns: List<Int> = [],
  // The best that its return has been since it was last offered its whole level.
  floor: Int = 0,
  // A cut holds the level that it replaced.
  last_move: Move = :start,
  returns_since_move: Int = 0,
  silences_in_a_row: Int = 0,
  // The last rate is last_worth per unit of last_price. Both are 0 until the peer answers an offer.
  pub readonly last_price: Int = 0,
  pub readonly last_worth: Int = 0,
}

pub fn Learner.new(settings: Settings) -> Learner {
  Learner { settings, level: settings.first_offer, target: settings.first_offer }
}

pub fn Learner.expected_return(self) -> Int {
  latest = @returns.last_items(min(@settings.memory_rounds, @returns.size))
  var total: i128 = 0
  for amount in latest { total += amount }
  max(@floor, if total == 0 { 0 } else { Int((total - 1) / latest.size + 1) })
}

// The round as the rules see it, in which a token is nothing.
pub fn Learner.without_token(self, round: Round) -> Round {
  if not @settings.weigh_returns or round.offer == 0 { return round }

  gave = i128(round.received) * @level
  due = i128(@expected_return()) * round.offer
  is_token = gave < due / 4 or (gave == due / 4 and due % 4 > 0)
  if is_token { Round { ..round, received: 0 } } else { round }
}

pub fn Learner.learn(edit self, round: Round) {
  known = @expected_return()
  is_whole = round.offer >= @level
  if known == 0 { @returns = [] }
  if round.offer > @level {
    earned = i128(round.received) * @level
    @returns.push(Int(earned / round.offer) + Int(earned % round.offer > 0))
  } else if is_whole or round.received > known {
    @returns.push(round.received)
  }

  @floor = if is_whole { 0 } else { known }

  if round.offer > 0 and round.received > 0 {
    @last_price = round.offer
    @last_worth = max(round.received, @expected_return())
  }

  if round.received > 0 {
    @silences_in_a_row = 0
    if round.offer > 0 { @count_return(round) }
  } else if is_whole and (@last_move is :cut(_) or i128(round.given) * 2 > @level) {
    @count_silence()
  }
}

fn Learner.count_return(edit self, round: Round) {
  offer = round.offer
  @returns_since_move += 1
  needed = if @last_move is :undo { @settings.retest_rounds } else { @settings.steady_rounds }
  if offer >= @level and @returns_since_move < needed { return }
  if offer >= @level and @settings.weigh_returns {
    @review(round)
    return
  }

  wanted = if offer < @level { offer } else { @level - share(@level, @settings.lower_percent) }
  if @level == @settings.min_offer {
    @move(:start, @level)
  } else {
    @move(:cut(@level), max(wanted, @settings.min_offer))
  }
}

fn Learner.review(edit self, round: Round) {
  // With no previous review, the round is compared with itself, so the peer doesn't follow.
  previous = @reviews.last() else round
  pair = [previous, round].sorted_by(each => each.offer)
  offered_more = i128(pair[1].offer - pair[0].offer)
  brought_more = i128(pair[1].received - pair[0].received)
  follows = offered_more > 0 and brought_more * pair[0].offer * 2 >= offered_more * pair[0].received

  @target = if follows and previous.offer > round.offer {
    previous.offer
  } else if follows or round.offer == @settings.min_offer {
    round.offer + min(share(round.offer, @settings.raise_percent), Int.max_value() - round.offer)
  } else {
    max(round.offer - share(round.offer, @settings.lower_percent), @settings.min_offer)
  }

  @last_move = if @target < @level { :cut(@level) } else { :start }
  @level = min(@level, @target)
  @returns_since_move = 0
  @reviews.push(round)
}

fn Learner.count_silence(edit self) {
  @silences_in_a_row += 1
  if @silences_in_a_row < @settings.stop_rounds { return }

  @silences_in_a_row = 0
  if @last_move is :cut(level_before) {
    @move(:undo, level_before)
  } else {
    step = if @expected_return() == 0 { @level } else { share(@level, @settings.raise_percent) }
    @move(:raise, Int(min(i128(@level) + step, i128(Int.max_value()))))
  }
}

fn Learner.move(edit self, move: Move, level: Int) {
  @last_move = move
  @level = level
  @target = level
  @reviews = []
  @returns_since_move = 0
}

// A percentage of an amount, rounded up.
pub fn share(amount: Int, percent: Int) -> Int { Int((i128(amount) * percent + 99) / 100) }
