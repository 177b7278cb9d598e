// Each bid is a return and an asking level, and is named by its position.
fn winners(bids: [(Positive, Positive)], budget: Units) -> List<Int> {
  named = List.filled_by(bids.size, peer => {
    (expected_return, asking_level) = bids[peer]
    Bid<Int> { peer, expected_return, asking_level, target: asking_level }
  })

  accept_best(named, budget).map(award => award.bid.peer)
}

test "the best return per unit wins, and not the largest return" {
  expect winners([(100, 50), (30, 10), (50, 20)], 50) == [1, 2]
}

test "a bid that doesn't fit leaves its room to the next" {
  expect winners([(900, 90), (40, 20), (10, 10)], 100) == [0, 2]
}

test "equal bids are taken in order" { expect winners([(20, 10), (10, 5), (20, 10)], 15) == [0, 1] }

test "nothing is accepted with no bids or no budget" {
  expect winners([], 10).is_empty() and winners([(5, 1)], 0).is_empty()
}

test "ratios that differ in their last digit are told apart" {
  most = Int.max_value()
  expect winners([(most, most - 1), (most - 1, most - 2)], most) == [1]
}

test "bids are ranked and must fit by asking level, and each gets its target or all that's left" {
  bids: List<Bid<Int>> = [
    Bid { peer: 0, expected_return: 20, asking_level: 10, target: 15 },
    Bid { peer: 1, expected_return: 30, asking_level: 10, target: 60 },
  ]

  (budget, amounts) = each((100, "[60, 15]"), (72, "[60, 12]"), (69, "[60]"), (20, "[20]"))
  expect "{accept_best(bids, budget).map(award => award.amount)}" == amounts
}
