// Each bid is a return and an asking level, and is named by its position.
fn winners(bids: [(Positive, Positive)], budget: Units) -> List<Int> {
  named = List.filled_by(bids.size, peer => {
    Bid<Int> { peer, expected_return: bids[peer].0, asking_level: bids[peer].1 }
  })

  accept_best(named, budget).map(bid => bid.peer)
}

test "the best return per unit wins, and not the largest return" {
  expect winners([(100, 50), (30, 10), (50, 20)], 50) == [1, 2]
}

test "a bid that doesn't fit leaves its room to the next" {
  expect winners([(900, 90), (40, 20), (10, 10)], 100) == [0, 2]
}

test "equal bids are taken in order" { expect winners([(20, 10), (10, 5), (20, 10)], 15) == [0, 1] }

test "nothing is accepted with no bids or no budget" {
  expect winners([], 10).is_empty() and winners([(5, 1)], 0).is_empty()
}

test "ratios that differ in their last digit are told apart" {
  most = Int.max_value()
  expect winners([(most, most - 1), (most - 1, most - 2)], most) == [1]
}
