fn expected_after(amounts: [Units], memory_rounds: Positive = 4) -> Int {
  var returns = Returns {}
  for amount in amounts { returns.add(amount, memory_rounds) }
  returns.expected
}

test "the return is the mean of the latest rounds, rounded up" {
  expect expected_after([]) == 0
  expect expected_after([10, 21]) == 16
  expect expected_after([100, 4, 4, 4, 4]) == 4
}

test "a small return survives until it's out of memory" {
  expect expected_after([1, 0, 0, 0]) == 1
  expect expected_after([1, 0, 0, 0, 0]) == 0
}

test "silence before a peer starts to give isn't averaged in" {
  expect expected_after([0, 0, 0, 40]) == 40
  expect expected_after([9, 0, 0, 0, 0, 40]) == 40
  expect expected_after([8, 0, 0, 40]) == 12
}

test "a round without a whole offer can raise the return, and never lowers it" {
  var returns = Returns {}, estimates = List<Int>()
  for amount in [80, 0, 0, 0] { returns.add(amount, 4) }
  for gift in [0, 20, 40, 40, 40, 1] {
    returns.add_if_better(gift, 4)
    estimates.push(returns.expected)
  }

  expect estimates == [20, 20, 20, 20, 30, 30]
}

test "the largest amounts don't overflow" {
  most = Int.max_value()
  expect expected_after([most, most, most]) == most
}
