const usual = Settings { first_offer: 100, min_offer: 10, weigh_returns: true }

// Each review is an offer and what it brought.
fn target_after(previous: (Positive, Positive), latest: (Positive, Positive)) -> Int {
  Review { offer: latest.0, received: latest.1 }.next_target(
    Review { offer: previous.0, received: previous.1 },
    usual,
  )
}

test "a first review is a cut" {
  expect Review { offer: 101, received: 5 }.next_target(none, usual) == 90
}

test "20% more offered has to bring 10% more to earn another raise" {
  expect target_after((100, 200), (120, 220)) == 144
  expect target_after((100, 200), (120, 219)) == 108
}

test "a cut that cost too much goes back to the larger offer" {
  expect target_after((120, 220), (100, 200)) == 120
  expect target_after((120, 219), (100, 200)) == 90
}

test "the same offer twice shows nothing, whatever it brought" {
  expect target_after((100, 200), (100, each(100, 200, 900))) == 90
}

test "a cut ends at min_offer, from which a raise is tried" {
  expect target_after((12, 5), (11, 5)) == 10
  expect target_after((11, 5), (10, 5)) == 12
  expect target_after((50, 50), (10, 10)) == 50
}

test "the largest amounts are compared exactly, and a raise ends there" {
  most = Int.max_value()
  expect target_after((most - 1, 1), (most, most)) == most
  expect target_after((most, 1), (most - 1, most)) < most - 1
}
