// Plays rounds and lists the level after each. R is a return, G a gift without an offer, and S
// silence.
fn levels_after(rounds: Str, settings: Settings = Settings { first_offer: 100 }) -> List<Int> {
  var asking = Asking.new(settings), levels = List<Int>()
  for round in rounds.chars {
    match round {
      'R' => asking.note_return(asking.level, 1, settings)
      'G' => asking.note_return(0, 1, settings)
      else => asking.note_silence(has_return: true, settings)
    }

    levels.push(asking.level)
  }

  levels
}

test "a steady peer is offered less and less" {
  expect levels_after("RRRRRR") == [100, 100, 90, 90, 90, 81]
}

test "a peer that stops is offered more and more" {
  expect levels_after("SSSS") == [100, 120, 120, 144]
}

test "a single silent round isn't a stop" {
  expect levels_after("SRSRSR") == [100, 100, 100, 100, 100, 90]
}

test "a gift ends a run of silent rounds, and doesn't count toward a cut" {
  expect levels_after("SGSS") == [100, 100, 100, 120]
  expect levels_after("RRGR") == [100, 100, 100, 90]
}

test "the settings say when cuts come, and how large they are" {
  settings = Settings { first_offer: 100, steady_rounds: 2, lower_percent: 25 }
  expect levels_after("RRRRRR", settings) == [100, 75, 75, 56, 56, 42]
  expect levels_after("RSSRR", settings) == [100, 100, 120, 120, 90]
}

test "a peer that was steady at min_offer gets a raise when it stops, and not its old level" {
  settings = Settings { first_offer: 100, min_offer: 50, steady_rounds: 1, lower_percent: 50 }
  expect levels_after("RSS", settings) == [50, 50, 100]
  expect levels_after("RRSS", settings) == [50, 50, 50, 60]
}

test "a refused cut is undone, and is tried again only after a rest" {
  settings = Settings { first_offer: 100, retest_rounds: 5 }
  expect levels_after("RRRSSRRRRR", settings) == [100, 100, 90, 90, 100, 100, 100, 100, 100, 90]
}

test "a peer that's still silent once the cut is undone gets a raise" {
  expect levels_after("RRRSSSSRRR") == [100, 100, 90, 90, 100, 100, 120, 120, 120, 108]
}

test "small levels move by whole units, and stop at min_offer" {
  expect levels_after("RRRRRRSS", Settings { first_offer: 2 }) == [2, 2, 1, 1, 1, 1, 1, 2]
  expect levels_after("RRRRRR", Settings { first_offer: 100, min_offer: 95 }).last() == 95
}

test "a return for a smaller offer lowers the level at once, and a gift doesn't" {
  settings = Settings { first_offer: 100 }
  var asking = Asking.new(settings)
  for _ in 0..5 { asking.note_return(0, 1, settings) }
  expect asking.level == 100
  asking.note_return(30, 1, settings)
  expect asking.level == 30
}

test "a raise stops at the largest Int" {
  most = Int.max_value()
  expect levels_after("SSSS", Settings { first_offer: most - 1 }) == [most - 1, most, most, most]
}

test "a peer with no return has its level doubled at each stop, up to the largest Int" {
  most = Int.max_value()
  (first_offer, level) = each((100, 400), (most / 3, most))
  settings = Settings { first_offer }
  var asking = Asking.new(settings)
  for _ in 0..4 { asking.note_silence(has_return: false, settings) }
  expect asking.level == level
}

const weighing = Settings {
  first_offer: 100,
  steady_rounds: 1,
  stop_rounds: 1,
  weigh_returns: true,
}

// The level and the target after a peer has matched each of these offers. A 0 is a stop.
fn after_matching(offers: [Units]) -> (Int, Int) {
  var asking = Asking.new(weighing)
  for offer in offers {
    if offer > 0 {
      asking.note_return(offer, offer, weighing)
    } else {
      asking.note_silence(has_return: true, weighing)
    }
  }

  (asking.level, asking.target)
}

test "a review cuts the level with the target, and raises only the target" {
  expect after_matching([100]) == (90, 90)
  expect after_matching([100, 90]) == (90, 100)
  expect after_matching([100, 90, 100]) == (90, 120)
}

test "a stop undoes a review's cut, unless a later review left the level alone" {
  expect after_matching([100, 0]) == (100, 100)
  expect after_matching([100, 90, 0]) == (108, 108)
}

test "a stop, or an answer to less than the level, forgets the target and the previous review" {
  expect after_matching([100, 90, 100, 0]) == (108, 108)
  expect after_matching([100, 90, 100, 0, 108]) == (97, 97)
  expect after_matching([100, 90, 100, 50]) == (50, 50)
  expect after_matching([100, 90, 100, 50, 50]) == (45, 45)
}
