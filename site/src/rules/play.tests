import ./progress { Progress }

// Map 8, after the first night of its best round. There's a road home from there.
fn after_one_night() -> Play {
  puzzle = almanac.puzzle(8)
  progress = Progress { map: 8, stops: puzzle.best.stops[..1] }
  Play.resume(Saves { played: [progress], planned: none }, puzzle)
}

// Tries each night in turn, with some that the diary hasn't got.
fn nights_that_turn_back(play: Play) -> List<Int> {
  [-1, 0, 1, 2].filter(night => {
    var turned = copy play
    turned.turn_back(:to_night(night))
    expect (turned != play) == play.can_turn_back(:to_night(night))
    turned != play
  })
}

test "the last night can only be turned back to from home" {
  var play = after_one_night()
  expect nights_that_turn_back(play) == [0]
  play.ride_home()
  expect nights_that_turn_back(play) == [0, 1]
}

test "no night can be turned back to during a half-made one" {
  var play = after_one_night()
  expect play.sell(play.puzzle.best.stops[1].sale)
  expect nights_that_turn_back(play) == []
}

test "no night of the best round can be turned back to" {
  var play = after_one_night()
  play.ride_home()
  play.toggle_best()
  expect nights_that_turn_back(play) == []
}

test "turning back a day returns the onion and the money, and stops at the start" {
  var play = after_one_night()
  for _ in 0..2 {
    play.turn_back(:a_day)
    expect play.round == Round(play.round.county)
  }
}

test "from home, a day can't be turned back, but the round can be started again" {
  var play = after_one_night()
  play.ride_home()
  if each(false, true) { play.toggle_best() }
  at_home = copy play
  play.turn_back(:a_day)
  expect play == at_home
  play.turn_back(:to_start)
  expect play.round == Round(play.round.county) and not play.is_showing_best
}
