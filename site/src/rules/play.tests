import ./progress { Progress }

// Map 8, after the first night of its best round. There's a road home from there.
fn after_one_night() -> Play {
  puzzle = almanac.puzzle(8)
  progress = Progress { map: 8, stops: puzzle.best.stops[..1] }
  Play.resume(Saves { played: [progress], planned: none }, puzzle)
}

// Tries each night in turn, with some that the diary hasn't got.
fn nights_that_turn_back(play: Play) -> List<Int> {
  [-1, 0, 1, 2].filter(night => {
    var turned = copy play
    turned.turn_back_to(night)
    expect (turned != play) == play.can_turn_back_to(night)
    turned != play
  })
}

test "the last night can only be turned back to from home" {
  var play = after_one_night()
  expect nights_that_turn_back(play) == [0]
  play.ride_home()
  expect nights_that_turn_back(play) == [0, 1]
}

test "no night can be turned back to during a half-made one" {
  var play = after_one_night()
  expect play.sell(play.puzzle.best.stops[1].sale)
  expect nights_that_turn_back(play) == []
}

test "no night of the best round can be turned back to" {
  var play = after_one_night()
  play.ride_home()
  play.toggle_best()
  expect nights_that_turn_back(play) == []
}
