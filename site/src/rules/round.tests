import ./samples { small_county, stop }

fn at_ash() -> Round {
  var round = Round(small_county())
  round.stop_at(stop(1, 's', 2, "tea"))
  round
}

test "a complete round comes home with one onion" {
  var round = at_ash()
  round.stop_at(stop(2, 'e', 3, "at"))
  round.stop_at(stop(3, 't', 1, "a"))
  expect not round.is_complete()
  round.ride_home()
  expect round.is_complete() and round.takings() == 6
}

test "a sale needs a road, a buyer, the right price and the onion" {
  var round = Round(small_county())
  refused = each(
    stop(2, 'e', 3, "sat"),
    stop(1, 'e', 2, "sat"),
    stop(1, 's', 9, "tea"),
    stop(1, 'g', 9, "seat"),
    stop(7, 's', 2, "tea"),
  )
  expect round.stop_at(refused) fails Refusal.cannot_sell
}

test "the word has to be in the book, and use just the onions that are left" {
  var round = Round(small_county())
  expect round.stop_at(stop(1, 's', 2, "aet")) fails Refusal.not_a_word
  expect round.stop_at(stop(1, 's', 2, "sea")) fails Refusal.wrong_letters
  expect round.stop_at(stop(1, 's', 2, "at")) fails Refusal.wrong_letters
}

test "a village doesn't buy twice, even another letter" {
  var round = Round(County { ..small_county(), starting_word: "stage" })
  round.stop_at(stop(1, 's', 2, "gate"))
  round.stop_at(stop(2, 'e', 3, "tag"))
  expect round.stop_at(stop(1, 'g', 9, "at")) fails Refusal.cannot_sell
}

test "home is only reached by a road" {
  var round = at_ash()
  round.stop_at(stop(2, 'e', 3, "at"))
  round.ride_home()
  expect not round.is_home
}

test "riding home early ends the round" {
  var round = at_ash()
  round.ride_home()
  expect round.is_home and not round.is_complete() and round.word() == "tea"
  expect round.stop_at(stop(2, 'e', 3, "at")) fails Refusal.already_home
}

test "turning back to a night keeps it and those before, and opens a round that was home" {
  nights = [stop(1, 's', 2, "tea"), stop(2, 'e', 3, "at"), stop(3, 't', 1, "a")]
  var round = Round(small_county())
  for night in nights { round.stop_at(night) }
  if each(true, false) { round.ride_home() }
  (night, word, takings) = each((0, "seat", 0), (1, "tea", 2), (2, "at", 5), (3, "a", 6))
  round.turn_back_to(night)
  expect round.stops == nights[..night] and not round.is_home
  expect round.word() == word and round.takings() == takings
}
