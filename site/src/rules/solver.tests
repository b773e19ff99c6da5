import ./county { Offer, Pence, Place }
import ./samples { offer, sale, small_county, stop }

test "the best round passes up a better price that would strand the seller" {
  best = best_round(small_county()) else panic("there's a way home")
  expect best.stops.map(stop => stop.sale) == [sale(1, 's', 2), sale(2, 'e', 3), sale(3, 't', 1)]
  expect best.takings() == 6 and best.is_complete()
}

// A one-way street of villages with these offers, each of which has a road home.
fn street(starting_word: Str, offers: [List<Offer>]) -> County {
  var places: List<Place> = [Place { name: "Home", roads: [1] }]
  for at, wanted in offers {
    roads: List<Int> = if at + 1 < offers.size { [0, at + 2] } else { [0] }
    places.push(Place { name: "Village", roads, offers: wanted })
  }

  County { starting_word, places }
}

fn best_words(county: County) -> List<Text> {
  best = best_round(county) else panic("there's a way home")
  best.stops.map(stop => stop.word)
}

// LA is an uncommon word, and AD is an everyday one.
test "the best round has an uncommon word only if that pays more" {
  (price, expected): (Pence, List<Text>) = each((5, ["ad", "a"]), (6, ["la", "a"]))
  county = street("lad", [[offer('d', price), offer('l', 5)], [offer('d', 1), offer('l', 1)]])
  expect best_words(county) == expected
}

test "the best round comes home early only if that pays more" {
  (price, expected): (Pence, List<Text>) = each((5, ["it", "i"]), (6, ["hi"]))
  county = street("hit", [[offer('t', price), offer('h', 4)], [offer('t', 1)]])
  expect best_words(county) == expected
}

test "there's no course from a dead end" {
  var round = Round(small_county())
  round.stop_at(stop(1, 's', 2, "tea"))
  round.stop_at(stop(2, 'e', 3, "at"))
  expect best_course(round.county, round.position()) == some([sale(3, 't', 1)])
  round.stop_at(stop(4, 't', 9, "a"))
  expect best_course(round.county, round.position()) is none
}
