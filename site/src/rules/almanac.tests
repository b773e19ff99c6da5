import codec
import sha256
import ./county { home }

// A plain model of the game, which shares only the word book with the rules and the planner. It
// lists the takings and the onions left for every way of getting home.
fn endings(county: County, route: [Int], letters: [u8], takings: Int) -> List<(Int, Int)> {
  var found = List<(Int, Int)>()
  for next in county.places[route.last() else 0].roads {
    if next == 0 { found.push((takings, letters.size)) }
    if next == 0 or route.has(next) { continue }
    for offer in county.places[next].offers {
      at = letters.find(offer.letter) else continue
      rest = letters[..at] + letters[at + 1..]
      if words.spelled_by(rest.sorted()).is_empty() { continue }
      found.append(endings(county, route + [next], rest, takings + offer.price))
    }
  }

  found
}

fn reachable_places(county: County) -> Int {
  var reached = Set.of([home])
  for _ in county.places {
    for index, place in county.places {
      if place.roads.any(other => reached.has(other)) { reached.add(index) }
    }
  }

  reached.size
}

test "every map is well made, and the model agrees about its best takings" {
  set_time_limit(120s)
  for number in 1..=map_count {
    best = puzzle(number).best
    county = best.county
    expect county.starting_word.size == 9
    expect reachable_places(county) == 14
    expect Set.of(county.places.map(place => place.name)).size == 14
    for index, place in county.places {
      expect place.roads.all(other => county.places[other].roads.has(index))
      expect Set.of(place.offers.map(offer => offer.letter)).size
        == if index == home { 0 } else { 3 }
    }

    ways_home = endings(county, [], county.starting_word.bytes, 0)
    expect ways_home.map(way => way.0).max() == best.takings()

    // There's always a worse complete round too, so that the choice of sales matters.
    expect ways_home.any(way => way.1 == 1 and way.0 < best.takings())
  }
}

// If this fails after a word is added, see "Adding a word" in README.md.
test "every map's best round is complete, and has only everyday words" {
  set_time_limit(120s)
  var faults = List<Text>()
  for number in 1..=map_count {
    best = puzzle(number).best
    if best.stops.size != 8 or not best.is_complete() {
      faults.push("map {number} comes home early, with {best.word()}")
    }

    for stop in best.stops {
      if not words.can_spell_everyday_word(words.letters_of(stop.word)) {
        faults.push("map {number} needs {stop.word}")
      }
    }
  }

  expect faults == []
}

expect next_map(365) == 366 and next_map(366) == 1

// A map's number, starting word and best takings, and a fingerprint of its names, roads and prices.
fn summary_of(number: MapNumber) -> Text {
  best = puzzle(number).best
  places = best.county.places.map(place => {
    neighbors = place.roads.sorted().map(other => "{other}").join(" ")
    offers = place.offers.map(offer => "{Char(offer.letter)}{offer.price}").sorted().join(" ")
    "{place.name}: {neighbors}: {offers}"
  })

  fingerprint = codec.hex(sha256.sha256(places.join("\n"))[..6])
  "{number} {best.county.starting_word} {best.takings()}p {fingerprint}"
}

const published_maps: Str = embed "published_maps.txt"

// Links and saved scores name a map by its number alone. If this fails after a change to the word
// book, see "Changing the word book" in README.md.
test "every number still names the map that was published, with the same best takings" {
  set_time_limit(120s)
  published = published_maps.lines()
  expect published.size == map_count
  var changes = List<Text>()
  for number in 1..=map_count {
    summary = summary_of(number)
    if summary != published[number - 1] { changes.push("{published[number - 1]} is now {summary}") }
  }

  expect changes == []
}
