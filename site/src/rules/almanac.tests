import codec
import sha256
import ./county { home }

// A plain model of the game, which shares only the word book with the rules and the solver. It
// lists the takings and the onions left for every way of getting home.
fn endings(county: County, route: [Int], letters: [u8], takings: Int) -> List<(Int, Int)> {
  var found = List<(Int, Int)>()
  for next in county.places[route.last() else 0].roads {
    if next == 0 { found.push((takings, letters.size)) }
    if next == 0 or route.has(next) { continue }
    for offer in county.places[next].offers {
      at = letters.find(offer.letter) else continue
      rest = letters[..at] + letters[at + 1..]
      if words.spelled_by(rest.sorted()).is_empty() { continue }
      found.append(endings(county, route + [next], rest, takings + offer.price))
    }
  }

  found
}

fn reachable_places(county: County) -> Int {
  var reached = Set.of([home])
  for _ in county.places {
    for index, place in county.places {
      if place.roads.any(other => reached.has(other)) { reached.add(index) }
    }
  }

  reached.size
}

test "every map is well made, and the model agrees about its best takings" {
  set_time_limit(120s)
  for number in 1..=map_count {
    best = puzzle(number).best
    county = best.county
    expect county.starting_word.size == 9
    expect reachable_places(county) == 14
    expect Set.of(county.places.map(place => place.name)).size == 14
    for index, place in county.places {
      expect place.roads.all(other => county.places[other].roads.has(index))
      expect Set.of(place.offers.map(offer => offer.letter)).size
        == if index == home { 0 } else { 3 }
    }

    ways_home = endings(county, [], county.starting_word.bytes, 0)
    expect ways_home.map(way => way.0).max() == best.takings()

    // There's always a worse complete round too, so that the choice of sales matters.
    expect ways_home.any(way => way.1 == 1 and way.0 < best.takings())
  }
}

// If this fails after a word is added, see "Adding a word" in README.md.
test "every map's best round is complete, and has only everyday words" {
  set_time_limit(120s)
  var faults = List<Text>()
  for number in 1..=map_count {
    best = puzzle(number).best
    if best.stops.size != 8 or not best.is_complete() {
      faults.push("map {number} comes home early, with {best.word()}")
    }

    for stop in best.stops {
      if not words.can_spell_everyday_word(words.letters_of(stop.word)) {
        faults.push("map {number} needs {stop.word}")
      }
    }
  }

  expect faults == []
}

expect next_map(365) == 366 and next_map(366) == 1

// A fingerprint of a map's names, roads, letters and prices.
fn fingerprint_of(county: County) -> Text {
  places = county.places.map(place => {
    neighbors = place.roads.sorted().map(other => "{other}").join(" ")
    offers = place.offers.map(offer => "{Char(offer.letter)}{offer.price}").sorted().join(" ")
    "{place.name}: {neighbors}: {offers}"
  })

  codec.hex(sha256.sha256(places.join("\n"))[..6])
}

// Each map's number, starting word, best takings and fingerprint, as they were first published.
// This file is never edited.
const published_maps: Str = embed "published_maps.txt"

// The best takings that new words have raised since then, by map.
const risen = Map.of(
  [
    (41, 51), (94, 58), (130, 49), (138, 58), (167, 58), (172, 58), (236, 53), (237, 58), (264, 52),
    (273, 57), (300, 51), (315, 56),
  ],
  pair => pair,
)

// Links and saved scores name a map by its number alone.
test "every number still names the map that was published" {
  published = published_maps.lines()
  expect published.size == map_count and map_lines.size == map_count
  for number in 1..=map_count {
    county = county_of(number)
    [map, word, _, fingerprint] =
      published[number - 1].words().list() else panic("it has four parts")
    expect "{number} {county.starting_word} {fingerprint_of(county)}"
      == "{map} {word} {fingerprint}"
  }
}

// If this fails after a word is added, see "Adding a word" in README.md.
test "the best takings are as they were published, but for those that have risen" {
  set_time_limit(120s)
  published = published_maps.lines()
  var changes = List<Text>()
  for number in 1..=map_count {
    first = published[number - 1].words().list()[2]
    expected = if risen.get(number) is some(pence) { "{pence}p" } else { Text(first) }
    best = "{puzzle(number).best.takings()}p"
    if best != expected {
      changes.push("map {number} was {expected}, and is now {best}")
    }
  }

  expect changes == []
}
