// A ready reckoner of every map's best takings, for the list of maps. It's worked out from the maps
// and the word book whenever the page is built, so it can't fall behind the book.
//
// The solver takes seconds over all the maps, which is too long both for the page and for a
// constant. So this has a quicker search, and a test compares the two on every map.
import ./almanac { MapNumber, map_count }
import ./county { County, home, top_price }
import ./words

// Stet notes that this is slow to work out. It adds a second or two to a build.
const all_best_takings = reckon_all()

pub fn best_takings(map: MapNumber) -> Int { all_best_takings[map - 1] }

fn reckon_all() -> List<Int> {
  var all = List<Int>(), spellings = Map<Text, Spelling>()
  for number in 1..=map_count {
    county = almanac.county_of(number)
    word = county.starting_word
    if not spellings.has(word) { spellings[word] = Spelling(word) }
    all.push(reckon(county, spellings[word]))
  }

  all
}

// A set of onions is a number, with a bit for each of the starting word's letters, in order.
type Spelling {
  // For each letter, the onions that have it.
  onions_with: List<Int>,
  // For each set of onions, whether it can be hung in a word.
  can_spell: List<Bool>,
}

fn Spelling.new(word: Str) -> Spelling {
  letters = words.letters_of(word)
  var onions_with = List.filled(256, 0)
  for at, letter in letters { onions_with[letter] |= 1 << at }
  can_spell = List.filled_by(1 << letters.size, onions => {
    var kept = List<u8>()
    for at, letter in letters {
      if onions & (1 << at) != 0 { kept.push(letter) }
    }

    words.can_spell(kept)
  })

  Spelling { onions_with, can_spell }
}

// `visited` has a bit for each place, and `sales_left` is one fewer than the onions.
data Ride { place: Int, visited: Int, onions: Int, sales_left: Int, takings: Int }

fn reckon(county: County, spelling: Spelling) -> Int {
  size = county.starting_word.size
  start = Ride {
    place: home,
    visited: 1 << home,
    onions: (1 << size) - 1,
    sales_left: size - 1,
    takings: 0,
  }

  var best = 0
  ride_on(county, spelling, start, edit best)
  best
}

// Raises `best` to the most that this ride can go on to bring home.
fn ride_on(county: County, spelling: Spelling, ride: Ride, edit best: Int) {
  if ride.takings + ride.sales_left * top_price <= best { return }
  for village in county.places[ride.place].roads {
    if village == home { best = max(best, ride.takings) }
    if ride.visited & (1 << village) != 0 { continue }
    for offer in county.places[village].offers {
      wanted = ride.onions & spelling.onions_with[offer.letter]
      lowest_bit = wanted & -wanted
      onions = ride.onions - lowest_bit
      if wanted == 0 or not spelling.can_spell[onions] { continue }
      next = Ride {
        place: village,
        visited: ride.visited | (1 << village),
        onions,
        sales_left: ride.sales_left - 1,
        takings: ride.takings + offer.price,
      }

      ride_on(county, spelling, next, edit best)
    }
  }
}
