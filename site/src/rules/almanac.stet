// The almanac has a map for each day of the year. The maps are fixed for good, and the best round
// on each is worked out with today's word book.
import ./county { County, Offer, Pence, Place }
import ./solver
import ./round { Round }
import ./words

pub const map_count = 366

pub type MapNumber = Int where 1 <= it <= map_count, "There’s no map with that number."

// A map, which is `best.county`, can only be handed to the page along with its best round.
pub type Puzzle { pub readonly number: MapNumber, pub readonly best: Round }
  claim solver.is_unbeatable(@best) and solver.is_everyday_if_it_can_be(@best)
  claim identical(@best.county, county_of(@number))
  claim words.is_lower_case(@best.county.starting_word.bytes)

pub spec fn Puzzle.is_map_of(self, round: Round) -> Bool { identical(round.county, @best.county) }

// A line has a map's number and starting word, and then its places, each after a bar.
const maps_text: Str = embed "maps.txt"
const map_lines = maps_text.lines()

pub fn starting_word(number: MapNumber) -> Text {
  claim words.is_lower_case(result.bytes)

  (heading, _) = map_lines[number - 1].cut('|')
  word = heading.strip_prefix("{number} ") else panic("the maps are in order")
  if not word.bytes.all(letter => letter is 'a'..='z') { panic("a starting word is in lower case") }
  word
}

pub fn county_of(number: MapNumber) -> County {
  // Links and saved rounds name a map by its number alone, so no word can have a say in it.
  claim never uses words.can_spell
  claim never uses words.can_spell_everyday_word
  claim never uses words.spelled_by
  claim words.is_lower_case(result.starting_word.bytes)

  parts = map_lines[number - 1].split('|').list()
  County { starting_word: starting_word(number), places: parts[1..].map(read_place) }
}

// "Tearby:0 3:d4 s2" has roads to places 0 and 3, and buys D for 4p and S for 2p.
fn read_place(text: Str) -> Place {
  [name, roads, offers] = text.split(':').list() else panic("a place has three parts")
  Place {
    name,
    roads: roads.words().list().map(read_number),
    offers: offers.words().list().map(read_offer),
  }
}

fn read_offer(text: Str) -> Offer {
  Offer { letter: text[0], price: Pence(read_number(text[1..])) }
}

fn read_number(text: Str) -> Int { text.to_int() else panic("roads and prices are numbers") }

pub fn next_map(number: MapNumber) -> MapNumber { number % map_count + 1 }

pub fn puzzle(number: MapNumber) -> Puzzle {
  claim result.number == number

  best = solver.best_round(county_of(number)) else panic("every map has a way home")
  Puzzle { number, best }
}
