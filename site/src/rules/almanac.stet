// The almanac has a map for each day of the year, which is made afresh from its number.
import random { Rng }
import ./county { County, Offer, Place, home }
import ./planner
import ./roads { Roads }
import ./round { Round }
import ./words

pub const map_count = 366

pub type MapNumber = Int where 1 <= it <= map_count, "There’s no map with that number."

// A map, which is `best.county`, can only be handed to the page along with its complete round.
pub type Puzzle { pub readonly number: MapNumber, pub readonly best: Round }
  claim @best.is_home and @best.word().size == 1 and planner.is_unbeatable(@best)
  claim identical(@best.county, county_of(@number))

pub spec fn Puzzle.is_map_of(self, round: Round) -> Bool { identical(round.county, @best.county) }

const village_names: List<Text> = [
  "Much Weeping", "Shallot Cross", "Nether Pickle", "Chive End", "Leek St Mary", "Tearby",
  "Sizzlewick", "Long Simmer", "Peel Green", "Old Chutney", "Bulbridge", "Ramsons",
  "Stockpot", "Gravy Hill", "Little Dicing", "Spoke Poges", "Saddlesore", "Great Wobble",
  "Bell Bottom", "Freewheel", "Tripe Hollow", "Scallion Moor", "Upper Crust", "Sageford",
  "Puncture Fen", "Market Relish", "Ringstead", "Broth Abbas",
]

const offers_per_village = 3
const planting_tries = 400

pub fn starting_word(number: MapNumber) -> Text {
  claim words.is_lower_case(result.bytes)

  words.starting_words[(number - 1) % words.starting_words.size]
}

pub fn next_map(number: MapNumber) -> MapNumber { number % map_count + 1 }

// Proposes maps until one is good. A test shows that this ends for every number.
pub fn county_of(number: MapNumber) -> County {
  // Links and saved rounds name a map by its number alone, so no word can have a say in it.
  claim never uses words.can_spell
  claim never uses words.can_spell_everyday_word
  claim never uses words.spelled_by
  claim words.is_lower_case(result.starting_word.bytes)

  var rng = random.new(number)
  loop {
    best = planner.best_round(propose(starting_word(number), edit rng)) else continue
    if best.is_complete() and needs_no_uncommon_word(best) { return best.county }
  }
}

pub fn puzzle(number: MapNumber) -> Puzzle {
  claim result.number == number

  best = planner.best_round(county_of(number)) else panic("every map has a way home")
  if not best.is_complete() { panic("every map's best round is complete") }
  Puzzle { number, best }
}

fn needs_no_uncommon_word(round: Round) -> Bool {
  round.stops.all(stop => words.can_spell_everyday_word(words.letters_of(stop.word)))
}

fn propose(word: Str, edit rng: Rng) -> County {
  network = roads.lay(edit rng)
  wants = choose_wants(word, network, edit rng)
  names = rng.sample(village_names, network.size)
  var places = List<Place>()
  for place, letters in wants {
    places.push(Place {
      name: if place == home { "Home" } else { names[place] },
      roads: network[place],
      offers: letters.sorted().map(letter => Offer { letter, price: 1 + rng.below(9) }),
    })
  }

  County { starting_word: word, places }
}

// The letters that each place buys. Random letters would seldom allow a complete round, so this
// plants as many whole rounds as will fit, and only fills the gaps at random.
fn choose_wants(word: Str, network: Roads, edit rng: Rng) -> List<List<u8>> {
  var wants = List.filled(network.size, List<u8>())
  for _ in 0..planting_tries {
    route = roads.wander(network, word.size - 1, edit rng) else continue
    letters = selling_order(words.letters_of(word), edit rng) else continue
    plant(edit wants, route, letters)
  }

  for village in 1..wants.size {
    while wants[village].size < offers_per_village {
      letter = word[rng.below(word.size)]
      if not wants[village].has(letter) { wants[village].push(letter) }
    }
  }

  wants
}

// Has each village on the route want the letter for its night, if they all have room.
fn plant(edit wants: List<List<u8>>, route: [Int], letters: [u8]) {
  for night, village in route {
    if wants[village].size == offers_per_village and not wants[village].has(letters[night]) {
      return
    }
  }

  for night, village in route {
    if not wants[village].has(letters[night]) { wants[village].push(letters[night]) }
  }
}

// An order in which to sell all but one of the letters, that leaves an everyday word each night.
fn selling_order(letters: [u8], edit rng: Rng) -> List<u8>? {
  if letters.size == 1 { return some([]) }
  for letter in rng.sample(letters, letters.size) {
    rest = try words.without(letters, letter)
    if not words.can_spell_everyday_word(rest) { continue }
    if selling_order(rest, edit rng) is some(later) { return [letter] + later }
  }

  none
}
