// A round is the seller's journey so far. Its claims are the rules of the game.
import json { Json }
import ./county { County, home }
import ./position { Position, Sale }
import ./words

// One night: what was sold, and the word that the other onions were hung in.
pub data Stop { sale: Sale, word: Text }
pub Stop is Json

pub type Refusal = already_home | cannot_sell | wrong_letters | not_a_word

pub type Round {
  pub readonly county: County,
  pub readonly stops: List<Stop> = [],
  pub readonly is_home: Bool = false,
}
  claim every night in 0..@stops.size { follows(@county, @stops[..night], @stops[night]) }
  claim if @is_home { position_after(@county, @stops).is_next_to_home(@county) }

pub fn word_after(county: County, stops: [Stop]) -> Text {
  if stops.last() is some(stop) { stop.word } else { county.starting_word }
}

pub fn position_after(county: County, stops: [Stop]) -> Position {
  Position {
    place: if stops.last() is some(stop) { stop.sale.village } else { home },
    sold_to: stops.map(stop => stop.sale.village),
    letters: words.letters_of(word_after(county, stops)),
  }
}

pub spec fn follows(county: County, earlier: [Stop], stop: Stop) -> Bool {
  position_after(county, earlier).after(county, stop.sale) is some(next)
    and next.letters == words.letters_of(stop.word)
    and words.is_word(stop.word)
}

pub fn Round.new(take county: County) -> Round { Round { county } }

pub fn Round.word(self) -> Text { word_after(@county, @stops) }

pub fn Round.position(self) -> Position { position_after(@county, @stops) }

pub fn Round.takings(self) -> Int { @stops.sum(stop => Int(stop.sale.offer.price)) }

// A complete round comes home with just one onion, for the soup.
pub fn Round.is_complete(self) -> Bool { @is_home and @word().size == 1 }

// A complete round that needs no uncommon word.
pub spec fn Round.is_everyday(self) -> Bool {
  @is_home
    and @word().size == 1
    and every stop in @stops { words.can_spell_everyday_word(words.letters_of(stop.word)) }
}

pub fn Round.stop_at(edit self, stop: Stop) {
  claim succeeds == (not old @is_home and follows(@county, old @stops, stop))
  claim if fails { identical(self, old self) } else { @stops == old @stops + [stop] }
  claim identical(@county, old @county) and @is_home == old @is_home

  if @is_home { fail Refusal.already_home }
  next = @position().after(@county, stop.sale) else fail Refusal.cannot_sell
  if next.letters != words.letters_of(stop.word) { fail Refusal.wrong_letters }
  if not words.is_word(stop.word) { fail Refusal.not_a_word }
  @stops.push(stop)
}

pub fn Round.can_ride_home(self) -> Bool { not @is_home and @position().is_next_to_home(@county) }

// Ends the round if there's a road home from the last stop, and changes nothing else.
pub fn Round.ride_home(edit self) {
  spec here = (old @stops).last()?.sale.village else home
  claim @is_home == (old @is_home or @county.roads_from(here).has(home))
  claim identical(@county, old @county) and identical(@stops, old @stops)

  if @can_ride_home() { @is_home = true }
}

// Keeps the nights up to this one, and opens the round again if it had come home.
pub fn Round.turn_back_to(edit self, night: Int) {
  require 0 <= night <= @stops.size
  claim identical(@county, old @county) and @stops == (old @stops)[..night] and not @is_home

  @is_home = false
  @stops.truncate(night)
}

// The brief's rules in its own words, which don't lean on how Position decides a sale.
pub proof fn every_stop_keeps_the_rules(round: Round, night: Int) {
  require 0 <= night < round.stops.size

  spec stop = round.stops[night]
  spec from = if night == 0 { home } else { round.stops[night - 1].sale.village }
  spec before = if night == 0 { round.county.starting_word } else { round.stops[night - 1].word }

  claim round.county.places[from].roads.has(stop.sale.village)
  claim round.county.places[stop.sale.village].offers.has(stop.sale.offer)
  claim is_permutation(stop.word.bytes + [stop.sale.offer.letter], before.bytes)
  claim words.is_word(stop.word)
  claim every earlier in 0..night { round.stops[earlier].sale.village != stop.sale.village }
}

// The other way about: the game never refuses a stop that keeps those rules.
pub proof fn every_fair_stop_is_accepted(round: Round, stop: Stop) {
  spec from = round.stops.last()?.sale.village else home
  spec village = stop.sale.village

  require round.county.places.get(from) is some(here) and here.roads.has(village)
  require round.county.places.get(village) is some(there) and there.offers.has(stop.sale.offer)
  require village != home and every earlier in round.stops { earlier.sale.village != village }
  require is_permutation(stop.word.bytes + [stop.sale.offer.letter], round.word().bytes)
  require words.is_word(stop.word)

  claim follows(round.county, round.stops, stop)

  words.one_letter_fewer(round.word(), stop.sale.offer.letter, stop.word)
}

pub proof fn words_stay_lower_case(round: Round, nights: Int) {
  require words.is_lower_case(round.county.starting_word.bytes) and 0 <= nights <= round.stops.size
  claim words.is_lower_case(word_after(round.county, round.stops[..nights]).bytes)

  if nights > 0 {
    words_stay_lower_case(round, nights - 1)
    every_stop_keeps_the_rules(round, nights - 1)
  }
}
