// A county is one map: its places, the roads between them and what each village buys.
import json { Json }

// A place is known by its index in the county. The round starts and ends at the first, and the rest
// are villages. In the code, a `place` or a `village` is always that number, and never a name.
pub const home = 0

pub const top_price = 9

pub type Pence = Int where 1 <= it <= top_price

pub data Offer { letter: u8, price: Pence }
pub Offer is Json

pub data Place { name: Text, roads: List<Int>, offers: List<Offer> = [] }

pub data County { starting_word: Text, places: List<Place> }

pub fn County.name_of(self, place: Int) -> Str { @places[place].name }

pub fn County.roads_from(self, place: Int) -> [Int] {
  if @places.get(place) is some(found) { found.roads } else { [] }
}

pub fn County.offers_at(self, place: Int) -> [Offer] {
  if @places.get(place) is some(found) { found.offers } else { [] }
}
