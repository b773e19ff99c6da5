// The rules for one day: which sales may be made, and where each leaves the seller.
import json { Json }
import ./county { County, Offer, home }
import ./words

pub data Sale { village: Int, offer: Offer }
pub Sale is Json

// All that decides how a round can go on. The letters are in alphabetical order.
pub data Position { place: Int, sold_to: List<Int>, letters: List<u8> }

pub fn Position.start(county: County) -> Position {
  Position { place: home, sold_to: [], letters: words.letters_of(county.starting_word) }
}

// Whether a village down the road would make this sale, whatever it leaves on the string.
pub fn Position.can_offer(self, county: County, sale: Sale) -> Bool {
  county.roads_from(@place).has(sale.village)
    and sale.village != home
    and not @sold_to.has(sale.village)
    and county.offers_at(sale.village).has(sale.offer)
    and @letters.has(sale.offer.letter)
}

// Where a sale leaves the seller, or none if it can't be made or would leave no word.
pub fn Position.after(self, county: County, sale: Sale) -> Position? {
  if not @can_offer(county, sale) { return none }
  letters = try words.without(@letters, sale.offer.letter)
  if not words.can_spell(letters) { return none }
  Position { place: sale.village, sold_to: @sold_to + [sale.village], letters }
}

// Every offer in the villages down the road, including those that the seller can't take up.
pub fn Position.nearby_sales(self, county: County) -> List<Sale> {
  claim every sale: Sale {
    if @can_offer(county, sale) { result.has(sale) }
  }

  var sales = List<Sale>()
  for village in county.roads_from(@place) {
    for offer in county.offers_at(village) { sales.push(Sale { village, offer }) }
  }

  sales
}

pub fn Position.is_next_to_home(self, county: County) -> Bool {
  county.roads_from(@place).has(home)
}

pub fn Position.can_sell_more(self, county: County) -> Bool {
  claim result == any sale: Sale { @after(county, sale) is not none }

  @nearby_sales(county).any(sale => @after(county, sale) is not none)
}
