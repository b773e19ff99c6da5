// How letters, prices and lists are written on the page.
import ./rules/county { Offer }

pub fn capital(letter: u8) -> Text { "{Char(letter)}".upper_ascii() }

pub fn price_tag(offer: Offer) -> Text { "{capital(offer.letter)} {offer.price}p" }

// Joins items as in "Ash, Birch and Cedar".
pub fn listed(items: [Text]) -> Text {
  if items.size < 2 { return items.join("") }
  "{items[..items.size - 1].join(", ")} and {items[items.size - 1]}"
}

expect price_tag(Offer { letter: 'p', price: 4 }) == "P 4p"
expect listed(["Ash"]) == "Ash"
expect listed(["Ash", "Birch", "Cedar"]) == "Ash, Birch and Cedar"
