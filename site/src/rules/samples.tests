import ./county { County, Offer, Pence, Place }
import ./position { Sale }
import ./round { Stop }

pub fn offer(letter: u8, price: Pence) -> Offer { Offer { letter, price } }

pub fn sale(village: Int, letter: u8, price: Pence) -> Sale {
  Sale { village, offer: offer(letter, price) }
}

pub fn stop(village: Int, letter: u8, price: Pence, word: Str) -> Stop {
  Stop { sale: sale(village, letter, price), word }
}

// Home, Ash, Birch and Cedar are in a ring, and Dead End is off Birch.
pub fn small_county() -> County {
  County {
    starting_word: "seat",
    places: [
      Place { name: "Home", roads: [1, 3] },
      Place { name: "Ash", roads: [0, 2], offers: [offer('s', 2), offer('g', 9)] },
      Place { name: "Birch", roads: [1, 3, 4], offers: [offer('e', 3), offer('t', 8)] },
      Place { name: "Cedar", roads: [0, 2], offers: [offer('t', 1)] },
      Place { name: "Dead End", roads: [2], offers: [offer('t', 9)] },
    ],
  }
}
