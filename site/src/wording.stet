// How letters and lists are written on the page.

pub fn capital(letter: u8) -> Text { "{Char(letter)}".upper_ascii() }

// Joins items as in "Ash, Birch and Cedar".
pub fn listed(items: [Text]) -> Text {
  if items.size < 2 { return items.join("") }
  "{items[..items.size - 1].join(", ")} and {items[items.size - 1]}"
}

expect listed(["Ash"]) == "Ash"
expect listed(["Ash", "Birch", "Cedar"]) == "Ash, Birch and Cedar"
