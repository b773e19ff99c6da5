// Helpers for the page tests, which mostly play map 8. Its onions spell PARTICLES.
import test_tabs { BrowserTab, css, open_tab }
import ./rules/county { County }
import ./rules/position { Sale }

pub fn open_map_8() -> BrowserTab { open_tab("/?map=8") }

pub fn onions(tab: BrowserTab) -> Text { tab.texts(css(".onions text")).join("") }

pub fn heading(tab: BrowserTab) -> Text { tab.texts(css(".turn h2")).join("") }

pub fn prompt(tab: BrowserTab) -> Text { tab.texts(css(".prompt")).join("") }

pub fn remark(tab: BrowserTab) -> Text { tab.texts(css(".remark")).join("") }

pub fn type_letters(tab: BrowserTab, letters: Str) {
  for letter in letters.chars { tab.press("{letter}") }
}

// As in "P at Gravy Hill for 4p".
pub fn sale_label(county: County, sale: Sale) -> Text {
  letter = "{Char(sale.offer.letter)}".upper_ascii()
  "{letter} at {county.places[sale.village].name} for {sale.offer.price}p"
}

pub fn spend_night(tab: BrowserTab, sale: Str, word: Str) {
  tab.click("Sell {sale}")
  type_letters(tab, word)
  tab.press("enter")
}

// One column of the diary, counting from 1.
pub fn diary(tab: BrowserTab, column: Int) -> List<Text> {
  tab.texts(css(".diary tbody tr > :nth-child({column})"))
}

// With the pencil on, chooses each of these on the signpost.
pub fn pencil(tab: BrowserTab, sales: [Str]) {
  for sale in sales { tab.click("Pencil {sale}") }
}

// The sales of a best round.
pub const long_plan: List<Str> = [
  "P at Gravy Hill for 4p", "C at Stockpot for 9p", "I at Peel Green for 8p",
  "R at Sizzlewick for 7p", "T at Chive End for 7p", "L at Broth Abbas for 4p",
  "E at Sageford for 7p", "S at Great Wobble for 9p",
]

// Opens map 8 and pencils these, leaving the pencil on.
pub fn open_with_plan(sales: [Str]) -> BrowserTab {
  tab = open_map_8()
  tab.click("Plan")
  pencil(tab, sales)
  tab
}

pub fn is_pencil_on(tab: BrowserTab) -> Bool { tab.attribute("Plan", "aria-pressed") == "true" }

// The plan's list, with lines such as "1, Gravy Hill, P 4p, ACEILRST, 4p".
pub fn planned(tab: BrowserTab) -> List<Text> {
  tab.texts(css(".plan tbody tr > :not(:has(.place)), .plan .place"))
    .chunks(5)
    .map(cells => cells.join(", "))
}

pub fn way_home(tab: BrowserTab) -> Text { tab.texts(css(".plan .way-home")).join("") }

// The first seven nights of a best round, which take 46p.
pub fn ride_to_sageford(tab: BrowserTab) {
  spend_night(tab, "P at Gravy Hill for 4p", "recitals")
  spend_night(tab, "C at Stockpot for 9p", "saltier")
  spend_night(tab, "I at Peel Green for 8p", "alters")
  spend_night(tab, "R at Sizzlewick for 7p", "stale")
  spend_night(tab, "T at Chive End for 7p", "sale")
  spend_night(tab, "L at Broth Abbas for 4p", "sea")
  spend_night(tab, "E at Sageford for 7p", "as")
}
