// Helpers for the page tests, which mostly play map 8. Its onions spell PARTICLES.
import test_tabs { BrowserTab, css, open_tab }
import ./rules/county { County }
import ./rules/position { Sale }

pub fn open_map_8() -> BrowserTab { open_tab("/?map=8") }

pub fn onions(tab: BrowserTab) -> Text { tab.texts(css(".onions text")).join("") }

pub fn heading(tab: BrowserTab) -> Text { tab.texts(css(".turn h2")).join("") }

pub fn prompt(tab: BrowserTab) -> Text { tab.texts(css(".prompt")).join("") }

pub fn remark(tab: BrowserTab) -> Text { tab.texts(css(".remark")).join("") }

pub fn is_warned(tab: BrowserTab) -> Bool {
  tab.has_text(css("body"), "Your changes couldn't be saved on this device.")
}

pub fn type_letters(tab: BrowserTab, letters: Str) {
  for letter in letters.chars { tab.press("{letter}") }
}

// As in "P at Gravy Hill for 4p".
pub fn sale_label(county: County, sale: Sale) -> Text {
  letter = "{Char(sale.offer.letter)}".upper_ascii()
  "{letter} at {county.places[sale.village].name} for {sale.offer.price}p"
}

pub fn spend_night(tab: BrowserTab, sale: Str, word: Str) {
  tab.click("Sell {sale}")
  type_letters(tab, word)
  tab.press("enter")
}

pub fn ride_home_early(tab: BrowserTab) {
  tab.click("Ride home early")
  tab.click("End the round")
}

// Types a number under "Maps", and opens it.
pub fn choose_map(tab: BrowserTab, map: Str) {
  tab.click(css("#maps"))
  tab.type("Map, from 1 to 366", map)
  tab.click("Open")
}

// What "Maps" says of map 8, when no other has been played.
pub fn best_under_maps(tab: BrowserTab) -> Text {
  tab.click("Map 8")
  best = tab.texts(css("dialog tbody tr > :last-child")).join("")
  tab.click("Close")
  best
}

// The diary's columns, from left to right.
pub type DiaryColumn = night | place | word | sold | takings

pub fn diary(tab: BrowserTab, column: DiaryColumn) -> List<Text> {
  tab.texts(css(".diary tbody tr > :nth-child({Int(column) + 1})"))
}

// The total at the top of the diary.
pub fn takings(tab: BrowserTab) -> Text { tab.texts(css(".diary header b")).join("") }

// With the pencil on, chooses each of these on the signpost.
pub fn pencil(tab: BrowserTab, sales: [Str]) {
  for sale in sales { tab.click("Pencil {sale}") }
}

// The sales and the words of a best round, which takes 55p.
pub const best_sales: List<Str> = [
  "P at Gravy Hill for 4p", "C at Stockpot for 9p", "I at Peel Green for 8p",
  "R at Sizzlewick for 7p", "T at Chive End for 7p", "L at Broth Abbas for 4p",
  "E at Sageford for 7p", "S at Great Wobble for 9p",
]

pub const best_words: List<Str> = [
  "recitals", "saltier", "alters", "stale", "sale", "sea", "as", "a",
]

// Rides one of that round's nights, counting from 1.
pub fn ride_night(tab: BrowserTab, night: Int) {
  spend_night(tab, best_sales[night - 1], best_words[night - 1])
}

pub fn ride_nights(tab: BrowserTab, first: Int, last: Int) {
  for night in first..=last { ride_night(tab, night) }
}

// Opens map 8 and pencils these, leaving the pencil on.
pub fn open_with_plan(sales: [Str]) -> BrowserTab {
  tab = open_map_8()
  tab.click("Plan")
  pencil(tab, sales)
  tab
}

pub fn is_pencil_on(tab: BrowserTab) -> Bool { tab.attribute("Plan", "aria-pressed") == "true" }

// The plan's list, with lines such as "1, Gravy Hill, P 4p, ACEILRST, 4p".
pub fn planned(tab: BrowserTab) -> List<Text> {
  tab.texts(css(".plan tbody tr > :not(:has(.place)), .plan .place"))
    .chunks(5)
    .map(cells => cells.join(", "))
}

pub fn way_home(tab: BrowserTab) -> Text { tab.texts(css(".plan .way-home")).join("") }

// A complete round that ends 8p short of the best.
pub fn ride_home_with_47p(tab: BrowserTab) {
  ride_nights(tab, 1, 4)
  spend_night(tab, "E at Spoke Poges for 9p", "salt")
  spend_night(tab, "L at Broth Abbas for 4p", "sat")
  spend_night(tab, "S at Sageford for 2p", "at")
  spend_night(tab, "T at Great Wobble for 4p", "a")
  tab.click("Ride home")
}

pub fn turn_back_button(night: Int) -> Text { "Turn back to here, night {night}" }

// The nights whose lines in the diary have that button.
pub fn nights_with_button(tab: BrowserTab) -> List<Text> {
  tab.texts(css(".diary tbody tr:has(button) > :first-child"))
}

// What's shown once the 47p round has been turned back to night 4.
pub fn expect_back_at_sizzlewick(tab: BrowserTab) {
  expect heading(tab) == "Day 5: leaving Sizzlewick" and onions(tab) == "STALE"
  expect diary(tab, :word) == ["PARTICLES", "RECITALS", "SALTIER", "ALTERS", "STALE"]
  expect diary(tab, :takings) == ["0p", "4p", "13p", "21p", "28p"]
  expect planned(tab) == [
    "5, Spoke Poges, E 9p, ALST, 37p", "6, Broth Abbas, L 4p, AST, 41p",
    "7, Sageford, S 2p, AT, 43p", "8, Great Wobble, T 4p, A, 47p",
  ]
}
