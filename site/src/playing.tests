// Helpers for the page tests, which mostly play map 8. Its onions spell PARTICLES.
import test_tabs { BrowserTab, css, open_tab }

pub fn open_map_8() -> BrowserTab { open_tab("/?map=8") }

pub fn onions(tab: BrowserTab) -> Text { tab.texts(css(".onions text")).join("") }

pub fn heading(tab: BrowserTab) -> Text { tab.texts(css(".turn h2")).join("") }

pub fn prompt(tab: BrowserTab) -> Text { tab.texts(css(".prompt")).join("") }

pub fn remark(tab: BrowserTab) -> Text { tab.texts(css(".remark")).join("") }

pub fn type_letters(tab: BrowserTab, letters: Str) {
  for letter in letters.chars { tab.press("{letter}") }
}

pub fn spend_night(tab: BrowserTab, sale: Str, word: Str) {
  tab.click("Sell {sale}")
  type_letters(tab, word)
  tab.press("enter")
}

// One column of a diary, counting from 1.
pub fn diary(tab: BrowserTab, which: Str, column: Int) -> List<Text> {
  tab.texts(css("{which} tbody tr > :nth-child({column})"))
}
