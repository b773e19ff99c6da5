import test_tabs { css }
import ./playing { onions, open_map_8, type_letters }
import ./rules/words

with test_tabs

test "the seller sets off with nine onions that spell a word" {
  expect onions(open_map_8()) == "PARTICLES"
}

test "the help is right about its words, and keeps typing from the game" {
  expect ["staple", "leaps", "a", "i", "o"].all(word => words.is_word(word))
  tab = open_map_8()
  tab.click("Sell P at Gravy Hill for 4p")
  tab.click("How to play")
  type_letters(tab, "s")
  tab.click("On your bike")
  expect onions(tab) == "ARTICLES"
  type_letters(tab, "s")
  expect onions(tab) == "SARTICLE"
}

test "it fits a small phone, where a finger can spell" {
  tab = test_tabs.open_blank_tab()
  tab.add_touch_screen()
  tab.resize(340, 700)
  tab.visit("/?map=8")
  expect not tab.overflows_horizontally(css("html"))
  tab.tap(css("[data-place='2'] .tag", text: "P 4p"))
  expect tab.bounding_box(css(".onions")).y >= 0.0
  for letter in "RECITAL".chars { tab.tap(css(".hook", text: "{letter}")) }
  tab.tap("Write it in the diary")
  expect onions(tab) == "RECITALS" and not tab.overflows_horizontally(css("html"))
}

test "pressing things at random never breaks the page" {
  set_time_limit(120s)
  tab = open_map_8()
  tab.run_random_steps(80)
  expect tab.count(css(".village")) == 14
}
