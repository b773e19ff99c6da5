import test_tabs { BrowserTab, css }
import ./looking { expect_in_sight, expect_whole_diary, tab_to }
import ./playing {
  best_sales, diary, expect_back_at_sizzlewick, heading, is_pencil_on, onions, open_map_8,
  open_with_plan, pencil, planned, remark, ride_home_with_47p, ride_night, ride_nights, spend_night,
  turn_back_button, type_letters,
}

with test_tabs

test "a word can be typed, corrected and entered, even after a shuffle" {
  tab = open_map_8()
  tab.click("Sell P at Gravy Hill for 4p")
  tab.click("Shuffle")
  type_letters(tab, "res")
  tab.press("backspace")
  type_letters(tab, "citals")
  tab.press("enter")
  expect heading(tab) == "Day 2: leaving Gravy Hill" and onions(tab) == "RECITALS"
}

test "typing a letter that isn't there says so" {
  tab = open_map_8()
  tab.click("Sell P at Gravy Hill for 4p")
  type_letters(tab, "p")
  expect remark(tab) == "There’s no P left to pick." and onions(tab) == "ARTICLES"
}

test "a refused word can be typed over at once" {
  tab = open_map_8()
  spend_night(tab, "P at Gravy Hill for 4p", "clearist")
  expect remark(tab) == "CLEARIST isn’t in the word book."
  type_letters(tab, "recitals")
  expect onions(tab) == "RECITALS"
}

test "letters do nothing by day, or with Control held" {
  tab = open_map_8()
  type_letters(tab, "s")
  expect onions(tab) == "PARTICLES" and remark(tab) == ""
  tab.click("Sell P at Gravy Hill for 4p")
  tab.press("ctrl+c")
  expect onions(tab) == "ARTICLES"
}

test "undo takes back the sale, and then the day" {
  tab = open_map_8()
  ride_night(tab, 1)
  tab.click("Sell C at Stockpot for 9p")
  tab.press("ctrl+z")
  expect onions(tab) == "RECITALS"
  tab.press("ctrl+z")
  expect onions(tab) == "PARTICLES"
}

// Holds the keys down together until the last has repeated, and then lets go.
fn hold(tab: BrowserTab, keys: [Str], repeats: Int) {
  for key in keys { tab.key_down(key) }
  for _ in 0..repeats { tab.key_repeat(keys[keys.size - 1]) }
  for key in reverse keys { tab.key_up(key) }
}

test "holding Ctrl+Z undoes only the sale, and the next press turns back the day" {
  tab = open_map_8()
  ride_night(tab, 1)
  tab.click("Sell C at Stockpot for 9p")
  hold(tab, ["ctrl", "z"], 3)
  expect heading(tab) == "Day 2: leaving Gravy Hill"
    and diary(tab, :word) == ["PARTICLES", "RECITALS"]
  tab.press("ctrl+z")
  expect onions(tab) == "PARTICLES"
}

test "each press undoes one thing, however it's made and however long it's held" {
  set_time_limit(120s)
  keys: List<Str> = each(["ctrl", "z"], ["enter"], ["space"])
  tab = open_map_8()
  ride_nights(tab, 1, 7)
  tab.click("Sell S at Great Wobble for 9p")
  for presses, repeats in [30, 0, 1, 2, 9] {
    tab.focus(if presses == 0 { "Undo the sale" } else { "Turn back a day" })
    hold(tab, keys, repeats)
    expect heading(tab).starts_with("Day {8 - presses}:")
  }
}

test "a held Backspace goes on putting letters back" {
  tab = open_map_8()
  tab.click("Sell P at Gravy Hill for 4p")
  type_letters(tab, "recit")
  hold(tab, ["backspace"], 2)
  expect tab.texts(css(".hook:not(.waiting)")) == ["R", "E"]
}

test "with the pencil on, Ctrl+Z rubs out stops and never turns back a day" {
  tab = open_map_8()
  ride_nights(tab, 1, 2)
  tab.click("Plan")
  pencil(tab, best_sales[2..3])
  tab.click("Plan")
  tab.click("Turn back a day")
  expect planned(tab) == ["2, Stockpot, C 9p, AEILRST, 13p", "3, Peel Green, I 8p, AELRST, 21p"]
  tab.click("Plan")
  for left in [1, 0, 0] {
    tab.press("ctrl+z")
    expect planned(tab).size == left and diary(tab, :word) == ["PARTICLES", "RECITALS"]
  }
}

test "a held Ctrl+Z rubs out just one stop" {
  tab = open_with_plan(best_sales[..3])
  hold(tab, ["ctrl", "z"], 5)
  expect planned(tab).size == 2
}

// The window is the size that a test's tab opens at.
fn press_by_keys(tab: BrowserTab, label: Str) {
  tab_to(tab, label, 1280, 800)
  tab.press("enter")
}

test "the keyboard alone can pencil, swap and rub out" {
  set_time_limit(120s)
  tab = open_map_8()
  press_by_keys(tab, "Plan")
  for sale in best_sales[..4] { press_by_keys(tab, "Pencil {sale}") }
  press_by_keys(tab, "Swap to R at Stockpot for 4p")
  expect planned(tab).last() == "3, Peel Green, I 8p, ACELST, 16p"
  expect tab.is_disabled("Swap to P at Peel Green for 6p")
  expect tab.is_focused("Rub out R at Stockpot for 4p")
  tab.press("enter")
  expect planned(tab) == ["1, Gravy Hill, P 4p, ACEILRST, 4p"]
  press_by_keys(tab, "Rub it out")
  expect planned(tab) == [] and is_pencil_on(tab)
}

test "a key that's held on a night's button turns back once, and shows the new day" {
  set_time_limit(3m)
  key = each("enter", "space")
  tab = open_map_8()
  tab.resize(320, 568)
  ride_home_with_47p(tab)
  expect_whole_diary(tab)
  tab_to(tab, turn_back_button(4), 320, 568)
  tab.key_down(key)
  for _ in 0..20 {
    test_tabs.wait(100ms)
    tab.key_repeat(key)
  }

  tab.key_up(key)
  expect_back_at_sizzlewick(tab)
  expect_in_sight(tab, css(".turn h2"), 320, 568)
  expect tab.is_focused(css(".turn h2"))
  tab.press("tab")
  expect tab.is_focused("Plan")
}
