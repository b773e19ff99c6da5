import test_tabs { BrowserTab, css }
import ./looking { expect_in_sight, expect_whole_buttons, expect_whole_diary, is_in_window, tab_to }
import ./playing {
  best_sales, expect_back_at_sizzlewick, heading, onions, open_map_8, pencil, planned,
  ride_home_with_47p, ride_night, ride_nights, turn_back_button, type_letters,
}
import ./rules/words

with test_tabs

test "the seller sets off with nine onions that spell a word" {
  expect onions(open_map_8()) == "PARTICLES"
}

test "the help is right about its words, and keeps typing from the game" {
  expect ["staple", "leaps", "a", "i", "o"].all(word => words.is_word(word))
  tab = open_map_8()
  tab.click("Sell P at Gravy Hill for 4p")
  tab.click("How to play")
  expect tab.has_text(css("dialog"), "Try it in pencil.")
  expect tab.has_text(css("dialog"), "“Turn back to here”")
  type_letters(tab, "s")
  tab.click("On your bike")
  expect onions(tab) == "ARTICLES"
  type_letters(tab, "s")
  expect onions(tab) == "SARTICLE"
}

fn open_phone(width: Int, height: Int) -> BrowserTab {
  tab = test_tabs.open_blank_tab()
  tab.add_touch_screen()
  tab.resize(width, height)
  tab.visit("/?map=8")
  tab
}

test "it fits a small phone, where a finger can spell" {
  tab = open_phone(340, 700)
  expect not tab.overflows_horizontally(css("html"))
  tab.tap(css("[data-place='2'] .tag", text: "P 4p"))
  expect tab.bounding_box(css(".onions")).y >= 0.0
  for letter in "RECITAL".chars { tab.tap(css(".hook", text: "{letter}")) }
  tab.tap("Write it in the diary")
  expect onions(tab) == "RECITALS" and not tab.overflows_horizontally(css("html"))
}

// The remark's paragraph is always there, but this only matches when it says something.
const spoken_remark = ".remark:not(:empty)"

test "on a phone, a price tag that's refused says why where it can be seen" {
  tab = open_phone(375, 553)
  expect tab.count(css(spoken_remark)) == 0
  tab.scroll_by(css(".turn"), 0.0, 650.0)
  tab.tap(css("[data-place='4'] .tag", text: "E 7p"))
  expect_in_sight(tab, css(spoken_remark), 375, 553)
}

test "every kind of remark can be seen, however small the window" {
  set_time_limit(120s)
  (width, height) = each((320, 480), (800, 330), (1000, 400))
  tab = open_phone(width, height)
  for target in ["Sell E at Sageford for 7p", "Ask the way"] {
    tab.tap(target)
    expect_in_sight(tab, css(spoken_remark), width, height)
  }

  tab.tap("Sell P at Gravy Hill for 4p")
  tab.tap("Write it in the diary")
  tab.tap("Sell C at Stockpot for 9p")
  type_letters(tab, "z")
  expect_in_sight(tab, css(spoken_remark), width, height)
  for target in ["Write it in the diary", "Hint"] {
    tab.tap(target)
    expect_in_sight(tab, css(spoken_remark), width, height)
  }
}

test "on a phone, the whole map and the plan's last stop stay in sight while pencilling" {
  set_time_limit(3m)
  (width, height) = each((320, 480), (375, 553), (390, 800), (667, 340), (900, 380))
  tab = open_phone(width, height)
  tab.tap("Plan")
  var targets = best_sales[..6].map(sale => "Pencil {sale}")
  targets.push(css("[data-place='4'] .tag", text: "E 7p"))
  targets.extend(["Swap to E at Broth Abbas for 8p", "Ask the way"])
  for target in targets {
    // A second tap in the same place, straight away, is taken for a double tap.
    test_tabs.wait(1s)
    tab.tap(target)
    expect is_in_window(tab.bounding_box(css(".map")), width, height)
    expect is_in_window(tab.bounding_box(css(".last-stop")), width, height)
    expect not tab.overflows_horizontally(css("html, .turn, .plan :has(> table)"))
  }

  expect planned(tab).size == 6
  expect tab.texts(css(".last-stop p"))
    == ["Night 6: E 8p at Broth Abbas, leaving ALS and 43p.", "Home is 2 roads away."]
  expect_in_sight(tab, css(spoken_remark), width, height)
  test_tabs.wait(1s)
  tab.tap("Follow the plan")
  expect is_in_window(tab.bounding_box("Write it in the diary"), width, height)
}

test "in a small, wide window the pencil leaves the signpost whole, and the diary as it was" {
  set_time_limit(3m)
  (width, height) = each((320, 256), (390, 370), (427, 240))
  tab = open_map_8()
  tab.resize(width, height)
  ride_night(tab, 1)
  diary_line = tab.bounding_box(css(".diary td", text: "RECITALS"))
  tab.click("Plan")
  pencil(tab, ["C at Stockpot for 9p"])
  expect tab.texts(css(".signpost button")) == ["C 2p", "I 8p", "P 6p", "A 5p", "L 1p", "T 7p"]
  expect_whole_buttons(tab)
  line = tab.bounding_box(css(".diary td", text: "RECITALS"))
  expect line.width >= diary_line.width and line.height >= diary_line.height

  last_tag = "Pencil T at Chive End for 7p"
  for _ in 0..8 {
    if not tab.is_focused(last_tag) { tab.press("tab") }
  }

  expect_in_sight(tab, last_tag, width, height)
  tab.press("enter")
  expect planned(tab).last() == "3, Chive End, T 7p, AEILRS, 20p"
}

// The sizes are the least that's allowed, and those on each side of where the layout changes.
test "in any window, pencilling leaves every button whole and the focus in sight" {
  set_time_limit(5m)
  (width, height, is_full) = each(
    (320, 240, true),
    (320, 320, false),
    (320, 320, true),
    (320, 480, true),
    (320, 560, true),
    (480, 270, false),
    (559, 240, false),
    (560, 240, true),
    (860, 240, false),
    (861, 240, true),
    (860, 860, false),
  )
  tab = open_map_8()
  tab.resize(width, height)
  tab.set_storage_full(is_full)
  tab.press_in("Plan", "enter")
  expect_in_sight(tab, "Plan", width, height)
  for sale in best_sales[..5] {
    tab_to(tab, "Pencil {sale}", width, height)
    tab.press("enter")
    expect_whole_buttons(tab)
  }

  tab_to(tab, "Swap to L at Chive End for 1p", width, height)
  tab.press("enter")
  expect_in_sight(tab, css(":focus"), width, height)
  tab_to(tab, "Plan", width, height, key: "shift+tab")
}

test "the new day comes into sight after turning back, with the pencil on or off" {
  set_time_limit(5m)
  (width, height) = each((320, 480), (390, 800), (667, 340), (800, 330), (1000, 400))
  tab = open_phone(width, height)
  ride_home_with_47p(tab)
  for night in [8, 6, 5, 0] {
    test_tabs.wait(1s)
    if night == 5 { tab.click("Plan") }
    tab.tap(turn_back_button(night))
    expect heading(tab).starts_with("Day {night + 1}:")
    expect_in_sight(tab, css(".turn h2"), width, height)
  }
}

fn expect_takings_in_sight(tab: BrowserTab, takings: Str, width: Int, height: Int) {
  expect tab.texts(css(".turn dl > * > *")) == ["Your takings", takings, "Best possible", "55p"]
  expect_in_sight(tab, css(".turn dl > * > *"), width, height)
}

test "on a phone held sideways, tapping Home on the map brings the takings into sight" {
  set_time_limit(3m)
  (width, height) = each((844, 340), (667, 375))
  tab = open_phone(width, height)
  ride_nights(tab, 1, 8)
  tab.tap(css(".village.home"))
  expect_takings_in_sight(tab, "55p", width, height)
}

test "however the seller rides home early, in any window, the takings come into sight" {
  set_time_limit(5m)
  (width, height) =
    each((844, 340), (667, 375), (860, 240), (320, 240), (320, 320), (320, 480), (1000, 300))
  tab = open_phone(width, height)
  for way in ["map", "button", "keyboard", "pencil on", "unsaved"] {
    test_tabs.wait(1s)
    tab.press_in("Sell {best_sales[0]}", "enter")
    type_letters(tab, "recitals")
    tab.press("enter")
    if way == "pencil on" { tab.press_in("Plan", "enter") }
    if way == "unsaved" { tab.set_storage_full(true) }
    if way == "keyboard" {
      for target in ["Ride home early", "End the round"] { tab.press_in(target, "enter") }
    } else {
      tab.tap(if way == "map" { css(".village.home") } else { "Ride home early" })
      test_tabs.wait(1s)
      tab.tap("End the round")
    }

    expect_takings_in_sight(tab, "4p", width, height)
    tab.press_in("Ride it again", "enter")
  }
}

test "a finger at the very edge of a night's button gets that night, and not the next" {
  set_time_limit(3m)
  tab = open_phone(320, 568)
  ride_home_with_47p(tab)
  expect_whole_diary(tab)
  for (night, y) in [(6, 1.0), (4, 35.0)] {
    test_tabs.wait(1s)
    tab.finger_down(turn_back_button(night), 12.0, y)
    tab.finger_up()
    expect heading(tab).starts_with("Day {night + 1}:")
  }
}

test "a double click turns back once, whatever the first half puts under the pointer" {
  set_time_limit(3m)
  (width, height) = each((320, 568), (1280, 1000))
  tab = open_phone(width, height)
  ride_home_with_47p(tab)
  tab.double_click(turn_back_button(4))
  expect_back_at_sizzlewick(tab)
}

test "the help opens at its beginning, though it's longer than a phone's window" {
  tab = open_phone(375, 553)
  tab.tap("How to play")
  expect is_in_window(tab.bounding_box(css("dialog h2")), 375, 553)
}

test "pressing things at random never breaks the page" {
  set_time_limit(120s)
  tab = open_map_8()
  tab.run_random_steps(80)
  expect tab.count(css(".village")) == 14
}
