import json
import test_tabs { BrowserTab, css }
import ../looking { expect_whole_diary }
import ../playing {
  best_under_maps, diary, expect_back_at_sizzlewick, heading, is_pencil_on, nights_with_button,
  onions, open_map_8, pencil, planned, ride_home_early, ride_home_with_47p, ride_night, ride_nights,
  spend_night, takings, turn_back_button, type_letters,
}
import ../rules/almanac
import ../rules/progress { Progress }

with test_tabs

test "the diary has each night's word and a running total, and forgets a day that's undone" {
  tab = open_map_8()
  ride_nights(tab, 1, 2)
  tab.click("Sell I at Peel Green for 8p")
  expect diary(tab, :night) == ["0", "1", "2"]
  expect diary(tab, :place) == ["Home", "Gravy Hill", "Stockpot"]
  expect diary(tab, :word) == ["PARTICLES", "RECITALS", "SALTIER"]
  expect diary(tab, :sold) == ["", "P 4p", "C 9p"]
  expect diary(tab, :takings) == ["0p", "4p", "13p"]
  expect takings(tab) == "13p"
  tab.click("Undo the sale")
  tab.click("Turn back a day")
  expect diary(tab, :word) == ["PARTICLES", "RECITALS"]
  expect takings(tab) == "4p"
}

test "a round that's home turns back to a night, with its later sales in pencil" {
  set_time_limit(120s)
  tab = open_map_8()
  ride_home_with_47p(tab)
  expect nights_with_button(tab) == ["0", "1", "2", "3", "4", "5", "6", "7", "8"]
  tab.click(turn_back_button(4))
  for _ in 0..2 {
    expect_back_at_sizzlewick(tab)
    expect takings(tab) == "28p" and not is_pencil_on(tab)
    expect best_under_maps(tab) == "47p of 55p"
    tab.reload()
  }
}

test "another ending can raise the best takings, and never lowers them" {
  set_time_limit(120s)
  tab = open_map_8()
  ride_home_with_47p(tab)
  tab.click(turn_back_button(4))
  ride_nights(tab, 5, 8)
  tab.click("Ride home")
  expect tab.texts(css(".turn dd")) == ["55p", "55p"]
  tab.click(turn_back_button(1))
  ride_home_early(tab)
  expect tab.texts(css(".turn dd")) == ["4p", "55p"] and best_under_maps(tab) == "55p, perfect"
}

test "at home, the last line's button undoes just the ride home, which Ctrl+Z doesn't" {
  set_time_limit(120s)
  tab = open_map_8()
  ride_nights(tab, 1, 7)
  ride_home_early(tab)
  tab.press("ctrl+z")
  expect tab.texts(css(".turn dd")) == ["46p", "55p"]
  tab.click(turn_back_button(7))
  expect heading(tab) == "Day 8: leaving Sageford" and onions(tab) == "AS"
  expect takings(tab) == "46p" and planned(tab) == []
  ride_night(tab, 8)
  tab.click("Ride home")
  expect tab.texts(css(".turn dd")) == ["55p", "55p"]
}

test "the later sales go in front of the plan, and the pencil stays on" {
  tab = open_map_8()
  ride_nights(tab, 1, 3)
  tab.click("Plan")
  pencil(tab, ["R at Sizzlewick for 7p"])
  expect nights_with_button(tab) == ["0", "1", "2"]
  tab.click(turn_back_button(1))
  expect onions(tab) == "RECITALS" and takings(tab) == "4p" and is_pencil_on(tab)
  later: List<Text> = [
    "2, Stockpot, C 9p, AEILRST, 13p",
    "3, Peel Green, I 8p, AELRST, 21p",
    "4, Sizzlewick, R 7p, AELST, 28p",
  ]
  expect planned(tab) == later
  tab.click(turn_back_button(0))
  expect heading(tab) == "Day 1: leaving Home" and onions(tab) == "PARTICLES"
  expect planned(tab) == ["1, Gravy Hill, P 4p, ACEILRST, 4p"] + later
  expect nights_with_button(tab) == []
}

test "no line has the button during a half-made night" {
  tab = open_map_8()
  ride_nights(tab, 1, 2)
  tab.click("Sell I at Peel Green for 8p")
  type_letters(tab, "al")
  expect nights_with_button(tab) == []
  tab.click("Undo the sale")
  expect nights_with_button(tab) == ["0", "1"]
}

test "the best round's lines have no button" {
  tab = open_map_8()
  spend_night(tab, "S at Great Wobble for 9p", "particle")
  ride_home_early(tab)
  tab.click("Show the best round")
  expect diary(tab, :night).size == 9 and nights_with_button(tab) == []
  tab.click("Show my round")
  expect nights_with_button(tab) == ["0", "1"]
}

test "the button's icon is explained when the pointer rests on it" {
  tab = open_map_8()
  ride_night(tab, 1)
  tab.hover(turn_back_button(0))
  test_tabs.wait(1s)
  expect tab.texts(test_tabs.role(:tooltip)) == ["Turn back to here"]
}

// Opens a map whose best round has been ridden home.
fn visit_finished(tab: BrowserTab, map: almanac.MapNumber) {
  played: List<Progress> = [Progress { map, stops: almanac.puzzle(map).best.stops, is_home: true }]
  tab.store(:local, "onion-rounds", json.encode(played))
  tab.visit("/?map={map}")
}

test "every word, figure and button in the diary is shown whole, on a phone too" {
  set_time_limit(5m)
  tab = open_map_8()

  // The first 18 maps have all the starting words. 465 is about the narrowest with full-size type.
  for map in 1..=18 {
    visit_finished(tab, map)
    for width in [320, 375, 465, 870] {
      tab.resize(width, 700)
      expect_whole_diary(tab)
    }
  }
}
