// Tabs that share the browser's storage, while there's room in it.
import test_tabs { css, open_tab }
import ./playing {
  best_sales, diary, expect_back_at_sizzlewick, heading, is_pencil_on, onions, open_map_8,
  open_with_plan, pencil, planned, remark, ride_home_early, ride_home_with_47p, ride_night,
  ride_nights, sale_label, spend_night, turn_back_button, type_letters,
}
import ./rules/almanac
import ./saved_texts { first_version, two_stops }

with test_tabs

// Tabs on one map follow each other.

test "a tab follows the round that another has saved, and says so" {
  (first, second) = (open_map_8(), open_map_8())
  first.click("Sell P at Gravy Hill for 4p")
  spend_night(second, "S at Great Wobble for 9p", "particle")
  expect heading(first) == "Day 2: leaving Great Wobble" and onions(first) == "PARTICLE"
  expect remark(first) == "This round has moved on in another tab." and remark(second) == ""
}

test "a tab follows another back to a night, even from the best round" {
  set_time_limit(120s)
  (first, second) = (open_map_8(), open_map_8())
  ride_home_with_47p(first)
  if each(false, true) { second.click("Show the best round") }
  first.click(turn_back_button(4))
  for tab in [first, second] { expect_back_at_sizzlewick(tab) }
}

test "a yes to riding home doesn't end a round that has moved on since the question" {
  (first, second) = (open_map_8(), open_map_8())
  ride_night(first, 1)
  first.click("Ride home early")
  ride_night(second, 2)
  first.click("End the round")
  expect heading(first) == "Day 3: leaving Stockpot" and heading(second) == heading(first)
}

test "a tab that was left open doesn't erase the nights that were played in another" {
  set_time_limit(120s)
  (left_open, other) = (open_map_8(), open_map_8())
  spend_night(left_open, "S at Great Wobble for 9p", "particle")
  other.reload()
  other.click("Turn back a day")
  ride_nights(other, 1, 7)
  other.close()
  left_open.click("Turn back a day")
  left_open.reload()
  expect heading(left_open) == "Day 7: leaving Broth Abbas"
}

test "tabs share a plan, and pencilling doesn't disturb a half-made night" {
  first = open_map_8()
  first.click("Sell P at Gravy Hill for 4p")
  type_letters(first, "rec")
  second = open_with_plan(best_sales[..3])
  expect planned(first).size == 3 and planned(first) == planned(second) and remark(first) == ""
  expect heading(first) == "Night 1 at Gravy Hill"
  expect first.texts(css(".hook:not(.waiting)")) == ["R", "E", "C"]
  type_letters(first, "itals")
  first.press("enter")
  for tab in [first, second] {
    expect diary(tab, :word) == ["PARTICLES", "RECITALS"]
    expect planned(tab) == ["2, Stockpot, C 9p, AEILRST, 13p", "3, Peel Green, I 8p, AELRST, 21p"]
  }

  expect is_pencil_on(second) and not is_pencil_on(first)
}

test "the pencil goes off when another tab rides home" {
  first = open_map_8()
  ride_night(first, 1)
  second = open_with_plan(["C at Stockpot for 9p"])
  ride_home_early(first)
  expect second.count(css(".plan")) == 0 and second.count(css(".tag.open")) == 0
  first.click("Ride it again")
  expect planned(second) == ["1, Gravy Hill, P 4p, ACEILRST, 4p"] and not is_pencil_on(second)
}

// Tabs on different maps leave each other alone.

test "two tabs on different maps don't save over each other" {
  (first, second) = (open_map_8(), open_tab("/?map=9"))
  ride_night(first, 1)
  best = almanac.puzzle(9).best
  spend_night(second, sale_label(best.county, best.stops[0].sale), best.stops[0].word)
  ride_night(first, 2)
  first.reload()
  second.reload()
  expect diary(first, :word) == ["PARTICLES", "RECITALS", "SALTIER"]
  expect diary(second, :word) == ["TRADESMEN", best.stops[0].word.upper_ascii()]
}

test "a half-made word outlasts another map's save, and the storage being cleared" {
  tab = open_map_8()
  ride_night(tab, 1)
  tab.click("Sell C at Stockpot for 9p")
  type_letters(tab, "sal")
  text = tab.stored(:local, "onion-rounds") else panic("a night was saved")
  tab.store(
    :local,
    "onion-rounds",
    each(some(text.replace(`[{"map":8`, `[{"map":9},{"map":8`)), none),
  )
  type_letters(tab, "tier")
  tab.press("enter")
  tab.reload()
  expect diary(tab, :word) == ["PARTICLES", "RECITALS", "SALTIER"]
}

// A tab that's asleep in the background doesn't hear what the others save.

test "no move from a tab that has missed a save can replace it" {
  set_time_limit(120s)
  tab = open_map_8()
  spend_night(tab, "P at Great Wobble for 8p", "articles")
  (earlier_clicks, move): (List<Text>, Text) = each(
    ([], "Turn back a day"),
    (["Sell S at Sageford for 2p"], "Write it in the diary"),
    (["Ride home early"], "End the round"),
    (["Ride home early", "End the round"], "Ride it again"),
    ([], turn_back_button(0)),
    (["Ride home early", "End the round"], turn_back_button(1)),
  )
  for target in earlier_clicks { tab.click(target) }
  tab.store(:local, "onion-rounds", first_version, is_heard: false)
  tab.click(move)
  expect diary(tab, :word) == ["PARTICLES", "ARTICLES", "REALIST"]
  tab.reload()
  expect diary(tab, :word) == ["PARTICLES", "ARTICLES", "REALIST"]
}

test "a move that came too late to be saved leaves the plan alone" {
  tab = open_map_8()
  tab.click("Sell S at Great Wobble for 9p")
  tab.store(:local, "onion-rounds", first_version, is_heard: false)
  tab.store(:local, "onion-plans", two_stops, is_heard: false)
  type_letters(tab, "particle")
  tab.press("enter")
  expect tab.stored(:local, "onion-plans") == two_stops
}

test "a tab that has missed a move catches up, and its stroke changes nothing" {
  tab = open_with_plan([])
  still_out = first_version.replace(`"is_home":true`, `"is_home":false`)
  tab.store(:local, "onion-rounds", still_out, is_heard: false)
  pencil(tab, ["S at Great Wobble for 9p"])
  expect heading(tab) == "Day 3: leaving Stockpot"
  expect remark(tab) == "This round has moved on in another tab."
  expect tab.stored(:local, "onion-rounds") == still_out
  expect tab.stored(:local, "onion-plans") is none
}

test "a tab that has missed a stroke can't write over it, by pencilling or by riding" {
  tab = open_map_8()
  tab.store(:local, "onion-plans", two_stops, is_heard: false)
  if each(true, false) {
    tab.click("Plan")
    pencil(tab, best_sales[..1])
    expect planned(tab) == ["1, Gravy Hill, P 4p, ACEILRST, 4p", "2, Stockpot, C 9p, AEILRST, 13p"]
    expect remark(tab) == "This plan has changed in another tab, so that stroke wasn’t kept."
  } else {
    ride_night(tab, 1)
    expect planned(tab) == ["2, Stockpot, C 9p, AEILRST, 13p"]
  }
}

test "a tab that repeats the very move or stroke that it missed has lost nothing, and isn't told" {
  tab = open_with_plan(best_sales[..1])
  tab.store(:local, "onion-plans", two_stops, is_heard: false)
  pencil(tab, best_sales[1..2])
  expect planned(tab).size == 2 and remark(tab) == ""
  tab.click("Plan")
  spend_night(tab, "P at Gravy Hill for 4p", "articles")
  spend_night(tab, "C at Stockpot for 9p", "realist")
  tab.store(:local, "onion-rounds", first_version, is_heard: false)
  ride_home_early(tab)
  expect heading(tab) == "Home early, with 7 onions" and remark(tab) == ""
}
