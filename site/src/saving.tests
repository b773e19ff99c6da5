import test_tabs { BrowserTab, css, open_tab }
import ./playing { best_sales, choose_map, diary, expect_back_at_sizzlewick, heading, is_pencil_on, is_warned, onions, open_map_8, open_with_plan, pencil, planned, remark, ride_home_early, ride_home_with_47p, ride_night, ride_nights, sale_label, spend_night, turn_back_button, type_letters }
import ./rules/almanac

with test_tabs

test "a reload keeps the nights that were written down, and only those" {
  tab = open_map_8()
  ride_night(tab, 1)
  tab.click("Sell C at Stockpot for 9p")
  tab.reload()
  expect heading(tab) == "Day 2: leaving Gravy Hill" and onions(tab) == "RECITALS"
  tab.click("Turn back a day")
  tab.reload()
  expect onions(tab) == "PARTICLES"
}

test "a round that used SEPAL keeps all its nights after a reload" {
  tab = open_tab("/?map=41")
  spend_night(tab, "T at Spoke Poges for 6p", "relapsed")
  spend_night(tab, "D at Chive End for 7p", "relapse")
  spend_night(tab, "R at Saddlesore for 5p", "asleep")
  spend_night(tab, "E at Sageford for 5p", "sepal")
  tab.reload()
  expect diary(tab, :word) == ["PLASTERED", "RELAPSED", "RELAPSE", "ASLEEP", "SEPAL"]
}

test "a finished round stays finished until it's ridden again" {
  tab = open_map_8()
  ride_night(tab, 1)
  ride_home_early(tab)
  tab.reload()
  expect heading(tab) == "Home early, with 8 onions"
  tab.click("Ride it again")
  tab.reload()
  expect heading(tab) == "Day 1: leaving Home"
}

test "a saved round that breaks the rules is cut short" {
  tab = open_map_8()
  ride_nights(tab, 1, 2)
  text = tab.stored(:local, "onion-rounds") else ""
  tab.store(:local, "onion-rounds", text.replace("saltier", "onions"))
  tab.reload()
  expect diary(tab, :word) == ["PARTICLES", "RECITALS"]
}

test "a tab follows the round that another has saved, and says so" {
  (first, second) = (open_map_8(), open_map_8())
  first.click("Sell P at Gravy Hill for 4p")
  spend_night(second, "S at Great Wobble for 9p", "particle")
  expect heading(first) == "Day 2: leaving Great Wobble" and onions(first) == "PARTICLE"
  expect remark(first) == "This round has moved on in another tab." and remark(second) == ""
}

test "a tab follows another back to a night, even from the best round" {
  set_time_limit(120s)
  (first, second) = (open_map_8(), open_map_8())
  ride_home_with_47p(first)
  if each(false, true) { second.click("Show the best round") }
  first.click(turn_back_button(4))
  for tab in [first, second] { expect_back_at_sizzlewick(tab) }
}

test "a yes to riding home doesn't end a round that has moved on since the question" {
  (first, second) = (open_map_8(), open_map_8())
  ride_night(first, 1)
  first.click("Ride home early")
  ride_night(second, 2)
  first.click("End the round")
  expect heading(first) == "Day 3: leaving Stockpot" and heading(second) == heading(first)
}

test "a half-made word outlasts another map's save, and the storage being cleared" {
  tab = open_map_8()
  ride_night(tab, 1)
  tab.click("Sell C at Stockpot for 9p")
  type_letters(tab, "sal")
  text = tab.stored(:local, "onion-rounds") else panic("a night was saved")
  tab.store(
    :local,
    "onion-rounds",
    each(some(text.replace(`[{"map":8`, `[{"map":9},{"map":8`)), none),
  )
  type_letters(tab, "tier")
  tab.press("enter")
  tab.reload()
  expect diary(tab, :word) == ["PARTICLES", "RECITALS", "SALTIER"]
}

test "the round goes on while the storage is full, and is saved once there's room" {
  tab = open_map_8()
  ride_night(tab, 1)
  tab.set_storage_full(true)
  ride_nights(tab, 2, 3)
  tab.set_storage_full(false)
  ride_night(tab, 4)
  tab.reload()
  expect diary(tab, :word) == ["PARTICLES", "RECITALS", "SALTIER", "ALTERS", "STALE"]
}

test "a tab that was left open doesn't erase the nights that were played in another" {
  set_time_limit(120s)
  (left_open, other) = (open_map_8(), open_map_8())
  spend_night(left_open, "S at Great Wobble for 9p", "particle")
  other.reload()
  other.click("Turn back a day")
  ride_nights(other, 1, 7)
  other.close()
  left_open.click("Turn back a day")
  left_open.reload()
  expect heading(left_open) == "Day 7: leaving Broth Abbas"
}

test "two tabs on different maps don't save over each other" {
  (first, second) = (open_map_8(), open_tab("/?map=9"))
  ride_night(first, 1)
  best = almanac.puzzle(9).best
  spend_night(second, sale_label(best.county, best.stops[0].sale), best.stops[0].word)
  ride_night(first, 2)
  first.reload()
  second.reload()
  expect diary(first, :word) == ["PARTICLES", "RECITALS", "SALTIER"]
  expect diary(second, :word) == ["TRADESMEN", best.stops[0].word.upper_ascii()]
}

// This is what the first version of the page saved.
const first_version = `[{"map":8,"stops":[`
  + `{"sale":{"village":2,"offer":{"letter":112,"price":4}},"word":"articles"},`
  + `{"sale":{"village":5,"offer":{"letter":99,"price":9}},"word":"realist"}],`
  + `"is_home":true,"score":{"takings":13,"possible":55}}]`

test "a round and a score that the first version saved still come back" {
  tab = open_map_8()
  tab.store(:local, "onion-rounds", first_version)
  tab.reload()
  expect diary(tab, :word) == ["PARTICLES", "ARTICLES", "REALIST"]
  expect tab.texts(css(".turn dd")) == ["13p", "55p"]
  tab.click("Map 8")
  expect tab.is_visible("13p of 55p")
}

// A tab with an older page may still be open, and would start every map afresh if it couldn't read.
test "a round and a score are saved just as the first version saved them" {
  tab = open_map_8()
  spend_night(tab, "P at Gravy Hill for 4p", "articles")
  spend_night(tab, "C at Stockpot for 9p", "realist")
  ride_home_early(tab)
  expect tab.stored(:local, "onion-rounds") == first_version
}

// A tab that's asleep in the background doesn't hear what the others save.
test "no move from a tab that has missed a save can replace it" {
  set_time_limit(120s)
  tab = open_map_8()
  spend_night(tab, "P at Great Wobble for 8p", "articles")
  (earlier_clicks, move): (List<Text>, Text) = each(
    ([], "Turn back a day"),
    (["Sell S at Sageford for 2p"], "Write it in the diary"),
    (["Ride home early"], "End the round"),
    (["Ride home early", "End the round"], "Ride it again"),
    ([], turn_back_button(0)),
    (["Ride home early", "End the round"], turn_back_button(1)),
  )
  for target in earlier_clicks { tab.click(target) }
  tab.store(:local, "onion-rounds", first_version, is_heard: false)
  tab.click(move)
  expect diary(tab, :word) == ["PARTICLES", "ARTICLES", "REALIST"]
  tab.reload()
  expect diary(tab, :word) == ["PARTICLES", "ARTICLES", "REALIST"]
}

test "a saved price that the village doesn't pay can't be brought home" {
  tab = open_map_8()
  tab.store(:local, "onion-rounds", first_version.replace(`"price":9`, `"price":8`))
  tab.reload()
  expect heading(tab) == "Day 2: leaving Gravy Hill"
}

test "saved text that can't be read starts a fresh round, which is then saved" {
  tab = open_map_8()
  tab.store(:local, "onion-rounds", first_version.first_bytes(40))
  tab.reload()
  spend_night(tab, "S at Great Wobble for 9p", "particle")
  tab.reload()
  expect diary(tab, :word) == ["PARTICLES", "PARTICLE"]
  expect tab.stored(:local, "onion-rounds.unread") == first_version.first_bytes(40)
}

test "tabs share a plan, and pencilling doesn't disturb a half-made night" {
  first = open_map_8()
  first.click("Sell P at Gravy Hill for 4p")
  type_letters(first, "rec")
  second = open_with_plan(best_sales[..3])
  expect planned(first).size == 3 and planned(first) == planned(second) and remark(first) == ""
  expect heading(first) == "Night 1 at Gravy Hill"
  expect first.texts(css(".hook:not(.waiting)")) == ["R", "E", "C"]
  type_letters(first, "itals")
  first.press("enter")
  for tab in [first, second] {
    expect diary(tab, :word) == ["PARTICLES", "RECITALS"]
    expect planned(tab) == ["2, Stockpot, C 9p, AEILRST, 13p", "3, Peel Green, I 8p, AELRST, 21p"]
  }

  expect is_pencil_on(second) and not is_pencil_on(first)
}

test "the pencil goes off when another tab rides home" {
  first = open_map_8()
  ride_night(first, 1)
  second = open_with_plan(["C at Stockpot for 9p"])
  ride_home_early(first)
  expect second.count(css(".plan")) == 0 and second.count(css(".tag.open")) == 0
  first.click("Ride it again")
  expect planned(second) == ["1, Gravy Hill, P 4p, ACEILRST, 4p"] and not is_pencil_on(second)
}

test "a round that was saved earlier has no plan, and pencilling leaves its text alone" {
  tab = open_map_8()
  still_out = first_version.replace(`"is_home":true`, `"is_home":false`)
  tab.store(:local, "onion-rounds", still_out)
  tab.reload()
  expect heading(tab) == "Day 3: leaving Stockpot" and tab.count(css(".plan")) == 0
  tab.click("Plan")
  pencil(tab, ["I at Peel Green for 8p"])
  tab.reload()
  expect planned(tab) == ["3, Peel Green, I 8p, AELRST, 21p"] and not is_pencil_on(tab)
  expect tab.stored(:local, "onion-rounds") == still_out
}

test "pencilling doesn't cost any tab the nights that it couldn't save" {
  (riding, other) = (open_map_8(), open_map_8())
  ride_night(riding, 1)
  riding.set_storage_full(true)
  ride_night(riding, 2)
  riding.click("Plan")
  pencil(riding, ["I at Peel Green for 8p"])
  expect planned(riding) == ["3, Peel Green, I 8p, AELRST, 21p"]
  riding.set_storage_full(false)
  other.click("Plan")
  pencil(other, ["I at Peel Green for 8p"])
  expect diary(riding, :word) == ["PARTICLES", "RECITALS", "SALTIER"]

  // The plan that was saved stands, and nothing of it is ahead of a seller who's at Stockpot.
  expect planned(other) == ["2, Peel Green, I 8p, ACELRST, 12p"] and planned(riding) == []
}

test "a tab that has missed a move catches up, and its stroke changes nothing" {
  tab = open_with_plan([])
  still_out = first_version.replace(`"is_home":true`, `"is_home":false`)
  tab.store(:local, "onion-rounds", still_out, is_heard: false)
  pencil(tab, ["S at Great Wobble for 9p"])
  expect heading(tab) == "Day 3: leaving Stockpot"
  expect remark(tab) == "This round has moved on in another tab."
  expect tab.stored(:local, "onion-rounds") == still_out
  expect tab.stored(:local, "onion-plans") is none
}

// P at Gravy Hill, and C at Stockpot.
const two_stops = `[{"map":8,"sales":[{"village":2,"offer":{"letter":112,"price":4}},`
  + `{"village":5,"offer":{"letter":99,"price":9}}]}]`

test "a tab that has missed a stroke can't write over it, by pencilling or by riding" {
  tab = open_map_8()
  tab.store(:local, "onion-plans", two_stops, is_heard: false)
  if each(true, false) {
    tab.click("Plan")
    pencil(tab, best_sales[..1])
    expect planned(tab) == ["1, Gravy Hill, P 4p, ACEILRST, 4p", "2, Stockpot, C 9p, AEILRST, 13p"]
    expect remark(tab) == "This plan has changed in another tab, so that stroke wasn’t kept."
  } else {
    ride_night(tab, 1)
    expect planned(tab) == ["2, Stockpot, C 9p, AEILRST, 13p"]
  }
}

test "a move that came too late to be saved leaves the plan alone" {
  tab = open_map_8()
  tab.click("Sell S at Great Wobble for 9p")
  tab.store(:local, "onion-rounds", first_version, is_heard: false)
  tab.store(:local, "onion-plans", two_stops, is_heard: false)
  type_letters(tab, "particle")
  tab.press("enter")
  expect tab.stored(:local, "onion-plans") == two_stops
}

test "a saved plan that breaks the rules is cut short, and one that can't be read costs no round" {
  tab = open_map_8()
  tab.store(:local, "onion-plans", two_stops.replace(`"price":9`, `"price":8`))
  expect planned(tab) == ["1, Gravy Hill, P 4p, ACEILRST, 4p"]
  ride_night(tab, 1)
  tab.store(:local, "onion-plans", two_stops.first_bytes(40))
  tab.reload()
  expect diary(tab, :word) == ["PARTICLES", "RECITALS"] and planned(tab) == []
}

// Leaves night 1 saved and night 2 unsaved, with room again.
fn miss_saving_night_2(tab: BrowserTab) {
  ride_night(tab, 1)
  tab.set_storage_full(true)
  ride_night(tab, 2)
  tab.click("Dismiss")
  tab.set_storage_full(false)
}

test "a round is saved once there's room, though another tab has saved on another map" {
  set_time_limit(5m)
  (first, second) = (open_map_8(), open_tab("/?map=1"))
  miss_saving_night_2(first)
  spend_night(second, "G at Leek St Mary for 8p", "detrains")
  ride_nights(first, 3, 8)
  first.click("Ride home")
  for tab in [first, second] { tab.reload() }
  expect first.texts(css(".turn dd")) == ["55p", "55p"]
  first.click("Map 8")
  expect first.is_visible("55p, perfect")
  expect heading(second) == "Day 2: leaving Leek St Mary"
    and diary(second, :takings) == ["0p", "8p"]
}

test "a plan is saved once there's room, though another tab has pencilled on another map" {
  set_time_limit(120s)
  (first, second) = (open_with_plan(best_sales[..1]), open_tab("/?map=1"))
  first.set_storage_full(true)
  pencil(first, best_sales[1..2])
  first.set_storage_full(false)
  second.click("Plan")
  pencil(second, ["G at Leek St Mary for 8p"])
  pencil(first, best_sales[2..4])
  for tab in [first, second] { tab.reload() }
  expect planned(first).size == 4 and planned(first).last() == "4, Sizzlewick, R 7p, AELST, 28p"
  expect planned(second) == ["1, Leek St Mary, G 8p, ADEINRST, 8p"]
}

test "a round that another tab has saved stands, and a tab with an unsaved night follows it" {
  set_time_limit(120s)
  (first, second) = (open_map_8(), open_map_8())
  miss_saving_night_2(first)
  expect heading(second) == "Day 2: leaving Gravy Hill"
  spend_night(second, "I at Peel Green for 8p", "cartels")
  for tab in [first, second] {
    expect heading(tab) == "Day 3: leaving Peel Green" and onions(tab) == "CARTELS"
    expect diary(tab, :takings) == ["0p", "4p", "12p"]
  }

  expect remark(first) == "This round has moved on in another tab."
  first.click("Turn back a day")
  for tab in [second, first] {
    for _ in 0..2 {
      expect heading(tab) == "Day 2: leaving Gravy Hill"
      expect planned(tab) == ["2, Peel Green, I 8p, ACELRST, 12p"]
      tab.reload()
    }
  }
}

test "a stroke saves the nights that its plan goes on from" {
  set_time_limit(120s)
  tab = open_map_8()
  miss_saving_night_2(tab)
  tab.click("Plan")
  pencil(tab, best_sales[2..3])
  tab.reload()
  expect heading(tab) == "Day 3: leaving Stockpot"
  expect planned(tab) == ["3, Peel Green, I 8p, AELRST, 21p"]
}

test "what couldn't be saved outlasts making room by clearing the storage" {
  set_time_limit(120s)
  tab = open_map_8()
  ride_night(tab, 1)
  tab.click("Plan")
  pencil(tab, best_sales[1..2])
  tab.set_storage_full(true)
  pencil(tab, best_sales[2..3])
  is_heard = each(true, false)
  for key in ["onion-rounds", "onion-plans"] { tab.store(:local, key, none, is_heard: is_heard) }
  tab.set_storage_full(false)
  pencil(tab, best_sales[3..4])
  tab.reload()
  expect heading(tab) == "Day 2: leaving Gravy Hill" and planned(tab).size == 3
}

test "a move on the next map saves the last one's round, unless another tab has saved there" {
  set_time_limit(3m)
  (tab, other) = (open_map_8(), open_map_8())
  tab.set_storage_full(true)
  ride_night(tab, 1)
  ride_home_early(tab)
  tab.click("Dismiss")
  tab.set_storage_full(false)
  rival = each("nothing", "a night", "a plan")
  if rival == "a night" { spend_night(other, "S at Great Wobble for 9p", "particle") }
  if rival == "a plan" {
    other.click("Plan")
    pencil(other, ["S at Great Wobble for 9p"])
  }

  choose_map(tab, "1")
  spend_night(tab, "G at Leek St Mary for 8p", "detrains")
  other.reload()
  match rival {
    "a night" => expect heading(other) == "Day 2: leaving Great Wobble"
    "a plan" => expect planned(other) == ["1, Great Wobble, S 9p, ACEILPRT, 9p"]
    else => expect heading(other) == "Home early, with 8 onions"
  }

  other.click("Map 8")
  expect other.is_visible("4p of 55p")
}

fn dismiss_warning(tab: BrowserTab) {
  expect is_warned(tab)
  tab.click("Dismiss")
  expect not is_warned(tab)
}

test "a dismissed warning comes back after each move or stroke that isn't saved" {
  set_time_limit(120s)
  tab = open_map_8()
  tab.set_storage_full(true)
  for night in 1..=2 {
    ride_night(tab, night)
    dismiss_warning(tab)
  }

  tab.click("Plan")
  pencil(tab, best_sales[2..3])
  dismiss_warning(tab)
  tab.set_storage_full(false)
  tab.click("Follow the plan")
  type_letters(tab, "alters")
  tab.press("enter")
  expect not is_warned(tab)
  tab.reload()
  expect heading(tab) == "Day 4: leaving Peel Green" and diary(tab, :takings).last() == "21p"
}

test "there's one warning however many saves fail, and it goes when one succeeds" {
  tab = open_with_plan([])
  tab.set_storage_full(true)
  pencil(tab, best_sales[..2])
  expect is_warned(tab) and tab.count("Dismiss") == 1
  tab.set_storage_full(false)
  pencil(tab, best_sales[2..3])
  expect not is_warned(tab)
}
