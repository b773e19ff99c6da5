// Saving in one tab, while there's room. The rest is in other_tabs.tests and failed_saves.tests.
import test_tabs { css, open_tab }
import ./playing {
  diary, heading, is_pencil_on, onions, open_map_8, pencil, planned, ride_home_early, ride_night,
  ride_nights, spend_night,
}
import ./saved_texts { first_version, two_stops }

with test_tabs

// A reload finds the round as it was.

test "a reload keeps the nights that were written down, and only those" {
  tab = open_map_8()
  ride_night(tab, 1)
  tab.click("Sell C at Stockpot for 9p")
  tab.reload()
  expect heading(tab) == "Day 2: leaving Gravy Hill" and onions(tab) == "RECITALS"
  tab.click("Turn back a day")
  tab.reload()
  expect onions(tab) == "PARTICLES"
}

test "a round that used SEPAL keeps all its nights after a reload" {
  tab = open_tab("/?map=41")
  spend_night(tab, "T at Spoke Poges for 6p", "relapsed")
  spend_night(tab, "D at Chive End for 7p", "relapse")
  spend_night(tab, "R at Saddlesore for 5p", "asleep")
  spend_night(tab, "E at Sageford for 5p", "sepal")
  tab.reload()
  expect diary(tab, :word) == ["PLASTERED", "RELAPSED", "RELAPSE", "ASLEEP", "SEPAL"]
}

test "a finished round stays finished until it's ridden again" {
  tab = open_map_8()
  ride_night(tab, 1)
  ride_home_early(tab)
  tab.reload()
  expect heading(tab) == "Home early, with 8 onions"
  tab.click("Ride it again")
  tab.reload()
  expect heading(tab) == "Day 1: leaving Home"
}

// The saved texts keep their form from one version to the next.

test "a round and a score that the first version saved still come back" {
  tab = open_map_8()
  tab.store(:local, "onion-rounds", first_version)
  tab.reload()
  expect diary(tab, :word) == ["PARTICLES", "ARTICLES", "REALIST"]
  expect tab.texts(css(".turn dd")) == ["13p", "55p"]
  tab.click("Map 8")
  expect tab.is_visible("13p of 55p")
}

// A tab with an older page may still be open, and would start every map afresh if it couldn't read.
test "a round and a score are saved just as the first version saved them" {
  tab = open_map_8()
  spend_night(tab, "P at Gravy Hill for 4p", "articles")
  spend_night(tab, "C at Stockpot for 9p", "realist")
  ride_home_early(tab)
  expect tab.stored(:local, "onion-rounds") == first_version
}

test "a round that was saved earlier has no plan, and pencilling leaves its text alone" {
  tab = open_map_8()
  still_out = first_version.replace(`"is_home":true`, `"is_home":false`)
  tab.store(:local, "onion-rounds", still_out)
  tab.reload()
  expect heading(tab) == "Day 3: leaving Stockpot" and tab.count(css(".plan")) == 0
  tab.click("Plan")
  pencil(tab, ["I at Peel Green for 8p"])
  tab.reload()
  expect planned(tab) == ["3, Peel Green, I 8p, AELRST, 21p"] and not is_pencil_on(tab)
  expect tab.stored(:local, "onion-rounds") == still_out
}

// Saved text isn't trusted.

test "a saved round that breaks the rules is cut short" {
  tab = open_map_8()
  ride_nights(tab, 1, 2)
  text = tab.stored(:local, "onion-rounds") else ""
  tab.store(:local, "onion-rounds", text.replace("saltier", "onions"))
  tab.reload()
  expect diary(tab, :word) == ["PARTICLES", "RECITALS"]
}

test "a saved price that the village doesn't pay can't be brought home" {
  tab = open_map_8()
  tab.store(:local, "onion-rounds", first_version.replace(`"price":9`, `"price":8`))
  tab.reload()
  expect heading(tab) == "Day 2: leaving Gravy Hill"
}

test "saved text that can't be read starts a fresh round, which is then saved" {
  tab = open_map_8()
  tab.store(:local, "onion-rounds", first_version.first_bytes(40))
  tab.reload()
  spend_night(tab, "S at Great Wobble for 9p", "particle")
  tab.reload()
  expect diary(tab, :word) == ["PARTICLES", "PARTICLE"]
  expect tab.stored(:local, "onion-rounds.unread") == first_version.first_bytes(40)
}

test "a saved plan that breaks the rules is cut short, and one that can't be read costs no round" {
  tab = open_map_8()
  tab.store(:local, "onion-plans", two_stops.replace(`"price":9`, `"price":8`))
  expect planned(tab) == ["1, Gravy Hill, P 4p, ACEILRST, 4p"]
  ride_night(tab, 1)
  tab.store(:local, "onion-plans", two_stops.first_bytes(40))
  tab.reload()
  expect diary(tab, :word) == ["PARTICLES", "RECITALS"] and planned(tab) == []
}
