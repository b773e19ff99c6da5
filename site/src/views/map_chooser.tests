import test_tabs { BrowserTab, css, open_tab }
import time
import ../playing { heading, onions, open_map_8, ride_to_sageford, spend_night, type_letters }

with test_tabs

fn choose(tab: BrowserTab, map: Str) {
  tab.click(css("#maps"))
  tab.type("Map, from 1 to 366", map)
  tab.click("Open")
}

fn sell_one_and_ride_home(tab: BrowserTab, sale: Str) {
  spend_night(tab, sale, "")
  tab.click("Ride home early")
  tab.click("End the round")
}

test "each map keeps its own round, and a half-made sale doesn't follow the player" {
  tab = open_map_8()
  spend_night(tab, "P at Gravy Hill for 4p", "recitals")
  tab.click("Sell C at Stockpot for 9p")
  choose(tab, "2")
  expect heading(tab) == "Day 1: leaving Home" and onions(tab) == "MERCHANTS"
  expect tab.address() == "/?map=2"
  tab.click("Map 2")
  expect tab.texts(css("dialog tbody tr > *")) == ["No. 8", "PARTICLES", "Not home yet"]
  tab.click("No. 8")
  expect heading(tab) == "Day 2: leaving Gravy Hill" and onions(tab) == "RECITALS"
}

test "opening the map that's already open keeps tonight's sale and the letters so far" {
  tab = open_map_8()
  tab.click("Sell P at Gravy Hill for 4p")
  type_letters(tab, "rec")
  choose(tab, "8")
  expect heading(tab) == "Night 1 at Gravy Hill" and onions(tab) == "RECATILS"
}

test "a number that isn't in the almanac opens nothing" {
  set_time_limit(120s)
  tab = open_map_8()
  choose(tab, each("", "0", "367", "leek"))
  expect tab.is_visible("Today’s map") and tab.address() == "/?map=8"
}

test "without a good link, the page opens the map for the day of the year" {
  set_time_limit(120s)
  tab = open_tab(each("/", "/?map=0", "/?map=367", "/?map=leek"))
  today = "Map {time.date(Clock.now()).day_of_year()}"
  expect tab.is_visible(today)
  choose(tab, "200")
  tab.click("Map 200")
  tab.click("Today’s map")
  expect tab.is_visible(today)
}

// The tests' clock starts at 09:00 UTC on the 1st of March, when it's still February in Hawaii.
test "today's map goes by the player's own date" {
  tab = test_tabs.open_blank_tab()
  tab.set_time_zone("Pacific/Honolulu")
  tab.visit("/")
  expect tab.texts(css("#maps")) == ["Map 59"]
}

test "a worse round doesn't replace the player's best" {
  set_time_limit(120s)
  tab = open_map_8()
  sell_one_and_ride_home(tab, "S at Great Wobble for 9p")
  tab.click("Ride it again")
  sell_one_and_ride_home(tab, "P at Gravy Hill for 4p")
  tab.click("Map 8")
  expect tab.is_visible("9p of 55p")
  tab.click("Close")
  tab.click("Ride it again")
  ride_to_sageford(tab)
  spend_night(tab, "S at Great Wobble for 9p", "")
  tab.click("Ride home")
  tab.click("Next map")
  tab.click("Map 9")
  expect tab.is_visible("55p, perfect")
}
