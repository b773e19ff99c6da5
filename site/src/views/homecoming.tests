import test_tabs { css, open_tab }
import ../playing {
  best_under_maps, diary, heading, onions, open_map_8, prompt, ride_home_early, ride_nights,
  spend_night, takings, turn_back_button,
}

with test_tabs

// This is the example in README.md.
test "a perfect round matches the best possible takings" {
  tab = open_map_8()
  ride_nights(tab, 1, 7)
  spend_night(tab, "S at Great Wobble for 9p", "")
  expect prompt(tab) == "The last onion is for the soup, and home is just down the road."
  tab.click("Ride home")
  expect heading(tab) == "Home, with one onion for the soup" and onions(tab) == "A"
  expect tab.texts(css(".turn dd")) == ["55p", "55p"]
  expect prompt(tab) == "Magnifique! No round on this map takes a penny more."
  expect tab.count(css(".ridden path")) == 9
}

test "a round by way of TAD brings home the best possible on map 41" {
  tab = open_tab("/?map=41")
  spend_night(tab, "R at Nether Pickle for 9p", "pedestal")
  spend_night(tab, "S at Scallion Moor for 3p", "pleated")
  spend_night(tab, "P at Broth Abbas for 8p", "elated")
  spend_night(tab, "E at Bell Bottom for 4p", "dealt")
  spend_night(tab, "L at Bulbridge for 9p", "date")
  spend_night(tab, "E at Sageford for 5p", "tad")
  expect onions(tab) == "TAD"
  spend_night(tab, "D at Chive End for 7p", "at")
  spend_night(tab, "T at Spoke Poges for 6p", "a")
  tab.click("Ride home")
  expect tab.texts(css(".turn dd")) == ["51p", "51p"]
}

test "a round by way of GIT brings home the best possible on map 172" {
  tab = open_tab("/?map=172")
  spend_night(tab, "L at Chive End for 7p", "starting")
  spend_night(tab, "T at Ramsons for 8p", "ratings")
  spend_night(tab, "S at Stockpot for 7p", "rating")
  spend_night(tab, "R at Sizzlewick for 3p", "giant")
  spend_night(tab, "N at Bell Bottom for 7p", "gait")
  spend_night(tab, "A at Little Dicing for 9p", "git")
  expect onions(tab) == "GIT"
  spend_night(tab, "G at Nether Pickle for 9p", "it")
  spend_night(tab, "T at Scallion Moor for 8p", "i")
  tab.click("Ride home")
  expect tab.texts(css(".turn dd")) == ["58p", "58p"]
}

test "a round by way of SOCIETAL and TALCS brings home the best possible on map 94" {
  set_time_limit(120s)
  tab = open_tab("/?map=94")
  spend_night(tab, "N at Leek St Mary for 9p", "societal")
  spend_night(tab, "O at Market Relish for 8p", "elastic")
  spend_night(tab, "I at Sizzlewick for 2p", "castle")
  spend_night(tab, "E at Tearby for 9p", "talcs")
  spend_night(tab, "S at Peel Green for 9p", "talc")
  spend_night(tab, "C at Bell Bottom for 9p", "alt")
  spend_night(tab, "L at Puncture Fen for 5p", "at")
  spend_night(tab, "T at Ramsons for 7p", "a")
  tab.click("Ride home")
  expect tab.texts(css(".turn dd")) == ["58p", "58p"]
}

test "riding home early asks first, and then ends the round" {
  tab = open_map_8()
  spend_night(tab, "S at Great Wobble for 9p", "particle")
  tab.click("Ride home early")
  tab.click("Keep selling")
  expect heading(tab) == "Day 2: leaving Great Wobble"
  tab.click(css(".village.home"))
  expect tab.is_visible("Ride home with 8 onions?")
  tab.click("End the round")
  tab.press("ctrl+z")
  expect heading(tab) == "Home early, with 8 onions"
  expect tab.texts(css(".turn dd")) == ["9p", "55p"]
  expect tab.count(css(".turn dl > :first-child rect")) == 9
  expect prompt(tab) == "No need for tears, but there’s another 46p to be had."
  expect tab.count(css(".tag.open")) == 0
}

test "5p short of the best is praised, and 6p short is consoled" {
  set_time_limit(120s)
  tab = open_map_8()
  spend_night(tab, "C at Stockpot for 9p", "pilaster")
  spend_night(tab, "I at Peel Green for 8p", "plaster")
  spend_night(tab, "R at Sizzlewick for 7p", "staple")
  spend_night(tab, "T at Chive End for 7p", "lapse")
  spend_night(tab, "L at Broth Abbas for 4p", "peas")
  spend_night(tab, "E at Sageford for 7p", "spa")
  spend_night(tab, "P at Great Wobble for 8p", "as")
  ride_home_early(tab)
  expect heading(tab) == "Home early, with 2 onions" and takings(tab) == "50p"
  expect prompt(tab) == "You know your onions. The best round takes just 5p more."
  tab.click(turn_back_button(4))
  spend_night(tab, "E at Broth Abbas for 8p", "slap")
  spend_night(tab, "S at Sageford for 2p", "lap")
  spend_night(tab, "P at Great Wobble for 8p", "la")
  ride_home_early(tab)
  expect takings(tab) == "49p"
  expect prompt(tab) == "No need for tears, but there’s another 6p to be had."
  expect best_under_maps(tab) == "50p of 55p"
}

test "the best round is shown on request, and is put away for another try" {
  tab = open_map_8()
  spend_night(tab, "S at Great Wobble for 9p", "particle")
  ride_home_early(tab)
  tab.click("Show the best round")
  expect diary(tab, :word).join(" ") == "PARTICLES ARTICLES REALIST ALERTS LEAST ALES SEA AS A"
  expect diary(tab, :takings).join(" ") == "0p 4p 13p 21p 28p 35p 39p 46p 55p"
  expect tab.count(css(".tag.sold")) == 8 and tab.count(css(".ridden path")) == 9
  tab.click("Show my round")
  expect diary(tab, :word) == ["PARTICLES", "PARTICLE"]
  tab.click("Show the best round")
  tab.click("Ride it again")
  expect diary(tab, :word) == ["PARTICLES"] and tab.count(css(".tag.sold")) == 0

  // It's the player's own sale that comes back in pencil, and none of the best round's.
  expect playing.planned(tab) == ["1, Great Wobble, S 9p, ACEILPRT, 9p"]
}

expect verdict(5) == "You know your onions. The best round takes just 5p more."
