import test_tabs { css }
import ../playing { heading, open_map_8, spend_night }

with test_tabs

test "the map shows each village's name, prices and roads" {
  tab = open_map_8()
  expect tab.count(css(".village")) == 14
  expect tab.texts(css("[data-place='1'] text")) == ["Great Wobble", "P 8p", "S 9p", "T 4p"]
  expect tab.name_of(css("[data-place='9']"))
    == "Chive End buys A for 5p, L for 1p and T for 7p. Roads to Stockpot, Broth Abbas and Sizzlewick."
  expect tab.count(css(".road")) == 24
  expect tab.count(css(".road[d='{road_path(8, 5, 9)}']")) == 1
  expect tab.count(css(".road[d='{road_path(8, 5, 8)}']")) == 0
}

test "a price tag makes a sale, but only down the road and by day" {
  tab = open_map_8()
  tab.click(css("[data-place='11'] .tag", text: "P 7p"))
  expect heading(tab) == "Day 1: leaving Home"
  tab.click(css("[data-place='2'] .tag", text: "P 4p"))
  tab.click(css("[data-place='1'] .tag", text: "S 9p"))
  expect heading(tab) == "Night 1 at Gravy Hill"
}

test "the map follows the round" {
  tab = open_map_8()
  spend_night(tab, "P at Gravy Hill for 4p", "articles")
  spend_night(tab, "C at Stockpot for 9p", "realist")
  expect tab.count(css(".ridden path")) == 2
  expect tab.attribute(css(".ridden path:first-child"), "d") == road_path(8, 0, 2)
  expect tab.attribute(css(".ridden path:last-child"), "d") == road_path(8, 2, 5)
  expect tab.texts(css(".tag.sold")) == ["P 4p", "C 9p"]
  expect tab.texts(css(".tag.open")) == ["I 8p", "A 5p", "L 1p", "T 7p"]
  expect tab.texts(css("[data-place='6'] .tag.closed")) == ["C 2p", "P 6p"]
  expect tab.texts(css("[data-place='2'] .tag.closed")) == ["S 2p", "T 6p"]
  stockpot = point_of(8, 5)
  style = tab.attribute(css(".seller"), "style") else ""
  expect style.contains("{stockpot.x + 60}px {stockpot.y - 40}px")
}
