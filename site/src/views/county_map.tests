import test_tabs { css }
import ../playing { open_map_8 }

with test_tabs

test "the map shows each village's name, prices and roads" {
  tab = open_map_8()
  expect tab.count(css(".village")) == 14
  expect tab.texts(css("[data-place='1'] text")) == ["Great Wobble", "P 8p", "S 9p", "T 4p"]
  expect tab.name_of(css("[data-place='9']"))
    == "Chive End buys A for 5p, L for 1p and T for 7p. Roads to Stockpot, Broth Abbas and Sizzlewick."
  expect tab.count(css(".road")) == 24
  expect tab.count(css(".road[d='{road_path(8, 5, 9)}']")) == 1
  expect tab.count(css(".road[d='{road_path(8, 5, 8)}']")) == 0
}
