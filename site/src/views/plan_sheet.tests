import test_tabs { css }
import ../playing {
  best_sales, diary, heading, is_pencil_on, onions, open_map_8, open_with_plan, pencil, planned,
  ride_night, takings, way_home,
}

with test_tabs

test "three pencilled stops are listed, and sell nothing" {
  tab = open_with_plan(best_sales[..3])
  expect tab.texts(css(".tag.open")) == ["E 9p", "R 7p"]
  expect tab.count(css("[data-place='13'] .tag.open")) == 2
  expect tab.texts(css(".arm")) == ["Sizzlewick"]
  expect tab.texts(css(".signpost button:enabled")) == ["E 9p", "R 7p"]
  for is_on in [true, false] {
    expect is_pencil_on(tab) == is_on
    expect planned(tab) == [
      "1, Gravy Hill, P 4p, ACEILRST, 4p",
      "2, Stockpot, C 9p, AEILRST, 13p",
      "3, Peel Green, I 8p, AELRST, 21p",
    ]
    expect way_home(tab) == "Home is 5 roads away." and tab.count(css(".warning")) == 0
    expect onions(tab) == "PARTICLES" and takings(tab) == "0p"
    expect heading(tab) == "Day 1: leaving Home" and diary(tab, :word) == ["PARTICLES"]
    tab.click("Plan")
  }
}

test "the list goes on from the nights and takings so far" {
  tab = open_map_8()
  ride_night(tab, 1)
  expect tab.count(css(".plan")) == 0
  tab.click("Plan")
  expect planned(tab) == [] and way_home(tab) == "Home is 1 road away."
  pencil(tab, ["I at Peel Green for 8p"])
  expect planned(tab) == ["2, Peel Green, I 8p, ACELRST, 12p"]
  expect way_home(tab) == "Home is 2 roads away."
}

test "it warns when the plan has cut off every way home" {
  tab = open_with_plan(best_sales[..2])
  pencil(tab, ["T at Chive End for 7p", "R at Sizzlewick for 7p", "I at Peel Green for 8p"])
  expect tab.texts(css(".plan .warning")) == ["There’s no way home from there."]
}

test "it warns when there are too few onions for the way home" {
  tab = open_with_plan(best_sales[..4])
  pencil(tab, ["E at Spoke Poges for 9p", "T at Scallion Moor for 4p"])
  expect planned(tab).last() == "6, Scallion Moor, T 4p, ALS, 41p"
  expect way_home(tab) == "Home is 3 roads away." and tab.count(css(".warning")) == 0
  pencil(tab, ["L at Bulbridge for 1p"])
  expect planned(tab).last() == "7, Bulbridge, L 1p, AS, 42p"
  expect tab.texts(css(".plan .warning"))
    == ["Home is 3 roads away, with too few onions to get there."]
}
