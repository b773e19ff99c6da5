import test_tabs { css }
import ./playing {
  best_sales, choose_map, open_map_8, remark, ride_home_early, ride_night, type_letters,
}

with test_tabs

const way_from_home = "For the most money from here, sell P at Gravy Hill."

test "by day, a remark lasts until the player does something" {
  tab = open_map_8()
  for target in ["Plan", "Pencil {best_sales[0]}", "Plan", "Sell {best_sales[0]}"] {
    tab.click("Ask the way")
    expect remark(tab) == way_from_home
    tab.click(target)
    expect remark(tab) == ""
  }
}

test "a remark outlasts an undo with nothing to undo, and opening the map that's open" {
  tab = open_map_8()
  if each(false, true) { tab.click("Plan") }
  tab.click("Ask the way")
  tab.press("ctrl+z")
  choose_map(tab, "8")
  expect remark(tab) == way_from_home
}

test "by night, a remark lasts until the onions are touched" {
  tab = open_map_8()
  tab.click("Sell P at Gravy Hill for 4p")
  for key in ["a", "backspace"] {
    type_letters(tab, "z")
    expect remark(tab) == "There’s no Z left to pick."
    tab.press(key)
    expect remark(tab) == ""
  }

  for target in [css(".hook", text: "R"), "Shuffle", "Undo the sale"] {
    type_letters(tab, "z")
    expect remark(tab) == "There’s no Z left to pick."
    tab.click(target)
    expect remark(tab) == ""
  }
}

test "at home, a remark outlasts a look at the best round" {
  (first, second) = (open_map_8(), open_map_8())
  ride_night(first, 1)
  ride_home_early(first)
  second.click("Show the best round")
  expect remark(second) == "This round has moved on in another tab."
  second.click("Ride it again")
  expect remark(second) == ""
}
