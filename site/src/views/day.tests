import test_tabs { css }
import ../playing { heading, onions, open_map_8, remark }

with test_tabs

test "the signpost lists the villages down the road, but not one that has bought" {
  tab = open_map_8()
  expect tab.texts(css(".arm")) == ["Great Wobble", "Gravy Hill", "Sageford", "Stockpot"]
  tab.click("Sell P at Great Wobble for 8p")
  tab.click("Write it in the diary")
  tab.click("Sell S at Sageford for 2p")
  tab.click("Write it in the diary")
  expect heading(tab) == "Day 3: leaving Sageford" and onions(tab) == "ARTICLE"
  expect tab.texts(css(".arm")) == ["Freewheel", "Upper Crust", "Broth Abbas"]
}

test "a letter that has gone can't be sold again" {
  tab = open_map_8()
  tab.click("Sell P at Gravy Hill for 4p")
  tab.click("Write it in the diary")
  expect tab.is_disabled("Sell P at Peel Green for 6p")
  expect tab.is_enabled("Sell I at Peel Green for 8p")
}

test "a sale that would leave no word is refused, and ruled out for that day alone" {
  tab = open_map_8()
  tab.click("Sell E at Sageford for 7p")
  expect remark(tab) == "Without that E, the rest spell nothing in the word book."
  expect onions(tab) == "PARTICLES" and tab.is_disabled("Sell E at Sageford for 7p")
  tab.click("Sell P at Great Wobble for 8p")
  tab.click("Write it in the diary")
  expect remark(tab) == "" and tab.is_enabled("Sell E at Sageford for 7p")
}

test "turning back a day brings the onion back" {
  tab = open_map_8()
  tab.click("Sell P at Gravy Hill for 4p")
  tab.click("Write it in the diary")
  tab.click("Turn back a day")
  expect heading(tab) == "Day 1: leaving Home" and onions(tab) == "PARTICLES"
}
