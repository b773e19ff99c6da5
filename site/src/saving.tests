import test_tabs
import ./playing { diary, heading, onions, open_map_8, spend_night }

with test_tabs

test "a reload keeps the nights that were written down, and only those" {
  tab = open_map_8()
  spend_night(tab, "P at Gravy Hill for 4p", "recitals")
  tab.click("Sell C at Stockpot for 9p")
  tab.reload()
  expect heading(tab) == "Day 2: leaving Gravy Hill" and onions(tab) == "RECITALS"
  tab.click("Turn back a day")
  tab.reload()
  expect onions(tab) == "PARTICLES"
}

test "a finished round stays finished until it's ridden again" {
  tab = open_map_8()
  spend_night(tab, "P at Gravy Hill for 4p", "recitals")
  tab.click("Ride home early")
  tab.click("End the round")
  tab.reload()
  expect heading(tab) == "Home early, with 8 onions"
  tab.click("Ride it again")
  tab.reload()
  expect heading(tab) == "Day 1: leaving Home"
}

test "a saved round that breaks the rules is cut short" {
  tab = open_map_8()
  spend_night(tab, "P at Gravy Hill for 4p", "recitals")
  spend_night(tab, "C at Stockpot for 9p", "saltier")
  text = tab.stored(:local, "onion-rounds") else ""
  tab.store(:local, "onion-rounds", text.replace("saltier", "onions"))
  tab.reload()
  expect diary(tab, 3) == ["PARTICLES", "RECITALS"]
}

test "two tabs each play their own round, and the one saved last is resumed" {
  (first, second) = (open_map_8(), open_map_8())
  first.click("Sell P at Gravy Hill for 4p")
  spend_night(second, "S at Great Wobble for 9p", "particle")
  first.click("Write it in the diary")
  expect onions(first) == "ARTICLES" and onions(second) == "PARTICLE"
  second.reload()
  expect diary(second, 3) == ["PARTICLES", "ARTICLES"]
}
