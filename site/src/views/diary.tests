import test_tabs { css }
import ../playing { diary, open_map_8, spend_night }

with test_tabs

test "the diary has each night's word and a running total, and forgets a day that's undone" {
  tab = open_map_8()
  spend_night(tab, "P at Gravy Hill for 4p", "recitals")
  spend_night(tab, "C at Stockpot for 9p", "saltier")
  tab.click("Sell I at Peel Green for 8p")
  expect diary(tab, 1) == ["0", "1", "2"]
  expect diary(tab, 2) == ["Home", "Gravy Hill", "Stockpot"]
  expect diary(tab, 3) == ["PARTICLES", "RECITALS", "SALTIER"]
  expect diary(tab, 4) == ["", "P 4p", "C 9p"]
  expect diary(tab, 5) == ["0p", "4p", "13p"]
  expect tab.texts(css(".diary header b")) == ["13p"]
  tab.click("Undo the sale")
  tab.click("Turn back a day")
  expect diary(tab, 3) == ["PARTICLES", "RECITALS"]
  expect tab.texts(css(".diary header b")) == ["4p"]
}
