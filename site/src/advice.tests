import test_tabs
import ./playing { open_map_8, remark, spend_night }
import ./rules/county { County }
import ./rules/samples { small_county, stop }

test "the directions admit it when the round can't go well" {
  var round = Round(County { ..small_county(), starting_word: "stage" })
  round.stop_at(stop(1, 's', 2, "gate"))
  expect directions(round) == "Any more sales would strand you. Ride home, or turn back."
  round.stop_at(stop(2, 'e', 3, "tag"))
  expect directions(round) == "There’s no getting home from here. You’d better turn back."
  expect directions(Round(round.county))
    == "For the most money from here, sell G at Ash. You’d get home with 2 onions."
}

test "asking the way gives the next sale from where the seller is" with test_tabs {
  tab = open_map_8()
  spend_night(tab, "P at Gravy Hill for 4p", "articles")
  tab.click("Ask the way")
  expect remark(tab) == "For the most money from here, sell C at Stockpot."
}
