// What happens when the browser's storage is full.
import test_tabs { BrowserTab, css, open_tab }
import ./playing {
  best_sales, best_under_maps, choose_map, diary, heading, is_warned, onions, open_map_8,
  open_with_plan, pencil, planned, remark, ride_home_early, ride_night, ride_nights, spend_night,
  takings, type_letters,
}

with test_tabs

// Leaves night 1 saved and night 2 unsaved, with room again.
fn miss_saving_night_2(tab: BrowserTab) {
  ride_night(tab, 1)
  tab.set_storage_full(true)
  ride_night(tab, 2)
  tab.click("Dismiss")
  tab.set_storage_full(false)
}

fn dismiss_warning(tab: BrowserTab) {
  expect is_warned(tab)
  tab.click("Dismiss")
  expect not is_warned(tab)
}

// The player is warned.

test "there's one warning however many saves fail, and it goes when one succeeds" {
  tab = open_with_plan([])
  tab.set_storage_full(true)
  pencil(tab, best_sales[..2])
  expect is_warned(tab) and tab.count("Dismiss") == 1
  tab.set_storage_full(false)
  pencil(tab, best_sales[2..3])
  expect not is_warned(tab)
}

test "a dismissed warning comes back after each move or stroke that isn't saved" {
  set_time_limit(120s)
  tab = open_map_8()
  tab.set_storage_full(true)
  for night in 1..=2 {
    ride_night(tab, night)
    dismiss_warning(tab)
  }

  tab.click("Plan")
  pencil(tab, best_sales[2..3])
  dismiss_warning(tab)
  tab.set_storage_full(false)
  tab.click("Follow the plan")
  type_letters(tab, "alters")
  tab.press("enter")
  expect not is_warned(tab)
  tab.reload()
  expect heading(tab) == "Day 4: leaving Peel Green" and diary(tab, :takings).last() == "21p"
}

test "turning back and riding home are warned of too, but showing the best round isn't a move" {
  set_time_limit(120s)
  tab = open_map_8()
  ride_night(tab, 1)
  tab.set_storage_full(true)
  ride_night(tab, 2)
  expect is_warned(tab)
  tab.press("ctrl+z")
  expect heading(tab) == "Day 2: leaving Gravy Hill"
  expect planned(tab) == ["2, Stockpot, C 9p, AEILRST, 13p"]
  dismiss_warning(tab)
  ride_home_early(tab)
  dismiss_warning(tab)
  tab.click("Show the best round")
  expect not is_warned(tab)
  tab.set_storage_full(false)
  tab.click("Ride it again")
  tab.reload()
  expect heading(tab) == "Day 1: leaving Home"
  expect planned(tab) == ["1, Gravy Hill, P 4p, ACEILRST, 4p"]
  expect best_under_maps(tab) == "4p of 55p"
}

// Everything is saved once there's room.

test "the round goes on while the storage is full, and is saved once there's room" {
  tab = open_map_8()
  ride_night(tab, 1)
  tab.set_storage_full(true)
  ride_nights(tab, 2, 3)
  tab.set_storage_full(false)
  ride_night(tab, 4)
  tab.reload()
  expect diary(tab, :word) == ["PARTICLES", "RECITALS", "SALTIER", "ALTERS", "STALE"]
}

test "a stroke saves the nights that its plan goes on from" {
  set_time_limit(120s)
  tab = open_map_8()
  miss_saving_night_2(tab)
  tab.click("Plan")
  pencil(tab, best_sales[2..3])
  tab.reload()
  expect heading(tab) == "Day 3: leaving Stockpot"
  expect planned(tab) == ["3, Peel Green, I 8p, AELRST, 21p"]
}

test "what couldn't be saved outlasts making room by clearing the storage" {
  set_time_limit(120s)
  tab = open_map_8()
  ride_night(tab, 1)
  tab.click("Plan")
  pencil(tab, best_sales[1..2])
  tab.set_storage_full(true)
  pencil(tab, best_sales[2..3])
  is_heard = each(true, false)
  for key in ["onion-rounds", "onion-plans"] { tab.store(:local, key, none, is_heard: is_heard) }
  tab.set_storage_full(false)
  pencil(tab, best_sales[3..4])
  tab.reload()
  expect heading(tab) == "Day 2: leaving Gravy Hill" and planned(tab).size == 3
}

// Another tab may have saved meanwhile, on another map or on the same one.

test "a round is saved once there's room, though another tab has saved on another map" {
  set_time_limit(5m)
  (first, second) = (open_map_8(), open_tab("/?map=1"))
  miss_saving_night_2(first)
  spend_night(second, "G at Leek St Mary for 8p", "detrains")
  ride_nights(first, 3, 8)
  first.click("Ride home")
  for tab in [first, second] { tab.reload() }
  expect first.texts(css(".turn dd")) == ["55p", "55p"]
  first.click("Map 8")
  expect first.is_visible("55p, perfect")
  expect heading(second) == "Day 2: leaving Leek St Mary"
    and diary(second, :takings) == ["0p", "8p"]
}

test "a plan is saved once there's room, though another tab has pencilled on another map" {
  set_time_limit(120s)
  (first, second) = (open_with_plan(best_sales[..1]), open_tab("/?map=1"))
  first.set_storage_full(true)
  pencil(first, best_sales[1..2])
  first.set_storage_full(false)
  second.click("Plan")
  pencil(second, ["G at Leek St Mary for 8p"])
  pencil(first, best_sales[2..4])
  for tab in [first, second] { tab.reload() }
  expect planned(first).size == 4 and planned(first).last() == "4, Sizzlewick, R 7p, AELST, 28p"
  expect planned(second) == ["1, Leek St Mary, G 8p, ADEINRST, 8p"]
}

test "a round that another tab has saved stands, and a tab with an unsaved night follows it" {
  set_time_limit(120s)
  (first, second) = (open_map_8(), open_map_8())
  miss_saving_night_2(first)
  expect heading(second) == "Day 2: leaving Gravy Hill"
  spend_night(second, "I at Peel Green for 8p", "cartels")
  for tab in [first, second] {
    expect heading(tab) == "Day 3: leaving Peel Green" and onions(tab) == "CARTELS"
    expect diary(tab, :takings) == ["0p", "4p", "12p"]
  }

  expect remark(first) == "This round has moved on in another tab."
  first.click("Turn back a day")
  for tab in [second, first] {
    for _ in 0..2 {
      expect heading(tab) == "Day 2: leaving Gravy Hill"
      expect planned(tab) == ["2, Peel Green, I 8p, ACELRST, 12p"]
      tab.reload()
    }
  }
}

test "pencilling doesn't cost any tab the nights that it couldn't save" {
  (riding, other) = (open_map_8(), open_map_8())
  ride_night(riding, 1)
  riding.set_storage_full(true)
  ride_night(riding, 2)
  riding.click("Plan")
  pencil(riding, ["I at Peel Green for 8p"])
  expect planned(riding) == ["3, Peel Green, I 8p, AELRST, 21p"]
  riding.set_storage_full(false)
  other.click("Plan")
  pencil(other, ["I at Peel Green for 8p"])
  expect diary(riding, :word) == ["PARTICLES", "RECITALS", "SALTIER"]

  // The plan that was saved stands, and nothing of it is ahead of a seller who's at Stockpot.
  expect planned(other) == ["2, Peel Green, I 8p, ACELRST, 12p"] and planned(riding) == []
}

test "unsaved nights outlast another tab's stroke, and are saved with the next move" {
  set_time_limit(120s)
  (riding, other) = (open_map_8(), open_map_8())
  miss_saving_night_2(riding)
  other.click("Plan")
  pencil(other, ["I at Peel Green for 8p"])
  expect heading(riding) == "Day 3: leaving Stockpot"
  expect heading(other) == "Day 2: leaving Gravy Hill"
  ride_night(riding, 3)
  expect remark(other) == "This round has moved on in another tab." and not is_warned(riding)
  for _ in 0..2 {
    for tab in [riding, other] {
      expect heading(tab) == "Day 4: leaving Peel Green"
      expect takings(tab) == "21p" and planned(tab) == []
    }

    riding.reload()
  }
}

test "another tab follows the unsaved nights that a stroke saves" {
  set_time_limit(120s)
  (riding, other) = (open_map_8(), open_map_8())
  miss_saving_night_2(riding)
  riding.click("Plan")
  pencil(riding, ["I at Peel Green for 8p"])
  expect heading(other) == "Day 3: leaving Stockpot" and takings(other) == "13p"
  expect remark(other) == "This round has moved on in another tab." and not is_warned(riding)
  for tab in [riding, other] { expect planned(tab) == ["3, Peel Green, I 8p, AELRST, 21p"] }
}

test "a move on the next map saves the last one's round, unless another tab has saved there" {
  set_time_limit(3m)
  (tab, other) = (open_map_8(), open_map_8())
  tab.set_storage_full(true)
  ride_night(tab, 1)
  ride_home_early(tab)
  tab.click("Dismiss")
  tab.set_storage_full(false)
  rival = each("nothing", "a night", "a plan")
  if rival == "a night" { spend_night(other, "S at Great Wobble for 9p", "particle") }
  if rival == "a plan" {
    other.click("Plan")
    pencil(other, ["S at Great Wobble for 9p"])
  }

  choose_map(tab, "1")
  spend_night(tab, "G at Leek St Mary for 8p", "detrains")
  other.reload()
  match rival {
    "a night" => expect heading(other) == "Day 2: leaving Great Wobble"
    "a plan" => expect planned(other) == ["1, Great Wobble, S 9p, ACEILPRT, 9p"]
    else => expect heading(other) == "Home early, with 8 onions"
  }

  other.click("Map 8")
  expect other.is_visible("4p of 55p")
}
