import random
import test_tabs { BrowserTab, css, open_tab }
import time
import ../playing {
  best_sales, choose_map, diary, heading, is_pencil_on, onions, open_map_8, open_with_plan, pencil,
  planned, ride_home_early, ride_night, ride_nights, spend_night, type_letters,
}
import ../rules/almanac

with test_tabs

fn sell_one_and_ride_home(tab: BrowserTab, sale: Str) {
  spend_night(tab, sale, "")
  ride_home_early(tab)
}

test "each map keeps its own round, and a half-made sale doesn't follow the player" {
  tab = open_map_8()
  ride_night(tab, 1)
  tab.click("Sell C at Stockpot for 9p")
  choose_map(tab, "2")
  expect heading(tab) == "Day 1: leaving Home" and onions(tab) == "MERCHANTS"
  expect tab.address() == "/?map=2"
  tab.click("Map 2")
  expect tab.texts(css("dialog tbody tr > *")) == ["No. 8", "PARTICLES", "Not home yet"]
  tab.click("No. 8")
  expect heading(tab) == "Day 2: leaving Gravy Hill" and onions(tab) == "RECITALS"
}

test "each map keeps its own plan, and the pencil is off whenever one opens" {
  set_time_limit(120s)
  tab = open_with_plan(best_sales[..1])
  choose_map(tab, "2")
  expect planned(tab) == [] and not is_pencil_on(tab)
  tab.click("Map 2")
  expect tab.texts(css("dialog tbody tr > *")) == ["No. 8", "PARTICLES", "Not home yet"]
  tab.click("No. 8")
  expect planned(tab) == ["1, Gravy Hill, P 4p, ACEILRST, 4p"] and not is_pencil_on(tab)
  tab.click("Plan")
  choose_map(tab, "8")
  expect planned(tab).size == 1 and not is_pencil_on(tab)
}

test "a map with a plan and a score is listed once, with its score" {
  tab = open_map_8()
  sell_one_and_ride_home(tab, "S at Great Wobble for 9p")
  tab.click("Ride it again")
  tab.click("Plan")
  pencil(tab, ["E at Sageford for 7p"])
  tab.click("Map 8")
  expect tab.texts(css("dialog tbody tr > *")) == ["No. 8", "PARTICLES", "9p of 55p"]
}

fn listed_maps(tab: BrowserTab) -> List<Text> {
  tab.click(css("#maps"))
  listed = tab.texts(css("dialog tbody tr > :first-child"))
  tab.click("Close")
  listed
}

test "maps with only a plan are listed first, and then the others, from the last to be ridden" {
  set_time_limit(120s)
  tab = open_map_8()
  ride_night(tab, 1)
  choose_map(tab, "12")
  tab.click("Plan")
  pencil(tab, ["E at Broth Abbas for 9p"])
  choose_map(tab, "1")
  spend_night(tab, "G at Leek St Mary for 8p", "detrains")
  expect listed_maps(tab) == ["No. 12", "No. 1", "No. 8"]
  choose_map(tab, "8")
  ride_night(tab, 2)
  tab.reload()
  expect listed_maps(tab) == ["No. 12", "No. 8", "No. 1"]
}

test "opening the map that's already open keeps tonight's sale and the letters so far" {
  tab = open_map_8()
  tab.click("Sell P at Gravy Hill for 4p")
  type_letters(tab, "rec")
  choose_map(tab, "8")
  expect heading(tab) == "Night 1 at Gravy Hill" and onions(tab) == "RECATILS"
}

test "a number that isn't in the almanac opens nothing" {
  set_time_limit(120s)
  tab = open_map_8()
  choose_map(tab, each("", "0", "367", "leek"))
  expect tab.is_visible("Today’s map") and tab.address() == "/?map=8"
}

test "without a good link, the page opens the map for the day of the year" {
  set_time_limit(120s)
  tab = open_tab(each("/", "/?map=0", "/?map=367", "/?map=leek"))
  today = "Map {time.date(Clock.now()).day_of_year()}"
  expect tab.is_visible(today)
  choose_map(tab, "200")
  tab.click("Map 200")
  tab.click("Today’s map")
  expect tab.is_visible(today)
}

// The tests' clock starts at 09:00 UTC on the 1st of March, when it's still February in Hawaii.
test "today's map goes by the player's own date" {
  tab = test_tabs.open_blank_tab()
  tab.set_time_zone("Pacific/Honolulu")
  tab.visit("/")
  expect tab.texts(css("#maps")) == ["Map 59"]
}

test "a reload after midnight opens the new day's map, unless the address names one" {
  (plain, linked) = (open_tab("/"), open_tab("/?map=60"))
  expect plain.texts(css("#maps")) == ["Map 60"]
  test_tabs.wait(24h)
  plain.reload()
  linked.reload()
  expect plain.texts(css("#maps")) == ["Map 61"] and linked.texts(css("#maps")) == ["Map 60"]
}

test "a worse round doesn't replace the player's best" {
  set_time_limit(120s)
  tab = open_map_8()
  sell_one_and_ride_home(tab, "S at Great Wobble for 9p")
  tab.click("Ride it again")
  sell_one_and_ride_home(tab, "P at Gravy Hill for 4p")
  tab.click("Map 8")
  expect tab.is_visible("9p of 55p")
  tab.click("Close")
  tab.click("Ride it again")
  ride_nights(tab, 1, 7)
  spend_night(tab, "S at Great Wobble for 9p", "")
  tab.click("Ride home")
  tab.click("Next map")
  tab.click("Map 9")
  expect tab.is_visible("55p, perfect")
}

// This is what the page saved before TAD was a word, when 47p was the best on map 41.
const saved_before_tad = `[{"map":41,"stops":[`
  + `{"sale":{"village":4,"offer":{"letter":116,"price":6}},"word":"relapsed"},`
  + `{"sale":{"village":7,"offer":{"letter":100,"price":7}},"word":"relapse"},`
  + `{"sale":{"village":10,"offer":{"letter":114,"price":5}},"word":"asleep"},`
  + `{"sale":{"village":11,"offer":{"letter":101,"price":5}},"word":"lapse"},`
  + `{"sale":{"village":12,"offer":{"letter":108,"price":9}},"word":"apes"},`
  + `{"sale":{"village":9,"offer":{"letter":101,"price":4}},"word":"asp"},`
  + `{"sale":{"village":6,"offer":{"letter":112,"price":8}},"word":"as"},`
  + `{"sale":{"village":5,"offer":{"letter":115,"price":3}},"word":"a"}],`
  + `"is_home":true,"score":{"takings":47,"possible":47}}]`

test "a score that was perfect is set beside today's best, before its map is reopened" {
  set_time_limit(120s)
  tab = open_map_8()
  tab.store(:local, "onion-rounds", saved_before_tad)
  tab.reload()
  tab.click("Map 8")
  expect tab.texts(css("dialog tbody tr > *")) == ["No. 41", "PLASTERED", "47p of 51p"]
  tab.click("No. 41")
  expect heading(tab) == "Home, with one onion for the soup"
  expect diary(tab, :word).join(" ") == "PLASTERED RELAPSED RELAPSE ASLEEP LAPSE APES ASP AS A"
  expect tab.texts(css(".turn dd")) == ["47p", "51p"]
}

// The table only draws the rows that are near the window, so this scrolls down to gather them all.
fn listed_results(tab: BrowserTab) -> Map<Text, Text> {
  var results = Map<Text, Text>()
  loop {
    seen = results.size
    cells = tab.texts(css("dialog tbody tr > :is(:nth-child(1), :nth-child(3))"))
    for row in cells.chunks(2) { results[row[0]] = row[1] }
    if results.size == seen { return results }
    tab.scroll_by(css("dialog :has(> table)"), 0.0, 400.0)
  }
}

test "every map's score is set beside the best that's shown at home, whatever was saved with it" {
  set_time_limit(5m)
  var rng = random.new(1), saved = List<Text>(), expected = Map<Text, Text>()
  for map in 1..=map_count {
    best = almanac.puzzle(map).best.takings()
    takings = best - rng.below(3)
    score = "\{\"takings\":{takings},\"possible\":{takings + rng.below(3)}}"
    saved.push("\{\"map\":{map},\"score\":{score}}")
    expected["No. {map}"] = if takings == best {
      "{takings}p, perfect"
    } else {
      "{takings}p of {best}p"
    }
  }

  tab = open_map_8()
  tab.store(:local, "onion-rounds", "[{saved.join(",")}]")
  tab.reload()
  tab.click("Map 8")
  shown = listed_results(tab)
  expect shown.size == map_count
  wrong = expected.keys().filter(map => shown.get(map) != expected.get(map))
  expect wrong == []
}

test "every word and score under Maps is shown whole, on a phone too" {
  set_time_limit(120s)
  tab = open_map_8()
  tab.resize(each(320, 375, 1280), 700)

  // The first 18 maps have all the starting words.
  var saved: List<Text> = [`{"map":366}`]
  for map in 1..=18 {
    takings = reckoner.best_takings(map) - map % 2
    saved.push("\{\"map\":{map},\"score\":\{\"takings\":{takings},\"possible\":{takings}}}")
  }

  tab.store(:local, "onion-rounds", "[{saved.join(",")}]")
  tab.reload()
  tab.click("Map 8")
  list = css("dialog :has(> table)")
  for _ in 0..3 {
    expect not tab.overflows_horizontally(css("dialog tbody tr > *"))
    expect not tab.overflows_horizontally(list) and not tab.overflows_horizontally(css("dialog"))
    tab.scroll_by(list, 0.0, 300.0)
  }

  expect tab.is_visible("No. 18")
}
