import json
import test_tabs { BoundingBox, BrowserTab, css, open_tab }
import ../playing {
  best_sales, heading, open_map_8, open_with_plan, pencil, planned, ride_home_early, ride_night,
  spend_night,
}
import ../rules/almanac { MapNumber, map_count }
import ../rules/county { County }
import ../rules/progress { Progress }

with test_tabs

test "the map shows each village's name, prices and roads" {
  tab = open_map_8()
  expect tab.count(css(".village")) == 14
  expect tab.texts(css("[data-place='1'] text")) == ["Great Wobble", "P 8p", "S 9p", "T 4p"]
  expect tab.name_of(css("[data-place='9']"))
    == "Chive End buys A for 5p, L for 1p and T for 7p. Roads to Stockpot, Broth Abbas and Sizzlewick."
  expect tab.count(css(".road")) == 24
  expect tab.count(css(".road[d='{road_path(8, 5, 9)}']")) == 1
  expect tab.count(css(".road[d='{road_path(8, 5, 8)}']")) == 0
}

test "a price tag makes a sale, but only down the road and by day" {
  tab = open_map_8()
  tab.click(css("[data-place='11'] .tag", text: "P 7p"))
  expect heading(tab) == "Day 1: leaving Home"
  tab.click(css("[data-place='2'] .tag", text: "P 4p"))
  tab.click(css("[data-place='1'] .tag", text: "S 9p"))
  expect heading(tab) == "Night 1 at Gravy Hill"
}

test "the map follows the round" {
  tab = open_map_8()
  spend_night(tab, "P at Gravy Hill for 4p", "articles")
  spend_night(tab, "C at Stockpot for 9p", "realist")
  expect tab.count(css(".ridden path")) == 2
  expect tab.attribute(css(".ridden path:first-child"), "d") == road_path(8, 0, 2)
  expect tab.attribute(css(".ridden path:last-child"), "d") == road_path(8, 2, 5)
  expect tab.texts(css(".tag.sold")) == ["P 4p", "C 9p"]
  expect tab.texts(css(".tag.open")) == ["I 8p", "A 5p", "L 1p", "T 7p"]
  expect tab.texts(css("[data-place='6'] .tag.closed")) == ["C 2p", "P 6p"]
  expect tab.texts(css("[data-place='2'] .tag.closed")) == ["S 2p", "T 6p"]
  stockpot = point_of(8, 5)
  style = tab.attribute(css(".seller"), "style") else ""
  expect style.contains("{stockpot.x + 60}px {stockpot.y - 40}px")
}

fn night_numbers(tab: BrowserTab, village: Int) -> List<Text> {
  tab.texts(css(".night-number[data-village='{village}']"))
}

test "the plan is dashed on from the seller, and each stop has its night's number" {
  tab = open_map_8()
  ride_night(tab, 1)
  tab.click("Plan")
  tab.click(css("[data-place='5'] .tag", text: "C 9p"))
  tab.click(css("[data-place='6'] .tag", text: "I 8p"))
  expect tab.texts(css("[data-place='13'] .tag.closed")) == ["C 4p"]
  for _ in 0..2 {
    expect tab.count(css(".ridden path")) == 1 and tab.count(css(".dashed path")) == 2
    expect tab.attribute(css(".dashed path:first-child"), "d") == road_path(8, 2, 5)
    expect tab.attribute(css(".dashed path:last-child"), "d") == road_path(8, 5, 6)
    expect [2, 5, 6].map(village => night_numbers(tab, village)) == [["1"], ["2"], ["3"]]
    expect tab.texts(css(".night-number.pencilled")) == ["2", "3"]
    expect tab.texts(css(".tag.pencilled")) == ["C 9p", "I 8p"]
    tab.click("Plan")
  }

  expect tab.name_of(css("[data-place='2']")) == "Gravy Hill has already bought, on night 1."
  expect tab.name_of(css("[data-place='6']")).ends_with(". I is pencilled for night 3.")
}

test "tonight's village has one number if it's the plan's first, and two if it's a later one" {
  tab = open_with_plan(best_sales)
  tab.click("Plan")
  tab.click("Sell T at Gravy Hill for 6p")
  expect night_numbers(tab, 2) == ["1"]
  tab.click("Undo the sale")
  tab.click("Sell S at Great Wobble for 9p")
  expect night_numbers(tab, 1) == ["1", "8"] and night_numbers(tab, 2) == ["1"]
}

test "a tag in a pencilled village swaps its letter, or rubs it out" {
  tab = open_with_plan(best_sales)
  r_at_stockpot = css("[data-place='5'] .tag", text: "R 4p")
  tab.click(r_at_stockpot)
  swapped: List<Text> = [
    "1, Gravy Hill, P 4p, ACEILRST, 4p",
    "2, Stockpot, R 4p, ACEILST, 8p",
    "3, Peel Green, I 8p, ACELST, 16p",
  ]
  expect planned(tab) == swapped
  expect tab.texts(css("[data-place='6'] .tag.closed")) == ["P 6p"]
  tab.click(css("[data-place='6'] .tag", text: "P 6p"))
  expect planned(tab) == swapped
  tab.click(r_at_stockpot)
  expect planned(tab) == swapped[..1]
}

test "with the pencil on, Home on the map doesn't end the round" {
  tab = open_map_8()
  ride_night(tab, 1)
  tab.click("Plan")
  pencil(tab, best_sales[1..2])
  tab.click(css(".village.home"))
  expect tab.count(css("dialog")) == 0 and planned(tab).size == 1
}

// The place that's drawn at each point, which is written as "x y".
fn drawn_places(tab: BrowserTab) -> Map<Text, Int> {
  var places = Map<Text, Int>()
  for place in 0..tab.count(css(".village")) {
    transform = tab.attribute(css("[data-place='{place}']"), "transform") else ""
    places[transform.replace("translate(", "").replace(")", "")] = place
  }

  places
}

// The places that each drawn road joins, in both directions. Like a player, this goes by where the
// lines end, and doesn't ask the code that drew them.
fn drawn_roads(tab: BrowserTab) -> List<(Int, Int)> {
  places = drawn_places(tab)
  var roads = List<(Int, Int)>()
  for road in 1..=tab.count(css(".road")) {
    // Each road is drawn just after its verge.
    path = tab.attribute(css(".road:nth-of-type({2 * road})"), "d") else ""
    [x, y, _, _, end_x, end_y] = path.replace("M", "").words().list() else panic("it's one curve")
    from = places.get("{x} {y}") else panic("a road starts at a place")
    to = places.get("{end_x} {end_y}") else panic("a road ends at a place")
    roads.extend([(from, to), (to, from)])
  }

  roads.sorted()
}

fn expect_drawn(tab: BrowserTab, county: County) {
  var roads = List<(Int, Int)>(), labels = List<Text>()
  for from, place in county.places {
    for to in place.roads { roads.push((from, to)) }
    labels.push(place.name)
    for offer in place.offers {
      labels.push("{Char(offer.letter)}".upper_ascii() + " {offer.price}p")
    }
  }

  expect tab.texts(css(".village text")) == labels
  expect drawn_roads(tab) == roads.sorted()
}

const maps_per_run = 61

// Loading the page for each map is slow. With a finished round saved on each, "Next map" will do.
test "every map is drawn with just its own villages, prices, roads and best takings" {
  set_time_limit(5m)
  first = 1 + maps_per_run * each(0..map_count.ceil_div(maps_per_run))
  numbers = List.filled_by(maps_per_run, at => first + at).filter_map(n => MapNumber.of(n))
  rounds = Map.of(numbers, number => (number, almanac.puzzle(number).best))
  finished = rounds.map((map, round) => Progress { map, stops: round.stops, is_home: true })
  tab = open_tab("/?map={first}")
  tab.store(:local, "onion-rounds", json.encode(finished))
  tab.reload()
  for number, round in rounds {
    expect tab.texts(css("#maps")) == ["Map {number}"]
    expect_drawn(tab, round.county)
    expect tab.texts(css(".turn dd")) == ["{round.takings()}p", "{round.takings()}p"]
    tab.click("Next map")
  }
}

test "the next map keeps nothing from the last one's drawing" {
  tab = open_map_8()
  spend_night(tab, "P at Gravy Hill for 4p", "articles")
  ride_home_early(tab)
  tab.click("Show the best round")
  tab.click("Next map")
  expect_drawn(tab, almanac.puzzle(9).best.county)
  expect tab.count(css(".ridden path")) == 0 and tab.count(css(".tag.sold")) == 0
}

test "a screen reader is told each place's own prices and roads" {
  number = each(1, 172, 366)
  county = almanac.puzzle(number).best.county
  tab = open_tab("/?map={number}")
  for index, place in county.places {
    told = tab.name_of(css("[data-place='{index}']")).replace(" and ", ", ")
    offers = place.offers.map(offer => "{capital(offer.letter)} for {offer.price}p").join(", ")
    roads = place.roads.map(other => county.places[other].name).join(", ")
    subject = if index == home { "Home" } else { "{place.name} buys {offers}" }
    expect told == "{subject}. Roads to {roads}."
  }
}

test "each price tag hangs under its village's name, and no other covers it" {
  tab = open_tab("/?map={each(1, 172, 366)}")
  names = tab.bounding_boxes(css(".village:not(.home) .nameplate"))
  tags = tab.bounding_boxes(css(".tag rect"))
  expect tags.size == 39
  for index, tag in tags {
    expect names[index / 3].overlaps(BoundingBox { ..tag, y: tag.y - tag.height })
    expect tags.count(other => other.overlaps(tag)) == 1
    expect not names.any(name => name.overlaps(tag))
  }
}
