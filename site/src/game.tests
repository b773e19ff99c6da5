// Plays the page at random beside a plain model, which shares just the maps and the word book.
import json
import random { Rng }
import test_tabs { BrowserTab, css, open_tab }
import ./playing {
  diary, is_warned, nights_with_button, onions, pencil, planned, sale_label, turn_back_button,
  type_letters, way_home,
}
import ./rules/county { County }
import ./rules/progress { Progress }
import ./rules/routes { Route }
import ./rules/words

data Model {
  county: County,
  best: Int,
  route: List<Int> = [0],
  spelled: List<Text>,
  takings: List<Int> = [0],
  is_home: Bool = false,
  sold: List<Sale> = [],
  plan: List<Sale> = [],
}

fn Model.new(number: MapNumber) -> Model {
  best = almanac.puzzle(number).best
  Model { county: best.county, best: best.takings(), spelled: [best.county.starting_word] }
}

fn Model.nights(self) -> Int { @route.size - 1 }

fn Model.word(self) -> Text { @spelled[@nights()] }

fn Model.roads(self) -> List<Int> { @county.places[@route[@nights()]].roads }

// Each sale that can be made, with the words that it would leave.
fn Model.choices(self) -> List<(Sale, List<Text>)> {
  var found = List<(Sale, List<Text>)>()
  word = @word()
  for village in @roads() {
    if @route.has(village) { continue }
    for offer in @county.places[village].offers {
      at = word.bytes.find(offer.letter) else continue
      left = words.spelled_by((word.bytes[..at] + word.bytes[at + 1..]).sorted())
      if not left.is_empty() { found.push((Sale { village, offer }, left)) }
    }
  }

  found
}

fn Model.letters_after(self, sales: [Sale]) -> List<u8> {
  var letters = @word().bytes.sorted()
  for sale in sales {
    _ = letters.remove(
      letters.find(sale.offer.letter) else panic("only an onion that's left is sold")
    )
  }

  letters
}

fn Model.allows(self, earlier: [Sale], sale: Sale) -> Bool {
  visited = @route + earlier.map(stop => stop.village)
  letters = @letters_after(earlier)
  @county.places[visited[visited.size - 1]].roads.has(sale.village)
    and not visited.has(sale.village)
    and letters.has(sale.offer.letter)
    and letters.size > 1
}

// Makes these the plan, up to the first that's no longer allowed.
fn Model.keep_allowed(edit self, take sales: List<Sale>) {
  @plan = []
  for sale in sales {
    if not @allows(@plan, sale) { return }
    @plan.push(sale)
  }
}

fn Model.choose(edit self, sale: Sale) {
  var stops = copy @plan
  match stops.find_where(stop => stop.village == sale.village) {
    none => stops.push(sale)
    some(at) if stops[at] == sale => stops.truncate(at)
    some(at) => if @allows(stops[..at], sale) { stops[at] = sale }
  }

  @keep_allowed(stops)
}

// Every tag on the map, in the order that they're drawn.
fn Model.tags(self) -> List<Sale> {
  var tags = List<Sale>()
  for village, place in @county.places {
    for offer in place.offers { tags.push(Sale { village, offer }) }
  }

  tags
}

fn Model.plan_lines(self) -> List<Text> {
  var lines = List<Text>(), takings = @takings[@nights()]
  for at, sale in @plan {
    takings += sale.offer.price
    letter = "{Char(sale.offer.letter)}".upper_ascii()
    left = @letters_after(@plan[..=at]).utf8_lossy().upper_ascii()
    name = @county.places[sale.village].name
    lines.push("{@nights() + at + 1}, {name}, {letter} {sale.offer.price}p, {left}, {takings}p")
  }

  lines
}

// Spreads out from the plan's end, a road at a time.
fn Model.way_home(self) -> Text {
  if @plan.is_empty() { return "" }
  closed = @route[1..] + @plan.map(sale => sale.village)
  var reached = Set.of([closed[closed.size - 1]])
  for roads in 1..@county.places.size {
    further = reached.keys().flat_map(place => @county.places[place].roads)
    reached = Set.of(further.filter(place => not closed.has(place)))
    if not reached.has(0) { continue }
    is_short = @letters_after(@plan).size - (roads - 1) < 1
    ending = if is_short { ", with too few onions to get there" } else { "" }
    return "Home is {roads} {if roads == 1 { "road" } else { "roads" }} away{ending}."
  }

  "There’s no way home from there."
}

fn Model.go_back_to(edit self, night: Int) {
  @plan = @sold[night..] + @plan
  @sold.truncate(night)
  @route.truncate(night + 1)
  @spelled.truncate(night + 1)
  @takings.truncate(night + 1)
  @is_home = false
}

// Every line of the diary has the button, but for the last one by day.
fn Model.lines_with_button(self) -> Int {
  if @is_home { @route.size } else { @route.size - 1 }
}

fn play_night(tab: BrowserTab, edit model: Model, edit rng: Rng) {
  (sale, left) = rng.choice(model.choices()) else return
  word = left[rng.below(left.size)]
  tab.click("Sell {sale_label(model.county, sale)}")
  expect onions(tab).lower_ascii().bytes.sorted() == word.bytes.sorted()
  if rng.below(6) == 0 {
    tab.click("Undo the sale")
    return
  }

  type_letters(tab, word)
  tab.press("enter")
  model.takings.push(model.takings[model.nights()] + sale.offer.price)
  model.spelled.push(word)
  model.route.push(sale.village)
  model.sold.push(sale)
  is_as_planned = model.plan.first()?.village == sale.village
  model.keep_allowed(if is_as_planned { model.plan[1..] } else { [] })
}

// Mostly chooses gold tags, and now and then one in a pencilled village, or any at all.
fn play_pencil(tab: BrowserTab, edit model: Model, edit rng: Rng) {
  if model.is_home or rng.below(3) > 0 { return }
  tab.click("Plan")
  for _ in 0..rng.below(7) {
    gold = model.tags().filter(tag => model.allows(model.plan, tag))
    expect tab.texts(css(".tag.open"))
      == gold.map(tag => "{Char(tag.offer.letter)}".upper_ascii() + " {tag.offer.price}p")

    kind = rng.below(10)
    if kind == 0 {
      tab.press("ctrl+z")
      _ = model.plan.pop()
      continue
    }

    pencilled = model.tags().filter(tag => model.plan.any(stop => stop.village == tag.village))
    tags = if kind == 1 { model.tags() } else if kind <= 3 { pencilled } else { gold }
    tag = rng.choice(tags) else continue
    letter = "{Char(tag.offer.letter)}".upper_ascii()
    tab.click(css("[data-place='{tag.village}'] .tag", text: "{letter} {tag.offer.price}p"))
    model.choose(tag)
    expect planned(tab) == model.plan_lines()
  }

  tab.click("Plan")
}

fn play_move(tab: BrowserTab, edit model: Model, edit rng: Rng) {
  if model.lines_with_button() > 0 and rng.below(if model.is_home { 2 } else { 12 }) == 0 {
    night = rng.below(model.lines_with_button())
    tab.click(turn_back_button(night))
    model.go_back_to(night)
  } else if model.is_home {
    tab.click("Ride it again")
    model.go_back_to(0)
  } else if model.roads().has(0) and rng.below(5) == 0 {
    tab.click(css(".village.home"))
    if model.word().size > 1 { tab.click("End the round") }
    model.is_home = true
    model.plan = []
  } else if model.nights() > 0 and (model.choices().is_empty() or rng.below(8) == 0) {
    tab.click("Turn back a day")
    model.go_back_to(model.nights() - 1)
  } else {
    play_night(tab, edit model, edit rng)
  }
}

fn expect_shown(tab: BrowserTab, model: Model) {
  expect onions(tab) == model.word().upper_ascii()
  expect diary(tab, :place) == model.route.map(place => model.county.places[place].name)
  expect diary(tab, :word) == model.spelled.map(word => word.upper_ascii())
  expect diary(tab, :takings) == model.takings.map(pence => "{pence}p")
  expect nights_with_button(tab) == List.filled_by(model.lines_with_button(), night => "{night}")
  expect planned(tab) == model.plan_lines() and way_home(tab) == model.way_home()
  figures: List<Text> = ["{model.takings[model.nights()]}p", "{model.best}p"]
  expect tab.texts(css(".turn dd")) == if model.is_home { figures } else { [] }
}

test "the page agrees with a plain model, across reloads and changes of map" with test_tabs {
  set_time_limit(5m)
  first: MapNumber = each(31, 172, 237, 366)
  second = almanac.next_map(first)
  var strokes = random.new(second)
  var rng = random.new(first), models = [Model(first), Model(second)], current = 0
  tab = open_tab("/?map={first}")
  for _ in 0..70 {
    play_pencil(tab, edit models[current], edit strokes)
    expect_shown(tab, models[current])
    play_move(tab, edit models[current], edit rng)
    expect_shown(tab, models[current])
    if current == 0 and models[0].is_home {
      tab.click("Next map")
      current = 1
    } else if rng.below(5) == 0 {
      current = rng.below(2)
      tab.visit("/?map={[first, second][current]}")
    }

    expect_shown(tab, models[current])
  }
}

test "tabs on one map share one round and one plan, whichever of them makes each move"
    with test_tabs {
  set_time_limit(5m)
  map: MapNumber = each(8, 100)
  var rng = random.new(map), strokes = random.new(map + 1), model = Model(map)
  tabs = [open_tab("/?map={map}"), open_tab("/?map={map}")]
  for _ in 0..30 {
    play_pencil(tabs[strokes.below(2)], edit model, edit strokes)
    for tab in tabs { expect_shown(tab, model) }
    play_move(tabs[rng.below(2)], edit model, edit rng)
    for tab in tabs { expect_shown(tab, model) }
  }
}

// Pencils one gold tag, or rubs out the last stop.
fn play_stroke(tab: BrowserTab, edit model: Model, edit rng: Rng) {
  tab.click("Plan")
  gold = model.tags().filter(tag => model.allows(model.plan, tag))
  if rng.below(4) > 0 and rng.choice(gold) is some(tag) {
    pencil(tab, [sale_label(model.county, tag)])
    model.choose(tag)
  } else {
    tab.press("ctrl+z")
    _ = model.plan.pop()
  }

  tab.click("Plan")
}

// A map's sales, words and plan, and whether the round is home.
data Game { sold: List<Sale>, spelled: List<Text>, plan: List<Sale>, is_home: Bool }

fn Model.game(self) -> Game {
  Game { sold: @sold, spelled: @spelled[1..], plan: @plan, is_home: @is_home }
}

// Reads the browser's text itself, since a tab shows what it couldn't save too.
fn saved_game(tab: BrowserTab, map: MapNumber) -> Game {
  played = json.decode<List<Progress>>(tab.stored(:local, "onion-rounds") else "[]")
  routes = json.decode<List<Route>>(tab.stored(:local, "onion-plans") else "[]")
  ridden = played.first_where(other => other.map == map) else Progress { map }
  route = routes.first_where(other => other.map == map)?.sales else []
  Game {
    sold: ridden.stops.map(stop => stop.sale),
    spelled: ridden.stops.map(stop => stop.word),
    plan: route[min(ridden.stops.size, route.size)..],
    is_home: ridden.is_home,
  }
}

test "as the storage fills and empties, each step is saved or warned of, and harms no other map"
    with test_tabs {
  set_time_limit(5m)
  first: MapNumber = each(8, 100)
  maps: List<MapNumber> = [first, almanac.next_map(first)]
  var rng = random.new(first), models = maps.map(map => Model(map))
  tabs = maps.map(map => open_tab("/?map={map}"))
  for _ in 0..30 {
    at = rng.below(2)
    (tab, is_full) = (tabs[at], rng.below(5) < 2)
    (before, other) = (models[at].game(), saved_game(tab, maps[1 - at]))
    tab.set_storage_full(is_full)
    if models[at].is_home or rng.below(3) > 0 {
      play_move(tab, edit models[at], edit rng)
    } else {
      play_stroke(tab, edit models[at], edit rng)
    }

    expect saved_game(tab, maps[1 - at]) == other
    if models[at].game() == before { continue }
    if is_warned(tab) {
      expect is_full
      if rng.below(4) > 0 { tab.click("Dismiss") }
    } else {
      expect saved_game(tab, maps[at]) == models[at].game()
    }
  }

  for at, tab in tabs { expect_shown(tab, models[at]) }
}
