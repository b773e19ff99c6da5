// Plays the page at random beside a plain model, which shares just the maps and the word book.
import random { Rng }
import test_tabs { BrowserTab, css, open_tab }
import ./playing { diary, onions, sale_label, type_letters }
import ./rules/county { County }
import ./rules/words

data Model {
  county: County,
  best: Int,
  route: List<Int> = [0],
  spelled: List<Text>,
  takings: List<Int> = [0],
  is_home: Bool = false,
}

fn Model.new(number: MapNumber) -> Model {
  best = almanac.puzzle(number).best
  Model { county: best.county, best: best.takings(), spelled: [best.county.starting_word] }
}

fn Model.nights(self) -> Int { @route.size - 1 }

fn Model.word(self) -> Text { @spelled[@nights()] }

fn Model.roads(self) -> List<Int> { @county.places[@route[@nights()]].roads }

// Each sale that can be made, with the words that it would leave.
fn Model.choices(self) -> List<(Sale, List<Text>)> {
  var found = List<(Sale, List<Text>)>()
  word = @word()
  for village in @roads() {
    if @route.has(village) { continue }
    for offer in @county.places[village].offers {
      at = word.bytes.find(offer.letter) else continue
      left = words.spelled_by((word.bytes[..at] + word.bytes[at + 1..]).sorted())
      if not left.is_empty() { found.push((Sale { village, offer }, left)) }
    }
  }

  found
}

fn Model.go_back_to(edit self, night: Int) {
  @route.truncate(night + 1)
  @spelled.truncate(night + 1)
  @takings.truncate(night + 1)
  @is_home = false
}

fn play_night(tab: BrowserTab, edit model: Model, edit rng: Rng) {
  (sale, left) = rng.choice(model.choices()) else return
  word = left[rng.below(left.size)]
  tab.click("Sell {sale_label(model.county, sale)}")
  expect onions(tab).lower_ascii().bytes.sorted() == word.bytes.sorted()
  if rng.below(6) == 0 {
    tab.click("Undo the sale")
    return
  }

  type_letters(tab, word)
  tab.press("enter")
  model.takings.push(model.takings[model.nights()] + sale.offer.price)
  model.spelled.push(word)
  model.route.push(sale.village)
}

fn play_move(tab: BrowserTab, edit model: Model, edit rng: Rng) {
  if model.is_home {
    tab.click("Ride it again")
    model.go_back_to(0)
  } else if model.roads().has(0) and rng.below(5) == 0 {
    tab.click(css(".village.home"))
    if model.word().size > 1 { tab.click("End the round") }
    model.is_home = true
  } else if model.nights() > 0 and (model.choices().is_empty() or rng.below(8) == 0) {
    tab.click("Turn back a day")
    model.go_back_to(model.nights() - 1)
  } else {
    play_night(tab, edit model, edit rng)
  }
}

fn expect_shown(tab: BrowserTab, model: Model) {
  expect onions(tab) == model.word().upper_ascii()
  expect diary(tab, 2) == model.route.map(place => model.county.places[place].name)
  expect diary(tab, 3) == model.spelled.map(word => word.upper_ascii())
  expect diary(tab, 5) == model.takings.map(pence => "{pence}p")
  figures: List<Text> = ["{model.takings[model.nights()]}p", "{model.best}p"]
  expect tab.texts(css(".turn dd")) == if model.is_home { figures } else { [] }
}

test "the page agrees with a plain model, across reloads and changes of map" with test_tabs {
  set_time_limit(5m)
  first: MapNumber = each(31, 172, 237, 366)
  second = almanac.next_map(first)
  var rng = random.new(first), models = [Model(first), Model(second)], current = 0
  tab = open_tab("/?map={first}")
  for _ in 0..70 {
    play_move(tab, edit models[current], edit rng)
    expect_shown(tab, models[current])
    if current == 0 and models[0].is_home {
      tab.click("Next map")
      current = 1
    } else if rng.below(5) == 0 {
      current = rng.below(2)
      tab.visit("/?map={[first, second][current]}")
    }

    expect_shown(tab, models[current])
  }
}

test "tabs on one map share one round, whichever of them makes each move" with test_tabs {
  set_time_limit(5m)
  map: MapNumber = each(8, 100)
  var rng = random.new(map), model = Model(map)
  tabs = [open_tab("/?map={map}"), open_tab("/?map={map}")]
  for _ in 0..30 {
    play_move(tabs[rng.below(2)], edit model, edit rng)
    for tab in tabs { expect_shown(tab, model) }
  }
}
