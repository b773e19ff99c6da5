// The state of the game, and all that the player can do to it.
import locale
import router
import widgets/dialog
import ./advice
import ./rules/almanac { MapNumber }
import ./rules/hanging { Hanging }
import ./rules/position { Sale }
import ./rules/progress
import ./rules/round { Round, Stop }
import ./rules/words
import ./saving
import ./wording { capital }

// A sale isn't part of the round until the onions that it leaves have been hung in a word.
pub data Evening { sale: Sale, hanging: Hanging, hints: Size = 0 }

pub var number = linked_number() else todays_number()
pub var evening: Evening? = none
pub var is_showing_best = false

// The answer to the player's last move, if it needed one.
pub var remark = ""

// Letters that the player has tried to sell today, and found to leave no word.
var fruitless: List<u8> = []

pub live puzzle = almanac.puzzle(@number)
pub live county = @puzzle.best.county
pub var round = progress.resume(saving.played, @puzzle)
pub live position = @round.position()
pub live can_sell_more = @position.can_sell_more(@county)
pub live is_stranded = not @can_sell_more and not @position.is_next_to_home(@county)

// The round that's on the map and in the diary.
pub live shown_round = if @is_showing_best { @puzzle.best } else { @round }

// Its sales, including tonight's, whose word may not have been found yet.
pub live sales = {
  var all = @shown_round.stops.map(stop => stop.sale)
  if @evening is some(evening) { all.push(evening.sale) }
  all
}

pub live on_handlebars = @evening?.hanging.word() else @round.word()

pub fn todays_number() -> MapNumber {
  MapNumber.of(locale.local_date(Clock.now())?.day_of_year() else 1) else 1
}

fn linked_number() -> MapNumber? {
  text = try router.query("map")
  MapNumber.of(try text.to_int())
}

pub fn open_map(map: MapNumber) {
  @number = map
  @round = progress.resume(saving.played, @puzzle)
  router.replace("?map={map}")
  begin_day()
}

fn begin_day() {
  @evening = none
  @remark = ""
  @fruitless = []
  @is_showing_best = false
}

fn save_and_begin_day() {
  saving.save(@puzzle, @round)
  begin_day()
}

// Whether a sale leaves a word is for the player to find out, so it isn't given away here.
pub fn can_try(sale: Sale) -> Bool {
  @evening is none
    and not @round.is_home
    and @can_sell_more
    and @position.can_offer(@county, sale)
    and not @fruitless.has(sale.offer.letter)
}

pub fn sell(sale: Sale) {
  if not can_try(sale) { return }
  letter = sale.offer.letter
  if @position.after(@county, sale) is none {
    @fruitless.push(letter)
    @remark = "Without that {capital(letter)}, the rest spell nothing in the word book."
    return
  }

  var hanging = Hanging(@round.word())
  hanging.take_off(letter)
  @evening = Evening { sale, hanging }
  @remark = ""
}

pub fn ask_the_way() { @remark = advice.directions(@round) }

pub fn cancel_sale() {
  @evening = none
  @remark = ""
}

pub fn toggle_onion(id: Int) {
  if edit @evening is some(evening) { evening.hanging.toggle(id) }
  @remark = ""
}

pub fn pick_letter(letter: u8) {
  if edit @evening is some(evening) {
    is_picked = evening.hanging.pick_letter(letter)
    @remark = if is_picked { "" } else { "There’s no {capital(letter)} left to pick." }
  }
}

pub fn put_back_letter() {
  if edit @evening is some(evening) { evening.hanging.put_back_last() }
  @remark = ""
}

pub fn move_onion(id: Int, to: Size) {
  if edit @evening is some(evening) { evening.hanging.move(id, to) }
  @remark = ""
}

pub fn shuffle_onions() {
  tonight = copy @evening else return
  for at, onion in tonight.hanging.onions { move_onion(onion.id, Random.below(at + 1)) }
}

pub fn reveal_letter() {
  if edit @evening is some(evening) {
    word = words.spelled_by(words.letters_of(evening.hanging.word())).first() else return
    evening.hints += 1
    start = word.first_bytes(evening.hints)
    evening.hanging.put_back_all()
    for letter in start.bytes { _ = evening.hanging.pick_letter(letter) }
    @remark = "One word {if start == word { "is" } else { "begins with" }} {start.upper_ascii()}."
  }
}

pub fn write_word() {
  tonight = @evening else return
  stop = Stop { sale: tonight.sale, word: tonight.hanging.word() }
  @round.stop_at(stop) catch :not_a_word {
    @remark = "{stop.word.upper_ascii()} isn’t in the word book."
    if edit @evening is some(evening) { evening.hanging.put_back_all() }
    return
  }

  save_and_begin_day()
}

pub fn turn_back() {
  if @round.is_home or @round.stops.is_empty() { return }
  @round.turn_back()
  save_and_begin_day()
}

pub action ride_home() {
  skip if running

  if not @round.can_ride_home() or @evening is not none { return }
  onions = @round.word().size
  if onions > 1 and not await confirm_early_end(onions) { return }
  @round.ride_home()
  save_and_begin_day()
}

fn confirm_early_end(onions: Int) -> Bool {
  await dialog.confirm(
    "Ride home with {onions} onions?",
    detail: "A complete round comes home with just one.",
    accept: "End the round",
    decline: "Keep selling",
  )
}

pub fn start_again() {
  @round = Round(@county)
  save_and_begin_day()
}

pub fn toggle_best() { @is_showing_best = @round.is_home and not @is_showing_best }
