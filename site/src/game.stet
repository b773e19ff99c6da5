// The state of the game. What the player does with it is in moves.stet, tonight.stet and
// pencilling.stet.
import locale
import router
import ./remarks
import ./rules/almanac { MapNumber, Puzzle }
import ./rules/play { Play, WayBack }
import ./rules/position { Sale }
import ./saving

var play = Play.resume(saving.shown, almanac.puzzle(linked_number() else todays_number()))

// Letters that the player has tried to sell today, and found to leave no word.
var fruitless: List<u8> = []

// While the pencil is on, a price tag changes the plan and sells nothing. It's only on by day.
pub var is_pencilling = false

pub live puzzle = @play.puzzle
pub live round = @play.round
pub live evening = @play.evening
pub live is_showing_best = @play.is_showing_best
pub live number = @puzzle.number
pub live county = @puzzle.best.county
pub live position = @round.position()
pub live can_sell_more = @position.can_sell_more(@county)
pub live is_stranded = not @can_sell_more and not @position.is_next_to_home(@county)

pub live plan = saving.shown.on(@number).route.plan(@round)

// The round that's on the map and in the diary.
pub live shown_round = if @is_showing_best { @puzzle.best } else { @round }

// Its sales, including tonight's, whose word may not have been found yet.
pub live sales = {
  var all = @shown_round.stops.map(stop => stop.sale)
  if @evening is some(evening) { all.push(evening.sale) }
  all
}

pub live on_handlebars = @evening?.hanging.word() else @round.word()

pub fn todays_number() -> MapNumber {
  MapNumber.of(locale.local_date(Clock.now())?.day_of_year() else 1) else 1
}

fn linked_number() -> MapNumber? {
  text = try router.query("map")
  MapNumber.of(try text.to_int())
}

pub fn open_map(map: MapNumber) {
  router.replace("?map={map}")
  @is_pencilling = false
  if map != @number { resume(almanac.puzzle(map)) }
}

// Takes up the round that's saved on a map.
pub fn resume(take opened: Puzzle) {
  change(play => play = Play.resume(saving.shown, opened))
  begin_day()
}

// A remark answers the last thing that was done, so any change to the play clears it. This saves
// nothing, so a change to the round goes through moves.make_move.
pub fn change<R, E>(step: fn(edit Play) -> R fails E) -> R fails E {
  remarks.clear()
  step(edit @play)
}

pub fn begin_day() {
  @fruitless = []
  if @round.is_home { @is_pencilling = false }
}

pub fn set_pencil(is_on: Bool) {
  remarks.clear()
  @is_pencilling = is_on
}

// This only changes which round is looked at, so the remark stays.
pub fn toggle_best() { @play.toggle_best() }

// Whether a sale leaves a word is for the player to find out, so it isn't given away here.
pub fn can_try(sale: Sale) -> Bool {
  @evening is none
    and not @round.is_home
    and @can_sell_more
    and @position.can_offer(@county, sale)
    and not @fruitless.has(sale.offer.letter)
}

// Begins the night, or rules the letter out for today.
pub fn try_sale(sale: Sale) {
  if change(play => play.sell(sale)) { return }
  @fruitless.push(sale.offer.letter)
  remarks.say(:leaves_no_word(sale.offer.letter))
}

pub fn can_turn_back(way: WayBack) -> Bool { @play.can_turn_back(way) }

pub fn can_ride_home() -> Bool { @play.can_ride_home() }
