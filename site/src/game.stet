// The state of the game, and all that the player can do to it.
import locale
import router
import widgets/dialog
import ./advice
import ./rules/almanac { MapNumber }
import ./rules/plan { Plan }
import ./rules/play { Play, WayBack }
import ./rules/position { Sale }
import ./rules/saves { Outcome }
import ./saving
import ./wording { capital }

var play = Play.resume(saving.shown, almanac.puzzle(linked_number() else todays_number()))

// The answer to the player's last move, if it needed one.
pub var remark = ""

// Letters that the player has tried to sell today, and found to leave no word.
var fruitless: List<u8> = []

// While the pencil is on, a price tag changes the plan and sells nothing. It's only on by day.
pub var is_pencilling = false

pub live puzzle = @play.puzzle
pub live round = @play.round
pub live evening = @play.evening
pub live is_showing_best = @play.is_showing_best
pub live number = @puzzle.number
pub live county = @puzzle.best.county
pub live position = @round.position()
pub live can_sell_more = @position.can_sell_more(@county)
pub live is_stranded = not @can_sell_more and not @position.is_next_to_home(@county)

pub live plan = saving.shown.on(@number).route.plan(@round)

// The round that's on the map and in the diary.
pub live shown_round = if @is_showing_best { @puzzle.best } else { @round }

// Its sales, including tonight's, whose word may not have been found yet.
pub live sales = {
  var all = @shown_round.stops.map(stop => stop.sale)
  if @evening is some(evening) { all.push(evening.sale) }
  all
}

pub live on_handlebars = @evening?.hanging.word() else @round.word()

pub fn todays_number() -> MapNumber {
  MapNumber.of(locale.local_date(Clock.now())?.day_of_year() else 1) else 1
}

fn linked_number() -> MapNumber? {
  text = try router.query("map")
  MapNumber.of(try text.to_int())
}

pub fn open_map(map: MapNumber) {
  router.replace("?map={map}")
  @is_pencilling = false
  if map == @number { return }
  @play = Play.resume(saving.shown, almanac.puzzle(map))
  begin_day()
}

fn begin_day() {
  @remark = ""
  @fruitless = []
  if @round.is_home { @is_pencilling = false }
}

// Every move that changes the round goes through here, so that it's saved.
fn make_move<E>(move: fn(edit Play) fails E) fails E {
  before = copy @round
  move(edit @play)
  outcome = saving.save_move(@puzzle, before, @round)
  begin_day()
  heed(outcome)
}

// If this tab had missed another's save, its own move or stroke gives way.
fn heed(outcome: Outcome) {
  match outcome {
    :taken(_) | :already_saved => {}
    :round_moved_on => catch_up()
    :plan_changed => @remark = "This plan has changed in another tab, so that stroke wasn’t kept."
  }
}

// Tabs that have the same map open play the same round.
task follow_other_tabs {
  restart on saving.shown.played

  if saving.shown.has_moved_on(@puzzle, @round) { catch_up() }
}

fn catch_up() {
  @play = Play.resume(saving.shown, @puzzle)
  begin_day()
  @remark = "This round has moved on in another tab."
}

// Whether a sale leaves a word is for the player to find out, so it isn't given away here.
fn can_try(sale: Sale) -> Bool {
  @evening is none
    and not @round.is_home
    and @can_sell_more
    and @position.can_offer(@county, sale)
    and not @fruitless.has(sale.offer.letter)
}

// Whether a price tag is gold.
pub fn is_on_offer(sale: Sale) -> Bool {
  if @is_pencilling { @plan.can_add(sale) } else { can_try(sale) }
}

pub fn choose_tag(sale: Sale) {
  if @is_pencilling { change_plan(plan => plan.choose(sale)) } else if can_try(sale) { sell(sale) }
}

fn sell(sale: Sale) {
  if @play.sell(sale) {
    @remark = ""
  } else {
    @fruitless.push(sale.offer.letter)
    @remark = "Without that {capital(sale.offer.letter)}, the rest spell nothing in the word book."
  }
}

pub fn toggle_pencil() {
  @is_pencilling = not @is_pencilling
  @remark = ""

  // On a phone, the map and the signpost change places. If the day doesn't fit the window, its
  // heading comes first, since this button is beside it.
  Window.scroll_into_view("turn")
  Window.scroll_into_view("day")
}

// Every stroke of the pencil goes through here, so that it's saved.
fn change_plan(stroke: fn(edit Plan)) {
  claim never uses saving.save_move

  before = copy @plan
  var changed = copy before
  stroke(edit changed)
  if changed == before { return }
  @remark = ""
  heed(saving.save_stroke(@puzzle, before, changed))
}

pub fn rub_out_last() { change_plan(plan => plan.rub_out_last()) }

pub fn rub_out() { change_plan(plan => plan.rub_out()) }

// A sale that's been ruled out today is tried again, so that the button never does nothing.
pub fn follow_plan() {
  first = @plan.sales().first() else return
  @is_pencilling = false
  sell(first)
}

pub fn ask_the_way() { @remark = advice.directions(@round) }

pub fn cancel_sale() {
  @play.cancel_sale()
  @remark = ""
}

pub fn toggle_onion(id: Int) {
  @play.toggle_onion(id)
  @remark = ""
}

pub fn pick_letter(letter: u8) {
  if @evening is none { return }
  is_picked = @play.pick_letter(letter)
  @remark = if is_picked { "" } else { "There’s no {capital(letter)} left to pick." }
}

pub fn put_back_letter() {
  @play.put_back_letter()
  @remark = ""
}

pub fn move_onion(id: Int, to: Size) {
  @play.move_onion(id, to)
  @remark = ""
}

pub fn shuffle_onions() {
  tonight = copy @evening else return
  for at, onion in tonight.hanging.onions { move_onion(onion.id, Random.below(at + 1)) }
}

pub fn reveal_letter() {
  hint = @play.reveal_letter() else return
  verb = if hint.is_whole_word { "is" } else { "begins with" }
  @remark = "One word {verb} {hint.start.upper_ascii()}."
}

pub fn write_word() {
  if @evening is none { return }
  make_move(play => play.write_word()) catch :not_a_word {
    @remark = "{@on_handlebars.upper_ascii()} isn’t in the word book."
    @play.put_back_all()
  }
}

pub fn can_turn_back(way: WayBack) -> Bool { @play.can_turn_back(way) }

pub fn turn_back(way: WayBack) {
  if not can_turn_back(way) { return }
  make_move(play => play.turn_back(way))

  // The diary's button has gone, and on a phone it was a long way below the day. There's no day if
  // this tab had missed another's ride home, and has only now caught up.
  if way is :to_night(_) and not @round.is_home {
    Window.focus("day")
    Window.scroll_into_view("day")
  }
}

pub action ride_home() {
  skip if running

  if not @play.can_ride_home() { return }
  asked_about = copy @round
  onions = asked_about.word().size
  if onions > 1 and not await confirm_early_end(onions) { return }

  // Another tab may have moved the round on while the question was showing.
  if @round != asked_about { return }
  make_move(play => play.ride_home())

  // This tab may have missed another's move, and have caught up with that instead.
  if not @round.is_home { return }

  // On a phone, Home on the map is a long way below. If not all of the turn fits, the figures do.
  Window.scroll_into_view("turn")
  Window.scroll_into_view("takings")
}

fn confirm_early_end(onions: Int) -> Bool {
  await dialog.confirm(
    "Ride home with {onions} onions?",
    detail: "A complete round comes home with just one.",
    accept: "End the round",
    decline: "Keep selling",
  )
}

pub fn toggle_best() { @play.toggle_best() }
