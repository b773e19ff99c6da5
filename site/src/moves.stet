// What the player can do by day and at home. A move is anything that changes the round.
import widgets/dialog
import ./game
import ./other_tabs
import ./pencilling
import ./remarks
import ./rules/play { Play, WayBack }
import ./rules/position { Sale }
import ./saving
import ./sight

// Every move goes through here, so that it's saved.
pub fn make_move<E>(move: fn(edit Play) fails E) fails E {
  before = copy game.round
  game.change(move)
  game.begin_day()
  other_tabs.heed(saving.save_move(game.puzzle, before, game.round))
}

// Whether a price tag is gold.
pub fn is_on_offer(sale: Sale) -> Bool {
  if game.is_pencilling { game.plan.can_add(sale) } else { game.can_try(sale) }
}

pub fn choose_tag(sale: Sale) {
  if game.is_pencilling {
    pencilling.choose(sale)
  } else if game.can_try(sale) {
    game.try_sale(sale)
  }
}

pub fn ask_the_way() { remarks.say(:directions(game.round)) }

pub fn turn_back(way: WayBack) {
  if not game.can_turn_back(way) { return }
  make_move(play => play.turn_back(way))

  // There's no day to show if this tab has only now caught up with another's ride home.
  if way is :to_night(_) and not game.round.is_home { sight.focus_day() }
}

pub action ride_home() {
  skip if running

  if not game.can_ride_home() { return }
  asked_about = copy game.round
  onions = asked_about.word().size
  if onions > 1 and not await confirm_early_end(onions) { return }

  // Another tab may have moved the round on while the question was showing.
  if game.round != asked_about { return }
  make_move(play => play.ride_home())

  // This tab may have missed another's move, and have caught up with that instead.
  if game.round.is_home { sight.show_takings() }
}

fn confirm_early_end(onions: Int) -> Bool {
  await dialog.confirm(
    "Ride home with {onions} onions?",
    detail: "A complete round comes home with just one.",
    accept: "End the round",
    decline: "Keep selling",
  )
}
