// Tabs that have the same map open play the same round.
import ./game
import ./remarks
import ./rules/saves { Outcome }
import ./saving

task follow {
  restart on saving.shown.played

  if saving.shown.has_moved_on(game.puzzle, game.round) { catch_up() }
}

// If this tab had missed another's save, its own move or stroke gives way.
pub fn heed(outcome: Outcome) {
  match outcome {
    :taken(_) | :already_saved => {}
    :round_moved_on => catch_up()
    :plan_changed => remarks.say(:stroke_dropped)
  }
}

fn catch_up() {
  game.resume(game.puzzle)
  remarks.say(:round_moved_on)
}
