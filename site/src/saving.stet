// Keeps the player's progress in the browser.
import storage
import ./rules/almanac { Puzzle }
import ./rules/plan { Plan }
import ./rules/play { Play }
import ./rules/progress { Progress }
import ./rules/round { Round }
import ./rules/routes { Route }

live saved = storage.slot("onion-rounds", List<Progress>())

// Plans have a text of their own. So pencilling can't write over a round, even one that another tab
// hasn't managed to save, and an older page that saves a round doesn't drop them.
live saved_plans = storage.slot("onion-plans", List<Route>())

pub live played = @saved.value
pub live planned = @saved_plans.value

pub fn save(before: Round, play: Play) {
  is_behind = @saved.change(all => {
    has_moved_on = progress.has_moved_on(all, play.puzzle, before)
    progress.record(edit all, play.puzzle, before, play.round)
    has_moved_on
  })

  if is_behind { return }
  @saved_plans.change(all => routes.record_move(edit all, play.puzzle.number, before, play.round))
}

pub fn save_plan(puzzle: Puzzle, before: Plan, plan: Plan) {
  claim never uses progress.record

  @saved.read_again()
  if progress.has_moved_on(@played, puzzle, before.round) { return }
  @saved_plans.change(all => routes.record_stroke(edit all, puzzle.number, before, plan))
}
