// What the player can do with the pencil. A stroke is anything that it does to the plan.
import ./game
import ./other_tabs
import ./remarks
import ./rules/plan { Plan }
import ./rules/position { Sale }
import ./saving
import ./sight

pub fn toggle() {
  game.set_pencil(not game.is_pencilling)
  sight.show_day()
}

// Every stroke goes through here, so that it's saved.
fn make_stroke(stroke: fn(edit Plan)) {
  claim never uses saving.save_move

  before = copy game.plan
  var changed = copy before
  stroke(edit changed)
  if changed == before { return }
  remarks.clear()
  other_tabs.heed(saving.save_stroke(game.puzzle, before, changed))
}

pub fn choose(sale: Sale) { make_stroke(plan => plan.choose(sale)) }

pub fn rub_out_last() { make_stroke(plan => plan.rub_out_last()) }

pub fn rub_out() { make_stroke(plan => plan.rub_out()) }

// A sale that's been ruled out today is tried again, so that the button never does nothing.
pub fn follow_plan() {
  first = game.plan.sales().first() else return
  game.set_pencil(false)
  game.try_sale(first)
}
