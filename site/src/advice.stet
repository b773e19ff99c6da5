// What a passer-by says when the seller asks the way.
import ./rules/planner
import ./rules/round { Round }
import ./wording { capital }

pub fn directions(round: Round) -> Text {
  plan = planner.best_plan(round.county, round.position())
    else return "There’s no getting home from here. You’d better turn back."

  sale = plan.first() else return "Any more sales would strand you. Ride home, or turn back."
  village = round.county.places[sale.village].name
  tip = "For the most money from here, sell {capital(sale.offer.letter)} at {village}."
  unsold = round.word().size - plan.size
  if unsold == 1 { tip } else { "{tip} You’d get home with {unsold} onions." }
}
