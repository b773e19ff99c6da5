// What a passer-by says when the seller asks the way.
import ./rules/solver
import ./rules/round { Round }
import ./wording { capital }

pub fn directions(round: Round) -> Text {
  course = solver.best_course(round.county, round.position())
    else return "There’s no getting home from here. You’d better turn back."

  sale = course.first() else return "Any more sales would strand you. Ride home, or turn back."
  name = round.county.name_of(sale.village)
  tip = "For the most money from here, sell {capital(sale.offer.letter)} at {name}."
  unsold = round.word().size - course.size
  if unsold == 1 { tip } else { "{tip} You’d get home with {unsold} onions." }
}
