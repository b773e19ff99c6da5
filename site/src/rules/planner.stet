// Finds the most that can be brought home, by trying every road and every sale.
import ./county { County }
import ./position { Position, Sale }
import ./round { Round, Stop, position_after }
import ./words

// Whether these sales can be made in turn, and end one road from home.
pub spec fn leads_home(county: County, from: Position, plan: [Sale]) -> Bool {
  decreases plan.size

  first = plan.first() else return from.is_next_to_home(county)
  from.after(county, first) is some(next) and leads_home(county, next, plan[1..])
}

pub fn takings_of(plan: [Sale]) -> Int { plan.sum(sale => Int(sale.offer.price)) }

// The sales that bring the most home from here, or none if there's no way home.
pub fn best_plan(county: County, from: Position) -> List<Sale>? {
  claim if result is some(best) { leads_home(county, from, best) }
  claim every plan: List<Sale> {
    if leads_home(county, from, plan) {
      result is some(best) and takings_of(plan) <= takings_of(best)
    }
  }

  var best: List<Sale>? = if from.is_next_to_home(county) { some([]) } else { none }
  sales = from.nearby_sales(county)
  for tried, sale in sales {
    invariant if best is some(known) { leads_home(county, from, known) }
    invariant every other: List<Sale> {
      if leads_home(county, from, other) and (other.is_empty() or sales[..tried].has(other[0])) {
        best is some(known) and takings_of(other) <= takings_of(known)
      }
    }

    next = from.after(county, sale) else continue
    rest = best_plan(county, next) else continue
    plan = [sale] + rest
    if best is some(known) and takings_of(known) >= takings_of(plan) { continue }
    best = plan
  }

  best
}

// A round that brings home as much as any can.
pub fn best_round(county: County) -> Round? {
  claim if result is some(best) { identical(best.county, county) and is_unbeatable(best) }

  plan = try best_plan(county, Position.start(county))
  var round = Round(county)
  for night, sale in plan {
    invariant identical(round.county, county) and round.takings() == takings_of(plan[..night])

    next = try round.position().after(county, sale)
    word = try words.spelled_by(next.letters).first()
    round.stop_at(Stop { sale, word }) catch _ { return none }
  }

  prove every other: Round {
    if other.is_home and identical(other.county, county) { other.takings() <= takings_of(plan) }
  } by {
    rest_leads_home(other, 0)
  }

  round.ride_home()
  if round.is_home { round } else { none }
}

pub spec fn is_unbeatable(best: Round) -> Bool {
  best.is_home and every other: Round {
    if other.is_home and identical(other.county, best.county) { other.takings() <= best.takings() }
  }
}

// Whatever a player does from some night on is one of the plans that best_plan compares.
proof fn rest_leads_home(round: Round, night: Int) {
  require round.is_home and 0 <= night <= round.stops.size
  decreases round.stops.size - night

  spec from = position_after(round.county, round.stops[..night])
  claim leads_home(round.county, from, round.stops[night..].map(stop => stop.sale))

  if night < round.stops.size { rest_leads_home(round, night + 1) }
}
