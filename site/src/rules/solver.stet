// Finds the most that can be brought home, by trying every road and every sale. A course
// is a list of sales that the search has found or is comparing. It has no words.
import ./county { County }
import ./position { Position, Sale }
import ./round { Round, Stop, position_after }
import ./words

// Whether these sales can be made in turn, and end one road from home.
pub spec fn leads_home(county: County, from: Position, course: [Sale]) -> Bool {
  decreases course.size

  first = course.first() else return from.is_next_to_home(county)
  from.after(county, first) is some(next) and leads_home(county, next, course[1..])
}

pub fn takings_of(course: [Sale]) -> Int { course.sum(sale => Int(sale.offer.price)) }

// The sales that bring the most home from here, or none if there's no way home.
pub fn best_course(county: County, from: Position) -> List<Sale>? {
  claim if result is some(best) { leads_home(county, from, best) }
  claim every course: List<Sale> {
    if leads_home(county, from, course) {
      result is some(best) and takings_of(course) <= takings_of(best)
    }
  }

  var best: List<Sale>? = if from.is_next_to_home(county) { some([]) } else { none }
  sales = from.nearby_sales(county)
  for tried, sale in sales {
    invariant if best is some(known) { leads_home(county, from, known) }
    invariant every other: List<Sale> {
      if leads_home(county, from, other) and (other.is_empty() or sales[..tried].has(other[0])) {
        best is some(known) and takings_of(other) <= takings_of(known)
      }
    }

    next = from.after(county, sale) else continue
    rest = best_course(county, next) else continue
    course = [sale] + rest
    if best is some(known) and takings_of(known) >= takings_of(course) { continue }
    best = course
  }

  best
}

// Whether these sales each leave an everyday word, and end one road from home with one onion.
spec fn is_everyday_course(county: County, from: Position, course: [Sale]) -> Bool {
  decreases course.size

  first = course.first() else return from.letters.size == 1 and from.is_next_to_home(county)
  from.after(county, first) is some(next)
    and words.can_spell_everyday_word(next.letters)
    and is_everyday_course(county, next, course[1..])
}

// An everyday course that brings home exactly these takings, or none if there isn't one.
fn everyday_course(county: County, from: Position, takings: Int) -> List<Sale>? {
  claim if result is some(course) {
    is_everyday_course(county, from, course) and takings_of(course) == takings
  } else {
    every course: List<Sale> {
      not is_everyday_course(county, from, course) or takings_of(course) != takings
    }
  }

  if takings == 0 and from.letters.size == 1 and from.is_next_to_home(county) { return some([]) }
  sales = from.nearby_sales(county)
  for tried, sale in sales {
    invariant every other: List<Sale> {
      if is_everyday_course(county, from, other)
          and (other.is_empty() or sales[..tried].has(other[0])) {
        takings_of(other) != takings
      }
    }

    next = from.after(county, sale) else continue
    if not words.can_spell_everyday_word(next.letters) { continue }
    if everyday_course(county, next, takings - sale.offer.price) is some(rest) {
      return [sale] + rest
    }
  }

  none
}

// A round that brings home as much as any can. If several do, an everyday one is preferred.
pub fn best_round(county: County) -> Round? {
  claim if result is some(best) {
    identical(best.county, county) and is_unbeatable(best) and is_everyday_if_it_can_be(best)
  }

  start = Position.start(county)
  richest = try best_course(county, start)
  course = everyday_course(county, start, takings_of(richest)) else richest
  round = try follow(county, course)

  proof goes_by_its_course(round)
  prove every other: Round {
    if other.is_home and identical(other.county, county) {
      other.takings() <= round.takings()
        and if other.is_everyday() and other.takings() == round.takings() {
          is_everyday_course(county, start, course)
        }
    }
  } by {
    goes_by_its_course(other)
  }

  round
}

// Makes these sales, with the first word that the book has for each night, and rides home.
fn follow(county: County, course: [Sale]) -> Round? {
  claim if result is some(round) {
    identical(round.county, county)
      and round.is_home
      and round.stops.map(stop => stop.sale) == course
  }

  var round = Round(county)
  for sale in course {
    next = try round.position().after(county, sale)
    word = try words.spelled_by(next.letters).first()
    round.stop_at(Stop { sale, word }) catch _ { return none }
  }

  round.ride_home()
  if round.is_home { round } else { none }
}

pub spec fn is_unbeatable(best: Round) -> Bool {
  best.is_home and every other: Round {
    if other.is_home and identical(other.county, best.county) { other.takings() <= best.takings() }
  }
}

pub spec fn is_everyday_if_it_can_be(best: Round) -> Bool {
  every other: Round {
    if other.is_everyday()
        and identical(other.county, best.county)
        and other.takings() == best.takings() {
      best.is_everyday()
    }
  }
}

// A round that comes home can be judged by its sales alone.
proof fn goes_by_its_course(round: Round) {
  require round.is_home

  spec start = Position.start(round.county)
  spec course = round.stops.map(stop => stop.sale)
  claim leads_home(round.county, start, course) and takings_of(course) == round.takings()
  claim is_everyday_course(round.county, start, course) == round.is_everyday()

  rest_leads_home(round, 0)
  rest_is_everyday(round, 0)
}

// Whatever a player does from some night on is one of the courses that best_course compares.
proof fn rest_leads_home(round: Round, night: Int) {
  require round.is_home and 0 <= night <= round.stops.size
  decreases round.stops.size - night

  spec from = position_after(round.county, round.stops[..night])
  claim leads_home(round.county, from, round.stops[night..].map(stop => stop.sale))

  if night < round.stops.size { rest_leads_home(round, night + 1) }
}

// Likewise, the rest of a round is an everyday one just when its course is.
proof fn rest_is_everyday(round: Round, night: Int) {
  require round.is_home and 0 <= night <= round.stops.size
  decreases round.stops.size - night

  spec from = position_after(round.county, round.stops[..night])
  claim is_everyday_course(round.county, from, round.stops[night..].map(stop => stop.sale))
    == (round.word().size == 1 and every later in night..round.stops.size {
      words.can_spell_everyday_word(words.letters_of(round.stops[later].word))
    })

  if night < round.stops.size { rest_is_everyday(round, night + 1) }
}
