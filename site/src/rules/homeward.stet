// How far it is to Home, going by the roads and the number of onions alone.
import ./county { County, home }
import ./position { Position }

pub type Outlook = no_way | too_few_onions(roads: Int) | within_reach(roads: Int)

// Whether there's a road to each of these places in turn, none is closed or comes twice, and the
// last is Home.
spec fn leads_home(county: County, from: Int, closed: [Int], way: [Int]) -> Bool {
  decreases way.size

  next = way.first() else return from == home
  county.roads_from(from).has(next)
    and not closed.has(next)
    and leads_home(county, next, closed + [next], way[1..])
}

spec fn is_distance(county: County, from: Position, roads: Int) -> Bool {
  (any way: List<Int> {
    leads_home(county, from.place, from.sold_to, way) and way.size == roads
  })
    and every way: List<Int> {
      if leads_home(county, from.place, from.sold_to, way) { way.size >= roads }
    }
}

pub fn outlook(county: County, from: Position) -> Outlook {
  claim match result {
    :no_way => every way: List<Int> { not leads_home(county, from.place, from.sold_to, way) }
    :too_few_onions(roads) =>
      is_distance(county, from, roads) and from.letters.size - (roads - 1) < 1
    :within_reach(roads) =>
      is_distance(county, from, roads) and from.letters.size - (roads - 1) >= 1
  }

  way = shortest_way(county, from.place, from.sold_to) else return :no_way

  // Each road but the last leads to a village, which takes an onion, and one has to stay.
  if from.letters.size < way.size { :too_few_onions(way.size) } else { :within_reach(way.size) }
}

// The place at the end of each road on the way, which goes through no village that's closed.
fn shortest_way(county: County, from: Int, closed: [Int]) -> List<Int>? {
  claim if result is some(best) { leads_home(county, from, closed, best) }
  claim every way: List<Int> {
    if leads_home(county, from, closed, way) { result is some(best) and best.size <= way.size }
  }

  if from == home { return some([]) }
  var shortest: List<Int>? = none
  for next in county.roads_from(from) {
    if closed.has(next) { continue }
    rest = shortest_way(county, next, closed + [next]) else continue
    if shortest is some(known) and known.size <= rest.size + 1 { continue }
    shortest = [next] + rest
  }

  shortest
}
