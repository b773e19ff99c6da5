// How far it is to Home, going by the roads and the number of onions alone.
import ./county { County, home }
import ./position { Position }

pub type Outlook = no_way | too_few_onions(roads: Int) | within_reach(roads: Int)

pub fn outlook(county: County, from: Position) -> Outlook {
  way = shortest_way(county, from.place, from.sold_to) else return :no_way

  // Each road but the last leads to a village, which takes an onion, and one has to stay.
  if from.letters.size < way.size { :too_few_onions(way.size) } else { :within_reach(way.size) }
}

// The place at the end of each road on the way, which goes through no village that's closed.
fn shortest_way(county: County, from: Int, closed: [Int]) -> List<Int>? {
  if from == home { return some([]) }
  var shortest: List<Int>? = none
  for next in county.roads_from(from) {
    if closed.has(next) { continue }
    rest = shortest_way(county, next, closed + [next]) else continue
    if shortest is some(known) and known.size <= rest.size + 1 { continue }
    shortest = [next] + rest
  }

  shortest
}
