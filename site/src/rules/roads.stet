// Lays out the roads of a map. Every map has the same plots, in staggered rows like bricks.
import random { Rng }
import ./county { home }

// A column is half the distance between two neighbors in a row.
pub data Plot { column: Int, row: Int }

// Home comes first, in the middle of the bottom row.
pub const plots: List<Plot> = [
  (3, 3), (1, 3), (5, 3),
  (0, 2), (2, 2), (4, 2), (6, 2),
  (1, 1), (3, 1), (5, 1),
  (0, 0), (2, 0), (4, 0), (6, 0),
].map(((column, row)) => Plot { column, row })

const closures = 6

// For each place, the places that it has a road to.
pub type Roads = List<List<Int>>

// No two roads between neighbors cross.
fn are_neighbors(a: Plot, b: Plot) -> Bool {
  match ((a.column - b.column).abs(), (a.row - b.row).abs()) {
    (2, 0) | (1, 1) => true
    (0, 2) => a.column is 0 | 6
    else => false
  }
}

// Joins all neighbors, and then closes a few roads where there are plenty of others.
pub fn lay(edit rng: Rng) -> Roads {
  places = List.filled_by(plots.size, place => place)
  var roads = plots.map(plot => places.filter(other => are_neighbors(plot, plots[other])))
  for _ in 0..closures {
    from = rng.choice(places.filter(place => roads[place].size > 3)) else break
    to = rng.choice(roads[from].filter(place => roads[place].size > 3)) else continue
    roads[from].retain(place => place != to)
    roads[to].retain(place => place != from)
  }

  roads
}

// Wanders from home through this many different villages. It's none unless that ends next to home.
pub fn wander(roads: Roads, villages: Int, edit rng: Rng) -> List<Int>? {
  var route = List<Int>(), here = home
  for _ in 0..villages {
    here = try rng.choice(roads[here].filter(place => place != home and not route.has(place)))
    route.push(here)
  }

  if roads[here].has(home) { route } else { none }
}
