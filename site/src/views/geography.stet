// Where things are drawn on a map. A map's number nudges them, so that no two look alike.
import random

pub const width = 800
pub const height = 720

pub data Point { x: Int, y: Int }

// A column is half the distance between two neighbors in a row.
pub data Plot { column: Int, row: Int }

// Every map has the same plots, in staggered rows like bricks. Home comes first, in the middle of
// the bottom row.
pub const plots: List<Plot> = [
  (3, 3), (1, 3), (5, 3),
  (0, 2), (2, 2), (4, 2), (6, 2),
  (1, 1), (3, 1), (5, 1),
  (0, 0), (2, 0), (4, 0), (6, 0),
].map(((column, row)) => Plot { column, row })

// The same arguments always give the same number, from `-reach` to `reach`.
pub fn nudge(map: Int, thing: Int, reach: Int) -> Int {
  var rng = random.stream(map, thing)
  rng.below(2 * reach + 1) - reach
}

pub fn point_of(map: Int, place: Int) -> Point {
  Point {
    x: 106 + plots[place].column * 98 + nudge(map, 2 * place, 8),
    y: 92 + plots[place].row * 168 + nudge(map, 2 * place + 1, 12),
  }
}

// The SVG path of a road, which has the same bends in both directions.
pub fn road_path(map: Int, from: Int, to: Int) -> Text {
  (a, b) = (point_of(map, from), point_of(map, to))
  road = 100 * (1 + min(from, to)) + 2 * max(from, to)
  bend_x = (a.x + b.x) / 2 + nudge(map, road, 22)
  bend_y = (a.y + b.y) / 2 + nudge(map, road + 1, 16) - 10
  "M{a.x} {a.y} Q{bend_x} {bend_y} {b.x} {b.y}"
}
