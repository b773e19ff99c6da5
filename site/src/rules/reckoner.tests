import ./solver
import ./samples { small_county }

test "the reckoner and the solver agree on every map" {
  set_time_limit(120s)
  for number in 1..=map_count {
    expect best_takings(number) == almanac.puzzle(number).best.takings()
  }
}

// No map's best round is like these today, but a new word could make it so.
test "they agree when it pays to ride home early, or a better price would strand the seller" {
  county = County { ..small_county(), starting_word: each("seat", "stage", "tease") }
  expect reckon(county, Spelling(county.starting_word)) == solver.best_round(county)?.takings()
}
