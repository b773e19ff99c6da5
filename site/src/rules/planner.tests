import ./samples { sale, small_county, stop }

test "the best round passes up a better price that would strand the seller" {
  best = best_round(small_county()) else panic("there's a way home")
  expect best.stops.map(stop => stop.sale) == [sale(1, 's', 2), sale(2, 'e', 3), sale(3, 't', 1)]
  expect best.takings() == 6 and best.is_complete()
}

test "there's no plan from a dead end" {
  var round = Round(small_county())
  round.stop_at(stop(1, 's', 2, "tea"))
  round.stop_at(stop(2, 'e', 3, "at"))
  expect best_plan(round.county, round.position()) == some([sale(3, 't', 1)])
  round.stop_at(stop(4, 't', 9, "a"))
  expect best_plan(round.county, round.position()) is none
}
