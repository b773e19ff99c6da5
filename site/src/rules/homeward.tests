import ./samples { small_county }

fn outlook_after(route: [Int], letters: Str) -> Outlook {
  place = route.last() else home
  outlook(small_county(), Position { place, sold_to: route, letters: letters.bytes })
}

test "the way home is the shortest that avoids the villages that have bought" {
  expect outlook_after([], "aest") == :within_reach(0)
  expect outlook_after([1], "aet") == :within_reach(1)
  expect outlook_after([1, 2], "at") == :within_reach(2)
  expect outlook_after([1, 2, 4], "aest") == :no_way
}

test "the way home takes an onion in each village, and one stays" {
  expect outlook_after([1, 2], "a") == :too_few_onions(2)
  expect outlook_after([1, 2, 3], "a") == :within_reach(1)
}
