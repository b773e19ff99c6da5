import ./county { County }
import ./round { Stop }
import ./samples { sale, small_county, stop }

fn pencilled(round: Round, sales: [Sale]) -> Plan {
  var plan = Plan(round)
  for sale in sales { plan.choose(sale) }
  plan
}

fn letters(plan: Plan) -> List<Text> { plan.stops.map(stop => stop.letters.utf8_lossy()) }

fn with_onions(word: Str) -> Round { Round(County { ..small_county(), starting_word: word }) }

test "a plan starts where the seller is, and counts what's been earned" {
  var round = Round(small_county())
  round.stop_at(stop(1, 's', 2, "tea"))
  plan = pencilled(round, [sale(3, 't', 1), sale(2, 'e', 3), sale(4, 't', 9)])
  expect plan.sales() == [sale(2, 'e', 3), sale(4, 't', 9)] and letters(plan) == ["at", "a"]
  expect (plan.takings_after(0), plan.takings_after(1), plan.takings_after(2)) == (2, 5, 14)
  expect (plan.night_of(0), plan.night_of(1)) == (2, 3)
}

test "a stop needs a road, a village that hasn't bought, its price and the onion" {
  var round = with_onions("stage")
  round.stop_at(stop(1, 's', 2, "gate"))
  plan = pencilled(round, [sale(2, 't', 8)])
  refused =
    each(sale(1, 'g', 9), sale(3, 't', 1), sale(3, 'e', 1), sale(0, 'e', 1), sale(7, 'e', 1))
  expect pencilled(round, [sale(2, 't', 8), refused]) == plan and not plan.can_choose(refused)
}

test "letters needn't make a word, a double letter can be sold twice, and one onion stays" {
  route = [sale(1, 's', 2), sale(2, 't', 8), sale(3, 't', 1)]
  expect letters(pencilled(with_onions("tsxt"), route)) == ["ttx", "tx", "x"]
  short = pencilled(with_onions("tst"), route)
  expect letters(short) == ["tt", "t"] and not short.can_add_more()
}

test "a pencilled tag rubs out its stop and all after it" {
  route = [sale(1, 's', 2), sale(2, 'e', 3), sale(3, 't', 1)]
  at = each(0..3)
  expect pencilled(Round(small_county()), route + [route[at]]).sales() == route[..at]
}

test "a swap keeps the later stops, up to the first that's no longer allowed" {
  route = [sale(1, 's', 2), sale(2, 'e', 3), sale(3, 't', 1)]
  expect letters(pencilled(with_onions("stage"), route + [sale(1, 'g', 9)]))
    == ["aest", "ast", "as"]
  expect letters(pencilled(with_onions("stage"), route + [sale(2, 't', 8)])) == ["aegt", "aeg"]
  expect pencilled(with_onions("seat"), route + [sale(1, 'g', 9)]).sales() == route
}

test "nothing can be pencilled once the round is home" {
  var round = Round(small_county())
  round.stop_at(stop(1, 's', 2, "tea"))
  round.ride_home()
  expect not Plan(round).can_add_more()
}

test "a night at the plan's first village takes that stop off, with whichever letter" {
  var round = with_onions("stage")
  round.stop_at(stop(1, 's', 2, "gate"))
  plan = pencilled(round, [sale(2, 'e', 3), sale(3, 't', 1)])
  (night, rest): (Stop, List<Sale>) =
    each((stop(2, 'e', 3, "tag"), [sale(3, 't', 1)]), (stop(2, 't', 8, "age"), []))
  round.stop_at(night)
  expect plan.after_move(round).sales() == rest
}

test "a night elsewhere clears the plan, even if its stops could follow" {
  var round = Round(small_county())
  plan = pencilled(round, [sale(1, 's', 2), sale(2, 'e', 3)])
  round.stop_at(stop(3, 't', 1, "sea"))
  expect Plan(round).can_add(sale(2, 'e', 3)) and plan.after_move(round).sales() == []
}

test "turning back puts the undone sales in front, and riding home clears the plan" {
  var round = Round(small_county())
  round.stop_at(stop(1, 's', 2, "tea"))
  plan = pencilled(round, [sale(2, 'e', 3)])
  fresh = Round(small_county())
  expect plan.after_move(fresh).sales() == [sale(1, 's', 2), sale(2, 'e', 3)]
  round.ride_home()
  at_home = plan.after_move(round)
  expect at_home.sales() == [] and at_home.after_move(fresh).sales() == [sale(1, 's', 2)]
}
