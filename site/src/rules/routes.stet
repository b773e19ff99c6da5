// A map's plan as it's saved. A route is the whole way from Home, with the round's own sales in
// front, so it can't be mistaken for a plan that starts somewhere else.
import json { Json }
import ./almanac { MapNumber }
import ./plan { Plan, undone_sales_go_in_front }
import ./position { Sale }
import ./round { Round }

pub data Route { map: MapNumber, sales: List<Sale> }
pub Route is Json

pub fn Route.of(map: MapNumber, plan: Plan) -> Route {
  claim result.map == map and result.plan(plan.round).sales() == plan.sales()

  if plan.stops.is_empty() { return Route { map, sales: [] } }
  proof undone_sales_go_in_front(plan, plan.round)
  Route { map, sales: plan.route() }
}

// A saved plan is pencilled again, so it only gets as far as the rules allow.
pub fn Route.plan(self, round: Round) -> Plan {
  claim identical(result.round, round)
  claim if @sales.is_empty() { result.stops.is_empty() }

  Plan.along(round, @sales)
}

// Carries the plan through a move, which turned the round `before` into `round`.
pub fn Route.after_move(self, before: Round, round: Round) -> Route {
  claim result.map == @map
  claim result.plan(round).sales() == @plan(before).after_move(round).sales()

  // However far a round is turned back, no later sale is lost, whether ridden or pencilled.
  spec is_turned_back =
    identical(round.county, before.county) and round.stops.is_prefix_of(before.stops)
  claim if is_turned_back and not round.is_home {
    undone = before.stops[round.stops.size..].map(stop => stop.sale)
    result.plan(round).sales() == undone + @plan(before).sales()
  }

  proof if is_turned_back and not round.is_home { undone_sales_go_in_front(@plan(before), round) }
  Route.of(@map, @plan(before).after_move(round))
}

// The browser keeps every map's route in one list, as JSON.
pub proof fn saved_text_reads_back(routes: List<Route>) {
  claim json.try_decode<List<Route>>(json.encode(routes)) == some(routes)
}
