// How each map's plan is remembered. It's saved as the whole way from Home, with the round's own
// sales in front, so it can't be mistaken for a plan that starts somewhere else.
import json { Json }
import ./almanac { MapNumber }
import ./plan { Plan, undone_sales_go_in_front }
import ./position { Sale }
import ./round { Round }

pub data Route { map: MapNumber, sales: List<Sale> }
pub Route is Json

pub fn route_on(routes: [Route], map: MapNumber) -> List<Sale> {
  routes.first_where(route => route.map == map)?.sales else []
}

// A saved plan is pencilled again, so it only gets as far as the rules allow.
pub fn plan_on(routes: [Route], map: MapNumber, round: Round) -> Plan {
  claim identical(result.round, round)
  claim if routes.all(route => route.map != map) { result.stops.is_empty() }

  Plan.along(round, route_on(routes, map))
}

spec fn has_same_others(routes: [Route], earlier: [Route], map: MapNumber) -> Bool {
  routes.filter(other => other.map != map) == earlier.filter(other => other.map != map)
}

fn keep(edit routes: List<Route>, map: MapNumber, plan: Plan) {
  claim plan_on(routes, map, plan.round).sales() == plan.sales()
  claim has_same_others(routes, old routes, map)

  routes.retain(other => other.map != map)
  if plan.stops.is_empty() { return }
  routes.insert(0, Route { map, sales: plan.route() })
  proof undone_sales_go_in_front(plan, plan.round)
}

// Records a stroke of the pencil, which turned the plan `before` into `plan`.
pub fn record_stroke(edit routes: List<Route>, map: MapNumber, before: Plan, plan: Plan) {
  // A saved plan is only changed by a stroke that was made on that very plan.
  claim if plan_on(old routes, map, before.round) == before {
    plan_on(routes, map, plan.round).sales() == plan.sales()
  } else {
    identical(routes, old routes)
  }

  claim has_same_others(routes, old routes, map)

  if plan_on(routes, map, before.round) == before { keep(edit routes, map, plan) }
}

// Carries the saved plan through a move, which turned the round `before` into `round`.
pub fn record_move(edit routes: List<Route>, map: MapNumber, before: Round, round: Round) {
  claim plan_on(routes, map, round).sales()
    == plan_on(old routes, map, before).after_move(round).sales()
  claim has_same_others(routes, old routes, map)

  // However far a round is turned back, no later sale is lost, whether ridden or pencilled.
  spec is_turned_back =
    identical(round.county, before.county) and round.stops.is_prefix_of(before.stops)
  claim if is_turned_back and not round.is_home {
    undone = before.stops[round.stops.size..].map(stop => stop.sale)
    plan_on(routes, map, round).sales() == undone + plan_on(old routes, map, before).sales()
  }

  plan = plan_on(routes, map, before).after_move(round)
  proof if is_turned_back and not round.is_home {
    undone_sales_go_in_front(plan_on(routes, map, before), round)
  }

  keep(edit routes, map, plan)
}

// The browser keeps the list as JSON.
pub proof fn saved_text_reads_back(routes: List<Route>) {
  claim json.try_decode<List<Route>>(json.encode(routes)) == some(routes)
}
