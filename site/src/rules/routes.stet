// How each map's plan is remembered. It's saved as the whole way from Home, with the round's own
// sales in front, so it can't be mistaken for a plan that starts somewhere else.
import json { Json }
import ./almanac { MapNumber }
import ./plan { Plan }
import ./position { Sale }
import ./round { Round }

pub data Route { map: MapNumber, sales: List<Sale> }
pub Route is Json

fn route_on(routes: [Route], map: MapNumber) -> List<Sale> {
  routes.first_where(route => route.map == map)?.sales else []
}

// A saved plan is pencilled again, so it only gets as far as the rules allow.
pub fn plan_on(routes: [Route], map: MapNumber, round: Round) -> Plan {
  Plan.along(round, route_on(routes, map))
}

fn keep(edit routes: List<Route>, map: MapNumber, plan: Plan) {
  routes.retain(other => other.map != map)
  if not plan.stops.is_empty() { routes.insert(0, Route { map, sales: plan.route() }) }
}

// Records a stroke of the pencil, which turned the plan `before` into `plan`.
pub fn record_stroke(edit routes: List<Route>, map: MapNumber, before: Plan, plan: Plan) {
  if plan_on(routes, map, before.round) == before { keep(edit routes, map, plan) }
}

// Carries the saved plan through a move, which turned the round `before` into `round`.
pub fn record_move(edit routes: List<Route>, map: MapNumber, before: Round, round: Round) {
  plan = plan_on(routes, map, before).after_move(round)
  keep(edit routes, map, plan)
}
