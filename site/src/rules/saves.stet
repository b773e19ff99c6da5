// All that's saved, on every map, and whether a tab's move or stroke can be added to it.
import ./almanac { MapNumber, Puzzle }
import ./plan { Plan }
import ./progress { Progress }
import ./round { Round }
import ./routes { Route }

// The browser's two texts, with the map that changed last at the front of each. A plan that's
// rubbed out leaves its list, so `planned` is none if there's no list, as when it's been cleared.
pub data Saves { played: List<Progress>, planned: List<Route>? }

// One map's part of them.
pub data MapSave { progress: Progress, route: Route } where progress.map == route.map

pub fn MapSave.map(self) -> MapNumber { @progress.map }

// These two are none if nothing has been saved, or it's been cleared since.
pub fn Saves.progress_on(self, map: MapNumber) -> Progress? {
  claim if result is some(found) { found.map == map and @played.has(found) }
  claim (result is none) == @played.all(other => other.map != map)

  @played.first_where(progress => progress.map == map)
}

pub fn Saves.route_on(self, map: MapNumber) -> Route? {
  claim (result is none) == (@planned is none)

  if @planned is not some(routes) { return none }
  routes.first_where(route => route.map == map) else Route { map, sales: [] }
}

// A map with nothing saved is at its start, with no plan.
pub fn Saves.on(self, map: MapNumber) -> MapSave {
  claim result.map() == map
  claim if @played.all(other => other.map != map) { result.progress == Progress { map } }
  claim if (@planned else []).all(other => other.map != map) { result.route.sales.is_empty() }

  MapSave {
    progress: @progress_on(map) else Progress { map },
    route: @route_on(map) else Route { map, sales: [] },
  }
}

// A list that already has its part is left as it is, so that it needn't be written.
pub fn Saves.put(edit self, save: MapSave) {
  spec map = save.map()
  claim @on(map) == save

  // Playing one map never costs the player a round, a score or a plan on another.
  claim every other: MapNumber { other == map or @on(other) == (old self).on(other) }
  claim @has_same_others(old self, map)

  was = @on(save.map())
  if save.progress != was.progress { @put_progress(save.progress) }
  if save.route != was.route { @put_route(save.route) }
}

// Both lists have the same lines for every map but this one, and in the same order.
spec fn Saves.has_same_others(self, earlier: Saves, map: MapNumber) -> Bool {
  @played.filter(other => other.map != map) == earlier.played.filter(other => other.map != map)
    and (@planned else []).filter(other => other.map != map)
      == (earlier.planned else []).filter(other => other.map != map)
}

fn Saves.put_progress(edit self, progress: Progress) {
  claim every map: MapNumber {
    @progress_on(map)
      == if map == progress.map { some(progress) } else { (old self).progress_on(map) }
  }

  claim @has_same_others(old self, progress.map)

  @played.retain(other => other.map != progress.map)
  @played.insert(0, progress)
}

fn Saves.put_route(edit self, route: Route) {
  claim every map: MapNumber {
    @on(map).route == if map == route.map { route } else { (old self).on(map).route }
  }

  claim @has_same_others(old self, route.map)

  var routes = @planned.take() else []
  routes.retain(other => other.map != route.map)
  if not route.sales.is_empty() { routes.insert(0, route) }
  @planned = routes
}

// Whether another tab has saved a different round on this map.
pub fn Saves.has_moved_on(self, puzzle: Puzzle, round: Round) -> Bool {
  @progress_on(puzzle.number) is some(saved) and saved.resume(puzzle) != round
}

// What becomes of a move or a stroke. Only one that's taken has anything to save. The other cases
// come up when a tab has missed another's save, which may happen to have been the very same change.
pub type Outcome = taken(MapSave) | already_saved | round_moved_on | plan_changed

// Judges a move, which turned the round `before` into `round`.
pub fn Saves.judge_move(self, puzzle: Puzzle, before: Round, round: Round) -> Outcome {
  spec was = @on(puzzle.number)

  // A saved round is only changed by a move that was made from that very round.
  spec is_behind = @progress_on(puzzle.number) is not none and was.progress.resume(puzzle) != before
  claim match result {
    :taken(save) => not is_behind
      and save.progress == was.progress.after_move(puzzle, round)
      and save.route == was.route.after_move(before, round)
    :already_saved => is_behind and was.progress.resume(puzzle) == round
    :round_moved_on => is_behind and was.progress.resume(puzzle) != round
    :plan_changed => false
  }

  if @has_moved_on(puzzle, before) {
    return if @has_moved_on(puzzle, round) { :round_moved_on } else { :already_saved }
  }

  MapSave { progress, route } = @on(puzzle.number)
  :taken(MapSave {
    progress: progress.after_move(puzzle, round),
    route: route.after_move(before, round),
  })
}

// Judges a stroke of the pencil, which turned the plan `before` into `plan`.
pub fn Saves.judge_stroke(self, puzzle: Puzzle, before: Plan, plan: Plan) -> Outcome {
  spec was = @on(puzzle.number)

  // A saved plan is only changed by a stroke that was made on that very plan, and from that round.
  spec is_behind =
    @progress_on(puzzle.number) is not none and was.progress.resume(puzzle) != before.round
  spec saved_plan = was.route.plan(before.round)
  claim match result {
    :taken(save) =>
      not is_behind and saved_plan == before and save.route.plan(plan.round).sales() == plan.sales()
    :already_saved => not is_behind and saved_plan != before and saved_plan == plan
    :plan_changed => not is_behind and saved_plan != before and saved_plan != plan
    :round_moved_on => is_behind
  }

  // Pencilling never changes a round or the best takings.
  claim if result is :taken(save) { save.progress == was.progress }

  if @has_moved_on(puzzle, before.round) { return :round_moved_on }
  MapSave { progress, route } = @on(puzzle.number)
  saved = route.plan(before.round)
  if saved != before {
    return if saved == plan { :already_saved } else { :plan_changed }
  }

  :taken(MapSave { progress, route: Route.of(puzzle.number, plan) })
}
