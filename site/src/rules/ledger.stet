// A tab shows what the browser has stored, with a draft laid over each map where it has unsaved
// changes. So a save that failed can be made later, beside whatever other tabs have saved.
import ./almanac { MapNumber }
import ./position { Sale }
import ./progress { Progress, Score }
import ./round { Stop }
import ./routes { Route }

pub data Saves { played: List<Progress> = [], planned: List<Route> = [] }

// All that's kept on one map.
data Entry { stops: List<Stop>, is_home: Bool, score: Score?, route: List<Sale> }

fn Entry.has_round_of(self, other: Entry) -> Bool {
  @stops == other.stops and @is_home == other.is_home
}

fn Entry.best(self) -> Int { @score?.takings else 0 }

fn Saves.on(self, map: MapNumber) -> Entry {
  ridden = progress.progress_on(@played, map) else Progress { map }
  route = routes.route_on(@planned, map)
  Entry { stops: ridden.stops, is_home: ridden.is_home, score: ridden.score, route }
}

// A list that already has its part of the entry is left as it is, so that it needn't be written.
fn Saves.put(edit self, map: MapNumber, entry: Entry) {
  claim @on(map) == entry
  claim every other: MapNumber { other == map or @on(other) == (old self).on(other) }

  Entry { stops, is_home, score, route } = entry
  was = @on(map)
  if not was.has_round_of(entry) or was.score != score {
    @played.retain(other => other.map != map)
    @played.insert(0, Progress { map, stops, is_home, score })
  }

  if was.route != route {
    @planned.retain(other => other.map != map)
    if not route.is_empty() { @planned.insert(0, Route { map, sales: route }) }
  }
}

// A draft is overtaken if another tab has saved on its map since this one last played there.
data Draft { entry: Entry, is_overtaken: Bool = false }

pub type Ledger { stored: Saves, drafts: Map<MapNumber, Draft> = Map() }

pub fn Ledger.new(take stored: Saves) -> Ledger { Ledger { stored } }

spec fn Ledger.on(self, map: MapNumber) -> Entry { @drafts.get(map)?.entry else @stored.on(map) }

// An overtaken round could cost the other tab its plan, so only its score is due to be stored.
spec fn Ledger.due_on(self, map: MapNumber) -> Entry {
  is_overtaken = @drafts.get(map)?.is_overtaken else false
  if is_overtaken { Entry { ..@stored.on(map), score: @on(map).score } } else { @on(map) }
}

pub fn Ledger.shown(self) -> Saves {
  claim every map: MapNumber { result.on(map) == @on(map) }

  var saves = copy @stored
  for map, draft in @drafts { saves.put(map, draft.entry) }
  saves
}

pub fn Ledger.to_store(self) -> Saves {
  claim every map: MapNumber { result.on(map) == @due_on(map) }

  var saves = copy @stored
  for map, draft in @drafts {
    theirs = Entry { ..@stored.on(map), score: draft.entry.score }
    saves.put(map, if draft.is_overtaken { theirs } else { draft.entry })
  }

  saves
}

// Notes what `saves` has on this map, after a move or a stroke there.
pub fn Ledger.note(edit self, map: MapNumber, saves: Saves) {
  claim @on(map) == saves.on(map) and @due_on(map) == saves.on(map)
  claim every other: MapNumber {
    other == map
      or (@on(other) == (old self).on(other) and @due_on(other) == (old self).due_on(other))
  }

  // The last map to be played goes first under "Maps".
  @drafts.retain((other, _) => other != map)
  @drafts[map] = Draft { entry: saves.on(map) }
}

// Takes in what the browser has now. `has_plans` is false if it has no text of plans at all.
pub fn Ledger.take_in(edit self, stored: Saves, has_plans: Bool) {
  claim @stored == stored

  // What another tab has saved stands. This tab shows it, and its next save won't write over it.
  claim every map: MapNumber {
    (was, now) = ((old @stored).on(map), stored.on(map))
    if stored.played.any(other => other.map == map) and not now.has_round_of(was) {
      @on(map).has_round_of(now) and @due_on(map).has_round_of(now)
    }
  }

  claim every map: MapNumber {
    (was, now) = ((old @stored).on(map), stored.on(map))
    if has_plans and now.route != was.route {
      @on(map).route == now.route and @due_on(map).route == now.route
    }
  }

  claim every map: MapNumber {
    @due_on(map).best() >= stored.on(map).best()
      and if not (old @drafts).has(map) { @due_on(map) == stored.on(map) and not @drafts.has(map) }
  }

  // A save on another map costs this tab nothing that it has yet to save.
  claim every map: MapNumber {
    (mine, due) = ((old self).on(map), (old self).due_on(map))
    if stored.on(map) == (old @stored).on(map) {
      @on(map).has_round_of(mine)
        and @on(map).route == mine.route
        and @due_on(map).has_round_of(due)
        and @due_on(map).route == due.route
    }
  }

  // No stroke in another tab changes this one's round, and no save there lowers an unsaved score.
  claim every map: MapNumber {
    if stored.on(map).has_round_of((old @stored).on(map)) {
      @on(map).has_round_of((old self).on(map))
    }
  }

  claim every map: MapNumber {
    if (old @drafts).has(map) { @due_on(map).best() >= (old self).on(map).best() }
  }

  var drafts = Map<MapNumber, Draft>()
  for map, _ in @drafts {
    invariant every other: MapNumber {
      drafts.get(other)
        == if _rest.has(other) { none } else { @draft_over(stored, other, has_plans) }
    }

    if @draft_over(stored, map, has_plans) is some(draft) { drafts[map] = draft }
  }

  @drafts = drafts
  @stored = stored
}

// What's left of a map's draft once the browser has `stored`, or none if there's nothing to save.
fn Ledger.draft_over(self, stored: Saves, map: MapNumber, has_plans: Bool) -> Draft? {
  draft = try @drafts.get(map)
  (mine, was, now) = (draft.entry, @stored.on(map), stored.on(map))

  // A change to just what the draft has may be this tab's own save. A round or a text that has gone
  // was cleared, perhaps to make room, and wasn't saved by anyone.
  has_round = progress.progress_on(stored.played, map) is not none
  is_moved = has_round and not now.has_round_of(was) and not now.has_round_of(mine)
  is_pencilled = has_plans and now.route != was.route and now.route != mine.route

  var entry = if is_moved { copy now } else { copy mine }
  if is_pencilled { entry.route = now.route }
  entry.score = if mine.best() > now.best() { mine.score } else { now.score }
  if entry == now { return none }
  Draft { entry, is_overtaken: draft.is_overtaken or is_moved or is_pencilled }
}
