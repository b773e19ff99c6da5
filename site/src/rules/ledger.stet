// A tab shows what the browser has stored, with a draft laid over each map where it has unsaved
// changes. So a save that failed can be made later, beside whatever other tabs have saved.
import ./almanac { MapNumber }
import ./progress { Progress }
import ./saves { MapSave, Saves }

// A draft is overtaken if another tab has saved on its map since this one last played there.
data Draft { save: MapSave, is_overtaken: Bool = false }

pub type Ledger { stored: Saves, drafts: Map<MapNumber, Draft> = Map() }
  claim every map, draft in @drafts { draft.save.map() == map }

pub fn Ledger.new(take stored: Saves) -> Ledger { Ledger { stored } }

// What this tab shows on a map.
spec fn Ledger.on(self, map: MapNumber) -> MapSave { @drafts.get(map)?.save else @stored.on(map) }

// What its next save writes there. An overtaken round could cost the other tab its plan, so only
// its score is due.
spec fn Ledger.due_on(self, map: MapNumber) -> MapSave {
  is_overtaken = @drafts.get(map)?.is_overtaken else false
  theirs = @stored.on(map)
  if is_overtaken {
    MapSave { ..theirs, progress: Progress { ..theirs.progress, score: @on(map).progress.score } }
  } else {
    @on(map)
  }
}

pub fn Ledger.shown(self) -> Saves {
  claim every map: MapNumber { result.on(map) == @on(map) }

  var saves = copy @stored
  for _, draft in @drafts { saves.put(draft.save) }
  saves
}

pub fn Ledger.to_store(self) -> Saves {
  claim every map: MapNumber { result.on(map) == @due_on(map) }

  var saves = copy @stored
  for map, draft in @drafts {
    var due = if draft.is_overtaken { @stored.on(map) } else { copy draft.save }
    due.progress.score = draft.save.progress.score
    saves.put(due)
  }

  saves
}

// Notes what a move or a stroke has left on its map.
pub fn Ledger.note(edit self, save: MapSave) {
  claim @on(save.map()) == save and @due_on(save.map()) == save
  claim every other: MapNumber {
    other == save.map()
      or (@on(other) == (old self).on(other) and @due_on(other) == (old self).due_on(other))
  }

  // The last map to be played goes first under "Maps".
  @drafts.retain((other, _) => other != save.map())
  @drafts[save.map()] = Draft { save }
}

// Takes in what the browser has now, after a save by this tab or by another.
pub fn Ledger.take_in(edit self, stored: Saves) {
  spec before = old self
  claim @stored == stored

  // A round that another tab has saved stands: this tab shows it, and won't write over it.
  claim every map: MapNumber {
    if stored.progress_on(map) is some(theirs)
        and not theirs.has_round_of(before.stored.on(map).progress) {
      @on(map).progress.has_round_of(theirs) and @due_on(map).progress.has_round_of(theirs)
    }
  }

  // So does a plan that another tab has saved, or has rubbed out.
  claim every map: MapNumber {
    if stored.route_on(map) is some(theirs) and theirs != before.stored.on(map).route {
      @on(map).route == theirs and @due_on(map).route == theirs
    }
  }

  // This tab's next save won't lower a score that's stored.
  claim every map: MapNumber {
    @due_on(map).progress.best() >= stored.on(map).progress.best()
  }

  // No other tab's save lowers a score that this tab has yet to save.
  claim every map: MapNumber {
    if before.drafts.has(map) {
      @due_on(map).progress.best() >= before.on(map).progress.best()
    }
  }

  // On a map where this tab has nothing to save, it just follows what's stored.
  claim every map: MapNumber {
    if not before.drafts.has(map) { @due_on(map) == stored.on(map) and not @drafts.has(map) }
  }

  // A save on another map costs this tab nothing that it has yet to save.
  claim every map: MapNumber {
    (mine, due) = (before.on(map), before.due_on(map))
    if stored.on(map) == before.stored.on(map) {
      @on(map).progress.has_round_of(mine.progress)
        and @on(map).route == mine.route
        and @due_on(map).progress.has_round_of(due.progress)
        and @due_on(map).route == due.route
    }
  }

  // No stroke in another tab changes this one's round.
  claim every map: MapNumber {
    if stored.on(map).progress.has_round_of(before.stored.on(map).progress) {
      @on(map).progress.has_round_of(before.on(map).progress)
    }
  }

  var drafts = Map<MapNumber, Draft>()
  for map, _ in @drafts {
    invariant every other: MapNumber {
      drafts.get(other) == if _rest.has(other) { none } else { @draft_over(stored, other) }
    }

    if @draft_over(stored, map) is some(draft) { drafts[map] = draft }
  }

  @drafts = drafts
  @stored = stored
}

// What's left of a map's draft once the browser has `stored`, or none if there's nothing to save.
fn Ledger.draft_over(self, stored: Saves, map: MapNumber) -> Draft? {
  draft = try @drafts.get(map)
  (mine, was, now) = (draft.save, @stored.on(map), stored.on(map))

  // A change to just what the draft has may be this tab's own save. What has gone was cleared,
  // perhaps to make room, and wasn't saved by anyone.
  is_moved = stored.progress_on(map) is some(progress)
    and not progress.has_round_of(was.progress)
    and not progress.has_round_of(mine.progress)
  is_pencilled = stored.route_on(map) is some(route) and route != was.route and route != mine.route

  var save = if is_moved { copy now } else { copy mine }
  if is_pencilled { save.route = now.route }
  is_mine_higher = mine.progress.best() > now.progress.best()
  save.progress.score = if is_mine_higher { mine.progress.score } else { now.progress.score }
  if save == now { return none }
  Draft { save, is_overtaken: draft.is_overtaken or is_moved or is_pencilled }
}
