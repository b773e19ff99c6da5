// What's remembered about each map that has been played, and how a round is taken up again.
import json { Json }
import ./almanac { MapNumber, Puzzle }
import ./round { Round, Stop }

// The most that the player has brought home. `possible` was the best on the day that they did, and
// may have risen since, so it's private and never shown. It's still saved because an older page,
// in a tab that's been left open, can't read any of the saved text without it.
pub type Score { pub readonly takings: Int, possible: Int }
pub Score is Json

pub data Progress {
  map: MapNumber,
  stops: List<Stop> = [],
  is_home: Bool = false,
  score: Score? = none,
}

pub Progress is Json

pub fn progress_on(played: [Progress], map: MapNumber) -> Progress? {
  played.first_where(progress => progress.map == map)
}

fn score_on(played: [Progress], map: MapNumber) -> Score? { progress_on(played, map)?.score }

// A saved round is played through again, so it only gets as far as the rules allow.
pub fn resume(played: [Progress], puzzle: Puzzle) -> Round {
  claim puzzle.is_map_of(result)
  claim if progress_on(played, puzzle.number) is some(saved) {
    every left: Round {
      if puzzle.is_map_of(left) and left.stops == saved.stops and left.is_home == saved.is_home {
        result == left
      }
    }
  } else {
    result.stops.is_empty() and not result.is_home
  }

  var round = Round(puzzle.best.county)
  progress = progress_on(played, puzzle.number) else return round
  for night, stop in progress.stops {
    invariant round.stops == progress.stops[..night]

    round.stop_at(stop) catch _ { return round }
  }

  if progress.is_home { round.ride_home() }
  round
}

// Whether another tab has saved a different round on this map.
pub fn has_moved_on(played: [Progress], puzzle: Puzzle, round: Round) -> Bool {
  progress_on(played, puzzle.number) is not none and resume(played, puzzle) != round
}

// Records a move, which turned the round `before` into `round`.
pub fn record(edit played: List<Progress>, puzzle: Puzzle, before: Round, round: Round) {
  // A saved round is only changed by a move that was made from that very round.
  spec is_behind =
    progress_on(old played, puzzle.number) is not none and resume(old played, puzzle) != before
  claim if is_behind { identical(played, old played) }
  claim if not is_behind and puzzle.is_map_of(round) { resume(played, puzzle) == round }

  // Playing one map never costs the player a round or a score on another.
  claim played.filter(other => other.map != puzzle.number)
    == (old played).filter(other => other.map != puzzle.number)
  claim every map: MapNumber {
    if map != puzzle.number { progress_on(played, map) == progress_on(old played, map) }
  }

  // A score is only replaced by bringing more home.
  spec earlier = score_on(old played, puzzle.number)
  claim if not is_behind and round.is_home and round.takings() > (earlier?.takings else 0) {
    score_on(played, puzzle.number) is some(best)
      and best.takings == round.takings()
      and best.possible == puzzle.best.takings()
  } else {
    score_on(played, puzzle.number) == earlier
  }

  // However far the player turns back, no map's best takings are lost or lowered.
  claim every map: MapNumber {
    if score_on(old played, map) is some(was) {
      score_on(played, map) is some(now) and now.takings >= was.takings
    }
  }

  if has_moved_on(played, puzzle, before) { return }
  map = puzzle.number
  var score = score_on(played, map)
  if round.is_home and round.takings() > (score?.takings else 0) {
    score = Score { takings: round.takings(), possible: puzzle.best.takings() }
  }

  played.retain(other => other.map != map)
  played.insert(0, Progress { map, stops: round.stops, is_home: round.is_home, score })
}

// The browser keeps the list as JSON.
pub proof fn saved_text_reads_back(played: List<Progress>) {
  claim json.try_decode<List<Progress>>(json.encode(played)) == some(played)
}
