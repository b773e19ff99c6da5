// A map's round and score as they're saved, and how that round is taken up again.
import json { Json }
import ./almanac { MapNumber, Puzzle }
import ./round { Round, Stop }

// The most that the player has brought home. `possible` was the best on the day that they did, and
// may have risen since, so it's private and never shown. It's still saved because an older page,
// in a tab that's been left open, can't read any of the saved text without it.
pub type Score { pub readonly takings: Int, possible: Int }
pub Score is Json

pub data Progress {
  map: MapNumber,
  stops: List<Stop> = [],
  is_home: Bool = false,
  score: Score? = none,
}

pub Progress is Json

pub fn Progress.best(self) -> Int { @score?.takings else 0 }

pub fn Progress.has_round_of(self, other: Progress) -> Bool {
  @stops == other.stops and @is_home == other.is_home
}

// A saved round is played through again, so it only gets as far as the rules allow.
pub fn Progress.resume(self, puzzle: Puzzle) -> Round {
  claim puzzle.is_map_of(result)
  claim every left: Round {
    if puzzle.is_map_of(left) and left.stops == @stops and left.is_home == @is_home {
      result == left
    }
  }

  claim if @stops.is_empty() and not @is_home { result.stops.is_empty() and not result.is_home }

  var round = Round(puzzle.best.county)
  for night, stop in @stops {
    invariant round.stops == @stops[..night]

    round.stop_at(stop) catch _ { return round }
  }

  if @is_home { round.ride_home() }
  round
}

// The progress after a move, which led to this round.
pub fn Progress.after_move(self, puzzle: Puzzle, round: Round) -> Progress {
  claim result.map == @map
  claim if puzzle.is_map_of(round) { result.resume(puzzle) == round }

  // A score is only replaced by bringing more home.
  claim if round.is_home and round.takings() > (@score?.takings else 0) {
    result.score is some(best)
      and best.takings == round.takings()
      and best.possible == puzzle.best.takings()
  } else {
    result.score == @score
  }

  // However far the player turns back, the best takings aren't lost or lowered.
  claim if @score is some(was) { result.score is some(now) and now.takings >= was.takings }

  var progress = Progress { ..self, stops: round.stops, is_home: round.is_home }
  if round.is_home and round.takings() > @best() {
    progress.score = Score { takings: round.takings(), possible: puzzle.best.takings() }
  }

  progress
}

// The browser keeps every map's progress in one list, as JSON.
pub proof fn saved_text_reads_back(played: List<Progress>) {
  claim json.try_decode<List<Progress>>(json.encode(played)) == some(played)
}
