// What the browser remembers about each map that has been played.
import json { Json }
import storage
import ./rules/almanac { MapNumber, Puzzle }
import ./rules/county { County }
import ./rules/round { Round, Stop }

// The most that the player has brought home, and the most that anyone could.
pub data Score { takings: Int, possible: Int }
pub Score is Json

pub data Progress {
  map: MapNumber,
  stops: List<Stop> = [],
  is_home: Bool = false,
  score: Score? = none,
}

pub Progress is Json

live saved = storage.slot("onion-rounds", List<Progress>())

pub live played = @saved.value

// A saved round is played through again, so it only gets as far as the rules allow.
pub fn resume(map: MapNumber, county: County) -> Round {
  var round = Round(county)
  progress = @played.first_where(other => other.map == map) else return round
  for stop in progress.stops {
    round.stop_at(stop) catch _ { return round }
  }

  if progress.is_home { round.ride_home() }
  round
}

pub fn save(map: MapNumber, puzzle: Puzzle, round: Round) {
  @saved.change(all => {
    var score = all.first_where(other => other.map == map)?.score
    if round.is_home and round.takings() > (score?.takings else 0) {
      score = Score { takings: round.takings(), possible: puzzle.best.takings() }
    }

    all.retain(other => other.map != map)
    all.insert(0, Progress { map, stops: round.stops, is_home: round.is_home, score })
  })
}
