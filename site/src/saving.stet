// Keeps the player's progress in the browser.
import storage
import ./rules/almanac { Puzzle }
import ./rules/progress { Progress }
import ./rules/round { Round }

live saved = storage.slot("onion-rounds", List<Progress>())

pub live played = @saved.value

pub fn save(puzzle: Puzzle, round: Round) {
  @saved.change(all => progress.record(edit all, puzzle, round))
}
