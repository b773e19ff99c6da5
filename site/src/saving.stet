// Keeps the player's progress in the browser.
import storage
import ./rules/play { Play }
import ./rules/progress { Progress }
import ./rules/round { Round }

live saved = storage.slot("onion-rounds", List<Progress>())

pub live played = @saved.value

pub fn save(before: Round, play: Play) {
  @saved.change(all => progress.record(edit all, play.puzzle, before, play.round))
}
