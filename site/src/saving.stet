// Keeps the player's progress in the browser.
import storage
import ./rules/play { Play }
import ./rules/progress { Progress }

live saved = storage.slot("onion-rounds", List<Progress>())

pub live played = @saved.value

pub fn save(play: Play) {
  @saved.change(all => progress.record(edit all, play.puzzle, play.round))
}
