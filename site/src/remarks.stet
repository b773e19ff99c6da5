// The line under the day or the night that answers the player, and all that it can say.
import ./advice
import ./rules/play { Hint }
import ./rules/round { Round }
import ./wording { capital }

pub type Remark =
  | leaves_no_word(letter: u8)
  | directions(Round)
  | none_left(letter: u8)
  | hint(Hint)
  | not_a_word(Text)
  | round_moved_on
  | stroke_dropped

pub var text = ""

pub fn say(remark: Remark) { @text = worded(remark) }

pub fn clear() { @text = "" }

fn worded(remark: Remark) -> Text {
  match remark {
    :leaves_no_word(letter) =>
      "Without that {capital(letter)}, the rest spell nothing in the word book."
    :directions(round) => advice.directions(round)
    :none_left(letter) => "There’s no {capital(letter)} left to pick."
    :hint(hint) if hint.is_whole_word => "One word is {hint.start.upper_ascii()}."
    :hint(hint) => "One word begins with {hint.start.upper_ascii()}."
    :not_a_word(word) => "{word.upper_ascii()} isn’t in the word book."
    :round_moved_on => "This round has moved on in another tab."
    :stroke_dropped => "This plan has changed in another tab, so that stroke wasn’t kept."
  }
}
