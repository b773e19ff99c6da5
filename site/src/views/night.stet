// At night, the player hangs the onions that are left in a word.
import icons { Icon }
import ../game
import ../rules/play { Evening }
import ../rules/words
import ../sight
import ../tonight
import ../wording { capital }

pub view Night(evening: Evening) {
  live offer = evening.sale.offer
  live choices = words.spelled_by(words.letters_of(evening.hanging.word()))

  <h2>"Night {game.round.stops.size + 1} at {game.county.name_of(evening.sale.village)}"</h2>
  <p class="prompt">
    "The {capital(@offer.letter)} fetched {@offer.price}p. "
    if evening.hanging.onions.size == 1 {
      "The last onion is a word by itself."
    } else {
      "The rest make {@choices.size.with_noun("word", "words")}. Type, tap or drag them into order."
    }
  </p>
  <div class="row">
    <button id={sight.write_id} class="primary" autofocus on.click={tonight.write_word()}>
      <Icon name={icons.pen_line}/>"Write it in the diary"
    </button>
  </div>
  <div class="row">
    <button class="ghost" on.click={tonight.cancel_sale()}>
      <Icon name={icons.undo_2}/>"Undo the sale"
    </button>
    <button class="ghost" on.click={tonight.shuffle_onions()}>
      <Icon name={icons.shuffle}/>"Shuffle"
    </button>
    <button class="ghost" on.click={tonight.reveal_letter()}>
      <Icon name={icons.lightbulb}/>"Hint"
    </button>
  </div>
}
