import extra/sortable { Sortable }
import ../game
import ../rules/hanging { Hanging }
import ../rules/words
import ../tonight
import ../wording { capital }
import ./portrait { Mood, Portrait }

pub view Handlebars() {
  <div class="handlebars">
    <Portrait is_night={game.evening is not none} mood={mood()}/>
    if game.evening is some(evening) {
      <LooseOnions hanging={evening.hanging}/>
    } else {
      <div class="onions" role="img" aria-label="The onions spell {game.round.word()}">
        for onion in Hanging(game.round.word()).onions {
          <div class="hook"><Bulb letter={onion.letter}/></div>
        }
      </div>
    }
  </div>
}

fn mood() -> Mood {
  if game.evening is some(evening) {
    return if words.is_word(evening.hanging.word()) { :delighted } else { :thinking }
  }

  if game.round.is_complete() { :delighted } else if game.is_stranded { :worried } else { :content }
}

// The next letter often slides under the finger, so two quick taps in one place both have to count.
view LooseOnions(hanging: Hanging) {
  <Sortable
    class="onions"
    label="Onions"
    flow={:across}
    items={hanging.onions}
    id={onion => onion.id}
    name={onion => capital(onion.letter)}
    on.move={tonight.move_onion(value.id, value.to.index)}
  >
    view row(onion) {
      <div
        class="hook"
        class.waiting={hanging.picked > 0 and not hanging.is_picked(onion.id)}
        class.glowing={words.is_word(hanging.word())}
        role="presentation"
        data-allow-double-press=""
        on.click={tonight.toggle_onion(onion.id)}
      >
        <Bulb letter={onion.letter}/>
      </div>
    }
  </Sortable>
}

// An onion's color goes by its letter, so that it keeps it from one night to the next.
view Bulb(letter: u8) {
  <svg class="bulb skin-{letter % 3}" viewBox="0 0 52 92" aria-hidden="true">
    <path class="twine" d="M22 1v11M26 1v11M30 1v11M26 12q-3 6 0 10t0 12"/>
    <path class="roots" d="M26 82l-5 7m5-7v8m0-8l5 7"/>
    <path
      class="skin"
      d="M23 30l-3-8 6 3 6-3-3 8c2 11 22 12 22 32 0 15-13 22-25 22S1 77 1 62c0-20 20-21 22-32z"
    />
    <path class="veins" d="M23 37C6 50 5 70 17 81M29 37c17 13 18 33 6 44"/>
    <text x="26" y="72">{capital(letter)}</text>
  </svg>
}
