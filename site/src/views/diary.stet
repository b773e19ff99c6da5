// The diary lists a round's shrinking words and its takings, and turns back to any of its nights.
import fields
import icons { Icon }
import extra/data_table { column }
import ../game
import ../rules/round { Round }
import ../wording { capital }

data Entry { night: Int, place: Text, word: Text, sold: Text, takings: Text }
pub Entry is fields.Fields

const columns: List<data_table.Column> = [
  column("night", "Night", sortable: false),
  column("place", "Place", sortable: false),
  column("word", "Word", sortable: false, cell_class: "word"),
  column("sold", "Sold", sortable: false),
  column("takings", "Takings", sortable: false, numeric: true),
  data_table.actions_column("Turn back"),
]

fn entries(round: Round) -> List<Entry> {
  start = round.county.starting_word.upper_ascii()
  var lines: List<Entry> = [Entry { night: 0, place: "Home", word: start, sold: "", takings: "0p" }]
  var takings = 0
  for index, stop in round.stops {
    offer = stop.sale.offer
    takings += offer.price
    lines.push(Entry {
      night: index + 1,
      place: round.county.places[stop.sale.village].name,
      word: stop.word.upper_ascii(),
      sold: "{capital(offer.letter)} {offer.price}p",
      takings: "{takings}p",
    })
  }

  lines
}

pub view Diary(title: Str, round: Round, ...section) {
  live table = data_table.table(entries(round), entry => "{entry.night}", columns)

  <section class="diary" ...>
    <header>
      <h2>{title}</h2>
      <p>"Takings " <b>"{round.takings()}p"</b></p>
    </header>
    <data_table.Table table={@table} label={title} cards={false}>
      view cell(entry, field) {
        if field != "actions" {
          {@table.cell_text(entry, field)}
        } else if game.can_turn_back_to(entry.night) {
          <button
            class="ghost icon"
            aria-label="Turn back to here, night {entry.night}"
            data-tip="Turn back to here"
            data-tip-side="right"
            on.click={game.turn_back_to(entry.night)}
          >
            <Icon name={icons.undo_2}/>
          </button>
        }
      }
    </data_table.Table>
    if round.stops.is_empty() {
      <p class="blank">"Tyres pumped, beret on. Nothing sold yet."</p>
    }
  </section>
}
