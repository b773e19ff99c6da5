// The diary lists a round's shrinking words and its takings, and turns back to any of its nights.
import fields
import icons { Icon }
import extra/data_table { column }
import ../game
import ../moves
import ../rules/round { Round }
import ../wording { price_tag }
import ./ruled_sheet { RuledSheet }

data DiaryLine { night: Int, place_name: Text, word: Text, sold: Text, takings: Text }
pub DiaryLine is fields.Fields

const columns: List<data_table.Column> = [
  column("night", "Night", sortable: false),
  column("place_name", "Place", sortable: false),
  column("word", "Word", sortable: false, cell_class: "word"),
  column("sold", "Sold", sortable: false),
  column("takings", "Takings", sortable: false, numeric: true),
  data_table.actions_column("Turn back"),
]

fn lines_of(round: Round) -> List<DiaryLine> {
  start = round.county.starting_word.upper_ascii()
  var lines: List<DiaryLine> = [
    DiaryLine { night: 0, place_name: "Home", word: start, sold: "", takings: "0p" },
  ]
  var takings = 0
  for index, stop in round.stops {
    offer = stop.sale.offer
    takings += offer.price
    lines.push(DiaryLine {
      night: index + 1,
      place_name: round.county.name_of(stop.sale.village),
      word: stop.word.upper_ascii(),
      sold: price_tag(offer),
      takings: "{takings}p",
    })
  }

  lines
}

pub view Diary(title: Str, round: Round, ...section) {
  live table = data_table.table(lines_of(round), line => "{line.night}", columns)

  <RuledSheet class="diary" ...>
    <header>
      <h2>{title}</h2>
      <p>"Takings " <b>"{round.takings()}p"</b></p>
    </header>
    <data_table.Table table={@table} label={title} cards={false}>
      view cell(line, field) {
        if field != "actions" {
          {@table.cell_text(line, field)}
        } else if game.can_turn_back(:to_night(line.night)) {
          <button
            class="ghost icon"
            aria-label="Turn back to here, night {line.night}"
            data-tip="Turn back to here"
            data-tip-side="right"
            on.click={moves.turn_back(:to_night(line.night))}
          >
            <Icon name={icons.undo_2}/>
          </button>
        }
      }
    </data_table.Table>
    if round.stops.is_empty() {
      <p class="blank">"Tyres pumped, beret on. Nothing sold yet."</p>
    }
  </RuledSheet>
}
