// A dialog for opening any map in the almanac, which also lists those that have been played.
import fields
import extra/data_table { column }
import widgets/dialog { Dialog }
import ../game
import ../rules/almanac { MapNumber, map_count }
import ../rules/progress { Progress }
import ../rules/reckoner
import ../saving

data MapLine { map: MapNumber, word: Text, result: Text }
pub MapLine is fields.Fields

const columns: List<data_table.Column> = [
  column("map", "Map"),
  column("word", "Onions"),
  column("result", "Your best", sortable: false),
]

fn line_for(progress: Progress) -> MapLine {
  best = reckoner.best_takings(progress.map)
  MapLine {
    map: progress.map,
    word: almanac.starting_word(progress.map).upper_ascii(),
    result: match progress.score {
      some(score) if score.takings == best => "{score.takings}p, perfect"
      some(score) => "{score.takings}p of {best}p"
      none => "Not home yet"
    },
  }
}

// The maps that have only a plan come before those that have been ridden.
fn lines() -> List<MapLine> {
  saves = saving.shown
  unridden = (saves.planned else []).filter(route => saves.progress_on(route.map) is none)
  (unridden.map(route => Progress { map: route.map }) + saves.played).map(line_for)
}

pub view MapChooser(on.close) {
  var wanted: MapNumber? = game.number
  live table = data_table.table(lines(), line => "{line.map}", columns, is_paged: false)

  fn open(map: MapNumber) {
    game.open_map(map)
    on.close()
  }

  <Dialog aria-label="Maps" on.close={on.close()}>
    <div class="stack chooser">
      <h2>"A map for every day of the year"</h2>
      <form on.submit={if @wanted is some(map) { open(map) }}>
        <label>
          "Map, from 1 to {map_count}" <input inputmode="numeric" required value={edit @wanted}/>
        </label>
        <button class="primary">"Open"</button>
        <button type="button" on.click={open(game.todays_number())}>"Today’s map"</button>
      </form>
      <data_table.Table
        table={@table}
        label="Maps that you’ve played"
        empty="The maps that you play will be listed here."
        cards={false}
        style.max-height="40vh"
      >
        view cell(line, field) {
          if field == "map" {
            <button class="link" on.click={open(line.map)}>"No. {line.map}"</button>
          } else {
            {@table.cell_text(line, field)}
          }
        }
      </data_table.Table>
      <button on.click={on.close()}>"Close"</button>
    </div>
  </Dialog>
}
