// The plan, written out stop by stop, with how far it leaves the seller from Home.
import fields
import extra/data_table { column }
import ../game
import ../rules/homeward
import ../rules/plan { Plan }
import ../rules/position { Sale }
import ../wording { capital, price_tag }
import ./ruled_sheet { RuledSheet }
import ./sale_button { SaleButton }

data PlanLine {
  night: Int,
  village: Int,
  village_name: Text,
  sale: Text,
  letters: Text,
  takings: Text,
}

pub PlanLine is fields.Fields

const columns: List<data_table.Column> = [
  column("night", "Night", sortable: false),
  column("village_name", "Village", sortable: false),
  column("sale", "Sell", sortable: false),
  column("letters", "Left", sortable: false, cell_class: "word"),
  column("takings", "Takings", sortable: false, numeric: true),
]

fn lines(plan: Plan) -> List<PlanLine> {
  List.filled_by(plan.stops.size, at => {
    stop = plan.stops[at]
    PlanLine {
      night: plan.night_of(at),
      village: stop.sale.village,
      village_name: plan.round.county.name_of(stop.sale.village),
      sale: price_tag(stop.sale.offer),
      letters: stop.letters.map(capital).join(""),
      takings: "{plan.takings_after(at + 1)}p",
    }
  })
}

pub view PlanSheet(...section) {
  live table = data_table.table(lines(game.plan), line => line.village_name, columns)

  <RuledSheet class="plan" aria-label="In pencil" tabindex="-1" ...>
    <h2>"In pencil"</h2>
    if game.plan.stops.is_empty() {
      <p>"Nothing is pencilled yet."</p>
    } else {
      <data_table.Table table={@table} label="Pencilled stops" cards={false}>
        view cell(line, field) {
          if field == "village_name" {
            <span class="stop">
              <span class="place">{line.village_name}</span>
              if game.is_pencilling { <Tags village={line.village}/> }
            </span>
          } else {
            {@table.cell_text(line, field)}
          }
        }
      </data_table.Table>
    }
    <WayHome/>
  </RuledSheet>
}

// This goes under the map, since the list may be out of sight while the player is pencilling.
pub view LastStop() {
  <div class="last-stop" role="status">
    <p>
      if lines(game.plan).last() is some(line) {
        "Night {line.night}: {line.sale} at {line.village_name}, leaving "
        <b class="letters">{line.letters}</b>
        " and {line.takings}."
      } else {
        "Choose a gold tag to pencil it in."
      }
    </p>
    " "
    <WayHome/>
  </div>
}

// A pencilled village's price tags, which the keyboard can't reach on the map.
view Tags(village: Int) {
  <span class="tags">
    for offer in game.county.offers_at(village) key offer.letter {
      sale = Sale { village, offer }
      is_pencilled = game.plan.sales().has(sale)
      <SaleButton
        class="sale"
        class.pencilled={is_pencilled}
        sale={sale}
        verb={if is_pencilled { "Rub out" } else { "Swap to" }}
        disabled={not game.plan.can_choose(sale)}
      />
    }
  </span>
}

view WayHome() {
  match homeward.outlook(game.county, game.plan.end()) {
    :within_reach(0) => {}
    :within_reach(roads) => <p class="way-home">"{distance(roads)}."</p>
    :too_few_onions(roads) => <p class="way-home warning">
      "{distance(roads)}, with too few onions to get there."
    </p>
    :no_way => <p class="way-home warning">"There’s no way home from there."</p>
  }
}

fn distance(roads: Int) -> Text { "Home is {roads.with_noun("road", "roads")} away" }
