// By day, the player chooses a village and a letter to sell there.
import icons { Icon }
import ../game
import ../moves
import ../pencilling
import ../rules/county { home }
import ../rules/plan { Plan }
import ../rules/position { Position, Sale }
import ../sight
import ./sale_button { SaleButton }

pub view Day() {
  live place_name = game.county.name_of(game.position.place)

  <header>
    <h2 id={sight.day_id} tabindex="-1">
      if game.is_stranded {
        "Stranded at {@place_name}"
      } else {
        "Day {game.round.stops.size + 1}: leaving {@place_name}"
      }
    </h2>
    <button aria-pressed={game.is_pencilling} on.click={pencilling.toggle()}>
      <Icon name={icons.pencil}/>"Plan"
    </button>
  </header>
  if game.is_pencilling {
    <p class="prompt">{pencil_prompt(game.plan)}</p>
    if game.plan.can_add_more() { <Signpost from={game.plan.end()} verb="Pencil"/> }
  } else {
    <p class="prompt">
      {prompt(game.can_sell_more, game.round.can_ride_home(), game.round.word().size)}
    </p>
    if game.can_sell_more { <Signpost from={game.position} verb="Sell"/> }
  }
  if not game.plan.stops.is_empty() { <PlanButtons/> }
  <Buttons/>
}

table prompt(can_sell: Bool, can_ride_home: Bool, onions: Int) -> Str {
  true  | _     | _ => "Choose a sale that leaves the makings of a word."
  false | true  | 1 => "The last onion is for the soup, and home is just down the road."
  false | true  | _ => "No sale down the road would leave a word."
  false | false | 1 => "The last onion is for the soup, but no road from here leads straight home."
  false | false | _ => "No sale down the road would leave a word, and home is too far."
}

fn pencil_prompt(plan: Plan) -> Text {
  name = plan.round.county.name_of(plan.end().place)
  if not plan.can_add_more() { return "Nothing can be pencilled after {name}." }
  "Pencil in night {plan.night_of(plan.stops.size)}, down the road from {name}."
}

view PlanButtons() {
  <div class="row">
    <button on.click={pencilling.follow_plan()}><Icon name={icons.bike}/>"Follow the plan"</button>
    if game.is_pencilling {
      <button on.click={pencilling.rub_out()}><Icon name={icons.eraser}/>"Rub it out"</button>
    }
  </div>
}

view Buttons() {
  <div class="row">
    if game.round.can_ride_home() {
      is_early = game.round.word().size > 1
      <button class={if is_early { "ghost" } else { "primary" }} on.click={moves.ride_home()}>
        <Icon name={icons.house}/>
        if is_early { "Ride home early" } else { "Ride home" }
      </button>
    }
    if game.can_turn_back(:a_day) {
      <button
        class={if game.is_stranded { "primary" } else { "ghost" }}
        on.click={moves.turn_back(:a_day)}
      >
        <Icon name={icons.undo_2}/>"Turn back a day"
      </button>
    }
    if game.can_sell_more {
      <button class="ghost" on.click={moves.ask_the_way()}>
        <Icon name={icons.signpost}/>"Ask the way"
      </button>
    }
    if game.is_stranded {
      <button class="ghost" on.click={moves.turn_back(:to_start)}>
        <Icon name={icons.rotate_ccw}/>"Start again"
      </button>
    }
  </div>
}

view Signpost(from: Position, verb: Str) {
  <ul class="signpost" aria-label="Villages down the road">
    for village in game.county.roads_from(from.place) {
      if village == home or from.sold_to.has(village) { continue }
      <li>
        <span class="arm">{game.county.name_of(village)}</span>
        for offer in game.county.offers_at(village) key offer.letter {
          sale = Sale { village, offer }
          <SaleButton class="sale" sale={sale} verb={verb} disabled={not moves.is_on_offer(sale)}/>
        }
      </li>
    }
  </ul>
}
