// By day, the player chooses a village and a letter to sell there.
import icons { Icon }
import ../game
import ../rules/county { home }
import ../rules/position { Sale }
import ../wording { capital }

pub view Day() {
  live can_sell = game.position.can_sell_more(game.county)

  <h2>"Day {game.round.stops.size + 1}: leaving {game.county.places[game.position.place].name}"</h2>
  <p class="prompt">{prompt(@can_sell)}</p>
  if @can_sell { <Signpost/> }
  <div class="row">
    if not game.round.stops.is_empty() {
      <button class="ghost" on.click={game.turn_back()}>
        <Icon name={icons.undo_2}/>"Turn back a day"
      </button>
    }
  </div>
}

fn prompt(can_sell: Bool) -> Text {
  if can_sell {
    return "Choose a sale down the road. The onions that are left must make a word."
  }

  if game.position.letters.size == 1 { return "The last onion is for the soup." }
  "No sale down the road would leave a word."
}

view Signpost() {
  <ul class="signpost" aria-label="Villages down the road">
    for village in game.county.roads_from(game.position.place) {
      if village == home or game.position.sold_to.has(village) { continue }
      name = game.county.places[village].name
      <li>
        <span class="arm">{name}</span>
        for offer in game.county.offers_at(village) key offer.letter {
          sale = Sale { village, offer }
          <button
            aria-label="Sell {capital(offer.letter)} at {name} for {offer.price}p"
            disabled={not game.can_try(sale)}
            on.click={game.sell(sale)}
          >
            <b>{capital(offer.letter)}</b>
            " {offer.price}p"
          </button>
        }
      </li>
    }
  </ul>
}
