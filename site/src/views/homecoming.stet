// The end of a round, where the takings are set beside the best possible.
import icons { Icon }
import ../game
import ../moves
import ../rules/almanac
import ../sight

pub view Homecoming() {
  live takings = game.round.takings()
  live best = game.puzzle.best.takings()

  <h2>
    if game.round.is_complete() {
      "Home, with one onion for the soup"
    } else {
      "Home early, with {game.round.word().size} onions"
    }
  </h2>
  <dl id={sight.takings_id}>
    <Purse label="Your takings" pence={@takings}/>
    <Purse label="Best possible" pence={@best}/>
  </dl>
  <p class="prompt">{verdict(@best - @takings)}</p>
  <div class="row">
    <button on.click={moves.turn_back(:to_start)}>
      <Icon name={icons.rotate_ccw}/>"Ride it again"
    </button>
    <button on.click={game.toggle_best()}>
      <Icon name={icons.route}/>
      if game.is_showing_best { "Show my round" } else { "Show the best round" }
    </button>
    <button class="primary" on.click={game.open_map(almanac.next_map(game.number))}>
      "Next map"
    </button>
  </div>
}

fn verdict(shortfall: Int) -> Text {
  match shortfall {
    0 => "Magnifique! No round on this map takes a penny more."
    1..=5 => "You know your onions. The best round takes just {shortfall}p more."
    else => "No need for tears, but there’s another {shortfall}p to be had."
  }
}

// An amount, with its pennies stacked in tens.
view Purse(label: Str, pence: Int) {
  <div>
    <dt>{label}</dt>
    <dd>
      "{pence}p"
      <svg viewBox="0 0 130 46" aria-hidden="true">
        for coin in 0..pence {
          <rect
            x={1 + coin / 10 * 16}
            y={41 - coin % 10 * 4}
            width="14"
            height="4"
            rx="2"
            style.animation-delay="{coin * 20}ms"
          />
        }
      </svg>
    </dd>
  </div>
}
