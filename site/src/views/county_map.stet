import ../game
import ../moves
import ../rules/county { home }
import ../rules/position { Sale }
import ../wording { capital, listed }
import ./geography { point_of, road_path }
import ./scenery { Bicycle, Countryside, Farmhouse, Skyline }

pub view CountyMap() {
  live ridden = places_ridden(game.sales, game.round.is_home)
  live planned = [game.position.place] + game.plan.sales().map(sale => sale.village)
  live seller = point_of(game.number, @ridden.last() else home)

  <svg
    class="map"
    class.best={game.is_showing_best}
    viewBox="0 0 {geography.width} {geography.height}"
    role="group"
    aria-label="Map"
  >
    <Countryside map={game.number}/>
    <Roads/>
    <g class="ridden"><Trail places={@ridden}/></g>
    <g class="dashed"><Trail places={@planned}/></g>
    // A player who traces a plan back to Home doesn't mean to end the round.
    <g
      role="presentation"
      class.open={game.round.can_ride_home() and not game.is_pencilling}
      on.click={if not game.is_pencilling { moves.ride_home() }}
    >
      <Village place={home}/>
    </g>
    for place in 1..game.county.places.size { <Village place={place}/> }
    <NightNumbers/>
    <g class="seller" style.translate="{@seller.x + 60}px {@seller.y - 40}px"><Bicycle/></g>
  </svg>
}

view Roads() {
  for from in 0..game.county.places.size {
    for to in game.county.roads_from(from) if from < to {
      <path class="verge" d={road_path(game.number, from, to)}/>
      <path class="road" d={road_path(game.number, from, to)}/>
    }
  }
}

fn places_ridden(sales: [Sale], is_home: Bool) -> List<Int> {
  var places = [home] + sales.map(sale => sale.village)
  if is_home { places.push(home) }
  places
}

// A line along the roads that join these places.
view Trail(places: [Int]) {
  for leg in 1..places.size {
    <path d={road_path(game.number, places[leg - 1], places[leg])} pathLength="1"/>
  }
}

// Until tonight's word is written, its village can be both ridden to and pencilled.
view NightNumbers() {
  for at, sale in game.sales key sale.village {
    <NightNumber village={sale.village} night={at + 1} shift={0}/>
  }
  for at, stop in game.plan.stops key stop.sale.village {
    (village, night) = (stop.sale.village, game.plan.night_of(at))
    is_tonight = game.evening?.sale.village == village
    if is_tonight and at == 0 { continue }
    <NightNumber
      village={village}
      night={night}
      shift={if is_tonight { 36 } else { 0 }}
      class="pencilled"
    />
  }
}

view NightNumber(village: Int, night: Int, shift: Int, ...g) {
  at = point_of(game.number, village)

  <g
    class="night-number"
    transform="translate({at.x - 54 + shift} {at.y - 32})"
    aria-hidden="true"
    data-village={village}
    ...
  >
    <circle r="17"/>
    <text y="9">"{night}"</text>
  </g>
}

view Village(place: Int) {
  live at = point_of(game.number, place)
  live name = game.county.name_of(place)

  <g
    class="village"
    class.home={place == home}
    transform="translate({@at.x} {@at.y})"
    role="img"
    aria-label={description(place)}
    data-place={place}
  >
    if place == home { <Farmhouse/> } else { <Skyline style={@name.size + place}/> }
    <rect class="nameplate" x="-68" y="-13" width="136" height="26" rx="5"/>
    <text class="name" y="6">{@name}</text>
    for slot, offer in game.county.offers_at(place) key slot {
      <g transform="translate({(slot - 1) * 54} 33)">
        <PriceTag sale={Sale { village: place, offer }}/>
      </g>
    }
  </g>
}

type TagState = sold | open | closed | later

fn state_of(sale: Sale) -> TagState {
  if game.sales.has(sale) { return :sold }
  if moves.is_on_offer(sale) { return :open }
  has_bought = game.sales.any(made => made.village == sale.village)
  if has_bought or not is_left(sale) { :closed } else { :later }
}

// With the pencil on, this goes by what the plan leaves for that village.
fn is_left(sale: Sale) -> Bool {
  if not game.is_pencilling { return game.on_handlebars.bytes.has(sale.offer.letter) }
  if game.plan.stop_in(sale.village) is not none { return game.plan.can_choose(sale) }
  game.plan.end().letters.has(sale.offer.letter)
}

// Tags are for the pointer. The keyboard has the same choices on the signpost and in the plan's
// list.
view PriceTag(sale: Sale) {
  offer = sale.offer

  <g
    class="tag {state_of(sale).name}"
    class.pencilled={game.plan.sales().has(sale)}
    class.choosable={game.is_pencilling and game.plan.can_choose(sale)}
    role="presentation"
    on.click={moves.choose_tag(sale)}
  >
    <rect x="-25" y="-17" width="50" height="34" rx="8"/>
    <text y="8">
      <tspan class="letter">{capital(offer.letter)}</tspan>
      <tspan class="price">" {offer.price}p"</tspan>
    </text>
  </g>
}

// All that the drawing says about a place, for someone who can't see it.
fn description(place: Int) -> Text {
  name = game.county.name_of(place)
  roads = listed(game.county.roads_from(place).map(other => Text(game.county.name_of(other))))
  if place == home { return "Home. Roads to {roads}." }
  if game.sales.find_where(sale => sale.village == place) is some(at) {
    return "{name} has already bought, on night {at + 1}."
  }

  offers =
    listed(game.county.offers_at(place).map(offer => "{capital(offer.letter)} for {offer.price}p"))
  told = "{name} buys {offers}. Roads to {roads}."
  at = game.plan.stop_in(place) else return told
  letter = capital(game.plan.stops[at].sale.offer.letter)
  "{told} {letter} is pencilled for night {game.plan.night_of(at)}."
}
