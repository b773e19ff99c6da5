import ../game
import ../rules/county { Offer, home }
import ../wording { capital, listed }
import ./geography { point_of, road_path }
import ./scenery { Bicycle, Countryside, Farmhouse, Skyline }

pub view CountyMap() {
  live seller = point_of(game.number, game.round.position().place)

  <svg class="map" viewBox="0 0 {geography.width} {geography.height}" role="group" aria-label="Map">
    <Countryside map={game.number}/>
    <Roads/>
    for place in 0..game.county.places.size { <Village place={place}/> }
    <g class="seller" style.translate="{@seller.x + 60}px {@seller.y - 40}px"><Bicycle/></g>
  </svg>
}

view Roads() {
  for from, place in game.county.places key from {
    for to in place.roads if from < to {
      <path class="verge" d={road_path(game.number, from, to)}/>
      <path class="road" d={road_path(game.number, from, to)}/>
    }
  }
}

view Village(place: Int) {
  live at = point_of(game.number, place)
  live village = game.county.places[place]

  <g
    class="village"
    class.home={place == home}
    transform="translate({@at.x} {@at.y})"
    role="img"
    aria-label={description(place)}
    data-place={place}
  >
    if place == home { <Farmhouse/> } else { <Skyline style={@village.name.size + place}/> }
    <rect class="nameplate" x="-68" y="-13" width="136" height="26" rx="5"/>
    <text class="name" y="6">{@village.name}</text>
    for slot, offer in @village.offers key slot {
      <g transform="translate({(slot - 1) * 54} 33)"><PriceTag offer={offer}/></g>
    }
  </g>
}

view PriceTag(offer: Offer) {
  <g class="tag">
    <rect x="-25" y="-17" width="50" height="34" rx="8"/>
    <text y="8">
      <tspan class="letter">{capital(offer.letter)}</tspan>
      <tspan class="price">" {offer.price}p"</tspan>
    </text>
  </g>
}

// All that the drawing says about a place, for someone who can't see it.
fn description(place: Int) -> Text {
  village = game.county.places[place]
  roads = listed(village.roads.map(other => game.county.places[other].name))
  if place == home { return "Home. Roads to {roads}." }
  offers = listed(village.offers.map(offer => "{capital(offer.letter)} for {offer.price}p"))
  "{village.name} buys {offers}. Roads to {roads}."
}
