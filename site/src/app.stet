import ./game
import ./views/county_map { CountyMap }
import ./views/handlebars { Handlebars }

view Page() {
  <div class="page light">
    <header>
      <img src="/onion.svg" alt="" width="44" height="44"/>
      <hgroup>
        <h1>"The Onion Seller’s Round"</h1>
        <p>"Sell a letter a day. Spell a word every night. Get home with one onion."</p>
      </hgroup>
      <span>"Map {game.number}"</span>
    </header>
    <main>
      <div class="sheet play"><Handlebars/></div>
      <div class="sheet atlas"><CountyMap/></div>
    </main>
  </div>
}
