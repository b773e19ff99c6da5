import ./game
import ./keys
import ./views/county_map { CountyMap }
import ./views/day { Day }
import ./views/diary { Diary }
import ./views/handlebars { Handlebars }
import ./views/night { Night }

view Page() {
  <div class="page light" on.keydown={keys.press(event)}>
    <header>
      <img src="/onion.svg" alt="" width="44" height="44"/>
      <hgroup>
        <h1>"The Onion Seller’s Round"</h1>
        <p>"Sell a letter a day. Spell a word every night. Get home with one onion."</p>
      </hgroup>
      <span>"Map {game.number}"</span>
    </header>
    <main>
      <div class="sheet play">
        <Handlebars/>
        <Turn/>
      </div>
      <div class="sheet atlas"><CountyMap/></div>
      <div class="diaries"><Diary class="sheet own" title="Diary" round={game.round}/></div>
    </main>
  </div>
}

view Turn() {
  <section class="turn" aria-label="Your turn" tabindex="-1">
    if game.evening is some(evening) { <Night evening={evening}/> } else { <Day/> }
    <p class="remark" role="status">{game.remark}</p>
  </section>
}
