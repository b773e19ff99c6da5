import icons { Icon }
import site
import widgets/dialog
import widgets/toasts
import widgets/tooltips
import ./game
import ./keys
import ./remarks
import ./saving
import ./sight
import ./views/county_map { CountyMap }
import ./views/day { Day }
import ./views/diary { Diary }
import ./views/handlebars { Handlebars }
import ./views/help { Help }
import ./views/homecoming { Homecoming }
import ./views/map_chooser { MapChooser }
import ./views/night { Night }
import ./views/plan_sheet { LastStop, PlanSheet }

const config = site.Config { base: "./" }

// No handler can go around the proved way of recording a round, or a plan.
claim never uses Storage.set except [saving.save_move, saving.save_stroke]

view Page() {
  <div class="page light" on.keydown={keys.press(event)}>
    <header>
      <img src="onion.svg" alt="" width="44" height="44"/>
      <hgroup>
        <h1>"The Onion Seller’s Round"</h1>
        <p>"Sell a letter a day. Spell a word every night. Get home with one onion."</p>
      </hgroup>
      <Menu/>
    </header>
    <main class.pencilling={game.is_pencilling} class.finished={game.round.is_home}>
      <div class="sheet play">
        <Handlebars/>
        <Turn/>
      </div>
      <div class="sheet atlas">
        <CountyMap/>
        if game.is_pencilling { <LastStop/> }
      </div>
      <div class="journal">
        if game.is_pencilling or not game.plan.stops.is_empty() { <PlanSheet class="sheet"/> }
        <Diary
          class="sheet"
          title={if game.is_showing_best { "The best round" } else { "Diary" }}
          round={game.shown_round}
        />
      </div>
    </main>
    <dialog.ConfirmDialog/>
    <toasts.ToastList dismiss_label="Close"/>
    <tooltips.Tooltips/>
  </div>
}

view Menu() {
  var is_choosing = false
  var is_helping = false

  <div class="row">
    <button id="maps" on.click={@is_choosing = true}>
      <Icon name={icons.map}/>"Map {game.number}"
    </button>
    <button on.click={@is_helping = true}><Icon name={icons.book_open}/>"How to play"</button>
  </div>
  if @is_helping { <Help on.close={@is_helping = false}/> }
  if @is_choosing { <MapChooser on.close={@is_choosing = false}/> }
}

view Turn() {
  <section id={sight.turn_id} class="turn" aria-label="Your turn" tabindex="-1">
    if game.evening is some(evening) {
      <Night evening={evening}/>
    } else if game.round.is_home {
      <Homecoming/>
    } else {
      <Day/>
    }
    <p id={sight.remark_id} class="remark" role="status">{remarks.text}</p>
  </section>
}
