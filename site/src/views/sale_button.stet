import ../game
import ../moves
import ../rules/position { Sale }
import ../wording { capital }

// A price tag as a button, on the signpost or in the plan. `verb` says what a press would do.
pub view SaleButton(sale: Sale, verb: Str, ...button) {
  (letter, price) = (capital(sale.offer.letter), sale.offer.price)

  <button
    aria-label="{verb} {letter} at {game.county.name_of(sale.village)} for {price}p"
    on.click={moves.choose_tag(sale)}
    ...
  >
    <b>{letter}</b>
    <span class="price">" {price}p"</span>
  </button>
}
