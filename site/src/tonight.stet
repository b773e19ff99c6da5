// What the player can do by night. Nothing is saved until the word is written down.
import ./game
import ./moves
import ./remarks

pub fn cancel_sale() { game.change(play => play.cancel_sale()) }

pub fn toggle_onion(id: Int) { game.change(play => play.toggle_onion(id)) }

pub fn pick_letter(letter: u8) {
  if game.evening is none { return }
  if not game.change(play => play.pick_letter(letter)) { remarks.say(:none_left(letter)) }
}

pub fn put_back_letter() { game.change(play => play.put_back_letter()) }

pub fn move_onion(id: Int, to: Size) { game.change(play => play.move_onion(id, to)) }

pub fn shuffle_onions() {
  evening = copy game.evening else return
  for at, onion in evening.hanging.onions { move_onion(onion.id, Random.below(at + 1)) }
}

pub fn reveal_letter() {
  hint = game.change(play => play.reveal_letter()) else return
  remarks.say(:hint(hint))
}

pub fn write_word() {
  if game.evening is none { return }
  moves.make_move(play => play.write_word()) catch :not_a_word {
    game.change(play => play.put_back_all())
    remarks.say(:not_a_word(game.on_handlebars))
  }
}
