// The keyboard: letters spell the night's word, and a few other keys are shortcuts.
import widgets/shortcuts { Command }
import ./game
import ./moves
import ./pencilling
import ./sight
import ./tonight

pub type Shortcut = put_back | undo

pub const commands: List<Command<Shortcut>> = [
  Command { id: :put_back, label: "Put back the last letter", keys: "backspace" },
  Command {
    id: :undo,
    label: "Undo the sale, turn back a day, or rub out a pencilled stop",
    keys: "mod+z",
  },
]

var listener = shortcuts.Listener()

pub fn press(event: KeyEvent) {
  match @listener.press(event, commands) {
    some(:put_back) => tonight.put_back_letter()
    // There's no redo, so a key that's held down undoes just one thing.
    some(:undo) if event.repeat => {}
    some(:undo) if game.is_pencilling => pencilling.rub_out_last()
    some(:undo) => if game.evening is none {
      moves.turn_back(:a_day)
    } else {
      tonight.cancel_sale()
    }
    none => spell(event)
  }
}

fn spell(event: KeyEvent) {
  typed = event.key.lower_ascii()
  if game.evening is none or event.ctrl or event.meta or event.alt { return }
  if typed.size != 1 or typed[0] is not 'a'..='z' { return }
  event.prevent_default()
  tonight.pick_letter(typed[0])
  sight.focus_write_button()
}
