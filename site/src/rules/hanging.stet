// The onions on the handlebars, in the order that the player has hung them.
import ./words

// The id tells apart two onions that have the same letter.
pub data Onion { key id: Int, letter: u8 }

// The player spells by picking onions in turn. The first `picked` of them are those so far.
pub type Hanging { pub readonly onions: List<Onion>, pub readonly picked: Int = 0 }
  claim 0 <= @picked <= @onions.size

pub fn Hanging.new(word: Str) -> Hanging {
  claim result.letters() == word.bytes and result.picked == 0

  Hanging { onions: List.filled_by(word.size, id => Onion { id, letter: word[id] }) }
}

pub fn Hanging.letters(self) -> List<u8> { @onions.map(onion => onion.letter) }

pub fn Hanging.word(self) -> Text {
  claim if words.is_lower_case(@letters()) { result.bytes == @letters() }

  @letters().utf8_lossy()
}

pub fn Hanging.is_picked(self, id: Int) -> Bool { @onions[..@picked].any(onion => onion.id == id) }

pub fn Hanging.take_off(edit self, letter: u8) {
  claim if (old @letters()).has(letter) {
    is_permutation(@letters() + [letter], old @letters())
  } else {
    @onions == old @onions
  }

  claim @picked == 0

  @picked = 0
  if @onions.find_last_where(onion => onion.letter == letter) is some(at) { _ = @onions.remove(at) }
}

// Makes an onion the next letter of the word, or puts it back if it was already picked.
pub fn Hanging.toggle(edit self, id: Int) {
  claim is_permutation(@onions, old @onions) and is_permutation(@letters(), old @letters())

  at = @onions.find_where(onion => onion.id == id) else return
  if at < @picked {
    @picked -= 1
    shift(edit @onions, at, @picked)
  } else {
    shift(edit @onions, at, @picked)
    @picked += 1
  }
}

// Returns false if no onion that's left to pick has this letter.
pub fn Hanging.pick_letter(edit self, letter: u8) -> Bool {
  claim is_permutation(@onions, old @onions) and is_permutation(@letters(), old @letters())

  onion = @onions[@picked..].first_where(other => other.letter == letter) else return false
  @toggle(onion.id)
  true
}

pub fn Hanging.put_back_last(edit self) {
  claim @onions == old @onions

  if @picked > 0 { @picked -= 1 }
}

pub fn Hanging.put_back_all(edit self) {
  claim @onions == old @onions

  @picked = 0
}

// Dragging an onion or shuffling them all starts the picking over.
pub fn Hanging.move(edit self, id: Int, to: Size) {
  claim is_permutation(@onions, old @onions) and is_permutation(@letters(), old @letters())

  from = @onions.find_where(onion => onion.id == id) else return
  if to < @onions.size { shift(edit @onions, from, to) }
  @picked = 0
}

fn shift(edit onions: List<Onion>, from: Int, to: Int) {
  require 0 <= from < onions.size and 0 <= to < onions.size
  claim is_permutation(onions, old onions) and onions.size == old onions.size

  onion = onions.remove(from)
  onions.insert(to, onion)
}
