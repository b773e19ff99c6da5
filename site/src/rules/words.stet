// The built-in word book. The player's words and the best takings both go by this one.

const everyday_text: Str = embed "words/everyday.txt"
const uncommon_text: Str = embed "words/uncommon.txt"

const everyday_words = by_letters(everyday_text)
const all_words = by_letters(everyday_text + uncommon_text)

fn by_letters(text: Str) -> Map<List<u8>, List<Text>> {
  var groups = Map<List<u8>, List<Text>>()
  for word in text.words() { groups.get_or_insert(letters_of(word), []).push(word) }
  groups
}

pub spec fn is_lower_case(letters: [u8]) -> Bool { letters.all(letter => letter is 'a'..='z') }

// A word's letters in alphabetical order, which it shares with its anagrams.
pub fn letters_of(word: Str) -> List<u8> { word.bytes.sorted() }

// The words that use exactly these letters, which must be in order. Everyday words come first.
pub fn spelled_by(letters: [u8]) -> List<Text> { all_words.get(letters) else [] }

pub fn can_spell(letters: [u8]) -> Bool { all_words.has(letters) }

pub fn can_spell_everyday_word(letters: [u8]) -> Bool { everyday_words.has(letters) }

pub fn is_word(word: Str) -> Bool {
  // The solver only asks whether letters can spell something, so it never overlooks a word.
  claim if result { can_spell(letters_of(word)) }

  // Every night leaves an onion, as the pencil does, so any ridden sale can go back into pencil.
  claim if result { not word.is_empty() }

  not word.is_empty() and spelled_by(letters_of(word)).has(word)
}

// What's left when one onion with this letter is taken off, or none if there's no such onion.
pub fn without(letters: [u8], letter: u8) -> List<u8>? {
  claim (result is none) == not letters.has(letter)
  claim if result is some(rest) { is_permutation(rest + [letter], letters) }

  var rest = letters.list()
  _ = rest.remove(try letters.find(letter))
  rest
}

// Taking a letter off leaves the rest in order, so they can be looked up without sorting again.
pub proof fn one_letter_fewer(longer: Str, letter: u8, shorter: Str) {
  require is_permutation(shorter.bytes + [letter], longer.bytes)
  claim without(letters_of(longer), letter) == some(letters_of(shorter))

  if without(letters_of(longer), letter) is some(rest) {
    permutation_sorted(rest, letters_of(shorter), (a, b) => a < b)
  }
}
