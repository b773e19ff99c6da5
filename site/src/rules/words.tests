import ./almanac { MapNumber, map_count }

expect is_word("onset") and is_word("a") and is_word("tisane")
expect ["grim", "sash", "silo", "adios", "sarnie"].all(word => is_word(word))
expect ["roan", "taro", "rapt", "trad", "toss", "shad", "lei"].all(word => is_word(word))
expect ["tad", "tads", "git", "ting"].all(word => everyday_text.words().list().has(word))
expect ["ageism", "cretin", "driest", "lacrosse", "nectars"].all(word => is_word(word))
expect ["pallid", "petard", "pilaster", "sprang", "stringed"].all(word => is_word(word))

expect ["ageist", "alt", "ass", "gamiest", "hamster", "matchers", "societal", "talcs"].all(
  word => everyday_text.words().list().has(word)
)

// With this, map 168's best takings would need HAGRIDES.
expect not is_word("dishrag")
expect not is_word("") and not is_word("t") and not is_word("tsone")
expect spelled_by(letters_of("tea")) == ["ate", "eat", "tea", "eta"]
expect can_spell(letters_of("nae")) and not can_spell_everyday_word(letters_of("nae"))
expect without("aeel", 'e') == some(letters_of("ale"))
expect without("aeel", 't') is none

// Hints and the best round give the first word for their letters.
expect spelled_by(letters_of("nicest")).first() == "insect"

fn listed_words() -> List<Text> {
  (everyday_text + uncommon_text).words().list().map(word => Text(word))
}

test "every listed word is accepted, and is listed once" {
  listed = listed_words()
  expect listed.all(word => is_word(word))
  expect Set.of(listed).size == listed.size
}

// Every word that has ever been accepted. Words are added to this file, and never taken out.
const published_words: Str = embed "published_words.txt"

// Losing a word would cut short the saved rounds that used it.
test "a word that was once accepted is still accepted" {
  lost = published_words.words().list().filter(word => not is_word(word))
  expect lost == []
}

test "every word in the book is in published_words.txt, so that its loss would be caught" {
  published = Set.of(published_words.words().list().map(word => Text(word)))
  unpublished = listed_words().filter(word => not published.has(word))
  expect unpublished == []
}

fn starting_words() -> List<Text> {
  List.filled_by(map_count, at => almanac.starting_word(MapNumber(at + 1)))
}

test "every listed word can be made from a starting word" {
  starts = starting_words()
  for word in listed_words() {
    expect starts.any(start => {
      word.bytes.all(
        letter => word.bytes.count(b => b == letter) <= start.bytes.count(b => b == letter)
      )
    })
  }
}

test "every starting word is a word of nine letters" {
  expect starting_words().all(word => word.size == 9 and is_word(word))
}
