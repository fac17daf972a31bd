// Keeps withheld names out of replies. Every text that people wrote goes through a Screen, which
// shows it whole or not at all, so a spelling is never altered.
import unicode

// A text's letters and digits in one case and with no accents, and where its words start and end.
type Words { letters: List<u8>, breaks: List<Size> }

fn Words.of(text: Str) -> Words {
  claim result.breaks.has(0) and result.breaks.has(result.letters.size)

  var letters = List<u8>(), breaks: List<Size> = [0]
  for c in unicode.nfd(unicode.fold_full(text)).chars {
    if unicode.is_default_ignorable(c) or unicode.category(c) is :nonspacing_mark { continue }
    if is_part_of_word(c) {
      letters.extend("{c}")
    } else if breaks.last() != letters.size {
      breaks.push(letters.size)
    }
  }

  breaks.push(letters.size)
  Words { letters, breaks }
}

// A modifier letter is usually a glottal stop, which people also type as an apostrophe.
fn is_part_of_word(c: Char) -> Bool {
  unicode.is_digit(c) or (unicode.is_letter(c) and unicode.category(c) is not :modifier_letter)
}

// What a name is recognized by. It's stored with each withheld name, since working them all out
// would slow every request. So a change to `Words.of` needs the stored ones worked out again.
pub fn letters_of(name: Str) -> List<u8> { Words.of(name).letters }

pub fn has_word(text: Str) -> Bool { not letters_of(text).is_empty() }

pub type Screen { withheld: Set<List<u8>> }

pub fn Screen.new(withheld_letters: [List<u8>]) -> Screen {
  claim every letters: List<u8> {
    result.withheld.has(letters) == withheld_letters.has(letters)
  }

  Screen { withheld: Set.of(withheld_letters) }
}

// Returns none if one word of the text, or several in a row, spell a withheld name.
pub fn Screen.show(self, text: Str) -> Text? {
  claim if result is some(shown) { shown == text }
  claim (result is none) == has_run(Words.of(text), @withheld)

  // In particular, a withheld name isn't shown when it's the whole text.
  claim if has_word(text) and @withheld.has(letters_of(text)) { result is none }

  if @catches(Words.of(text)) { none } else { text }
}

spec fn has_run(words: Words, withheld: Set<List<u8>>) -> Bool {
  any start in words.breaks {
    any end in words.breaks {
      start < end <= words.letters.size and withheld.has(words.letters[start..end])
    }
  }
}

fn Screen.catches(self, words: Words) -> Bool {
  claim result == has_run(words, @withheld)

  for start in words.breaks {
    for end in words.breaks {
      if start < end and @withheld.has(words.letters[start..end]) { return true }
    }
  }

  false
}
