// Keeps withheld names out of replies. Every text that people wrote goes through a Screen, which
// shows it whole or not at all, so a spelling is never altered.
part screen_proof

import sql { Row }
import unicode

// ## When a text mentions a name
// This is the definition that a Screen is proved to follow. It shares nothing with the code below
// but the unicode library, so that one slip can't change both.

// Whether the text has a run of whole words with exactly these letters.
spec fn mentions(chars: [Char], letters: [u8]) -> Bool {
  not letters.is_empty() and any from in 0..=chars.size {
    any to in from..=chars.size {
      is_edge(chars, from) and is_edge(chars, to) and spelled(chars[from..to]) == letters
    }
  }
}

// A text's characters in one case, with each accent apart from its letter.
fn plain_chars(text: Str) -> List<Char> { unicode.nfd(unicode.fold_full(text)).char_list() }

spec fn spelled(chars: [Char]) -> [u8] {
  chars.flat_map(c => if part_of(c) is not :letter {
    []
  } else if c == 'ı' {
    ['i']
  } else {
    "{c}".bytes
  })
}

spec fn is_edge(chars: [Char], at: Int) -> Bool {
  at == 0 or at == chars.size or (0 < at < chars.size and part_of(chars[at]) is :gap)
}

spec type Part = letter | gap | ignored

spec fn part_of(c: Char) -> Part {
  if unicode.is_default_ignorable(c) { return :ignored }
  match unicode.category(c) {
    :nonspacing_mark => :ignored
    :modifier_letter => if unicode.is_digit(c) { :letter } else { :gap }
    else => if unicode.is_letter(c) or unicode.is_digit(c) { :letter } else { :gap }
  }
}

// ## Screening

// A text's letters and digits in one case and with no accents, and where its words start and end.
type Words { letters: List<u8>, breaks: List<Size> }

fn Words.of(text: Str) -> Words {
  claim result.breaks.has(0) and result.breaks.has(result.letters.size)
  claim result.are_of(plain_chars(text))

  chars = unicode.nfd(unicode.fold_full(text)).char_list()
  var letters = List<u8>(), breaks: List<Size> = [0]
  for at, c in chars {
    invariant letters == spelled(chars[..at])
    invariant every offset: Size {
      breaks.has(offset) == (offset == 0 or is_break(chars, at, offset))
    }

    if unicode.is_default_ignorable(c) or unicode.category(c) is :nonspacing_mark { continue }
    if is_part_of_word(c) {
      // Folding leaves the dotless ı alone, though its capital is I.
      if c == 'ı' { letters.push('i') } else { letters.extend("{c}") }
    } else if breaks.last() != letters.size {
      breaks.push(letters.size)
    }
  }

  breaks.push(letters.size)
  Words { letters, breaks }
}

spec fn Words.are_of(self, chars: [Char]) -> Bool {
  @letters == spelled(chars) and every offset: Size {
    @breaks.has(offset) == is_break(chars, chars.size + 1, offset)
  }
}

// Whether one of the edges before `end` has this many bytes of letters before it.
spec fn is_break(chars: [Char], end: Int, offset: Int) -> Bool {
  any at in 0..end { is_edge(chars, at) and spelled(chars[..at]).size == offset }
}

// A modifier letter is usually a glottal stop, which people also type as an apostrophe.
fn is_part_of_word(c: Char) -> Bool {
  unicode.is_digit(c) or (unicode.is_letter(c) and unicode.category(c) is not :modifier_letter)
}

// What a name is recognized by. It's stored with each withheld name, since working them all out
// would slow every request. So a change to `Words.of` needs the stored ones worked out again.
pub fn letters_of(name: Str) -> List<u8> {
  claim result == spelled(plain_chars(name))

  Words.of(name).letters
}

pub fn has_word(text: Str) -> Bool { not letters_of(text).is_empty() }

pub type Screen { withheld: Set<List<u8>> }

pub fn Screen.new(withheld_letters: [List<u8>]) -> Screen {
  claim every letters: List<u8> {
    result.withheld.has(letters) == withheld_letters.has(letters)
  }

  Screen { withheld: Set.of(withheld_letters) }
}

// Returns none if one word of the text, or several in a row, spell a withheld name.
pub fn Screen.show(self, text: Str) -> Text? {
  claim if result is some(shown) { shown == text }
  claim (result is none) == @hides(text)

  // In particular, a withheld name isn't shown when it's the whole text.
  claim if has_word(text) and @withheld.has(letters_of(text)) { result is none }

  words = Words.of(text)
  proof runs_are_mentions(words, plain_chars(text), @withheld)
  if @names_in(words).is_empty() { text } else { none }
}

// Whether the text mentions a withheld name that the other doesn't.
pub fn Screen.finds_more_in(self, text: Str, than: Str) -> Bool {
  not @names_in(Words.of(than)).has_all(@names_in(Words.of(text)))
}

pub spec fn Screen.hides(self, text: Str) -> Bool {
  any letters in @withheld { mentions(plain_chars(text), letters) }
}

spec fn has_run(words: Words, withheld: Set<List<u8>>) -> Bool {
  any start in words.breaks {
    any end in words.breaks {
      start < end <= words.letters.size and withheld.has(words.letters[start..end])
    }
  }
}

fn Screen.names_in(self, words: Words) -> Set<List<u8>> {
  claim result.is_empty() == not has_run(words, @withheld)

  var names = Set<List<u8>>()
  for start in words.breaks {
    for end in words.breaks {
      if start < end and @withheld.has(words.letters[start..end]) {
        names.add(words.letters[start..end])
      }
    }
  }

  names
}

// ## Saved texts

// A name, a spelling, a meaning or a note, as it's loaded. Other modules get its text only through
// a Screen, so a new field or refusal can't show a withheld name by mistake.
pub type Written { text: Text }
pub Written is Row

pub Written is StandIn {
  fn stand_in(self) -> Text {
    panic("a Written is only read, and is sent through a Screen")
  }

  fn from_stand_in(take text: Text) -> Written? { Written { text } }
}

pub fn Written.through(self, screen: Screen) -> Text? {
  claim screen.shows_as(self, result)

  screen.show(@text)
}

// Whether this is the text byte for byte, or none because the text mentions a withheld name.
pub spec fn Screen.shows_as(self, written: Written, shown: Text?) -> Bool {
  if @hides(written.text) { shown is none } else { shown == written.text }
}
