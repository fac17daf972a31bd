// Decides whether a name matches what someone typed to look a person up. What they typed is split
// at spaces into parts.
import unicode
import ./styles { unstyled }
import ./words { Words, is_break, is_edge, letters_of, plain_chars, spelled }

// Whether the name has every part of what was typed. Any name has a part with no letters.
pub spec fn matches(name: Str, typed: Str) -> Bool {
  opaque
  every part in unicode.words(ordinary(typed)) { has_part(ordinary(name), letters_of(part)) }
}

// Whether the text has these letters in a row, from the start of one of its words.
spec fn has_part(text: Str, letters: [u8]) -> Bool { follows_edge(plain_chars(text), letters) }

spec fn follows_edge(chars: [Char], letters: [u8]) -> Bool {
  any from in 0..=chars.size {
    is_edge(chars, from) and spelled(chars[from..]).starts_with(letters)
  }
}

// The letters of each part of what was typed.
pub type Lookup { parts: List<List<u8>> }

pub fn Lookup.new(typed: Str) -> Lookup {
  claim every name: Text { result.is_met_by(name) == matches(name, typed) }

  parts = unicode.words(ordinary(typed)).map(part => letters_of(part))
  Lookup { parts: parts.filter(letters => not letters.is_empty()) }
}

// Whether nothing that was typed is a letter or a digit, so that every name would match.
pub fn Lookup.is_empty(self) -> Bool { @parts.is_empty() }

pub fn Lookup.finds(self, name: Str) -> Bool {
  claim result == @is_met_by(name)

  has_parts(ordinary(name), @parts)
}

spec fn Lookup.is_met_by(self, name: Str) -> Bool {
  opaque
  every part in @parts { has_part(ordinary(name), part) }
}

// Whether the text has each part's letters in a row, from the start of one of its words. They may
// stop inside that word, or run on into the next ones.
fn has_parts(text: Str, parts: [List<u8>]) -> Bool {
  claim result == every part in parts { has_part(text, part) }

  words = Words.of(text)
  prove every part in parts { follows_break(words, part) == has_part(text, part) } by {
    breaks_are_edges(words, plain_chars(text), part)
  }

  parts.all(part => words.breaks.any(start => words.letters[start..].starts_with(part)))
}

// The text in ordinary letters, without the marks that take up room, as many vowel signs do.
// `Words` would take one of those for punctuation, and start a word in the middle of a name.
fn ordinary(text: Str) -> Text {
  var plain = ""
  for c in unicode.nfd(unstyled(text)).chars {
    if unicode.category(c) is not :spacing_mark | :enclosing_mark { plain.push_char(c) }
  }

  plain
}

// ## Why looking from each break finds just the parts that a text has

spec fn follows_break(words: Words, letters: [u8]) -> Bool {
  any start in words.breaks {
    start <= words.letters.size and words.letters[start..].starts_with(letters)
  }
}

proof fn breaks_are_edges(words: Words, chars: [Char], letters: [u8]) {
  require words.are_of(chars)
  claim follows_break(words, letters) == follows_edge(chars, letters)

  prove every from in 0..=chars.size {
    start = spelled(chars[..from]).size
    start <= words.letters.size and spelled(chars[from..]) == words.letters[start..]
  }

  prove every from in 0..=chars.size {
    if is_edge(chars, from) { is_break(chars, chars.size + 1, spelled(chars[..from]).size) }
  }
}
