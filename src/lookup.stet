// Decides whether a name matches what someone typed to look a person up.
import unicode
import ./screen

// Whether the name has every part of what was typed. Any name has a part with no letters.
pub spec fn matches(name: Str, typed: Str) -> Bool {
  opaque
  every part in unicode.words(ordinary(typed)) {
    screen.has_part(ordinary(name), screen.letters_of(part))
  }
}

// The letters of each part of what was typed.
pub type Lookup { parts: List<List<u8>> }

pub fn Lookup.new(typed: Str) -> Lookup {
  claim every name: Text { result.is_met_by(name) == matches(name, typed) }

  parts = unicode.words(ordinary(typed)).map(part => screen.letters_of(part))
  Lookup { parts: parts.filter(letters => not letters.is_empty()) }
}

// Whether nothing that was typed is a letter or a digit, so that every name would match.
pub fn Lookup.is_empty(self) -> Bool { @parts.is_empty() }

pub fn Lookup.finds(self, name: Str) -> Bool {
  claim result == @is_met_by(name)

  screen.has_parts(ordinary(name), @parts)
}

pub spec fn Lookup.is_met_by(self, name: Str) -> Bool {
  opaque
  every part in @parts { screen.has_part(ordinary(name), part) }
}

// The text in ordinary letters, without the marks that take up room, as many vowel signs do. The
// screen would take one of those for punctuation, and start a word in the middle of a name.
fn ordinary(text: Str) -> Text {
  var plain = ""
  for c in unicode.nfd(screen.unstyled(text)).chars {
    if unicode.category(c) is not :spacing_mark | :enclosing_mark { plain.push_char(c) }
  }

  plain
}
