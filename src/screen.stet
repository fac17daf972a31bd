// Keeps withheld names out of replies. Every text that people wrote goes through a Screen, which
// shows it whole or not at all, so a spelling is never altered.
part screen_proof

import sql { Row }
import ./styles { unstyled }
import ./words { Words, has_word, is_break, is_edge, letters_of, plain_chars, spelled }

// ## When a text mentions a name
// This is the definition that a Screen is proved to follow, with the one in words.stet. It shares
// nothing with the code below, so that one slip can't change both. It's applied to a text and to
// that text in ordinary letters.

// Whether the text has a run of whole words with exactly these letters.
spec fn mentions(chars: [Char], letters: [u8]) -> Bool {
  not letters.is_empty() and any from in 0..=chars.size {
    any to in from..=chars.size {
      is_edge(chars, from) and is_edge(chars, to) and spelled(chars[from..to]) == letters
    }
  }
}

// ## Screening

pub type Screen { withheld: Set<List<u8>>, sizes: Set<Int> }
  claim every letters in @withheld { @sizes.has(letters.size) }

pub fn Screen.new(withheld_letters: [List<u8>]) -> Screen {
  claim every letters: List<u8> {
    result.withheld.has(letters) == withheld_letters.has(letters)
  }

  sizes = Set.of(withheld_letters.map(letters => letters.size))
  Screen { withheld: Set.of(withheld_letters), sizes }
}

// Returns none if one word of the text, or several in a row, spell a withheld name.
pub fn Screen.show(self, text: Str) -> Text? {
  claim if result is some(shown) { shown == text }
  claim (result is none) == @hides(text)

  // In particular, a withheld name isn't shown when it's the whole text.
  claim if has_word(text) and @withheld.has(letters_of(text)) { result is none }

  if @names_in(text).is_empty() { text } else { none }
}

// Whether the text mentions a withheld name that the other doesn't.
pub fn Screen.finds_more_in(self, text: Str, than: Str) -> Bool {
  not @names_in(than).has_all(@names_in(text))
}

pub spec fn Screen.hides(self, text: Str) -> Bool {
  @is_mentioned_in(text) or @is_mentioned_in(unstyled(text))
}

spec fn Screen.is_mentioned_in(self, text: Str) -> Bool {
  any letters in @withheld { mentions(plain_chars(text), letters) }
}

// A text is read as it was typed and in ordinary letters, since its words may end in other places.
fn Screen.names_in(self, text: Str) -> Set<List<u8>> {
  claim result.is_empty() == not @hides(text)

  var names = @names_as_typed(text)
  plain = unstyled(text)
  if plain != text { names.add_all(@names_as_typed(plain)) }
  names
}

fn Screen.names_as_typed(self, text: Str) -> Set<List<u8>> {
  claim result.is_empty() == not @is_mentioned_in(text)

  words = Words.of(text)
  proof runs_are_mentions(words, plain_chars(text), @withheld)
  @names_among(words)
}

spec fn has_run(words: Words, withheld: Set<List<u8>>) -> Bool {
  any start in words.breaks {
    any end in words.breaks {
      start < end <= words.letters.size and withheld.has(words.letters[start..end])
    }
  }
}

fn Screen.names_among(self, words: Words) -> Set<List<u8>> {
  claim result.is_empty() == not has_run(words, @withheld)

  var names = Set<List<u8>>()
  for start in words.breaks {
    for end in words.breaks {
      // A text may have hundreds of words, and looking up every run of them would take seconds.
      if start < end and @sizes.has(end - start) and @withheld.has(words.letters[start..end]) {
        names.add(words.letters[start..end])
      }
    }
  }

  names
}

// ## Saved texts

// A name, a spelling, a meaning or a note, as it's loaded. Other modules get its text only through
// a Screen, so a new field or refusal can't show a withheld name by mistake.
pub type Written { text: Text }
pub Written is Row

pub Written is StandIn {
  fn stand_in(self) -> Text {
    panic("a Written is only read, and is sent through a Screen")
  }

  fn from_stand_in(take text: Text) -> Written? { Written { text } }
}

pub fn Written.through(self, screen: Screen) -> Text? {
  claim screen.shows_as(self, result)

  screen.show(@text)
}

// Whether this is the text byte for byte, or none because the text mentions a withheld name.
pub spec fn Screen.shows_as(self, written: Written, shown: Text?) -> Bool {
  if @hides(written.text) { shown is none } else { shown == written.text }
}
