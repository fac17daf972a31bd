// Keeps withheld names out of replies. Every text that people wrote goes through a Screen, which
// shows it whole or not at all, so a spelling is never altered.
part screen_proof

import sql { Row }
import unicode

// ## When a text mentions a name
// This is the definition that a Screen is proved to follow. It shares nothing with the code below
// but the unicode library, so that one slip can't change both. It's applied to a text and to its
// `unstyled` form, which is only tested.

// Whether the text has a run of whole words with exactly these letters.
spec fn mentions(chars: [Char], letters: [u8]) -> Bool {
  not letters.is_empty() and any from in 0..=chars.size {
    any to in from..=chars.size {
      is_edge(chars, from) and is_edge(chars, to) and spelled(chars[from..to]) == letters
    }
  }
}

// Whether the text has these letters in a row, from the start of one of its words.
pub spec fn has_part(text: Str, letters: [u8]) -> Bool { follows_edge(plain_chars(text), letters) }

spec fn follows_edge(chars: [Char], letters: [u8]) -> Bool {
  any from in 0..=chars.size {
    is_edge(chars, from) and spelled(chars[from..]).starts_with(letters)
  }
}

// A text's characters in one case, with each accent apart from its letter.
fn plain_chars(text: Str) -> List<Char> { unicode.nfd(unicode.fold_full(text)).char_list() }

spec fn spelled(chars: [Char]) -> [u8] {
  chars.flat_map(c => if part_of(c) is :gap | :ignored {
    []
  } else if c == 'ı' {
    ['i']
  } else {
    "{c}".bytes
  })
}

spec fn is_edge(chars: [Char], at: Int) -> Bool {
  at == 0
    or at == chars.size
    or (0 < at < chars.size and parts_words(last_part(chars[..at]), part_of(chars[at])))
}

// A word ends at a gap, and wherever a letter meets a digit.
spec fn parts_words(before: Part, next: Part) -> Bool {
  next is :gap or (before is :letter and next is :digit) or (before is :digit and next is :letter)
}

// What the characters end with, apart from any that are ignored.
spec fn last_part(chars: [Char]) -> Part {
  last = chars.last() else return :gap
  if part_of(last) is :ignored { last_part(chars[..chars.size - 1]) } else { part_of(last) }
}

spec type Part = letter | digit | gap | ignored

spec fn part_of(c: Char) -> Part {
  if unicode.is_default_ignorable(c) { return :ignored }
  match unicode.category(c) {
    :nonspacing_mark => :ignored
    _ if unicode.is_digit(c) => :digit
    :modifier_letter => :gap
    else => if unicode.is_letter(c) { :letter } else { :gap }
  }
}

// ## Styled letters

// Gives full-width, bold or circled letters their ordinary forms, and makes each blank a space.
// Symbols are left alone, since "Nia™" mustn't become the one word "NiaTM".
pub fn unstyled(text: Str) -> Text {
  var plain = ""
  for c in text.chars {
    if is_odd_blank(c) { plain.push(' ') } else { plain.add(ordinary_form(c)) }
  }

  plain
}

// The zero-width space, and the Hangul fillers, which Unicode counts as letters.
pub fn is_odd_blank(c: Char) -> Bool {
  c is '\u{200b}' | '\u{115f}' | '\u{1160}' | '\u{3164}' | '\u{ffa0}'
}

fn ordinary_form(c: Char) -> Text {
  typed = "{c}"

  // A circled letter is a symbol with a case.
  is_cased = unicode.is_upper(c) or unicode.is_lower(c)
  if not is_cased and not unicode.is_letter(c) and not unicode.is_digit(c) { return typed }

  // A ligature may be a whole phrase, and the time to screen a text grows fast with its words.
  ordinary = unicode.nfkc(typed)
  if ordinary.words().count() > 1 { typed } else { ordinary }
}

// ## Screening

// A text's letters and digits in one case and with no accents, and where its words start and end.
type Words { letters: List<u8>, breaks: List<Size> }

fn Words.of(text: Str) -> Words {
  claim result.breaks.has(0) and result.breaks.has(result.letters.size)
  claim result.are_of(plain_chars(text))

  chars = unicode.nfd(unicode.fold_full(text)).char_list()
  var letters = List<u8>(), breaks: List<Size> = [0], was_digit = false
  for at, c in chars {
    invariant letters == spelled(chars[..at])
    invariant every offset: Size {
      breaks.has(offset) == (offset == 0 or is_break(chars, at, offset))
    }

    invariant was_digit == (last_part(chars[..at]) is :digit)
    invariant if last_part(chars[..at]) is :gap { breaks.has(letters.size) }

    proof breaks_grow(chars, at)
    if unicode.is_default_ignorable(c) or unicode.category(c) is :nonspacing_mark { continue }
    (is_gap, is_digit) = (not is_part_of_word(c), unicode.is_digit(c))
    if (is_gap or is_digit != was_digit) and breaks.last() != letters.size {
      breaks.push(letters.size)
    }

    was_digit = is_digit
    if is_gap { continue }

    // Folding leaves the dotless ı alone, though its capital is I.
    if c == 'ı' { letters.push('i') } else { letters.extend("{c}") }
  }

  breaks.push(letters.size)
  Words { letters, breaks }
}

spec fn Words.are_of(self, chars: [Char]) -> Bool {
  @letters == spelled(chars) and every offset: Size {
    @breaks.has(offset) == is_break(chars, chars.size + 1, offset)
  }
}

// Whether one of the edges before `end` has this many bytes of letters before it.
spec fn is_break(chars: [Char], end: Int, offset: Int) -> Bool {
  any at in 0..end { is_edge(chars, at) and spelled(chars[..at]).size == offset }
}

// A modifier letter is usually a glottal stop, which people also type as an apostrophe.
fn is_part_of_word(c: Char) -> Bool {
  unicode.is_digit(c) or (unicode.is_letter(c) and unicode.category(c) is not :modifier_letter)
}

// What a name is recognized by. It's stored with each withheld name, since working them all out
// would slow every request. So a change to a text's `letters` needs the stored ones worked out
// again.
pub fn letters_of(name: Str) -> List<u8> {
  claim result == spelled(plain_chars(name))

  Words.of(name).letters
}

pub fn has_word(text: Str) -> Bool { not letters_of(text).is_empty() }

// Whether the text has each part's letters in a row, from the start of one of its words. They may
// stop inside that word, or run on into the next ones.
pub fn has_parts(text: Str, parts: [List<u8>]) -> Bool {
  claim result == every part in parts { has_part(text, part) }

  words = Words.of(text)
  prove every part in parts { follows_break(words, part) == has_part(text, part) } by {
    breaks_are_edges(words, plain_chars(text), part)
  }

  parts.all(part => words.breaks.any(start => words.letters[start..].starts_with(part)))
}

pub type Screen { withheld: Set<List<u8>>, sizes: Set<Int> }
  claim every letters in @withheld { @sizes.has(letters.size) }

pub fn Screen.new(withheld_letters: [List<u8>]) -> Screen {
  claim every letters: List<u8> {
    result.withheld.has(letters) == withheld_letters.has(letters)
  }

  sizes = Set.of(withheld_letters.map(letters => letters.size))
  Screen { withheld: Set.of(withheld_letters), sizes }
}

// Returns none if one word of the text, or several in a row, spell a withheld name.
pub fn Screen.show(self, text: Str) -> Text? {
  claim if result is some(shown) { shown == text }
  claim (result is none) == @hides(text)

  // In particular, a withheld name isn't shown when it's the whole text.
  claim if has_word(text) and @withheld.has(letters_of(text)) { result is none }

  if @names_in(text).is_empty() { text } else { none }
}

// Whether the text mentions a withheld name that the other doesn't.
pub fn Screen.finds_more_in(self, text: Str, than: Str) -> Bool {
  not @names_in(than).has_all(@names_in(text))
}

pub spec fn Screen.hides(self, text: Str) -> Bool {
  @is_mentioned_in(text) or @is_mentioned_in(unstyled(text))
}

spec fn Screen.is_mentioned_in(self, text: Str) -> Bool {
  any letters in @withheld { mentions(plain_chars(text), letters) }
}

// A text is read as it was typed and in ordinary letters, since its words may end in other places.
fn Screen.names_in(self, text: Str) -> Set<List<u8>> {
  claim result.is_empty() == not @hides(text)

  var names = @names_as_typed(text)
  plain = unstyled(text)
  if plain != text { names.add_all(@names_as_typed(plain)) }
  names
}

fn Screen.names_as_typed(self, text: Str) -> Set<List<u8>> {
  claim result.is_empty() == not @is_mentioned_in(text)

  words = Words.of(text)
  proof runs_are_mentions(words, plain_chars(text), @withheld)
  @names_among(words)
}

spec fn has_run(words: Words, withheld: Set<List<u8>>) -> Bool {
  any start in words.breaks {
    any end in words.breaks {
      start < end <= words.letters.size and withheld.has(words.letters[start..end])
    }
  }
}

fn Screen.names_among(self, words: Words) -> Set<List<u8>> {
  claim result.is_empty() == not has_run(words, @withheld)

  var names = Set<List<u8>>()
  for start in words.breaks {
    for end in words.breaks {
      // A text may have hundreds of words, and looking up every run of them would take seconds.
      if start < end and @sizes.has(end - start) and @withheld.has(words.letters[start..end]) {
        names.add(words.letters[start..end])
      }
    }
  }

  names
}

// ## Saved texts

// A name, a spelling, a meaning or a note, as it's loaded. Other modules get its text only through
// a Screen, so a new field or refusal can't show a withheld name by mistake.
pub type Written { text: Text }
pub Written is Row

pub Written is StandIn {
  fn stand_in(self) -> Text {
    panic("a Written is only read, and is sent through a Screen")
  }

  fn from_stand_in(take text: Text) -> Written? { Written { text } }
}

pub fn Written.through(self, screen: Screen) -> Text? {
  claim screen.shows_as(self, result)

  screen.show(@text)
}

// Whether this is the text byte for byte, or none because the text mentions a withheld name.
pub spec fn Screen.shows_as(self, written: Written, shown: Text?) -> Bool {
  if @hides(written.text) { shown is none } else { shown == written.text }
}
