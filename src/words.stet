// Finds a text's letters, and where its words start and end. The screen and a lookup both use
// these.
import unicode

// ## The definition
// `Words.of` is proved to follow this. It shares nothing with that code but the unicode library, so
// that one slip can't change both.

// A text's characters in one case, with each accent apart from its letter.
pub fn plain_chars(text: Str) -> List<Char> { unicode.nfd(unicode.fold_full(text)).char_list() }

// The characters' letters and digits, as bytes.
pub spec fn spelled(chars: [Char]) -> [u8] {
  chars.flat_map(c => if kind_of(c) is :gap | :ignored {
    []
  } else if c == 'ı' {
    ['i']
  } else {
    "{c}".bytes
  })
}

// Whether a word may start or end here.
pub spec fn is_edge(chars: [Char], at: Int) -> Bool {
  at == 0
    or at == chars.size
    or (0 < at < chars.size and ends_word(last_kind(chars[..at]), kind_of(chars[at])))
}

// A word ends at a gap, and wherever a letter meets a digit.
spec fn ends_word(before: CharKind, next: CharKind) -> Bool {
  next is :gap or (before is :letter and next is :digit) or (before is :digit and next is :letter)
}

// The kind of the last character, apart from any that are ignored.
spec fn last_kind(chars: [Char]) -> CharKind {
  last = chars.last() else return :gap
  if kind_of(last) is :ignored { last_kind(chars[..chars.size - 1]) } else { kind_of(last) }
}

spec type CharKind = letter | digit | gap | ignored

spec fn kind_of(c: Char) -> CharKind {
  if unicode.is_default_ignorable(c) { return :ignored }
  match unicode.category(c) {
    :nonspacing_mark => :ignored
    _ if unicode.is_digit(c) => :digit
    :modifier_letter => :gap
    else => if unicode.is_letter(c) { :letter } else { :gap }
  }
}

// ## The code

// A text's letters and digits in one case and with no accents, and where its words start and end.
pub type Words { pub readonly letters: List<u8>, pub readonly breaks: List<Size> }

pub fn Words.of(text: Str) -> Words {
  claim result.breaks.has(0) and result.breaks.has(result.letters.size)
  claim result.are_of(plain_chars(text))

  chars = unicode.nfd(unicode.fold_full(text)).char_list()
  var letters = List<u8>(), breaks: List<Size> = [0], was_digit = false
  for at, c in chars {
    invariant letters == spelled(chars[..at])
    invariant every offset: Size {
      breaks.has(offset) == (offset == 0 or is_break(chars, at, offset))
    }

    invariant was_digit == (last_kind(chars[..at]) is :digit)
    invariant if last_kind(chars[..at]) is :gap { breaks.has(letters.size) }

    proof breaks_grow(chars, at)
    if unicode.is_default_ignorable(c) or unicode.category(c) is :nonspacing_mark { continue }
    (is_gap, is_digit) = (not is_part_of_word(c), unicode.is_digit(c))
    if (is_gap or is_digit != was_digit) and breaks.last() != letters.size {
      breaks.push(letters.size)
    }

    was_digit = is_digit
    if is_gap { continue }

    // Folding leaves the dotless ı alone, though its capital is I.
    if c == 'ı' { letters.push('i') } else { letters.extend("{c}") }
  }

  breaks.push(letters.size)
  Words { letters, breaks }
}

pub spec fn Words.are_of(self, chars: [Char]) -> Bool {
  @letters == spelled(chars) and every offset: Size {
    @breaks.has(offset) == is_break(chars, chars.size + 1, offset)
  }
}

// Whether one of the edges before `end` has this many bytes of letters before it.
pub spec fn is_break(chars: [Char], end: Int, offset: Int) -> Bool {
  any at in 0..end { is_edge(chars, at) and spelled(chars[..at]).size == offset }
}

// A modifier letter is usually a glottal stop, which people also type as an apostrophe.
fn is_part_of_word(c: Char) -> Bool {
  unicode.is_digit(c) or (unicode.is_letter(c) and unicode.category(c) is not :modifier_letter)
}

// What a name is recognized by. It's stored with each withheld name, since working them all out
// would slow every request. So a change to a text's `letters` needs the stored ones worked out
// again.
pub fn letters_of(name: Str) -> List<u8> {
  claim result == spelled(plain_chars(name))

  Words.of(name).letters
}

pub fn has_word(text: Str) -> Bool { not letters_of(text).is_empty() }

// Each character adds at most one break, which is where its own letters start.
proof fn breaks_grow(chars: [Char], at: Int) {
  require 0 <= at < chars.size
  claim every offset: Size {
    is_break(chars, at + 1, offset)
      == (is_break(chars, at, offset)
        or (is_edge(chars, at) and offset == spelled(chars[..at]).size))
  }
}
