// Undoes styles of letter, such as full-width. This is only tested.
import unicode

// Gives full-width, bold or circled letters their ordinary forms, and makes each blank a space.
// Symbols are left alone, since "Nia™" mustn't become the one word "NiaTM".
pub fn unstyled(text: Str) -> Text {
  var plain = ""
  for c in text.chars {
    if is_odd_blank(c) { plain.push(' ') } else { plain.add(ordinary_form(c)) }
  }

  plain
}

// Splits the text at whatever looks like a space, and leaves its letters as they were typed.
pub fn split_at_blanks(text: Str) -> List<Str> {
  unicode.split_where(text, c => c.is_space() or is_odd_blank(c))
}

// The zero-width space, and the Hangul fillers, which Unicode counts as letters.
fn is_odd_blank(c: Char) -> Bool {
  c is '\u{200b}' | '\u{115f}' | '\u{1160}' | '\u{3164}' | '\u{ffa0}'
}

fn ordinary_form(c: Char) -> Text {
  typed = "{c}"

  // A circled letter is a symbol with a case.
  is_cased = unicode.is_upper(c) or unicode.is_lower(c)
  if not is_cased and not unicode.is_letter(c) and not unicode.is_digit(c) { return typed }

  // A ligature may be a whole phrase, and the time to screen a text grows fast with its words.
  ordinary = unicode.nfkc(typed)
  if ordinary.words().count() > 1 { typed } else { ordinary }
}
