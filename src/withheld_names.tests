import unicode

// The screen that would be loaded if these forms were saved.
pub fn screen_for(forms: [Text]) -> Screen {
  Screen(forms.flat_map(form => styles_of(form)).map(style => letters_of(style)))
}

test "a form has one key, in any case, encoding of its accents, or style" {
  set_time_limit(120s)
  var missed = ""
  for code in 0..0x2_0000 {
    c = Char.of(u32(code)) else continue
    is_cased = unicode.is_upper(c) or unicode.is_lower(c)
    if not is_cased and not unicode.is_letter(c) and not unicode.is_digit(c) { continue }

    name = "N{c}a"
    variants = [unicode.upper(name), unicode.lower(name), unicode.nfd(name), unicode.nfkc(name)]
    if variants.any(other => other != name and key_of(other) != key_of(name)) {
      missed.push_char(c)
    }
  }

  expect missed == "\u{fdfa}\u{fdfb}"
}

// These count as letters, but their ordinary variants are accents.
expect key_of("\u{fe70}") != key_of("\u{fe72}")
