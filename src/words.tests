expect has_word("ŋ") and has_word("7") and not has_word(" -ʼ\u{3164}")

test "every letter is recognized in either case, and however its accents are encoded" {
  set_time_limit(120s)
  var missed = ""
  for code in 0..0x2_0000 {
    c = Char.of(u32(code)) else continue
    if not unicode.is_upper(c) and not unicode.is_lower(c) { continue }

    name = "{c}"
    variants = [unicode.upper(name), unicode.lower(name), unicode.nfd(name), unicode.nfc(name)]
    if variants.any(other => letters_of(other) != letters_of(name)) { missed.add(name) }
  }

  expect missed == ""
}

// Saved names are matched by the letters that were saved with them. If this has to change, so do
// those, by a migration, or the names are shown again.
test "a name's letters are the ones that have been saved for it" {
  for (name, saved) in [
    ("Ṯavi O'Rel", "taviorel"),
    ("ŊAḺA-ʼNía 2", "ŋalania2"),
    ("Straße", "strasse"),
    ("Yıldız", "yildiz"),
    ("Søł", "søł"),
    ("Ｎｉａ", "ｎｉａ"),
    ("ΝΊΑΣ", "νιασ"),
    ("妮亚", "妮亚"),
  ] {
    expect letters_of(name) == saved.bytes
  }
}
