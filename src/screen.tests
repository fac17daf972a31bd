fn show(withheld: List<Text>, text: Str) -> Text? {
  Screen(withheld.map(name => letters_of(name))).show(text)
}

test "a withheld name is caught however it's typed" {
  for text in [
    "Ṯavi O'Rel",
    "T\u{331}avi O’Rel",
    "TAVI OREL",
    "tavi-oʼrel",
    "TaviORel",
    "Ta\u{200b}vi\u{a0}  O'Rel",
    "Raised by Tavi O'Rel's sister.",
    "(Tavi\nOrel)",
  ] {
    expect show(["Nia", "Ṯavi O'Rel"], text) is none
  }
}

test "other texts are shown exactly as they are" {
  for text in ["", "  Ŋaṉa  ", "n\u{331}", "Tavi", "Tania", "Niall", "Tavi and Orel"] {
    expect show(["Nia", "Ṯavi O'Rel"], text) == text
  }
}

test "a name is caught between any two texts" (name: Text, before: Text, after: Text) {
  if not has_word(name) { return }
  expect show([name], name) is none and show([name], "{before} {name} {after}") is none
}

expect has_word("ŋ") and has_word("7") and not has_word(" -ʼ\u{3164}")
