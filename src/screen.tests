import unicode
import ./withheld_names { screen_for }

fn show(withheld: List<Text>, text: Str) -> Text? { screen_for(withheld).show(text) }

test "a withheld name is caught however it's typed" {
  for text in [
    "Ṯavi O'Rel",
    "T\u{331}avi O’Rel",
    "TAVI OREL",
    "tavi-oʼrel",
    "TaviORel",
    "Ta\u{200b}vi\u{a0}  O'Rel",
    "Raised by Tavi O'Rel's sister.",
    "(Tavi\nOrel)",
  ] {
    expect show(["Nia", "Ṯavi O'Rel"], text) is none
  }
}

test "other texts are shown exactly as they are" {
  for text in ["", "  Ŋaṉa  ", "n\u{331}", "Tavi", "Tania", "Niall", "Tavi and Orel"] {
    expect show(["Nia", "Ṯavi O'Rel"], text) == text
  }
}

test "a name is caught between any two texts" (name: Text, before: Text, after: Text) {
  if not has_word(name) { return }
  expect show([name], name) is none and show([name], "{before} {name} {after}") is none
}

// ## Against a plain model
// The model knows what each piece of text stands for, so it needs no Unicode tables.

table Piece   | typed: Str | letter: Str | is_gap: Bool {
  a           | "a"        | "a"         | false
  capital_a   | "A"        | "a"         | false
  accented_a  | "Á"        | "a"         | false
  eng         | "ŋ"        | "ŋ"         | false
  capital_eng | "Ŋ"        | "ŋ"         | false
  lined_l     | "ḻ"        | "l"         | false
  digit       | "7"        | "7"         | false
  underline   | "\u{331}"  | ""          | false
  soft_hyphen | "\u{ad}"   | ""          | false
  space       | " "        | ""          | true
  hyphen      | "-"        | ""          | true
  apostrophe  | "’"        | ""          | true
  glottal     | "ʼ"        | ""          | true
}

type Pieces = List<Piece> where it.size <= 12

fn typed(pieces: [Piece]) -> Text { pieces.map(piece => piece.typed).join("") }
fn plain_letters(pieces: [Piece]) -> Text { pieces.map(piece => piece.letter).join("") }

test "a text is hidden exactly when some of its words in a row spell the name" (text: Pieces) {
  var words: List<Text> = [""]
  for piece in text {
    is_other_kind = piece.letter != "" and words[words.size - 1].ends_with("7") != (piece is :digit)
    if piece.is_gap or is_other_kind { words.push("") }
    words[words.size - 1].add(piece.letter)
  }

  var runs = Set<Text>()
  for from in 0..words.size {
    for to in from + 1..=words.size { runs.add(words[from..to].join("")) }
  }

  // Each stretch of the text is tried as the name, so most are in it, but not all as whole words.
  for from in 0..text.size {
    for to in from + 1..=text.size {
      letters = plain_letters(text[from..to])
      is_hidden = not letters.is_empty() and runs.has(letters)
      for name in [typed(text[from..to]), letters] {
        expect (show([name], typed(text)) is none) == is_hidden
      }
    }
  }
}

expect show(["Yıldız"], "YILDIZ") is none and show(["YILDIZ"], "Yıldız") is none

test "a name is the same in every style of letter that Unicode has, whichever is withheld" {
  set_time_limit(120s)
  var missed = ""
  for code in 0..0x2_0000 {
    c = Char.of(u32(code)) else continue
    is_cased = unicode.is_upper(c) or unicode.is_lower(c)
    if not is_cased and not unicode.is_letter(c) and not unicode.is_digit(c) { continue }

    (styled, plain) = ("N{c}a", unicode.nfkc("N{c}a"))
    if styled == plain { continue }
    if show([plain], "as {styled} said") is not none
        or show([styled], "as {plain} said") is not none {
      missed.push_char(c)
    }
  }

  // These two are whole phrases, and not letters of a name.
  expect missed == "\u{fdfa}\u{fdfb}"
}

test "no space, symbol, punctuation or digit beside a name lets it through" {
  set_time_limit(120s)
  var missed = ""
  for code in 0..0x2_0000 {
    c = Char.of(u32(code)) else continue
    is_blank =
      c.is_space() or c == '\u{200b}' or (unicode.is_letter(c) and unicode.is_default_ignorable(c))
    if not is_blank and not unicode.is_punctuation_or_symbol(c) and not unicode.is_digit(c) {
      continue
    }

    if ["Nia", "Niá"].any(name => show(["Nia"], "Young{c}{name}{c}Orel") is not none) {
      missed.push_char(c)
    }
  }

  expect missed == ""
}
