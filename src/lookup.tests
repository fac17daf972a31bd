fn finds(typed: Str, name: Str) -> Bool { Lookup(typed).finds(name) }

test "a part is found from the start of a word, and may stop inside it or run on" {
  for typed in ["o", "ora", "oran", "nia", "niam", "m.k", "KORREL", "korrel ora", "nia ni"] {
    expect finds(typed, "Ora-Nia M. Korrel")
  }

  for typed in ["ra", "orrel", "oram", "korrels", "korrelora", "ora zed"] {
    expect not finds(typed, "Ora-Nia M. Korrel")
  }
}

test "any space splits what was typed, and punctuation doesn't" {
  for space in [" ", "   ", "\t", "\u{a0}", "\u{3000}", "\u{200b}", " - "] {
    expect finds("{space}orel{space}nia{space}", "Nia Orel")
  }

  expect finds("nia,orel", "Nia Orel") and not finds("orel,nia", "Nia Orel")
}

test "a style of letter is ignored on both sides" {
  styles: List<Text> = ["Nia", "Ｎｉａ", "𝐍𝐢𝐚", "Ⓝⓘⓐ", "Niⓐ"]
  (typed, written) = (each(styles), each(styles))
  expect not Lookup(typed).is_empty() and finds(typed, "Young {written}ku")
  expect not finds(typed, "Ta{written}")
}

test "other letters stay different" {
  for (one, other) in [("Ŋala", "Ngala"), ("Søl", "Sol"), ("Ora", "\u{41e}ra")] {
    expect not finds(one, other) and not finds(other, one)
  }
}

test "a symbol or a glottal stop starts a word, and a mark doesn't" {
  for name in ["Ma+ri", "Ma´ri", "Maʼri", "Ma™ri"] {
    expect finds("ri", name) and finds("mari", name)
  }

  for name in ["Ma\u{331}ri", "Ma\u{ad}ri", "Ma\u{20dd}ri"] {
    expect not finds("ri", name) and finds("mari", name)
  }

  expect finds("सी", "सीता") and finds("सीता", "सीता") and not finds("ता", "सीता")
}

test "a lookup is empty if it has no letter or digit" {
  for typed in ["", " ", "%", " - ", "ʼ", "\u{331}", "\u{3164}"] { expect Lookup(typed).is_empty() }
  for typed in ["ŋ", "2", "- a"] { expect not Lookup(typed).is_empty() }
}

test "a name is found by itself, among any other words" (name: Text, before: Text, after: Text) {
  expect finds(name, name) and finds(name, "{before} {name} {after}")
}

// ## Against a plain model
// The model knows what each piece of text stands for, so it needs no Unicode tables.

table Piece   | typed: Str | letter: Str | is_gap: Bool {
  n           | "n"        | "n"         | false
  lined_n     | "Ṉ"        | "n"         | false
  wide_n      | "ｎ"       | "n"         | false
  circled_n   | "Ⓝ"        | "n"         | false
  eng         | "ŋ"        | "ŋ"         | false
  capital_eng | "Ŋ"        | "ŋ"         | false
  digit       | "2"        | "2"         | false
  wide_digit  | "２"       | "2"         | false
  underline   | "\u{331}"  | ""          | false
  space       | " "        | ""          | true
  hyphen      | "-"        | ""          | true
  apostrophe  | "’"        | ""          | true
}

type Pieces = List<Piece> where it.size <= 10

fn as_text(pieces: [Piece]) -> Text { pieces.map(piece => piece.typed).join("") }

fn plainly_finds(typed: [Piece], name: [Piece]) -> Bool {
  var parts: List<Text> = [""], words: List<Text> = [""]
  for piece in typed {
    if piece is :space { parts.push("") }
    parts[parts.size - 1].add(piece.letter)
  }

  for piece in name {
    was_digit = words[words.size - 1].ends_with("2")
    if piece.is_gap or (piece.letter != "" and was_digit != (piece.letter == "2")) {
      words.push("")
    }

    words[words.size - 1].add(piece.letter)
  }

  rests = List.filled_by(words.size, from => words[from..].join(""))
  parts.all(part => rests.any(rest => rest.starts_with(part)))
}

test "a name is found exactly when each part starts one of its words" (
  name: Pieces,
  other: Pieces,
) {
  // Each stretch of the name is typed, so most are in it, but not all from the start of a word.
  for from in 0..=name.size {
    for to in from..=name.size {
      for typed in [copy name[from..to], name[to..] + [Piece.space] + name[..from], other] {
        expect finds(as_text(typed), as_text(name)) == plainly_finds(typed, name)
      }
    }
  }
}
