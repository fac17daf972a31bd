// Why comparing slices of a text's letters finds just the names that it mentions. None of this
// runs.
part of screen

proof fn runs_are_mentions(words: Words, chars: [Char], withheld: Set<List<u8>>) {
  require words.are_of(chars)
  claim has_run(words, withheld) == any letters in withheld { mentions(chars, letters) }

  prove every from in 0..=chars.size {
    every to in 0..=chars.size {
      if from <= to { is_slice(chars, from, to) }
    }
  } by {
    run_is_slice(chars, from, to)
  }

  prove every from in 0..=chars.size {
    every to in from..=chars.size {
      run = spelled(chars[from..to])
      if is_edge(chars, from) and is_edge(chars, to) and run.size > 0 and withheld.has(run) {
        has_run(words, withheld)
      }
    }
  } by {
    mention_is_run(words, chars, withheld, from, to)
  }
}

proof fn mention_is_run(words: Words, chars: [Char], withheld: Set<List<u8>>, from: Int, to: Int) {
  require words.are_of(chars) and 0 <= from <= to <= chars.size
  require is_edge(chars, from) and is_edge(chars, to)
  require spelled(chars[from..to]).size > 0 and withheld.has(spelled(chars[from..to]))
  claim has_run(words, withheld)

  // The run's letters are the slice between two breaks.
  run_is_slice(chars, from, to)
  (start, end) = (spelled(chars[..from]).size, spelled(chars[..to]).size)
  prove is_break(chars, chars.size + 1, start) and is_break(chars, chars.size + 1, end)
}

// Whether the letters of a run of characters are a slice of the whole text's.
spec fn is_slice(chars: [Char], from: Int, to: Int) -> Bool {
  if not 0 <= from <= to <= chars.size { return false }
  (start, end) = (spelled(chars[..from]).size, spelled(chars[..to]).size)
  start <= end <= spelled(chars).size and spelled(chars[from..to]) == spelled(chars)[start..end]
}

proof fn run_is_slice(chars: [Char], from: Int, to: Int) {
  require 0 <= from <= to <= chars.size
  claim is_slice(chars, from, to)
}
