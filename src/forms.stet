// Decides which forms of a person's name are withheld, and which a request is about.
import unicode
import ./screen

// A person's own name with its last word moved to the front, and with its first moved to the end.
// Punctuation that stands alone isn't a word.
pub fn turned(own_name: Str) -> List<Text> {
  words = unicode
    .split_where(own_name, c => c.is_space() or screen.is_odd_blank(c))
    .filter(word => not screen.key_of(word).is_empty())
  if words.size < 2 { return [] }

  var orders = List<Text>()
  for from in [words.size - 1, 1] {
    orders.push_unique((words[from..] + words[..from]).join(" "))
  }

  orders
}

pub fn turned_keys(own_name: Str) -> List<List<u8>> {
  turned(own_name).map(order => screen.key_of(order))
}

// Two forms are the same if they differ only in case, accents, spaces, punctuation or style.
spec fn is_among(form: Str, others: [Text]) -> Bool { has_key(others, screen.key_of(form)) }

spec fn has_key(forms: [Text], key: [u8]) -> Bool {
  any form in forms { screen.key_of(form) == key }
}

// Returns one of each wanted form that isn't saved for the person yet. A repeat costs nothing, so
// it mustn't be saved, or one account could fill the service with spellings of one form.
pub fn unsaved(saved: [Text], wanted: [Text]) -> List<Text> {
  // No form that a family asked for is dropped.
  claim every form in wanted { is_among(form, saved) or is_among(form, result) }

  // None is charged for twice.
  claim every at, form in result {
    wanted.has(form) and not is_among(form, saved) and not is_among(form, result[..at])
  }

  var keys = Set.of(saved.map(form => screen.key_of(form))), new = List<Text>()
  for done, form in wanted {
    invariant every key: List<u8> { keys.has(key) == (has_key(saved, key) or has_key(new, key)) }
    invariant every earlier in wanted[..done] { keys.has(screen.key_of(earlier)) }

    key = screen.key_of(form)
    if keys.has(key) { continue }
    keys.add(key)
    new.push(form)
  }

  new
}

// Returns those of a person's saved forms that go when a custodian takes back `unwanted`.
pub fn taken_back(own_name: Str, saved: [Text], unwanted: [Text]) -> List<Text> {
  // Their own name isn't released, however it was typed, and nor is a form that wasn't asked for.
  claim not result.has(own_name)
  claim every form in result {
    saved.has(form) and is_among(form, unwanted) and screen.key_of(form) != screen.key_of(own_name)
  }

  claim every form in saved {
    if is_among(form, unwanted) and screen.key_of(form) != screen.key_of(own_name) {
      result.has(form)
    }
  }

  var keys = Set.of(unwanted.map(form => screen.key_of(form)))
  _ = keys.swap_remove(screen.key_of(own_name))
  saved.filter(form => keys.has(screen.key_of(form)))
}
