// Chooses which of a request's forms are saved or taken back. `saved` has names that are already
// withheld for the person, and withheld_names.stet says what a form and a key are.
import ./withheld_names { key_of }

// Two names are the same if they differ only in case, accents, spaces, punctuation or style.
spec fn is_among(form: Str, others: [Text]) -> Bool { has_key(others, key_of(form)) }

spec fn has_key(names: [Text], key: [u8]) -> Bool {
  any name in names { key_of(name) == key }
}

// Returns one of each wanted form that isn't saved for the person yet. A repeat costs nothing, so
// it mustn't be saved, or one account could fill the service with spellings of one form.
pub fn unsaved(saved: [Text], wanted: [Text]) -> List<Text> {
  // No form that a family asked for is dropped.
  claim every form in wanted { is_among(form, saved) or is_among(form, result) }

  // None is charged for twice.
  claim every at, form in result {
    wanted.has(form) and not is_among(form, saved) and not is_among(form, result[..at])
  }

  var keys = Set.of(saved.map(form => key_of(form))), new = List<Text>()
  for done, form in wanted {
    invariant every key: List<u8> { keys.has(key) == (has_key(saved, key) or has_key(new, key)) }
    invariant every earlier in wanted[..done] { keys.has(key_of(earlier)) }

    key = key_of(form)
    if keys.has(key) { continue }
    keys.add(key)
    new.push(form)
  }

  new
}

// Returns those of the saved names that go when a custodian takes back `unwanted`.
pub fn taken_back(own_name: Str, saved: [Text], unwanted: [Text]) -> List<Text> {
  // Their own name isn't released, however it was typed, and nor is a form that wasn't asked for.
  claim not result.has(own_name)
  claim every form in result {
    saved.has(form) and is_among(form, unwanted) and key_of(form) != key_of(own_name)
  }

  claim every form in saved {
    if is_among(form, unwanted) and key_of(form) != key_of(own_name) { result.has(form) }
  }

  var keys = Set.of(unwanted.map(form => key_of(form)))
  _ = keys.swap_remove(key_of(own_name))
  saved.filter(form => keys.has(key_of(form)))
}
