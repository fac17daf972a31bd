// Decides which forms of a person's name a request is about.
import ./screen

// Two forms are the same if they differ only in case, accents, spaces, punctuation or style.
spec fn is_among(form: Str, others: [Text]) -> Bool {
  any other in others { screen.key_of(other) == screen.key_of(form) }
}

// Returns those of a person's saved forms that go when a custodian takes back `unwanted`.
pub fn taken_back(own_name: Str, saved: [Text], unwanted: [Text]) -> List<Text> {
  // Their own name isn't released, however it was typed, and nor is a form that wasn't asked for.
  claim not result.has(own_name)
  claim every form in result {
    saved.has(form) and is_among(form, unwanted) and screen.key_of(form) != screen.key_of(own_name)
  }

  claim every form in saved {
    if is_among(form, unwanted) and screen.key_of(form) != screen.key_of(own_name) {
      result.has(form)
    }
  }

  var keys = Set.of(unwanted.map(form => screen.key_of(form)))
  _ = keys.swap_remove(screen.key_of(own_name))
  saved.filter(form => keys.has(screen.key_of(form)))
}
