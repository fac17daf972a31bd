// What several routes read and reply.
import json { Json }
import sql { Row }
import server/owned
import ./words

// A change replies with an id and no text. The library stores that reply for a retry, so it could
// otherwise repeat a name that has been withheld since.
pub data Added is Json, Row { id: Int }

// A name or a spelling, which is kept byte for byte as it's sent. It needs a word, or it couldn't
// be recognized once it's withheld.
pub type Phrase = Text
  where it.char_count() <= 100 and words.has_word(it),
    "must be up to 100 characters, with a letter or a digit"

pub type Remark = Text where it.char_count() <= 500, "must be up to 500 characters"

// Reads a list's `after` and `limit` from the query string.
pub type Paging = owned.Wanted<100>
