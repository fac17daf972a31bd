// What several routes read and reply.
import json { Json }
import sql { Row }
import unicode

// A change replies with an id and no text. The library stores that reply for a retry, so it could
// otherwise repeat a name that has been withheld since.
pub data Added is Json, Row { id: Int }

// A name or a spelling, which is kept byte for byte as it's sent.
pub type Phrase = Text where is_phrase(it), "must be up to 100 characters, with a letter or a digit"

fn is_phrase(text: Str) -> Bool {
  text.char_count() <= 100
    and text.char_list().any(c => unicode.is_letter(c) or unicode.is_digit(c))
}

pub type Remark = Text where it.char_count() <= 500, "must be up to 500 characters"
