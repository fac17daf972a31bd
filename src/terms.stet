// The routes for the community's kinship terms.
import error
import json { Json }
import server/db { Tx }
import server/http { Created }
import server/verbs { Verbs }
import ./access { Custodian }
import ./wire { Added, Phrase, Remark }

pub fn add_routes(edit router: http.Router<Text>) { router.change("POST /terms", add_term) }

data NewTerm is Json { spelling: Phrase, meaning: Remark = "" }

fn add_term(custodian: Custodian, edit tx: Tx, new: NewTerm) -> Created<Added> {
  added = tx.execute_one<Added>("""
    insert into {access.terms_for(custodian)} (spelling, meaning)
    values ({new.spelling}, {new.meaning})
    on conflict (spelling) do nothing returning id
    """)
  Created(added else fail error.conflict("a term is already spelled that way", code: "duplicate"))
}
