// The routes that withhold and release a name.
import error
import json { Json }
import sql { Row }
import server/db { Page, Tx }
import server/http
import server/verbs { Verbs }
import ./access { Contributor, Custodian }
import ./screen { Screen }
import ./quota
import ./wire { Paging, Phrase }

pub fn add_routes(edit router: http.Router<Text>) {
  router.query("GET /withheld", list_withheld)
  router.change("PUT /withheld/:person_id", withhold)
  router.change("DELETE /withheld/:person_id", release)
}

// Call this in the same transaction that reads the texts to be shown.
pub fn load_screen(edit tx: Tx) -> Screen {
  Screen(tx.all<List<u8>>("select letters from {access.withheld_names()}"))
}

data Marked is Json, Row { person_id: Int }

fn list_withheld(_: Contributor, edit tx: Tx, paging: Paging) -> Page<Marked> {
  marked: sql.Rows<Marked> = "select distinct person_id from {access.withheld_names()}"
  tx.page<Marked>(marked, "person_id", paging.page())
}

// Other forms of the name, such as a first name by itself, a nickname or another spelling.
data OtherNames is Json { also: List<Phrase> = [] }

// This only ever adds names, so a second request can't release what the first withheld.
fn withhold(contributor: Contributor, edit tx: Tx, person_id: Int, others: OtherNames) {
  name = error.found(tx.one<Text>("select name from {access.people()} where id = {person_id}"))
  var names: List<Text> = [name]
  for other in others.also { names.push(other) }
  tx.execute(access.withhold(contributor, person_id, names))

  // A person's own name can always be withheld.
  if not others.also.is_empty() { quota.enforce(edit tx, :withheld_names) }
}

fn release(custodian: Custodian, edit tx: Tx, person_id: Int) {
  tx.must_change("delete from {access.withheld_names_for(custodian)} where person_id = {person_id}")
}
