// The routes for the people whom families enter.
import error
import json { Json }
import sql { Row }
import server/db { Page, Tx }
import server/http { Created, SignedIn }
import server/row
import server/verbs { Verbs }
import ./access { Contributor }
import ./family { Sex }
import ./wire { Added, Paging, Phrase }

pub fn add_routes(edit router: http.Router<Text>) {
  router.query("GET /people", list_people)
  router.query("GET /people/:id", show_person)
  router.change("POST /people", add_person)
  router.change("PATCH /people/:id", change_person)
  router.change("DELETE /people/:id", remove_person)
}

data PersonView is Json, Row { id: Int, name: Text, sex: Sex?, birth_year: Int? }

fn list_people(_: SignedIn<Text>, edit tx: Tx, paging: Paging) -> Page<PersonView> {
  tx.page<PersonView>(access.people(), "id", paging.page())
}

fn show_person(_: SignedIn<Text>, edit tx: Tx, id: Int) -> PersonView {
  error.found(tx.find<PersonView>(access.people(), id))
}

type Year = Int where 1 <= it <= 9999

data Details is Json, Row { name: Phrase, sex: Sex? = none, birth_year: Year? = none }
data Editable is Row { id: Int, details: Details }

fn add_person(contributor: Contributor, edit tx: Tx, new: Details) -> Created<Added> {
  Created(row.required(tx.execute_one<Added>("""
    insert into {access.people_for(contributor)} (entered_by, name, sex, birth_year)
    values ({contributor.account_id}, {new.name}, {new.sex}, {new.birth_year}) returning id
    """)))
}

fn change_person(contributor: Contributor, edit tx: Tx, id: Int, patch: http.Patch<Details>) {
  people = access.people_for(contributor)
  before = error.found(tx.find<Editable>(people, id))
  tx.save(people, before, Editable { id, details: patch.applied_to(before.details) })
}

fn remove_person(contributor: Contributor, edit tx: Tx, id: Int) {
  tx.must_change("delete from {access.people_for(contributor)} where id = {id}")
}
