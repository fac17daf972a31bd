// The routes that withhold and release a name. withheld_names.stet says what's saved for one.
import error
import json { Json }
import sql { Row }
import server/db { Page, Tx }
import server/http
import server/verbs { Verbs }
import ./access { Contributor, Custodian }
import ./forms
import ./quota
import ./wire { Paging, Phrase }
import ./withheld_names

pub fn add_routes(edit router: http.Router<Text>) {
  router.query("GET /withheld", list_withheld)
  router.change("PUT /withheld/:person_id", withhold)
  router.change("DELETE /withheld/:person_id", release)
  router.change("POST /withheld/:person_id/release", take_back)
}

data Marked is Json, Row { person_id: Int }

fn list_withheld(_: Contributor, edit tx: Tx, paging: Paging) -> Page<Marked> {
  marked: sql.Rows<Marked> = "select distinct person_id from {access.withheld_names()}"
  tx.page<Marked>(marked, "person_id", paging.page())
}

// A form may be a first name by itself, a nickname or another spelling.
data FormList is Json { also: List<Phrase> = [] }

fn FormList.texts(self) -> List<Text> { @also.map(form => Text(form)) }

// The routes below compare names as plain text, and their replies have no body to show one in.
fn own_name(edit tx: Tx, person_id: Int) -> Text {
  error.found(tx.one<Text>("select name from {access.people()} where id = {person_id}"))
}

// This only ever adds names, so a second request can't release what the first withheld.
fn withhold(
  contributor: Contributor,
  edit tx: Tx,
  request: http.Request,
  person_id: Int,
  listed: FormList,
) {
  refuse_also_in_query(request)
  name = own_name(edit tx, person_id)
  withheld_names.add_own_name(contributor, edit tx, person_id, name)

  // A person's own name can always be withheld.
  if listed.also.is_empty() { return }

  wanted = listed.texts()
  saved = withheld_names.load_similar(edit tx, person_id, wanted)
  new = forms.unsaved(saved + withheld_names.turned_orders(name), wanted)
  withheld_names.add_forms(contributor, edit tx, person_id, new)
  quota.enforce_forms(edit tx, contributor)
  quota.enforce(edit tx, :withheld_names)
}

fn release(
  custodian: Custodian,
  edit tx: Tx,
  request: http.Request,
  person_id: Int,
  body: http.Body,
) {
  if query_has_also(request.target()) or body_has_also(body.bytes) {
    fail error.bad_request(
      "DELETE releases the whole name, so nothing was released. To take a form back, use POST /withheld/:person/release"
    )
  }

  withheld_names.remove_all(custodian, edit tx, person_id)
}

fn take_back(
  custodian: Custodian,
  edit tx: Tx,
  request: http.Request,
  person_id: Int,
  unwanted: FormList,
) {
  refuse_also_in_query(request)
  saved = withheld_names.load_all(edit tx, person_id)
  if saved.is_empty() { fail error.not_found() }

  taken = forms.taken_back(own_name(edit tx, person_id), saved, unwanted.texts())
  withheld_names.remove_forms(custodian, edit tx, person_id, taken)
}

// ## An `also` in the wrong place
// Ignoring one would show a name that its sender takes to be hidden. So it's found even where a
// typed input would miss it: empty, as `also[]`, or in a body that isn't a JSON object.

fn refuse_also_in_query(request: http.Request) {
  if query_has_also(request.target()) {
    fail error.bad_request("also goes in the body and not the query, so nothing was changed")
  }
}

fn query_has_also(target: Str) -> Bool {
  query = target.cut('?').1 else return false
  query.split('&').any(pair => {
    name = pair.cut('=').0.percent_decode() else return false
    name.cut('[').0 == "also"
  })
}

fn body_has_also(body: [u8]) -> Bool {
  members = json.decode<Map<Text, json.RawJson>>(body) catch _ { return body.contains("also") }
  members.has("also")
}
