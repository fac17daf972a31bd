// The routes that withhold and release a name.
import error
import json { Json }
import sql { Row }
import server/db { Page, Tx }
import server/http
import server/verbs { Verbs }
import ./access { Contributor, Custodian, listed_form }
import ./forms
import ./screen { Screen }
import ./quota
import ./wire { Paging, Phrase }

pub fn add_routes(edit router: http.Router<Text>) {
  router.query("GET /withheld", list_withheld)
  router.change("PUT /withheld/:person_id", withhold)
  router.change("DELETE /withheld/:person_id", release)
  router.change("POST /withheld/:person_id/release", take_back)
}

// Call this in the same transaction that reads the texts to be shown.
pub fn load_screen(edit tx: Tx) -> Screen {
  saved = tx.all<List<u8>>(
    "select unnest(array_prepend(letters, more_letters)) from {access.withheld_names()}"
  )

  // An older build may still be saving names after this one has started.
  Screen(saved + load_old_rows(edit tx, limit: none).flat_map(row => row.more_letters()))
}

// A row that an older build saved, without its `more_letters`.
data OldRow is Row { person_id: Int, name: Text, form: Text, letters: List<u8>, is_own_name: Bool }

fn load_old_rows(edit tx: Tx, limit: Int?) -> List<OldRow> {
  tx.all<OldRow>("""
    select person_id, withheld_name.name, {listed_form} as form, letters,
      withheld_name.name = person.name as is_own_name
    from {access.withheld_names()} join {access.people()} on person.id = person_id
    where more_letters is null limit {limit}
    """)
}

// The form's key may be in none of its rows, since a migration worked those out in SQL.
fn OldRow.more_letters(self) -> List<List<u8>> {
  var more = if @is_own_name { forms.turned_keys(@name) } else { [] }
  key = screen.key_of(@form)
  if key != @letters { more.push(key) }
  more
}

// Call this at startup, or every request will work these letters out again.
pub fn complete_old_rows() {
  loop {
    count = db.transaction(tx => {
      rows = load_old_rows(edit tx, limit: 500)
      for row in rows {
        tx.execute(
          access.complete_withheld_name(row.person_id, row.name, row.form, row.more_letters())
        )
      }

      rows.size
    })

    if count == 0 { return }
  }
}

pub fn is_withheld(edit tx: Tx, person_id: Int) -> Bool {
  tx.one<Int>("select 1 from {access.withheld_names()} where person_id = {person_id} limit 1")
    is not none
}

data Marked is Json, Row { person_id: Int }

fn list_withheld(_: Contributor, edit tx: Tx, paging: Paging) -> Page<Marked> {
  marked: sql.Rows<Marked> = "select distinct person_id from {access.withheld_names()}"
  tx.page<Marked>(marked, "person_id", paging.page())
}

// Other forms of the name, such as a first name by itself, a nickname or another spelling.
data OtherNames is Json { also: List<Phrase> = [] }

fn OtherNames.texts(self) -> List<Text> { @also.map(form => Text(form)) }

// The routes below compare names as plain text, and their replies have no body to show one in.
fn own_name(edit tx: Tx, person_id: Int) -> Text {
  error.found(tx.one<Text>("select name from {access.people()} where id = {person_id}"))
}

// This only ever adds names, so a second request can't release what the first withheld.
fn withhold(
  contributor: Contributor,
  edit tx: Tx,
  request: http.Request,
  person_id: Int,
  others: OtherNames,
) {
  refuse_also_in_query(request)
  name = own_name(edit tx, person_id)
  tx.execute(access.withhold_own_name(contributor, person_id, name))

  // A person's own name can always be withheld.
  if others.also.is_empty() { return }

  // A form that's saved has a row with its key, or an old row, so the others needn't be loaded.
  keys = others.also.map(form => screen.key_of(form))
  saved = tx.all<Text>("""
    select {listed_form} from {access.withheld_names()}
    where person_id = {person_id} and (letters = any({keys}::bytea[])
      or more_letters && {keys}::bytea[] or more_letters is null)
    """)

  new = forms.unsaved(saved + forms.turned(name), others.texts())
  tx.execute(access.withhold_forms(contributor, person_id, new))
  quota.enforce_forms(edit tx, contributor)
  quota.enforce(edit tx, :withheld_names)
}

fn release(
  custodian: Custodian,
  edit tx: Tx,
  request: http.Request,
  person_id: Int,
  body: http.Body,
) {
  if query_has_also(request.target()) or body_has_also(body.bytes) {
    fail error.bad_request(
      "DELETE releases the whole name, so nothing was released. To take a form back, use POST /withheld/:person/release"
    )
  }

  tx.must_change("delete from {access.withheld_names_for(custodian)} where person_id = {person_id}")
}

fn take_back(
  custodian: Custodian,
  edit tx: Tx,
  request: http.Request,
  person_id: Int,
  unwanted: OtherNames,
) {
  refuse_also_in_query(request)
  rows = access.withheld_names_for(custodian)
  saved = tx.all<Text>("select distinct {listed_form} from {rows} where person_id = {person_id}")
  if saved.is_empty() { fail error.not_found() }

  taken = forms.taken_back(own_name(edit tx, person_id), saved, unwanted.texts())
  tx.execute("delete from {rows} where person_id = {person_id} and {listed_form} = any({taken})")
}

// ## An `also` in the wrong place
// Ignoring one would show a name that its sender takes to be hidden. So it's found even where a
// typed input would miss it: empty, as `also[]`, or in a body that isn't a JSON object.

fn refuse_also_in_query(request: http.Request) {
  if query_has_also(request.target()) {
    fail error.bad_request("also goes in the body and not the query, so nothing was changed")
  }
}

fn query_has_also(target: Str) -> Bool {
  query = target.cut('?').1 else return false
  query.split('&').any(pair => {
    name = pair.cut('=').0.percent_decode() else return false
    name.cut('[').0 == "also"
  })
}

fn body_has_also(body: [u8]) -> Bool {
  members = json.decode<Map<Text, json.RawJson>>(body) catch _ { return body.contains("also") }
  members.has("also")
}
