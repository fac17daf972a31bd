// The routes for the community's kinship terms.
import error
import json { Json }
import sql { Row }
import unicode
import server/db { Page, Tx }
import server/http { Created, SignedIn }
import server/row
import server/verbs { Verbs }
import ./access { Custodian }
import ./screen { Screen, Written }
import ./quota
import ./wire { Added, Paging, Phrase, Remark }
import ./withheld_names

pub fn add_routes(edit router: http.Router<Text>) {
  router.query("GET /terms", list_terms)
  router.change("POST /terms", add_term)
  router.change("PATCH /terms/:id", change_term)
  router.change("DELETE /terms/:id", remove_term)
}

pub data TermRow is Row { id: Int, spelling: Written, meaning: Written }

// A text is null if it has a withheld name in it.
pub data TermView { id: Int, spelling: Text?, meaning: Text? }
pub TermView is Json { writes_null = true }

pub fn TermRow.view(self, screen: Screen) -> TermView {
  claim result.id == @id and screen.shows_as(@spelling, result.spelling)
  claim screen.shows_as(@meaning, result.meaning)

  TermView { id: @id, spelling: @spelling.through(screen), meaning: @meaning.through(screen) }
}

// Whether the spelling is that of one of these terms, byte for byte, unless it has to be hidden.
pub spec fn TermView.is_spelled_from(self, terms: [TermRow], screen: Screen) -> Bool {
  any row in terms { row.id == @id and screen.shows_as(row.spelling, @spelling) }
}

pub fn check_exists(edit tx: Tx, id: Int) {
  if tx.one<Int>("select id from {access.terms()} where id = {id}") is none {
    fail error.not_found("there's no such term")
  }
}

fn list_terms(_: SignedIn<Text>, edit tx: Tx, paging: Paging) -> Page<TermView> {
  screen = withheld_names.load_screen(edit tx)
  page = tx.page<TermRow>(access.terms(), "id", paging.page())
  Page { items: page.items.map(term => term.view(screen)), next: page.next }
}

data Details is Json, Row { spelling: Phrase, meaning: Remark = "" }
data Editable is Row { id: Int, details: Details }

// Whether another term has this spelling, however its accents are encoded. The spellings are loaded
// as plain text only to compare them.
fn is_taken(edit tx: Tx, spelling: Str, except_id: Int?) -> Bool {
  others =
    tx.all<Text>("select spelling from {access.terms()} where id is distinct from {except_id}")
  wanted = unicode.nfd(spelling)
  others.any(other => unicode.nfd(other) == wanted)
}

fn add_term(custodian: Custodian, edit tx: Tx, new: Details) -> Created<Added> {
  if is_taken(edit tx, new.spelling, except_id: none) {
    fail error.conflict("a term is already spelled that way", code: "duplicate")
  }

  added = tx.execute_one<Added>("""
    insert into {access.terms_for(custodian)} (spelling, meaning)
    values ({new.spelling}, {new.meaning}) returning id
    """)
  quota.enforce(edit tx, :terms)
  Created(row.required(added))
}

fn change_term(custodian: Custodian, edit tx: Tx, id: Int, patch: http.Patch<Details>) {
  terms = access.terms_for(custodian)
  before = error.found(tx.find<Editable>(terms, id))
  details = patch.applied_to(before.details)

  // An earlier release may have saved a term both ways, and each can keep its spelling.
  if details.spelling != before.details.spelling
      and is_taken(edit tx, details.spelling, except_id: id) {
    fail error.conflict("it already exists")
  }

  tx.save(terms, before, Editable { id, details })
}

// The database refuses this while the term is in use.
fn remove_term(custodian: Custodian, edit tx: Tx, id: Int) {
  removed = tx.execute_and_count(
    "delete from {access.terms_for(custodian)} where id = {id}"
  ) catch error.Error { cause: :foreign_key(_), .. } {
    fail error.conflict("a term can't be removed while a rule, a ruling or a preference uses it")
  }

  if removed == 0 { fail error.not_found() }
}
