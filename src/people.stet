// The routes for the people whom families enter.
import error
import json { Json }
import sql { Row }
import server/db { Page, Tx }
import server/http { Created, SignedIn }
import server/row
import server/verbs { Verbs }
import ./access { Contributor }
import ./family { Person, Sex }
import ./lookup { Lookup, matches }
import ./screen { Screen, Written }
import ./quota
import ./wire { Added, Paging, Phrase }
import ./withheld_names

pub fn add_routes(edit router: http.Router<Text>) {
  // A lookup among very long names goes on at a lower priority, as a long search for paths does.
  router.with(http.Options { slow: :cut }, group => group.read("GET /people", list_people))
  router.query("GET /people/:id", show_person)
  router.change("POST /people", add_person)
  router.change("PATCH /people/:id", change_person)
  router.change("DELETE /people/:id", remove_person)
}

pub data PersonRow is Row { facts: Person, name: Written }

// The name is null if it's withheld, whether it was marked for this person or for a namesake.
pub data PersonView { id: Int, name: Text?, sex: Sex?, birth_year: Int? }
pub PersonView is Json { writes_null = true }

pub fn PersonRow.view(self, screen: Screen) -> PersonView {
  claim result.id == @facts.id and screen.shows_as(@name, result.name)

  Person { id, sex, birth_year } = @facts
  PersonView { id, name: @name.through(screen), sex, birth_year }
}

type Typed = Text
  where it.char_count() <= 100 and not Lookup(it).is_empty(),
    "must be up to 100 characters, with a letter or a digit"

data Filter { name: Typed? }
Filter is http.Query { null_is_none = false }

fn list_people(
  _: SignedIn<Text>,
  request: http.Request,
  filter: Filter,
  paging: Paging,
) -> Page<PersonView> {
  typed = filter.name else return db.snapshot(tx => page_of_everyone(edit tx, paging))
  (everyone, screen) = db.snapshot(tx => (load(edit tx), withheld_names.load_screen(edit tx)))
  page_among(request.compute(() => look_up(everyone, screen, typed)), paging)
}

fn page_of_everyone(edit tx: Tx, paging: Paging) -> Page<PersonView> {
  screen = withheld_names.load_screen(edit tx)
  page = tx.page<PersonRow>(access.people(), "id", paging.page())
  Page { items: page.items.map(person => person.view(screen)), next: page.next }
}

pub fn load(edit tx: Tx) -> List<PersonRow> {
  tx.all<PersonRow>("select id, sex, birth_year, name from {access.people()}")
}

// Only the names that can be shown are compared. If a hidden one could match, even just to give a
// page its `next`, anyone could spell it out a letter at a time.
fn look_up(everyone: [PersonRow], screen: Screen, typed: Str) -> List<PersonView> {
  // Nobody is found unless their name matches, and is one that the screen shows.
  claim every each in result {
    each.name is some(name) and matches(name, typed) and not screen.hides(name)
  }

  claim every each in result {
    any person in everyone { person.view(screen) == each }
  }

  // Nobody else is missed.
  claim every person in everyone {
    view = person.view(screen)
    if view.name is some(name) and matches(name, typed) { result.has(view) }
  }

  lookup = Lookup(typed)
  var found = List<PersonView>()
  for person in everyone {
    view = person.view(screen)
    if view.name is some(name) and lookup.finds(name) { found.push(view) }
  }

  found
}

data Numbered is Row { id: Int }

// The database pages the ids, so that `after` and `next` are those of the whole list. It doesn't
// read the people again, since one may have been renamed or withheld after they were found.
fn page_among(found: [PersonView], paging: Paging) -> Page<PersonView> {
  by_id = Map.of(found, view => (view.id, copy view))
  ids: sql.Rows<Numbered> = "select unnest({by_id.keys()}::bigint[]) as id"
  page = db.page<Numbered>(ids, "id", paging.page())
  Page { items: page.items.map(each => by_id[each.id]), next: page.next }
}

fn show_person(_: SignedIn<Text>, edit tx: Tx, id: Int) -> PersonView {
  error.found(tx.find<PersonRow>(access.people(), id)).view(withheld_names.load_screen(edit tx))
}

type Year = Int where 1 <= it <= 9999

data Details is Json, Row { name: Phrase, sex: Sex? = none, birth_year: Year? = none }
data Editable is Row { id: Int, details: Details }

fn add_person(contributor: Contributor, edit tx: Tx, new: Details) -> Created<Added> {
  added = tx.execute_one<Added>("""
    insert into {access.people_for(contributor)} (entered_by, name, sex, birth_year)
    values ({contributor.account_id}, {new.name}, {new.sex}, {new.birth_year}) returning id
    """)
  quota.enforce(edit tx, :people)
  Created(row.required(added))
}

fn change_person(contributor: Contributor, edit tx: Tx, id: Int, patch: http.Patch<Details>) {
  people = access.people_for(contributor)
  before = error.found(tx.find<Editable>(people, id))
  tx.save(people, before, Editable { id, details: patch.applied_to(before.details) })
}

// The database refuses this while their name is withheld or a ruling is about them, since only a
// custodian may end either.
fn remove_person(contributor: Contributor, edit tx: Tx, id: Int) {
  // The database names only one of the keys that refuse it, and this reason comes first.
  is_withheld = withheld_names.is_withheld(edit tx, id)
  removed = tx.execute_and_count(
    "delete from {access.people_for(contributor)} where id = {id}"
  ) catch error.Error { cause: :foreign_key(key), .. } {
    if is_withheld or key == "withheld_name_person_id_fkey" {
      fail error.conflict("a person can't be removed while their name is withheld")
    }

    fail error.conflict("a person can't be removed while a ruling is about them")
  }

  if removed == 0 { fail error.not_found() }
}
