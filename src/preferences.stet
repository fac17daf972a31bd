// The routes for the custodians' list of preferences. priority.stet says what each kind means.
import error
import json { Json }
import sql { Row }
import server/db { Tx }
import server/http { SignedIn }
import server/verbs { Verbs }
import ./access { Custodian }
import ./community { MaxLinks }
import ./family { Sex }
import ./kinship { TermId }
import ./priority { Aim, Preference }
import ./screen { Screen, Written }
import ./terms
import ./wire { Remark }
import ./withheld_names

pub fn add_routes(edit router: http.Router<Text>) {
  router.query("GET /preferences", show_list)

  // A full list's notes have 10,000 characters, and JSON may escape each as 12 bytes.
  router.with(http.Options { max_body: 131_072 }, group => {
    group.change("PUT /preferences", replace_list)
  })
}

pub type Kind = closest | line | term
pub Kind is Json, Row

// A preference as it's sent, stored and shown, with the fields of every kind.
pub data Entry<Note> {
  kind: Kind,
  sex: Sex? = none,
  term_id: TermId? = none,
  within: MaxLinks? = none,
  note: Note? = none,
}

pub Entry<Note: Json> is Json { null_is_none = false }
pub Entry<Note: Row> is Row

// A preference that's in the list, with the row that it was loaded from.
pub data SavedPreference { preference: Preference, row: Entry<Written> }

// The note is null if it has a withheld name in it, and left out if there's none.
pub type PreferenceView = Entry<Text?>

// It's none unless the entry has just the fields of its kind.
fn Entry.aim(self) -> Aim? {
  match (@kind, @sex, @term_id) {
    (:closest, none, none) => :closest
    (:line, some(sex), none) => :line(sex)
    (:term, none, some(id)) => :term(id)
    else => none
  }
}

table Kind.usage(self) -> error.Sentence {
  :closest => "a closest preference has no sex or term_id"
  :line    => "a line preference takes sex, and has no term_id"
  :term    => "a term preference takes term_id, and has no sex"
}

pub fn SavedPreference.view(self, screen: Screen) -> PreferenceView {
  claim @is_shown_as(result, screen)

  PreferenceView {
    kind: @row.kind,
    sex: @row.sex,
    term_id: @row.term_id,
    within: @row.within,
    note: if @row.note is some(note) { some(note.through(screen)) } else { none },
  }
}

pub spec fn SavedPreference.is_shown_as(self, view: PreferenceView, screen: Screen) -> Bool {
  (view.kind, view.sex, view.term_id, view.within)
      == (@row.kind, @row.sex, @row.term_id, @row.within)
    and match @row.note {
      some(note) => view.note is some(shown) and screen.shows_as(note, shown)
      none => view.note is none
    }
}

pub fn load(edit tx: Tx) -> List<SavedPreference> {
  rows = tx.all<Entry<Written>>("select * from {access.preferences()} order by position")
  rows.map(row => {
    aim = row.aim() else panic("the table's check gives a preference the fields of its kind")
    SavedPreference { preference: Preference { aim, within: row.within }, row }
  })
}

data ListView is Json { preferences: List<PreferenceView> }

fn show_list(_: SignedIn<Text>, edit tx: Tx) -> ListView {
  screen = withheld_names.load_screen(edit tx)
  ListView { preferences: load(edit tx).map(saved => saved.view(screen)) }
}

type Entries = List<Entry<Remark>> where it.size <= 20, "must have up to 20 preferences"
data NewList is Json { preferences: Entries }

fn replace_list(custodian: Custodian, edit tx: Tx, new: NewList) {
  for entry in new.preferences {
    if entry.aim() is none { fail error.bad_request(entry.kind.usage()) }
  }

  rows = access.preferences_for(custodian)
  tx.execute("delete from {rows}")
  for at, entry in new.preferences {
    if entry.term_id is some(id) { terms.check_exists(edit tx, id) }
    tx.execute("""
      insert into {rows} (position, kind, sex, term_id, within, note)
      values ({at + 1}, {entry.kind}, {entry.sex}, {entry.term_id}, {entry.within}, {entry.note})
      """)
  }
}
