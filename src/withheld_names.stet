// What's saved for a withheld name, and the statements that read and write it.
//
// A withheld name is either a person's *own name* or a *form*, which is an entry in `also`.
// - Its *letters* are what the screen looks for. They leave out case, accents and punctuation.
// - Its *styles* are the name as it was typed and, if their letters differ, in ordinary letters.
// - Its *key* is its letters in the ordinary style. Two names with one key count as the same.
// - An own name also has up to two *turned orders*, such as "Moss Lira" for "Lira Moss".
//
// The table withheld_name has a row for each style of each withheld name, with these columns:
// - `person_id` is whom the name is withheld for.
// - `name` is the style, and `letters` is its letters.
// - `listed_as` is the withheld name as it was typed, which ties its rows together. In an early
//   release's row it may be null, and `name` then stands for it.
// - `listed_by` is the account whose quota a form counts against. It's null for an own name, and
//   for a form from before there was a quota.
// - `more_letters` is what else the row hides, which is the keys of an own name's turned orders.
//
// An *old row* is one that a build saved before there was a `more_letters`, so it has null there.
// Upgrading it fills that in, and adds the name's key if the row's `letters` aren't that key.
import sql { Row }
import server/db { Tx }
import server/row
import ./access { Contributor, Custodian }
import ./screen { Screen }
import ./styles { split_at_blanks, unstyled }
import ./words { letters_of }

// The withheld name that a row is a style of.
const typed_name: Sql = "coalesce(listed_as, withheld_name.name)"

const is_old_row: Sql = "more_letters is null"

// ## What a name hides

fn styles_of(name: Str) -> List<Text> {
  plain = unstyled(name)
  if letters_of(plain) == letters_of(name) { [name] } else { [name, plain] }
}

// A few letters have only an accent as their ordinary style, and a name of those keeps its own.
pub fn key_of(name: Str) -> List<u8> {
  ordinary = letters_of(unstyled(name))
  if ordinary.is_empty() { letters_of(name) } else { ordinary }
}

// The name with its last word moved to the front, and with its first moved to the end. Its words
// are split only at blanks, and not as the screen splits them, so that "Ma'ri" or "Jane-Wen" moves
// whole. Punctuation that stands alone isn't a word.
pub fn turned_orders(own_name: Str) -> List<Text> {
  words = split_at_blanks(own_name).filter(word => not key_of(word).is_empty())
  if words.size < 2 { return [] }

  var orders = List<Text>()
  for from in [words.size - 1, 1] {
    orders.push_unique((words[from..] + words[..from]).join(" "))
  }

  orders
}

fn turned_keys(own_name: Str) -> List<List<u8>> {
  turned_orders(own_name).map(order => key_of(order))
}

// ## Withholding

pub fn add_own_name(contributor: Contributor, edit tx: Tx, person_id: Int, own_name: Text) {
  add(contributor, edit tx, person_id, [own_name], turned_keys(own_name), listed_by: none)
}

pub fn add_forms(contributor: Contributor, edit tx: Tx, person_id: Int, forms: [Text]) {
  add(contributor, edit tx, person_id, forms, more_letters: [], listed_by: contributor.account_id)
}

fn add(
  contributor: Contributor,
  edit tx: Tx,
  person_id: Int,
  names: [Text],
  more_letters: [List<u8>],
  listed_by: Int?,
) {
  var listed_as = List<Text>(), styles = List<Text>()
  for name in names {
    styles.append(styles_of(name))
    listed_as.grow_to(styles.size, name)
  }

  letters = styles.map(style => letters_of(style))
  tx.execute("""
    insert into {access.new_withheld_names_for(contributor)}
      (person_id, listed_by, more_letters, listed_as, name, letters)
    select {person_id}, {listed_by}::bigint, {more_letters}::bytea[],
      unnest({listed_as}::text[]), unnest({styles}::text[]), unnest({letters}::bytea[])
    on conflict do nothing
    """)
}

// ## Releasing

// Removes the person's own name and all of their forms, or fails with 404 if they aren't withheld.
pub fn remove_all(custodian: Custodian, edit tx: Tx, person_id: Int) {
  tx.must_change("delete from {access.withheld_names_for(custodian)} where person_id = {person_id}")
}

// Each form has to be given as it was typed.
pub fn remove_forms(custodian: Custodian, edit tx: Tx, person_id: Int, forms: [Text]) {
  tx.execute("""
    delete from {access.withheld_names_for(custodian)}
    where person_id = {person_id} and {typed_name} = any({forms})
    """)
}

// ## Reading

// Call this in the same transaction that reads the texts to be shown.
pub fn load_screen(edit tx: Tx) -> Screen {
  saved = tx.all<List<u8>>(
    "select unnest(array_prepend(letters, more_letters)) from {access.withheld_names()}"
  )

  // An older build may still be saving names after this one has started.
  Screen(saved + load_old_rows(edit tx, limit: none).flat_map(each => each.more_letters()))
}

pub fn is_withheld(edit tx: Tx, person_id: Int) -> Bool {
  tx.one<Int>("select 1 from {access.withheld_names()} where person_id = {person_id} limit 1")
    is not none
}

// The person's withheld names as they were typed. They're for comparing, and mustn't be shown.
pub fn load_all(edit tx: Tx, person_id: Int) -> List<Text> {
  tx.all<Text>(
    "select distinct {typed_name} from {access.withheld_names()} where person_id = {person_id}"
  )
}

// Just those that might have the key of one of these forms, since a person may have thousands. A
// name's key is in one of its rows, unless they're old.
pub fn load_similar(edit tx: Tx, person_id: Int, forms: [Text]) -> List<Text> {
  keys = forms.map(form => key_of(form))
  tx.all<Text>("""
    select {typed_name} from {access.withheld_names()}
    where person_id = {person_id} and (letters = any({keys}::bytea[])
      or more_letters && {keys}::bytea[] or {is_old_row})
    """)
}

// How many forms count against the account. One that has two styles counts once.
pub fn count_forms(edit tx: Tx, account_id: Int) -> Int {
  count = tx.one<Int>("""
    select count(distinct (person_id, listed_as)) from {access.withheld_names()}
    where listed_by = {account_id}
    """)
  row.required(count)
}

// ## Old rows

data OldRow is Row {
  person_id: Int,
  style: Text,
  typed_name: Text,
  letters: List<u8>,
  is_own_name: Bool,
}

fn load_old_rows(edit tx: Tx, limit: Int?) -> List<OldRow> {
  tx.all<OldRow>("""
    select person_id, withheld_name.name as style, {typed_name} as typed_name, letters,
      withheld_name.name = person.name as is_own_name
    from {access.withheld_names()} join {access.people()} on person.id = person_id
    where {is_old_row} limit {limit}
    """)
}

// The name's key may be in none of its rows, since a migration worked their letters out in SQL.
fn OldRow.more_letters(self) -> List<List<u8>> {
  var more = if @is_own_name { turned_keys(@style) } else { [] }
  key = key_of(@typed_name)
  if key != @letters { more.push(key) }
  more
}

// Call this at startup, or every request will work out the old rows' `more_letters` again.
pub fn upgrade_old_rows() {
  loop {
    count = db.transaction(tx => {
      rows = load_old_rows(edit tx, limit: 500)
      for each_row in rows { each_row.upgrade(edit tx) }
      rows.size
    })

    if count == 0 { return }
  }
}

fn OldRow.upgrade(self, edit tx: Tx) {
  tx.execute("""
    update {access.withheld_names_to_upgrade()} set more_letters = {@more_letters()}::bytea[]
    where person_id = {@person_id} and name = {@style} and {typed_name} = {@typed_name}
      and {is_old_row}
    """)
}
