// The tables.
import server/db
import server/db_rules
import server/idempotency_sql

pub type Migrations {}

// At startup the server runs any of these that it hasn't run before. To change a table, add a step
// at the end, and never edit one that has run.
pub Migrations is db.Schema {
  steps = [
    // Another app has another id, so neither starts on the other's database.
    db.app_id("85b835b46c85b25f"),
    idempotency_sql.create_table,
    db.step(
      "create_account",
      """
        create table account (
          id bigserial primary key,
          role text not null check (role in ('learner', 'family', 'custodian', 'admin')),
          token_hash bytea unique);
        insert into account (role) values ('admin')
        """,
    ),
    db.step(
      "create_term",
      """
        create table term (
          id bigserial primary key,
          spelling text not null unique,
          meaning text not null)
        """,
    ),
    db.step(
      "create_person",
      """
        create table person (
          id bigserial primary key,
          entered_by bigint not null references account,
          name text not null,
          sex text check (sex in ('female', 'male')),
          birth_year integer);
        create index on person (entered_by)
        """,
    ),
    // withheld_names.stet says what a row holds, after all of the steps below.
    db.step(
      "create_withheld_name",
      """
        create table withheld_name (
          person_id bigint not null references person,
          name text not null,
          letters bytea not null,
          primary key (person_id, name))
        """,
    ),
    // A corrected spelling would no longer match the withheld one, and so would be shown.
    db_rules.on_update(
      "withheld_name_is_fixed",
      "person",
      "new.name = old.name or not exists (select 1 from withheld_name where person_id = new.id)",
      message: "a name can't be changed while it's withheld",
    ),
    db.step(
      "create_link",
      """
        create table link (
          id bigserial primary key,
          person_id bigint not null references person on delete cascade,
          relation text not null check (relation in ('parent', 'sibling', 'spouse')),
          relative_id bigint not null references person on delete cascade,
          unique (person_id, relation, relative_id),
          check (person_id < relative_id or (relation = 'parent' and person_id > relative_id)));
        create index on link (relative_id)
        """,
    ),
    db.step(
      "create_rule",
      """
        create table rule (
          id bigserial primary key,
          kind text not null check (kind in ('link', 'combine', 'same_term')),
          relation text check (relation in ('parent', 'child', 'sibling', 'spouse')),
          first bigint references term,
          second bigint references term,
          gives bigint references term,
          speaker_sex text check (speaker_sex in ('female', 'male')),
          via_sex text check (via_sex in ('female', 'male')),
          relative_sex text check (relative_sex in ('female', 'male')),
          relative_age text check (relative_age in ('older', 'younger')),
          constraint has_fields_of_kind check (
            (relation is not null) = (kind = 'link')
            and (first is not null) = (kind = 'combine')
            and (second is not null) = (kind <> 'link')
            and (gives is not null) = (kind <> 'same_term')
            and (via_sex is null or kind <> 'link')))
        """,
    ),
    db.step(
      "create_ruling",
      """
        create table ruling (
          speaker_id bigint not null references person,
          relative_id bigint not null references person,
          term_id bigint not null references term,
          path_links integer not null check (path_links > 0),
          note text not null,
          primary key (speaker_id, relative_id));
        create index on ruling (relative_id)
        """,
    ),
    // `words.letters_of` now gives i for ı.
    db.step(
      "fold_dotless_i",
      """
        update withheld_name
        set letters = convert_to(replace(convert_from(letters, 'UTF8'), 'ı', 'i'), 'UTF8')
        where position(convert_to('ı', 'UTF8') in letters) > 0
        """,
    ),
    // A styled name is now saved in ordinary letters too. An older build would show
    // names that this one hides, so it mustn't start.
    db.step(
      "withhold_unstyled_names",
      """
        insert into withheld_name (person_id, name, letters)
        select person_id, normalize(name, NFKC),
          convert_to(lower(normalize(convert_from(letters, 'UTF8'), NFKD) collate "C"), 'UTF8')
        from withheld_name where convert_from(letters, 'UTF8') is not NFKD normalized
        on conflict do nothing
        """,
    ).block_rollback(),
    // A styled form has a second row in ordinary letters, and the two are taken back together.
    // `listed_as` is the form that a row was saved for, or null if its `name` will do for that. It
    // won't in the rows that the last step added, where "Ｎｉａ™" became "NiaTM".
    db.step(
      "add_withheld_name_listed_as",
      """
        alter table withheld_name add column listed_as text;
        update withheld_name plain set listed_as = styled.name from withheld_name styled
        where convert_from(styled.letters, 'UTF8') is not NFKD normalized
          and plain.person_id = styled.person_id and plain.name = normalize(styled.name, NFKC)
          and plain.letters
            = convert_to(lower(normalize(convert_from(styled.letters, 'UTF8'), NFKD) collate "C"), 'UTF8')
        """,
    ),
    // The account whose quota a form counts against. It's null for a person's own name, and for the
    // forms that were saved before this step.
    db.step(
      "add_withheld_name_listed_by",
      "alter table withheld_name add column listed_by bigint references account",
    ),
    // An older build would show "Nia2" while Nia is withheld, so it mustn't start.
    db.step("end_words_at_digits", "select 1 as end_words_at_digits").block_rollback(),
    db.step(
      "create_preference",
      """
        create table preference (
          position integer primary key check (position > 0),
          kind text not null check (kind in ('closest', 'line', 'term')),
          sex text check (sex in ('female', 'male')),
          term_id bigint references term,
          within integer check (within > 0),
          note text,
          constraint has_fields_of_kind check (
            (sex is not null) = (kind = 'line') and (term_id is not null) = (kind = 'term')))
        """,
    ),
    // What a row hides besides its `letters`. SQL can't work that out, so it's null in the rows
    // that older builds saved, until `withheld_names.upgrade_old_rows` has run. Those builds would
    // show "Moss, Lira" while Lira Moss is withheld, so they mustn't start.
    db.step(
      "add_withheld_name_more_letters",
      "alter table withheld_name add column more_letters bytea[]",
    ).block_rollback(),
    // Two forms may need rows of the same name, as "Ｎｉａ™" and "NiaTM" do, with different
    // letters.
    db.step(
      "key_withheld_name_by_form",
      """
        create unique index withheld_name_by_form
          on withheld_name (person_id, name, coalesce(listed_as, name));
        alter table withheld_name drop constraint withheld_name_pkey
        """,
    ),
  ]
}
