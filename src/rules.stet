// The routes for the custodians' rules. kinship.stet says what each kind of rule means.
import error
import json { Json }
import sql { Row }
import server/db { Page, Tx }
import server/http { Created, SignedIn }
import server/row
import server/verbs { Verbs }
import ./access { Custodian }
import ./family { Relation }
import ./kinship { Conditions, Form, Rule, Rulebook, TermId }
import ./quota
import ./terms
import ./wire { Added, Paging }

pub fn add_routes(edit router: http.Router<Text>) {
  router.read("GET /rules", list_rules)
  router.change("POST /rules", add_rule)
  router.change("DELETE /rules/:id", remove_rule)
}

type Kind = link | combine | same_term
Kind is Json, Row

// A rule as it's sent and stored, with the fields of every kind.
data Entry is Json, Row {
  kind: Kind,
  relation: Relation? = none,
  first: TermId? = none,
  second: TermId? = none,
  gives: TermId? = none,
  when: Conditions = Conditions {},
}

// It's none unless the entry has just the fields of its kind.
fn Entry.form(self) -> Form? {
  match (@kind, @relation, @first, @second, @gives) {
    (:link, some(relation), none, none, some(gives)) if @when.via_sex is none =>
      :link(relation, gives)
    (:combine, none, some(first), some(second), some(gives)) => :combine(first, second, gives)
    (:same_term, none, none, some(second), none) => :same_term(second)
    else => none
  }
}

table Kind.usage(self) -> error.Sentence {
  :link      => "a link rule takes relation and gives, and has no via_sex"
  :combine   => "a combine rule takes first, second and gives"
  :same_term => "a same_term rule takes only second"
}

data RuleRow is Json, Row { id: Int, rule: Entry }

pub fn load_rulebook(edit tx: Tx) -> Rulebook {
  rows = tx.all<RuleRow>("select * from {access.rules()} order by id")
  Rulebook(rows.map(stored => {
    form = stored.rule.form() else panic("the table's check gives a rule the fields of its kind")
    Rule { id: stored.id, form, when: stored.rule.when }
  }))
}

fn list_rules(_: SignedIn<Text>, paging: Paging) -> Page<RuleRow> {
  db.page<RuleRow>(access.rules(), "id", paging.page())
}

fn add_rule(custodian: Custodian, edit tx: Tx, new: Entry) -> Created<Added> {
  if new.form() is none { fail error.bad_request(new.kind.usage()) }
  for named in [new.first, new.second, new.gives] {
    if named is some(id) { terms.check_exists(edit tx, id) }
  }

  when = new.when
  added = tx.execute_one<Added>("""
    insert into {access.rules_for(custodian)}
      (kind, relation, first, second, gives, speaker_sex, via_sex, relative_sex, relative_age)
    values ({new.kind}, {new.relation}, {new.first}, {new.second}, {new.gives},
      {when.speaker_sex}, {when.via_sex}, {when.relative_sex}, {when.relative_age})
    returning id
    """)
  quota.enforce(edit tx, :rules)
  Created(row.required(added))
}

fn remove_rule(custodian: Custodian, edit tx: Tx, id: Int) {
  tx.must_change("delete from {access.rules_for(custodian)} where id = {id}")
}
