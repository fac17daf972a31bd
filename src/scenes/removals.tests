// Why a person or a term can't be removed.
import tasks
import server/scenarios { Reply }
import server/test_db
import /src/main { with_server }
import ./samples { dovo, enter_parent, mela, nia, tavi }
import ./helpers {
  add_person, as_line, new_account, new_id, post_link, post_term, put_forms, put_ruling, send_line,
}

with main

const is_withheld: Str = "a person can't be removed while their name is withheld"
const has_ruling: Str = "a person can't be removed while a ruling is about them"
const is_in_use: Str = "a term can't be removed while a rule, a ruling or a preference uses it"

// It's none if the removal was done.
fn why_kept(reply: Reply) -> Text? {
  if reply.status() == 204 { return none }
  expect reply.status() == 409
  reply.text_at("error")
}

test "a refused removal gives its reason, and leaves the links" {
  with_server(() => {
    custodian = new_account(:custodian)
    enter_parent(custodian, [mela, dovo])
    expect put_ruling(custodian, tavi, nia, mela).status() == 204
    expect put_forms(custodian, 2, []).status() == 204

    expect why_kept(custodian.delete("/people/2")) == is_withheld
    expect why_kept(custodian.delete("/people/1")) == has_ruling
    expect new_account(:family).delete("/people/2").status() == 404
    for path in ["/people/9", "/terms/9"] {
      expect as_line(custodian.delete(path)) == as_line(custodian.delete("/rules/9"))
    }

    expect custodian.delete("/withheld/2").status() == 204
    expect why_kept(custodian.delete("/people/2")) == has_ruling
    expect why_kept(custodian.delete("/terms/1")) == is_in_use
    expect custodian.get("/links").int_at("items.size") == 1
  })
}

// Each way to keep person 3 or term 3 from being removed, with that removal and its reason.
const holds: List<(Str, Str, Str)> = [
  (`PUT /withheld/3 {}`, "/people/3", is_withheld),
  (`PUT /rulings/3/2 {"term_id":1}`, "/people/3", has_ruling),
  (`PUT /rulings/1/3 {"term_id":1}`, "/people/3", has_ruling),
  (`POST /rules {"kind":"link","relation":"child","gives":3}`, "/terms/3", is_in_use),
  (`POST /rules {"kind":"combine","first":3,"second":1,"gives":1}`, "/terms/3", is_in_use),
  (`POST /rules {"kind":"same_term","second":3}`, "/terms/3", is_in_use),
  (`PUT /preferences {"preferences":[{"kind":"term","term_id":3}]}`, "/terms/3", is_in_use),
]

test "a removal is refused for its own reason, even if that comes about at the same time" {
  ((hold, path, reason), is_at_once) = (each(holds), each(false, true))
  with_server(() => {
    custodian = new_account(:custodian)
    enter_parent(custodian, [mela, dovo])
    _ = (new_id(post_term(custodian, "sefi")), add_person(custodian, "Ora"))
    _ = (new_id(post_link(custodian, 1, "parent", 3)), new_id(post_link(custodian, 3, "parent", 2)))

    replies = if is_at_once {
      simulate(
        only: [],
        () => tasks.map([hold, "DELETE {path}"], line => send_line(custodian, line)),
      )
    } else {
      [send_line(custodian, hold), custodian.delete(path)]
    }

    is_held = replies[0].status() is 201 | 204
    expect is_held or is_at_once
    expect why_kept(replies[1]) == if is_held { some(Text(reason)) } else { none }
  })
}

test "a term that only a lapsed ruling uses is kept for that reason" {
  with_server(() => {
    custodian = new_account(:custodian)
    enter_parent(custodian, [mela, dovo])
    expect put_ruling(custodian, tavi, nia, mela).status() == 204
    expect custodian.delete("/rules/1").status() == 204
    expect why_kept(custodian.delete("/terms/1")) == is_in_use
  })
}

// A new one needs a reason of its own in `remove_person` or `remove_term`.
test "those are all of the foreign keys that can refuse a removal" {
  with_server(() => {
    expect test_db.rows("""
      select string_agg(conname, ' ' order by conname) from pg_constraint
      where confrelid in ('person'::regclass, 'term'::regclass) and confdeltype <> 'c'
      """)
      == [
        [
          "preference_term_id_fkey rule_first_fkey rule_gives_fkey rule_second_fkey ruling_relative_id_fkey ruling_speaker_id_fkey ruling_term_id_fkey withheld_name_person_id_fkey",
        ],
      ]
  })
}
