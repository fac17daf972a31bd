// Requests that are repeated with their Idempotency-Key.
import tasks
import server/test_db
import /src/main { with_server }
import ./samples { dovo, enter_parent, enter_smallest, mela, nia, tavi }
import ./helpers {
  add_person, admin, as_line, new_account, new_id, post_link, post_term, put_forms, put_ruling,
  send_line, shown_names, with_key,
}

with main

// Each route that writes, and what someone else might do before that request is repeated. They
// start from three terms, of which the third is unused, and from Tavi, Nia and Ora.
const overtaken_requests: List<(Str, Str)> = [
  (`POST /terms {"spelling":"zuzu"}`, `DELETE /terms/4`),
  (`PATCH /terms/1 {"meaning":"mother"}`, `PATCH /terms/1 {"meaning":"aunt"}`),
  (`DELETE /terms/3`, `POST /terms {"spelling":"sefi"}`),
  (`POST /rules {"kind":"same_term","second":1}`, `DELETE /rules/3`),
  (`DELETE /rules/1`, `POST /rules {"kind":"link","relation":"parent","gives":1}`),
  (`POST /people {"name":"Wen"}`, `DELETE /people/4`),
  (`PATCH /people/1 {"name":"Wen"}`, `PATCH /people/1 {"name":"Ilu"}`),
  (`DELETE /people/3`, `POST /people {"name":"Ora"}`),
  (`POST /links {"person_id":2,"relation":"sibling","relative_id":3}`, `DELETE /links/2`),
  (`DELETE /links/1`, `POST /links {"person_id":1,"relation":"parent","relative_id":2}`),
  (`PUT /withheld/1 {"also":["Zuzu"]}`, `DELETE /withheld/1`),
  (`DELETE /withheld/2`, `PUT /withheld/2 {}`),
  (`POST /withheld/2/release {"also":["Bibi"]}`, `PUT /withheld/2 {"also":["Bibi"]}`),
  (`PUT /rulings/1/2 {"term_id":1}`, `PUT /rulings/1/2 {"term_id":2,"note":"agreed"}`),
  (`DELETE /rulings/1/2`, `PUT /rulings/1/2 {"term_id":1}`),
  (`PUT /preferences {"preferences":[]}`, `PUT /preferences {"preferences":[{"kind":"closest"}]}`),
  (`POST /accounts {"role":"learner"}`, `POST /accounts/4/token`),
  (`POST /accounts/2/token`, `DELETE /accounts/2/token`),
  (`DELETE /accounts/2/token`, `POST /accounts/2/token`),
]

fn every_row() -> List<List<Text?>> {
  test_db.rows("""
    select account::text from account union all select term::text from term
    union all select rule::text from rule union all select person::text from person
    union all select link::text from link union all select withheld_name::text from withheld_name
    union all select ruling::text from ruling union all select preference::text from preference
    order by 1
    """)
}

test "no request that's repeated with its key undoes what someone did in between" {
  (request, between) = each(overtaken_requests)
  with_server(() => {
    (a, b) = (new_account(:custodian), new_account(:custodian))
    enter_parent(b, [mela, dovo])
    _ = (new_id(post_term(b, "sefi")), add_person(b, "Ora"), put_forms(b, 2, ["Bibi"]))
    expect put_ruling(b, tavi, nia, dovo).status() == 204

    (sender, other) = if request.contains("/accounts") { (admin(), admin()) } else { (a, b) }
    first = send_line(with_key(sender, "k"), request)
    expect first.status() is 201 | 204 and send_line(other, between).status() is 201 | 204

    rows = every_row()
    repeat = send_line(with_key(sender, "k"), request)
    expect every_row() == rows
    if first.contains(`"token"`) {
      expect repeat.status() == 409 and repeat.text_at("code") == "already_done"
    } else {
      expect as_line(repeat) == as_line(first)
    }
  })
}

test "a ruling whose reply is lost is saved once, even by repeats at the same time" {
  with_server(() => {
    (a, b) = (with_key(new_account(:custodian), "k"), new_account(:custodian))
    enter_parent(b, [mela, dovo])
    _ = simulate(only: [:lost_reply], () => put_ruling(a, tavi, nia, mela))
    expect put_ruling(a, tavi, nia, mela).status() == 204
    expect b.get("/rulings").int_at("items.0.term_id") == 1

    statuses = tasks.map_index(3, i => {
      if i == 0 { return put_ruling(b, tavi, nia, dovo).status() }
      put_ruling(a, tavi, nia, mela).status()
    })

    expect statuses == [204, 204, 204] and b.get("/rulings").int_at("items.0.term_id") == 2
  })
}

test "a ruling that was refused is tried again when it's repeated" {
  with_server(() => {
    (a, b) = (with_key(new_account(:custodian), "k"), new_account(:custodian))
    enter_parent(b, [mela, dovo])
    expect b.delete("/links/1").status() == 204
    expect put_ruling(a, tavi, nia, mela).text_at("code") == "unsupported_term"
    _ = new_id(post_link(b, 1, "parent", 2))
    expect put_ruling(a, tavi, nia, mela).status() == 204
  })
}

// This runs many times, and loses a different reply inside `simulate` each time.
test "a retry doesn't enter a person twice, even if a reply is lost" {
  with_server(() => {
    family = new_account(:family).with_header("idempotency-key", "k")
    _ = simulate(only: [:lost_reply], () => family.post("/people", `{"name":"Nia"}`))
    expect family.post("/people", `{"name":"Nia"}`).status() == 201
    expect family.get("/people").int_at("items.size") == 1
  })
}

test "a ruling that's repeated with its key doesn't erase a newer one, or come back" {
  with_server(() => {
    (a, b) = (with_key(new_account(:custodian), "k-1"), new_account(:custodian))
    enter_parent(b, [mela, dovo])
    expect put_ruling(a, tavi, nia, mela).status() == 204
    expect put_ruling(b, tavi, nia, dovo, "agreed by the elders").status() == 204
    expect put_ruling(a, tavi, nia, mela).status() == 204
    expect b.get("/rulings").json_at("items")
      == `[{"speaker_id":1,"relative_id":2,"term_id":2,"note":"agreed by the elders"}]`

    refusal = put_ruling(a, tavi, nia, dovo)
    expect refusal.status() == 409 and refusal.text_at("code") == "key_reused"

    expect b.delete("/rulings/1/2").status() == 204
    expect put_ruling(a, tavi, nia, mela).status() == 204
    expect b.get("/rulings").int_at("items.size") == 0

    // A repeat isn't checked against the rules again.
    expect b.delete("/rules/1").status() == 204
    expect put_ruling(a, tavi, nia, mela).status() == 204
  })
}

test "two accounts that use the same key each get their own reply again" {
  with_server(() => {
    learner = enter_smallest().learner
    (a, b) = (with_key(new_account(:family), "k-1"), with_key(new_account(:family), "k-1"))
    for _ in 0..2 {
      expect add_person(a, "Ora") == 3 and add_person(b, "Wen") == 4
    }

    expect shown_names(learner) == ["Tavi", "Nia", "Ora", "Wen"]
  })
}
