// These tests run the real server beside an empty database, on a simulated network and clock.
// Every person and every word in them is invented.
import json
import keys { FakeKeys }
import tasks
import server/db { Schema }
import server/scenarios { Reply, TestClient, anonymous, as_user }
import server/test_db

with scenarios

const admin_token: Str = "the admin's token for tests"

// The test database accepts any client, so its password is empty.
with Keys, KeyChecks =
  FakeKeys.with_keys([("DATABASE_URL", "".bytes), ("ADMIN_TOKEN", admin_token.bytes)])

fn with_server(scene: fn()) { test_db.run(main, database.Migrations.steps, scene) }

// ## Accounts

fn with_token(name: Str, token: Str) -> TestClient {
  as_user(name).with_header("authorization", "Bearer {token}")
}

fn admin() -> TestClient { with_token("admin", admin_token) }

fn new_id(reply: Reply) -> Int {
  expect reply.status() == 201
  reply.int_at("id")
}

fn new_account(role: Role) -> TestClient {
  id = new_id(admin().post("/accounts", json.object().put("role", role).finish()))
  with_token("{role}-{id}", admin().post("/accounts/{id}/token", "").text_at("token"))
}

test "only the admin hands out tokens, and a replaced or revoked one stops working" {
  with_server(() => {
    custodian = new_account(:custodian)
    expect custodian.post("/accounts", `{"role":"custodian"}`).status() == 403
    expect custodian.post("/accounts/2/token", "").status() == 403
    expect custodian.delete("/accounts/2/token").status() == 403

    renewed = with_token("renewed", admin().post("/accounts/2/token", "").text_at("token"))
    expect post_term(custodian, "mela").status() == 401
    expect post_term(renewed, "mela").status() == 201
    expect admin().delete("/accounts/2/token").status() == 204
    expect post_term(renewed, "dovo").status() == 401
  })
}

test "there is one admin, whose only token is the setting" {
  with_server(() => {
    expect admin().post("/accounts", `{"role":"admin"}`).status() == 403
    expect admin().post("/accounts/1/token", "").status() == 404
  })
}

// ## Terms

fn post_term(client: TestClient, spelling: Str, meaning: Str = "") -> Reply {
  client.post("/terms", json.object().put("spelling", spelling).put("meaning", meaning).finish())
}

test "only a custodian adds a term, and only once" {
  with_server(() => {
    expect post_term(anonymous(), "mela").status() == 401
    for other in [new_account(:learner), new_account(:family), admin()] {
      expect post_term(other, "mela").status() == 403
    }

    custodian = new_account(:custodian)
    expect post_term(custodian, "mela").status() == 201
    expect post_term(custodian, "mela").status() == 409
    for bad in ["", " - ", "a".repeat(101), "me\u{0}la"] {
      expect post_term(custodian, bad).status() == 400
    }
  })
}

// These differ only in case, in spaces, or in how an accent is encoded.
const awkward_spellings: List<Text> = [
  "ŋaḻa",
  "ŋal\u{331}a",
  "Ŋaḻa",
  " ŋaḻa ",
  "ŋa'ḻa",
  "ŋa’ḻa",
  `ŋa"ḻa\`,
]

test "a spelling comes back byte for byte" {
  with_server(() => {
    custodian = new_account(:custodian)
    for spelling in awkward_spellings { _ = new_id(post_term(custodian, spelling)) }

    listed = new_account(:learner).get("/terms")
    for i, spelling in awkward_spellings { expect listed.text_at("items.{i}.spelling") == spelling }
  })
}

test "only a custodian corrects or removes a term" {
  with_server(() => {
    (custodian, family) = (new_account(:custodian), new_account(:family))
    (id, _) = (new_id(post_term(custodian, "mella", "mother")), post_term(custodian, "dovo"))
    expect family.patch("/terms/{id}", `{"spelling":"mela"}`).status() == 403
    expect family.delete("/terms/{id}").status() == 403

    expect custodian.patch("/terms/{id}", `{"spelling":"dovo"}`).status() == 409
    expect custodian.patch("/terms/{id}", `{"spelling":"mela"}`).status() == 204
    expect family.get("/terms").json_at("items.0")
      == `{"id":1,"spelling":"mela","meaning":"mother"}`
    expect custodian.delete("/terms/{id}").status() == 204
    expect family.get("/terms").int_at("items.size") == 1
  })
}

// ## People

fn add_person(client: TestClient, name: Str, sex: Str, birth_year: Int) -> Int {
  body = json.object().put("name", name).put("sex", sex).put("birth_year", birth_year)
  new_id(client.post("/people", body.finish()))
}

test "a family enters, corrects and removes a person, whom a learner can only look up" {
  with_server(() => {
    (family, learner) = (new_account(:family), new_account(:learner))
    id = add_person(family, "Nia", "female", 1970)
    expect family.patch("/people/{id}", `{"name":"Nía","birth_year":null}`).status() == 204
    expect learner.get("/people/{id}").json_at("name") == `"Nía"`
    expect learner.get("/people").text_at("items.0.sex") == "female"
    expect not learner.get("/people").contains("1970")

    expect anonymous().get("/people").status() == 401
    expect learner.post("/people", `{"name":"Ora"}`).status() == 403
    expect admin().post("/people", `{"name":"Ora"}`).status() == 403
    expect family.post("/people", `{"name":"Ora","birth_year":10000}`).status() == 400
    expect family.patch("/people/{id}", `{"name":" "}`).status() == 400

    expect family.delete("/people/{id}").status() == 204
    expect learner.get("/people/{id}").status() == 404
  })
}

test "a person is changed by their own family or a custodian, and not by another family" {
  with_server(() => {
    (family, other, custodian) =
      (new_account(:family), new_account(:family), new_account(:custodian))
    id = add_person(family, "Nia", "female", 1970)
    expect other.patch("/people/{id}", `{"name":"Ora"}`).status() == 404
    expect other.delete("/people/{id}").status() == 404
    expect custodian.patch("/people/{id}", `{"birth_year":1971}`).status() == 204
    expect family.get("/people/{id}").int_at("birth_year") == 1971
    expect custodian.delete("/people/{id}").status() == 204
  })
}

// This runs many times, and loses a different reply inside `simulate` each time.
test "a retry doesn't enter a person twice, even if a reply is lost" {
  with_server(() => {
    family = new_account(:family).with_header("idempotency-key", "k")
    _ = simulate(only: [:lost_reply], () => family.post("/people", `{"name":"Nia"}`))
    expect family.post("/people", `{"name":"Nia"}`).status() == 201
    expect family.get("/people").int_at("items.size") == 1
  })
}

// ## Withheld names

test "any family withholds a name, nobody then sees it, and only a custodian releases it" {
  with_server(() => {
    (family, other) = (new_account(:family), new_account(:family))
    (learner, custodian) = (new_account(:learner), new_account(:custodian))
    id = add_person(family, "Tavi Orel", "male", 1940)
    for name in ["TAVI OREL", "Little Tavi", "Nia Orel"] {
      _ = add_person(other, name, "male", 2000)
    }

    expect learner.put("/withheld/{id}", "\{}").status() == 403
    expect other.put("/withheld/99", "\{}").status() == 404
    expect other.put("/withheld/{id}", `{"also":["Tavi"]}`).status() == 204
    expect other.put("/withheld/{id}", "\{}").status() == 204
    for client in [family, other, learner, custodian, admin()] {
      expect client.get("/people/{id}").json_at("name") == "null"
      listed = client.get("/people")
      expect not listed.body.lower_ascii().contains("tavi") and listed.contains("Nia Orel")
    }

    expect custodian.get("/withheld").json_at("items") == `[{"person_id":1}]`
    for client in [family, other, admin()] {
      expect client.delete("/withheld/{id}").status() == 403
    }

    expect custodian.delete("/withheld/{id}").status() == 204
    expect learner.get("/people/{id}").text_at("name") == "Tavi Orel"
  })
}

test "a name isn't released by changing or removing its person" {
  with_server(() => {
    family = new_account(:family)
    id = add_person(family, "Tavvi", "male", 1940)
    expect family.put("/withheld/{id}", "\{}").status() == 204
    expect family.patch("/people/{id}", `{"name":"Tavi"}`).status() == 409
    expect family.delete("/people/{id}").status() == 409
    expect family.patch("/people/{id}", `{"birth_year":1941}`).status() == 204
    expect family.get("/people/{id}").json_at("name") == "null"
  })
}

test "a name that's changed and withheld at once ends up withheld" {
  with_server(() => {
    (family, other) = (new_account(:family), new_account(:family))
    id = add_person(family, "Tavvi", "male", 1940)
    statuses = simulate(only: [], () => tasks.map_index(2, i => {
      if i == 0 { return other.put("/withheld/{id}", "\{}").status() }
      family.patch("/people/{id}", `{"name":"Tavi"}`).status()
    }))

    expect statuses[0] == 204 and statuses[1] is 204 | 409
    expect family.get("/people/{id}").json_at("name") == "null"
  })
}

test "a term's spelling or meaning is left out whole if it has a withheld name in it" {
  with_server(() => {
    custodian = new_account(:custodian)
    _ = (post_term(custodian, "tavi", "uncle"), post_term(custodian, "mela", "as Tavi said it"))
    id = add_person(custodian, "Tavi", "male", 1940)
    expect custodian.put("/withheld/{id}", "\{}").status() == 204

    listed = custodian.get("/terms")
    expect listed.json_at("items.0") == `{"id":1,"spelling":null,"meaning":"uncle"}`
    expect listed.json_at("items.1") == `{"id":2,"spelling":"mela","meaning":null}`
  })
}

// ## Links

fn post_link(client: TestClient, person_id: Int, relation: Str, relative_id: Int) -> Reply {
  body = json.object().put("person_id", person_id).put("relation", relation)
  client.post("/links", body.put("relative_id", relative_id).finish())
}

fn add_three(client: TestClient) -> (Int, Int, Int) {
  ids = ["Nia", "Ora", "Pel"].map(name => add_person(client, name, "female", 1970))
  (ids[0], ids[1], ids[2])
}

test "a link is kept once, from whichever end it's stated, and goes with its person" {
  with_server(() => {
    family = new_account(:family)
    (nia, ora, pel) = add_three(family)
    expect post_link(family, nia, "child", ora).status() == 201
    expect post_link(family, ora, "parent", nia).status() == 409
    expect post_link(family, pel, "sibling", ora).status() == 201
    expect post_link(family, ora, "sibling", pel).status() == 409
    expect post_link(family, nia, "spouse", nia).status() == 400
    expect post_link(family, nia, "spouse", 99).status() == 404

    expect family.get("/links?person_id={nia}").json_at("items")
      == `[{"id":1,"person_id":2,"relation":"parent","relative_id":1}]`
    expect family.delete("/people/{ora}").status() == 204
    expect family.get("/links").int_at("items.size") == 0
  })
}

test "a family adds and removes only links that reach one of its own people" {
  with_server(() => {
    (family, other) = (new_account(:family), new_account(:family))
    (nia, ora, _) = add_three(family)
    rudo = add_person(other, "Rudo", "male", 1970)
    expect post_link(other, nia, "sibling", ora).status() == 403
    expect post_link(new_account(:learner), nia, "sibling", ora).status() == 403

    inside = new_id(post_link(family, nia, "sibling", ora))
    across = new_id(post_link(other, nia, "spouse", rudo))
    expect other.delete("/links/{inside}").status() == 404
    expect family.delete("/links/{across}").status() == 204
    expect new_account(:custodian).delete("/links/{inside}").status() == 204
  })
}

test "nobody becomes their own ancestor, even by links that are added at once" {
  with_server(() => {
    family = new_account(:family)
    (nia, ora, pel) = add_three(family)
    circle = [(nia, ora), (ora, pel), (pel, nia)]
    statuses =
      tasks.map_index(3, i => post_link(family, circle[i].0, "parent", circle[i].1).status())
    expect statuses.sorted() == [201, 201, 409]
  })
}

// ## Rules

test "only a custodian adds or removes a rule, and a term that it uses can't be removed" {
  with_server(() => {
    (custodian, family) = (new_account(:custodian), new_account(:family))
    term = new_id(post_term(custodian, "mela"))
    rule = `{"kind":"link","relation":"parent","gives":1,"when":{"relative_sex":"female"}}`
    expect family.post("/rules", rule).status() == 403
    id = new_id(custodian.post("/rules", rule))
    expect family.get("/rules").json_at("items.0.rule") == rule

    expect custodian.delete("/terms/{term}").status() == 409
    expect family.delete("/rules/{id}").status() == 403
    expect custodian.delete("/rules/{id}").status() == 204
    expect custodian.delete("/terms/{term}").status() == 204
  })
}

test "a rule needs just the fields of its kind, and terms that exist" {
  with_server(() => {
    custodian = new_account(:custodian)
    _ = post_term(custodian, "mela")
    for (rule, status) in [
      (`{"kind":"combine","first":1,"second":1,"gives":1,"when":{"via_sex":"male"}}`, 201),
      (`{"kind":"same_term","second":1}`, 201),
      (`{"kind":"combine","first":1,"gives":1}`, 400),
      (`{"kind":"same_term","second":1,"gives":1}`, 400),
      (`{"kind":"link","relation":"parent","gives":1,"when":{"via_sex":"male"}}`, 400),
      (`{"kind":"link","relation":"parent","gives":1,"when":{"sex":"male"}}`, 400),
      (`{"kind":"combine","first":1,"second":2,"gives":1}`, 404),
    ] {
      expect custodian.post("/rules", rule).status() == status
    }
  })
}
