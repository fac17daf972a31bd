// What the scenes share for sending requests and reading replies.
import json
import server/db
import server/scenarios { Reply, TestClient, as_user }
import server/test_db
import /src/access { Role }
import /src/family { Sex }
import /src/kinship { Form }
import /src/main { admin_token }
import /src/words

// ## Accounts

pub fn with_token(name: Str, token: Str) -> TestClient {
  as_user(name).with_header("authorization", "Bearer {token}")
}

pub fn admin() -> TestClient { with_token("admin", admin_token) }

pub fn new_account(role: Role) -> TestClient {
  id = new_id(admin().post("/accounts", json.object().put("role", role).finish()))
  with_token("{role}-{id}", admin().post("/accounts/{id}/token", "").text_at("token"))
}

pub fn with_key(client: TestClient, key: Str) -> TestClient {
  client.with_header("idempotency-key", key)
}

// ## Requests

// Sends a request that's written as its method, its path and any body, with a space between each.
pub fn send_line(client: TestClient, request: Str) -> Reply {
  (method, rest) = request.cut(' ')
  (path, body) = (rest else panic("a request has a path")).cut(' ')
  client.call(method, path, body else "")
}

pub fn post_term(client: TestClient, spelling: Str, meaning: Str = "") -> Reply {
  client.post("/terms", json.object().put("spelling", spelling).put("meaning", meaning).finish())
}

// `when` is the rule's conditions, as JSON.
pub fn add_rule(custodian: TestClient, form: Form, when: Str? = none) -> Int {
  var body = match form {
    :link(relation, gives) =>
      json.object().put("kind", "link").put("relation", relation).put("gives", gives)
    :combine(first, second, gives) => json.object()
      .put("kind", "combine")
      .put("first", first)
      .put("second", second)
      .put("gives", gives)
    :same_term(second) => json.object().put("kind", "same_term").put("second", second)
  }

  if when is some(conditions) {
    body = body.put("when", json.RawJson.read_json(conditions) else panic("`when` is JSON"))
  }

  new_id(custodian.post("/rules", body.finish()))
}

pub fn add_person(client: TestClient, name: Str, sex: Sex? = none, birth_year: Int? = none) -> Int {
  var body = json.object().put("name", name)
  if sex is not none { body = body.put("sex", sex) }
  if birth_year is not none { body = body.put("birth_year", birth_year) }
  new_id(client.post("/people", body.finish()))
}

pub fn add_people(client: TestClient, names: [Text]) -> List<Int> {
  names.map(name => add_person(client, name))
}

pub fn post_link(client: TestClient, person_id: Int, relation: Str, relative_id: Int) -> Reply {
  body = json.object().put("person_id", person_id).put("relation", relation)
  client.post("/links", body.put("relative_id", relative_id).finish())
}

pub fn put_ruling(
  client: TestClient,
  speaker: Int,
  relative: Int,
  term_id: Int,
  note: Str? = none,
  max_links: Int? = none,
) -> Reply {
  var body = json.object().put("term_id", term_id)
  if note is some(text) { body = body.put("note", text) }
  if max_links is not none { body = body.put("max_links", max_links) }
  client.put("/rulings/{speaker}/{relative}", body.finish())
}

pub fn put_forms(client: TestClient, person_id: Int, forms: [Text]) -> Reply {
  client.put("/withheld/{person_id}", json.object().put("also", forms).finish())
}

pub fn take_back(client: TestClient, person_id: Int, forms: [Text]) -> Reply {
  client.post("/withheld/{person_id}/release", json.object().put("also", forms).finish())
}

pub fn numbered_forms(from: Int, count: Size) -> List<Text> {
  List.filled_by(count, i => "form {from + i}")
}

pub fn look_up(client: TestClient, typed: Str, query: Str = "") -> Reply {
  client.get("/people?name={typed.percent_encode()}{query}")
}

// ## Lists of preferences

pub const closest: Str = `{"kind":"closest"}`

pub const mothers: Str = `{"kind":"line","sex":"female"}`

pub const fathers: Str = `{"kind":"line","sex":"male"}`

pub fn the_term(id: Int) -> Text {
  json.object().put("kind", "term").put("term_id", id).finish()
}

pub fn closest_with_note(note: Str) -> Text {
  json.object().put("kind", "closest").put("note", note).finish()
}

pub fn within(entry: Str, links: Int) -> Text { entry.replace("}", ",\"within\":{links}}") }

pub fn as_list(entries: [Text]) -> Text { "\{\"preferences\":[{entries.join(",")}]}" }

pub fn put_list(client: TestClient, entries: [Text]) -> Reply {
  client.put("/preferences", as_list(entries))
}

// ## Replies

pub fn new_id(reply: Reply) -> Int {
  expect reply.status() == 201
  reply.int_at("id")
}

pub fn as_line(reply: Reply) -> Text { "{reply.status()} {reply.body}" }

// The text at each item of a list.
pub fn texts_in(reply: Reply, list: Str, field: Str) -> Text {
  List.filled_by(reply.int_at("{list}.size"), i => reply.text_at("{list}.{i}.{field}")).join(" ")
}

pub fn ids_in(reply: Reply) -> List<Int> {
  expect reply.status() == 200
  List.filled_by(reply.int_at("items.size"), i => reply.int_at("items.{i}.id"))
}

pub fn next_in(reply: Reply) -> Text? { json.parse(reply.body).at("next").opt_text() }

pub fn is_over_quota(reply: Reply) -> Bool {
  reply.status() == 409 and reply.text_at("code") == "over_quota"
}

pub fn is_too_many(reply: Reply) -> Bool {
  reply.status() == 422 and reply.text_at("code") == "too_many_paths"
}

pub fn why_unsupported(reply: Reply) -> Text {
  expect reply.status() == 409 and reply.text_at("code") == "unsupported_term"
  reply.text_at("error")
}

pub fn names_nia(reply: Reply) -> Bool {
  expect reply.status() == 200
  ["Nia", "NIA", "Nía"].any(form => reply.contains(form))
}

// ## Answers

// The answer's outcome, and the ids of its terms.
pub fn verdict(reply: Reply) -> (Text, List<Int>) {
  term_ids = List.filled_by(reply.int_at("terms.size"), i => reply.int_at("terms.{i}.term.id"))
  (reply.text_at("outcome"), term_ids)
}

pub fn step_texts(reply: Reply) -> List<Text> {
  List.filled_by(reply.int_at("terms.0.steps.size"), i => reply.text_at("terms.0.steps.{i}.text"))
}

// The answer's `max_links` and `is_cut_short`.
pub fn searched(reply: Reply) -> (Int, Bool) {
  (reply.int_at("max_links"), json.decode<Bool>(reply.json_at("is_cut_short")))
}

// ## Who is shown

// The people's names that aren't null, in the order that they were entered.
pub fn shown_names(client: TestClient) -> List<Text> {
  listed = client.get("/people")
  names = List.filled_by(listed.int_at("items.size"), i => listed.json_at("items.{i}.name"))
  names.filter(name => name != "null").map(name => json.decode<Text>(name))
}

// The ids of those whom a lookup finds, who have to fit on one page.
pub fn found(client: TestClient, typed: Str) -> List<Int> {
  reply = look_up(client, typed)
  expect next_in(reply) is none
  ids_in(reply)
}

// ## Writing to the database

// Saves a name as the builds did that knew neither its styles nor its other orders.
pub fn withhold_as_early_builds_did(person_id: Int, name: Str) {
  with db.Pool = db.new_pool(), db.Db = test_db.of_scene() {
    _ = db.execute("""
      insert into withheld_name (person_id, name, letters)
      values ({person_id}, {name}, {words.letters_of(name)})
      """)
  }
}
