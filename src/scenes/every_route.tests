// These try every route. They find the routes by themselves, so they cover any that are added
// later.
import server/access_test { Customer }
import server/request_search
import server/test_db
import /src/main { with_server }
import ./helpers {
  add_person, add_rule, closest_with_note, found, mothers, new_account, new_id, post_link,
  post_term, put_forms, put_list, put_ruling, take_back, the_term,
}

with main

// Sends each route one request that works, for the tests to copy.
fn set_up_community(name: Str) -> Customer {
  (custodian, family) = (new_account(:custodian), new_account(:family))
  (neighbor, learner) = (new_account(:family), new_account(:learner))
  term = new_id(post_term(custodian, "{name} term"))
  _ = add_rule(custodian, :link(:parent, term))
  _ = add_rule(
    custodian,
    :combine(term, term, term),
    when: `{"speaker_sex":"male","relative_age":"older"}`,
  )
  _ = add_rule(custodian, :same_term(term), when: `{"via_sex":"female","relative_sex":"female"}`)

  child = add_person(family, "{name} child", :male, 2010)
  elder = add_person(family, "{name} elder", :female, 1950)
  _ = new_id(post_link(family, child, "parent", elder))
  _ = new_id(post_term(custodian, "{name} elder", "as {name} elder said it"))
  expect put_ruling(custodian, child, elder, term, "Ask {name} elder.").status() == 204
  list: List<Text> = [the_term(term), mothers, closest_with_note("As {name} elder taught us")]
  expect put_list(custodian, list + [`{"kind":"closest","within":2}`]).status() == 204
  nickname = "{name} nickname"
  expect put_forms(family, elder, [nickname, "{name} mistake"]).status() == 204
  expect take_back(custodian, elder, ["{name} mistake"]).status() == 204
  expect learner.get("/people/{child}/calls/{elder}").status() == 200
  expect found(learner, name) == [child]

  // The access test misses the name in a reply to the custodian who wrote it into the texts above.
  colleague = new_account(:custodian)
  others = [family, neighbor, learner]
  Customer {
    people: [custodian, colleague, family, neighbor, learner],
    refused: [(learner, "POST PUT PATCH DELETE /*")],
    never_changes: [
      (others, "select * from term"),
      (others, "select * from rule"),
      (others, "select * from ruling"),
      (others, "select * from preference"),
      (others, "select * from withheld_name where person_id = {elder} and name like '% elder'"),
      (others, "select * from withheld_name where person_id = {elder} and name = {nickname}"),
      ([neighbor], "select * from person where id in ({child}, {elder})"),
    ],
    never_sees: [
      ([custodian, colleague, family, neighbor, learner], "select name from withheld_name"),
    ],
  }
}

test "no route lets a role change what isn't theirs, or see a withheld name" {
  set_time_limit(5m)
  access_test.run(
    with_server,
    set_up_community,
    [:shared("/*"), :untested("/accounts/*")],
    read_rows: test_db.rows,
  )
}

// Each search takes up to 20 seconds.
type Seed = u8 where it < 12

test "no sequence of requests gets a 500" (seed: Seed) {
  set_time_limit(5m)

  // Nobody in the set-up is the admin, so the search would keep trying these in vain.
  admin_only = ["POST /accounts", "POST /accounts/:id/token", "DELETE /accounts/:id/token"]
  request_search.run(with_server, seed, set_up_community, admin_only, requests: 250)
}
