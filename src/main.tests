// These tests run the real server beside an empty database, on a simulated network and clock.
// Every person and every word in them is invented.
import json
import server/access_test { Customer }
import server/request_search
import server/scenarios { Reply, TestClient, checkpoint }
import server/test_db
import ./family { Bounds, Family, Link, Person, Relation, Sex }
import ./kinship { Conditions, Form, Rule, Rulebook }
import ./priority { Candidate, Preference }
import ./priority_model { DrawnList, as_preferences, plain_winner }
import ./survey { Finding }
import ./scenes/samples {
  Sample, enter_sample, kesh, mela, nia, ora, pel, sample_spellings, sefi, tavi,
}
import ./scenes/helpers {
  add_person, add_rule, admin, as_line, closest, closest_with_note, fathers, found, look_up,
  mothers, names_nia, new_account, new_id, post_link, post_term, put_forms, put_list, put_ruling,
  searched, take_back, the_term, verdict, within,
}

with main

// ## Generated communities
// The proofs start from what was loaded. These compare the server's answers with the same proved
// search on what was sent, so they catch whatever is lost or changed on the way.

type Term = Int where 1 <= it <= 3
type InLine = Int where 1 <= it <= 13
type Born = Int where 2000 <= it <= 2002
type DrawnForm = link(Relation, Term) | combine(Term, Term, Term) | same_term(Term)
type ExtraRules = List<(DrawnForm, Conditions)> where it.size <= 4
type Shortcuts = List<(InLine, Relation, InLine)> where it.size <= 3

// A line of 13 people, with rules that give every path a term, so that long paths matter.
data Drawn {
  people: [(Sex?, Born?); 13],
  line: [Relation; 12],
  shortcuts: Shortcuts,
  link_terms: [Term; 4],
  pair_terms: [Term; 9],
  extra_rules: ExtraRules,
}

data Sent { people: List<Person> = [], links: List<Link> = [], rules: List<Rule> = [] }

fn Sent.add_rule(edit self, custodian: TestClient, form: Form, take when: Conditions) {
  if form is :link(_, _) { when.via_sex = none }
  id = add_rule(custodian, form, json.encode(when))
  @rules.push(Rule { id, form, when })
}

// These have the ids 1 to 4 when they're first entered.
fn Sent.add_link_rules(edit self, custodian: TestClient, terms: [Term; 4]) {
  for relation in Relation.all {
    @add_rule(custodian, :link(relation, terms[Int(relation)]), Conditions {})
  }
}

fn Drawn.enter(self, custodian: TestClient) -> Sent {
  var sent = Sent {}
  for spelling in sample_spellings[..3] { _ = new_id(post_term(custodian, spelling)) }
  for (sex, birth_year) in @people {
    body = json.object().put("name", "Pel").put("sex", sex).put("birth_year", birth_year)
    sent.people.push(Person {
      id: new_id(custodian.post("/people", body.finish())),
      sex,
      birth_year,
    })
  }

  for i, relation in @line {
    _ = new_id(post_link(custodian, i + 1, relation.name, i + 2))
    sent.links.push(Link { person_id: i + 1, relation, relative_id: i + 2 })
  }

  // One may be refused, as a repeat or for making someone their own ancestor.
  for (person_id, relation, relative_id) in @shortcuts {
    if person_id == relative_id { continue }
    status = post_link(custodian, person_id, relation.name, relative_id).status()
    expect status is 201 | 409
    if status == 201 { sent.links.push(Link { person_id, relation, relative_id }) }
  }

  sent.add_link_rules(custodian, @link_terms)
  for i, gives in @pair_terms {
    sent.add_rule(custodian, :combine(1 + i / 3, 1 + i % 3, gives), Conditions {})
  }

  for (drawn_form, when) in @extra_rules {
    form: Form = match drawn_form {
      :link(relation, gives) => :link(relation, gives)
      :combine(first, second, gives) => :combine(first, second, gives)
      :same_term(second) => :same_term(second)
    }

    sent.add_rule(custodian, form, when)
  }

  sent
}

fn Sent.findings(self, speaker: Int, relative: Int, max_links: Size) -> List<Finding> {
  (graph, rulebook) = (Family(@people, @links), Rulebook(@rules))
  survey.take_survey(graph, rulebook, speaker, relative, max_links, Bounds { max_links }).findings
}

fn expect_shown(reply: Reply, findings: [Finding]) {
  expect verdict(reply).1 == findings.map(finding => finding.term)
  for i, finding in findings {
    expect reply.text_at("terms.{i}.term.spelling") == sample_spellings[finding.term - 1]
    expect reply.int_at("terms.{i}.path_count") == finding.path_count
    expect reply.int_at("terms.{i}.path.size") == finding.path.hops.size
    for j, step in finding.steps {
      expect reply.int_at("terms.{i}.steps.{j}.rule_id") == step.rule_id
    }
  }
}

test "an answer comes from the people, the links and the rules that were sent" (drawn: Drawn) {
  set_time_limit(5m)
  with_server(() => {
    custodian = new_account(:custodian)
    sent = drawn.enter(custodian)
    for other in 2..=13 {
      expect_shown(custodian.get("/people/1/calls/{other}"), sent.findings(1, other, 8))
      expect_shown(
        custodian.get("/people/{other}/calls/1?max_links=12"),
        sent.findings(other, 1, 12),
      )
    }
  })
}

test "a ruling is replaced by a term that a learner is shown, and not by one that no path gives" (
  drawn: Drawn,
  new_link_terms: [Term; 4],
) {
  set_time_limit(5m)
  with_server(() => {
    custodian = new_account(:custodian)
    var sent = drawn.enter(custodian)

    // Along the line, these pairs are from 3 to 12 links apart.
    var rulings = List<(Int, Int, Finding)>()
    for (speaker, relative) in [(1, 13), (13, 2), (2, 11), (12, 4), (3, 6), (9, 1)] {
      ruled = sent.findings(speaker, relative, 12).last() else panic("the line gives a term")
      expect put_ruling(custodian, speaker, relative, ruled.term, max_links: 12).status() == 204
      rulings.push((speaker, relative, ruled))
    }

    // Most of the rulings now lapse.
    for id in 1..=4 { expect custodian.delete("/rules/{id}").status() == 204 }
    sent.rules.remove_range(0, 4)
    sent.add_link_rules(custodian, new_link_terms)

    for (speaker, relative, ruled) in rulings {
      question = "/people/{speaker}/calls/{relative}"
      found = sent.findings(speaker, relative, max(8, ruled.path.hops.size))
      standing = found.filter(finding => finding.term == ruled.term)
      expect_shown(custodian.get(question), if standing.is_empty() { found } else { standing })

      for term in 1..=3 {
        if found.any(finding => finding.term == term) { continue }
        expect put_ruling(custodian, speaker, relative, term).status() == 409
      }

      // The term with the longest path is the likeliest to be missed.
      chosen = found.last() else continue
      expect put_ruling(custodian, speaker, relative, chosen.term).status() == 204
      expect verdict(custodian.get(question)) == ("settled", [chosen.term])
    }
  })
}

fn Sent.candidates(self, speaker: Int, relative: Int, max_links: Size) -> List<Candidate> {
  (graph, rulebook) = (Family(@people, @links), Rulebook(@rules))
  var candidates = List<Candidate>()
  var search = graph.search(speaker, relative, Bounds { max_links })
  while search.advance() {
    for step in rulebook.reduce(search.path).conclusions() {
      candidates.push(Candidate { path: search.path, term: step.term })
    }
  }

  candidates
}

fn as_entry(preference: Preference) -> Text {
  entry: Text = match preference.aim {
    :closest => closest
    :line(:female) => mothers
    :line(:male) => fathers
    :term(id) => the_term(id)
  }

  within(entry, preference.within else return entry)
}

test "the list that was sent chooses among all of the paths, and changes nothing else" (
  drawn: Drawn,
  list: DrawnList,
) {
  set_time_limit(5m)
  with_server(() => {
    custodian = new_account(:custodian)
    (sent, preferences) = (drawn.enter(custodian), as_preferences(list))
    pairs = List.filled_by(12, i => if i % 2 == 0 { (1, i + 2) } else { (i + 2, 1) })
    questions = pairs.map(((speaker, relative)) => "/people/{speaker}/calls/{relative}")
    earlier = questions.map(question => custodian.get(question))
    expect put_list(custodian, preferences.map(each => as_entry(each))).status() == 204

    for i, (speaker, relative) in pairs {
      (before, reply) = (earlier[i], custodian.get(questions[i]))
      winner = plain_winner(preferences, sent.candidates(speaker, relative, 8)) else {
        expect reply.body == before.body
        continue
      }

      Candidate { path, term } = winner.candidate
      expect verdict(reply) == ("preferred", [term]) and searched(reply) == searched(before)
      expect reply.int_at("preference.position") == winner.position
      expect reply.int_at("terms.0.path.size") == path.hops.size
      for j, hop in path.hops {
        expect reply.int_at("terms.0.path.{j}.person.id") == hop.person.id
        expect reply.text_at("terms.0.path.{j}.relation") == hop.relation.name
      }

      (outcome, all_terms) = verdict(before)
      at = all_terms.find(term) else panic("a preferred term was one of several")
      expect outcome == "several_terms"
      expect reply.int_at("terms.0.path_count") == before.int_at("terms.{at}.path_count")
      expect List.filled_by(reply.int_at("set_aside.size"), j => reply.int_at("set_aside.{j}.id"))
        == all_terms.filter(each => each != term)
    }
  })
}

// ## Every reply

test "a withheld name is in no reply to anyone, nor in the log" {
  with_server(() => {
    since = checkpoint()
    sample = enter_sample()
    _ = (sample.add_marriage(), add_person(sample.family, "Young NIA", :female, 2020))
    _ = sample.custodian.patch("/terms/{mela}", `{"meaning":"mother, as Nía taught it"}`)
    _ = put_ruling(sample.custodian, tavi, ora, mela, "She is Nia's sister.")
    _ = put_list(sample.custodian, [closest_with_note("As Nia taught us")])

    var paths: List<Text> = ["/people", "/people/{nia}", "/terms", "/rulings", "/preferences"]
    for (from, to) in [(tavi, ora), (tavi, nia), (nia, tavi), (ora, tavi), (nia, pel)] {
      paths.push("/people/{from}/calls/{to}")
    }

    paths.extend(["/people?name=Nia", "/people?name=young"])
    for path in paths { expect names_nia(sample.learner.get(path)) }
    expect sample.family.put("/withheld/{nia}", "\{}").status() == 204
    for client in [sample.learner, sample.family, sample.custodian] {
      for path in paths + ["/links", "/rules"] { expect not names_nia(client.get(path)) }
      refusal = look_up(client, "Nia ".repeat(26))
      expect refusal.status() == 400 and not refusal.contains("Nia")
    }

    expect since.places_reached("Nia") == [:peer("sql")]
  })
}

// Nia is given this name, which is also put in every kind of text, and then withheld. Returns what
// each role is then sent, including the refusals that are about those texts.
fn replies_with_withheld(name: Str) -> List<Text> {
  var replies = List<Text>()
  with_server(() => {
    sample = enter_sample()
    Sample { custodian, family, learner } = sample
    _ = (sample.add_marriage(), add_person(family, "Young {name}", :female, 2020))
    expect family.patch("/people/{nia}", json.object().put("name", name).finish()).status() == 204
    term = json.object().put("spelling", "{name}-sefi").put("meaning", "as {name} said it")
    expect custodian.patch("/terms/{sefi}", term.finish()).status() == 204
    expect put_ruling(custodian, tavi, ora, mela, "She is {name}'s sister.").status() == 204
    expect put_list(custodian, [closest_with_note("As {name} taught us")]).status() == 204
    expect learner.get("/people/{nia}").text_at("name") == name
    expect family.put("/withheld/{nia}", "\{}").status() == 204

    var paths: List<Text> = ["/people/{nia}", "/preferences"]
    for list in ["people", "links", "terms", "rules", "rulings", "withheld"] {
      paths.extend(["/{list}", "/{list}?limit=2"])
    }

    // These are the guesses of someone who's trying to spell out either name.
    for guess in ["a", "am", "ammi", "z", "zubaida", "q", "young", "young+a", "t", "o"] {
      paths.extend(["/people?name={guess}", "/people?name={guess}&limit=1"])
    }

    for speaker in tavi..=pel {
      for relative in tavi..=pel { paths.push("/people/{speaker}/calls/{relative}") }
    }

    for client in [custodian, family, learner, admin()] {
      for path in paths { replies.push(as_line(client.get(path))) }
      for (method, path, body) in [
        ("PATCH", "/people/{nia}", `{"name":"Wen"}`),
        ("PATCH", "/people/{nia}", `{"birth_year":0}`),
        ("DELETE", "/people/{nia}", ""),
        ("PATCH", "/terms/{sefi}", `{"spelling":"dovo"}`),
        ("DELETE", "/terms/{sefi}", ""),
        ("POST", "/links", `{"person_id":2,"relation":"child","relative_id":1}`),
        ("POST", "/links", `{"person_id":2,"relation":"parent","relative_id":1}`),
        ("PUT", "/rulings/{tavi}/{nia}", `{"term_id":3}`),
      ] {
        refusal = client.call(method, path, body)
        expect refusal.status() is 400..=409
        replies.push(as_line(refusal))
      }
    }

    // Without the ruling, the list chooses, and sets aside a term that has the name in it.
    expect custodian.delete("/rulings/{tavi}/{ora}").status() == 204
    expect custodian.patch("/terms/{kesh}", json.object().put("spelling", name).finish()).status()
      == 204
    sample.prefer([the_term(mela).replace("}", ",\"note\":\"Ask {name}\"}")])
    for client in [custodian, family, learner, admin()] {
      reply = client.get("/people/{tavi}/calls/{ora}")
      expect verdict(reply) == ("preferred", [mela])
      replies.push(as_line(reply))
    }
  })

  replies
}

// two_worlds can't test this, since it needs someone who can tell the two worlds apart.
test "no reply or refusal to any role depends on what a withheld name is" {
  set_time_limit(120s)
  (one, other) = (replies_with_withheld("Ammi"), replies_with_withheld("Zubaida Quell"))
  expect one.size == other.size and one.any(line => line.contains("[person {nia}] is the parent"))
  for i, line in one { expect line == other[i] }
}

// ## Every route
// These find the routes by themselves, so they cover any that are added later.

// Sends each route one request that works, for the tests to copy.
fn set_up_community(name: Str) -> Customer {
  (custodian, family) = (new_account(:custodian), new_account(:family))
  (neighbor, learner) = (new_account(:family), new_account(:learner))
  term = new_id(post_term(custodian, "{name} term"))
  _ = add_rule(custodian, :link(:parent, term))
  _ = add_rule(
    custodian,
    :combine(term, term, term),
    when: `{"speaker_sex":"male","relative_age":"older"}`,
  )
  _ = add_rule(custodian, :same_term(term), when: `{"via_sex":"female","relative_sex":"female"}`)

  child = add_person(family, "{name} child", :male, 2010)
  elder = add_person(family, "{name} elder", :female, 1950)
  _ = new_id(post_link(family, child, "parent", elder))
  _ = new_id(post_term(custodian, "{name} elder", "as {name} elder said it"))
  expect put_ruling(custodian, child, elder, term, "Ask {name} elder.").status() == 204
  list: List<Text> = [the_term(term), mothers, closest_with_note("As {name} elder taught us")]
  expect put_list(custodian, list + [`{"kind":"closest","within":2}`]).status() == 204
  nickname = "{name} nickname"
  expect put_forms(family, elder, [nickname, "{name} mistake"]).status() == 204
  expect take_back(custodian, elder, ["{name} mistake"]).status() == 204
  expect learner.get("/people/{child}/calls/{elder}").status() == 200
  expect found(learner, name) == [child]

  // The access test misses the name in a reply to the custodian who wrote it into the texts above.
  colleague = new_account(:custodian)
  others = [family, neighbor, learner]
  Customer {
    people: [custodian, colleague, family, neighbor, learner],
    refused: [(learner, "POST PUT PATCH DELETE /*")],
    never_changes: [
      (others, "select * from term"),
      (others, "select * from rule"),
      (others, "select * from ruling"),
      (others, "select * from preference"),
      (others, "select * from withheld_name where person_id = {elder} and name like '% elder'"),
      (others, "select * from withheld_name where person_id = {elder} and name = {nickname}"),
      ([neighbor], "select * from person where id in ({child}, {elder})"),
    ],
    never_sees: [
      ([custodian, colleague, family, neighbor, learner], "select name from withheld_name"),
    ],
  }
}

test "no route lets a role change what isn't theirs, or see a withheld name" {
  set_time_limit(5m)
  access_test.run(
    with_server,
    set_up_community,
    [:shared("/*"), :untested("/accounts/*")],
    read_rows: test_db.rows,
  )
}

// Each search takes up to 20 seconds.
type Seed = u8 where it < 12

test "no sequence of requests gets a 500" (seed: Seed) {
  set_time_limit(5m)

  // Nobody in the set-up is the admin, so the search would keep trying these in vain.
  admin_only = ["POST /accounts", "POST /accounts/:id/token", "DELETE /accounts/:id/token"]
  request_search.run(with_server, seed, set_up_community, admin_only, requests: 250)
}
