// Generated communities. The proofs start from what was loaded. These compare the server's answers
// with the same proved search on what was sent, so they catch whatever is lost or changed on the
// way.
import json
import server/scenarios { Reply, TestClient }
import /src/family { Bounds, Family, Link, Person, Relation, Sex }
import /src/kinship { Conditions, Form, Rule, Rulebook }
import /src/main { with_server }
import /src/priority { Candidate, Preference }
import /src/priority_model { DrawnList, as_preferences, plain_winner }
import /src/survey { Finding }
import ./samples { sample_spellings }
import ./helpers {
  add_rule, closest, fathers, found, mothers, new_account, new_id, post_link, post_term, put_list,
  put_ruling, searched, the_term, verdict, within,
}

with main

type Term = Int where 1 <= it <= 3
type InLine = Int where 1 <= it <= 13
type Born = Int where 2000 <= it <= 2002
type DrawnForm = link(Relation, Term) | combine(Term, Term, Term) | same_term(Term)
type ExtraRules = List<(DrawnForm, Conditions)> where it.size <= 4
type Shortcuts = List<(InLine, Relation, InLine)> where it.size <= 3

// A line of 13 people, with rules that give every path a term, so that long paths matter.
data Drawn {
  people: [(Sex?, Born?); 13],
  line: [Relation; 12],
  shortcuts: Shortcuts,
  link_terms: [Term; 4],
  pair_terms: [Term; 9],
  extra_rules: ExtraRules,
}

data Sent { people: List<Person> = [], links: List<Link> = [], rules: List<Rule> = [] }

fn Sent.add_rule(edit self, custodian: TestClient, form: Form, take when: Conditions) {
  if form is :link(_, _) { when.via_sex = none }
  id = add_rule(custodian, form, json.encode(when))
  @rules.push(Rule { id, form, when })
}

// These have the ids 1 to 4 when they're first entered.
fn Sent.add_link_rules(edit self, custodian: TestClient, terms: [Term; 4]) {
  for relation in Relation.all {
    @add_rule(custodian, :link(relation, terms[Int(relation)]), Conditions {})
  }
}

fn Drawn.enter(self, custodian: TestClient) -> Sent {
  var sent = Sent {}
  for spelling in sample_spellings[..3] { _ = new_id(post_term(custodian, spelling)) }
  for (sex, birth_year) in @people {
    body = json.object().put("name", "Pel").put("sex", sex).put("birth_year", birth_year)
    sent.people.push(Person {
      id: new_id(custodian.post("/people", body.finish())),
      sex,
      birth_year,
    })
  }

  for i, relation in @line {
    _ = new_id(post_link(custodian, i + 1, relation.name, i + 2))
    sent.links.push(Link { person_id: i + 1, relation, relative_id: i + 2 })
  }

  // One may be refused, as a repeat or for making someone their own ancestor.
  for (person_id, relation, relative_id) in @shortcuts {
    if person_id == relative_id { continue }
    status = post_link(custodian, person_id, relation.name, relative_id).status()
    expect status is 201 | 409
    if status == 201 { sent.links.push(Link { person_id, relation, relative_id }) }
  }

  sent.add_link_rules(custodian, @link_terms)
  for i, gives in @pair_terms {
    sent.add_rule(custodian, :combine(1 + i / 3, 1 + i % 3, gives), Conditions {})
  }

  for (drawn_form, when) in @extra_rules {
    form: Form = match drawn_form {
      :link(relation, gives) => :link(relation, gives)
      :combine(first, second, gives) => :combine(first, second, gives)
      :same_term(second) => :same_term(second)
    }

    sent.add_rule(custodian, form, when)
  }

  sent
}

fn Sent.findings(self, speaker: Int, relative: Int, max_links: Size) -> List<Finding> {
  (graph, rulebook) = (Family(@people, @links), Rulebook(@rules))
  survey.take_survey(graph, rulebook, speaker, relative, max_links, Bounds { max_links }).findings
}

fn expect_shown(reply: Reply, findings: [Finding]) {
  expect verdict(reply).1 == findings.map(finding => finding.term)
  for i, finding in findings {
    expect reply.text_at("terms.{i}.term.spelling") == sample_spellings[finding.term - 1]
    expect reply.int_at("terms.{i}.path_count") == finding.path_count
    expect reply.int_at("terms.{i}.path.size") == finding.path.hops.size
    for j, step in finding.steps {
      expect reply.int_at("terms.{i}.steps.{j}.rule_id") == step.rule_id
    }
  }
}

test "an answer comes from the people, the links and the rules that were sent" (drawn: Drawn) {
  set_time_limit(5m)
  with_server(() => {
    custodian = new_account(:custodian)
    sent = drawn.enter(custodian)
    for other in 2..=13 {
      expect_shown(custodian.get("/people/1/calls/{other}"), sent.findings(1, other, 8))
      expect_shown(
        custodian.get("/people/{other}/calls/1?max_links=12"),
        sent.findings(other, 1, 12),
      )
    }
  })
}

test "a ruling is replaced by a term that a learner is shown, and not by one that no path gives" (
  drawn: Drawn,
  new_link_terms: [Term; 4],
) {
  set_time_limit(5m)
  with_server(() => {
    custodian = new_account(:custodian)
    var sent = drawn.enter(custodian)

    // Along the line, these pairs are from 3 to 12 links apart.
    var rulings = List<(Int, Int, Finding)>()
    for (speaker, relative) in [(1, 13), (13, 2), (2, 11), (12, 4), (3, 6), (9, 1)] {
      ruled = sent.findings(speaker, relative, 12).last() else panic("the line gives a term")
      expect put_ruling(custodian, speaker, relative, ruled.term, max_links: 12).status() == 204
      rulings.push((speaker, relative, ruled))
    }

    // Most of the rulings now lapse.
    for id in 1..=4 { expect custodian.delete("/rules/{id}").status() == 204 }
    sent.rules.remove_range(0, 4)
    sent.add_link_rules(custodian, new_link_terms)

    for (speaker, relative, ruled) in rulings {
      question = "/people/{speaker}/calls/{relative}"
      found = sent.findings(speaker, relative, max(8, ruled.path.hops.size))
      standing = found.filter(finding => finding.term == ruled.term)
      expect_shown(custodian.get(question), if standing.is_empty() { found } else { standing })

      for term in 1..=3 {
        if found.any(finding => finding.term == term) { continue }
        expect put_ruling(custodian, speaker, relative, term).status() == 409
      }

      // The term with the longest path is the likeliest to be missed.
      chosen = found.last() else continue
      expect put_ruling(custodian, speaker, relative, chosen.term).status() == 204
      expect verdict(custodian.get(question)) == ("settled", [chosen.term])
    }
  })
}

fn Sent.candidates(self, speaker: Int, relative: Int, max_links: Size) -> List<Candidate> {
  (graph, rulebook) = (Family(@people, @links), Rulebook(@rules))
  var candidates = List<Candidate>()
  var search = graph.search(speaker, relative, Bounds { max_links })
  while search.advance() {
    for step in rulebook.reduce(search.path).conclusions() {
      candidates.push(Candidate { path: search.path, term: step.term })
    }
  }

  candidates
}

fn as_entry(preference: Preference) -> Text {
  entry: Text = match preference.aim {
    :closest => closest
    :line(:female) => mothers
    :line(:male) => fathers
    :term(id) => the_term(id)
  }

  within(entry, preference.within else return entry)
}

test "the list that was sent chooses among all of the paths, and changes nothing else" (
  drawn: Drawn,
  list: DrawnList,
) {
  set_time_limit(5m)
  with_server(() => {
    custodian = new_account(:custodian)
    (sent, preferences) = (drawn.enter(custodian), as_preferences(list))
    pairs = List.filled_by(12, i => if i % 2 == 0 { (1, i + 2) } else { (i + 2, 1) })
    questions = pairs.map(((speaker, relative)) => "/people/{speaker}/calls/{relative}")
    earlier = questions.map(question => custodian.get(question))
    expect put_list(custodian, preferences.map(each => as_entry(each))).status() == 204

    for i, (speaker, relative) in pairs {
      (before, reply) = (earlier[i], custodian.get(questions[i]))
      winner = plain_winner(preferences, sent.candidates(speaker, relative, 8)) else {
        expect reply.body == before.body
        continue
      }

      Candidate { path, term } = winner.candidate
      expect verdict(reply) == ("preferred", [term]) and searched(reply) == searched(before)
      expect reply.int_at("preference.position") == winner.position
      expect reply.int_at("terms.0.path.size") == path.hops.size
      for j, hop in path.hops {
        expect reply.int_at("terms.0.path.{j}.person.id") == hop.person.id
        expect reply.text_at("terms.0.path.{j}.relation") == hop.relation.name
      }

      (outcome, all_terms) = verdict(before)
      at = all_terms.find(term) else panic("a preferred term was one of several")
      expect outcome == "several_terms"
      expect reply.int_at("terms.0.path_count") == before.int_at("terms.{at}.path_count")
      expect List.filled_by(reply.int_at("set_aside.size"), j => reply.int_at("set_aside.{j}.id"))
        == all_terms.filter(each => each != term)
    }
  })
}
