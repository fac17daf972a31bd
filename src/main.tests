// These tests run the real server beside an empty database, on a simulated network and clock.
// Every person and every word in them is invented.
import json
import tasks
import server/access_test { Customer }
import server/request_search
import server/scenarios { Reply, TestClient, anonymous, checkpoint, kill, start }
import server/test_db
import ./family { Bounds, Family, Link, Person, Relation, Sex }
import ./kinship { Conditions, Form, Rule, Rulebook }
import ./priority { Candidate, Preference }
import ./priority_model { DrawnList, as_preferences, plain_winner }
import ./survey { Finding }
import ./scenes/samples {
  Sample, awkward_spellings, bemo, dovo, enter_sample, enter_terms, kesh, mela, nia, ora, pel, runi,
  sample_spellings, sefi, tavi,
}
import ./scenes/helpers {
  add_person, add_rule, admin, as_line, as_list, closest, closest_with_note, fathers, found,
  is_too_many, look_up, mothers, names_nia, new_account, new_id, post_link, post_term, put_forms,
  put_list, put_ruling, searched, step_texts, take_back, texts_in, the_term, verdict,
  why_unsupported, within,
}

with main

// ## Answers

test "a mother's sister takes the mother's term, step by step" {
  with_server(() => {
    reply = enter_sample().ask(tavi, ora)
    expect verdict(reply) == ("one_term", [mela])
    expect reply.text_at("terms.0.term.spelling") == "meḻa"
    expect reply.text_at("terms.0.path.0.person.name") == "Nia"
    expect reply.text_at("terms.0.path.1.relation") == "sibling"
    expect reply.int_at("terms.0.steps.2.rule_id") == 5
    expect step_texts(reply) == [
      "Nia is the parent of Tavi, so Tavi calls Nia “meḻa”.",
      "Ora is the sibling of Nia, so Nia calls Ora “sefi”.",
      "Tavi calls Nia “meḻa” and Nia calls Ora “sefi”, so Tavi calls Ora “meḻa”.",
    ]
  })
}

test "any spelling is the same in a list, an answer and its steps, as entered or as corrected" (
  before: Text,
  after: Text,
) {
  set_time_limit(5m)
  with_server(() => {
    sample = enter_sample()
    entered = "{before.first_bytes(45)}ŋ{after.first_bytes(45)}"
    added = post_term(sample.custodian, entered)
    if entered.has('\u{0}') {
      expect added.status() == 400  // Postgres can't hold it.
      return
    }

    id = new_id(added)
    sample.add_rule(:link(:spouse, id))
    sample.link(nia, "spouse", bemo)
    for spelling in [entered] + awkward_spellings {
      if spelling != entered {
        correction = json.object().put("spelling", spelling).finish()
        expect sample.custodian.patch("/terms/{id}", correction).status() == 204
      }

      reply = sample.ask(nia, bemo)
      expect sample.learner.get("/terms").text_at("items.5.spelling") == spelling
      expect reply.text_at("terms.0.term.spelling") == spelling
      expect step_texts(reply) == ["Bemo is the spouse of Nia, so Nia calls Bemo “{spelling}”."]
    }
  })
}

test "no term is made up where the rules or the links run out" {
  with_server(() => {
    sample = enter_sample()
    expect verdict(sample.ask(nia, tavi)) == ("one_term", [runi])
    expect verdict(sample.ask(bemo, tavi)) == ("no_term", [])  // He isn't a woman.
    expect verdict(sample.ask(nia, ora)) == ("one_term", [sefi])
    expect verdict(sample.ask(ora, nia)) == ("no_term", [])  // She isn't older.
    expect sample.ask(ora, tavi).text_at("unnamed_path.1.relation") == "child"
    expect verdict(sample.ask(tavi, pel)) == ("no_path", [])
    expect verdict(sample.ask(tavi, ora, "?max_links=1")) == ("no_path", [])

    expect sample.ask(tavi, tavi).status() == 400 and sample.ask(tavi, 99).status() == 404
    expect sample.ask(tavi, ora, "?max_links=13").status() == 400
    expect anonymous().get("/people/{tavi}/calls/{ora}").status() == 401

    expect sample.custodian.delete("/rules/5").status() == 204
    expect verdict(sample.ask(tavi, ora)) == ("no_term", [])
  })
}

test "when paths give different terms, each is shown with its own path" {
  with_server(() => {
    sample = enter_sample()
    _ = sample.add_marriage()
    reply = sample.ask(tavi, ora)
    expect verdict(reply) == ("several_terms", [mela, kesh])
    expect reply.int_at("terms.0.path.0.person.id") == nia
    expect reply.int_at("terms.1.path.0.person.id") == bemo
  })
}

test "an explanation has a number in place of a withheld name, or of a term that sounds it" {
  with_server(() => {
    sample = enter_sample()
    expect sample.family.put("/withheld/{nia}", `{"also":["Sefi"]}`).status() == 204
    expect step_texts(sample.ask(tavi, ora)) == [
      "[person 2] is the parent of Tavi, so Tavi calls [person 2] “meḻa”.",
      "Ora is the sibling of [person 2], so [person 2] calls Ora [term 3].",
      "Tavi calls [person 2] “meḻa” and [person 2] calls Ora [term 3], so Tavi calls Ora “meḻa”.",
    ]
  })
}

test "an explanation doesn't put a name and a term side by side if they spell a withheld name" {
  with_server(() => {
    sample = enter_sample()
    expect sample.family.put("/withheld/{pel}", `{"also":["Nia Mela", "Ora Sefi"]}`).status() == 204
    expect step_texts(sample.ask(tavi, ora)) == [
      "Nia is the parent of Tavi, so Tavi calls [person 2] “meḻa”.",
      "Ora is the sibling of Nia, so Nia calls [person 3] “sefi”.",
      "Tavi calls [person 2] “meḻa” and Nia calls [person 3] “sefi”, so Tavi calls Ora “meḻa”.",
    ]
  })
}

test "an explanation's own words don't complete a withheld name" {
  with_server(() => {
    sample = enter_sample()
    expect put_forms(sample.family, pel, ["So Nia", "Tavi So"]).status() == 204
    expect step_texts(sample.ask(tavi, ora)) == [
      "Nia is the parent of [person 1], so Tavi calls Nia “meḻa”.",
      "Ora is the sibling of Nia, so [person 2] calls Ora “sefi”.",
      "Tavi calls Nia “meḻa” and Nia calls Ora “sefi”, so Tavi calls Ora “meḻa”.",
    ]
  })
}

const own_words: List<Str> = ["is", "the", "parent", "sibling", "of", "so", "calls", "and"]

fn bare_words(sentence: Str) -> List<Text> {
  var bare: Text = sentence
  for mark in [",", ".", "“", "”"] { bare = bare.replace(mark, "") }
  bare.words().map(word => copy word)
}

fn runs_of_words(sentence: Str) -> List<Text> {
  words = bare_words(sentence)
  var runs = List<Text>()
  for from in 0..words.size {
    for to in from + 1..=words.size { runs.push(words[from..to].join(" ")) }
  }

  runs
}

test "no run of a step's words is shown once it's withheld, unless all are the service's own" {
  // A name that every sentence has anyway mustn't let another through.
  other_name = each("Wen", "So")
  with_server(() => {
    sample = enter_sample()
    in_full = step_texts(sample.ask(tavi, ora))
    for name in Set.of(in_full.flat_map(sentence => runs_of_words(sentence))) {
      body = json.object().put("also", [name, other_name]).finish()
      expect sample.family.put("/withheld/{pel}", body).status() == 204

      shown = step_texts(sample.ask(tavi, ora))
      if name.words().all(word => own_words.has(word)) {
        expect shown == in_full
      } else {
        for sentence in shown { expect not runs_of_words(sentence).has(name) }
      }

      expect sample.custodian.delete("/withheld/{pel}").status() == 204
    }
  })
}

// ## Rulings

test "only a custodian settles between terms, changes that, or reopens it" {
  with_server(() => {
    sample = enter_sample()
    _ = sample.add_marriage()
    for other in [sample.family, sample.learner, admin()] {
      expect put_ruling(other, tavi, ora, kesh).status() == 403
    }

    expect put_ruling(sample.custodian, tavi, ora, dovo).status() == 409
    expect verdict(sample.ask(tavi, ora)) == ("several_terms", [mela, kesh])

    expect put_ruling(sample.custodian, tavi, ora, kesh).status() == 204
    expect verdict(sample.ask(tavi, ora)) == ("settled", [kesh])
    expect verdict(sample.ask(tavi, ora, "?max_links=1")) == ("settled", [kesh])
    expect verdict(sample.ask(ora, tavi)) == ("no_term", [])

    expect put_ruling(sample.custodian, tavi, ora, mela, "She raised him.").status() == 204
    expect verdict(sample.ask(tavi, ora)) == ("settled", [mela])
    expect sample.ask(tavi, ora).text_at("ruling.note") == "She raised him."

    expect sample.family.delete("/rulings/{tavi}/{ora}").status() == 403
    expect sample.custodian.delete("/rulings/{tavi}/{ora}").status() == 204
    expect verdict(sample.ask(tavi, ora)) == ("several_terms", [mela, kesh])
  })
}

test "a ruling lapses while the rules don't give its term" {
  with_server(() => {
    sample = enter_sample()
    marriage = sample.add_marriage()
    expect put_ruling(sample.custodian, tavi, ora, kesh).status() == 204
    expect sample.family.delete("/links/{marriage}").status() == 204

    reply = sample.ask(tavi, ora)
    expect verdict(reply) == ("one_term", [mela]) and not reply.contains("kesh")
    expect reply.json_at("has_lapsed_ruling") == "true"

    _ = new_id(post_link(sample.family, ora, "spouse", bemo))
    expect verdict(sample.ask(tavi, ora)) == ("settled", [kesh])
  })
}

test "a short max_links isn't a way around a ruling whose path has grown" {
  with_server(() => {
    sample = enter_sample()
    marriage = sample.add_marriage()
    expect put_ruling(sample.custodian, tavi, ora, kesh).status() == 204

    // It was Ora's younger sister whom Bemo married, so kesh now takes three links.
    expect sample.family.delete("/links/{marriage}").status() == 204
    sample.link(bemo, "spouse", pel)
    sample.link(pel, "sibling", ora)

    for query in ["", "?max_links=2", "?max_links=1"] {
      reply = sample.ask(tavi, ora, query)
      expect verdict(reply) == ("settled", [kesh]) and reply.json_at("has_lapsed_ruling") == "false"
      expect searched(reply) == (if query == "" { 8 } else { 3 }, false)
    }

    // Once no path gives it, a question goes no further than it was asked to.
    expect sample.family.delete("/people/{pel}").status() == 204
    lapsed = sample.ask(tavi, ora, "?max_links=2")
    expect verdict(lapsed) == ("one_term", [mela]) and searched(lapsed) == (2, false)
    expect lapsed.json_at("has_lapsed_ruling") == "true"
  })
}

test "a ruling isn't ended by removing one of its people" {
  with_server(() => {
    sample = enter_sample()
    expect put_ruling(sample.custodian, tavi, ora, mela).status() == 204
    for id in [tavi, ora] { expect sample.family.delete("/people/{id}").status() == 409 }
  })
}

test "two custodians who settle at once leave one ruling, which outlasts a restart" {
  with_server(() => {
    sample = enter_sample()
    _ = sample.add_marriage()
    (custodians, choices) = ([sample.custodian, new_account(:custodian)], [mela, kesh])
    expect tasks.map_index(2, i => put_ruling(custodians[i], tavi, ora, choices[i]).status())
      == [204, 204]

    kill()
    start([])
    listed = sample.learner.get("/rulings")
    expect listed.int_at("items.size") == 1
    expect verdict(sample.ask(tavi, ora)) == ("settled", [listed.int_at("items.0.term_id")])
  })
}

// ## The list of preferences

test "a custodian replaces the whole list, and any account reads it as it was put" {
  with_server(() => {
    (custodian, learner) = (new_account(:custodian), new_account(:learner))
    _ = new_id(post_term(custodian, "zuzu"))
    expect learner.get("/preferences").body == `{"preferences":[]}`
    expect anonymous().get("/preferences").status() == 401

    in_full = `{"kind":"term","term_id":1,"within":12,"note":"As we were taught"}`
    lists: List<List<Text>> = [
      [mothers, in_full, closest_with_note(""), `{"kind":"closest","within":1}`, fathers],
      List.filled(20, Text(closest)),
      [the_term(1)],
      [],
    ]

    for list in lists {
      expect put_list(custodian, list).status() == 204
      for client in [learner, custodian, admin()] {
        expect client.get("/preferences").body == as_list(list)
      }
    }
  })
}

test "a list that's refused changes nothing, and a term that's in the list can't be removed" {
  with_server(() => {
    custodian = new_account(:custodian)
    zuzu = new_id(post_term(custodian, "zuzu"))
    expect put_list(custodian, [the_term(zuzu)]).status() == 204
    expect custodian.delete("/terms/{zuzu}").status() == 409
    for other in [new_account(:family), new_account(:learner), admin()] {
      expect put_list(other, [closest]).status() == 403
    }

    for body in ["\{}", `{"preferences":null}`, as_list(List.filled(21, Text(closest)))] {
      expect custodian.put("/preferences", body).status() == 400
    }

    bad_entries: List<Text> = [
      "\{}",
      `{"kind":"oldest"}`,
      `{"kind":"line"}`,
      `{"kind":"line","sex":"other"}`,
      `{"kind":"line","sex":"male","term_id":1}`,
      `{"kind":"term"}`,
      `{"kind":"term","term_id":1,"sex":"male"}`,
      `{"kind":"closest","term_id":1}`,
      `{"kind":"closest","sex":"male"}`,
      `{"kind":"closest","position":1}`,
      `{"kind":"closest","within":0}`,
      `{"kind":"closest","within":13}`,
      `{"kind":"closest","within":null}`,
      `{"kind":"closest","note":null}`,
      closest_with_note("ŋ".repeat(501)),
      closest_with_note("a\u{0}"),
    ]

    for bad in bad_entries { expect put_list(custodian, [closest, bad]).status() == 400 }
    expect put_list(custodian, [closest, the_term(9999)]).status() == 404
    expect put_list(custodian, [the_term(9999), `{"kind":"line"}`]).status() == 400
    expect custodian.get("/preferences").body == as_list([the_term(zuzu)])

    expect put_list(custodian, []).status() == 204
    expect custodian.delete("/terms/{zuzu}").status() == 204
  })
}

test "a full list fits in a request, however its notes are escaped" {
  with_server(() => {
    custodian = new_account(:custodian)
    escaped = closest_with_note("X".repeat(500)).replace("X", `\ud835\udc0d`)
    expect put_list(custodian, List.filled(20, escaped)).status() == 204
    expect custodian.get("/preferences").text_at("preferences.19.note") == "𝐍".repeat(500)
  })
}

test "lists that are put at once aren't mixed, even for a moment" {
  earlier: List<Text> = if each(true, false) { [] } else { [closest, closest] }
  with_server(() => {
    custodians = [new_account(:custodian), new_account(:custodian)]
    lists: List<List<Text>> = [[mothers], [fathers, closest, fathers]]
    wholes = lists.map(list => as_list(list))
    expect put_list(custodians[0], earlier).status() == 204
    _ = simulate(only: [], () => tasks.map_index(3, i => match i {
      0 | 1 => expect put_list(custodians[i], lists[i]).status() == 204
      else => for _ in 0..3 {
        expect (wholes + [as_list(earlier)]).has(admin().get("/preferences").body)
      }
    }))

    expect wholes.has(admin().get("/preferences").body)
  })
}

test "a term that's listed and removed at once is either kept or not listed" {
  with_server(() => {
    (one, other) = (new_account(:custodian), new_account(:custodian))
    zuzu = new_id(post_term(one, "zuzu"))
    statuses = simulate(only: [], () => tasks.map_index(2, i => {
      if i == 0 { return put_list(one, [the_term(zuzu)]).status() }
      other.delete("/terms/{zuzu}").status()
    }))

    expect statuses is [204, 409] | [404, 204]
  })
}

// ## Preferred terms
// These start from a community in which Tavi's mother's brother has married his father's sister.

// It has mela, sefi, Tavi, Nia and Ora with their ids in the sample, and these as well.
const bako = 2   // father
const dunu = 4   // spouse
const pira = 5   // child
const kabe = 6   // father's sibling
const wino = 7   // mother's sibling
const ngoto = 8  // mother's sibling's spouse
const ruli = 9   // father's sibling's spouse
const yalu = 10  // mother's sibling's child
const tomi = 11  // father's sibling's child

const ilu = 4  // He is Tavi's father, and Ora's brother.
const wen = 5  // He is Nia's brother, and Ora's husband.
const sol = 6  // She is Wen's and Ora's daughter.

fn enter_in_laws() -> Sample {
  sample = enter_terms([
    "meḻa", "bako", "sefi", "dunu", "pira", "kabe", "wiṉo", "ŋoto", "ṟuli", "yalu", "tomi",
  ])

  sample.add_rule(:link(:parent, mela), when: `{"relative_sex":"female"}`)
  sample.add_rule(:link(:parent, bako), when: `{"relative_sex":"male"}`)
  sample.add_rule(:link(:sibling, sefi))
  sample.add_rule(:link(:spouse, dunu))
  sample.add_rule(:link(:child, pira))
  sample.add_rule(:combine(bako, sefi, kabe))
  sample.add_rule(:combine(mela, sefi, wino))
  sample.add_rule(:combine(wino, dunu, ngoto))
  sample.add_rule(:combine(kabe, dunu, ruli))
  sample.add_rule(:combine(wino, pira, yalu))
  sample.add_rule(:combine(kabe, pira, tomi))

  expect add_person(sample.family, "Tavi", :male, 1990) == tavi
  expect add_person(sample.family, "Nia", :female, 1990) == nia
  expect add_person(sample.family, "Ora", :female, 1990) == ora
  expect add_person(sample.family, "Ilu", :male, 1990) == ilu
  expect add_person(sample.family, "Wen", :male, 1990) == wen
  expect add_person(sample.family, "Sol", :female, 1990) == sol

  sample.link(tavi, "parent", nia)
  sample.link(tavi, "parent", ilu)
  sample.link(nia, "sibling", wen)
  sample.link(ilu, "sibling", ora)
  sample.link(wen, "spouse", ora)
  sample.link(sol, "parent", wen)
  sample.link(sol, "parent", ora)
  sample
}

// Sums up what Tavi is told to call someone.
fn Sample.told(self, relative: Int, query: Str = "") -> Text {
  reply = @ask(tavi, relative, query)
  summary = "{reply.text_at("outcome")}: {texts_in(reply, "terms", "term.spelling")}"
  if reply.text_at("outcome") != "preferred" {
    expect not reply.contains("preference") and not reply.contains("set_aside")
    return summary
  }

  (path, others) =
    (texts_in(reply, "terms.0.path", "person.name"), texts_in(reply, "set_aside", "spelling"))
  "{summary}, by {path}, at {reply.int_at("preference.position")}, over {others}"
}

test "the closest tie is preferred, where there would be several terms" {
  with_server(() => {
    sample = enter_in_laws()
    before = sample.ask(tavi, ora).body
    expect sample.told(ora) == "several_terms: kabe ŋoto"

    sample.prefer([closest])
    expect sample.told(ora) == "preferred: kabe, by Ilu Ora, at 1, over ŋoto"
    expect sample.ask(tavi, ora).json_at("preference") == `{"position":1,"kind":"closest"}`
    expect sample.ask(tavi, ora).json_at("set_aside") == `[{"id":8,"spelling":"ŋoto","meaning":""}]`
    expect sample.told(nia) == "one_term: meḻa"

    sample.prefer([])
    expect sample.ask(tavi, ora).body == before
  })
}

test "a line is preferred over a closer tie, if the search goes that far" {
  with_server(() => {
    sample = enter_in_laws()
    sample.prefer([mothers, closest])
    expect sample.told(ora) == "preferred: ŋoto, by Nia Wen Ora, at 1, over kabe"
    expect sample.told(ora, "?max_links=2") == "one_term: kabe"

    sample.prefer([fathers])
    expect sample.told(ora) == "preferred: kabe, by Ilu Ora, at 1, over ŋoto"
  })
}

test "a preference with nothing to look at is passed over" {
  with_server(() => {
    sample = enter_in_laws()
    sample.prefer([within(closest, 2), mothers])
    expect sample.told(ora) == "preferred: kabe, by Ilu Ora, at 1, over ŋoto"

    sample.prefer([within(closest, 1), mothers])
    expect sample.told(ora) == "preferred: ŋoto, by Nia Wen Ora, at 2, over kabe"
    expect sample.ask(tavi, ora).json_at("preference")
      == `{"position":2,"kind":"line","sex":"female"}`

    sample.prefer([within(the_term(ngoto), 2), the_term(mela), closest])
    expect sample.told(ora) == "preferred: kabe, by Ilu Ora, at 3, over ŋoto"
  })
}

test "a tie shows every term, including those that were dropped" {
  with_server(() => {
    sample = enter_in_laws()
    before = sample.ask(tavi, sol).body
    expect sample.told(sol) == "several_terms: yalu tomi"
    sample.prefer([mothers])
    expect sample.ask(tavi, sol).body == before
    sample.prefer([closest, mothers])
    expect sample.ask(tavi, sol).body == before

    sample.prefer([closest, mothers, the_term(tomi)])
    expect sample.told(sol) == "preferred: tomi, by Ilu Ora Sol, at 3, over yalu"

    sample.add_rule(:combine(bako, sefi, ruli))
    sample.prefer([closest])
    expect sample.told(ora) == "several_terms: kabe ṟuli ŋoto"

    // The position is where the last of the other terms was dropped.
    sample.prefer([closest, the_term(kabe), fathers])
    expect sample.told(ora) == "preferred: kabe, by Ilu Ora, at 2, over ṟuli ŋoto"
  })
}

test "the explanation follows the path that was preferred, though another is shorter" {
  with_server(() => {
    sample = enter_in_laws()
    sample.add_rule(:combine(ngoto, pira, tomi))
    sample.prefer([mothers, closest])
    expect sample.told(sol) == "preferred: tomi, by Nia Wen Ora Sol, at 1, over yalu"
    expect sample.ask(tavi, sol).int_at("terms.0.path_count") == 2
    expect step_texts(sample.ask(tavi, sol)).last()
      == "Tavi calls Ora “ŋoto” and Ora calls Sol “pira”, so Tavi calls Sol “tomi”."

    expect sample.family.patch("/people/{ora}", `{"sex":null}`).status() == 204
    expect sample.told(sol) == "preferred: yalu, by Nia Wen Sol, at 2, over tomi"
  })
}

test "a ruling comes before the list, until it lapses" {
  with_server(() => {
    sample = enter_in_laws()
    sample.prefer([closest])
    expect sample.told(wen) == "preferred: wiṉo, by Nia Wen, at 1, over ṟuli"
    expect put_ruling(sample.custodian, tavi, wen, ruli).status() == 204
    for query in ["", "?max_links=2"] { expect sample.told(wen, query) == "settled: ṟuli" }

    expect sample.custodian.delete("/rules/9").status() == 204
    sample.add_rule(:combine(kabe, dunu, yalu))
    expect sample.told(wen) == "preferred: wiṉo, by Nia Wen, at 1, over yalu"
    expect sample.ask(tavi, wen).json_at("has_lapsed_ruling") == "true"
  })
}

test "a withheld name is hidden in a preference's note, and in a term that's set aside" {
  with_server(() => {
    sample = enter_in_laws()
    sample.prefer([closest_with_note("As Nia taught us")])
    expect sample.ask(tavi, ora).text_at("preference.note") == "As Nia taught us"
    _ = sample.custodian.patch("/terms/{ngoto}", `{"meaning":"as Nia says it"}`)
    expect put_forms(sample.family, nia, ["Ŋoto"]).status() == 204

    reply = sample.ask(tavi, ora)
    expect verdict(reply) == ("preferred", [kabe]) and not names_nia(reply)
    expect reply.json_at("preference.note") == "null"
    expect reply.json_at("set_aside") == `[{"id":8,"spelling":null,"meaning":null}]`
    expect sample.learner.get("/preferences").json_at("preferences.0.note") == "null"
  })
}

// ## Big families

// It has the sample's terms, but rules of its own, and no people yet.
fn enter_household_rules() -> Sample {
  sample = enter_terms(sample_spellings)
  sample.add_rule(:link(:parent, mela), when: `{"relative_sex":"female"}`)
  sample.add_rule(:link(:sibling, sefi))
  sample.add_rule(:combine(sefi, mela, mela))

  sample
}

// Enters a couple and their children, each linked to both parents and to every other child. Returns
// the first child and the mother.
fn Sample.add_household(self, child_count: Int) -> (Int, Int) {
  mother = add_person(@family, "Zefa", :female, 1970)
  father = add_person(@family, "Rudo", :male, 1970)
  @link(mother, "spouse", father)

  var children = List<Int>()
  for n in 0..child_count {
    child = add_person(@family, "Child {n}", :male, 2000 + n)
    for parent in [mother, father] { @link(child, "parent", parent) }
    for sibling in children { @link(child, "sibling", sibling) }
    children.push(child)
  }

  (children[0], mother)
}

test "a child in a big family is told what to call their mother" {
  (child_count, path_count, extent) =
    each((9, 28_961, (7, true)), (8, 13_700, (8, false)), (12, 64_472, (6, true)))
  with_server(() => {
    sample = enter_household_rules()
    (child, mother) = sample.add_household(child_count)
    reply = sample.ask(child, mother)
    expect reply.status() == 200
    expect verdict(reply) == ("one_term", [mela]) and reply.int_at("terms.0.path.size") == 1
    expect reply.int_at("terms.0.path_count") == path_count
    expect searched(reply) == extent
  })
}

test "a max_links that's given is searched in full, or refused" {
  with_server(() => {
    sample = enter_household_rules()
    (child, mother) = sample.add_household(9)
    expect is_too_many(sample.ask(child, mother, "?max_links=8"))
    expect is_too_many(put_ruling(sample.custodian, child, mother, mela, max_links: 8))

    reply = sample.ask(child, mother, "?max_links=2")
    expect verdict(reply) == ("one_term", [mela]) and reply.int_at("terms.0.path_count") == 9
    expect searched(reply) == (2, false)

    expect sample.ask(child, mother, "?max_links=").status() == 400
    with_null = `{"term_id":1,"max_links":null}`
    expect sample.custodian.put("/rulings/{child}/{mother}", with_null).status() == 400
  })
}

test "a big family doesn't cut short the search for someone who has no links" {
  with_server(() => {
    sample = enter_household_rules()
    (child, _) = sample.add_household(9)
    reply = sample.ask(child, add_person(sample.family, "Pel", :female, 1990))
    expect verdict(reply) == ("no_path", []) and searched(reply) == (8, false)
  })
}

test "a search that's cut short shows each term that it reaches, and a custodian settles on one" {
  with_server(() => {
    sample = enter_household_rules()
    sample.add_rule(:link(:parent, dovo), when: `{"relative_sex":"male"}`)
    sample.add_rule(:link(:spouse, kesh))
    sample.add_rule(:combine(dovo, kesh, kesh))

    (child, mother) = sample.add_household(9)
    both = sample.ask(child, mother)
    expect verdict(both) == ("several_terms", [mela, kesh]) and searched(both) == (7, true)
    expect both.int_at("terms.1.path.size") == 2 and both.int_at("terms.1.path_count") == 1

    expect put_ruling(sample.custodian, child, mother, kesh).status() == 204
    settled = sample.ask(child, mother)
    expect verdict(settled) == ("settled", [kesh]) and searched(settled) == (7, true)

    refusal = put_ruling(sample.custodian, child, mother, dovo)
    expect refusal.status() == 409 and refusal.text_at("code") == "unsupported_term"
  })
}

test "a refused ruling says so if its search was cut short" {
  with_server(() => {
    sample = enter_terms(sample_spellings)
    sample.add_rule(:link(:parent, mela))
    sample.add_rule(:link(:spouse, dovo))
    sample.add_rule(:same_term(dovo))

    // Here the parents aren't linked to each other.
    (child, mother) = sample.add_household(9)
    expect sample.family.delete("/links/1").status() == 204
    sample.join_by_rows(child, mother, rows: 7, width: 1)
    expect why_unsupported(put_ruling(sample.custodian, child, mother, dovo))
      == "the search was cut short at 7 links, and the rules don't give that term within them"
    expect why_unsupported(put_ruling(sample.custodian, child, mother, dovo, max_links: 7))
      == "the rules don't give that term for them"

    ninth_child = child + 8
    expect sample.family.delete("/people/{ninth_child}").status() == 204
    expect put_ruling(sample.custodian, child, mother, dovo).status() == 204
  })
}

test "a refused ruling gives the length that a question is cut short at" {
  (child_count, message) = each(
    (8, "the rules don't give that term for them"),
    (12, "the search was cut short at 6 links, and the rules don't give that term within them"),
  )

  with_server(() => {
    sample = enter_household_rules()
    (child, mother) = sample.add_household(child_count)
    expect why_unsupported(put_ruling(sample.custodian, child, mother, dovo)) == message
  })
}

test "a list doesn't change how far a search goes, or what's refused" {
  with_server(() => {
    sample = enter_household_rules()
    sample.add_spouse_chain_rules()
    (child, mother) = sample.add_household(9)
    sample.join_by_rows(child, mother, rows: 6, width: 1)
    sample.prefer([within(the_term(dovo), 1), the_term(kesh), within(closest, 12)])

    reply = sample.ask(child, mother)
    expect verdict(reply) == ("preferred", [kesh]) and searched(reply) == (7, true)
    expect verdict(sample.ask(child, mother, "?max_links=6")) == ("one_term", [mela])
    expect is_too_many(sample.ask(child, mother, "?max_links=8"))
  })
}

test "two people with too many shortest paths aren't told that there's no path" {
  with_server(() => {
    sample = enter_household_rules()
    (first, second) = (add_person(sample.family, "Ilu"), add_person(sample.family, "Wen"))
    sample.join_by_rows(first, second, rows: 7, width: 6)
    expect is_too_many(sample.ask(first, second))
    expect is_too_many(put_ruling(sample.custodian, first, second, mela))
  })
}

test "a refusal for too many paths mentions max_links only if one was given" {
  with_server(() => {
    sample = enter_household_rules()
    (first, second) = (add_person(sample.family, "Ilu"), add_person(sample.family, "Wen"))
    sample.join_by_rows(first, second, rows: 7, width: 6)
    for reply in [sample.ask(first, second), put_ruling(sample.custodian, first, second, mela)] {
      expect is_too_many(reply)
      expect reply.text_at("error") == "there are too many paths between them to search"
    }

    ruling = put_ruling(sample.custodian, first, second, mela, max_links: 8)
    for reply in [sample.ask(first, second, "?max_links=8"), ruling] {
      expect is_too_many(reply)
      expect reply.text_at("error")
        == "there are too many paths, so lower max_links or leave it out"
    }

    expect verdict(sample.ask(first, second, "?max_links=7")) == ("no_path", [])
  })
}

// Makes kesh the term for someone at the end of any chain of spouses.
fn Sample.add_spouse_chain_rules(self) {
  @add_rule(:link(:spouse, kesh))
  @add_rule(:combine(kesh, kesh, kesh))
}

test "a search isn't cut short of a ruling's path" {
  with_server(() => {
    sample = enter_household_rules()
    sample.add_spouse_chain_rules()
    (child, mother) = sample.add_household(9)
    sample.join_by_rows(child, mother, rows: 6, width: 1)
    expect put_ruling(sample.custodian, child, mother, kesh).status() == 204
    settled = sample.ask(child, mother)
    expect verdict(settled) == ("settled", [kesh]) and searched(settled) == (7, true)

    // Now only paths of up to 6 links can all be searched.
    sample.join_by_rows(child, mother, rows: 6, width: 8)
    expect is_too_many(sample.ask(child, mother))
    expect is_too_many(put_ruling(sample.custodian, child, mother, mela))
    expect sample.custodian.delete("/rulings/{child}/{mother}").status() == 204
    expect searched(sample.ask(child, mother)) == (6, true)
  })
}

test "a custodian can settle on a term that a learner saw only because of a long ruling" {
  with_server(() => {
    sample = enter_household_rules()
    sample.add_spouse_chain_rules()
    (first, second) = (add_person(sample.family, "Ilu"), add_person(sample.family, "Wen"))
    sample.join_by_rows(first, second, rows: 8, width: 1)
    expect put_ruling(sample.custodian, first, second, kesh).status() == 409
    expect put_ruling(sample.custodian, first, second, kesh, max_links: 9).status() == 204

    // The chain now gives dovo, so the ruling lapses.
    expect sample.custodian.delete("/rules/4").status() == 204
    sample.add_rule(:link(:spouse, dovo))
    sample.add_rule(:same_term(dovo))

    shown = sample.ask(first, second)
    expect verdict(shown) == ("one_term", [dovo]) and searched(shown) == (9, false)
    expect put_ruling(sample.custodian, first, second, dovo, max_links: 8).status() == 409
    expect put_ruling(sample.custodian, first, second, dovo).status() == 204
    expect verdict(sample.ask(first, second)) == ("settled", [dovo])
  })
}

test "a long ruling that can no longer be searched is replaced by a term within 8 links" {
  with_server(() => {
    sample = enter_household_rules()
    sample.add_spouse_chain_rules()
    (child, mother) = sample.add_household(1)
    sample.join_by_rows(child, mother, rows: 8, width: 1)
    expect put_ruling(sample.custodian, child, mother, kesh, max_links: 9).status() == 204

    sample.join_by_rows(child, mother, rows: 8, width: 5)
    expect is_too_many(sample.ask(child, mother))
    expect put_ruling(sample.custodian, child, mother, mela).status() == 204
    settled = sample.ask(child, mother)
    expect verdict(settled) == ("settled", [mela]) and searched(settled) == (8, false)
  })
}

// ## Generated communities
// The proofs start from what was loaded. These compare the server's answers with the same proved
// search on what was sent, so they catch whatever is lost or changed on the way.

type Term = Int where 1 <= it <= 3
type InLine = Int where 1 <= it <= 13
type Born = Int where 2000 <= it <= 2002
type DrawnForm = link(Relation, Term) | combine(Term, Term, Term) | same_term(Term)
type ExtraRules = List<(DrawnForm, Conditions)> where it.size <= 4
type Shortcuts = List<(InLine, Relation, InLine)> where it.size <= 3

// A line of 13 people, with rules that give every path a term, so that long paths matter.
data Drawn {
  people: [(Sex?, Born?); 13],
  line: [Relation; 12],
  shortcuts: Shortcuts,
  link_terms: [Term; 4],
  pair_terms: [Term; 9],
  extra_rules: ExtraRules,
}

data Sent { people: List<Person> = [], links: List<Link> = [], rules: List<Rule> = [] }

fn Sent.add_rule(edit self, custodian: TestClient, form: Form, take when: Conditions) {
  if form is :link(_, _) { when.via_sex = none }
  id = add_rule(custodian, form, json.encode(when))
  @rules.push(Rule { id, form, when })
}

// These have the ids 1 to 4 when they're first entered.
fn Sent.add_link_rules(edit self, custodian: TestClient, terms: [Term; 4]) {
  for relation in Relation.all {
    @add_rule(custodian, :link(relation, terms[Int(relation)]), Conditions {})
  }
}

fn Drawn.enter(self, custodian: TestClient) -> Sent {
  var sent = Sent {}
  for spelling in sample_spellings[..3] { _ = new_id(post_term(custodian, spelling)) }
  for (sex, birth_year) in @people {
    body = json.object().put("name", "Pel").put("sex", sex).put("birth_year", birth_year)
    sent.people.push(Person {
      id: new_id(custodian.post("/people", body.finish())),
      sex,
      birth_year,
    })
  }

  for i, relation in @line {
    _ = new_id(post_link(custodian, i + 1, relation.name, i + 2))
    sent.links.push(Link { person_id: i + 1, relation, relative_id: i + 2 })
  }

  // One may be refused, as a repeat or for making someone their own ancestor.
  for (person_id, relation, relative_id) in @shortcuts {
    if person_id == relative_id { continue }
    status = post_link(custodian, person_id, relation.name, relative_id).status()
    expect status is 201 | 409
    if status == 201 { sent.links.push(Link { person_id, relation, relative_id }) }
  }

  sent.add_link_rules(custodian, @link_terms)
  for i, gives in @pair_terms {
    sent.add_rule(custodian, :combine(1 + i / 3, 1 + i % 3, gives), Conditions {})
  }

  for (drawn_form, when) in @extra_rules {
    form: Form = match drawn_form {
      :link(relation, gives) => :link(relation, gives)
      :combine(first, second, gives) => :combine(first, second, gives)
      :same_term(second) => :same_term(second)
    }

    sent.add_rule(custodian, form, when)
  }

  sent
}

fn Sent.findings(self, speaker: Int, relative: Int, max_links: Size) -> List<Finding> {
  (graph, rulebook) = (Family(@people, @links), Rulebook(@rules))
  survey.take_survey(graph, rulebook, speaker, relative, max_links, Bounds { max_links }).findings
}

fn expect_shown(reply: Reply, findings: [Finding]) {
  expect verdict(reply).1 == findings.map(finding => finding.term)
  for i, finding in findings {
    expect reply.text_at("terms.{i}.term.spelling") == sample_spellings[finding.term - 1]
    expect reply.int_at("terms.{i}.path_count") == finding.path_count
    expect reply.int_at("terms.{i}.path.size") == finding.path.hops.size
    for j, step in finding.steps {
      expect reply.int_at("terms.{i}.steps.{j}.rule_id") == step.rule_id
    }
  }
}

test "an answer comes from the people, the links and the rules that were sent" (drawn: Drawn) {
  set_time_limit(5m)
  with_server(() => {
    custodian = new_account(:custodian)
    sent = drawn.enter(custodian)
    for other in 2..=13 {
      expect_shown(custodian.get("/people/1/calls/{other}"), sent.findings(1, other, 8))
      expect_shown(
        custodian.get("/people/{other}/calls/1?max_links=12"),
        sent.findings(other, 1, 12),
      )
    }
  })
}

test "a ruling is replaced by a term that a learner is shown, and not by one that no path gives" (
  drawn: Drawn,
  new_link_terms: [Term; 4],
) {
  set_time_limit(5m)
  with_server(() => {
    custodian = new_account(:custodian)
    var sent = drawn.enter(custodian)

    // Along the line, these pairs are from 3 to 12 links apart.
    var rulings = List<(Int, Int, Finding)>()
    for (speaker, relative) in [(1, 13), (13, 2), (2, 11), (12, 4), (3, 6), (9, 1)] {
      ruled = sent.findings(speaker, relative, 12).last() else panic("the line gives a term")
      expect put_ruling(custodian, speaker, relative, ruled.term, max_links: 12).status() == 204
      rulings.push((speaker, relative, ruled))
    }

    // Most of the rulings now lapse.
    for id in 1..=4 { expect custodian.delete("/rules/{id}").status() == 204 }
    sent.rules.remove_range(0, 4)
    sent.add_link_rules(custodian, new_link_terms)

    for (speaker, relative, ruled) in rulings {
      question = "/people/{speaker}/calls/{relative}"
      found = sent.findings(speaker, relative, max(8, ruled.path.hops.size))
      standing = found.filter(finding => finding.term == ruled.term)
      expect_shown(custodian.get(question), if standing.is_empty() { found } else { standing })

      for term in 1..=3 {
        if found.any(finding => finding.term == term) { continue }
        expect put_ruling(custodian, speaker, relative, term).status() == 409
      }

      // The term with the longest path is the likeliest to be missed.
      chosen = found.last() else continue
      expect put_ruling(custodian, speaker, relative, chosen.term).status() == 204
      expect verdict(custodian.get(question)) == ("settled", [chosen.term])
    }
  })
}

fn Sent.candidates(self, speaker: Int, relative: Int, max_links: Size) -> List<Candidate> {
  (graph, rulebook) = (Family(@people, @links), Rulebook(@rules))
  var candidates = List<Candidate>()
  var search = graph.search(speaker, relative, Bounds { max_links })
  while search.advance() {
    for step in rulebook.reduce(search.path).conclusions() {
      candidates.push(Candidate { path: search.path, term: step.term })
    }
  }

  candidates
}

fn as_entry(preference: Preference) -> Text {
  entry: Text = match preference.aim {
    :closest => closest
    :line(:female) => mothers
    :line(:male) => fathers
    :term(id) => the_term(id)
  }

  within(entry, preference.within else return entry)
}

test "the list that was sent chooses among all of the paths, and changes nothing else" (
  drawn: Drawn,
  list: DrawnList,
) {
  set_time_limit(5m)
  with_server(() => {
    custodian = new_account(:custodian)
    (sent, preferences) = (drawn.enter(custodian), as_preferences(list))
    pairs = List.filled_by(12, i => if i % 2 == 0 { (1, i + 2) } else { (i + 2, 1) })
    questions = pairs.map(((speaker, relative)) => "/people/{speaker}/calls/{relative}")
    earlier = questions.map(question => custodian.get(question))
    expect put_list(custodian, preferences.map(each => as_entry(each))).status() == 204

    for i, (speaker, relative) in pairs {
      (before, reply) = (earlier[i], custodian.get(questions[i]))
      winner = plain_winner(preferences, sent.candidates(speaker, relative, 8)) else {
        expect reply.body == before.body
        continue
      }

      Candidate { path, term } = winner.candidate
      expect verdict(reply) == ("preferred", [term]) and searched(reply) == searched(before)
      expect reply.int_at("preference.position") == winner.position
      expect reply.int_at("terms.0.path.size") == path.hops.size
      for j, hop in path.hops {
        expect reply.int_at("terms.0.path.{j}.person.id") == hop.person.id
        expect reply.text_at("terms.0.path.{j}.relation") == hop.relation.name
      }

      (outcome, all_terms) = verdict(before)
      at = all_terms.find(term) else panic("a preferred term was one of several")
      expect outcome == "several_terms"
      expect reply.int_at("terms.0.path_count") == before.int_at("terms.{at}.path_count")
      expect List.filled_by(reply.int_at("set_aside.size"), j => reply.int_at("set_aside.{j}.id"))
        == all_terms.filter(each => each != term)
    }
  })
}

// ## Every reply

test "a withheld name is in no reply to anyone, nor in the log" {
  with_server(() => {
    since = checkpoint()
    sample = enter_sample()
    _ = (sample.add_marriage(), add_person(sample.family, "Young NIA", :female, 2020))
    _ = sample.custodian.patch("/terms/{mela}", `{"meaning":"mother, as Nía taught it"}`)
    _ = put_ruling(sample.custodian, tavi, ora, mela, "She is Nia's sister.")
    _ = put_list(sample.custodian, [closest_with_note("As Nia taught us")])

    var paths: List<Text> = ["/people", "/people/{nia}", "/terms", "/rulings", "/preferences"]
    for (from, to) in [(tavi, ora), (tavi, nia), (nia, tavi), (ora, tavi), (nia, pel)] {
      paths.push("/people/{from}/calls/{to}")
    }

    paths.extend(["/people?name=Nia", "/people?name=young"])
    for path in paths { expect names_nia(sample.learner.get(path)) }
    expect sample.family.put("/withheld/{nia}", "\{}").status() == 204
    for client in [sample.learner, sample.family, sample.custodian] {
      for path in paths + ["/links", "/rules"] { expect not names_nia(client.get(path)) }
      refusal = look_up(client, "Nia ".repeat(26))
      expect refusal.status() == 400 and not refusal.contains("Nia")
    }

    expect since.places_reached("Nia") == [:peer("sql")]
  })
}

// Nia is given this name, which is also put in every kind of text, and then withheld. Returns what
// each role is then sent, including the refusals that are about those texts.
fn replies_with_withheld(name: Str) -> List<Text> {
  var replies = List<Text>()
  with_server(() => {
    sample = enter_sample()
    Sample { custodian, family, learner } = sample
    _ = (sample.add_marriage(), add_person(family, "Young {name}", :female, 2020))
    expect family.patch("/people/{nia}", json.object().put("name", name).finish()).status() == 204
    term = json.object().put("spelling", "{name}-sefi").put("meaning", "as {name} said it")
    expect custodian.patch("/terms/{sefi}", term.finish()).status() == 204
    expect put_ruling(custodian, tavi, ora, mela, "She is {name}'s sister.").status() == 204
    expect put_list(custodian, [closest_with_note("As {name} taught us")]).status() == 204
    expect learner.get("/people/{nia}").text_at("name") == name
    expect family.put("/withheld/{nia}", "\{}").status() == 204

    var paths: List<Text> = ["/people/{nia}", "/preferences"]
    for list in ["people", "links", "terms", "rules", "rulings", "withheld"] {
      paths.extend(["/{list}", "/{list}?limit=2"])
    }

    // These are the guesses of someone who's trying to spell out either name.
    for guess in ["a", "am", "ammi", "z", "zubaida", "q", "young", "young+a", "t", "o"] {
      paths.extend(["/people?name={guess}", "/people?name={guess}&limit=1"])
    }

    for speaker in tavi..=pel {
      for relative in tavi..=pel { paths.push("/people/{speaker}/calls/{relative}") }
    }

    for client in [custodian, family, learner, admin()] {
      for path in paths { replies.push(as_line(client.get(path))) }
      for (method, path, body) in [
        ("PATCH", "/people/{nia}", `{"name":"Wen"}`),
        ("PATCH", "/people/{nia}", `{"birth_year":0}`),
        ("DELETE", "/people/{nia}", ""),
        ("PATCH", "/terms/{sefi}", `{"spelling":"dovo"}`),
        ("DELETE", "/terms/{sefi}", ""),
        ("POST", "/links", `{"person_id":2,"relation":"child","relative_id":1}`),
        ("POST", "/links", `{"person_id":2,"relation":"parent","relative_id":1}`),
        ("PUT", "/rulings/{tavi}/{nia}", `{"term_id":3}`),
      ] {
        refusal = client.call(method, path, body)
        expect refusal.status() is 400..=409
        replies.push(as_line(refusal))
      }
    }

    // Without the ruling, the list chooses, and sets aside a term that has the name in it.
    expect custodian.delete("/rulings/{tavi}/{ora}").status() == 204
    expect custodian.patch("/terms/{kesh}", json.object().put("spelling", name).finish()).status()
      == 204
    sample.prefer([the_term(mela).replace("}", ",\"note\":\"Ask {name}\"}")])
    for client in [custodian, family, learner, admin()] {
      reply = client.get("/people/{tavi}/calls/{ora}")
      expect verdict(reply) == ("preferred", [mela])
      replies.push(as_line(reply))
    }
  })

  replies
}

// two_worlds can't test this, since it needs someone who can tell the two worlds apart.
test "no reply or refusal to any role depends on what a withheld name is" {
  set_time_limit(120s)
  (one, other) = (replies_with_withheld("Ammi"), replies_with_withheld("Zubaida Quell"))
  expect one.size == other.size and one.any(line => line.contains("[person {nia}] is the parent"))
  for i, line in one { expect line == other[i] }
}

// ## Every route
// These find the routes by themselves, so they cover any that are added later.

// Sends each route one request that works, for the tests to copy.
fn set_up_community(name: Str) -> Customer {
  (custodian, family) = (new_account(:custodian), new_account(:family))
  (neighbor, learner) = (new_account(:family), new_account(:learner))
  term = new_id(post_term(custodian, "{name} term"))
  _ = add_rule(custodian, :link(:parent, term))
  _ = add_rule(
    custodian,
    :combine(term, term, term),
    when: `{"speaker_sex":"male","relative_age":"older"}`,
  )
  _ = add_rule(custodian, :same_term(term), when: `{"via_sex":"female","relative_sex":"female"}`)

  child = add_person(family, "{name} child", :male, 2010)
  elder = add_person(family, "{name} elder", :female, 1950)
  _ = new_id(post_link(family, child, "parent", elder))
  _ = new_id(post_term(custodian, "{name} elder", "as {name} elder said it"))
  expect put_ruling(custodian, child, elder, term, "Ask {name} elder.").status() == 204
  list: List<Text> = [the_term(term), mothers, closest_with_note("As {name} elder taught us")]
  expect put_list(custodian, list + [`{"kind":"closest","within":2}`]).status() == 204
  nickname = "{name} nickname"
  expect put_forms(family, elder, [nickname, "{name} mistake"]).status() == 204
  expect take_back(custodian, elder, ["{name} mistake"]).status() == 204
  expect learner.get("/people/{child}/calls/{elder}").status() == 200
  expect found(learner, name) == [child]

  // The access test misses the name in a reply to the custodian who wrote it into the texts above.
  colleague = new_account(:custodian)
  others = [family, neighbor, learner]
  Customer {
    people: [custodian, colleague, family, neighbor, learner],
    refused: [(learner, "POST PUT PATCH DELETE /*")],
    never_changes: [
      (others, "select * from term"),
      (others, "select * from rule"),
      (others, "select * from ruling"),
      (others, "select * from preference"),
      (others, "select * from withheld_name where person_id = {elder} and name like '% elder'"),
      (others, "select * from withheld_name where person_id = {elder} and name = {nickname}"),
      ([neighbor], "select * from person where id in ({child}, {elder})"),
    ],
    never_sees: [
      ([custodian, colleague, family, neighbor, learner], "select name from withheld_name"),
    ],
  }
}

test "no route lets a role change what isn't theirs, or see a withheld name" {
  set_time_limit(5m)
  access_test.run(
    with_server,
    set_up_community,
    [:shared("/*"), :untested("/accounts/*")],
    read_rows: test_db.rows,
  )
}

// Each search takes up to 20 seconds.
type Seed = u8 where it < 12

test "no sequence of requests gets a 500" (seed: Seed) {
  set_time_limit(5m)

  // Nobody in the set-up is the admin, so the search would keep trying these in vain.
  admin_only = ["POST /accounts", "POST /accounts/:id/token", "DELETE /accounts/:id/token"]
  request_search.run(with_server, seed, set_up_community, admin_only, requests: 250)
}
