// How the list of preferences chooses a term. These start from a community in which Tavi's mother's
// brother has married his father's sister.
import /src/main { with_server }
import ./samples { Sample, enter_terms, mela, nia, ora, sefi, tavi }
import ./helpers {
  add_person, closest, closest_with_note, fathers, mothers, names_nia, put_forms, put_ruling,
  step_texts, texts_in, the_term, verdict, within,
}

with main

// That community has mela, sefi, Tavi, Nia and Ora with their ids in the sample, and these as well.
const bako = 2   // father
const dunu = 4   // spouse
const pira = 5   // child
const kabe = 6   // father's sibling
const wino = 7   // mother's sibling
const ngoto = 8  // mother's sibling's spouse
const ruli = 9   // father's sibling's spouse
const yalu = 10  // mother's sibling's child
const tomi = 11  // father's sibling's child

const ilu = 4  // He is Tavi's father, and Ora's brother.
const wen = 5  // He is Nia's brother, and Ora's husband.
const sol = 6  // She is Wen's and Ora's daughter.

fn enter_in_laws() -> Sample {
  sample = enter_terms([
    "meḻa", "bako", "sefi", "dunu", "pira", "kabe", "wiṉo", "ŋoto", "ṟuli", "yalu", "tomi",
  ])

  sample.add_rule(:link(:parent, mela), when: `{"relative_sex":"female"}`)
  sample.add_rule(:link(:parent, bako), when: `{"relative_sex":"male"}`)
  sample.add_rule(:link(:sibling, sefi))
  sample.add_rule(:link(:spouse, dunu))
  sample.add_rule(:link(:child, pira))
  sample.add_rule(:combine(bako, sefi, kabe))
  sample.add_rule(:combine(mela, sefi, wino))
  sample.add_rule(:combine(wino, dunu, ngoto))
  sample.add_rule(:combine(kabe, dunu, ruli))
  sample.add_rule(:combine(wino, pira, yalu))
  sample.add_rule(:combine(kabe, pira, tomi))

  expect add_person(sample.family, "Tavi", :male, 1990) == tavi
  expect add_person(sample.family, "Nia", :female, 1990) == nia
  expect add_person(sample.family, "Ora", :female, 1990) == ora
  expect add_person(sample.family, "Ilu", :male, 1990) == ilu
  expect add_person(sample.family, "Wen", :male, 1990) == wen
  expect add_person(sample.family, "Sol", :female, 1990) == sol

  sample.link(tavi, "parent", nia)
  sample.link(tavi, "parent", ilu)
  sample.link(nia, "sibling", wen)
  sample.link(ilu, "sibling", ora)
  sample.link(wen, "spouse", ora)
  sample.link(sol, "parent", wen)
  sample.link(sol, "parent", ora)
  sample
}

// Sums up what Tavi is told to call someone.
fn Sample.told(self, relative: Int, query: Str = "") -> Text {
  reply = @ask(tavi, relative, query)
  summary = "{reply.text_at("outcome")}: {texts_in(reply, "terms", "term.spelling")}"
  if reply.text_at("outcome") != "preferred" {
    expect not reply.contains("preference") and not reply.contains("set_aside")
    return summary
  }

  (path, others) =
    (texts_in(reply, "terms.0.path", "person.name"), texts_in(reply, "set_aside", "spelling"))
  "{summary}, by {path}, at {reply.int_at("preference.position")}, over {others}"
}

test "the closest tie is preferred, where there would be several terms" {
  with_server(() => {
    sample = enter_in_laws()
    before = sample.ask(tavi, ora).body
    expect sample.told(ora) == "several_terms: kabe ŋoto"

    sample.prefer([closest])
    expect sample.told(ora) == "preferred: kabe, by Ilu Ora, at 1, over ŋoto"
    expect sample.ask(tavi, ora).json_at("preference") == `{"position":1,"kind":"closest"}`
    expect sample.ask(tavi, ora).json_at("set_aside") == `[{"id":8,"spelling":"ŋoto","meaning":""}]`
    expect sample.told(nia) == "one_term: meḻa"

    sample.prefer([])
    expect sample.ask(tavi, ora).body == before
  })
}

test "a line is preferred over a closer tie, if the search goes that far" {
  with_server(() => {
    sample = enter_in_laws()
    sample.prefer([mothers, closest])
    expect sample.told(ora) == "preferred: ŋoto, by Nia Wen Ora, at 1, over kabe"
    expect sample.told(ora, "?max_links=2") == "one_term: kabe"

    sample.prefer([fathers])
    expect sample.told(ora) == "preferred: kabe, by Ilu Ora, at 1, over ŋoto"
  })
}

test "a preference with nothing to look at is passed over" {
  with_server(() => {
    sample = enter_in_laws()
    sample.prefer([within(closest, 2), mothers])
    expect sample.told(ora) == "preferred: kabe, by Ilu Ora, at 1, over ŋoto"

    sample.prefer([within(closest, 1), mothers])
    expect sample.told(ora) == "preferred: ŋoto, by Nia Wen Ora, at 2, over kabe"
    expect sample.ask(tavi, ora).json_at("preference")
      == `{"position":2,"kind":"line","sex":"female"}`

    sample.prefer([within(the_term(ngoto), 2), the_term(mela), closest])
    expect sample.told(ora) == "preferred: kabe, by Ilu Ora, at 3, over ŋoto"
  })
}

test "a tie shows every term, including those that were dropped" {
  with_server(() => {
    sample = enter_in_laws()
    before = sample.ask(tavi, sol).body
    expect sample.told(sol) == "several_terms: yalu tomi"
    sample.prefer([mothers])
    expect sample.ask(tavi, sol).body == before
    sample.prefer([closest, mothers])
    expect sample.ask(tavi, sol).body == before

    sample.prefer([closest, mothers, the_term(tomi)])
    expect sample.told(sol) == "preferred: tomi, by Ilu Ora Sol, at 3, over yalu"

    sample.add_rule(:combine(bako, sefi, ruli))
    sample.prefer([closest])
    expect sample.told(ora) == "several_terms: kabe ṟuli ŋoto"

    // The position is where the last of the other terms was dropped.
    sample.prefer([closest, the_term(kabe), fathers])
    expect sample.told(ora) == "preferred: kabe, by Ilu Ora, at 2, over ṟuli ŋoto"
  })
}

test "the explanation follows the path that was preferred, though another is shorter" {
  with_server(() => {
    sample = enter_in_laws()
    sample.add_rule(:combine(ngoto, pira, tomi))
    sample.prefer([mothers, closest])
    expect sample.told(sol) == "preferred: tomi, by Nia Wen Ora Sol, at 1, over yalu"
    expect sample.ask(tavi, sol).int_at("terms.0.path_count") == 2
    expect step_texts(sample.ask(tavi, sol)).last()
      == "Tavi calls Ora “ŋoto” and Ora calls Sol “pira”, so Tavi calls Sol “tomi”."

    expect sample.family.patch("/people/{ora}", `{"sex":null}`).status() == 204
    expect sample.told(sol) == "preferred: yalu, by Nia Wen Sol, at 2, over tomi"
  })
}

test "a ruling comes before the list, until it lapses" {
  with_server(() => {
    sample = enter_in_laws()
    sample.prefer([closest])
    expect sample.told(wen) == "preferred: wiṉo, by Nia Wen, at 1, over ṟuli"
    expect put_ruling(sample.custodian, tavi, wen, ruli).status() == 204
    for query in ["", "?max_links=2"] { expect sample.told(wen, query) == "settled: ṟuli" }

    expect sample.custodian.delete("/rules/9").status() == 204
    sample.add_rule(:combine(kabe, dunu, yalu))
    expect sample.told(wen) == "preferred: wiṉo, by Nia Wen, at 1, over yalu"
    expect sample.ask(tavi, wen).json_at("has_lapsed_ruling") == "true"
  })
}

test "a withheld name is hidden in a preference's note, and in a term that's set aside" {
  with_server(() => {
    sample = enter_in_laws()
    sample.prefer([closest_with_note("As Nia taught us")])
    expect sample.ask(tavi, ora).text_at("preference.note") == "As Nia taught us"
    _ = sample.custodian.patch("/terms/{ngoto}", `{"meaning":"as Nia says it"}`)
    expect put_forms(sample.family, nia, ["Ŋoto"]).status() == 204

    reply = sample.ask(tavi, ora)
    expect verdict(reply) == ("preferred", [kabe]) and not names_nia(reply)
    expect reply.json_at("preference.note") == "null"
    expect reply.json_at("set_aside") == `[{"id":8,"spelling":null,"meaning":null}]`
    expect sample.learner.get("/preferences").json_at("preferences.0.note") == "null"
  })
}
