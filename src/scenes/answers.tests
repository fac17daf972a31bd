// Questions, and the steps that explain their answers.
import json
import server/scenarios { anonymous }
import /src/main { with_server }
import ./samples {
  awkward_spellings, bemo, enter_sample, enter_smallest, kesh, mela, nia, ora, pel, runi, sefi,
  tavi,
}
import ./helpers { add_person, new_id, post_term, put_forms, step_texts, verdict }

with main

test "a mother's sister takes the mother's term, step by step" {
  with_server(() => {
    reply = enter_sample().ask(tavi, ora)
    expect verdict(reply) == ("one_term", [mela])
    expect reply.text_at("terms.0.term.spelling") == "meḻa"
    expect reply.text_at("terms.0.path.0.person.name") == "Nia"
    expect reply.text_at("terms.0.path.1.relation") == "sibling"
    expect reply.int_at("terms.0.steps.2.rule_id") == 5
    expect step_texts(reply) == [
      "Nia is the parent of Tavi, so Tavi calls Nia “meḻa”.",
      "Ora is the sibling of Nia, so Nia calls Ora “sefi”.",
      "Tavi calls Nia “meḻa” and Nia calls Ora “sefi”, so Tavi calls Ora “meḻa”.",
    ]
  })
}

test "any spelling is the same in a list, an answer and its steps, as entered or as corrected" (
  before: Text,
  after: Text,
) {
  set_time_limit(5m)
  with_server(() => {
    sample = enter_sample()
    entered = "{before.first_bytes(45)}ŋ{after.first_bytes(45)}"
    added = post_term(sample.custodian, entered)
    if entered.has('\u{0}') {
      expect added.status() == 400  // Postgres can't hold it.
      return
    }

    id = new_id(added)
    sample.add_rule(:link(:spouse, id))
    sample.link(nia, "spouse", bemo)
    for spelling in [entered] + awkward_spellings {
      if spelling != entered {
        correction = json.object().put("spelling", spelling).finish()
        expect sample.custodian.patch("/terms/{id}", correction).status() == 204
      }

      reply = sample.ask(nia, bemo)
      expect sample.learner.get("/terms").text_at("items.5.spelling") == spelling
      expect reply.text_at("terms.0.term.spelling") == spelling
      expect step_texts(reply) == ["Bemo is the spouse of Nia, so Nia calls Bemo “{spelling}”."]
    }
  })
}

test "no term is made up where the rules or the links run out" {
  with_server(() => {
    sample = enter_sample()
    expect verdict(sample.ask(nia, tavi)) == ("one_term", [runi])
    expect verdict(sample.ask(bemo, tavi)) == ("no_term", [])  // He isn't a woman.
    expect verdict(sample.ask(nia, ora)) == ("one_term", [sefi])
    expect verdict(sample.ask(ora, nia)) == ("no_term", [])  // She isn't older.
    expect sample.ask(ora, tavi).text_at("unnamed_path.1.relation") == "child"
    expect verdict(sample.ask(tavi, pel)) == ("no_path", [])
    expect verdict(sample.ask(tavi, ora, "?max_links=1")) == ("no_path", [])

    expect sample.ask(tavi, tavi).status() == 400 and sample.ask(tavi, 99).status() == 404
    expect sample.ask(tavi, ora, "?max_links=13").status() == 400
    expect anonymous().get("/people/{tavi}/calls/{ora}").status() == 401

    expect sample.custodian.delete("/rules/5").status() == 204
    expect verdict(sample.ask(tavi, ora)) == ("no_term", [])
  })
}

test "when paths give different terms, each is shown with its own path" {
  with_server(() => {
    sample = enter_sample()
    _ = sample.add_marriage()
    reply = sample.ask(tavi, ora)
    expect verdict(reply) == ("several_terms", [mela, kesh])
    expect reply.int_at("terms.0.path.0.person.id") == nia
    expect reply.int_at("terms.1.path.0.person.id") == bemo
  })
}

test "an explanation has a number in place of a withheld name, or of a term that sounds it" {
  with_server(() => {
    sample = enter_sample()
    expect sample.family.put("/withheld/{nia}", `{"also":["Sefi"]}`).status() == 204
    expect step_texts(sample.ask(tavi, ora)) == [
      "[person 2] is the parent of Tavi, so Tavi calls [person 2] “meḻa”.",
      "Ora is the sibling of [person 2], so [person 2] calls Ora [term 3].",
      "Tavi calls [person 2] “meḻa” and [person 2] calls Ora [term 3], so Tavi calls Ora “meḻa”.",
    ]
  })
}

test "an explanation doesn't put a name and a term side by side if they spell a withheld name" {
  with_server(() => {
    sample = enter_sample()
    expect sample.family.put("/withheld/{pel}", `{"also":["Nia Mela", "Ora Sefi"]}`).status() == 204
    expect step_texts(sample.ask(tavi, ora)) == [
      "Nia is the parent of Tavi, so Tavi calls [person 2] “meḻa”.",
      "Ora is the sibling of Nia, so Nia calls [person 3] “sefi”.",
      "Tavi calls [person 2] “meḻa” and Nia calls [person 3] “sefi”, so Tavi calls Ora “meḻa”.",
    ]
  })
}

test "an explanation's own words don't complete a withheld name" {
  with_server(() => {
    sample = enter_sample()
    expect put_forms(sample.family, pel, ["So Nia", "Tavi So"]).status() == 204
    expect step_texts(sample.ask(tavi, ora)) == [
      "Nia is the parent of [person 1], so Tavi calls Nia “meḻa”.",
      "Ora is the sibling of Nia, so [person 2] calls Ora “sefi”.",
      "Tavi calls Nia “meḻa” and Nia calls Ora “sefi”, so Tavi calls Ora “meḻa”.",
    ]
  })
}

const own_words: List<Str> = ["is", "the", "parent", "sibling", "of", "so", "calls", "and"]

fn bare_words(sentence: Str) -> List<Text> {
  var bare: Text = sentence
  for mark in [",", ".", "“", "”"] { bare = bare.replace(mark, "") }
  bare.words().map(word => copy word)
}

fn runs_of_words(sentence: Str) -> List<Text> {
  words = bare_words(sentence)
  var runs = List<Text>()
  for from in 0..words.size {
    for to in from + 1..=words.size { runs.push(words[from..to].join(" ")) }
  }

  runs
}

test "no run of a step's words is shown once it's withheld, unless all are the service's own" {
  // A name that every sentence has anyway mustn't let another through.
  other_name = each("Wen", "So")
  with_server(() => {
    sample = enter_sample()
    in_full = step_texts(sample.ask(tavi, ora))
    for name in Set.of(in_full.flat_map(sentence => runs_of_words(sentence))) {
      body = json.object().put("also", [name, other_name]).finish()
      expect sample.family.put("/withheld/{pel}", body).status() == 204

      shown = step_texts(sample.ask(tavi, ora))
      if name.words().all(word => own_words.has(word)) {
        expect shown == in_full
      } else {
        for sentence in shown { expect not runs_of_words(sentence).has(name) }
      }

      expect sample.custodian.delete("/withheld/{pel}").status() == 204
    }
  })
}

test "a name and a term that spell a withheld name in its other order aren't put side by side" {
  with_server(() => {
    sample = enter_smallest()
    id = add_person(sample.family, "Mela Nia")
    expect sample.family.put("/withheld/{id}", "\{}").status() == 204
    reply = sample.ask(tavi, nia)
    expect verdict(reply) == ("one_term", [mela])
      and reply.text_at("terms.0.term.spelling") == "meḻa"
    expect step_texts(reply) == ["Nia is the parent of Tavi, so Tavi calls [person 2] “meḻa”."]
  })
}
