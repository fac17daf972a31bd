// No reply gives a withheld name away.
import json
import server/scenarios { checkpoint }
import /src/main { with_server }
import ./samples { Sample, enter_sample, kesh, mela, nia, ora, pel, sefi, tavi }
import ./helpers {
  add_person, admin, as_line, closest_with_note, look_up, names_nia, put_list, put_ruling, the_term,
  verdict,
}

with main

test "a withheld name is in no reply to anyone, nor in the log" {
  with_server(() => {
    since = checkpoint()
    sample = enter_sample()
    _ = (sample.add_marriage(), add_person(sample.family, "Young NIA", :female, 2020))
    _ = sample.custodian.patch("/terms/{mela}", `{"meaning":"mother, as Nía taught it"}`)
    _ = put_ruling(sample.custodian, tavi, ora, mela, "She is Nia's sister.")
    _ = put_list(sample.custodian, [closest_with_note("As Nia taught us")])

    var paths: List<Text> = ["/people", "/people/{nia}", "/terms", "/rulings", "/preferences"]
    for (from, to) in [(tavi, ora), (tavi, nia), (nia, tavi), (ora, tavi), (nia, pel)] {
      paths.push("/people/{from}/calls/{to}")
    }

    paths.extend(["/people?name=Nia", "/people?name=young"])
    for path in paths { expect names_nia(sample.learner.get(path)) }
    expect sample.family.put("/withheld/{nia}", "\{}").status() == 204
    for client in [sample.learner, sample.family, sample.custodian] {
      for path in paths + ["/links", "/rules"] { expect not names_nia(client.get(path)) }
      refusal = look_up(client, "Nia ".repeat(26))
      expect refusal.status() == 400 and not refusal.contains("Nia")
    }

    expect since.places_reached("Nia") == [:peer("sql")]
  })
}

// Nia is given this name, which is also put in every kind of text, and then withheld. Returns what
// each role is then sent, including the refusals that are about those texts.
fn replies_with_withheld(name: Str) -> List<Text> {
  var replies = List<Text>()
  with_server(() => {
    sample = enter_sample()
    Sample { custodian, family, learner } = sample
    _ = (sample.add_marriage(), add_person(family, "Young {name}", :female, 2020))
    expect family.patch("/people/{nia}", json.object().put("name", name).finish()).status() == 204
    term = json.object().put("spelling", "{name}-sefi").put("meaning", "as {name} said it")
    expect custodian.patch("/terms/{sefi}", term.finish()).status() == 204
    expect put_ruling(custodian, tavi, ora, mela, "She is {name}'s sister.").status() == 204
    expect put_list(custodian, [closest_with_note("As {name} taught us")]).status() == 204
    expect learner.get("/people/{nia}").text_at("name") == name
    expect family.put("/withheld/{nia}", "\{}").status() == 204

    var paths: List<Text> = ["/people/{nia}", "/preferences"]
    for list in ["people", "links", "terms", "rules", "rulings", "withheld"] {
      paths.extend(["/{list}", "/{list}?limit=2"])
    }

    // These are the guesses of someone who's trying to spell out either name.
    for guess in ["a", "am", "ammi", "z", "zubaida", "q", "young", "young+a", "t", "o"] {
      paths.extend(["/people?name={guess}", "/people?name={guess}&limit=1"])
    }

    for speaker in tavi..=pel {
      for relative in tavi..=pel { paths.push("/people/{speaker}/calls/{relative}") }
    }

    for client in [custodian, family, learner, admin()] {
      for path in paths { replies.push(as_line(client.get(path))) }
      for (method, path, body) in [
        ("PATCH", "/people/{nia}", `{"name":"Wen"}`),
        ("PATCH", "/people/{nia}", `{"birth_year":0}`),
        ("DELETE", "/people/{nia}", ""),
        ("PATCH", "/terms/{sefi}", `{"spelling":"dovo"}`),
        ("DELETE", "/terms/{sefi}", ""),
        ("POST", "/links", `{"person_id":2,"relation":"child","relative_id":1}`),
        ("POST", "/links", `{"person_id":2,"relation":"parent","relative_id":1}`),
        ("PUT", "/rulings/{tavi}/{nia}", `{"term_id":3}`),
      ] {
        refusal = client.call(method, path, body)
        expect refusal.status() is 400..=409
        replies.push(as_line(refusal))
      }
    }

    // Without the ruling, the list chooses, and sets aside a term that has the name in it.
    expect custodian.delete("/rulings/{tavi}/{ora}").status() == 204
    expect custodian.patch("/terms/{kesh}", json.object().put("spelling", name).finish()).status()
      == 204
    sample.prefer([the_term(mela).replace("}", ",\"note\":\"Ask {name}\"}")])
    for client in [custodian, family, learner, admin()] {
      reply = client.get("/people/{tavi}/calls/{ora}")
      expect verdict(reply) == ("preferred", [mela])
      replies.push(as_line(reply))
    }
  })

  replies
}

// two_worlds can't test this, since it needs someone who can tell the two worlds apart.
test "no reply or refusal to any role depends on what a withheld name is" {
  set_time_limit(120s)
  (one, other) = (replies_with_withheld("Ammi"), replies_with_withheld("Zubaida Quell"))
  expect one.size == other.size and one.any(line => line.contains("[person {nia}] is the parent"))
  for i, line in one { expect line == other[i] }
}
