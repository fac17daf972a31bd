// Taking back a form of a withheld name.
import tasks
import server/scenarios { BodyType }
import /src/main { with_server }
import ./samples { Name, Style }
import ./helpers {
  add_people, add_person, admin, as_line, new_account, new_id, post_term, put_forms, shown_names,
  take_back,
}

with main

test "a custodian takes back a mistaken form, and everything else stays hidden" {
  with_server(() => {
    (a, b) = (new_account(:family), new_account(:family))
    (custodian, learner) = (new_account(:custodian), new_account(:learner))
    _ = new_id(post_term(custodian, "meḻa"))
    ids = add_people(a, ["Nia Korrel", "Nia Orel", "Bibi's boy", "Tavi"])
    (her, him) = (ids[0], ids[3])
    expect put_forms(a, her, ["Nia", "Mela"]).status() == 204
    expect put_forms(b, her, ["Bibi"]).status() == 204
    expect learner.get("/terms").json_at("items.0.spelling") == "null"

    reply = take_back(custodian, her, ["MEḺA"])
    expect reply.status() == 204 and reply.body == ""
    expect learner.get("/terms").text_at("items.0.spelling") == "meḻa"
    expect shown_names(learner) == ["Tavi"]
    expect custodian.get("/withheld").json_at("items") == `[{"person_id":1}]`

    expect take_back(custodian, her, ["Nia Korrel", "Nia", "Bib", "Zuzu"]).status() == 204
    expect shown_names(learner) == ["Nia Orel", "Tavi"]

    for other in [b, learner, admin()] { expect take_back(other, her, ["Bibi"]).status() == 403 }
    for id in [him, 99] { expect take_back(custodian, id, ["Bibi"]).status() == 404 }
    expect shown_names(learner) == ["Nia Orel", "Tavi"]

    expect put_forms(a, him, ["Ｂｉｂｉ"]).status() == 204
    expect take_back(custodian, her, ["Bibi"]).status() == 204
    expect shown_names(learner) == ["Nia Orel"]
    expect take_back(custodian, him, ["Bibi"]).status() == 204
    expect shown_names(learner) == ["Nia Orel", "Bibi's boy"]
  })
}

test "a DELETE with also releases nothing, and says how to take a form back" {
  with_server(() => {
    custodian = new_account(:custodian)
    _ = (add_person(custodian, "Nia Korrel"), new_id(post_term(custodian, "meḻa")))
    expect put_forms(custodian, 1, ["Mela"]).status() == 204

    for (query, body) in [("", `{"also":["Mela"]}`), ("?also=Mela", "")] {
      refusal = custodian.call("DELETE", "/withheld/1{query}", body)
      expect refusal.status() == 400 and refusal.contains("POST /withheld/:person/release")
      expect shown_names(custodian) == []
      expect custodian.get("/terms").json_at("items.0.spelling") == "null"
    }

    expect custodian.delete("/withheld/1").status() == 204
    expect shown_names(custodian) == ["Nia Korrel"]
    expect custodian.get("/terms").text_at("items.0.spelling") == "meḻa"
  })
}

// Ways in which a client might send `also`, as a query and a body.
const sent_with_also: List<(Str, Str)> = [
  ("", `{"also":["Mela"]}`),
  ("", `{"also":"Mela"}`),
  ("", `{"also":[]}`),
  ("", `{"also":null}`),
  ("", `{"note":"a slip", "\u0061lso":["Mela"]}`),
  ("", `{"also":["Mela"`),
  ("", `[{"also":["Mela"]}]`),
  ("", "also=Mela"),
  ("?also=Mela", "\{}"),
  ("?also=Mela&also=Bibi", ""),
  ("?why=slip&%61lso=%FF", ""),
  ("?also%5B%5D=Mela", ""),
  ("?also=", ""),
  ("?also", ""),
]

test "no request that has also shows a person's own name, however it's sent" {
  with_server(() => {
    custodian = new_account(:custodian)
    expect put_forms(custodian, add_person(custodian, "Nia Korrel"), ["Mela"]).status() == 204
    for (query, body) in sent_with_also {
      for body_type in [BodyType.json, BodyType.form, BodyType.text] {
        for path in ["/withheld", "/withheld/1", "/withheld/1/release"] {
          for method in ["POST", "PUT", "PATCH", "DELETE"] {
            reply = custodian.call(method, "{path}{query}", body, body_type)
            if method == "DELETE" and path == "/withheld/1" {
              expect reply.status() == 400 and reply.contains("POST /withheld/:person/release")
            }
          }
        }

        expect shown_names(custodian) == []
      }
    }
  })
}

test "a form that's sent in the query isn't reported as listed or taken back" {
  with_server(() => {
    custodian = new_account(:custodian)
    _ = add_people(custodian, ["Nia Korrel", "Mela"])
    refusal = custodian.put("/withheld/1?also=Mela", "\{}")
    expect refusal.status() == 400 and refusal.contains("body")
    expect shown_names(custodian) == ["Nia Korrel", "Mela"]

    expect put_forms(custodian, 1, ["Mela"]).status() == 204
    expect as_line(custodian.post("/withheld/1/release?also=Mela", "\{}")) == as_line(refusal)
    expect shown_names(custodian) == []
  })
}

test "a DELETE with anything but also still releases the name" {
  (query, body) = each(("", "\{}"), ("?why=also", ""), ("", `{"why":"she's also agreed"}`))
  with_server(() => {
    custodian = new_account(:custodian)
    expect put_forms(custodian, add_person(custodian, "Nia"), []).status() == 204
    expect custodian.call("DELETE", "/withheld/1{query}", body).status() == 204
    expect shown_names(custodian) == ["Nia"]
  })
}

type Typed = List<(Name, Style)> where it.size <= 3
type Change = withhold(Name, Typed) | take_back(Name, Typed) | release(Name)

fn as_typed(forms: Typed) -> List<Text> { forms.map(((name, style)) => style.apply(name.plain)) }

test "a name is hidden from when it's listed until a custodian undoes just that listing" (
  own_styles: [Style; 3],
  changes: [Change; 60],
) {
  set_time_limit(5m)
  with_server(() => {
    (families, custodian) = ([new_account(:family), new_account(:family)], new_account(:custodian))
    names = Name.all.map(name => own_styles[Int(name)].apply(name.plain))
    ids = add_people(custodian, names)

    // Whose name is withheld, and in which form.
    var withheld = Set<(Name, Name)>()
    for turn, change in changes {
      match change {
        :withhold(person, forms) => {
          expect put_forms(families[turn % 2], ids[Int(person)], as_typed(forms)).status() == 204
          withheld.add((person, person))
          for (form, _) in forms { withheld.add((person, form)) }
        }
        :take_back(person, forms) => {
          status = take_back(custodian, ids[Int(person)], as_typed(forms)).status()
          expect status == if withheld.has((person, person)) { 204 } else { 404 }
          for (form, _) in forms {
            if form != person { _ = withheld.swap_remove((person, form)) }
          }
        }
        :release(person) => {
          _ = custodian.delete("/withheld/{ids[Int(person)]}")
          withheld.retain(((whose, _)) => whose != person)
        }
      }

      hidden = withheld.map(((_, form)) => form)
      shown = Name.all.filter(
        name => not hidden.has(name) and not (name is :nia_korrel and hidden.has(:nia))
      )
      expect shown_names(custodian) == shown.map(name => names[Int(name)])
    }
  })
}

test "nothing else is shown, even for a moment, while a form is taken back and another is listed" {
  with_server(() => {
    (family, custodian) = (new_account(:family), new_account(:custodian))
    her = add_people(family, ["Nia Korrel", "Bibi", "Mela", "Zuzu"])[0]
    expect put_forms(family, her, ["Bibi", "Mela"]).status() == 204
    _ = simulate(only: [], () => tasks.map_index(3, i => match i {
      0 => expect take_back(custodian, her, ["Mela", "Nia Korrel"]).status() == 204
      1 => expect put_forms(family, her, ["Zuzu"]).status() == 204
      else => for _ in 0..4 {
        expect shown_names(family).all(name => name is "Mela" | "Zuzu")
      }
    }))

    expect shown_names(family) == ["Mela"]
  })
}
