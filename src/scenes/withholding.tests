// Withholding and releasing a name.
import tasks
import /src/main { with_server }
import ./samples { Sample, enter_smallest, tavi }
import ./helpers { add_people, add_person, admin, new_account, post_term, put_forms, shown_names }

with main

test "any family withholds a name, nobody then sees it, and only a custodian releases it" {
  with_server(() => {
    (family, other) = (new_account(:family), new_account(:family))
    (learner, custodian) = (new_account(:learner), new_account(:custodian))
    id = add_person(family, "Tavi Orel", :male, 1940)
    for name in ["TAVI OREL", "Little Tavi", "Nia Orel"] {
      _ = add_person(other, name, :male, 2000)
    }

    expect learner.put("/withheld/{id}", "\{}").status() == 403
    expect other.put("/withheld/99", "\{}").status() == 404
    expect other.put("/withheld/{id}", `{"also":["Tavi"]}`).status() == 204
    expect other.put("/withheld/{id}", "\{}").status() == 204
    for client in [family, other, learner, custodian, admin()] {
      expect client.get("/people/{id}").json_at("name") == "null"
      listed = client.get("/people")
      expect not listed.body.lower_ascii().contains("tavi") and listed.contains("Nia Orel")
    }

    expect custodian.get("/withheld").json_at("items") == `[{"person_id":1}]`
    for client in [family, other, admin()] {
      expect client.delete("/withheld/{id}").status() == 403
    }

    expect custodian.delete("/withheld/{id}").status() == 204
    expect learner.get("/people/{id}").text_at("name") == "Tavi Orel"
  })
}

test "a first name by itself is hidden only once it's listed in also" {
  with_server(() => {
    family = new_account(:family)
    (id, namesake) =
      (add_person(family, "Nia Orel", :female, 1940), add_person(family, "Nia", :female, 2000))
    expect family.put("/withheld/{id}", "\{}").status() == 204
    expect family.get("/people/{namesake}").text_at("name") == "Nia"
    expect family.put("/withheld/{id}", `{"also":["Nia"]}`).status() == 204
    expect family.get("/people/{namesake}").json_at("name") == "null"
  })
}

test "a withheld name is hidden in full-width or styled letters, and beside an odd blank" {
  (withheld, written) = each(
    ("Nia", "Ｎｉａ"),
    ("Ｎｉａ", "Nia"),
    ("Nia", "Young 𝐍𝐢𝐚"),
    ("Nia", "Nia\u{3164}Orel"),
    ("Nia", "Nia\u{200b}Orel"),
  )

  with_server(() => {
    family = new_account(:family)
    ids = [withheld, written].map(name => add_person(family, name, :female, 1940))
    expect family.put("/withheld/{ids[0]}", "\{}").status() == 204
    expect family.get("/people/{ids[1]}").json_at("name") == "null"

    expect new_account(:custodian).delete("/withheld/{ids[0]}").status() == 204
    expect family.get("/people/{ids[1]}").text_at("name") == written
  })
}

test "a word ends where a letter meets a digit" {
  with_server(() => {
    family = new_account(:family)
    for id in add_people(family, ["Nia", "Ora2"]) {
      expect family.put("/withheld/{id}", "\{}").status() == 204
    }

    others: List<Text> = ["Niall", "Niaku", "NiaOrel", "Ora", "Ora25"]
    _ = add_people(family, ["Nia2", "2Nia", "Nia1952", "Ora2", "Ora 2"])
    _ = add_people(family, others)
    expect shown_names(family) == others
  })
}

test "a name isn't released by changing or removing its person" {
  with_server(() => {
    family = new_account(:family)
    id = add_person(family, "Tavvi", :male, 1940)
    expect family.put("/withheld/{id}", "\{}").status() == 204
    expect family.patch("/people/{id}", `{"name":"Tavi"}`).status() == 409
    expect family.delete("/people/{id}").status() == 409
    expect family.patch("/people/{id}", `{"birth_year":1941}`).status() == 204
    expect family.get("/people/{id}").json_at("name") == "null"
  })
}

test "a name that's changed and withheld at once ends up withheld" {
  with_server(() => {
    (family, other) = (new_account(:family), new_account(:family))
    id = add_person(family, "Tavvi", :male, 1940)
    statuses = simulate(only: [], () => tasks.map_index(2, i => {
      if i == 0 { return other.put("/withheld/{id}", "\{}").status() }
      family.patch("/people/{id}", `{"name":"Tavi"}`).status()
    }))

    expect statuses[0] == 204 and statuses[1] is 204 | 409
    expect family.get("/people/{id}").json_at("name") == "null"
  })
}

test "a term's spelling or meaning is left out whole if it has a withheld name in it" {
  with_server(() => {
    custodian = new_account(:custodian)
    _ = (post_term(custodian, "tavi", "uncle"), post_term(custodian, "mela", "as Tavi said it"))
    id = add_person(custodian, "Tavi", :male, 1940)
    expect custodian.put("/withheld/{id}", "\{}").status() == 204

    listed = custodian.get("/terms")
    expect listed.json_at("items.0") == `{"id":1,"spelling":null,"meaning":"uncle"}`
    expect listed.json_at("items.1") == `{"id":2,"spelling":"mela","meaning":null}`
  })
}

test "a family pages through who is withheld, and each comes once, however many rows they have" {
  with_server(() => {
    Sample { family, learner, .. } = enter_smallest()
    expect put_forms(family, add_person(family, "Ｏｒａ Venn"), ["Ｂｉｂｉ", "Zuzu"]).status()
      == 204
    expect family.put("/withheld/{tavi}", "\{}").status() == 204

    first = family.get("/withheld?limit=1")
    expect first.json_at("items") == `[{"person_id":1}]`
    expect family.get("/withheld?limit=1&after={first.text_at("next")}").body
      == `{"items":[{"person_id":3}]}`
    expect learner.get("/withheld").status() == 403
  })
}
