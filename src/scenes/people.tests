// Entering, correcting and removing people.
import server/scenarios { anonymous }
import /src/main { with_server }
import ./helpers { add_person, admin, new_account }

with main

test "a family enters, corrects and removes a person, whom a learner can only look up" {
  with_server(() => {
    (family, learner) = (new_account(:family), new_account(:learner))
    id = add_person(family, "Nia", :female, 1970)
    expect family.patch("/people/{id}", `{"name":"Nía","birth_year":null}`).status() == 204
    expect learner.get("/people/{id}").json_at("name") == `"Nía"`
    expect learner.get("/people").text_at("items.0.sex") == "female"
    expect not learner.get("/people").contains("1970")

    expect anonymous().get("/people").status() == 401
    expect learner.post("/people", `{"name":"Ora"}`).status() == 403
    expect admin().post("/people", `{"name":"Ora"}`).status() == 403
    expect family.post("/people", `{"name":"Ora","birth_year":10000}`).status() == 400
    expect family.patch("/people/{id}", `{"name":" "}`).status() == 400

    expect family.delete("/people/{id}").status() == 204
    expect learner.get("/people/{id}").status() == 404
  })
}

test "a person is changed by their own family or a custodian, and not by another family" {
  with_server(() => {
    (family, other, custodian) =
      (new_account(:family), new_account(:family), new_account(:custodian))
    id = add_person(family, "Nia", :female, 1970)
    expect other.patch("/people/{id}", `{"name":"Ora"}`).status() == 404
    expect other.delete("/people/{id}").status() == 404
    expect custodian.patch("/people/{id}", `{"birth_year":1971}`).status() == 204
    expect family.get("/people/{id}").int_at("birth_year") == 1971
    expect custodian.delete("/people/{id}").status() == 204
  })
}
