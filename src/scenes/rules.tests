// Adding and removing rules. These write each rule out, since they test how it's sent.
import /src/main { with_server }
import ./helpers { new_account, new_id, post_term }

with main

test "only a custodian adds or removes a rule, and a term that it uses can't be removed" {
  with_server(() => {
    (custodian, family) = (new_account(:custodian), new_account(:family))
    term = new_id(post_term(custodian, "mela"))
    rule = `{"kind":"link","relation":"parent","gives":1,"when":{"relative_sex":"female"}}`
    expect family.post("/rules", rule).status() == 403
    id = new_id(custodian.post("/rules", rule))
    expect family.get("/rules").json_at("items.0.rule") == rule

    expect custodian.delete("/terms/{term}").status() == 409
    expect family.delete("/rules/{id}").status() == 403
    expect custodian.delete("/rules/{id}").status() == 204
    expect custodian.delete("/terms/{term}").status() == 204
  })
}

test "a rule needs just the fields of its kind, and terms that exist" {
  with_server(() => {
    custodian = new_account(:custodian)
    _ = post_term(custodian, "mela")
    for (rule, status) in [
      (`{"kind":"combine","first":1,"second":1,"gives":1,"when":{"via_sex":"male"}}`, 201),
      (`{"kind":"same_term","second":1}`, 201),
      (`{"kind":"combine","first":1,"gives":1}`, 400),
      (`{"kind":"same_term","second":1,"gives":1}`, 400),
      (`{"kind":"link","relation":"parent","gives":1,"when":{"via_sex":"male"}}`, 400),
      (`{"kind":"link","relation":"parent","gives":1,"when":{"sex":"male"}}`, 400),
      (`{"kind":"combine","first":1,"second":2,"gives":1}`, 404),
    ] {
      expect custodian.post("/rules", rule).status() == status
    }
  })
}
