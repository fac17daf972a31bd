// Accounts and their tokens.
import /src/main { with_server }
import ./helpers { admin, new_account, post_term, with_token }

with main

test "only the admin hands out tokens, and a replaced or revoked one stops working" {
  with_server(() => {
    custodian = new_account(:custodian)
    expect custodian.post("/accounts", `{"role":"custodian"}`).status() == 403
    expect custodian.post("/accounts/2/token", "").status() == 403
    expect custodian.delete("/accounts/2/token").status() == 403

    renewed = with_token("renewed", admin().post("/accounts/2/token", "").text_at("token"))
    expect post_term(custodian, "mela").status() == 401
    expect post_term(renewed, "mela").status() == 201
    expect admin().delete("/accounts/2/token").status() == 204
    expect post_term(renewed, "dovo").status() == 401
  })
}

test "there is one admin, whose only token is the setting" {
  with_server(() => {
    expect admin().post("/accounts", `{"role":"admin"}`).status() == 403
    expect admin().post("/accounts/1/token", "").status() == 404
  })
}
