// Adding, correcting and removing terms.
import json
import tasks
import server/scenarios { Reply, TestClient, anonymous }
import /src/main { with_server }
import ./samples { awkward_spellings }
import ./helpers { admin, as_line, new_account, new_id, post_term }

with main

test "only a custodian adds a term, and only once" {
  with_server(() => {
    expect post_term(anonymous(), "mela").status() == 401
    for other in [new_account(:learner), new_account(:family), admin()] {
      expect post_term(other, "mela").status() == 403
    }

    custodian = new_account(:custodian)
    expect post_term(custodian, "mela").status() == 201
    expect post_term(custodian, "mela").status() == 409
    for bad in ["", " - ", "a".repeat(101), "me\u{0}la"] {
      expect post_term(custodian, bad).status() == 400
    }
  })
}

test "a spelling comes back byte for byte" {
  // The first two can't both be entered.
  spellings = [awkward_spellings[each(0, 1)]] + awkward_spellings[2..]
  with_server(() => {
    custodian = new_account(:custodian)
    for spelling in spellings { _ = new_id(post_term(custodian, spelling)) }

    listed = new_account(:learner).get("/terms")
    for i, spelling in spellings { expect listed.text_at("items.{i}.spelling") == spelling }
  })
}

fn respell(client: TestClient, id: Int, spelling: Str) -> Reply {
  client.patch("/terms/{id}", json.object().put("spelling", spelling).finish())
}

test "a spelling that's encoded another way is refused as an exact copy is" {
  with_server(() => {
    custodian = new_account(:custodian)
    (composed, apart) = ("me\u{1e3b}a", "mel\u{331}a")
    for spelling in [composed, "sefi"] { _ = new_id(post_term(custodian, spelling)) }

    refusal = post_term(custodian, apart)
    expect refusal.status() == 409 and refusal.text_at("code") == "duplicate"
    expect as_line(refusal) == as_line(post_term(custodian, composed))
    for spelling in [apart, composed] {
      expect as_line(respell(custodian, 2, spelling)) == `409 {"error":"it already exists"}`
    }

    for spelling in ["mela", "Me\u{1e3b}a"] { _ = new_id(post_term(custodian, spelling)) }
    expect respell(custodian, 1, apart).status() == 204
    expect custodian.get("/terms").text_at("items.0.spelling") == apart
  })
}

// Those in one row are canonically equivalent, and no two rows are.
const encodings: List<List<Text>> = [
  ["\u{1e3b}a", "l\u{331}a"],
  ["\u{1e3a}a", "L\u{331}a"],
  ["la"],
  ["ｌａ"],
  ["\u{1ead}", "a\u{323}\u{302}", "a\u{302}\u{323}", "\u{e2}\u{323}"],
  ["a\u{301}\u{302}"],
  ["a\u{302}\u{301}", "\u{1ea5}"],
  ["\u{212b}", "\u{c5}", "A\u{30a}"],
  ["\u{ac01}", "\u{1100}\u{1161}\u{11a8}"],
  ["\u{105c9}", "\u{105d2}\u{307}"],  // This is newer than some versions of Postgres.
]

test "a spelling is added or corrected exactly when no other term has an equivalent one" {
  with_server(() => {
    custodian = new_account(:custodian)
    other = new_id(post_term(custodian, "sefi"))
    for row in encodings {
      id = new_id(post_term(custodian, row[0]))
      for held in row {
        expect respell(custodian, id, held).status() == 204
        for spelling in row {
          expect post_term(custodian, spelling).text_at("code") == "duplicate"
          expect respell(custodian, other, spelling).status() == 409
        }
      }
    }
  })
}

test "custodians who enter one spelling at once, in several encodings, leave one term with it" {
  with_server(() => {
    custodian = new_account(:custodian)
    ids = ["sefi", "dovo"].map(spelling => new_id(post_term(custodian, spelling)))
    statuses = simulate(only: [], () => tasks.map_index(4, i => {
      if i < 2 { return respell(custodian, ids[i], encodings[4][i]).status() }
      post_term(custodian, encodings[4][i]).status()
    }))

    expect statuses.sorted() is [201 | 204, 409, 409, 409]
  })
}

test "of two custodians who add the very same spelling at once, one is told that it's a duplicate" {
  with_server(() => {
    custodian = new_account(:custodian)
    codes = simulate(only: [], () => tasks.map_index(2, _ => {
      reply = post_term(custodian, "sefi")
      if reply.status() == 201 { "added" } else { reply.text_at("code") }
    }))

    expect codes.sorted() == ["added", "duplicate"]
  })
}

test "only a custodian corrects or removes a term" {
  with_server(() => {
    (custodian, family) = (new_account(:custodian), new_account(:family))
    (id, _) = (new_id(post_term(custodian, "mella", "mother")), post_term(custodian, "dovo"))
    expect family.patch("/terms/{id}", `{"spelling":"mela"}`).status() == 403
    expect family.delete("/terms/{id}").status() == 403

    expect custodian.patch("/terms/{id}", `{"spelling":"dovo"}`).status() == 409
    expect custodian.patch("/terms/{id}", `{"spelling":"mela"}`).status() == 204
    expect family.get("/terms").json_at("items.0")
      == `{"id":1,"spelling":"mela","meaning":"mother"}`
    expect custodian.delete("/terms/{id}").status() == 204
    expect family.get("/terms").int_at("items.size") == 1
  })
}
