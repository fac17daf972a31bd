// Putting and reading the list of preferences.
import tasks
import server/scenarios { anonymous }
import /src/main { with_server }
import ./helpers {
  admin, as_list, closest, closest_with_note, fathers, mothers, new_account, new_id, post_term,
  put_list, the_term,
}

with main

test "a custodian replaces the whole list, and any account reads it as it was put" {
  with_server(() => {
    (custodian, learner) = (new_account(:custodian), new_account(:learner))
    _ = new_id(post_term(custodian, "zuzu"))
    expect learner.get("/preferences").body == `{"preferences":[]}`
    expect anonymous().get("/preferences").status() == 401

    in_full = `{"kind":"term","term_id":1,"within":12,"note":"As we were taught"}`
    lists: List<List<Text>> = [
      [mothers, in_full, closest_with_note(""), `{"kind":"closest","within":1}`, fathers],
      List.filled(20, Text(closest)),
      [the_term(1)],
      [],
    ]

    for list in lists {
      expect put_list(custodian, list).status() == 204
      for client in [learner, custodian, admin()] {
        expect client.get("/preferences").body == as_list(list)
      }
    }
  })
}

test "a list that's refused changes nothing, and a term that's in the list can't be removed" {
  with_server(() => {
    custodian = new_account(:custodian)
    zuzu = new_id(post_term(custodian, "zuzu"))
    expect put_list(custodian, [the_term(zuzu)]).status() == 204
    expect custodian.delete("/terms/{zuzu}").status() == 409
    for other in [new_account(:family), new_account(:learner), admin()] {
      expect put_list(other, [closest]).status() == 403
    }

    for body in ["\{}", `{"preferences":null}`, as_list(List.filled(21, Text(closest)))] {
      expect custodian.put("/preferences", body).status() == 400
    }

    bad_entries: List<Text> = [
      "\{}",
      `{"kind":"oldest"}`,
      `{"kind":"line"}`,
      `{"kind":"line","sex":"other"}`,
      `{"kind":"line","sex":"male","term_id":1}`,
      `{"kind":"term"}`,
      `{"kind":"term","term_id":1,"sex":"male"}`,
      `{"kind":"closest","term_id":1}`,
      `{"kind":"closest","sex":"male"}`,
      `{"kind":"closest","position":1}`,
      `{"kind":"closest","within":0}`,
      `{"kind":"closest","within":13}`,
      `{"kind":"closest","within":null}`,
      `{"kind":"closest","note":null}`,
      closest_with_note("ŋ".repeat(501)),
      closest_with_note("a\u{0}"),
    ]

    for bad in bad_entries { expect put_list(custodian, [closest, bad]).status() == 400 }
    expect put_list(custodian, [closest, the_term(9999)]).status() == 404
    expect put_list(custodian, [the_term(9999), `{"kind":"line"}`]).status() == 400
    expect custodian.get("/preferences").body == as_list([the_term(zuzu)])

    expect put_list(custodian, []).status() == 204
    expect custodian.delete("/terms/{zuzu}").status() == 204
  })
}

test "a full list fits in a request, however its notes are escaped" {
  with_server(() => {
    custodian = new_account(:custodian)
    escaped = closest_with_note("X".repeat(500)).replace("X", `\ud835\udc0d`)
    expect put_list(custodian, List.filled(20, escaped)).status() == 204
    expect custodian.get("/preferences").text_at("preferences.19.note") == "𝐍".repeat(500)
  })
}

test "lists that are put at once aren't mixed, even for a moment" {
  earlier: List<Text> = if each(true, false) { [] } else { [closest, closest] }
  with_server(() => {
    custodians = [new_account(:custodian), new_account(:custodian)]
    lists: List<List<Text>> = [[mothers], [fathers, closest, fathers]]
    wholes = lists.map(list => as_list(list))
    expect put_list(custodians[0], earlier).status() == 204
    _ = simulate(only: [], () => tasks.map_index(3, i => match i {
      0 | 1 => expect put_list(custodians[i], lists[i]).status() == 204
      else => for _ in 0..3 {
        expect (wholes + [as_list(earlier)]).has(admin().get("/preferences").body)
      }
    }))

    expect wholes.has(admin().get("/preferences").body)
  })
}

test "a term that's listed and removed at once is either kept or not listed" {
  with_server(() => {
    (one, other) = (new_account(:custodian), new_account(:custodian))
    zuzu = new_id(post_term(one, "zuzu"))
    statuses = simulate(only: [], () => tasks.map_index(2, i => {
      if i == 0 { return put_list(one, [the_term(zuzu)]).status() }
      other.delete("/terms/{zuzu}").status()
    }))

    expect statuses is [204, 409] | [404, 204]
  })
}
