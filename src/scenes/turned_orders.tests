// A person's own name, with its words in another order.
import server/scenarios { kill, start }
import server/test_db
import /src/main { with_server }
import ./samples { Sample, Style, enter_smallest }
import ./helpers {
  add_people, add_person, found, is_over_quota, new_account, new_id, numbered_forms, post_term,
  put_forms, shown_names, take_back, withhold_as_early_builds_did,
}

with main

test "a person's own name is hidden surname first, until they're released" {
  with_server(() => {
    custodian = new_account(:custodian)
    hidden: List<Text> = ["Lira Moss", "Moss, Lira", "MOSS Lira"]
    others: List<Text> = ["Lira M. Moss", "Tavi Moss", "Moss, Liran"]
    _ = add_people(custodian, hidden + others)
    _ = new_id(post_term(custodian, "meḻa", "as told by Moss, Lira"))
    expect custodian.put("/withheld/1", "\{}").status() == 204
    expect shown_names(custodian) == others and found(custodian, "moss") == [4, 5, 6]
    expect custodian.get("/terms").json_at("items.0.meaning") == "null"

    expect take_back(custodian, 1, ["Moss Lira"]).status() == 204
    expect shown_names(custodian) == others

    expect custodian.delete("/withheld/1").status() == 204
    expect shown_names(custodian) == hidden + others
    expect custodian.get("/terms").text_at("items.0.meaning") == "as told by Moss, Lira"
  })
}

// An earlier build goes on serving for a while as a new one starts.
type SavedBy = this_build | earlier_build | earlier_build_still_serving

table Spacing | text: Str {
  one         | " "
  two         | "  "
  no_break    | "\u{a0}"
  ideographic | "\u{3000}"
  zero_width  | "\u{200b}"
  dash        | " - "
}

fn orders_of(words: [Text]) -> List<List<Text>> {
  if words.is_empty() { return [[]] }
  words.flat_map(first => {
    orders_of(words.filter(word => word != first)).map(rest => [Text(first)] + rest)
  })
}

type WordCount = Int where 1 <= it <= 4

test "just two other orders of a person's own name are hidden, whichever build saved it" (
  count: WordCount,
  styles: [Style; 4],
  spacing: Spacing,
  saved_by: SavedBy,
) {
  set_time_limit(5m)
  all_words: List<Text> = ["Ora", "Ma'ri", "Jane-Wen", "Venn"]
  words = all_words[..count]
  name = List.filled_by(count, i => styles[i].apply(words[i]) + spacing.text).join("")
  with_server(() => {
    custodian = new_account(:custodian)
    id = add_person(custodian, name)
    if saved_by is :this_build {
      expect put_forms(custodian, id, []).status() == 204
    } else {
      withhold_as_early_builds_did(id, name)
    }

    if saved_by is :earlier_build {
      kill()
      start([])
    }

    // Neither a listed form nor a single word is turned around.
    expect put_forms(custodian, id, ["Bibi Zuzu"]).status() == 204
    unturned: List<Text> = ["Zuzu Bibi", "Ri Ma", "Wen Jane"]
    orders = orders_of(words).map(order => order.join(", "))
    _ = add_people(custodian, unturned + orders)

    // Each of these starts at one of the words, and goes round.
    hidden = [0, 1, count - 1].map(from => (words[from..] + words[..from]).join(", "))
    shown = unturned + orders.filter(order => not hidden.has(order))
    expect shown_names(custodian) == shown
    expect put_forms(custodian, id, hidden).status() == 204
    expect take_back(custodian, id, hidden + ["Bibi Zuzu"]).status() == 204
    expect shown_names(custodian) == shown

    expect custodian.delete("/withheld/{id}").status() == 204
    expect shown_names(custodian) == [name] + unturned + orders
  })
}

test "a name's other orders count toward no quota, even if they're listed" {
  with_server(() => {
    family = new_account(:family)
    id = add_people(family, ["Ora Jane Venn", "Venn, Ora Jane"])[0]
    expect put_forms(family, id, numbered_forms(1, 500)).status() == 204
    expect put_forms(family, id, ["Venn, Ora Jane", "Jane Venn Ora"]).status() == 204
    expect is_over_quota(put_forms(family, id, ["Jane Ora Venn"]))
    expect shown_names(family) == []

    // The service's 20,000 are these rows.
    expect test_db.rows("select count(*) from withheld_name") == [["501"]]
  })
}

test "two names that are each other's turned order stay hidden until both are released" {
  with_server(() => {
    Sample { custodian, family, learner } = enter_smallest()
    ids = add_people(family, ["Lira Moss", "Moss Lira"])
    for id in ids { expect family.put("/withheld/{id}", "\{}").status() == 204 }

    expect custodian.delete("/withheld/{ids[0]}").status() == 204
    expect shown_names(learner) == ["Tavi", "Nia"]
    expect custodian.delete("/withheld/{ids[1]}").status() == 204
    expect shown_names(learner) == ["Tavi", "Nia", "Lira Moss", "Moss Lira"]
  })
}
