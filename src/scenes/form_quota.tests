// An account's quota of forms.
import tasks
import server/test_db
import /src/main { with_server }
import ./samples { Style }
import ./helpers {
  add_people, is_over_quota, new_account, numbered_forms, put_forms, shown_names, take_back,
}

with main

test "an account lists up to 500 forms, and gets a place back when a custodian frees it" {
  with_server(() => {
    (a, b, custodian) = (new_account(:family), new_account(:family), new_account(:custodian))
    ids = add_people(a, ["Tavi", "Ora Venn", "Wen Sarn"])
    (him, her, other) = (ids[0], ids[1], ids[2])
    for _ in 0..2 {
      expect put_forms(b, him, numbered_forms(1, 499) + ["Ｂｉｂｉ"]).status() == 204
    }

    refusal = put_forms(b, other, ["Wen"])
    expect is_over_quota(refusal) and refusal.contains("nothing was withheld")
    expect refusal.contains("the person's own name can still be withheld without also")
    expect shown_names(a) == ["Ora Venn", "Wen Sarn"]
    expect b.put("/withheld/{other}", "\{}").status() == 204
    expect shown_names(a) == ["Ora Venn"]
    expect put_forms(a, her, ["Ora"]).status() == 204

    expect take_back(custodian, him, ["Bibi"]).status() == 204
    expect is_over_quota(put_forms(b, other, ["Wen", "Sarn"]))
    expect put_forms(b, other, ["Wen"]).status() == 204
    expect custodian.delete("/withheld/{him}").status() == 204
    expect put_forms(b, other, ["Sarn"]).status() == 204
  })
}

// Runs of numbered forms, which overlap and add up to just under, at and just over the quota.
table Batch   | from: Int | count: Size {
  first       | 1         | 1
  first_half  | 1         | 250
  second_half | 251       | 250
  all_but_one | 2         | 499
  one_more    | 501       | 1
  too_many    | 1         | 501
}

type Which = Int where 0 <= it <= 1
type Listing = list(Which, Which, Batch, Style) | take_back(Which, Batch) | release(Which)

test "a request is refused, and saves nothing, exactly when its new forms would pass 500" (
  listings: [Listing; 30],
) {
  set_time_limit(5m)
  with_server(() => {
    accounts = [new_account(:family), new_account(:custodian)]
    (custodian, names) = (accounts[1], ["Tavi", "Ora Venn"])
    ids = add_people(custodian, names.map(name => Text(name)))

    // The account that listed each numbered form of each person.
    var listed_by = Map<(Int, Text), Int>()
    for listing in listings {
      match listing {
        :list(account, person, batch, style) => {
          forms = numbered_forms(batch.from, batch.count)
          new = forms.filter(form => not listed_by.has((person, form)))
          before = test_db.rows("select count(*) from withheld_name")

          // Neither the person's own name nor a repeat costs anything.
          typed = (forms + [names[person]]).map(form => style.apply(form)) + [forms[0]]
          reply = put_forms(accounts[account], ids[person], typed)
          if listed_by.count((_, by) => by == account) + new.size > 500 {
            expect is_over_quota(reply)
              and test_db.rows("select count(*) from withheld_name") == before
            expect put_forms(accounts[account], ids[person], []).status() == 204
          } else {
            expect reply.status() == 204
            for form in new { listed_by[(person, form)] = account }
          }
        }
        :take_back(person, batch) => {
          forms = numbered_forms(batch.from, batch.count)
          _ = take_back(custodian, ids[person], forms)
          for form in forms { _ = listed_by.swap_remove((person, form)) }
        }
        :release(person) => {
          _ = custodian.delete("/withheld/{ids[person]}")
          listed_by.retain((key, _) => key.0 != person)
        }
      }
    }
  })
}

test "spelling one form in thousands of ways doesn't stop another family from listing theirs" {
  set_time_limit(120s)
  style = each(Style.capitals, Style.full_width, Style.last_circled)
  with_server(() => {
    (a, b) = (new_account(:family), new_account(:family))
    ids = add_people(a, ["Tavi", "Ora Venn"])
    form = "abcdefghijklmno"
    for request in 0..21 {
      // The bits of each number say which letters are styled.
      spellings = List.filled_by(
        1000,
        i => List
          .filled_by(form.size, at => {
            letter = form[at..at + 1]
            if ((1000 * request + i) >> at) % 2 == 1 { style.apply(letter) } else { Text(letter) }
          })
          .join(""),
      )

      expect put_forms(b, ids[0], spellings).status() == 204
    }

    expect put_forms(a, ids[1], ["Ora"]).status() == 204
  })
}

test "requests at the same time can't take an account past 500 forms, or hold up an own name" {
  set_time_limit(120s)
  with_server(() => {
    family = new_account(:family)
    ids = add_people(family, ["Ilu", "Wen", "Zefa", "Rudo"])
    statuses = simulate(only: [], () => tasks.map_index(4, i => {
      put_forms(family, ids[i], numbered_forms(1, if i < 3 { 250 } else { 0 })).status()
    }))

    expect statuses[..3].sorted() == [204, 204, 409] and statuses[3] == 204
    expect shown_names(family).size == 1
  })
}
