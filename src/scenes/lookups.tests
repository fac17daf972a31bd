// Looking a person up by name.
import tasks
import server/scenarios { TestClient, anonymous }
import /src/lookup { Lookup }
import /src/main { with_server }
import ./samples { Name, Style }
import ./helpers {
  add_people, add_person, admin, as_line, found, ids_in, look_up, new_account, next_in, put_forms,
  shown_names, take_back,
}

with main

const namesakes: List<Text> = [
  "Nia Orel",
  "Tania Wen",
  "Ṉiall Ma'ri",
  "Ora-Nia M. Korrel",
  "Ŋala Orel",
  "Nia Orel",
  "Tavi2",
]

// The scene is given the family that entered them, and a learner.
fn with_namesakes(scene: fn(TestClient, TestClient)) {
  with_server(() => {
    family = new_account(:family)
    expect add_people(family, namesakes) == [1, 2, 3, 4, 5, 6, 7]
    scene(family, new_account(:learner))
  })
}

// Follows `next` until there's none.
fn pages_found(client: TestClient, typed: Str, limit: Int) -> List<List<Int>> {
  var reply = look_up(client, typed, "&limit={limit}"), pages: List<List<Int>> = [ids_in(reply)]
  while next_in(reply) is some(after) {
    reply = look_up(client, typed, "&limit={limit}&after={after}")
    pages.push(ids_in(reply))
  }

  pages
}

test "any account finds people by the start of a word, in any case, accents or style" {
  with_namesakes((family, learner) => {
    for typed in ["nia", "NÍA", "ｎｉａ", "ⓝⓘⓐ", "ni_"] {
      expect found(learner, typed) == [1, 3, 4, 6]
    }

    for typed in ["ania", "n%a"] { expect found(learner, typed) == [] }

    for client in [family, new_account(:custodian), admin()] {
      for typed in ["nia", "NÍA", "ｎｉａ", "ni_", "ania", "n%a"] {
        expect as_line(look_up(client, typed)) == as_line(look_up(learner, typed))
      }
    }

    expect look_up(anonymous(), "nia").status() == 401
  })
}

test "a name has to have every part, in any order" {
  with_namesakes((_, learner) => {
    expect found(learner, "or") == [1, 4, 5, 6]
    expect found(learner, "orel nia") == [1, 6] and found(learner, "orel - nia") == [1, 6]
    expect found(learner, "korrel, nia") == [4] and found(learner, "nia zed") == []
    expect ids_in(learner.get("/people?name=orel+nia")) == [1, 6]
  })
}

test "a part may run on into the next words, and other letters stay different" {
  with_namesakes((_, learner) => {
    for typed in ["mari", "ma’ri", "ri"] { expect found(learner, typed) == [3] }
    expect found(learner, "niaorel") == [1, 6] and found(learner, "orelnia") == []
    expect found(learner, "2") == [7]
    expect found(learner, "ŋa") == [5] and found(learner, "nga") == []
  })
}

test "each page of a lookup is full but the last, which has no next" {
  with_namesakes((_, learner) => {
    expect pages_found(learner, "nia", limit: 3) == [[1, 3, 4], [6]]
    expect pages_found(learner, "nia", limit: 2) == [[1, 3], [4, 6]]
  })
}

test "a lookup has the form of the whole list, and takes the same limit and after" {
  with_namesakes((family, learner) => {
    expect family.patch("/people/1", `{"sex":"female","birth_year":1970}`).status() == 204
    first = learner.get("/people?limit=1")
    expect look_up(learner, "nia", "&limit=1").body == first.body
    expect ids_in(look_up(learner, "nia", "&after={first.text_at("next")}")) == [3, 4, 6]
    expect ids_in(look_up(learner, "nia", "&after=")) == [1, 3, 4, 6]

    for query in ["limit=0", "limit=101", "after=3"] {
      refusal = learner.get("/people?{query}")
      expect refusal.status() == 400
      for typed in ["nia", "zed"] {
        expect as_line(look_up(learner, typed, "&{query}")) == as_line(refusal)
      }
    }
  })
}

test "a lookup follows a person who's renamed or removed" {
  with_namesakes((family, learner) => {
    expect family.patch("/people/2", `{"name":"Niamh Wen"}`).status() == 204
    expect family.delete("/people/6").status() == 204
    expect found(learner, "nia") == [1, 2, 3, 4] and found(learner, "tania") == []
  })
}

test "a lookup needs a letter or a digit, and up to 100 characters" {
  with_namesakes((_, learner) => {
    for bad in ["", "%", " - ", "a".repeat(101)] { expect look_up(learner, bad).status() == 400 }
    for long in ["a".repeat(100), "ŋ".repeat(100)] { expect found(learner, long) == [] }
    expect found(learner, "tavi\u{0}") == [7]
    expect ids_in(learner.get("/people")) == [1, 2, 3, 4, 5, 6, 7]
  })
}

test "a hidden name isn't found by any role, and leaves no trace in a page, until it's released" {
  with_namesakes((family, learner) => {
    custodian = new_account(:custodian)
    expect put_forms(family, 6, ["Bibi", "Korrel"]).status() == 204
    for client in [learner, family, custodian, admin()] {
      // 1 is her namesake, and 4 has one of her forms in their name.
      expect pages_found(client, "nia", limit: 1) == [[3]]
      for typed in ["nia orel", "niao", "bibi", "ora"] {
        expect as_line(look_up(client, typed)) == as_line(look_up(client, "zed"))
      }
    }

    expect take_back(custodian, 6, ["Korrel"]).status() == 204
    expect found(learner, "nia") == [3, 4]
    expect custodian.delete("/withheld/6").status() == 204
    expect found(learner, "nia") == [1, 3, 4, 6]
  })
}

type Household = List<(Name, Style)> where it.size <= 14
type Limit = Int where 1 <= it <= 5

test "the pages of a lookup have each shown name that matches, once and in order" (
  entered: Household,
  withheld: Name?,
  limit: Limit,
) {
  with_server(() => {
    family = new_account(:family)
    names = entered.map(((name, style)) => style.apply(name.plain))
    ids = add_people(family, names)
    if withheld is some(name) {
      expect put_forms(family, add_person(family, name.plain), []).status() == 204
    }

    shown = shown_names(family)
    for typed in ["n", "nia", "kor nia", "i", "zed"] {
      lookup = Lookup(typed)
      wanted = ids.filter(id => shown.has(names[id - 1]) and lookup.finds(names[id - 1]))
      pages = pages_found(family, typed, limit)
      expect pages
        == if wanted.is_empty() { [[]] } else { wanted.chunks(limit).map(page => copy page) }
    }
  })
}

test "a lookup's next page is right after people are added, renamed and removed" {
  with_namesakes((family, learner) => {
    after = look_up(learner, "nia", "&limit=2").text_at("next")
    expect family.delete("/people/3").status() == 204
    for id in [2, 5] {
      expect family.patch("/people/{id}", `{"name":"Niamh"}`).status() == 204
    }

    expect add_people(family, ["Young Nia"]) == [8]
    expect ids_in(look_up(learner, "nia", "&after={after}")) == [4, 5, 6, 8]
  })
}

test "a lookup lists only names that match, while people are renamed and withheld" {
  with_namesakes((family, learner) => {
    _ = simulate(only: [], () => tasks.map_index(3, i => match i {
      0 => expect family.patch("/people/3", `{"name":"Wen"}`).status() == 204
      1 => expect put_forms(family, 4, []).status() == 204
      else => for _ in 0..4 {
        reply = look_up(learner, "nia", "&limit=2")
        expect ids_in(reply) is [1, 3 | 4 | 6]
        expect reply.text_at("items.1.name") == namesakes[reply.int_at("items.1.id") - 1]
      }
    }))

    expect found(learner, "nia") == [1, 6]
  })
}
