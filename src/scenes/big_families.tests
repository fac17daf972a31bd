// How far a question or a ruling is searched, where there are many paths or long ones.
import /src/main { with_server }
import ./samples {
  Sample, dovo, enter_smallest, enter_terms, kesh, mela, nia, sample_spellings, sefi, tavi,
}
import ./helpers {
  add_person, closest, is_too_many, new_id, post_term, put_ruling, searched, the_term, verdict,
  why_unsupported, within,
}

with main

// It has the sample's terms, but rules of its own, and no people yet.
fn enter_household_rules() -> Sample {
  sample = enter_terms(sample_spellings)
  sample.add_rule(:link(:parent, mela), when: `{"relative_sex":"female"}`)
  sample.add_rule(:link(:sibling, sefi))
  sample.add_rule(:combine(sefi, mela, mela))

  sample
}

// Enters a couple and their children, each linked to both parents and to every other child. Returns
// the first child and the mother.
fn Sample.add_household(self, child_count: Int) -> (Int, Int) {
  mother = add_person(@family, "Zefa", :female, 1970)
  father = add_person(@family, "Rudo", :male, 1970)
  @link(mother, "spouse", father)

  var children = List<Int>()
  for n in 0..child_count {
    child = add_person(@family, "Child {n}", :male, 2000 + n)
    for parent in [mother, father] { @link(child, "parent", parent) }
    for sibling in children { @link(child, "sibling", sibling) }
    children.push(child)
  }

  (children[0], mother)
}

test "a child in a big family is told what to call their mother" {
  (child_count, path_count, extent) =
    each((9, 28_961, (7, true)), (8, 13_700, (8, false)), (12, 64_472, (6, true)))
  with_server(() => {
    sample = enter_household_rules()
    (child, mother) = sample.add_household(child_count)
    reply = sample.ask(child, mother)
    expect reply.status() == 200
    expect verdict(reply) == ("one_term", [mela]) and reply.int_at("terms.0.path.size") == 1
    expect reply.int_at("terms.0.path_count") == path_count
    expect searched(reply) == extent
  })
}

test "a max_links that's given is searched in full, or refused" {
  with_server(() => {
    sample = enter_household_rules()
    (child, mother) = sample.add_household(9)
    expect is_too_many(sample.ask(child, mother, "?max_links=8"))
    expect is_too_many(put_ruling(sample.custodian, child, mother, mela, max_links: 8))

    reply = sample.ask(child, mother, "?max_links=2")
    expect verdict(reply) == ("one_term", [mela]) and reply.int_at("terms.0.path_count") == 9
    expect searched(reply) == (2, false)

    expect sample.ask(child, mother, "?max_links=").status() == 400
    with_null = `{"term_id":1,"max_links":null}`
    expect sample.custodian.put("/rulings/{child}/{mother}", with_null).status() == 400
  })
}

test "a big family doesn't cut short the search for someone who has no links" {
  with_server(() => {
    sample = enter_household_rules()
    (child, _) = sample.add_household(9)
    reply = sample.ask(child, add_person(sample.family, "Pel", :female, 1990))
    expect verdict(reply) == ("no_path", []) and searched(reply) == (8, false)
  })
}

test "a search that's cut short shows each term that it reaches, and a custodian settles on one" {
  with_server(() => {
    sample = enter_household_rules()
    sample.add_rule(:link(:parent, dovo), when: `{"relative_sex":"male"}`)
    sample.add_rule(:link(:spouse, kesh))
    sample.add_rule(:combine(dovo, kesh, kesh))

    (child, mother) = sample.add_household(9)
    both = sample.ask(child, mother)
    expect verdict(both) == ("several_terms", [mela, kesh]) and searched(both) == (7, true)
    expect both.int_at("terms.1.path.size") == 2 and both.int_at("terms.1.path_count") == 1

    expect put_ruling(sample.custodian, child, mother, kesh).status() == 204
    settled = sample.ask(child, mother)
    expect verdict(settled) == ("settled", [kesh]) and searched(settled) == (7, true)

    refusal = put_ruling(sample.custodian, child, mother, dovo)
    expect refusal.status() == 409 and refusal.text_at("code") == "unsupported_term"
  })
}

test "a refused ruling says so if its search was cut short" {
  with_server(() => {
    sample = enter_terms(sample_spellings)
    sample.add_rule(:link(:parent, mela))
    sample.add_rule(:link(:spouse, dovo))
    sample.add_rule(:same_term(dovo))

    // Here the parents aren't linked to each other.
    (child, mother) = sample.add_household(9)
    expect sample.family.delete("/links/1").status() == 204
    sample.join_by_rows(child, mother, rows: 7, width: 1)
    expect why_unsupported(put_ruling(sample.custodian, child, mother, dovo))
      == "the search was cut short at 7 links, and the rules don't give that term within them"
    expect why_unsupported(put_ruling(sample.custodian, child, mother, dovo, max_links: 7))
      == "the rules don't give that term for them"

    ninth_child = child + 8
    expect sample.family.delete("/people/{ninth_child}").status() == 204
    expect put_ruling(sample.custodian, child, mother, dovo).status() == 204
  })
}

test "a refused ruling gives the length that a question is cut short at" {
  (child_count, message) = each(
    (8, "the rules don't give that term for them"),
    (12, "the search was cut short at 6 links, and the rules don't give that term within them"),
  )

  with_server(() => {
    sample = enter_household_rules()
    (child, mother) = sample.add_household(child_count)
    expect why_unsupported(put_ruling(sample.custodian, child, mother, dovo)) == message
  })
}

test "a list doesn't change how far a search goes, or what's refused" {
  with_server(() => {
    sample = enter_household_rules()
    sample.add_spouse_chain_rules()
    (child, mother) = sample.add_household(9)
    sample.join_by_rows(child, mother, rows: 6, width: 1)
    sample.prefer([within(the_term(dovo), 1), the_term(kesh), within(closest, 12)])

    reply = sample.ask(child, mother)
    expect verdict(reply) == ("preferred", [kesh]) and searched(reply) == (7, true)
    expect verdict(sample.ask(child, mother, "?max_links=6")) == ("one_term", [mela])
    expect is_too_many(sample.ask(child, mother, "?max_links=8"))
  })
}

test "two people with too many shortest paths aren't told that there's no path" {
  with_server(() => {
    sample = enter_household_rules()
    (first, second) = (add_person(sample.family, "Ilu"), add_person(sample.family, "Wen"))
    sample.join_by_rows(first, second, rows: 7, width: 6)
    expect is_too_many(sample.ask(first, second))
    expect is_too_many(put_ruling(sample.custodian, first, second, mela))
  })
}

test "a refusal for too many paths mentions max_links only if one was given" {
  with_server(() => {
    sample = enter_household_rules()
    (first, second) = (add_person(sample.family, "Ilu"), add_person(sample.family, "Wen"))
    sample.join_by_rows(first, second, rows: 7, width: 6)
    for reply in [sample.ask(first, second), put_ruling(sample.custodian, first, second, mela)] {
      expect is_too_many(reply)
      expect reply.text_at("error") == "there are too many paths between them to search"
    }

    ruling = put_ruling(sample.custodian, first, second, mela, max_links: 8)
    for reply in [sample.ask(first, second, "?max_links=8"), ruling] {
      expect is_too_many(reply)
      expect reply.text_at("error")
        == "there are too many paths, so lower max_links or leave it out"
    }

    expect verdict(sample.ask(first, second, "?max_links=7")) == ("no_path", [])
  })
}

// Makes kesh the term for someone at the end of any chain of spouses.
fn Sample.add_spouse_chain_rules(self) {
  @add_rule(:link(:spouse, kesh))
  @add_rule(:combine(kesh, kesh, kesh))
}

test "a search isn't cut short of a ruling's path" {
  with_server(() => {
    sample = enter_household_rules()
    sample.add_spouse_chain_rules()
    (child, mother) = sample.add_household(9)
    sample.join_by_rows(child, mother, rows: 6, width: 1)
    expect put_ruling(sample.custodian, child, mother, kesh).status() == 204
    settled = sample.ask(child, mother)
    expect verdict(settled) == ("settled", [kesh]) and searched(settled) == (7, true)

    // Now only paths of up to 6 links can all be searched.
    sample.join_by_rows(child, mother, rows: 6, width: 8)
    expect is_too_many(sample.ask(child, mother))
    expect is_too_many(put_ruling(sample.custodian, child, mother, mela))
    expect sample.custodian.delete("/rulings/{child}/{mother}").status() == 204
    expect searched(sample.ask(child, mother)) == (6, true)
  })
}

test "a custodian can settle on a term that a learner saw only because of a long ruling" {
  with_server(() => {
    sample = enter_household_rules()
    sample.add_spouse_chain_rules()
    (first, second) = (add_person(sample.family, "Ilu"), add_person(sample.family, "Wen"))
    sample.join_by_rows(first, second, rows: 8, width: 1)
    expect put_ruling(sample.custodian, first, second, kesh).status() == 409
    expect put_ruling(sample.custodian, first, second, kesh, max_links: 9).status() == 204

    // The chain now gives dovo, so the ruling lapses.
    expect sample.custodian.delete("/rules/4").status() == 204
    sample.add_rule(:link(:spouse, dovo))
    sample.add_rule(:same_term(dovo))

    shown = sample.ask(first, second)
    expect verdict(shown) == ("one_term", [dovo]) and searched(shown) == (9, false)
    expect put_ruling(sample.custodian, first, second, dovo, max_links: 8).status() == 409
    expect put_ruling(sample.custodian, first, second, dovo).status() == 204
    expect verdict(sample.ask(first, second)) == ("settled", [dovo])
  })
}

test "a long ruling that can no longer be searched is replaced by a term within 8 links" {
  with_server(() => {
    sample = enter_household_rules()
    sample.add_spouse_chain_rules()
    (child, mother) = sample.add_household(1)
    sample.join_by_rows(child, mother, rows: 8, width: 1)
    expect put_ruling(sample.custodian, child, mother, kesh, max_links: 9).status() == 204

    sample.join_by_rows(child, mother, rows: 8, width: 5)
    expect is_too_many(sample.ask(child, mother))
    expect put_ruling(sample.custodian, child, mother, mela).status() == 204
    settled = sample.ask(child, mother)
    expect verdict(settled) == ("settled", [mela]) and searched(settled) == (8, false)
  })
}

test "a short question is answered, though there are too many paths to see if its ruling's has grown" {
  with_server(() => {
    sample = enter_smallest()
    expect put_ruling(sample.custodian, tavi, nia, mela).status() == 204
    expect sample.custodian.delete("/links/1").status() == 204
    sample.join_by_rows(tavi, nia, rows: 7, width: 6)
    expect is_too_many(sample.ask(tavi, nia))

    reply = sample.ask(tavi, nia, "?max_links=2")
    expect verdict(reply) == ("no_path", []) and searched(reply) == (2, false)
    expect reply.json_at("has_lapsed_ruling") == "true"
  })
}

test "a term isn't called unsupported while a long ruling's path is too far to search" {
  with_server(() => {
    sample = enter_smallest()
    custodian = sample.custodian
    (for_spouses, unused) =
      (new_id(post_term(custodian, "kesh")), new_id(post_term(custodian, "dovo")))
    sample.add_rule(:link(:spouse, for_spouses))
    sample.add_rule(:same_term(for_spouses))
    sample.join_by_rows(tavi, nia, rows: 8, width: 1)
    expect put_ruling(custodian, tavi, nia, for_spouses, max_links: 9).status() == 204

    sample.join_by_rows(tavi, nia, rows: 8, width: 5)
    refusal = put_ruling(custodian, tavi, nia, unused)
    expect is_too_many(refusal)
    expect refusal.text_at("error") == "there are too many paths between them to search"
    expect why_unsupported(put_ruling(custodian, tavi, nia, unused, max_links: 8))
      == "the rules don't give that term for them"
    expect custodian.get("/rulings").int_at("items.0.term_id") == for_spouses
  })
}
