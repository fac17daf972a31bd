// Settling what one person calls another. big_families.tests has how far a ruling is searched.
import tasks
import server/scenarios { kill, start }
import /src/main { with_server }
import ./samples { bemo, dovo, enter_sample, enter_smallest, kesh, mela, nia, ora, pel, tavi }
import ./helpers {
  admin, new_account, new_id, post_link, put_ruling, searched, verdict, why_unsupported,
}

with main

test "only a custodian settles between terms, changes that, or reopens it" {
  with_server(() => {
    sample = enter_sample()
    _ = sample.add_marriage()
    for other in [sample.family, sample.learner, admin()] {
      expect put_ruling(other, tavi, ora, kesh).status() == 403
    }

    expect put_ruling(sample.custodian, tavi, ora, dovo).status() == 409
    expect verdict(sample.ask(tavi, ora)) == ("several_terms", [mela, kesh])

    expect put_ruling(sample.custodian, tavi, ora, kesh).status() == 204
    expect verdict(sample.ask(tavi, ora)) == ("settled", [kesh])
    expect verdict(sample.ask(tavi, ora, "?max_links=1")) == ("settled", [kesh])
    expect verdict(sample.ask(ora, tavi)) == ("no_term", [])

    expect put_ruling(sample.custodian, tavi, ora, mela, "She raised him.").status() == 204
    expect verdict(sample.ask(tavi, ora)) == ("settled", [mela])
    expect sample.ask(tavi, ora).text_at("ruling.note") == "She raised him."

    expect sample.family.delete("/rulings/{tavi}/{ora}").status() == 403
    expect sample.custodian.delete("/rulings/{tavi}/{ora}").status() == 204
    expect verdict(sample.ask(tavi, ora)) == ("several_terms", [mela, kesh])
  })
}

test "a ruling lapses while the rules don't give its term" {
  with_server(() => {
    sample = enter_sample()
    marriage = sample.add_marriage()
    expect put_ruling(sample.custodian, tavi, ora, kesh).status() == 204
    expect sample.family.delete("/links/{marriage}").status() == 204

    reply = sample.ask(tavi, ora)
    expect verdict(reply) == ("one_term", [mela]) and not reply.contains("kesh")
    expect reply.json_at("has_lapsed_ruling") == "true"

    _ = new_id(post_link(sample.family, ora, "spouse", bemo))
    expect verdict(sample.ask(tavi, ora)) == ("settled", [kesh])
  })
}

test "a short max_links isn't a way around a ruling whose path has grown" {
  with_server(() => {
    sample = enter_sample()
    marriage = sample.add_marriage()
    expect put_ruling(sample.custodian, tavi, ora, kesh).status() == 204

    // It was Ora's younger sister whom Bemo married, so kesh now takes three links.
    expect sample.family.delete("/links/{marriage}").status() == 204
    sample.link(bemo, "spouse", pel)
    sample.link(pel, "sibling", ora)

    for query in ["", "?max_links=2", "?max_links=1"] {
      reply = sample.ask(tavi, ora, query)
      expect verdict(reply) == ("settled", [kesh]) and reply.json_at("has_lapsed_ruling") == "false"
      expect searched(reply) == (if query == "" { 8 } else { 3 }, false)
    }

    // Once no path gives it, a question goes no further than it was asked to.
    expect sample.family.delete("/people/{pel}").status() == 204
    lapsed = sample.ask(tavi, ora, "?max_links=2")
    expect verdict(lapsed) == ("one_term", [mela]) and searched(lapsed) == (2, false)
    expect lapsed.json_at("has_lapsed_ruling") == "true"
  })
}

test "a ruling isn't ended by removing one of its people" {
  with_server(() => {
    sample = enter_sample()
    expect put_ruling(sample.custodian, tavi, ora, mela).status() == 204
    for id in [tavi, ora] { expect sample.family.delete("/people/{id}").status() == 409 }
  })
}

test "two custodians who settle at once leave one ruling, which outlasts a restart" {
  with_server(() => {
    sample = enter_sample()
    _ = sample.add_marriage()
    (custodians, choices) = ([sample.custodian, new_account(:custodian)], [mela, kesh])
    expect tasks.map_index(2, i => put_ruling(custodians[i], tavi, ora, choices[i]).status())
      == [204, 204]

    kill()
    start([])
    listed = sample.learner.get("/rulings")
    expect listed.int_at("items.size") == 1
    expect verdict(sample.ask(tavi, ora)) == ("settled", [listed.int_at("items.0.term_id")])
  })
}

test "a ruling is refused, and isn't saved, unless the rules give its term for two people" {
  with_server(() => {
    custodian = enter_smallest().custodian
    for refusal in [put_ruling(custodian, tavi, nia, 99), put_ruling(custodian, nia, tavi, mela)] {
      expect why_unsupported(refusal) == "the rules don't give that term for them"
    }

    expect put_ruling(custodian, tavi, 99, mela).status() == 404
    alone = put_ruling(custodian, tavi, tavi, mela)
    expect alone.status() == 400 and alone.text_at("error") == "that needs two different people"

    expect custodian.delete("/rulings/{tavi}/{nia}").status() == 404
    expect custodian.get("/rulings").int_at("items.size") == 0
  })
}
