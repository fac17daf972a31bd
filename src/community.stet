// Everything that a question is answered from, as it was at one moment.
import error
import server/db { Tx }
import ./access
import ./explanation { Directory }
import ./family { Bounds, Family, Link, TooManyPaths }
import ./kinship { Rulebook }
import ./people { PersonRow }
import ./rules
import ./screen { Screen }
import ./survey { Survey }
import ./terms { TermRow }
import ./withholding

pub type MaxLinks = Int where 1 <= it <= 12

// This reaches a second cousin's grandchild by links to parents and children alone.
pub const usual_max_links: MaxLinks = 8

// A search goes as far toward `max_links` as it can, and is refused if it can't get to `min_links`.
pub data Reach { min_links: MaxLinks, max_links: MaxLinks }

// `asked` is the request's `max_links`, and `ruled` is the length of a ruling's path.
pub fn Reach.new(asked: MaxLinks?, ruled: MaxLinks?) -> Reach {
  // Neither asking for shorter paths nor a crowded family may be a way around a ruling.
  claim if ruled is some(links) { result.min_links >= links }

  // A length that's asked for is never cut short.
  claim if asked is some(links) { links <= result.min_links == result.max_links }

  needed = ruled else 1
  Reach { min_links: max(asked else 1, needed), max_links: max(asked else usual_max_links, needed) }
}

pub type Community {
  people: List<PersonRow>,
  links: List<Link>,
  terms: List<TermRow>,
  rulebook: Rulebook,
  pub readonly screen: Screen,
}

// Links are in a fixed order, so that a question always gets the same explanation.
pub fn Community.load(edit tx: Tx) -> Community {
  Community {
    people: tx.all<PersonRow>("select id, sex, birth_year, name from {access.people()}"),
    links: tx.all<Link>(
      "select person_id, relation, relative_id from {access.links()} order by id"
    ),
    terms: tx.all<TermRow>("select * from {access.terms()}"),
    rulebook: rules.load_rulebook(edit tx),
    screen: withholding.load_screen(edit tx),
  }
}

// This can take seconds, so call it in `request.compute`.
pub fn Community.survey(self, speaker_id: Int, relative_id: Int, reach: Reach) -> Survey {
  for id in [speaker_id, relative_id] {
    if not @people.any(person => person.facts.id == id) { fail error.not_found() }
  }

  if speaker_id == relative_id { fail error.bad_request("that needs two different people") }

  family = Family(@people.map(person => person.facts), @links)
  Reach { min_links, max_links } = reach
  survey.take_survey(family, @rulebook, speaker_id, relative_id, min_links, Bounds {
    max_links,
  }) catch TooManyPaths(_) {
    fail error.new(422, "there are too many paths, so lower max_links", code: "too_many_paths")
  }
}

pub fn Community.directory(self) -> Directory { Directory(@people, @terms, @screen) }
