// Everything that a question is answered from, as it was at one moment.
import error
import server/db { Tx }
import ./access
import ./explanation { Directory }
import ./family { Bounds, Family, Link, Path, Span, TooManyPaths }
import ./kinship { Rulebook, TermId }
import ./people { PersonRow }
import ./preferences { Listed }
import ./priority { Candidate, Candidates, Preference }
import ./rules
import ./screen { Screen }
import ./survey { Finding, Survey }
import ./terms { TermRow }
import ./withheld_names

pub type MaxLinks = Int where 1 <= it <= 12

// This reaches a second cousin's grandchild by links to parents and children alone.
pub const usual_max_links: MaxLinks = 8

// A search goes as far toward `max_links` as it can, and is refused if it can't get to `min_links`.
// `is_asked` is whether the request gave a `max_links`.
pub data Reach { min_links: MaxLinks, max_links: MaxLinks, is_asked: Bool }

// `asked` is the request's `max_links`, and `ruled` is the length of a ruling's path.
pub fn Reach.new(asked: MaxLinks?, ruled: MaxLinks?) -> Reach {
  // Neither asking for shorter paths nor a crowded family may be a way around a ruling.
  claim if ruled is some(links) { result.min_links >= links }

  // A length that's asked for is never cut short.
  claim if asked is some(links) { links <= result.min_links == result.max_links }

  needed = ruled else 1
  Reach {
    min_links: max(asked else 1, needed),
    max_links: max(asked else usual_max_links, needed),
    is_asked: asked is not none,
  }
}

// Whether a refusal for too many paths suits the request's `max_links`. Someone who gave none and
// was told to lower it would next be told that there's no path.
pub spec fn is_good_advice(reason: Str, asked: MaxLinks?) -> Bool {
  if asked is none {
    reason == "there are too many paths between them to search"
  } else {
    reason == "there are too many paths, so lower max_links or leave it out"
  }
}

pub type Community {
  people: List<PersonRow>,
  links: List<Link>,
  pub readonly terms: List<TermRow>,
  rulebook: Rulebook,
  pub readonly preferences: List<Listed>,
  pub readonly screen: Screen,
}

// Links are in a fixed order, so that a question always gets the same explanation.
pub fn Community.load(edit tx: Tx) -> Community {
  Community {
    people: people.load(edit tx),
    links: tx.all<Link>(
      "select person_id, relation, relative_id from {access.links()} order by id"
    ),
    terms: tx.all<TermRow>("select * from {access.terms()}"),
    rulebook: rules.load_rulebook(edit tx),
    preferences: preferences.load(edit tx),
    screen: withheld_names.load_screen(edit tx),
  }
}

pub fn Community.list(self) -> List<Preference> { @preferences.map(each => each.preference) }

// Whether the path joins the span's two people by links that families entered.
pub spec fn Community.joins(self, span: Span, path: Path) -> Bool {
  family.is_path_for(@people.map(person => person.facts), @links, span, path)
}

// Whether it also gives this term, by the custodians' rules.
pub spec fn Community.gives(self, span: Span, path: Path, term: TermId) -> Bool {
  @joins(span, path) and kinship.supports(@rulebook.rules, path, 0, path.hops.size, term)
}

// Whether the finding's path gives its term, and its steps explain that.
pub spec fn Community.justifies(self, span: Span, finding: Finding) -> Bool {
  @gives(span, finding.path, finding.term)
    and kinship.explains(@rulebook.rules, finding.path, finding.steps, finding.term)
}

// Whether, as well, no shorter path gives the term.
pub spec fn Community.bears_out(self, span: Span, finding: Finding) -> Bool {
  @justifies(span, finding) and every path: Path {
    if @gives(span, path, finding.term) { finding.path.hops.size <= path.hops.size }
  }
}

// Whether the survey has every term that a path of its length gives, and no other.
pub spec fn Community.is_surveyed(self, from_id: Int, to_id: Int, found: Survey) -> Bool {
  span = Span { from_id, to_id, max_links: found.max_links }
  (every finding in found.findings { @bears_out(span, finding) })
    and (every path: Path, term: TermId {
      if @gives(span, path, term) { survey.lists(found.findings, term) }
    })
    and (found.shortest_path is none) == not any path: Path { @joins(span, path) }
}

// Whether these are all of the span's paths, each with every term that it gives.
spec fn Community.has_candidates(self, span: Span, given: Candidates) -> Bool {
  every one: Candidate { given.all.has(one) == @gives(span, one.path, one.term) }
}

// Whether `is_chosen` is right about the list leaving only one of several terms among those.
pub spec fn Community.decides(self, span: Span, is_chosen: Bool) -> Bool {
  opaque

  any given: Candidates {
    @has_candidates(span, given) and priority.chooses(@list(), given.all) == is_chosen
  }
}

// Whether the finding has a shortest path that the list leaves, and `position` is what decided it.
pub spec fn Community.prefers(self, span: Span, finding: Finding, position: Int) -> Bool {
  opaque

  any given: Candidates {
    @has_candidates(span, given)
      and priority.is_winner(@list(), given.all, finding.candidate(), position)
  }
}

// Whether the survey prefers just what the list chooses.
pub spec fn Community.is_heeded(self, from_id: Int, to_id: Int, found: Survey) -> Bool {
  span = Span { from_id, to_id, max_links: found.max_links }
  @decides(span, found.preferred is not none)
    and if found.preferred is some(preferred) {
      @justifies(span, preferred.finding) and @prefers(span, preferred.finding, preferred.position)
    }
}

// This can take seconds, so call it in `request.compute`.
pub fn Community.survey(self, speaker_id: Int, relative_id: Int, reach: Reach) -> Survey {
  claim if succeeds { @is_surveyed(speaker_id, relative_id, result) }
  claim if succeeds { @is_heeded(speaker_id, relative_id, result) }
  claim if succeeds { reach.min_links <= result.max_links <= reach.max_links }
  claim if succeeds { result.is_cut_short == (result.max_links < reach.max_links) }
  claim if succeeds and result.is_cut_short { result.shortest_path is not none }

  for id in [speaker_id, relative_id] {
    if not @people.any(person => person.facts.id == id) { fail error.not_found() }
  }

  if speaker_id == relative_id { fail error.bad_request("that needs two different people") }

  family = Family(@people.map(person => person.facts), @links)
  Reach { min_links, max_links, is_asked } = reach
  (bounds, list) = (Bounds { max_links }, @list())
  survey.take_survey(
    family, @rulebook, speaker_id, relative_id, min_links, bounds, list,
  ) catch TooManyPaths(_) {
    advice: error.Sentence = if is_asked {
      "there are too many paths, so lower max_links or leave it out"
    } else {
      "there are too many paths between them to search"
    }

    fail error.new(422, advice, code: "too_many_paths")
  }
}

pub fn Community.directory(self) -> Directory {
  claim result.is_of(@terms, @screen)

  Directory(@people, @terms, @screen)
}
