// Everything that a question is answered from, as it was at one moment.
import error
import server/db { Tx }
import ./access
import ./explanation { Directory }
import ./family { Bounds, Family, Link, Path, Span, TooManyPaths }
import ./kinship { Rulebook, TermId }
import ./people { PersonRow }
import ./preferences { SavedPreference }
import ./priority { Candidate, Candidates, Preference }
import ./rules
import ./screen { Screen }
import ./survey { Finding, Survey }
import ./terms { TermRow }
import ./withheld_names

pub type MaxLinks = Int where 1 <= it <= 12

pub type Community {
  people: List<PersonRow>,
  links: List<Link>,
  pub readonly terms: List<TermRow>,
  rulebook: Rulebook,
  pub readonly preferences: List<SavedPreference>,
  pub readonly screen: Screen,
}

// Links are in a fixed order, so that a question always gets the same explanation.
pub fn Community.load(edit tx: Tx) -> Community {
  Community {
    people: people.load(edit tx),
    links: tx.all<Link>(
      "select person_id, relation, relative_id from {access.links()} order by id"
    ),
    terms: tx.all<TermRow>("select * from {access.terms()}"),
    rulebook: rules.load_rulebook(edit tx),
    preferences: preferences.load(edit tx),
    screen: withheld_names.load_screen(edit tx),
  }
}

pub fn Community.preference_list(self) -> List<Preference> {
  @preferences.map(each => each.preference)
}

// Whether the path joins the span's two people by links that families entered.
pub spec fn Community.joins(self, span: Span, path: Path) -> Bool {
  family.is_path_for(@people.map(person => person.facts), @links, span, path)
}

// Whether it also gives this term, by the custodians' rules.
pub spec fn Community.gives(self, span: Span, path: Path, term: TermId) -> Bool {
  @joins(span, path) and kinship.supports(@rulebook.rules, path, 0, path.hops.size, term)
}

// Whether the finding's path gives its term, and its steps explain that.
pub spec fn Community.justifies(self, span: Span, finding: Finding) -> Bool {
  @gives(span, finding.path, finding.term)
    and kinship.explains(@rulebook.rules, finding.path, finding.steps, finding.term)
}

// Whether, as well, no shorter path gives the term.
pub spec fn Community.bears_out(self, span: Span, finding: Finding) -> Bool {
  @justifies(span, finding) and every path: Path {
    if @gives(span, path, finding.term) { finding.path.hops.size <= path.hops.size }
  }
}

// Whether the survey has every term that a path of its length gives, and no other.
pub spec fn Community.is_surveyed(self, from_id: Int, to_id: Int, found: Survey) -> Bool {
  span = Span { from_id, to_id, max_links: found.max_links }
  (every finding in found.findings { @bears_out(span, finding) })
    and (every path: Path, term: TermId {
      if @gives(span, path, term) { survey.has_term(found.findings, term) }
    })
    and (found.shortest_path is none) == not any path: Path { @joins(span, path) }
}

// Whether these are all of the span's paths, each with every term that it gives.
spec fn Community.has_candidates(self, span: Span, given: Candidates) -> Bool {
  every one: Candidate { given.all.has(one) == @gives(span, one.path, one.term) }
}

// Whether `is_chosen` is right about the list leaving only one of several terms among those.
pub spec fn Community.decides(self, span: Span, is_chosen: Bool) -> Bool {
  opaque

  any given: Candidates {
    @has_candidates(span, given) and priority.chooses(@preference_list(), given.all) == is_chosen
  }
}

// Whether the finding has a shortest path that the list leaves, and `position` is what decided it.
pub spec fn Community.prefers(self, span: Span, finding: Finding, position: Int) -> Bool {
  opaque

  any given: Candidates {
    @has_candidates(span, given)
      and priority.is_winner(@preference_list(), given.all, finding.candidate(), position)
  }
}

// Whether the survey prefers just what the list chooses.
pub spec fn Community.is_heeded(self, from_id: Int, to_id: Int, found: Survey) -> Bool {
  span = Span { from_id, to_id, max_links: found.max_links }
  @decides(span, found.preferred is not none)
    and if found.preferred is some(preferred) {
      @justifies(span, preferred.finding) and @prefers(span, preferred.finding, preferred.position)
    }
}

// Searches as far toward `max_links` as it can. It's none if there are too many paths to get to
// `min_links`, or to the shortest path. This can take seconds, so call it in `request.compute`.
pub fn Community.survey(
  self,
  speaker_id: Int,
  relative_id: Int,
  min_links: MaxLinks,
  max_links: MaxLinks,
) -> Survey? {
  claim if succeeds and result is some(found) { @is_surveyed(speaker_id, relative_id, found) }
  claim if succeeds and result is some(found) { @is_heeded(speaker_id, relative_id, found) }
  claim if succeeds and result is some(found) {
    min_links <= found.max_links <= max_links
      and found.is_cut_short == (found.max_links < max_links)
      and if found.is_cut_short { found.shortest_path is not none }
  }

  for id in [speaker_id, relative_id] {
    if not @people.any(person => person.facts.id == id) { fail error.not_found() }
  }

  if speaker_id == relative_id { fail error.bad_request("that needs two different people") }

  family = Family(@people.map(person => person.facts), @links)
  (bounds, list) = (Bounds { max_links }, @preference_list())
  survey.take_survey(
    family, @rulebook, speaker_id, relative_id, min_links, bounds, list,
  ) catch TooManyPaths(_) {
    none
  }
}

pub fn Community.directory(self) -> Directory {
  claim result.is_of(@terms, @screen)

  Directory(@people, @terms, @screen)
}
