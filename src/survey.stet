// Gathers the terms that all of the paths between two people give.
import ./family { Bounds, Family, Path, Span, TooManyPaths }
import ./kinship { Rulebook, Step, TermId }
import ./priority { Candidate, Candidates, Contest, Preference, Winner }

// A term, with a path that gives it, and the steps that reduce that path. In a Survey's `findings`
// that's the shortest such path, but a preferred term's may be longer.
pub data Finding { term: TermId, path: Path, steps: List<Step>, path_count: Size }

// The term that the custodians' list puts first. Its path is the shortest that the list left, and
// `position` says which preference decided it.
pub data Preferred { finding: Finding, position: Size }

pub spec fn Finding.candidate(self) -> Candidate { Candidate { path: @path, term: @term } }

pub data Survey {
  max_links: Size,               // Every path of up to this many links was taken in.
  is_cut_short: Bool = false,    // Longer paths were wanted, but there were too many.
  findings: List<Finding> = [],  // One for each term, with the shortest path first.
  shortest_path: Path? = none,   // Whether or not it gives a term.
  preferred: Preferred? = none,  // If there are several terms, and the list leaves one.
}

// Takes in the paths up to the greatest length, from `min_links` to `bounds.max_links`, that can be
// searched in full. Fails if there's no such length, or if it falls short of the shortest path.
pub fn take_survey(
  family: Family,
  rulebook: Rulebook,
  speaker_id: Int,
  relative_id: Int,
  min_links: Size,
  bounds: Bounds,
  preferences: [Preference] = [],
) -> Survey {
  require speaker_id != relative_id
  require min_links <= bounds.max_links
  claim if succeeds { are_supported(result.findings, rulebook) }

  // Each path runs from the speaker to the relative, along links that a family entered.
  claim if succeeds {
    span = Span { from_id: speaker_id, to_id: relative_id, max_links: result.max_links }
    result.has_real_paths(family, span)
  }

  // No path of the stated length is left out, and no term is listed twice.
  claim if succeeds {
    span = Span { from_id: speaker_id, to_id: relative_id, max_links: result.max_links }
    every path: Path {
      if family.joins(span, path) { result.has_taken_in(rulebook, path) }
    }
  }

  claim if succeeds { are_distinct(result.findings) }
  claim if succeeds { min_links <= result.max_links <= bounds.max_links }

  // A search that was cut short says so, and is never why a learner is told that there's no path.
  claim if succeeds { result.is_cut_short == (result.max_links < bounds.max_links) }
  claim if succeeds and result.is_cut_short { result.shortest_path is not none }

  // The list chooses among all of the paths, each with every term that it gives.
  claim if succeeds {
    span = Span { from_id: speaker_id, to_id: relative_id, max_links: result.max_links }
    any given: Candidates {
      are_candidates(family, rulebook, span, given) and result.follows(preferences, given)
    }
  }

  claim if succeeds and result.preferred is some(preferred) {
    is_explained(preferred.finding, rulebook)
  }

  // Reducing a path costs far more than finding it, so first see how far the search can go.
  max_links = family.searchable_length(speaker_id, relative_id, min_links, bounds)
  var search = family.search(speaker_id, relative_id, Bounds { ..bounds, max_links })

  var survey = Survey { max_links, is_cut_short: max_links < bounds.max_links }
  var contest = Contest(preferences)
  spec span = search.span
  while search.advance() {
    invariant every path: Path {
      if family.joins(span, path) {
        search.has_ahead(path) or survey.has_taken_in(rulebook, path)
      }
    }

    invariant every one in contest.candidates {
      family.joins(span, one.path) and is_given(rulebook, one)
    }

    invariant every one: Candidate {
      if family.joins(span, one.path) and is_given(rulebook, one) {
        search.has_ahead(one.path) or contest.candidates.has(one)
      }
    }

    survey.add_path(edit contest, rulebook, search.path)
  }

  // The two are joined, or the longer search wouldn't have been too much, so "no path" would be
  // false.
  if survey.is_cut_short and survey.shortest_path is none { fail TooManyPaths {} }

  survey.findings.sort_by(finding => (finding.path.hops.size, finding.term))
  survey.preferred = if contest.winner() is some(winner) {
    survey.explain(rulebook, winner)
  } else {
    none
  }

  survey
}

fn Survey.explain(self, rulebook: Rulebook, winner: Winner) -> Preferred {
  claim result.finding.candidate() == winner.candidate and result.position == winner.position
  claim is_explained(result.finding, rulebook)

  Candidate { path, term } = winner.candidate
  found = @finding(term) else panic("a candidate's term was found")
  chart = rulebook.reduce(path)
  conclusion = chart.conclusions().first_where(step => step.term == term)
    else panic("a candidate's path gives its term")

  finding = Finding { term, path, steps: chart.explain(conclusion), path_count: found.path_count }
  Preferred { finding, position: winner.position }
}

spec fn is_given(rulebook: Rulebook, one: Candidate) -> Bool {
  kinship.supports(rulebook.rules, one.path, 0, one.path.hops.size, one.term)
}

spec fn are_candidates(family: Family, rulebook: Rulebook, span: Span, given: Candidates) -> Bool {
  every one: Candidate {
    given.all.has(one) == (family.joins(span, one.path) and is_given(rulebook, one))
  }
}

spec fn is_explained(finding: Finding, rulebook: Rulebook) -> Bool {
  kinship.explains(rulebook.rules, finding.path, finding.steps, finding.term)
}

// Whether a term is preferred exactly when the list chooses one, and it's the one that's chosen.
pub spec fn Survey.follows(self, list: [Preference], given: Candidates) -> Bool {
  (@preferred is not none) == priority.chooses(list, given.all)
    and if @preferred is some(preferred) {
      priority.is_winner(list, given.all, preferred.finding.candidate(), preferred.position)
    }
}

pub spec fn has_term(findings: [Finding], term: TermId) -> Bool {
  any finding in findings { finding.term == term }
}

spec fn are_supported(findings: [Finding], rulebook: Rulebook) -> Bool {
  every finding in findings {
    kinship.supports(rulebook.rules, finding.path, 0, finding.path.hops.size, finding.term)
      and kinship.explains(rulebook.rules, finding.path, finding.steps, finding.term)
  }
}

spec fn Survey.has_real_paths(self, family: Family, span: Span) -> Bool {
  (every finding in @findings { family.joins(span, finding.path) })
    and if @shortest_path is some(path) { family.joins(span, path) }
}

// Whether each of the path's terms is listed, and no path that was kept in its place is longer.
spec fn Survey.has_taken_in(self, rulebook: Rulebook, path: Path) -> Bool {
  @shortest_path is some(shortest) and shortest.hops.size <= path.hops.size and every term: TermId {
    if kinship.supports(rulebook.rules, path, 0, path.hops.size, term) {
      has_term_within(@findings, term, path.hops.size)
    }
  }
}

spec fn has_term_within(findings: [Finding], term: TermId, links: Size) -> Bool {
  any finding in findings { finding.term == term and finding.path.hops.size <= links }
}

spec fn are_distinct(findings: [Finding]) -> Bool {
  every j in 0..findings.size {
    every i in 0..j { findings[i].term != findings[j].term }
  }
}

fn Survey.add_path(edit self, edit contest: Contest, rulebook: Rulebook, path: Path) {
  // Each of the path's terms is added, and no other. None that was found before is lost.
  claim every term: TermId {
    has_term(@findings, term)
      == (has_term(old @findings, term)
        or kinship.supports(rulebook.rules, path, 0, path.hops.size, term))
  }

  claim contest.preferences == old contest.preferences
  claim every one: Candidate {
    contest.candidates.has(one)
      == ((old contest.candidates).has(one) or (one.path == path and is_given(rulebook, one)))
  }

  claim @has_taken_in(rulebook, path)
  claim every other: Path {
    if (old self).has_taken_in(rulebook, other) { @has_taken_in(rulebook, other) }
  }

  claim if are_distinct(old @findings) { are_distinct(@findings) }
  claim if are_supported(old @findings, rulebook) { are_supported(@findings, rulebook) }
  claim every finding in @findings {
    finding.path == path or any earlier in old @findings { earlier.path == finding.path }
  }

  claim @shortest_path == path or @shortest_path == old @shortest_path
  claim @max_links == old @max_links and @is_cut_short == old @is_cut_short

  if @shortest_path is not some(shortest) or path.hops.size < shortest.hops.size {
    @shortest_path = path
  }

  chart = rulebook.reduce(path)
  conclusions = chart.conclusions()
  contest.add_path(path, conclusions)
  for i, conclusion in conclusions {
    invariant every done in conclusions[..i] {
      has_term_within(@findings, done.term, path.hops.size)
    }

    // No term that was found before is lost, or given a longer path.
    invariant every term: TermId, links: Size {
      if has_term_within(old @findings, term, links) { has_term_within(@findings, term, links) }
    }

    term = conclusion.term
    edit known = @findings.first_where(finding => finding.term == term) else {
      @findings.push(Finding {
        term,
        path: copy path,
        steps: chart.explain(conclusion),
        path_count: 1,
      })

      continue
    }

    known.path_count += 1
    if path.hops.size < known.path.hops.size {
      known.path = copy path
      known.steps = chart.explain(conclusion)
    }
  }
}

pub fn Survey.finding(self, term: TermId) -> Finding? {
  @findings.first_where(finding => finding.term == term)
}

pub type Outcome = one_term | several_terms | preferred | settled | no_term | no_path

// What a learner is shown.
pub data Verdict {
  outcome: Outcome,
  findings: List<Finding>,
  position: Size? = none,  // These two are only for a preferred term.
  set_aside: List<TermId>? = none,
}

// `ruled` is the term that a custodian settled on, which counts only while the rules still give it.
pub fn Survey.verdict(self, ruled: TermId?) -> Verdict {
  claim (result.outcome is :settled) == (ruled is some(term) and has_term(@findings, term))
  claim if result.outcome is :settled {
    result.findings.size == 1 and result.findings[0].term == ruled
  } else if @preferred is some(preferred) {
    result.outcome is :preferred
      and result.findings == [preferred.finding]
      and result.position == preferred.position
      and result.set_aside is some(others)
      and every term: TermId {
        others.has(term) == (has_term(@findings, term) and term != preferred.finding.term)
      }
  } else {
    result.outcome is not :preferred and result.findings == @findings
  }

  claim if result.outcome is not :preferred { result.position is none and result.set_aside is none }

  // Whatever a custodian has ruled, a learner isn't taught a term that wasn't found, or left with
  // none.
  claim every finding in result.findings {
    @findings.has(finding) or finding == @preferred?.finding
  }

  claim result.findings.is_empty() == (@findings.is_empty() and @preferred is none)
  claim if result.outcome is :no_path { @shortest_path is none }

  if @findings.first_where(finding => finding.term == ruled) is some(chosen) {
    return Verdict { outcome: :settled, findings: [chosen] }
  }

  if @preferred is some(preferred) {
    Preferred { finding, position } = preferred
    set_aside = @findings.map(each => each.term).filter(term => term != finding.term)
    return Verdict { outcome: :preferred, findings: [finding], position, set_aside }
  }

  outcome: Outcome = match @findings.size {
    0 => if @shortest_path is none { :no_path } else { :no_term }
    1 => :one_term
    else => :several_terms
  }

  Verdict { outcome, findings: @findings }
}
