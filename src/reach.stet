// How far a question or a ruling is searched, and why.
//
// Both rely on `search`. It goes as far as the request's `max_links`, or if there's none, as far
// toward 8 links as it can. It never stops short of the path of the pair's standing ruling. A
// request is refused for too many paths if that can't be done.
//
// Each may also try one other length, and carries on without it if that has too many paths:
// - A short question that misses its ruling's term looks further, in case the path has grown.
// - A ruling that replaces one of over 8 links looks within 8 first, in case that's enough.
import error
import ./community { Community, MaxLinks }
import ./kinship { TermId }
import ./survey { Survey }

// This reaches a second cousin's grandchild by links to parents and children alone.
const usual_max_links: MaxLinks = 8

// A search goes as far toward `max_links` as it can, and has to get to `min_links`.
data Reach { min_links: MaxLinks, max_links: MaxLinks }

// `asked` is the request's `max_links`, and `ruled` is the length of a ruling's path.
fn Reach.new(asked: MaxLinks?, ruled: MaxLinks?) -> Reach {
  // Neither asking for shorter paths nor a crowded family may be a way around a ruling.
  claim if ruled is some(links) { result.min_links >= links }

  // A length that's asked for is never cut short.
  claim if asked is some(links) { links <= result.min_links == result.max_links }

  needed = ruled else 1
  Reach { min_links: max(asked else 1, needed), max_links: max(asked else usual_max_links, needed) }
}

// It's none if there are too many paths.
fn try_search(known: Community, speaker_id: Int, relative_id: Int, reach: Reach) -> Survey? {
  known.survey(speaker_id, relative_id, reach.min_links, reach.max_links)
}

pub fn search(
  known: Community,
  speaker_id: Int,
  relative_id: Int,
  asked: MaxLinks?,
  ruled: MaxLinks?,
) -> Survey {
  claim if fails error.Error { status: 422, reason, .. } { is_good_advice(reason, asked) }

  try_search(known, speaker_id, relative_id, Reach(asked, ruled)) else {
    advice: error.Sentence = if asked is none {
      "there are too many paths between them to search"
    } else {
      "there are too many paths, so lower max_links or leave it out"
    }

    fail error.new(422, advice, code: "too_many_paths")
  }
}

// Whether a refusal for too many paths suits the request's `max_links`. Someone who gave none and
// was told to lower it would next be told that there's no path.
pub spec fn is_good_advice(reason: Str, asked: MaxLinks?) -> Bool {
  if asked is none {
    reason == "there are too many paths between them to search"
  } else {
    reason == "there are too many paths, so lower max_links or leave it out"
  }
}

// The term of a pair's ruling, and the length of its path when it was settled.
pub data Standing { term_id: TermId, path_links: MaxLinks }

pub fn for_question(
  known: Community,
  standing: Standing?,
  speaker_id: Int,
  relative_id: Int,
  asked: MaxLinks?,
) -> Survey {
  claim if succeeds { known.is_surveyed(speaker_id, relative_id, result) }
  claim if succeeds { known.is_heeded(speaker_id, relative_id, result) }
  claim if succeeds {
    result.max_links >= max(asked else 1, standing?.path_links else 1)
  }

  claim if succeeds {
    result.is_cut_short == (asked is none and result.max_links < 8)
  }

  claim if succeeds and result.shortest_path is none { result.max_links >= (asked else 8) }
  claim if fails error.Error { status: 422, reason, .. } { is_good_advice(reason, asked) }

  found = search(known, speaker_id, relative_id, asked, standing?.path_links)
  Standing { term_id, path_links } = standing else return found
  if found.finding(term_id) is not none { return found }

  // Its path may have grown since, so look as far as a question with no `max_links` would.
  usual = Reach(none, path_links)
  if Reach(asked, path_links).max_links >= usual.max_links { return found }
  further = try_search(known, speaker_id, relative_id, usual) else return found
  grown = further.finding(term_id) else return found
  search(known, speaker_id, relative_id, asked, grown.path.hops.size)
}

// `term_id` is the term that a custodian wants to settle on, and `replaced` is the length of the
// standing ruling's path.
pub fn for_ruling(
  known: Community,
  replaced: MaxLinks?,
  speaker_id: Int,
  relative_id: Int,
  term_id: TermId,
  asked: MaxLinks?,
) -> Survey {
  // It finds any term that a question's search does.
  claim if asked is none
      and search(known, speaker_id, relative_id, none, replaced) returns usual
      and survey.has_term(usual.findings, term_id) {
    succeeds and survey.has_term(result.findings, term_id)
  }

  // A custodian who gives a length isn't held to the ruling that they're replacing.
  if asked is not none {
    return search(known, speaker_id, relative_id, asked, ruled: none)
  }

  // Going past the usual length may be slow or too much, so that's left until it's needed.
  if replaced is some(links) and links > usual_max_links {
    nearby = try_search(known, speaker_id, relative_id, Reach(usual_max_links, ruled: none))
    if nearby is some(found) and found.finding(term_id) is not none { return found }
  }

  // This is a question's search, so a custodian can settle on any term that a learner is shown.
  search(known, speaker_id, relative_id, asked: none, replaced)
}
