// The route that answers "what do I call them?"
import error
import format { Flat }
import json { Json }
import server/db
import server/http { SignedIn }
import server/verbs { Verbs }
import ./community { Community, MaxLinks }
import ./explanation { Explained, HopView }
import ./family { Path, Span }
import ./kinship { TermId }
import ./people { PersonView }
import ./preferences { PreferenceView }
import ./reach
import ./rulings { Choice, Ruling, RulingView }
import ./survey { Finding, Outcome, Verdict }
import ./terms { TermView }

pub fn add_routes(edit router: http.Router<Text>) {
  // A long search goes on at a lower priority, so that it doesn't hold up short ones.
  router.with(http.Options { slow: :cut }, group => {
    group.read("GET /people/:speaker_id/calls/:relative_id", ask)
  })
}

data Asked { max_links: MaxLinks? }
Asked is http.Query { null_is_none = false }

pub data Answer is Json {
  speaker: PersonView,
  relative: PersonView,
  max_links: Size,
  // There were too many longer paths to search, and they might give other terms.
  is_cut_short: Bool,
  outcome: Outcome,
  terms: List<Explained>,
  unnamed_path: List<HopView>? = none,  // If no path gives a term, this is the shortest.
  preference: Reason? = none,
  set_aside: List<TermView>? = none,  // The terms that weren't preferred.
  ruling: RulingView? = none,
  has_lapsed_ruling: Bool,  // A custodian settled on a term that the rules no longer give.
}

// The first preference after which only one term was left. Its position counts from 1.
pub data Reason is Json { position: Size, entry: Flat<PreferenceView> }

spec fn Answer.span(self) -> Span {
  Span { from_id: @speaker.id, to_id: @relative.id, max_links: @max_links }
}

// Whether the term is one of its `terms`, or is set aside.
pub spec fn Answer.has_term(self, term: TermId) -> Bool {
  (any shown in @terms { shown.term.id == term })
    or (@set_aside is some(others) and any other in others { other.id == term })
}

fn ask(
  _: SignedIn<Text>,
  request: http.Request,
  speaker_id: Int,
  relative_id: Int,
  asked: Asked,
) -> Answer {
  (known, ruling) = db.snapshot(tx => {
    (Community.load(edit tx), rulings.find(edit tx, speaker_id, relative_id))
  })

  request.compute(() => answer(known, ruling, speaker_id, relative_id, asked.max_links))
}

pub fn answer(
  known: Community,
  ruling: Ruling?,
  speaker_id: Int,
  relative_id: Int,
  asked: MaxLinks?,
) -> Answer {
  claim if succeeds {
    result.speaker.id == speaker_id and result.relative.id == relative_id
  }

  // Each term comes with the shortest path that gives it, and with steps that justify it. A
  // preferred term's path is the list's choice, which is claimed below.
  claim if succeeds and result.outcome is not :preferred {
    every shown in result.terms {
      any finding: Finding {
        shown.shows(finding) and known.bears_out(result.span(), finding)
      }
    }
  }

  // It's spelled as it was loaded, unless that mentions a withheld name.
  claim if succeeds {
    every shown in result.terms { shown.term.is_spelled_from(known.terms, known.screen) }
  }

  claim if succeeds and result.set_aside is some(others) {
    every other in others { other.is_spelled_from(known.terms, known.screen) }
  }

  // A ruling settles the matter exactly when a path gives its term. Otherwise no term is left out.
  claim if succeeds {
    (result.outcome is :settled)
      == (ruling is some(ruled)
        and any path: Path { known.gives(result.span(), path, ruled.term_id) })
  }

  claim if succeeds and result.outcome is :settled {
    result.terms.size == 1 and result.terms[0].term.id == ruling?.term_id
  }

  claim if succeeds and result.outcome is not :settled {
    every path: Path, term: TermId {
      if known.gives(result.span(), path, term) { result.has_term(term) }
    }
  }

  // Failing a ruling, a term is preferred exactly when the list chooses one among all of the paths.
  claim if succeeds and result.outcome is not :settled {
    known.decides(result.span(), result.outcome is :preferred)
  }

  // It's the only term, and comes with the path that the list left and steps that justify it.
  claim if succeeds and result.outcome is :preferred {
    result.terms.size == 1 and result.preference is some(reason) and any finding: Finding {
      result.terms[0].shows(finding)
        and known.justifies(result.span(), finding)
        and known.prefers(result.span(), finding, reason.position)
    }
  }

  claim if succeeds and result.preference is some(reason) {
    known.preferences.get(reason.position - 1) is some(saved)
      and saved.is_shown_as(reason.entry.value, known.screen)
  }

  // Only other terms that a path gives are set aside, and only when one is preferred.
  claim if succeeds and result.set_aside is some(others) {
    every other in others {
      other.id != result.terms[0].term.id
        and any path: Path { known.gives(result.span(), path, other.id) }
    }
  }

  claim if succeeds {
    (result.outcome is :preferred) == (result.set_aside is not none)
      and (result.outcome is :preferred) == (result.preference is not none)
  }

  // Nobody is told that there's no path if there's one of the length that they asked for.
  claim if succeeds and result.outcome is :no_path {
    result.max_links >= (asked else 8) and not any path: Path { known.joins(result.span(), path) }
  }

  // The search reaches a length that was asked for and a ruling's path, and says if it's short
  // of 8.
  claim if succeeds {
    result.max_links >= max(asked else 1, ruling?.path_links else 1)
  }

  claim if succeeds {
    result.is_cut_short == (asked is none and result.max_links < 8)
  }

  claim if fails error.Error { status: 422, reason, .. } { reach.is_good_advice(reason, asked) }

  found =
    reach.for_question(known, ruling.map(each => each.standing()), speaker_id, relative_id, asked)
  Verdict { outcome, findings, position, set_aside } = found.verdict(ruling?.term_id)
  spec span = Span { from_id: speaker_id, to_id: relative_id, max_links: found.max_links }
  prove if outcome is not :preferred {
    every finding in findings { known.bears_out(span, finding) }
  }

  prove every term: TermId {
    survey.has_term(found.findings, term) == any path: Path { known.gives(span, path, term) }
  }

  unnamed_path = if outcome is :no_term { found.shortest_path } else { none }

  directory = known.directory()
  terms = findings.map(finding => directory.explain(finding))
  prove every shown in terms { shown.term.is_spelled_from(known.terms, known.screen) }
  Answer {
    speaker: directory.person(speaker_id),
    relative: directory.person(relative_id),
    max_links: found.max_links,
    is_cut_short: found.is_cut_short,
    outcome,
    terms,
    unnamed_path: unnamed_path.map(path => directory.path(path)),
    preference: position.map(each => reason_at(known, each)),
    set_aside: set_aside.map(ids => directory.term_views(ids)),
    ruling: if outcome is :settled { ruling.map(each => each.view(known.screen)) } else { none },
    has_lapsed_ruling: ruling is not none and outcome is not :settled,
  }
}

fn reason_at(known: Community, position: Size) -> Reason {
  claim result.position == position
  claim known.preferences.get(position - 1) is some(saved)
    and saved.is_shown_as(result.entry.value, known.screen)

  Reason { position, entry: Flat(known.preferences[position - 1].view(known.screen)) }
}

// With no `max_links`, a custodian can settle on any term that a learner is shown, even one that's
// set aside.
pub proof fn a_ruling_may_choose_any_term_shown(
  known: Community,
  ruling: Ruling?,
  speaker_id: Int,
  relative_id: Int,
  choice: Choice,
) {
  spec is_shown = choice.max_links is none
    and answer(known, ruling, speaker_id, relative_id, none) returns usual
    and usual.has_term(choice.term_id)

  claim if is_shown {
    not (rulings.find_choice(known, ruling, speaker_id, relative_id, choice) fails)
  }

  claim if is_shown
      and rulings.find_choice(known, ruling, speaker_id, relative_id, choice) returns support {
    support is :given(_)
  }

  // A question with no `max_links` takes all of its terms from one search, which a ruling repeats.
  prove if is_shown {
    reach.search(known, speaker_id, relative_id, none, ruling?.path_links) returns found
      and survey.has_term(found.findings, choice.term_id)
  }
}

// No `max_links` is a way around a ruling, even if its path has grown since it was settled.
pub proof fn a_ruling_holds_at_any_max_links(
  known: Community,
  ruling: Ruling,
  speaker_id: Int,
  relative_id: Int,
  asked: MaxLinks,
) {
  claim if answer(known, ruling, speaker_id, relative_id, none) returns usual
      and usual.outcome is :settled
      and answer(known, ruling, speaker_id, relative_id, asked) returns other {
    other.outcome is :settled and not other.has_lapsed_ruling
  }
}
