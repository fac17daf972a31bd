// The route that answers "what do I call them?"
import json { Json }
import server/db
import server/http { SignedIn }
import server/verbs { Verbs }
import ./community { Community, MaxLinks, Reach }
import ./explanation { Explained, HopView }
import ./people { PersonView }
import ./rulings { Ruling, RulingView }
import ./survey { Outcome, Verdict }

pub fn add_routes(edit router: http.Router<Text>) {
  // A long search goes on at a lower priority, so that it doesn't hold up short ones.
  router.with(http.Options { slow: :cut }, group => {
    group.read("GET /people/:speaker_id/calls/:relative_id", ask)
  })
}

data Asked { max_links: MaxLinks? }
Asked is http.Query { null_is_none = false }

data Answer is Json {
  speaker: PersonView,
  relative: PersonView,
  max_links: Int,
  // There were too many longer paths to search, and they might give other terms.
  is_cut_short: Bool,
  outcome: Outcome,
  terms: List<Explained>,
  unnamed_path: List<HopView>? = none,  // If no path gives a term, this is the shortest.
  ruling: RulingView? = none,
  has_lapsed_ruling: Bool,  // A custodian settled on a term that the rules no longer give.
}

fn ask(
  _: SignedIn<Text>,
  request: http.Request,
  speaker_id: Int,
  relative_id: Int,
  asked: Asked,
) -> Answer {
  (known, ruling) = db.snapshot(tx => {
    (Community.load(edit tx), rulings.find(edit tx, speaker_id, relative_id))
  })

  reach = Reach(asked.max_links, ruling?.path_links)
  request.compute(() => answer(known, ruling, speaker_id, relative_id, reach))
}

fn answer(
  known: Community,
  ruling: Ruling?,
  speaker_id: Int,
  relative_id: Int,
  reach: Reach,
) -> Answer {
  found = known.survey(speaker_id, relative_id, reach)
  Verdict { outcome, findings } = found.verdict(ruling?.term_id)
  unnamed_path = if outcome is :no_term { found.shortest_path } else { none }

  directory = known.directory()
  Answer {
    speaker: directory.person(speaker_id),
    relative: directory.person(relative_id),
    max_links: found.max_links,
    is_cut_short: found.is_cut_short,
    outcome,
    terms: findings.map(finding => directory.explain(finding)),
    unnamed_path: unnamed_path.map(path => directory.path(path)),
    ruling: if outcome is :settled { ruling.map(each => each.view(known.screen)) } else { none },
    has_lapsed_ruling: ruling is not none and outcome is not :settled,
  }
}
