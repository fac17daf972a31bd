// The route that answers "what do I call them?"
import json { Json }
import server/db
import server/http { SignedIn }
import server/verbs { Verbs }
import ./community { Community, MaxLinks }
import ./explanation { Explained, HopView }
import ./people { PersonView }
import ./rulings { Ruling, RulingView }
import ./survey { Outcome, Verdict }

pub fn add_routes(edit router: http.Router<Text>) {
  // A long search goes on at a lower priority, so that it doesn't hold up short ones.
  router.with(http.Options { slow: :cut }, group => {
    group.read("GET /people/:speaker_id/calls/:relative_id", ask)
  })
}

data Reach is http.Query { max_links: MaxLinks = community.usual_max_links }

data Answer is Json {
  speaker: PersonView,
  relative: PersonView,
  max_links: Int,
  outcome: Outcome,
  terms: List<Explained>,
  unnamed_path: List<HopView>? = none,  // If no path gives a term, this is the shortest.
  ruling: RulingView? = none,
  has_lapsed_ruling: Bool,  // A custodian settled on a term that the rules no longer give.
}

fn ask(
  _: SignedIn<Text>,
  request: http.Request,
  speaker_id: Int,
  relative_id: Int,
  reach: Reach,
) -> Answer {
  (known, ruling) = db.snapshot(tx => {
    (Community.load(edit tx), rulings.find(edit tx, speaker_id, relative_id))
  })

  // Asking for shorter paths mustn't be a way around a ruling.
  max_links = max(reach.max_links, ruling?.path_links else reach.max_links)
  request.compute(() => answer(known, ruling, speaker_id, relative_id, max_links))
}

fn answer(
  known: Community,
  ruling: Ruling?,
  speaker_id: Int,
  relative_id: Int,
  max_links: MaxLinks,
) -> Answer {
  found = known.survey(speaker_id, relative_id, max_links)
  Verdict { outcome, findings } = found.verdict(ruling?.term_id)
  unnamed_path = if outcome is :no_term { found.shortest_path } else { none }

  directory = known.directory()
  Answer {
    speaker: directory.person(speaker_id),
    relative: directory.person(relative_id),
    max_links,
    outcome,
    terms: findings.map(finding => directory.explain(finding)),
    unnamed_path: unnamed_path.map(path => directory.path(path)),
    ruling: if outcome is :settled { ruling.map(each => each.view(known.screen)) } else { none },
    has_lapsed_ruling: ruling is not none and outcome is not :settled,
  }
}
