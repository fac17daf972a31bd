// The route that answers "what do I call them?"
import json { Json }
import server/db
import server/http { SignedIn }
import server/verbs { Verbs }
import ./community { Community, MaxLinks }
import ./explanation { Explained, HopView }
import ./people { PersonView }
import ./survey { Outcome }

pub fn add_routes(edit router: http.Router<Text>) {
  router.read("GET /people/:speaker_id/calls/:relative_id", ask)
}

data Reach is http.Query { max_links: MaxLinks = community.usual_max_links }

data Answer is Json {
  speaker: PersonView,
  relative: PersonView,
  max_links: Int,
  outcome: Outcome,
  terms: List<Explained>,
  unnamed_path: List<HopView>? = none,  // If no path gives a term, this is the shortest.
}

fn ask(
  _: SignedIn<Text>,
  request: http.Request,
  speaker_id: Int,
  relative_id: Int,
  reach: Reach,
) -> Answer {
  known = db.snapshot(tx => Community.load(edit tx))
  request.compute(() => answer(known, speaker_id, relative_id, reach.max_links))
}

fn answer(known: Community, speaker_id: Int, relative_id: Int, max_links: MaxLinks) -> Answer {
  found = known.survey(speaker_id, relative_id, max_links)
  (outcome, directory) = (found.outcome(), known.directory())
  Answer {
    speaker: directory.person(speaker_id),
    relative: directory.person(relative_id),
    max_links,
    outcome,
    terms: found.findings.map(finding => directory.explain(finding)),
    unnamed_path: if outcome is :no_term {
      found.shortest_path.map(path => directory.path(path))
    } else {
      none
    },
  }
}
