import ./family { Hop, Person, Relation }
import ./priority_model { DrawnList, DrawnTerm, as_preferences, plain_winner }

fn winner_of(preferences: [Preference], paths: [(Path, List<TermId>)]) -> Winner? {
  var contest = Contest(preferences)
  for (path, terms) in paths {
    conclusions =
      terms.map(term => Step { from: 0, to: 1, term, rule_id: 0, basis: :link(:parent) })
    contest.add_path(path, conclusions)
  }

  contest.winner()
}

fn path_of(start: Sex?, hops: [(Relation, Sex?)]) -> Path {
  Path {
    start: Person { id: 0, sex: start },
    hops: hops.map(((relation, sex)) => Hop { relation, person: Person { id: 0, sex } }),
  }
}

test "a line goes by the parent's sex in either direction, and a missing sex counts against it" {
  mothers = [Preference { aim: :line(:female) }]
  by_marriage = path_of(:male, [(:spouse, none), (:sibling, :male)])
  for (path, is_on_line) in [
    (path_of(:male, [(:parent, :female)]), true),
    (path_of(:female, [(:parent, :male)]), false),
    (path_of(:female, [(:parent, none)]), false),
    (path_of(:female, [(:child, :male)]), true),
    (path_of(:male, [(:child, :female)]), false),
    (path_of(none, [(:child, :female)]), false),
  ] {
    winner = winner_of(mothers, [(path, [1]), (by_marriage, [2])])
    expect winner?.candidate.term == if is_on_line { none } else { 2 }
  }
}

type DrawnHops = List<(Relation, Sex?)> where 1 <= it.size <= 4
type DrawnTerms = List<DrawnTerm> where it.size <= 2
type DrawnPaths = List<(DrawnHops, DrawnTerms)> where it.size <= 12

fn as_paths(start: Sex?, drawn: DrawnPaths) -> List<(Path, List<TermId>)> {
  drawn.map(((hops, terms)) => (path_of(start, hops), terms.map(term => Int(term))))
}

test "a contest comes out as applying each preference in turn does" (
  list: DrawnList,
  start: Sex?,
  drawn: DrawnPaths,
) {
  (preferences, paths) = (as_preferences(list), as_paths(start, drawn))
  candidates = paths.flat_map(((path, terms)) => terms.map(term => Candidate { path, term }))
  for from in 0..=preferences.size {
    for to in from..=preferences.size {
      part = preferences[from..to]
      expect winner_of(part, paths) == plain_winner(part, candidates)
    }
  }
}

test "the order of the paths and of their terms doesn't change which term comes first" (
  list: DrawnList,
  start: Sex?,
  drawn: DrawnPaths,
) {
  (preferences, paths) = (as_preferences(list), as_paths(start, drawn))
  backward = paths.reversed().map(((path, terms)) => (path, terms.reversed()))
  for size in 0..=preferences.size {
    (one, other) = (winner_of(preferences[..size], paths), winner_of(preferences[..size], backward))
    expect one?.candidate.term == other?.candidate.term and one?.position == other?.position
  }
}
