// A plain model of choosing a term. It applies each preference in turn, and shares no code with a
// Contest.
import ./family { Path, Person, Sex }
import ./priority { Aim, Candidate, Preference, Winner }

fn plain_cost(aim: Aim, path: Path) -> Int {
  people = [path.start] + path.hops.map(hop => hop.person)
  var parents = List<Person>()
  for at, hop in path.hops {
    if hop.relation is :parent { parents.push(people[at + 1]) }
    if hop.relation is :child { parents.push(people[at]) }
  }

  match aim {
    :closest => path.hops.size
    :line(sex) => parents.size - parents.count(parent => parent.sex == sex)
    :term(_) => 0
  }
}

fn count_terms(candidates: [Candidate]) -> Int { Set.of(candidates.map(each => each.term)).size }

pub fn plain_winner(preferences: [Preference], candidates: [Candidate]) -> Winner? {
  if count_terms(candidates) < 2 { return none }

  var left = copy candidates
  var position: Size? = none
  for at, preference in preferences {
    var seen = copy left
    if preference.within is some(links) { seen.retain(each => each.path.hops.size <= links) }
    if preference.aim is :term(term) { seen.retain(each => each.term == term) }

    best = seen.map(each => plain_cost(preference.aim, each.path)).min() else continue
    left = seen.filter(each => plain_cost(preference.aim, each.path) == best)
    if position is none and count_terms(left) == 1 { position = at + 1 }
  }

  Winner { candidate: try left.min_by(each => each.path.hops.size), position: try position }
}

// Few terms and lengths are drawn, so that there are many ties.
pub type DrawnTerm = Int where 1 <= it <= 3
pub type Short = Int where 1 <= it <= 4
pub type DrawnAim = closest | line(Sex) | term(DrawnTerm)
pub type DrawnList = List<(DrawnAim, Short?)> where it.size <= 20

pub fn as_preferences(list: DrawnList) -> List<Preference> {
  list.map(((drawn, within)) => {
    aim: Aim = match drawn {
      :closest => :closest
      :line(sex) => :line(sex)
      :term(term) => :term(term)
    }

    Preference { aim, within: within.map(links => Size(links)) }
  })
}
