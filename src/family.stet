// The graph of people and their links, and the paths through it. It holds no names.
import json { Json }
import sql { Row }

pub type Sex = female | male
pub Sex is Json, Row

// All that a kinship rule can ask about someone.
pub data Person is Row { id: Int, sex: Sex? = none, birth_year: Int? = none }

pub table Relation | inverse: Relation {
  parent           | :child
  child            | :parent
  sibling          | :sibling
  spouse           | :spouse
}

pub Relation is Json, Row

// Says that the relative is the person's parent, child, sibling or spouse.
pub data Link is Json, Row { person_id: Int, relation: Relation, relative_id: Int }

// A chain of links. Each hop's person is the parent, child, sibling or spouse of the one before.
pub data Path { start: Person, hops: List<Hop> = [] }
pub data Hop { relation: Relation, person: Person }

// The start is at position 0, and the end at `hops.size`.
pub fn Path.person(self, position: Size) -> Person {
  require position <= @hops.size

  if position == 0 { @start } else { @hops[position - 1].person }
}

fn Path.passes(self, id: Int) -> Bool { @start.id == id or @hops.any(hop => hop.person.id == id) }

type Place = index of Family.members
type Tie { relation: Relation, relative: Place }
type Member { person: Person, ties: List<Tie> = [] }

pub type Family { members: List<Member>, places: Map<Int, Place> }

// Each link has to be between two of these people.
pub fn Family.new(people: [Person], links: [Link]) -> Family {
  var family = Family { members: people.map(person => Member { person }), places: Map() }
  for place: Place, member in family.members { family.places[member.person.id] = place }

  for link in links {
    (person, relative) = (family.place_of(link.person_id), family.place_of(link.relative_id))
    family.members[person].ties.push(Tie { relation: link.relation, relative })
    family.members[relative].ties.push(Tie { relation: link.relation.inverse, relative: person })
  }

  family
}

fn Family.place_of(self, id: Int) -> Place {
  @places.get(id) else panic("a link or a question names someone who wasn't loaded")
}

// The number of paths grows exponentially with their length, so a search has to be bounded.
pub data Bounds {
  max_links: Size,
  max_paths: Size = 200_000,
  max_tries: Size = 50_000_000,  // Links that are looked at, including those to dead ends.
}

pub data TooManyPaths {}

// Someone on the path so far, and how many of their ties have been tried.
type Stop { place: Place, tried: Size = 0 }

// Calls `visit` with every path from one person to another that has at most `max_links` links and
// passes through nobody twice. Fails if the other bounds don't allow all of them to be visited.
pub fn Family.each_path(self, from_id: Int, to_id: Int, bounds: Bounds, visit: fn(Path)) {
  require from_id != to_id

  (start, goal) = (@place_of(from_id), @place_of(to_id))
  distances = @distances_to(goal, bounds.max_links)
  var path = Path { start: @members[start].person }
  var stops: List<Stop> = [Stop { place: start }]
  var paths = 0, tries = 0
  while not stops.is_empty() {
    edit stop = stops[stops.size - 1]
    tie = @members[stop.place].ties.get(stop.tried) else {
      _ = (stops.pop(), path.hops.pop())
      continue
    }

    stop.tried += 1
    tries += 1
    if tries > bounds.max_tries { fail TooManyPaths {} }

    distance = distances[tie.relative] else continue
    person = @members[tie.relative].person
    if path.hops.size + 1 + distance > bounds.max_links or path.passes(person.id) { continue }

    path.hops.push(Hop { relation: tie.relation, person })
    if tie.relative != goal {
      stops.push(Stop { place: tie.relative })
      continue
    }

    paths += 1
    if paths > bounds.max_paths { fail TooManyPaths {} }
    visit(path)
    _ = path.hops.pop()
  }
}

// The greatest length, from `min_links` to `bounds.max_links`, at which `each_path` can visit every
// path. Fails if there's none.
pub fn Family.searchable_length(
  self,
  from_id: Int,
  to_id: Int,
  min_links: Size,
  bounds: Bounds,
) -> Size {
  require from_id != to_id
  claim if succeeds { min_links <= result <= bounds.max_links }

  // Most searches fit at the full length, and so are only made once.
  for max_links in reverse min_links..=bounds.max_links {
    @each_path(from_id, to_id, Bounds { ..bounds, max_links }, _ => {}) catch TooManyPaths(_) {
      continue
    }

    return max_links
  }

  fail TooManyPaths {}
}

// How many links each person is from the goal, or none if that's more than `max_links`.
fn Family.distances_to(self, goal: Place, max_links: Size) -> SideTable<Place, Int?> {
  var distances = SideTable<Place, Int?>.filled(@members, none)
  distances[goal] = 0

  var frontier: List<Place> = [goal]
  for distance in 1..=max_links {
    var reached = List<Place>()
    for place in frontier {
      for tie in @members[place].ties {
        if distances[tie.relative] is not none { continue }
        distances[tie.relative] = distance
        reached.push(tie.relative)
      }
    }

    frontier = reached
  }

  distances
}
