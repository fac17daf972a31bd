// The graph of people and their links, and the paths through it. It holds no names.
part search, search_proof

import json { Json }
import sql { Row }

pub type Sex = female | male
pub Sex is Json, Row

// All that a kinship rule can ask about someone.
pub data Person is Row { id: Int, sex: Sex? = none, birth_year: Int? = none }

pub table Relation | inverse: Relation {
  parent           | :child
  child            | :parent
  sibling          | :sibling
  spouse           | :spouse
}

pub Relation is Json, Row

// Says that the relative is the person's parent, child, sibling or spouse.
pub data Link is Json, Row { person_id: Int, relation: Relation, relative_id: Int }

// A chain of links. Each hop's person is the parent, child, sibling or spouse of the one before.
pub data Path { start: Person, hops: List<Hop> = [] }
pub data Hop { relation: Relation, person: Person }

// The start is at position 0, and the end at `hops.size`.
pub fn Path.person(self, position: Size) -> Person {
  require position <= @hops.size

  if position == 0 { @start } else { @hops[position - 1].person }
}

fn Path.passes(self, id: Int) -> Bool { @start.id == id or @hops.any(hop => hop.person.id == id) }

// ## What a path is
// This is the definition that a `Search` is proved to follow.

// Whether a family entered this link, from either end.
pub spec fn is_linked(links: [Link], person_id: Int, relation: Relation, relative_id: Int) -> Bool {
  backward: Relation = match relation {
    :parent => :child
    :child => :parent
    :sibling | :spouse => relation
  }

  links.has(Link { person_id, relation, relative_id })
    or links.has(Link { person_id: relative_id, relation: backward, relative_id: person_id })
}

// Whether the path has only these people, follows only these links, and meets nobody twice.
pub spec fn is_path(people: [Person], links: [Link], path: Path) -> Bool {
  people.has(path.start) and every i, hop in path.hops {
    people.has(hop.person)
      and is_linked(links, path.person(i).id, hop.relation, hop.person.id)
      and hop.person.id != path.start.id
      and every j in 0..i { path.hops[j].person.id != hop.person.id }
  }
}

// The two people whom a path has to join, and how long it may be.
pub data Span { from_id: Int, to_id: Int, max_links: Size }

pub spec fn is_path_for(people: [Person], links: [Link], span: Span, path: Path) -> Bool {
  is_path(people, links, path)
    and 1 <= path.hops.size <= span.max_links
    and path.start.id == span.from_id
    and path.hops[path.hops.size - 1].person.id == span.to_id
}

// ## The graph

type Place = index of Family.members
type Tie { relation: Relation, relative: Place }
type Member { person: Person, ties: List<Tie> = [] }

pub type Family {
  pub readonly people: ProofOnly<List<Person>>,
  pub readonly links: ProofOnly<List<Link>>,
  members: List<Member>,
  places: Map<Int, Place>,
}
  claim are_members(@members, @people) and are_places(@places, @members)
  claim are_tied(@members, @links) and has_all_ties(@members, @places, @links)

spec fn are_members(members: [Member], people: [Person]) -> Bool {
  members.size == people.size and every i, member in members { member.person == people[i] }
}

spec fn are_places(places: Map<Int, Place>, members: [Member]) -> Bool {
  every id, place in places {
    Int(place) < members.size and members[Int(place)].person.id == id
  }
    and every i, member in members {
      places.get(member.person.id) is some(place) and Int(place) == i
    }
}

spec fn are_tied(members: [Member], links: [Link]) -> Bool {
  every member in members {
    every tie in member.ties {
      Int(tie.relative) < members.size
        and is_linked(links, member.person.id, tie.relation, members[Int(tie.relative)].person.id)
    }
  }
}

spec fn has_all_ties(members: [Member], places: Map<Int, Place>, links: [Link]) -> Bool {
  every link in links {
    has_tie(members, places, link.person_id, link.relation, link.relative_id)
      and has_tie(members, places, link.relative_id, link.relation.inverse, link.person_id)
  }
}

spec fn has_tie(
  members: [Member],
  places: Map<Int, Place>,
  person_id: Int,
  relation: Relation,
  relative_id: Int,
) -> Bool {
  places.get(person_id) is some(place)
    and places.get(relative_id) is some(relative)
    and members.get(Int(place)) is some(member)
    and member.ties.has(Tie { relation, relative })
}

// Each person has to have an id of their own, and each link has to be between two of them.
pub fn Family.new(people: [Person], links: [Link]) -> Family {
  claim result.people == people and result.links == links

  var members = people.map(person => Member { person })
  var places = Map<Int, Place>()
  for at, member in members {
    invariant are_places(places, members[..at])

    if places.put(member.person.id, Place(at)) is not none { panic("two people have one id") }
  }

  for at, link in links {
    invariant are_members(members, people) and are_places(places, members)
    invariant are_tied(members, links) and has_all_ties(members, places, links[..at])

    (person, relative) = (place_of(places, link.person_id), place_of(places, link.relative_id))
    members[Int(person)].ties.push(Tie { relation: link.relation, relative })
    members[Int(relative)].ties.push(Tie { relation: link.relation.inverse, relative: person })
  }

  Family { people: proof_only(people), links: proof_only(links), members, places }
}

fn place_of(places: Map<Int, Place>, id: Int) -> Place {
  places.get(id) else panic("a link or a question names someone who wasn't loaded")
}

pub spec fn Family.joins(self, span: Span, path: Path) -> Bool {
  is_path_for(@people, @links, span, path)
}
