fn people(count: Int) -> List<Person> { List.filled_by(count, id => Person { id }) }

fn link(person_id: Int, relation: Relation, relative_id: Int) -> Link {
  Link { person_id, relation, relative_id }
}

// Returns each path as a line such as "0 parent 1 child 2", in sorted order.
fn paths(family: Family, from_id: Int, to_id: Int, bounds: Bounds) -> List<Text> {
  var lines = List<Text>()
  var search = family.search(from_id, to_id, bounds)
  while search.advance() {
    var line = "{search.path.start.id}"
    for hop in search.path.hops { line.add(" {hop.relation} {hop.person.id}") }
    lines.push(line)
  }

  lines.sorted()
}

test "a link is followed both ways, and a direct one doesn't hide a longer path" {
  family = Family(people(4), [link(0, :parent, 1), link(2, :parent, 1), link(0, :sibling, 2)])
  expect paths(family, 0, 2, Bounds { max_links: 8 }) == ["0 parent 1 child 2", "0 sibling 2"]
  expect paths(family, 0, 2, Bounds { max_links: 1 }) == ["0 sibling 2"]
  expect paths(family, 0, 3, Bounds { max_links: 8 }).is_empty()
}

test "a search that can't visit every path fails" {
  family = Family(people(3), [link(0, :parent, 1), link(2, :parent, 1), link(0, :sibling, 2)])
  expect paths(family, 0, 2, Bounds { max_links: 8, max_paths: 2 }).size == 2
  expect paths(family, 0, 2, Bounds { max_links: 8, max_paths: 1 }) fails TooManyPaths {}
  expect paths(family, 0, 2, Bounds { max_links: 8, max_tries: 2 }) fails TooManyPaths {}
}

// Tries every link from the last of `seen`, with no pruning.
fn plain_paths(links: [Link], seen: [Int], goal: Int, links_left: Int) -> List<Text> {
  here = seen[seen.size - 1]
  if here == goal { return ["{goal}"] }
  if links_left == 0 { return [] }

  var lines = List<Text>()
  for each in links {
    backward = match each.relation {
      :parent => "child"
      :child => "parent"
      :sibling | :spouse => each.relation.name
    }

    for (from, word, to) in [
      (each.person_id, each.relation.name, each.relative_id),
      (each.relative_id, backward, each.person_id),
    ] {
      if from != here or seen.has(to) { continue }
      for rest in plain_paths(links, seen + [to], goal, links_left - 1) {
        lines.push("{here} {word} {rest}")
      }
    }
  }

  lines
}

type Few = Int where 0 <= it <= 5
type Drawn = List<(Few, Relation, Few)> where it.size <= 16

test "finds the same paths as a plain search" (drawn: Drawn, max_links: Few) {
  links = drawn.map(((person_id, relation, relative_id)) => link(person_id, relation, relative_id))
  expected = plain_paths(links, [0], 1, max_links).sorted()
  expect paths(Family(people(6), links), 0, 1, Bounds { max_links }) == expected
}

// Links that are drawn at random seldom make a long path, so these are added to a line of people.
type InLine = Int where 0 <= it <= 15
type Shortcuts = List<(InLine, Relation, InLine)> where it.size <= 12
type Long = Int where 8 <= it <= 12

test "finds the same paths as a plain search, at the lengths that questions use" (
  line: [Relation; 15],
  shortcuts: Shortcuts,
  max_links: Long,
) {
  links = List.filled_by(line.size, id => link(id, line[id], id + 1))
    + shortcuts.map(((person_id, relation, relative_id)) => link(person_id, relation, relative_id))
  family = Family(people(16), links)
  for goal in 1..16 {
    found = paths(family, 0, goal, Bounds { max_links })
    expect found == plain_paths(links, [0], goal, max_links).sorted()
    expect goal > max_links or not found.is_empty()
  }
}
