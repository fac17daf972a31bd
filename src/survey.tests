import ./family { Link, Person, Relation, TooManyPaths }
import ./kinship { Rule }

const mother = 1
const child = 2
const sibling = 3
const cousin = 4

// 0 and 1 are siblings by a link of their own and through 2. They're cousins through 3 and 4, and
// again through 3 and 5.
fn tangled_family() -> Family {
  Family(List.filled_by(7, id => Person { id }), [
    Link { person_id: 0, relation: :parent, relative_id: 3 },
    Link { person_id: 3, relation: :sibling, relative_id: 4 },
    Link { person_id: 4, relation: :child, relative_id: 1 },
    Link { person_id: 3, relation: :sibling, relative_id: 5 },
    Link { person_id: 5, relation: :child, relative_id: 1 },
    Link { person_id: 0, relation: :parent, relative_id: 2 },
    Link { person_id: 1, relation: :parent, relative_id: 2 },
    Link { person_id: 0, relation: :sibling, relative_id: 1 },
  ])
}

fn rules() -> List<Rule> {
  aunt = 5
  [
    Rule { id: 1, form: :link(:parent, mother) },
    Rule { id: 2, form: :link(:child, child) },
    Rule { id: 3, form: :link(:sibling, sibling) },
    Rule { id: 4, form: :combine(mother, child, sibling) },
    Rule { id: 5, form: :combine(mother, sibling, aunt) },
    Rule { id: 6, form: :combine(aunt, child, cousin) },
  ]
}

const bounds = Bounds { max_links: 8 }

test "each term is found once, with its shortest path and a count of all that give it" {
  survey = take_survey(tangled_family(), Rulebook(rules()), 0, 1, 8, bounds)
  expect survey.findings.map(
    each => (each.term, each.path.hops.size, each.steps.size, each.path_count)
  ) == [(sibling, 1, 1, 2), (cousin, 3, 5, 2)]
}

test "a path that gives no term is told apart from no path" {
  unnamed = take_survey(tangled_family(), Rulebook([]), 0, 1, 8, bounds)
  expect unnamed.findings.is_empty() and unnamed.shortest_path?.hops.size == 1
  expect take_survey(tangled_family(), Rulebook(rules()), 0, 6, 8, bounds)
    == Survey { max_links: 8 }
}

fn try_survey(family: Family, min_links: Size, limits: Bounds) -> Survey? {
  take_survey(family, Rulebook(rules()), 0, 1, min_links, limits) catch TooManyPaths(_) { none }
}

type Few = Int where 0 <= it <= 6
type Drawn = List<(Few, Relation, Few)> where it.size <= 20

// Each family is tried under limits that range from refusing every search to allowing them all.
test "a survey goes as far as the limits allow, and fails only if that isn't far enough" (
  drawn: Drawn,
  one: Few,
  other: Few,
) {
  links =
    drawn.map(((person_id, relation, relative_id)) => Link { person_id, relation, relative_id })
  family = Family(List.filled_by(7, id => Person { id }), links)
  (min_links, max_links) = (min(one, other), max(one, other))
  whole = take_survey(family, Rulebook([]), 0, 1, max_links, Bounds { max_links })
  needed = max(min_links, whole.shortest_path?.hops.size else 0)

  for max_paths in [0, 1, 2, 4, 16, 200_000] {
    for max_tries in [4, 16, 64, 50_000_000] {
      limits = Bounds { max_links, max_paths, max_tries }

      // It's the answer that a learner would get by trying each `max_links` in turn.
      var expected: Survey? = none
      for length in needed..=max_links {
        exact = try_survey(family, length, Bounds { ..limits, max_links: length }) else continue
        expected = Survey { ..exact, is_cut_short: length < max_links }
      }

      expect try_survey(family, min_links, limits) == expected
    }
  }
}
