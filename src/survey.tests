import ./family { Link, Person }
import ./kinship { Rule }

const mother = 1
const child = 2
const sibling = 3
const cousin = 4

// 0 and 1 are siblings by a link of their own and through 2. They're cousins through 3 and 4, and
// again through 3 and 5.
fn tangled_family() -> Family {
  Family(List.filled_by(7, id => Person { id }), [
    Link { person_id: 0, relation: :parent, relative_id: 3 },
    Link { person_id: 3, relation: :sibling, relative_id: 4 },
    Link { person_id: 4, relation: :child, relative_id: 1 },
    Link { person_id: 3, relation: :sibling, relative_id: 5 },
    Link { person_id: 5, relation: :child, relative_id: 1 },
    Link { person_id: 0, relation: :parent, relative_id: 2 },
    Link { person_id: 1, relation: :parent, relative_id: 2 },
    Link { person_id: 0, relation: :sibling, relative_id: 1 },
  ])
}

fn rules() -> List<Rule> {
  aunt = 5
  [
    Rule { id: 1, form: :link(:parent, mother) },
    Rule { id: 2, form: :link(:child, child) },
    Rule { id: 3, form: :link(:sibling, sibling) },
    Rule { id: 4, form: :combine(mother, child, sibling) },
    Rule { id: 5, form: :combine(mother, sibling, aunt) },
    Rule { id: 6, form: :combine(aunt, child, cousin) },
  ]
}

const bounds = Bounds { max_links: 8 }

test "each term is found once, with its shortest path and a count of all that give it" {
  survey = take_survey(tangled_family(), Rulebook(rules()), 0, 1, bounds)
  expect survey.findings.map(
    each => (each.term, each.path.hops.size, each.steps.size, each.path_count)
  ) == [(sibling, 1, 1, 2), (cousin, 3, 5, 2)]
}

test "a path that gives no term is told apart from no path" {
  unnamed = take_survey(tangled_family(), Rulebook([]), 0, 1, bounds)
  expect unnamed.findings.is_empty() and unnamed.shortest_path?.hops.size == 1
  expect take_survey(tangled_family(), Rulebook(rules()), 0, 6, bounds) == Survey {}
}
