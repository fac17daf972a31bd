import ./family { Hop }

const mother = 1
const sister = 2
const grandmother = 3
const little_sister = 4

fn numbered(rules: [(Form, Conditions)]) -> List<Rule> {
  List.filled_by(rules.size, id => Rule { id, form: rules[id].0, when: rules[id].1 })
}

fn path_of(start: Person, hops: [(Relation, Person)]) -> Path {
  Path { start, hops: hops.map(((relation, person)) => Hop { relation, person }) }
}

fn terms_of(rules: [Rule], path: Path) -> List<TermId> {
  Rulebook(rules).reduce(path).conclusions().map(step => step.term).sorted()
}

const always = Conditions {}
const if_female = Conditions { relative_sex: :female }
const woman = Person { id: 0, sex: :female }
const man = Person { id: 0, sex: :male }
const unknown = Person { id: 0 }

fn sister_rules() -> List<Rule> {
  numbered([
    (:link(:parent, mother), if_female),
    (:link(:sibling, sister), if_female),
    (:same_term(sister), Conditions { via_sex: :female }),
  ])
}

test "a woman's sister takes her term, and nobody's sex is guessed" {
  expect terms_of(sister_rules(), path_of(man, [(:parent, woman), (:sibling, woman)])) == [mother]
  expect terms_of(sister_rules(), path_of(man, [(:parent, woman), (:sibling, man)])).is_empty()
  expect terms_of(sister_rules(), path_of(man, [(:parent, woman), (:sibling, unknown)])).is_empty()
}

test "a rule for a pair of terms replaces same_term, even where its conditions don't hold" {
  younger = Conditions { relative_age: :younger }
  rules =
    sister_rules() + [Rule { id: 9, form: :combine(sister, sister, little_sister), when: younger }]
  me = Person { id: 0, birth_year: 2000 }
  for (birth_year, expected) in [(some(2001), 1), (some(2000), 0), (some(1999), 0), (none, 0)] {
    path = path_of(me, [(:sibling, woman), (:sibling, Person { ..woman, birth_year })])
    expect terms_of(rules, path) == List.filled(expected, little_sister)
  }
}

test "the end of a path can be reduced before its start" {
  daughter = 5
  rules = sister_rules() + [
    Rule { id: 8, form: :link(:child, daughter), when: if_female },
    Rule { id: 9, form: :combine(mother, daughter, sister) },
  ]
  chart =
    Rulebook(rules).reduce(path_of(man, [(:parent, woman), (:parent, woman), (:child, woman)]))
  expect chart.conclusions().size == 1
  expect chart.explain(chart.conclusions()[0]).map(step => (step.from, step.to, step.term))
    == [(0, 1, mother), (1, 2, mother), (2, 3, daughter), (1, 3, sister), (0, 3, mother)]
}

test "rules that overlap give both terms" {
  rules = numbered([(:link(:parent, mother), always), (:link(:parent, grandmother), if_female)])
  expect terms_of(rules, path_of(man, [(:parent, woman)])) == [mother, grandmother]
}

// ## Generated rules and paths
// Few terms, relations and years are drawn, and most rules have no conditions, so that they apply.

type Three = Int where 0 <= it <= 2
type DrawnForm = link(Relation, Three) | combine(Three, Three, Three) | same_term(Three)
type DrawnWhen = always | anyway | only(Conditions)
data DrawnPerson { sex: Sex?, birth_year: Three? }
type DrawnHops = List<(Relation, DrawnPerson)> where 1 <= it.size <= 5

fn drawn_rules(link_terms: [Three; 4], drawn: [(DrawnForm, DrawnWhen)]) -> List<Rule> {
  var rules = Relation.all.map(each => (Form.link(each, link_terms[Int(each)]), always))
  for (drawn_form, when) in drawn {
    form: Form = match drawn_form {
      :link(relation, gives) => :link(relation, gives)
      :combine(first, second, gives) => :combine(first, second, gives)
      :same_term(second) => :same_term(second)
    }

    rules.push((form, if when is :only(conditions) { conditions } else { always }))
  }

  numbered(rules)
}

fn DrawnPerson.person(self) -> Person { Person { id: 0, sex: @sex, birth_year: @birth_year } }

test "each step of an explanation follows by its rule from a link or from earlier steps" (
  link_terms: [Three; 4],
  drawn: List<(DrawnForm, DrawnWhen)>,
  start: DrawnPerson,
  hops: DrawnHops,
) {
  rules = drawn_rules(link_terms, drawn)
  path = path_of(start.person(), hops.map(((relation, each)) => (relation, each.person())))
  chart = Rulebook(rules).reduce(path)
  for conclusion in chart.conclusions() {
    steps = chart.explain(conclusion)
    expect steps.last() == conclusion and conclusion.from == 0 and conclusion.to == hops.size

    var shown = Set<(Int, Int, TermId)>()
    for step in steps {
      rule = rules[step.rule_id]
      (speaker, relative) = (path.person(step.from), path.person(step.to))
      match step.basis {
        :link(relation) => {
          expect step.to == step.from + 1 and relation == hops[step.from].0
          expect rule.form == :link(relation, step.term) and rule.when.hold(speaker, none, relative)
        }
        :terms(first, via, second) => {
          expect shown.has((step.from, via, first)) and shown.has((via, step.to, second))
          expect rule.when.hold(speaker, path.person(via), relative)
          expect rule.form == :combine(first, second, step.term)
            or (rule.form == :same_term(second) and step.term == first)
        }
      }

      shown.add((step.from, step.to, step.term))
    }
  }
}
