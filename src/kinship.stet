// The custodians' rules, and how they reduce one path to terms. A term is only an id here.
//
// Nothing about kinship is built in. Even that a mother's son is a brother has to be a rule.
import json { Json }
import sql { Row }
import ./family { Path, Person, Relation, Sex }

// ## Rules

pub type TermId = Int

pub type Form =
  // Your parent, child, sibling or spouse is called `gives`.
  | link(relation: Relation, gives: TermId)
  // Whoever your `first` calls `second`, you call `gives`.
  | combine(first: TermId, second: TermId, gives: TermId)
  // Whoever a relative calls `second` takes that relative's term. To make an exception, write a
  // `combine` rule for that pair of terms, which replaces this one for the pair.
  | same_term(second: TermId)

pub type Age = older | younger
pub Age is Json, Row

// A rule applies only if all of these are known to hold. `via` is the relative in the middle of a
// `combine` or a `same_term`, and the age is compared with the speaker's.
pub data Conditions is Json, Row {
  speaker_sex: Sex? = none,
  via_sex: Sex? = none,
  relative_sex: Sex? = none,
  relative_age: Age? = none,
}

pub data Rule { id: Int, form: Form, when: Conditions = Conditions {} }

fn Conditions.hold(self, speaker: Person, via: Person?, relative: Person) -> Bool {
  (@speaker_sex is none or @speaker_sex == speaker.sex)
    and (@via_sex is none or @via_sex == via?.sex)
    and (@relative_sex is none or @relative_sex == relative.sex)
    and (@relative_age is none or @relative_age == age_of(relative, speaker))
}

// It's none if a year is missing, or if both were born in the same year.
fn age_of(relative: Person, speaker: Person) -> Age? {
  (theirs, own) = (try relative.birth_year, try speaker.birth_year)
  if theirs < own { :older } else if theirs > own { :younger } else { none }
}

// What a rule looks for.
type Pattern = link(Relation) | pair(first: TermId, second: TermId) | any_then(second: TermId)

fn Rule.pattern(self) -> Pattern {
  match @form {
    :link(relation, _) => :link(relation)
    :combine(first, second, _) => :pair(first, second)
    :same_term(second) => :any_then(second)
  }
}

pub type Rulebook { by_pattern: Map<Pattern, List<Rule>> }

pub fn Rulebook.new(rules: [Rule]) -> Rulebook {
  var by_pattern = Map<Pattern, List<Rule>>()
  for rule in rules { by_pattern.get_or_insert(rule.pattern(), []).push(rule) }
  Rulebook { by_pattern }
}

fn Rulebook.for_link(self, relation: Relation) -> [Rule] {
  @by_pattern.get(:link(relation)) else []
}

fn Rulebook.for_pair(self, first: TermId, second: TermId) -> [Rule] {
  @by_pattern.get(:pair(first, second)) else @by_pattern.get(:any_then(second)) else []
}

// ## Reducing a path

// Says that the person at position `from` of a path calls the one at `to` by this term, and why.
pub data Step { from: Size, to: Size, term: TermId, rule_id: Int, basis: Basis }
pub type Basis = link(Relation) | terms(first: TermId, via: Size, second: TermId)

// For each stretch of a path, one step for each term that it reduces to.
pub type Chart { links: Size, steps: Map<(Size, Size), List<Step>> }

// Tries every way of splitting the path, shortest stretches first. Working from the left wouldn't
// do: in "mother's mother's daughter", it may be the last two links that make a "sister".
pub fn Rulebook.reduce(self, path: Path) -> Chart {
  require not path.hops.is_empty()

  var chart = Chart { links: path.hops.size, steps: Map() }
  for to in 1..=path.hops.size {
    chart.steps[(to - 1, to)] = @name_link(path, to - 1)
    for from in reverse 0..to - 1 {
      chart.steps[(from, to)] = @name_stretch(path, chart, from, to)
    }
  }

  chart
}

fn Rulebook.name_link(self, path: Path, from: Size) -> List<Step> {
  (to, relation) = (from + 1, path.hops[from].relation)
  var steps = List<Step>()
  for rule in @for_link(relation) {
    :link(_, term) = rule.form else continue
    if not rule.when.hold(path.person(from), none, path.person(to)) { continue }
    add_if_new(edit steps, Step { from, to, term, rule_id: rule.id, basis: :link(relation) })
  }

  steps
}

fn Rulebook.name_stretch(self, path: Path, chart: Chart, from: Size, to: Size) -> List<Step> {
  var steps = List<Step>()
  for via in reverse from + 1..to {
    for first in chart.between(from, via) {
      for second in chart.between(via, to) {
        for rule in @for_pair(first.term, second.term) {
          if not rule.when.hold(path.person(from), path.person(via), path.person(to)) { continue }
          term = if rule.form is :combine(_, _, gives) { gives } else { first.term }
          basis = Basis.terms(first.term, via, second.term)
          add_if_new(edit steps, Step { from, to, term, rule_id: rule.id, basis })
        }
      }
    }
  }

  steps
}

fn add_if_new(edit steps: List<Step>, step: Step) {
  if not steps.any(known => known.term == step.term) { steps.push(step) }
}

fn Chart.between(self, from: Size, to: Size) -> [Step] { @steps.get((from, to)) else [] }

// The last step for each term that the whole path reduces to.
pub fn Chart.conclusions(self) -> [Step] { @between(0, @links) }

// Returns the steps that lead to this one, each after those that it rests on, and then itself.
pub fn Chart.explain(self, step: Step) -> List<Step> {
  :terms(first, via, second) = step.basis else return [step]
  @explain(@step_for(step.from, via, first)) + @explain(@step_for(via, step.to, second)) + [step]
}

fn Chart.step_for(self, from: Size, to: Size, term: TermId) -> Step {
  @between(from, to).first_where(step => step.term == term)
    else panic("a step rests on steps of the same chart")
}
