// The custodians' rules, and which terms they support for a path. A term is only an id here.
//
// Nothing about kinship is built in. Even that a mother's son is a brother has to be a rule.
part reduction

import json { Json }
import sql { Row }
import ./family { Path, Person, Relation, Sex }

// ## Rules

pub type TermId = Int

pub type Form =
  // Your parent, child, sibling or spouse is called `gives`.
  | link(relation: Relation, gives: TermId)
  // Whoever your `first` calls `second`, you call `gives`.
  | combine(first: TermId, second: TermId, gives: TermId)
  // Whoever a relative calls `second` takes that relative's term. To make an exception, write a
  // `combine` rule for that pair of terms, which replaces this one for the pair.
  | same_term(second: TermId)

pub type Age = older | younger
pub Age is Json, Row

// A rule applies only if all of these are known to hold. `via` is the relative in the middle of a
// `combine` or a `same_term`, and the age is compared with the speaker's.
pub data Conditions is Json, Row {
  speaker_sex: Sex? = none,
  via_sex: Sex? = none,
  relative_sex: Sex? = none,
  relative_age: Age? = none,
}

pub data Rule { id: Int, form: Form, when: Conditions = Conditions {} }

fn Conditions.hold(self, speaker: Person, via: Person?, relative: Person) -> Bool {
  // Nobody's sex or age is guessed, and no condition is ignored.
  claim result
    == ((if @speaker_sex is some(sex) { speaker.sex == sex })
      and (if @via_sex is some(sex) { via is some(middle) and middle.sex == sex })
      and (if @relative_sex is some(sex) { relative.sex == sex })
      and (if @relative_age is some(age) {
        relative.birth_year is some(theirs) and speaker.birth_year is some(own) and match age {
          :older => theirs < own
          :younger => theirs > own
        }
      }))

  (@speaker_sex is none or @speaker_sex == speaker.sex)
    and (@via_sex is none or @via_sex == via?.sex)
    and (@relative_sex is none or @relative_sex == relative.sex)
    and (@relative_age is none or @relative_age == age_of(relative, speaker))
}

// It's none if a year is missing, or if both were born in the same year.
fn age_of(relative: Person, speaker: Person) -> Age? {
  (theirs, own) = (try relative.birth_year, try speaker.birth_year)
  if theirs < own { :older } else if theirs > own { :younger } else { none }
}

// ## What the rules support
// This is the definition that `Rulebook.reduce` is proved to follow.

// Three positions on a path: a speaker, a relative in the middle, and the relative who's addressed.
data Split { from: Size, via: Size, to: Size }

// Whether the person at position `from` of the path calls the one at `to` by this term.
pub spec fn supports(rules: [Rule], path: Path, from: Size, to: Size, term: TermId) -> Bool {
  decreases to - from

  if not from < to <= path.hops.size { return false }
  if to == from + 1 {
    return any rule in rules { names_link(rule, path, from, term) }
  }

  any via in from + 1..to {
    any first: TermId, second: TermId {
      supports(rules, path, from, via, first)
        and supports(rules, path, via, to, second)
        and combines(rules, path, Split { from, via, to }, first, second, term)
    }
  }
}

spec fn names_link(rule: Rule, path: Path, from: Size, term: TermId) -> Bool {
  from < path.hops.size
    and rule.form == :link(path.hops[from].relation, term)
    and rule.when.hold(path.person(from), none, path.person(from + 1))
}

spec fn combines(
  rules: [Rule],
  path: Path,
  at: Split,
  first: TermId,
  second: TermId,
  term: TermId,
) -> Bool {
  any rule in rules {
    joins(rules, rule, first, second) and produces(rule, path, at, first, term)
  }
}

// Whether this is one of the rules that count for a pair of terms.
spec fn joins(rules: [Rule], rule: Rule, first: TermId, second: TermId) -> Bool {
  has_exception = any other in rules { is_for_pair(other, first, second) }
  is_for_pair(rule, first, second) or (rule.form == :same_term(second) and not has_exception)
}

spec fn is_for_pair(rule: Rule, first: TermId, second: TermId) -> Bool {
  rule.form is :combine(a, b, _) and a == first and b == second
}

spec fn produces(rule: Rule, path: Path, at: Split, first: TermId, term: TermId) -> Bool {
  at.from < at.via < at.to <= path.hops.size
    and rule.when.hold(path.person(at.from), path.person(at.via), path.person(at.to))
    and if rule.form is :combine(_, _, gives) { term == gives } else { term == first }
}

// ## What an explanation has to show

// Whether the steps end in this term for the whole path, and each of them is justified.
pub spec fn explains(rules: [Rule], path: Path, steps: [Step], term: TermId) -> Bool {
  steps.last() is some(last)
    and last.from == 0
    and last.to == path.hops.size
    and last.term == term
    and is_in_order(steps)
    and every step in steps { is_by_its_rule(rules, path, step) }
}

// Whether the rule that the step cites gives its term, from the link or the terms that it states.
spec fn is_by_its_rule(rules: [Rule], path: Path, step: Step) -> Bool {
  any rule in rules {
    rule.id == step.rule_id and match step.basis {
      :link(relation) => names_link(rule, path, step.from, step.term)
        and step.to == step.from + 1
        and relation == path.hops[step.from].relation
      :terms(first, via, second) => joins(rules, rule, first, second)
        and produces(rule, path, Split { from: step.from, via, to: step.to }, first, step.term)
    }
  }
}

// Whether each term that a step rests on is given by an earlier step.
spec fn is_in_order(steps: [Step]) -> Bool {
  every at, step in steps {
    if step.basis is :terms(first, via, second) {
      gives_before(steps, at, step.from, via, first)
        and gives_before(steps, at, via, step.to, second)
    }
  }
}

spec fn gives_before(steps: [Step], end: Int, from: Size, to: Size, term: TermId) -> Bool {
  any at, step in steps {
    at < end and step.from == from and step.to == to and step.term == term
  }
}

// ## Looking rules up

// What a rule looks for.
type Pattern = link(Relation) | pair(first: TermId, second: TermId) | any_then(second: TermId)

fn Rule.pattern(self) -> Pattern {
  match @form {
    :link(relation, _) => :link(relation)
    :combine(first, second, _) => :pair(first, second)
    :same_term(second) => :any_then(second)
  }
}

pub type Rulebook { pub readonly rules: List<Rule>, by_pattern: Map<Pattern, List<Rule>> }
  claim is_index_of(@by_pattern, @rules)

spec fn is_index_of(by_pattern: Map<Pattern, List<Rule>>, rules: [Rule]) -> Bool {
  every pattern: Pattern, rule: Rule {
    (by_pattern.get(pattern) is some(filed) and filed.has(rule))
      == (rules.has(rule) and rule.pattern() == pattern)
  }
}

pub fn Rulebook.new(rules: [Rule]) -> Rulebook {
  claim result.rules == rules

  var by_pattern = Map<Pattern, List<Rule>>()
  for at, rule in rules {
    invariant is_index_of(by_pattern, rules[..at])

    by_pattern.get_or_insert(rule.pattern(), []).push(rule)
  }

  Rulebook { rules: copy rules, by_pattern }
}

fn Rulebook.matching(self, pattern: Pattern) -> [Rule] {
  claim every rule: Rule {
    result.has(rule) == (@rules.has(rule) and rule.pattern() == pattern)
  }

  @by_pattern.get(pattern) else []
}

fn Rulebook.for_pair(self, first: TermId, second: TermId) -> [Rule] {
  claim every rule: Rule {
    result.has(rule) == (@rules.has(rule) and joins(@rules, rule, first, second))
  }

  paired = @matching(:pair(first, second))
  if paired.is_empty() { @matching(:any_then(second)) } else { paired }
}
