// Reduces one path to every term that the rules support for it.
part of kinship

// Says that the person at position `from` of a path calls the one at `to` by this term, and why.
pub data Step { from: Size, to: Size, term: TermId, rule_id: Int, basis: Basis }
pub type Basis = link(Relation) | terms(first: TermId, via: Size, second: TermId)

// For each stretch of a path, one step for each term that it reduces to.
pub type Chart { links: Size, steps: Map<(Size, Size), List<Step>> }

pub spec fn has_term(steps: [Step], term: TermId) -> Bool {
  any step in steps { step.term == term }
}

spec fn is_right(steps: [Step], rules: [Rule], path: Path, from: Size, to: Size) -> Bool {
  are_justified(steps, rules, path, from, to) and every term: TermId {
    has_term(steps, term) == supports(rules, path, from, to, term)
  }
}

spec fn are_justified(steps: [Step], rules: [Rule], path: Path, from: Size, to: Size) -> Bool {
  every step in steps {
    step.from == from and step.to == to and is_by_its_rule(rules, path, step)
  }
}

spec fn Chart.is_justified(self, rules: [Rule], path: Path) -> Bool {
  @links == path.hops.size and every from: Size, to: Size {
    if from < to <= @links { are_justified(@between(from, to), rules, path, from, to) }
  }
}

// Tries every way of splitting the path, shortest stretches first. Working from the left wouldn't
// do: in "mother's mother's daughter", it may be the last two links that make a "sister".
pub fn Rulebook.reduce(self, path: Path) -> Chart {
  require not path.hops.is_empty()
  claim every term: TermId {
    has_term(result.conclusions(), term) == supports(@rules, path, 0, path.hops.size, term)
  }

  claim result.is_justified(@rules, path)

  var chart = Chart { links: path.hops.size, steps: Map() }
  for last in 0..path.hops.size {
    invariant chart.links == path.hops.size
    invariant every a: Size, b: Size {
      if a < b <= last { is_right(chart.between(a, b), @rules, path, a, b) }
    }

    to = last + 1
    chart.steps[(last, to)] = @name_link(path, last)
    for from in reverse 0..last {
      invariant chart.links == path.hops.size
      invariant every a: Size, b: Size {
        if a < b <= last or (from <= a < b and b == to) {
          is_right(chart.between(a, b), @rules, path, a, b)
        }
      }

      chart.steps[(from, to)] = @name_stretch(path, chart, from, to)
    }
  }

  chart
}

fn Rulebook.name_link(self, path: Path, from: Size) -> List<Step> {
  require from < path.hops.size
  claim is_right(result, @rules, path, from, from + 1)

  (to, relation) = (from + 1, path.hops[from].relation)
  rules = @matching(:link(relation))
  var steps = List<Step>()
  for at, rule in rules {
    invariant are_justified(steps, @rules, path, from, to)
    invariant every term: TermId {
      has_term(steps, term) == any done in rules[..at] { names_link(done, path, from, term) }
    }

    :link(_, term) = rule.form else continue
    if not rule.when.hold(path.person(from), none, path.person(to)) { continue }
    add_if_new(edit steps, Step { from, to, term, rule_id: rule.id, basis: :link(relation) })
  }

  steps
}

fn Rulebook.name_stretch(self, path: Path, chart: Chart, from: Size, to: Size) -> List<Step> {
  require from + 1 < to <= path.hops.size
  proved require every via in from + 1..to {
    is_right(chart.between(from, via), @rules, path, from, via)
      and is_right(chart.between(via, to), @rules, path, via, to)
  }

  claim is_right(result, @rules, path, from, to)

  var steps = List<Step>()
  for via in reverse from + 1..to {
    invariant are_justified(steps, @rules, path, from, to)
    invariant every term: TermId {
      has_term(steps, term) == any done in via..to {
        follows(@rules, path, chart, Split { from, via: done, to }, term)
      }
    }

    @name_split(edit steps, path, chart, Split { from, via, to })
  }

  steps
}

// Whether the term follows from two that the chart has, one on each side of the split.
spec fn follows(rules: [Rule], path: Path, chart: Chart, at: Split, term: TermId) -> Bool {
  any first in chart.between(at.from, at.via) {
    any second in chart.between(at.via, at.to) {
      combines(rules, path, at, first.term, second.term, term)
    }
  }
}

fn Rulebook.name_split(self, edit steps: List<Step>, path: Path, chart: Chart, at: Split) {
  require at.from < at.via < at.to <= path.hops.size
  claim every term: TermId {
    has_term(steps, term) == (has_term(old steps, term) or follows(@rules, path, chart, at, term))
  }

  claim if are_justified(old steps, @rules, path, at.from, at.to) {
    are_justified(steps, @rules, path, at.from, at.to)
  }

  (firsts, seconds) = (chart.between(at.from, at.via), chart.between(at.via, at.to))
  for first in firsts {
    spec before = steps
    for j, second in seconds {
      invariant every term: TermId {
        has_term(steps, term)
          == (has_term(before, term)
            or any b in seconds[..j] { combines(@rules, path, at, first.term, b.term, term) })
      }

      @name_pair(edit steps, path, at, first.term, second.term)
    }
  }
}

fn Rulebook.name_pair(
  self,
  edit steps: List<Step>,
  path: Path,
  at: Split,
  first: TermId,
  second: TermId,
) {
  require at.from < at.via < at.to <= path.hops.size
  claim every term: TermId {
    has_term(steps, term)
      == (has_term(old steps, term) or combines(@rules, path, at, first, second, term))
  }

  claim if are_justified(old steps, @rules, path, at.from, at.to) {
    are_justified(steps, @rules, path, at.from, at.to)
  }

  Split { from, via, to } = at
  rules = @for_pair(first, second)
  for i, rule in rules {
    invariant every term: TermId {
      has_term(steps, term)
        == (has_term(old steps, term)
          or any done in rules[..i] { produces(done, path, at, first, term) })
    }

    if not rule.when.hold(path.person(from), path.person(via), path.person(to)) { continue }
    term = if rule.form is :combine(_, _, gives) { gives } else { first }
    basis = Basis.terms(first, via, second)
    add_if_new(edit steps, Step { from, to, term, rule_id: rule.id, basis })
  }
}

fn add_if_new(edit steps: List<Step>, step: Step) {
  claim every term: TermId {
    has_term(steps, term) == (has_term(old steps, term) or term == step.term)
  }

  claim every each in steps { each == step or (old steps).has(each) }

  if not steps.any(known => known.term == step.term) { steps.push(step) }
}

fn Chart.between(self, from: Size, to: Size) -> [Step] { @steps.get((from, to)) else [] }

// The last step for each term that the whole path reduces to.
pub fn Chart.conclusions(self) -> [Step] { @between(0, @links) }

// Returns the steps that lead to this one, each after those that it rests on, and then itself.
pub fn Chart.explain(self, step: Step) -> List<Step> {
  claim result.last() == step
  claim every rules: List<Rule>, path: Path {
    if @is_justified(rules, path) and is_by_its_rule(rules, path, step) {
      is_in_order(result) and every each in result { is_by_its_rule(rules, path, each) }
    }
  }

  :terms(first, via, second) = step.basis else return [step]

  // allow(may-not-terminate): each call is about a shorter stretch of the path.
  left = @explain(@step_for(step.from, via, first))

  // allow(may-not-terminate): so is this one.
  right = @explain(@step_for(via, step.to, second))
  left + right + [step]
}

fn Chart.step_for(self, from: Size, to: Size, term: TermId) -> Step {
  @between(from, to).first_where(step => step.term == term)
    else panic("a step rests on steps of the same chart")
}
