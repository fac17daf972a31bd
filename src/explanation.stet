// Puts a path and its steps into words. All of its texts come from views, which are screened.
import json { Json }
import ./family { Path, Relation }
import ./kinship { Step, TermId }
import ./people { PersonRow, PersonView }
import ./screen { Screen }
import ./survey { Finding }
import ./terms { TermRow, TermView }

// Gives the views of the people and the terms that a survey refers to by id.
pub type Directory { people: Map<Int, PersonRow>, terms: Map<TermId, TermRow>, screen: Screen }

pub fn Directory.new(people: [PersonRow], terms: [TermRow], take screen: Screen) -> Directory {
  Directory {
    people: Map.of(people, person => (person.facts.id, person)),
    terms: Map.of(terms, term => (term.id, term)),
    screen,
  }
}

pub fn Directory.person(self, id: Int) -> PersonView {
  (@people.get(id) else panic("a path only has people who were loaded")).view(@screen)
}

fn Directory.term(self, id: TermId) -> TermView {
  (@terms.get(id) else panic("a rule only has terms that were loaded")).view(@screen)
}

// The person is the parent, child, sibling or spouse of the one before.
pub data HopView is Json { relation: Relation, person: PersonView }

pub data StepView is Json {
  speaker_id: Int,
  relative_id: Int,
  term_id: Int,
  rule_id: Int,
  text: Text,
}

pub data Explained is Json {
  term: TermView,
  path_count: Int,
  path: List<HopView>,
  steps: List<StepView>,
}

pub fn Directory.path(self, path: Path) -> List<HopView> {
  path.hops.map(hop => HopView { relation: hop.relation, person: @person(hop.person.id) })
}

pub fn Directory.explain(self, finding: Finding) -> Explained {
  Explained {
    term: @term(finding.term),
    path_count: finding.path_count,
    path: @path(finding.path),
    steps: finding.steps.map(step => @step(finding.path, step)),
  }
}

fn Directory.step(self, path: Path, step: Step) -> StepView {
  (speaker_id, relative_id) = (path.person(step.from).id, path.person(step.to).id)
  reason = match step.basis {
    :link(relation) => "{@name(relative_id)} is the {relation} of {@name(speaker_id)}"
    :terms(first, via, second) => {
      via_id = path.person(via).id
      "{@calls(speaker_id, via_id, first)} and {@calls(via_id, relative_id, second)}"
    }
  }

  text = "{reason}, so {@calls(speaker_id, relative_id, step.term)}."
  StepView { speaker_id, relative_id, term_id: step.term, rule_id: step.rule_id, text }
}

// A name and a term may each be fine to show, and yet spell a withheld name when they're together.
fn Directory.calls(self, speaker_id: Int, relative_id: Int, term: TermId) -> Text {
  quoted = @quote(term)
  called = @screen.show("{@name(relative_id)} {quoted}") else "[person {relative_id}] {quoted}"
  "{@name(speaker_id)} calls {called}"
}

fn Directory.name(self, id: Int) -> Text { @person(id).name else "[person {id}]" }

fn Directory.quote(self, id: TermId) -> Text {
  if @term(id).spelling is some(spelling) { "“{spelling}”" } else { "[term {id}]" }
}
