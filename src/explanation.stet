// Puts a path and its steps into words. All of its texts come from views, which are screened.
import json { Json }
import ./family { Path, Relation }
import ./kinship { Step, TermId }
import ./people { PersonRow, PersonView }
import ./screen { Screen }
import ./survey { Finding }
import ./terms { TermRow, TermView }

// Gives the views of the people and the terms that a survey refers to by id.
pub type Directory { people: Map<Int, PersonRow>, terms: Map<TermId, TermRow>, screen: Screen }
  claim every id, person in @people { person.facts.id == id }
  claim every id, term in @terms { term.id == id }

pub spec fn Directory.is_of(self, terms: [TermRow], screen: Screen) -> Bool {
  identical(@screen, screen) and every _, term in @terms { terms.has(term) }
}

pub fn Directory.new(people: [PersonRow], terms: [TermRow], take screen: Screen) -> Directory {
  claim result.is_of(terms, old screen)

  Directory {
    people: Map.of(people, person => (person.facts.id, person)),
    terms: Map.of(terms, term => (term.id, term)),
    screen,
  }
}

pub fn Directory.person(self, id: Int) -> PersonView {
  claim result.id == id

  (@people.get(id) else panic("a path only has people who were loaded")).view(@screen)
}

fn Directory.term(self, id: TermId) -> TermView {
  claim result.id == id
    and @terms.get(id) is some(row)
    and @screen.shows_as(row.spelling, result.spelling)

  (@terms.get(id) else panic("a rule only has terms that were loaded")).view(@screen)
}

pub fn Directory.term_views(self, ids: [TermId]) -> List<TermView> {
  claim every view in result { ids.has(view.id) }
  claim every id in ids {
    any view in result { view.id == id }
  }

  claim every terms: List<TermRow>, screen: Screen {
    if @is_of(terms, screen) {
      every view in result { view.is_spelled_from(terms, screen) }
    }
  }

  ids.map(id => @term(id))
}

// The person is the parent, child, sibling or spouse of the one before.
pub data HopView is Json { relation: Relation, person: PersonView }

pub data StepView is Json {
  speaker_id: Int,
  relative_id: Int,
  term_id: Int,
  rule_id: Int,
  text: Text,
}

pub data Explained is Json {
  term: TermView,
  path_count: Int,
  path: List<HopView>,
  steps: List<StepView>,
}

// Whether this has the finding's term, its path and its steps. It says nothing of their wording.
pub spec fn Explained.shows(self, finding: Finding) -> Bool {
  @term.id == finding.term
    and @path_count == finding.path_count
    and shows_path(@path, finding.path)
    and @steps.size == finding.steps.size
    and every i, step in finding.steps { @steps[i].shows(finding.path, step) }
}

spec fn shows_path(hops: [HopView], path: Path) -> Bool {
  hops.size == path.hops.size and every i, hop in path.hops {
    hops[i].relation == hop.relation and hops[i].person.id == hop.person.id
  }
}

spec fn StepView.shows(self, path: Path, step: Step) -> Bool {
  step.from <= path.hops.size
    and step.to <= path.hops.size
    and @speaker_id == path.person(step.from).id
    and @relative_id == path.person(step.to).id
    and @term_id == step.term
    and @rule_id == step.rule_id
}

pub fn Directory.path(self, path: Path) -> List<HopView> {
  claim shows_path(result, path)

  path.hops.map(hop => HopView { relation: hop.relation, person: @person(hop.person.id) })
}

pub fn Directory.explain(self, finding: Finding) -> Explained {
  claim result.shows(finding)
  claim every terms: List<TermRow>, screen: Screen {
    if @is_of(terms, screen) { result.term.is_spelled_from(terms, screen) }
  }

  Explained {
    term: @term(finding.term),
    path_count: finding.path_count,
    path: @path(finding.path),
    steps: finding.steps.map(step => @step(finding.path, step)),
  }
}

fn Directory.step(self, path: Path, step: Step) -> StepView {
  claim result.shows(path, step)

  (speaker_id, relative_id) = (path.person(step.from).id, path.person(step.to).id)
  reason = match step.basis {
    :link(relation) => [@name(relative_id), own(" is the {relation} of "), @name(speaker_id)]
    :terms(first, via, second) => {
      via_id = path.person(via).id
      @calls(speaker_id, via_id, first) + [own(" and ")] + @calls(via_id, relative_id, second)
    }
  }

  conclusion = @calls(speaker_id, relative_id, step.term)
  text = sentence(reason + [own(", so ")] + conclusion + [own(".")], @screen)
  StepView { speaker_id, relative_id, term_id: step.term, rule_id: step.rule_id, text }
}

// ## Sentences

// A piece of a sentence, and what stands for it where it can't be shown.
data Piece { in_full: Text, by_number: Text }

// The service's own words are always shown.
fn own(words: Str) -> Piece { Piece { in_full: words, by_number: words } }

fn Directory.name(self, id: Int) -> Piece {
  by_number = "[person {id}]"
  Piece { in_full: @person(id).name else by_number, by_number }
}

fn Directory.quote(self, id: TermId) -> Piece {
  by_number = "[term {id}]"
  Piece { in_full: @term(id).spelling.map(spelling => "“{spelling}”") else by_number, by_number }
}

fn Directory.calls(self, speaker_id: Int, relative_id: Int, term: TermId) -> List<Piece> {
  [@name(speaker_id), own(" calls "), @name(relative_id), own(" "), @quote(term)]
}

// Pieces may each be fine to show, and yet spell a withheld name when they're together.
fn sentence(pieces: [Piece], screen: Screen) -> Text {
  in_full = pieces.map(piece => piece.in_full).join("")
  if screen.show(in_full) is some(shown) { return shown }

  // Start from numbers, and put back each piece that doesn't complete a name.
  var texts = pieces.map(piece => piece.by_number)
  unavoidable = texts.join("")
  for at, piece in reverse pieces {
    if piece.in_full == piece.by_number { continue }
    texts[at] = piece.in_full
    if screen.finds_more_in(texts.join(""), than: unavoidable) { texts[at] = piece.by_number }
  }

  texts.join("")
}
