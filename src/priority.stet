// The custodians' preferences, and which term they put first.
import ./family { Path, Sex }
import ./kinship { Step, TermId }

pub type Aim =
  // The paths with the fewest links.
  | closest
  // The paths with the fewest parent or child links whose parent isn't entered as this sex.
  | line(Sex)
  // This term, by any path that gives it.
  | term(TermId)

// It looks only at paths of up to `within` links.
pub data Preference { aim: Aim, within: Size? = none }

// A path with one term that it gives.
pub data Candidate { path: Path, term: TermId }

// ## Ranking candidates
// A question can have 200,000 paths, so they aren't kept for the list to be applied to. It comes to
// the same if each preference gives a candidate a score, and the first score that differs decides.

// All that a preference can ask about a candidate. It counts the links that are off each line.
data Traits { term: TermId, links: Size, off_female: Size, off_male: Size }

fn Traits.of(path: Path, term: TermId) -> Traits {
  Traits {
    term,
    links: path.hops.size,
    off_female: count_off_line(path, :female),
    off_male: count_off_line(path, :male),
  }
}

fn count_off_line(path: Path, sex: Sex) -> Size {
  var count: Size = 0
  for at, hop in path.hops {
    parent = match hop.relation {
      :parent => hop.person
      :child => path.person(at)
      :sibling | :spouse => continue
    }

    if parent.sex != sex { count += 1 }
  }

  count
}

// The lower, the better. The candidates that a preference doesn't look at all tie for last, so it's
// passed over if it looks at none.
fn Preference.score(self, traits: Traits) -> Int {
  last = Int.max_value()
  if @within is some(links) and traits.links > links { return last }
  match @aim {
    :closest => traits.links
    :line(:female) => traits.off_female
    :line(:male) => traits.off_male
    :term(term) => if traits.term == term { 0 } else { last }
  }
}

// The index of the first preference that tells the two apart.
fn deciding(preferences: [Preference], one: Traits, other: Traits) -> Size? {
  preferences.find_where(preference => preference.score(one) != preference.score(other))
}

// Of two that the list can't tell apart, the shorter makes the better explanation.
fn is_ahead(preferences: [Preference], one: Traits, other: Traits) -> Bool {
  at = deciding(preferences, one, other) else return one.links < other.links
  preferences[at].score(one) < preferences[at].score(other)
}

// ## Choosing a term

data Entrant { candidate: Candidate, traits: Traits }

// Takes in candidates one path at a time, and keeps the two that decide the matter.
pub type Contest {
  preferences: List<Preference>,
  leader: Entrant? = none,  // No candidate is ahead of this one.
  rival: Entrant? = none,   // The foremost of those that have another term.
}

pub fn Contest.new(preferences: [Preference]) -> Contest {
  Contest { preferences: copy preferences }
}

// Enters the path with each of the terms that these steps conclude.
pub fn Contest.add_path(edit self, path: Path, conclusions: [Step]) {
  first = conclusions.first() else return
  traits = Traits.of(path, first.term)
  for conclusion in conclusions { @add(path, Traits { ..traits, term: conclusion.term }) }
}

fn Contest.add(edit self, path: Path, traits: Traits) {
  if @rival is some(rival) and not is_ahead(@preferences, traits, rival.traits) { return }

  is_new_term = @leader?.traits.term != traits.term
  if @leader is not some(leader) or is_ahead(@preferences, traits, leader.traits) {
    if is_new_term { @rival = @leader.take() }
    @leader = Entrant { candidate: Candidate { path, term: traits.term }, traits }
  } else if is_new_term {
    @rival = Entrant { candidate: Candidate { path, term: traits.term }, traits }
  }
}

// The shortest candidate left, and the position, from 1, of the first preference after which only
// its term was left.
pub data Winner { candidate: Candidate, position: Size }

// It's none unless the candidates have several terms, and the list leaves only one.
pub fn Contest.winner(self) -> Winner? {
  (leader, rival) = (try @leader, try @rival)
  at = try deciding(@preferences, leader.traits, rival.traits)
  Winner { candidate: leader.candidate, position: at + 1 }
}
