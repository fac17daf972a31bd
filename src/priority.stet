// The custodians' preferences, and which term they put first.
part priority_proof

import ./family { Path, Sex }
import ./kinship { Step, TermId }

pub type Aim =
  // The paths with the fewest links.
  | closest
  // The paths with the fewest parent or child links whose parent isn't entered as this sex.
  | line(Sex)
  // This term, by any path that gives it.
  | term(TermId)

// It looks only at paths of up to `within` links.
pub data Preference { aim: Aim, within: Size? = none }

// A path with one term that it gives.
pub data Candidate { path: Path, term: TermId }

// ## Which candidates a list leaves
// This is the definition that a Contest is proved to follow. It asks only which candidates there
// are, so their order can't matter.

// With this, a claim can speak of candidates however many there are.
pub spec data Candidates { all: List<Candidate> }

// Whether the candidate is left once the first `count` preferences have been applied in turn.
pub spec fn is_left(list: [Preference], count: Int, all: [Candidate], one: Candidate) -> Bool {
  decreases count

  preference = list.get(count - 1) else return all.has(one)
  is_left(list, count - 1, all, one) and every other in all {
    if is_left(list, count - 1, all, other) and looks_at(preference, other) {
      looks_at(preference, one) and cost(preference, one) <= cost(preference, other)
    }
  }
}

spec fn looks_at(preference: Preference, one: Candidate) -> Bool {
  (if preference.within is some(links) { one.path.hops.size <= links })
    and if preference.aim is :term(term) { one.term == term }
}

spec fn cost(preference: Preference, one: Candidate) -> Int {
  match preference.aim {
    :closest => one.path.hops.size
    :line(sex) => range_list(0, one.path.hops.size).count(at => is_off_line(one.path, at, sex))
    :term(_) => 0
  }
}

spec fn is_off_line(path: Path, at: Int, sex: Sex) -> Bool {
  hop = path.hops.get(at) else return false
  before = if at == 0 { path.start } else { path.hops[at - 1].person }
  (hop.relation is :parent and hop.person.sex != sex)
    or (hop.relation is :child and before.sex != sex)
}

spec fn leaves_several(list: [Preference], count: Int, all: [Candidate]) -> Bool {
  any one in all {
    any other in all {
      is_left(list, count, all, one) and is_left(list, count, all, other) and one.term != other.term
    }
  }
}

// Whether there were several terms, and the list leaves only one.
pub spec fn chooses(list: [Preference], all: [Candidate]) -> Bool {
  leaves_several(list, 0, all) and not leaves_several(list, list.size, all)
}

// Whether this is a shortest candidate left, and `position` is where its term was first left alone.
pub spec fn is_winner(list: [Preference], all: [Candidate], one: Candidate, position: Int) -> Bool {
  all.has(one)
    and is_left(list, list.size, all, one)
    and (every other in all {
      if is_left(list, list.size, all, other) { one.path.hops.size <= other.path.hops.size }
    })
    and 1 <= position <= list.size
    and leaves_several(list, position - 1, all)
    and not leaves_several(list, position, all)
}

// Whether some preference gives a reason to put one candidate before the other.
pub spec fn favors(list: [Preference], one: Candidate, other: Candidate) -> Bool {
  any preference in list {
    looks_at(preference, one)
      and (not looks_at(preference, other) or cost(preference, one) < cost(preference, other))
  }
}

// ## Ranking candidates
// A question can have 200,000 paths, so they aren't kept for the list to be applied to. It comes to
// the same if each preference gives a candidate a score, and the first score that differs decides.

// All that a preference can ask about a candidate. It counts the links that are off each line.
data Traits { term: TermId, links: Size, off_female: Size, off_male: Size }

fn Traits.of(path: Path, term: TermId) -> Traits {
  claim result.are_of(Candidate { path, term })

  Traits {
    term,
    links: path.hops.size,
    off_female: count_off_line(path, :female),
    off_male: count_off_line(path, :male),
  }
}

fn count_off_line(path: Path, sex: Sex) -> Size {
  claim result == range_list(0, path.hops.size).count(at => is_off_line(path, at, sex))

  var count: Size = 0
  for at, hop in path.hops {
    parent = match hop.relation {
      :parent => hop.person
      :child => path.person(at)
      :sibling | :spouse => continue
    }

    if parent.sex != sex { count += 1 }
  }

  count
}

// The lower, the better. The candidates that a preference doesn't look at all tie for last, so it's
// passed over if it looks at none.
fn Preference.score(self, traits: Traits) -> Int {
  last = Int.max_value()
  if @within is some(links) and traits.links > links { return last }
  match @aim {
    :closest => traits.links
    :line(:female) => traits.off_female
    :line(:male) => traits.off_male
    :term(term) => if traits.term == term { 0 } else { last }
  }
}

// The index of the first preference that tells the two apart.
fn deciding(preferences: [Preference], one: Traits, other: Traits) -> Size? {
  preferences.find_where(preference => preference.score(one) != preference.score(other))
}

// Of two that the list can't tell apart, the shorter makes the better explanation.
fn is_ahead(preferences: [Preference], one: Traits, other: Traits) -> Bool {
  at = deciding(preferences, one, other) else return one.links < other.links
  preferences[at].score(one) < preferences[at].score(other)
}

// ## Choosing a term

data Entrant { candidate: Candidate, traits: Traits }

// Takes in candidates one path at a time, and keeps the two that decide the matter.
pub type Contest {
  pub readonly preferences: List<Preference>,
  pub readonly candidates: ProofOnly<List<Candidate>> = proof_only([]),
  leader: Entrant? = none,  // No candidate is ahead of this one.
  rival: Entrant? = none,   // The foremost of those that have another term.
}
  claim are_foremost(@preferences, @candidates, @leader, @rival)

pub fn Contest.new(preferences: [Preference]) -> Contest {
  claim result.preferences == preferences and result.candidates.is_empty()

  Contest { preferences: copy preferences }
}

// Enters the path with each of the terms that these steps conclude.
pub fn Contest.add_path(edit self, path: Path, conclusions: [Step]) {
  claim @preferences == old @preferences
  claim every one: Candidate {
    @candidates.has(one)
      == ((old @candidates).has(one)
        or (one.path == path and kinship.has_term(conclusions, one.term)))
  }

  first = conclusions.first() else return
  traits = Traits.of(path, first.term)
  for conclusion in conclusions { @add(path, Traits { ..traits, term: conclusion.term }) }
}

fn Contest.add(edit self, path: Path, traits: Traits) {
  proved require traits.are_of(Candidate { path, term: traits.term })
  claim @preferences == old @preferences
  claim @candidates == old @candidates + [Candidate { path, term: traits.term }]

  spec new = Entrant { candidate: Candidate { path, term: traits.term }, traits }
  proof takes_its_place(@preferences, @candidates, new, @leader else new)
  proof takes_its_place(@preferences, @candidates, new, @rival else new)
  @candidates = proof_only(@candidates + [new.candidate])
  if @rival is some(rival) and not is_ahead(@preferences, traits, rival.traits) { return }

  is_new_term = @leader?.traits.term != traits.term
  if @leader is not some(leader) or is_ahead(@preferences, traits, leader.traits) {
    if is_new_term { @rival = @leader.take() }
    @leader = Entrant { candidate: Candidate { path, term: traits.term }, traits }
  } else if is_new_term {
    @rival = Entrant { candidate: Candidate { path, term: traits.term }, traits }
  }
}

// The shortest candidate left, and the position, from 1, of the first preference after which only
// its term was left.
pub data Winner { candidate: Candidate, position: Size }

// It's none unless the candidates have several terms, and the list leaves only one.
pub fn Contest.winner(self) -> Winner? {
  claim (result is not none) == chooses(@preferences, @candidates)
  claim if result is some(won) {
    is_winner(@preferences, @candidates, won.candidate, won.position)
  }

  // No term loses by luck.
  claim if result is some(won) {
    every other in @candidates {
      if other.term != won.candidate.term { favors(@preferences, won.candidate, other) }
    }
  }

  (leader, rival) = (try @leader, try @rival)
  proof rival_decides(@preferences, @candidates, leader, rival)
  at = try deciding(@preferences, leader.traits, rival.traits)
  Winner { candidate: leader.candidate, position: at + 1 }
}
