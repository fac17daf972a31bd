// Why the foremost candidate and its foremost rival say what a whole list leaves. None of this
// runs.
part of priority

spec fn Traits.are_of(self, one: Candidate) -> Bool {
  links = range_list(0, one.path.hops.size)
  @term == one.term
    and @links == one.path.hops.size
    and @off_female == links.count(at => is_off_line(one.path, at, :female))
    and @off_male == links.count(at => is_off_line(one.path, at, :male))
}

// ## The order of candidates

spec fn rank(preference: Preference, one: Candidate) -> Int {
  opaque

  claim (result < Int.max_value()) == looks_at(preference, one) and result <= Int.max_value()
  claim if looks_at(preference, one) { result == cost(preference, one) }

  if looks_at(preference, one) { cost(preference, one) } else { Int.max_value() }
}

// The first difference between their ranks under the first `count` preferences, or 0.
spec fn gap(list: [Preference], count: Int, one: Candidate, other: Candidate) -> Int {
  decreases count

  preference = list.get(count - 1) else return 0
  earlier = gap(list, count - 1, one, other)
  if earlier != 0 { earlier } else { rank(preference, one) - rank(preference, other) }
}

spec fn keeps_up(list: [Preference], one: Candidate, other: Candidate) -> Bool {
  whole = gap(list, list.size, one, other)
  whole < 0 or (whole == 0 and one.path.hops.size <= other.path.hops.size)
}

proof fn gaps_agree(list: [Preference], count: Int, a: Candidate, b: Candidate, c: Candidate) {
  require 0 <= count <= list.size
  decreases count
  claim gap(list, count, a, a) == 0 and gap(list, count, a, b) == -gap(list, count, b, a)
  claim if gap(list, count, a, b) <= 0 and gap(list, count, b, c) <= 0 {
    gap(list, count, a, c) <= 0
      and (gap(list, count, a, c) == 0)
        == (gap(list, count, a, b) == 0 and gap(list, count, b, c) == 0)
  }

  if count > 0 { gaps_agree(list, count - 1, a, b, c) }
}

proof fn gap_stays(list: [Preference], count: Int, later: Int, one: Candidate, other: Candidate) {
  require 0 <= count <= later <= list.size
  decreases later
  claim if gap(list, count, one, other) != 0 {
    gap(list, later, one, other) == gap(list, count, one, other)
  }

  if count < later { gap_stays(list, count, later - 1, one, other) }
}

proof fn no_gap(list: [Preference], count: Int, one: Candidate, other: Candidate) {
  require 0 <= count <= list.size
  require every at in 0..count { rank(list[at], one) == rank(list[at], other) }
  decreases count
  claim gap(list, count, one, other) == 0

  if count > 0 { no_gap(list, count - 1, one, other) }
}

proof fn gap_is_a_reason(list: [Preference], count: Int, one: Candidate, other: Candidate) {
  require 0 <= count <= list.size and gap(list, count, one, other) < 0
  decreases count
  claim favors(list, one, other)

  if gap(list, count - 1, one, other) < 0 { gap_is_a_reason(list, count - 1, one, other) }
}

// The code finds the first gap.
proof fn scores_find_the_gap(list: [Preference], one: Entrant, other: Entrant) {
  require one.traits.are_of(one.candidate) and other.traits.are_of(other.candidate)
  claim match deciding(list, one.traits, other.traits) {
    some(at) => at < list.size
      and gap(list, at, one.candidate, other.candidate) == 0
      and gap(list, at + 1, one.candidate, other.candidate) != 0
    none => gap(list, list.size, one.candidate, other.candidate) == 0
  }

  claim is_ahead(list, one.traits, other.traits)
    == not keeps_up(list, other.candidate, one.candidate)

  (a, b) = (one.candidate, other.candidate)
  prove every at in 0..list.size {
    list[at].score(one.traits) == rank(list[at], a)
      and list[at].score(other.traits) == rank(list[at], b)
  }

  gaps_agree(list, list.size, a, b, b)
  if deciding(list, one.traits, other.traits) is some(at) {
    no_gap(list, at, a, b)
    gap_stays(list, at + 1, list.size, a, b)
  }
}

// ## What a Contest keeps

spec fn are_foremost(
  list: [Preference],
  all: [Candidate],
  leader: Entrant?,
  rival: Entrant?,
) -> Bool {
  first = leader else return all.is_empty() and rival is none
  all.has(first.candidate)
    and first.traits.are_of(first.candidate)
    and (every one in all { keeps_up(list, first.candidate, one) })
    and (if rival is some(second) {
      all.has(second.candidate)
        and second.traits.are_of(second.candidate)
        and second.candidate.term != first.candidate.term
    })
    and every one in all {
      if one.term != first.candidate.term {
        rival is some(second) and keeps_up(list, second.candidate, one)
      }
    }
}

// Whatever a new entrant is ahead of, it's ahead of all that's behind that.
proof fn takes_its_place(list: [Preference], all: [Candidate], new: Entrant, held: Entrant) {
  require new.traits.are_of(new.candidate) and held.traits.are_of(held.candidate)
  claim is_ahead(list, new.traits, held.traits) == not keeps_up(list, held.candidate, new.candidate)
  claim keeps_up(list, held.candidate, new.candidate)
    or keeps_up(list, new.candidate, held.candidate)
  claim every one in all {
    (if keeps_up(list, new.candidate, held.candidate) and keeps_up(list, held.candidate, one) {
      keeps_up(list, new.candidate, one)
    })
      and if keeps_up(list, one, held.candidate) and keeps_up(list, held.candidate, new.candidate) {
        keeps_up(list, one, new.candidate)
      }
  } by {
    gaps_agree(list, list.size, new.candidate, held.candidate, one)
    gaps_agree(list, list.size, one, held.candidate, new.candidate)
  }

  scores_find_the_gap(list, new, held)
  gaps_agree(list, list.size, new.candidate, held.candidate, held.candidate)
}

// ## What the list leaves

// The candidates left are those that tie with the foremost so far.
proof fn ties_are_left(list: [Preference], count: Int, all: [Candidate], first: Candidate) {
  require 0 <= count <= list.size and all.has(first)
  require every one in all { keeps_up(list, first, one) }
  decreases count
  claim every one in all {
    is_left(list, count, all, one) == (gap(list, count, first, one) == 0)
  }

  if count == 0 { return }
  ties_are_left(list, count - 1, all, first)
  gaps_agree(list, count - 1, first, first, first)
  prove every one in all { gap(list, count, first, one) <= 0 } by {
    gap_stays(list, count, list.size, first, one)
  }
}

// Several terms are left for as long as the rival is.
proof fn rival_lasts_longest(
  list: [Preference],
  count: Int,
  all: [Candidate],
  leader: Entrant,
  rival: Entrant,
) {
  require 0 <= count <= list.size and are_foremost(list, all, leader, rival)
  claim leaves_several(list, count, all)
    == (gap(list, count, leader.candidate, rival.candidate) == 0)
  claim every one in all {
    if one.term != leader.candidate.term
        and gap(list, count, leader.candidate, rival.candidate) != 0 {
      gap(list, count, leader.candidate, one) < 0
    }
  }

  (first, second) = (leader.candidate, rival.candidate)
  ties_are_left(list, count, all, first)
  gaps_agree(list, count, first, first, first)
  gap_stays(list, count, list.size, first, second)
  prove every one in all {
    if one.term != first.term and gap(list, count, first, second) != 0 {
      gap(list, count, first, one) < 0
    }
  } by {
    gap_stays(list, count, list.size, second, one)
    gaps_agree(list, count, first, second, one)
  }
}

proof fn rival_decides(list: [Preference], all: [Candidate], leader: Entrant, rival: Entrant) {
  require are_foremost(list, all, leader, rival)
  claim chooses(list, all) == (deciding(list, leader.traits, rival.traits) is not none)
  claim if deciding(list, leader.traits, rival.traits) is some(at) {
    is_winner(list, all, leader.candidate, at + 1) and every other in all {
      if other.term != leader.candidate.term { favors(list, leader.candidate, other) }
    }
  }

  first = leader.candidate
  scores_find_the_gap(list, leader, rival)
  rival_lasts_longest(list, 0, all, leader, rival)
  rival_lasts_longest(list, list.size, all, leader, rival)
  at = deciding(list, leader.traits, rival.traits) else return
  gap_stays(list, at + 1, list.size, first, rival.candidate)
  rival_lasts_longest(list, at, all, leader, rival)
  rival_lasts_longest(list, at + 1, all, leader, rival)
  ties_are_left(list, list.size, all, first)
  gaps_agree(list, list.size, first, first, first)
  prove every other in all {
    if other.term != first.term { favors(list, first, other) }
  } by {
    gap_is_a_reason(list, list.size, first, other)
  }
}
