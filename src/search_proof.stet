// Why a search misses no path. None of this runs.
part of family

// ## Distances

// Whether no distance is overstated, so that a search loses nothing by trusting them.
spec fn are_distances(distances: [Int?], members: [Member], goal: Place, max_links: Int) -> Bool {
  distances.size == members.size
    and Int(goal) < members.size
    and distances[Int(goal)] == 0
    and every at, known in distances {
      if known is some(distance) {
        0 <= distance <= max_links
          and if distance < max_links {
            every tie in members[at].ties { is_within(distances, tie.relative, distance + 1) }
          }
      }
    }
}

spec fn is_within(distances: [Int?], place: Place, links: Int) -> Bool {
  Int(place) < distances.size and distances[Int(place)] is some(distance) and distance <= links
}

// Whether all that has changed is that some of the people in `reached` have been given `distance`.
spec fn is_widened(before: [Int?], after: [Int?], reached: [Place], distance: Int) -> Bool {
  before.size == after.size and every at, known in after {
    known == before[at]
      or (before[at] is none and known == distance and any place in reached { Int(place) == at })
  }
}

spec fn are_reached(ties: [Tie], distances: [Int?]) -> Bool {
  every tie in ties {
    Int(tie.relative) < distances.size and distances[Int(tie.relative)] is not none
  }
}

// ## The paths that are left

// Whether the search has yet to reach this path.
pub spec fn Search.has_ahead(self, path: Path) -> Bool {
  any depth in 0..@stops.size { @turns_off(path, depth) }
}

// Whether the path starts with the search's first `depth` hops, and then takes an untried tie.
spec fn Search.turns_off(self, path: Path, depth: Int) -> Bool {
  0 <= depth < @stops.size
    and depth < path.hops.size
    and depth <= @path.hops.size
    and (every i in 0..depth { path.hops[i] == @path.hops[i] })
    and is_untried(@family, @stops[depth], path.hops[depth])
}

// Whether the path is the search's so far and then this tie, and nothing makes the search skip it.
spec fn Search.goes_on_by(self, path: Path, tie: Tie) -> Bool {
  depth = @path.hops.size
  depth < path.hops.size
    and path.start == @path.start
    and (every i in 0..depth { path.hops[i] == @path.hops[i] })
    and path.hops[depth].relation == tie.relation
    and @family.members.get(Int(tie.relative)) is some(member)
    and path.hops[depth].person == member.person
    and not @path.passes(member.person.id)
    and is_within(@distances.items, tie.relative, @span.max_links - depth - 1)
    and if tie.relative == @goal {
      path.hops.size == depth + 1
    } else {
      depth + 1 < path.hops.size
        and is_untried(@family, Stop { place: tie.relative }, path.hops[depth + 1])
    }
}

proof fn one_tie_is_tried(before: Search, after: Search, tie: Tie, path: Path) {
  require identical(after.family, before.family) and after.path == before.path
  require after.span == before.span and after.stops.size == before.stops.size
  require every i in 0..before.stops.size - 1 { after.stops[i] == before.stops[i] }
  require before.stops.last() is some(stop)
    and after.stops.last() is some(next)
    and next.place == stop.place
    and next.tried == stop.tried + 1
    and before.family.members.get(Int(stop.place)) is some(member)
    and member.ties.get(stop.tried) == tie
  require before.family.joins(before.span, path) and before.has_ahead(path)
  claim after.has_ahead(path) or after.goes_on_by(path, tie)

  (family, top) = (after.family, after.path.hops.size)

  // Trying a tie at the top leaves what's ahead at each earlier depth.
  prove every depth in 0..top {
    if before.turns_off(path, depth) { after.turns_off(path, depth) }
  }

  if before.turns_off(path, top) and not after.turns_off(path, top) {
    prove family.places.get(path.hops[top].person.id) == tie.relative
    rest_is_no_shorter(family, after.distances.items, after.goal, after.span, path, top)
    if top + 1 < path.hops.size { hop_is_tied(family, path, top + 1, tie.relative) }
    prove path.start == after.path.start

    // So the search doesn't skip this tie.
    prove not after.path.passes(path.hops[top].person.id)

    // It stops at this tie only if the path does.
    prove (tie.relative == after.goal) == (path.hops.size == top + 1)
    prove after.goes_on_by(path, tie)
  }
}

spec fn is_untried(family: Family, stop: Stop, hop: Hop) -> Bool {
  Int(stop.place) < family.members.size and any at, tie in family.members[Int(stop.place)].ties {
    at >= stop.tried
      and tie.relation == hop.relation
      and family.places.get(hop.person.id) == tie.relative
  }
}

// Each hop of a path is one of the ties of the person before it.
proof fn hop_is_tied(family: Family, path: Path, at: Size, place: Place) {
  require is_path(family.people, family.links, path) and at < path.hops.size
  require family.places.get(path.person(at).id) == place
  claim is_untried(family, Stop { place }, path.hops[at])
}

// Nobody on a path is said to be further from the goal than the path's end.
proof fn rest_is_no_shorter(
  family: Family,
  distances: [Int?],
  goal: Place,
  span: Span,
  path: Path,
  at: Size,
) {
  require are_distances(distances, family.members, goal, span.max_links)
  require family.places.get(span.to_id) == goal and family.joins(span, path) and at < path.hops.size
  decreases path.hops.size - at
  claim family.places.get(path.hops[at].person.id) is some(place)
    and is_within(distances, place, path.hops.size - 1 - at)

  if at + 1 < path.hops.size {
    rest_is_no_shorter(family, distances, goal, span, path, at + 1)
    (here, next) = (path.hops[at], path.hops[at + 1])
    prove is_linked(family.links, here.person.id, next.relation, next.person.id)
    prove has_tie(
      family.members, family.places, next.person.id, next.relation.inverse, here.person.id,
    )
  }
}
