// Finds the paths between two people.
part of family

// The number of paths grows exponentially with their length, so a search has to be bounded.
pub data Bounds {
  max_links: Size,
  max_paths: Size = 200_000,
  max_tries: Size = 50_000_000,  // Links that are looked at, including those to dead ends.
}

pub data TooManyPaths {}

// Someone on the path so far, and how many of their ties have been tried.
type Stop { place: Place, tried: Size = 0 }

// A depth-first search, which stops at each path that it finds.
pub type Search {
  pub readonly family: read Family,
  pub readonly span: Span,
  pub readonly path: Path,
  bounds: Bounds,
  goal: Place,
  distances: SideTable<Place, Int?>,
  stops: List<Stop>,
  paths: Size = 0,
  tries: Size = 0,
}
  claim @family.places.get(@span.to_id) == @goal and @path.start.id == @span.from_id
  claim every distance in @distances.items { distance is not some(links) or links >= 0 }
  claim is_path(@family.people, @family.links, @path) and @path.hops.size <= @span.max_links
  claim @stops.is_empty() or @stops.size == @path.hops.size + 1
  claim every i, stop in @stops {
    @family.members.get(Int(stop.place)) is some(member) and member.person == @path.person(i)
  }

pub fn Family.search(self, from_id: Int, to_id: Int, bounds: Bounds) -> Search {
  require from_id != to_id
  claim identical(result.family, self)
  claim result.span == Span { from_id, to_id, max_links: bounds.max_links }

  (start, goal) = (place_of(@places, from_id), place_of(@places, to_id))
  Search {
    family: self,
    span: Span { from_id, to_id, max_links: bounds.max_links },
    path: Path { start: @members[start].person },
    bounds,
    goal,
    distances: @distances_to(goal, bounds.max_links),
    stops: [Stop { place: start }],
  }
}

// Moves `path` on to the next one, or returns false if there are no more. Fails if the bounds don't
// allow all of them to be found.
pub fn Search.advance(edit self) -> Bool {
  claim identical(@family, old @family) and @span == old @span
  claim if succeeds and result { @family.joins(@span, @path) }

  while not @stops.is_empty() {
    edit stop = @stops[@stops.size - 1]
    tie = @family.members[stop.place].ties.get(stop.tried) else {
      _ = (@stops.pop(), @path.hops.pop())
      continue
    }

    if @tries >= @bounds.max_tries { fail TooManyPaths {} }
    stop.tried += 1
    @tries += 1

    distance = @distances[tie.relative] else continue
    Member { person, ties } = @family.members[tie.relative]
    if @path.hops.size + 1 + distance > @span.max_links or @path.passes(person.id) { continue }

    // No path goes on past the goal, so its ties count as tried.
    is_found = tie.relative == @goal
    @path.hops.push(Hop { relation: tie.relation, person })
    @stops.push(Stop { place: tie.relative, tried: if is_found { ties.size } else { 0 } })
    if not is_found { continue }

    if @paths >= @bounds.max_paths { fail TooManyPaths {} }
    @paths += 1
    return true
  }

  false
}

fn Search.finish(edit self) {
  while @advance() {}
}

// The greatest length, from `min_links` to `bounds.max_links`, at which a search can find every
// path. Fails if there's none.
pub fn Family.searchable_length(
  self,
  from_id: Int,
  to_id: Int,
  min_links: Size,
  bounds: Bounds,
) -> Size {
  require from_id != to_id
  claim if succeeds { min_links <= result <= bounds.max_links }

  // Most searches fit at the full length, and so are only made once.
  for max_links in reverse min_links..=bounds.max_links {
    var search = @search(from_id, to_id, Bounds { ..bounds, max_links })
    search.finish() catch TooManyPaths(_) { continue }
    return max_links
  }

  fail TooManyPaths {}
}

// How many links each person is from the goal, or none if that's more than `max_links`.
fn Family.distances_to(self, goal: Place, max_links: Size) -> SideTable<Place, Int?> {
  claim every distance in result.items { distance is not some(links) or links >= 0 }

  var distances = SideTable<Place, Int?>.filled(@members, none)
  distances[goal] = 0

  var frontier: List<Place> = [goal]
  for distance in 1..=max_links {
    var reached = List<Place>()
    for place in frontier {
      for tie in @members[place].ties {
        if distances[tie.relative] is not none { continue }
        distances[tie.relative] = distance
        reached.push(tie.relative)
      }
    }

    frontier = reached
  }

  distances
}
