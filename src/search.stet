// Finds the paths between two people.
part of family

// The number of paths grows exponentially with their length, so a search has to be bounded.
pub data Bounds {
  max_links: Size,
  max_paths: Size = 200_000,
  max_tries: Size = 50_000_000,  // Links that are looked at, including those to dead ends.
}

pub data TooManyPaths {}

// Someone on the path so far, and how many of their ties have been tried.
type Stop { place: Place, tried: Size = 0 }

// A depth-first search, which stops at each path that it finds.
pub type Search {
  pub readonly family: read Family,
  pub readonly span: Span,
  pub readonly path: Path,
  bounds: Bounds,
  goal: Place,
  distances: SideTable<Place, Int?>,
  stops: List<Stop>,
  paths: Size = 0,
  tries: Size = 0,
}
  claim @family.places.get(@span.to_id) == @goal and @path.start.id == @span.from_id
  claim are_distances(@distances.items, @family.members, @goal, @span.max_links)
  claim is_path(@family.people, @family.links, @path) and @path.hops.size <= @span.max_links
  claim @stops.is_empty() or @stops.size == @path.hops.size + 1
  claim every i, stop in @stops {
    @family.members.get(Int(stop.place)) is some(member) and member.person == @path.person(i)
  }

pub fn Family.search(self, from_id: Int, to_id: Int, bounds: Bounds) -> Search {
  require from_id != to_id
  claim identical(result.family, self)
  claim result.span == Span { from_id, to_id, max_links: bounds.max_links }
  claim every path: Path {
    if @joins(result.span, path) { result.has_ahead(path) }
  }

  (start, goal) = (place_of(@places, from_id), place_of(@places, to_id))
  search = Search {
    family: self,
    span: Span { from_id, to_id, max_links: bounds.max_links },
    path: Path { start: @members[start].person },
    bounds,
    goal,
    distances: @distances_to(goal, bounds.max_links),
    stops: [Stop { place: start }],
  }

  prove every path: Path {
    if @joins(search.span, path) { search.turns_off(path, 0) }
  } by {
    hop_is_tied(self, path, 0, start)
  }

  search
}

// Moves `path` on to the next one, or returns false if there are no more. Fails if the bounds don't
// allow all of them to be found.
pub fn Search.advance(edit self) -> Bool {
  claim identical(@family, old @family) and @span == old @span
  claim if succeeds and result { @family.joins(@span, @path) }

  // No path is passed over, and none is left when the search ends.
  claim every path: Path {
    if succeeds and @family.joins(@span, path) and (old self).has_ahead(path) {
      result and (@path == path or @has_ahead(path))
    }
  }

  while not @stops.is_empty() {
    invariant every path: Path {
      if @family.joins(@span, path) and (old self).has_ahead(path) { @has_ahead(path) }
    }

    spec before = self
    spec top = @stops.size - 1
    edit stop = @stops[@stops.size - 1]
    tie = @family.members[stop.place].ties.get(stop.tried) else {
      _ = (@stops.pop(), @path.hops.pop())
      prove every path: Path, depth: Size {
        if before.turns_off(path, depth) { depth < top and @turns_off(path, depth) }
      }

      continue
    }

    if @tries >= @bounds.max_tries { fail TooManyPaths {} }
    stop.tried += 1
    @tries += 1

    // The paths that were ahead still are, apart from those that take this tie.
    spec tried = self
    prove every path: Path {
      if @family.joins(@span, path) and before.has_ahead(path) {
        tried.has_ahead(path) or tried.goes_on_by(path, tie)
      }
    } by {
      one_tie_is_tried(before, tried, tie, path)
    }

    distance = @distances[tie.relative] else continue
    Member { person, ties } = @family.members[tie.relative]
    if @path.hops.size + 1 + distance > @span.max_links or @path.passes(person.id) { continue }

    // No path goes on past the goal, so its ties count as tried.
    is_found = tie.relative == @goal
    @path.hops.push(Hop { relation: tie.relation, person })
    @stops.push(Stop { place: tie.relative, tried: if is_found { ties.size } else { 0 } })
    prove every path: Path, depth: Size {
      if tried.turns_off(path, depth) { @turns_off(path, depth) }
    }

    prove every path: Path {
      if @family.joins(@span, path) and tried.goes_on_by(path, tie) {
        if is_found { @path == path } else { @turns_off(path, top + 1) }
      }
    }

    if not is_found { continue }

    if @paths >= @bounds.max_paths { fail TooManyPaths {} }
    @paths += 1
    return true
  }

  false
}

fn Search.finish(edit self) {
  while @advance() {}
}

// The greatest length, from `min_links` to `bounds.max_links`, at which a search can find every
// path. Fails if there's none.
pub fn Family.searchable_length(
  self,
  from_id: Int,
  to_id: Int,
  min_links: Size,
  bounds: Bounds,
) -> Size {
  require from_id != to_id
  claim if succeeds { min_links <= result <= bounds.max_links }

  // Most searches fit at the full length, and so are only made once.
  for max_links in reverse min_links..=bounds.max_links {
    var search = @search(from_id, to_id, Bounds { ..bounds, max_links })
    search.finish() catch TooManyPaths(_) { continue }
    return max_links
  }

  fail TooManyPaths {}
}

// How many links each person is from the goal, or none if that's more than `max_links`.
fn Family.distances_to(self, goal: Place, max_links: Size) -> SideTable<Place, Int?> {
  require Int(goal) < @members.size
  claim are_distances(result.items, @members, goal, max_links)

  var distances = SideTable<Place, Int?>.filled(@members, none)
  distances[goal] = 0

  var frontier: List<Place> = [goal]
  for done in 0..max_links {
    invariant are_distances(distances.items, @members, goal, done)
    invariant every at, known in distances.items {
      if known == done {
        any place in frontier { Int(place) == at }
      }
    }

    var reached = List<Place>()
    spec before = distances.items
    for i, place in frontier {
      invariant is_widened(before, distances.items, reached, done + 1)
      invariant every each in frontier[..i] {
        @members.get(Int(each)) is some(member) and are_reached(member.ties, distances.items)
      }

      ties = @members[place].ties
      for j, tie in ties {
        invariant are_reached(ties[..j], distances.items)

        if distances[tie.relative] is not none { continue }
        distances[tie.relative] = done + 1
        reached.push(tie.relative)
      }
    }

    frontier = reached
  }

  distances
}
