// Distances and shortest routes. The quilt is the same shape all over, so the way from one patch to
// another is found by sliding the quilt until the first one is at the origin.
import ./tiling {
  Edge, Patch, Side, origin, first_edge, crossing_laws, a_crossing_is_one_step,
  a_walk_goes_no_further_than_its_steps, neighbors_stay_neighbors, the_way_arrives,
}

part routes_laws

// The claims here cover a million steps round the origin. A game's 24 words can go 192.
pub spec fn is_in_range(patch: Patch) -> Bool { patch.steps_out() <= 1_000_000 }

// Whether `path` goes from neighbor to neighbor, beginning beside `from` and ending on `to`.
pub spec fn leads(from: Patch, path: [Patch], to: Patch) -> Bool {
  (path.last() else from) == to and every i in 0..path.size {
    (if i == 0 { from } else { path[i - 1] }).adjoins(path[i])
  }
}

// `distance`, for claims. It's the size of a `route`, and routes_laws shows that no path is
// shorter.
pub spec fn steps_between(from: Patch, to: Patch) -> Int { sighted(from, to).steps_out() }

// Where side 0 of `patch` would be, if the quilt slid until `viewer` was at the origin.
pub fn seen_from(viewer: Patch, patch: Patch) -> Edge {
  claim result == sighted(viewer, patch)

  (back, out) = (viewer.way(), patch.way())
  var edge = first_edge
  for at, side in reverse back {
    invariant edge == retraced(back[at..])

    edge = edge.crossed().turned((4 - side) % 4)
  }

  for at, side in out {
    invariant edge == retraced(back).walked(out[..at])

    edge = edge.turned(side).crossed()
  }

  edge
}

// The fewest steps that lead from one patch to the other.
pub fn distance(from: Patch, to: Patch) -> Int {
  claim result == steps_between(from, to)

  seen_from(from, to).patch.depth()
}

// The patches on a shortest route, which begins beside `from` and ends on `to`.
pub fn route(from: Patch, to: Patch) -> List<Patch> {
  claim if is_in_range(from) and is_in_range(to) { leads(from, result, to) }
  claim result.size == steps_between(from, to)

  sides = seen_from(from, to).patch.way()
  proof if is_in_range(from) and is_in_range(to) { sliding_back_finds_the_patch(from, to) }
  var patches = List<Patch>(), edge = Edge { patch: from, side: 0 }
  for at, side in sides {
    invariant edge == Edge { patch: from, side: 0 }.walked(sides[..at])
    invariant if is_in_range(from) and is_in_range(to) {
      leads(from, patches, edge.patch) and edge.steps_out() <= from.steps_out() + at
    }

    proof if is_in_range(from) and is_in_range(to) {
      a_crossing_leads_on(from, patches, edge.turned(side))
    }

    edge = edge.turned(side).crossed()
    patches.push(edge.patch)
  }

  patches
}

// Walks out from the origin. The first number is the side to leave by, and after that, 1 turns
// left, 2 goes straight on, 3 turns right and 0 goes back.
pub fn walk(turns: [Side]) -> Patch {
  claim if turns.size <= 1_000_000 { result.steps_out() <= turns.size }

  var edge = first_edge
  for at, turn in turns {
    invariant edge == first_edge.walked(turns[..at])

    edge = edge.turned(turn).crossed()
  }

  proof if turns.size <= 1_000_000 { a_walk_goes_no_further_than_its_steps(first_edge, turns) }
  edge.patch
}
