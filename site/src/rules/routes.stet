// Distances and shortest routes. The quilt is the same shape all over, so the way from one patch to
// another is found by sliding the quilt until the first one is at the origin.
import ./tiling { Edge, Patch, Side, origin }

// Where side 0 of `patch` would be, if the quilt slid until `viewer` was at the origin.
pub fn seen_from(viewer: Patch, patch: Patch) -> Edge {
  var edge = Edge { patch: origin, side: 0 }
  for side in reverse viewer.way() { edge = edge.crossed().turned((4 - side) % 4) }
  for side in patch.way() { edge = edge.turned(side).crossed() }
  edge
}

// The fewest steps that lead from one patch to the other.
pub fn distance(from: Patch, to: Patch) -> Int { seen_from(from, to).patch.depth() }

// The patches on a shortest route, which begins beside `from` and ends on `to`.
pub fn route(from: Patch, to: Patch) -> List<Patch> {
  var patches = List<Patch>(), edge = Edge { patch: from, side: 0 }
  for side in seen_from(from, to).patch.way() {
    edge = edge.turned(side).crossed()
    patches.push(edge.patch)
  }

  patches
}

// Walks out from the origin. The first number is the side to leave by, and after that, 1 turns
// left, 2 goes straight on, 3 turns right and 0 goes back.
pub fn walk(turns: [Side]) -> Patch {
  var edge = Edge { patch: origin, side: 0 }
  for turn in turns { edge = edge.turned(turn).crossed() }
  edge.patch
}
