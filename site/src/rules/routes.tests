import random

// The patches at each distance from `center`, by a plain breadth-first search.
fn rings_around(center: Patch, count: Int) -> List<List<Patch>> {
  var seen = Set.of([center]), rings: List<List<Patch>> = [[center]]
  for inner in 0..count {
    var ring = List<Patch>()
    for patch in rings[inner] {
      for neighbor in patch.neighbors() {
        if not seen.has(neighbor) {
          seen.add(neighbor)
          ring.push(neighbor)
        }
      }
    }

    rings.push(ring)
  }

  rings
}

// These are the terms of the tiling's known growth series, (1+2x+4x²+2x³+x⁴) / (1-2x-2x³+x⁴).
test "the rings round any patch have the sizes of the order-5 square tiling" (turns: List<Side>) {
  expect rings_around(walk(turns), 5).map(ring => ring.size) == [1, 4, 12, 28, 64, 148]
}

test "distances agree with a breadth-first search" (turns: List<Side>) {
  center = walk(turns)
  for steps, ring in rings_around(center, 3) {
    expect ring.all(patch => distance(center, patch) == steps)
  }
}

test "a patch's depth is its distance from the origin" {
  for steps, ring in rings_around(origin, 9) { expect ring.all(patch => patch.depth() == steps) }
}

test "a route steps from neighbor to neighbor, and arrives" (out: List<Side>, back: List<Side>) {
  (from, to) = (walk(out), walk(back))
  var here = from
  for patch in route(from, to) {
    expect here.adjoins(patch)
    here = patch
  }

  expect here == to
  expect route(from, to).size == distance(to, from)
}

// The proofs say nothing of a call that panics, so this runs the code further out than a game goes.
test "on a long wander, each step changes a distance by one at most, and some step shortens it" {
  var rng = random.new(each(0..4))
  sign = walk(List.filled_by(each(5, 100), _ => Side(rng.between(1, 3))))
  var edge = first_edge
  while edge.patch.depth() < 200 {
    edge = edge.turned(Side(rng.between(1, 3))).crossed()
    steps = distance(edge.patch, sign)
    changes = edge.patch.neighbors().map(patch => distance(patch, sign) - steps)
    expect changes.all(change => change.abs() <= 1) and changes.has(-1) == (edge.patch != sign)
    expect distance(sign, edge.patch) == steps
    expect (route(edge.patch, sign).last() else edge.patch) == sign
  }
}

test "it takes five left turns to get round a corner, and four aren't enough" {
  expect walk([0, 1, 1, 1]) != origin
  expect walk([0, 1, 1, 1, 1]) == origin
}
