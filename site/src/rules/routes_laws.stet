// Why sliding the quilt gives the true distance: a route arrives, and no path is shorter.
part of routes

pub proof fn no_path_is_shorter_than_the_distance(from: Patch, path: [Patch], to: Patch) {
  require is_in_range(from), is_in_range(to), leads(from, path, to)
  claim steps_between(from, to) <= path.size

  // No two patches in range are over two million steps apart, so a longer path needs no argument.
  sliding_back_finds_the_patch(from, to)
  if path.size <= 2_000_000 { a_path_goes_no_further_than_its_steps(from, path, to) }
}

// Takes the steps of a walk backward, from the origin.
spec fn retraced(sides: [Side]) -> Edge {
  side = sides.first() else return first_edge
  retraced(sides[1..]).across().turned((4 - side) % 4)
}

// `seen_from`, in the terms that the laws use.
spec fn sighted(viewer: Patch, patch: Patch) -> Edge {
  retraced(viewer.entrances()).walked(patch.entrances())
}

proof fn retracing_goes_no_further_than_its_steps(sides: [Side]) {
  require sides.size <= 1_000_000
  claim retraced(sides).steps_out() <= sides.size

  if not sides.is_empty() {
    retracing_goes_no_further_than_its_steps(sides[1..])
    crossing_laws(retraced(sides[1..]))
  }
}

proof fn walking_undoes_retracing(sides: [Side], steps: Int) {
  require 0 <= steps <= sides.size <= 1_000_000
  claim retraced(sides).walked(sides[..steps]) == retraced(sides[steps..])

  if steps > 0 {
    walking_undoes_retracing(sides, steps - 1)
    retracing_goes_no_further_than_its_steps(sides[steps..])
    crossing_laws(retraced(sides[steps..]))
  }
}

proof fn a_neighbor_is_a_step_further_at_most(from: Patch, patch: Patch, side: Side) {
  require is_in_range(from), patch.steps_out() <= 3_000_000
  claim patch.neighbor(side) returns _
  claim patch.neighbor(side).steps_out() <= patch.steps_out() + 1
  claim sighted(from, patch.neighbor(side)).steps_out() <= sighted(from, patch).steps_out() + 1

  (edge, base) = (Edge { patch, side }, retraced(from.entrances()))
  a_crossing_is_one_step(edge)
  retracing_goes_no_further_than_its_steps(from.entrances())
  a_walk_goes_no_further_than_its_steps(base, patch.entrances())
  neighbors_stay_neighbors(edge, base)
  crossing_laws(edge.slid(base))
}

pub proof fn a_path_goes_no_further_than_its_steps(from: Patch, path: [Patch], to: Patch) {
  require is_in_range(from), path.size <= 2_000_000, leads(from, path, to)
  decreases path.size
  claim to.steps_out() <= from.steps_out() + path.size
  claim sighted(from, to).steps_out() <= path.size

  if path.is_empty() {
    walking_undoes_retracing(from.entrances(), from.steps_out())
  } else {
    shorter = path[..path.size - 1]
    before = shorter.last() else from
    a_path_goes_no_further_than_its_steps(from, shorter, before)
    a_neighbor_is_a_step_further_at_most(from, before, 0)
    a_neighbor_is_a_step_further_at_most(from, before, 1)
    a_neighbor_is_a_step_further_at_most(from, before, 2)
    a_neighbor_is_a_step_further_at_most(from, before, 3)
    prove before.adjoins(to)
  }
}

proof fn a_walk_slides_as_one(start: Edge, sides: [Side], base: Edge) {
  require start.steps_out() + sides.size + base.steps_out() <= 3_000_000
  claim start.walked(sides).slid(base) == start.slid(base).walked(sides)

  if sides.last() is some(side) {
    shorter = sides[..sides.size - 1]
    a_walk_slides_as_one(start, shorter, base)
    a_walk_goes_no_further_than_its_steps(start, shorter)
    neighbors_stay_neighbors(start.walked(shorter).turned(side), base)
  }
}

// Slid out to where a walk ends, its retracing runs back along that walk.
proof fn a_retracing_slides_onto_its_walk(sides: [Side], steps: Int) {
  require 0 <= steps <= sides.size <= 1_000_000
  decreases sides.size - steps

  spec end = first_edge.walked(sides)
  claim retraced(sides[steps..]).slid(end) == first_edge.walked(sides[..steps])

  if steps < sides.size {
    further = retraced(sides[steps + 1..])
    leaving = first_edge.walked(sides[..steps]).turned(sides[steps])
    a_retracing_slides_onto_its_walk(sides, steps + 1)
    retracing_goes_no_further_than_its_steps(sides[steps + 1..])
    a_walk_goes_no_further_than_its_steps(first_edge, sides)
    neighbors_stay_neighbors(further, end)
    crossing_laws(leaving)
    prove further.across().slid(end) == leaving
  }
}

proof fn sliding_back_finds_the_patch(from: Patch, to: Patch) {
  require is_in_range(from), is_in_range(to)

  spec base = Edge { patch: from, side: 0 }
  claim sighted(from, to).slid(base).patch == to
  claim sighted(from, to).steps_out() <= from.steps_out() + to.steps_out()

  // Sliding out to `from` undoes the retracing of its way, and leaves the way to `to`.
  the_way_arrives(from)
  the_way_arrives(to)
  retracing_goes_no_further_than_its_steps(from.entrances())
  a_walk_goes_no_further_than_its_steps(retraced(from.entrances()), to.entrances())
  a_retracing_slides_onto_its_walk(from.entrances(), 0)
  a_walk_slides_as_one(retraced(from.entrances()), to.entrances(), base)
}

proof fn a_crossing_leads_on(from: Patch, path: [Patch], edge: Edge) {
  require leads(from, path, edge.patch), edge.steps_out() <= 3_000_000
  claim leads(from, path + [edge.across().patch], edge.across().patch)
  claim edge.across().steps_out() <= edge.steps_out() + 1

  a_crossing_is_one_step(Edge { ..edge, side: 0 })
  a_crossing_is_one_step(Edge { ..edge, side: 1 })
  a_crossing_is_one_step(Edge { ..edge, side: 2 })
  a_crossing_is_one_step(Edge { ..edge, side: 3 })
}

proof fn a_walk_adds_no_more_than_its_steps(viewer: Patch, start: Edge, sides: [Side]) {
  require is_in_range(viewer), start.steps_out() + sides.size <= 3_000_000
  claim steps_between(viewer, start.walked(sides).patch)
    <= steps_between(viewer, start.patch) + sides.size

  if sides.last() is some(side) {
    shorter = sides[..sides.size - 1]
    leaving = start.walked(shorter).turned(side)
    a_walk_adds_no_more_than_its_steps(viewer, start, shorter)
    a_walk_goes_no_further_than_its_steps(start, shorter)
    a_neighbor_is_a_step_further_at_most(viewer, leaving.patch, leaving.side)
  }
}

pub proof fn no_detour_is_shorter(from: Patch, via: Patch, to: Patch) {
  require is_in_range(from), is_in_range(via), is_in_range(to)
  claim steps_between(from, to) <= steps_between(from, via) + steps_between(via, to)

  sliding_back_finds_the_patch(via, to)
  a_walk_adds_no_more_than_its_steps(
    from,
    Edge { patch: via, side: 0 },
    sighted(via, to).patch.entrances(),
  )
}

pub proof fn two_patches_are_no_further_apart_than_by_the_origin(from: Patch, to: Patch) {
  require is_in_range(from), is_in_range(to)
  claim steps_between(from, to) <= from.steps_out() + to.steps_out()

  sliding_back_finds_the_patch(from, to)
}

// If it did, cutting out the loop would leave a shorter one.
pub proof fn a_shortest_path_never_returns(
  from: Patch,
  path: [Patch],
  to: Patch,
  earlier: Int,
  later: Int,
) {
  require is_in_range(from), is_in_range(to), leads(from, path, to)
  require path.size == steps_between(from, to), 0 <= earlier <= later < path.size
  claim path[later] != (if earlier == 0 { from } else { path[earlier - 1] })

  if path[later] == (if earlier == 0 { from } else { path[earlier - 1] }) {
    no_path_is_shorter_than_the_distance(from, path[..earlier] + path[later + 1..], to)
  }
}
