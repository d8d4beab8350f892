// What's proved about the shape of the quilt, for every patch however far out it lies.
part of tiling

pub proof fn crossing_back_returns(edge: Edge) { claim edge.crossed().crossed() == edge }

pub proof fn neighbors_are_mutual(a: Patch, b: Patch) {
  require a.adjoins(b)
  claim b.adjoins(a)

  crossing_back_returns(Edge { patch: a, side: 0 })
  crossing_back_returns(Edge { patch: a, side: 1 })
  crossing_back_returns(Edge { patch: a, side: 2 })
  crossing_back_returns(Edge { patch: a, side: 3 })
}

pub proof fn the_four_neighbors_differ(patch: Patch, side: Side, other_side: Side) {
  claim patch.neighbor(side) != patch
  claim side == other_side or patch.neighbor(side) != patch.neighbor(other_side)
}

// Whether going round the corner from this edge comes back to it after five patches.
fn closes_in_five(edge: Edge) -> Bool {
  edge.round_corner().round_corner().round_corner().round_corner().round_corner() == edge
}

pub proof fn five_meet_at_every_corner(edge: Edge) {
  claim closes_in_five(edge)

  // The prover has to be shown the cases.
  (side, seam) = (edge.side, edge.patch.seam())
  leg = edge.patch.legs.last() else Leg { fork: :middle, steps: 1 }
  prove if side == 1 and seam == :nowhere { closes_in_five(edge) }
  prove if side == 1 and seam == :on_left { closes_in_five(edge) }
  prove if side == 1 and seam == :on_right { closes_in_five(edge) }
  prove if side == 2 and seam == :nowhere { closes_in_five(edge) }
  prove if side == 2 and seam == :on_left { closes_in_five(edge) }
  prove if side == 2 and seam == :on_right { closes_in_five(edge) }
  prove if side == 3 and seam == :nowhere { closes_in_five(edge) }
  prove if side == 3 and seam == :on_left { closes_in_five(edge) }
  prove if side == 3 and seam == :on_right and leg.steps % 3 == 0 { closes_in_five(edge) }
  prove if side == 3 and seam == :on_right and leg.steps % 3 == 1 { closes_in_five(edge) }
  prove if side == 0 and leg.fork == :left { closes_in_five(edge) }
  prove if side == 0 and leg.fork == :middle { closes_in_five(edge) }
  prove if side == 0 and leg.fork == :right { closes_in_five(edge) }
}

pub proof fn the_five_at_a_corner_differ(edge: Edge) {
  claim edge.round_corner().patch != edge.patch
  claim edge.round_corner().round_corner().patch != edge.patch
}
