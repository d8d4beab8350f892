// What's proved about the way from the origin to a patch: it arrives, and no way is shorter.
part of tiling

// A patch's name overflows if it lies far enough out, so these laws stop well short of that.
pub const far = 1_000_000_000

pub const first_edge = Edge { patch: origin, side: 0 }

// `depth`, with no limit on its size.
pub spec fn Patch.steps_out(self) -> Int {
  opaque

  claim result >= 0

  if @spoke is none { 0 } else { 1 + @legs.sum(leg => leg.steps) }
}

// `way`, worked out a parent at a time.
pub spec fn Patch.entrances(self) -> [Side] {
  opaque

  decreases @steps_out()
  claim result.size == @steps_out()

  parent_is_a_step_nearer(self)
  if @spoke is none { [] } else { @parent().entrances() + [@entrance().side] }
}

// The patch on the way here after this many whole legs, and `steps` of the next.
spec fn Patch.ancestor(self, legs: Int, steps: Int) -> Patch {
  require 0 <= legs <= @legs.size
  require steps == 0 or (legs < @legs.size and 0 < steps <= @legs[legs].steps)

  if steps == 0 { return Patch { spoke: @spoke, legs: @legs[..legs] } }
  Patch { spoke: @spoke, legs: @legs[..legs] + [Leg { fork: @legs[legs].fork, steps }] }
}

proof fn parent_is_a_step_nearer(patch: Patch) {
  claim if patch.spoke is none {
    patch.steps_out() == 0
  } else {
    patch.parent().steps_out() == patch.steps_out() - 1
  }
}

proof fn next_ancestor(patch: Patch, legs: Int, steps: Int) {
  require 0 <= legs < patch.legs.size, 0 <= steps < patch.legs[legs].steps

  spec here = patch.ancestor(legs, steps)
  spec next = patch.ancestor(legs, steps + 1)
  claim next.entrances() == here.entrances() + [side_toward(here.seam(), patch.legs[legs].fork)]

  prove next.parent() == here
}

// `crossed`, kept closed so that the proofs about whole walks go by its laws and not its cases.
pub spec fn Edge.across(self) -> Edge {
  opaque

  @crossed()
}

pub proof fn a_crossing_is_one_step(edge: Edge) {
  require edge.patch.steps_out() <= far
  claim edge.crossed() returns _
  claim edge.across().patch.steps_out() <= edge.patch.steps_out() + 1
}

// Turns by each of `sides`, and crosses after each turn.
pub spec fn Edge.walked(self, sides: [Side]) -> Edge {
  side = sides.last() else return self
  @walked(sides[..sides.size - 1]).turned(side).across()
}

pub proof fn the_way_arrives(patch: Patch) {
  require patch.steps_out() <= far
  decreases patch.steps_out()
  claim first_edge.walked(patch.entrances()) == Edge { patch, side: 0 }

  if patch.spoke is not none {
    the_way_arrives(patch.parent())
    a_crossing_is_one_step(patch.entrance())
    crossing_back_returns(Edge { patch, side: 0 })
  }
}
