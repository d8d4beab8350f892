// The quilt is the same shape all over: however it slides, neighbors stay neighbors.
part of tiling

// Where this edge goes when the quilt slides and turns so that `first_edge` comes to `base`.
pub spec fn Edge.slid(self, base: Edge) -> Edge { base.walked(@patch.entrances()).turned(@side) }

pub spec fn Edge.steps_out(self) -> Int { @patch.steps_out() }

// Whether the two patches on this edge still share it after the slide.
pub spec fn Edge.holds(self, base: Edge) -> Bool { @across().slid(base) == @slid(base).across() }

pub proof fn crossing_laws(edge: Edge) {
  require edge.steps_out() < far
  claim edge.across().across() == edge
  claim edge.across().steps_out() <= edge.steps_out() + 1

  a_crossing_is_one_step(edge)
  a_crossing_is_one_step(edge.across())
  crossing_back_returns(edge)
}

pub proof fn a_walk_goes_no_further_than_its_steps(start: Edge, sides: [Side]) {
  require start.steps_out() + sides.size <= far
  claim start.walked(sides).steps_out() <= start.steps_out() + sides.size

  if sides.last() is some(side) {
    a_walk_goes_no_further_than_its_steps(start, sides[..sides.size - 1])
    crossing_laws(start.walked(sides[..sides.size - 1]).turned(side))
  }
}

// `round_corner`, in terms of `across`.
spec fn Edge.next(self) -> Edge { @across().turned(1) }

proof fn next_goes_round_the_corner(edge: Edge) {
  require edge.steps_out() < far
  claim edge.round_corner() returns _
  claim edge.round_corner() == edge.next() and edge.next().steps_out() <= edge.steps_out() + 1

  a_crossing_is_one_step(edge)
}

proof fn the_fifth_edge_is_the_first(edge: Edge) {
  require edge.steps_out() + 5 < far
  claim edge.next().next().next().next().next() == edge

  next_goes_round_the_corner(edge)
  next_goes_round_the_corner(edge.next())
  next_goes_round_the_corner(edge.next().next())
  next_goes_round_the_corner(edge.next().next().next())
  next_goes_round_the_corner(edge.next().next().next().next())
  five_meet_at_every_corner(edge)
}

proof fn an_edge_holds_from_both_sides(edge: Edge, base: Edge) {
  require edge.steps_out() + base.steps_out() < far, edge.holds(base)
  claim edge.across().holds(base)

  crossing_laws(edge)
  a_walk_goes_no_further_than_its_steps(base, edge.patch.entrances())
  crossing_laws(edge.slid(base))
}

// Whether this edge lies between a parent and its child.
spec fn Edge.is_in_tree(self) -> Bool {
  @side == 0 or fork_beyond(@patch.seam(), @side) is not none
}

spec fn Edge.is_right_seam(self) -> Bool { @side == 3 and @patch.seam() == :on_right }

// A slide follows the tree, so those edges hold by its definition.
proof fn an_entrance_holds(patch: Patch, base: Edge) {
  require patch.steps_out() + base.steps_out() < far, patch.spoke is not none
  claim patch.entrance().holds(base) and Edge { patch, side: 0 }.holds(base)

  crossing_laws(Edge { patch, side: 0 })
  an_edge_holds_from_both_sides(patch.entrance(), base)
}

proof fn the_tree_holds(edge: Edge, base: Edge) {
  require edge.steps_out() + base.steps_out() + 1 < far, edge.is_in_tree()
  claim edge.holds(base)

  // It's the entrance either to this patch or to the one beyond.
  crossing_laws(edge)
  if edge.side == 0 and edge.patch.spoke is not none {
    an_entrance_holds(edge.patch, base)
  } else {
    // The patch beyond is this one's child.
    prove edge.across().patch.spoke is not none and edge.across().patch.entrance() == edge
    an_entrance_holds(edge.across().patch, base)
  }
}

// Five patches meet at the corner both before and after the slide, so if four edges there hold, the
// fifth has to.
proof fn the_last_edge_at_a_corner_holds(edge: Edge, base: Edge) {
  spec second = edge.next()
  spec third = second.next()
  spec fourth = third.next()

  require edge.steps_out() + base.steps_out() + 5 < far
  require edge.holds(base), second.holds(base), third.holds(base), fourth.holds(base)

  claim fourth.next().holds(base)

  a_walk_goes_no_further_than_its_steps(base, edge.patch.entrances())
  the_fifth_edge_is_the_first(edge)
  the_fifth_edge_is_the_first(edge.slid(base))
  prove second.slid(base) == edge.slid(base).next()
  prove third.slid(base) == second.slid(base).next()
  prove fourth.slid(base) == third.slid(base).next()
  fifth = fourth.next()
  prove fifth.slid(base) == fourth.slid(base).next()
  prove fifth.slid(base).next() == edge.slid(base)
  prove fifth.slid(base).across() == edge.slid(base).turned(3)
  prove fifth.across() == edge.turned(3)
}

spec fn Edge.comes_before(self, seam: Edge) -> Bool {
  @is_in_tree() or (@is_right_seam() and @steps_out() < seam.steps_out())
}

// At the inner end of a seam's edge, the other four are in the tree, or earlier on that seam.
proof fn a_seam_leads_inward(seam: Edge) {
  require seam.is_right_seam(), seam.steps_out() + 5 < far

  spec second = seam.turned(1).next()
  claim second.comes_before(seam)
  claim second.next().comes_before(seam)
  claim second.next().next().comes_before(seam)

  parent_is_a_step_nearer(seam.patch)
  parent_is_a_step_nearer(seam.patch.parent())
}

// So a seam closes like a zip, from the inside outward.
proof fn a_seam_holds(edge: Edge, base: Edge) {
  require edge.is_right_seam(), edge.steps_out() + base.steps_out() + 9 < far
  decreases edge.steps_out()
  claim edge.holds(base)

  first = edge.turned(1)
  second = first.next()
  third = second.next()
  fourth = third.next()
  crossing_laws(first)
  crossing_laws(second)
  crossing_laws(third)
  crossing_laws(fourth)

  // The other four edges at its inner corner hold, and it's the fifth.
  a_seam_leads_inward(edge)
  the_tree_holds(first, base)
  if second.is_in_tree() { the_tree_holds(second, base) } else { a_seam_holds(second, base) }
  if third.is_in_tree() { the_tree_holds(third, base) } else { a_seam_holds(third, base) }
  if fourth.is_in_tree() { the_tree_holds(fourth, base) } else { a_seam_holds(fourth, base) }
  the_last_edge_at_a_corner_holds(first, base)
  the_fifth_edge_is_the_first(first)
  an_edge_holds_from_both_sides(fourth.next(), base)
}

pub proof fn neighbors_stay_neighbors(edge: Edge, base: Edge) {
  require edge.steps_out() + base.steps_out() + 10 < far
  claim edge.holds(base)

  if edge.is_in_tree() {
    the_tree_holds(edge, base)
  } else if edge.is_right_seam() {
    a_seam_holds(edge, base)
  } else {
    crossing_laws(edge)

    // This is a seam's left bank, so start from the right one.
    prove edge.across().is_right_seam()
    a_seam_holds(edge.across(), base)
    an_edge_holds_from_both_sides(edge.across(), base)
  }
}
