// The shape of the quilt: square patches, five at every corner, going on for ever.
//
// A patch is named by a shortest way to it from the origin, and its neighbors are worked out from
// that name alone. No coordinates come into it, so they're exact however far the needle wanders.
//
// Those shortest ways form a tree. Most of a patch's sides lead along the tree, to its parent or to
// a child. The rest lie on a *seam*, where the rightmost patches of one branch run up against the
// leftmost patches of the next.
part tiling_laws
part way_laws
part slide_laws

// Sides are numbered clockwise. Everywhere but at the origin, side 0 faces the patch's parent.
pub type Side = Int where 0 <= it <= 3

type Fork = left | middle | right

// A stretch of the way on which the same fork is taken several times running.
data Leg { fork: Fork, steps: Int }

// `spoke` is the side by which the way leaves the origin, or none for the origin itself.
pub type Patch { spoke: Side?, legs: List<Leg> }
  claim @spoke is not none or @legs.is_empty()
  claim every leg in @legs { leg.steps >= 1 }
  claim every i in 1..@legs.size { can_follow(@legs[i - 1], @legs[i].fork) }

pub const origin = Patch { spoke: none, legs: [] }

// One side of one patch.
pub data Edge { patch: Patch, side: Side }

// A patch that lies on a seam has no middle fork.
type Seam = nowhere | on_left | on_right

// A seam zigzags, so along each of its banks, two patches in every three have a side on it.
fn Leg.seam(self) -> Seam {
  match @fork {
    :left if @steps % 3 != 0 => :on_left
    :right if @steps % 3 != 2 => :on_right
    else => :nowhere
  }
}

fn can_follow(leg: Leg, fork: Fork) -> Bool {
  fork != leg.fork and (fork != :middle or leg.seam() == :nowhere)
}

fn Patch.seam(self) -> Seam {
  if @legs.last() is some(leg) { leg.seam() } else { :nowhere }
}

// The fork that lies beyond side 1, 2 or 3, or none if the seam does.
table fork_beyond(seam: Seam, side: Side) -> Fork? {
  :on_left  | 1 => none
  :on_left  | 2 => :left
  :on_right | 2 => :right
  :on_right | 3 => none
  _         | 1 => :left
  _         | 2 => :middle
  _         | _ => :right
}

table side_toward(seam: Seam, fork: Fork) -> Side {
  :on_left  | :left   => 2
  :on_right | :right  => 2
  _         | :left   => 1
  _         | :middle => 2
  _         | :right  => 3
}

fn Patch.descend(self, fork: Fork, steps: Int) -> Patch {
  proved require @spoke is not none and steps >= 1 and (fork != :middle or @seam() == :nowhere)

  var legs = copy @legs
  if legs.last() is some(leg) and leg.fork == fork {
    legs[legs.size - 1].steps += steps
  } else {
    legs.push(Leg { fork, steps })
  }

  Patch { spoke: @spoke, legs }
}

fn Patch.without_last_leg(self) -> Patch {
  proved require not @legs.is_empty()

  Patch { spoke: @spoke, legs: @legs[..@legs.size - 1] }
}

fn Patch.parent(self) -> Patch {
  leg = @legs.last() else return origin
  start = @without_last_leg()
  if leg.steps == 1 { start } else { start.descend(leg.fork, leg.steps - 1) }
}

// The parent's side of the edge between this patch and its parent.
fn Patch.entrance(self) -> Edge {
  parent = @parent()
  leg = @legs.last() else return Edge { patch: parent, side: @spoke else 0 }
  Edge { patch: parent, side: side_toward(parent.seam(), leg.fork) }
}

// The child that lies beyond this edge, if it leads to one.
pub fn Edge.child(self) -> Patch? {
  if @patch.spoke is none { return Patch { spoke: @side, legs: [] } }
  if @side == 0 { return none }
  @patch.descend(try fork_beyond(@patch.seam(), @side), 1)
}

// The edge that's this many sides further round the same patch, clockwise.
pub fn Edge.turned(self, sides: Side) -> Edge {
  Edge { patch: copy @patch, side: (@side + sides) % 4 }
}

// Goes back to where the seam begins, steps over to the next branch, and follows the other bank.
fn Patch.cross_seam(self) -> Edge {
  proved require @seam() != :nowhere

  leg = @legs[@legs.size - 1]
  entrance = @without_last_leg().entrance()
  is_level = leg.steps % 3 == 1
  if leg.fork == :right {
    branch = entrance.turned(1).child() else panic("a seam has a branch on its right")
    Edge { patch: branch.descend(:left, if is_level { leg.steps } else { leg.steps - 1 }), side: 1 }
  } else {
    branch = entrance.turned(3).child() else panic("a seam has a branch on its left")
    Edge {
      patch: branch.descend(:right, if is_level { leg.steps } else { leg.steps + 1 }),
      side: 3,
    }
  }
}

// The same edge, as the patch on its other side has it.
pub fn Edge.crossed(self) -> Edge {
  if @child() is some(child) { return Edge { patch: child, side: 0 } }
  if @side == 0 { @patch.entrance() } else { @patch.cross_seam() }
}

// The next edge round the corner at this edge's anticlockwise end.
pub fn Edge.round_corner(self) -> Edge { @crossed().turned(1) }

pub fn Patch.neighbor(self, side: Side) -> Patch { Edge { patch: self, side }.crossed().patch }

pub fn Patch.neighbors(self) -> [Patch; 4] {
  [@neighbor(0), @neighbor(1), @neighbor(2), @neighbor(3)]
}

// Patches adjoin if they share a side. A shared corner isn't enough.
pub fn Patch.adjoins(self, other: Patch) -> Bool { @neighbors().has(other) }

// How many steps it is from the origin.
pub fn Patch.depth(self) -> Int {
  claim result == @steps_out()

  if @spoke is none { 0 } else { 1 + @legs.sum(leg => leg.steps) }
}

// The side by which each patch is left, on the way here from the origin.
pub fn Patch.way(self) -> List<Side> {
  claim result == @entrances()

  spoke = @spoke else return []
  var sides: List<Side> = [spoke], seam = Seam.nowhere
  for at, leg in @legs {
    invariant sides == @ancestor(at, 0).entrances() and seam == @ancestor(at, 0).seam()

    for done in 0..leg.steps {
      invariant sides == @ancestor(at, done).entrances() and seam == @ancestor(at, done).seam()

      proof next_ancestor(self, at, done)
      sides.push(side_toward(seam, leg.fork))
      seam = Leg { fork: leg.fork, steps: done + 1 }.seam()
    }
  }

  sides
}

pub fn Patch.name(self) -> Text { "o{@way().map(side => "{side}").join("")}" }
