// Where each patch appears in the disk.
//
// A patch's *frame* is the motion that carries it to its place from the middle of the disk, where
// its side 0 faces right. The camera stores only the frame of the patch that's nearest the middle,
// and finds the rest from there. So rounding can nudge the whole picture, but can never part two
// neighbors, however far the quilt slides.
import math { pi }
import ../rules/routes { seen_from }
import ../rules/tiling { Edge, Patch, Side, origin }
import ./disk { Motion, Point, between, separation }

pub const quarter_turn: F64 = pi / 2.0

// These are true distances from a patch's center, for a square whose angles are a fifth of a turn.
pub const to_side: F64 = ((pi / 5.0).cos() / (pi / 4.0).sin()).acosh()
pub const to_corner: F64 = (1.0 / (pi / 5.0).tan()).acosh()

// Beyond this radius, patches are too small to see.
const horizon = 0.991

// Steps across a side, and turns so that the side is now the one that faces right.
fn crossing(side: Side) -> Motion {
  quarter_turns(side).after(Motion.slide_to(Point { x: to_side.tanh() })).after(quarter_turns(2))
}

fn quarter_turns(count: Int) -> Motion { Motion.rotation(F64(count) * quarter_turn) }

// The frame of `patch` when `anchor` is in the middle.
fn frame_from(anchor: Patch, patch: Patch) -> Motion {
  edge = seen_from(anchor, patch)
  var frame = Motion.rotation(0.0)
  for side in edge.patch.way() { frame = frame.after(crossing(side)) }
  frame.after(quarter_turns(edge.side))
}

pub data Placed { patch: Patch, frame: Motion }

// Each patch that can be seen when `anchor` is in the middle.
pub fn surroundings(anchor: Patch) -> List<Placed> {
  var found = List<Placed>()
  explore(Edge { patch: anchor, side: 0 }, origin, Motion.rotation(0.0), edit found)
  found
}

// `twin` takes the same steps from the origin. Following only its children visits each patch once.
fn explore(entered: Edge, twin: Patch, frame: Motion, edit found: List<Placed>) {
  if frame.center().length() > horizon { return }
  found.push(Placed { patch: entered.patch, frame: frame.after(quarter_turns(-entered.side)) })
  for side in 0..4 {
    child = Edge { patch: copy twin, side }.child() else continue
    explore(entered.turned(side).crossed(), child, frame.after(crossing(side)), edit found)
  }
}

pub type Camera { pub readonly anchor: Patch, pub readonly frame: Motion }

pub fn Camera.new(anchor: Patch = origin) -> Camera {
  Camera { anchor, frame: Motion.rotation(0.0) }
}

pub fn Camera.frame_of(self, patch: Patch) -> Motion { @frame.after(frame_from(@anchor, patch)) }
pub fn Camera.center_of(self, patch: Patch) -> Point { @frame_of(patch).center() }

// The patch that covers a point, unless that's over the horizon.
pub fn Camera.patch_at(self, point: Point) -> Patch? {
  if not (point.length() <= horizon) { return none }
  var patch = @anchor
  loop {
    gap = separation(@center_of(patch), point)
    patch = patch.neighbors().first_where(other => separation(@center_of(other), point) < gap)
      else return patch
  }
}

// Slides the quilt, to bring `patch` this fraction of the way to the middle.
pub fn Camera.approach(edit self, patch: Patch, fraction: F64) {
  @frame = Motion.slide_to(-between(Point {}, @center_of(patch), fraction)).after(@frame)
  middle = @patch_at(Point {}) else panic("the middle is inside the horizon")
  self = Camera { frame: @frame_of(middle), anchor: middle }
}

// Slides the quilt along `way`, from one number of steps to another. A patch that's far enough off
// is rounded onto the hem, and can't be approached, so this heads for one that's a few steps on.
pub fn Camera.travel(edit self, way: [Patch], from: F64, to: F64) {
  var steps = from
  while steps < to {
    ahead = (steps + 8.0).to_int_clamped(1, way.size)
    next = min(to, steps + 4.0)
    @approach(way[ahead - 1], (next - steps) / (F64(ahead) - steps))
    steps = next
  }
}

// Turns the quilt, this fraction of the way to where `left` is level with `right`.
pub fn Camera.level(edit self, left: Patch, right: Patch, fraction: F64) {
  across = @center_of(right) - @center_of(left)

  // From far enough away the two are one speck, and the line between them is only rounding.
  if across.length() > 1e-9 {
    @frame = Motion.rotation(-across.angle() * fraction).after(@frame)
  }
}
