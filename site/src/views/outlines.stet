// The shapes of a patch, as SVG paths.
import ../geometry/camera { quarter_turn, to_corner, to_side }
import ../geometry/disk { Motion, Point, scale_at }

// The hem's radius in the picture, and how far the picture goes from its middle.
pub const radius = 1000.0
pub const extent = 1120.0

// Further along a route than this, a mark would be too small to see.
pub const steps_in_sight = 8

// A square with bowed sides: a corner, the middle of a side, the next corner, and so on round.
pub type Square = [Point; 8]

fn square(size: F64) -> Square {
  var points = [Point {}; 8]
  for i in 0..8 {
    reach = if i % 2 == 0 { to_corner } else { to_side }
    points[i] = Point.at_angle(F64(i + 1) * quarter_turn / 2.0) * (reach / 2.0).tanh() * size
  }

  points
}

pub const border: Square = square(0.93)
pub const stitching: Square = square(0.82)

// A point of the disk, in the picture's units.
pub fn plot(point: Point) -> Text { "{tenths(point.x)} {tenths(point.y)}" }

fn tenths(coordinate: F64) -> F64 { (coordinate * radius * 10.0).round() / 10.0 }

// Goes on from `from` to `to`, by a curve that passes through `middle`.
pub fn curve(from: Point, middle: Point, to: Point) -> Text {
  "Q{plot(middle * 2.0 - (from + to) / 2.0)} {plot(to)}"
}

pub fn outline(frame: Motion, shape: Square) -> Text {
  points = shape.map(point => frame.apply(point))
  var path = "M{plot(points[0])}"
  for i in 0..8 by 2 {
    path.add(curve(points[i], points[i + 1], points[(i + 2) % 8]))
  }

  path + "Z"
}

// A patch that's too small for its curves to show.
pub fn rough_outline(frame: Motion) -> Text {
  polygon(frame, [border[0], border[2], border[4], border[6]])
}

fn polygon(frame: Motion, points: [Point]) -> Text {
  "M{points.map(point => plot(frame.apply(point))).join(" ")}Z"
}

// Traditional ways to piece a patch together from two fabrics.
pub type Block = pinwheel | hourglass | diamond | four_patch

// The pieces that are cut from the lighter fabric.
pub fn pieces(frame: Motion, block: Block) -> Text {
  (middle, at) = (Point {}, stitching)
  match block {
    :pinwheel => [0, 2, 4, 6].map(i => polygon(frame, [middle, at[i], at[i + 1]])).join("")
    :hourglass => [0, 4].map(i => polygon(frame, [middle, at[i], at[i + 1], at[i + 2]])).join("")
    :diamond => polygon(frame, [at[1], at[3], at[5], at[7]])
    :four_patch => [1, 5].map(i => polygon(frame, [middle, at[i], at[i + 1], at[i + 2]])).join("")
  }
}

// A transform that puts an upright drawing at this point, as large as it would look there.
pub fn standing_at(point: Point, size: F64 = 1.0) -> Text {
  "translate({plot(point)}) scale({(scale_at(point) * size).round_to(3)})"
}

// Letters fill more of a small patch than of a large one, so that they can be read further out.
pub fn letter_at(point: Point) -> Text { standing_at(point, size: 29.0 - 9.0 * scale_at(point)) }
