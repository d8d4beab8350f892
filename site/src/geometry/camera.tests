import ../rules/routes { route, walk }

// The corner at the clockwise end of an edge.
fn corner(camera: Camera, edge: Edge) -> Point {
  angle = (F64(edge.side) + 0.5) * quarter_turn
  camera.frame_of(edge.patch).apply(Point.at_angle(angle) * (to_corner / 2.0).tanh())
}

fn coincide(a: Point, b: Point) -> Bool { (a - b).length() < 1e-9 }

// A camera that has come to `patch` in uneven slides, turning as it went.
fn traveled_to(patch: Patch) -> Camera {
  var camera = Camera()
  for step in route(origin, patch) {
    camera.approach(step, 0.37)
    camera.level(origin, walk([1]), 0.5)
    camera.approach(step, 1.0)
  }

  camera
}

test "after sliding 200 patches, neighbors still share their corners on the screen" {
  far = walk(List.filled_by(each(0, 7, 200), i => Side(1 + i * i % 7 % 3)))
  camera = traveled_to(far)
  expect camera.anchor == far and coincide(camera.center_of(far), Point {})
  for placed in surroundings(far).filter(placed => placed.frame.center().length() < 0.9) {
    for side in 0..4 {
      edge = Edge { patch: placed.patch, side }
      expect coincide(corner(camera, edge), corner(camera, edge.crossed().turned(3)))
    }
  }
}

test "each patch in sight is listed once, in its place, and is found by pointing at it" {
  var camera = traveled_to(walk([3, 1, 2, 3]))
  camera.approach(origin, 0.1)
  in_sight = surroundings(camera.anchor)
  expect in_sight.size > 400 and Set.of(in_sight.map(placed => placed.patch)).size == in_sight.size
  for placed in in_sight {
    near_corner = Point { x: 0.26, y: -0.26 }
    point = camera.frame.after(placed.frame).apply(near_corner)
    expect coincide(point, camera.frame_of(placed.patch).apply(near_corner))
    expect point.length() > horizon or camera.patch_at(point) == placed.patch
  }
}

test "leveling puts one patch due left of the other" {
  var camera = Camera()
  camera.level(walk([1]), walk([3]), 1.0)
  expect (camera.center_of(walk([1])) - Point { x: -0.4859 }).length() < 0.0001
}

expect Camera().patch_at(Point { x: 0.8, y: 0.8 }) is none

test "traveling a way of any length, in any number of frames, ends with the quilt undistorted" {
  set_time_limit(120s)
  far = walk(List.filled_by(each(4, 9, 160), i => Side(1 + i * i % 7 % 3)))
  (way, frames) = (route(far, origin), each(1, 7, 180))
  var camera = Camera(anchor: far)
  for frame in 0..frames {
    camera.travel(
      way,
      F64(way.size * frame) / F64(frames),
      F64(way.size * (frame + 1)) / F64(frames),
    )
  }

  expect camera.anchor == origin and coincide(camera.center_of(origin), Point {})
  expect origin.neighbors().all(patch => (camera.center_of(patch).length() - 0.4859).abs() < 0.0001)
}
