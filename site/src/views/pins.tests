import ../geometry/camera { Camera, surroundings }
import ../rules/routes { walk }
import ../rules/tiling { origin }

// How far a point is outside the square that holds any letter on a patch with this center.
fn clearance(point: Point, center: Point) -> F64 {
  half = 0.005 * scale_at(center) * (29.0 - 9.0 * scale_at(center))
  (across, down) = ((point.x - center.x).abs(), (point.y - center.y).abs())
  max(0.0, across - half).hypot(max(0.0, down - half))
}

test "on any patch, however the quilt is turned, both pins show and neither covers a letter" {
  var camera = Camera()
  camera.approach(walk([0, 1]), each(0.0, 0.13, 0.3))
  camera.level(walk([1]), walk([3]), each(0.0, 0.2, 0.5, 0.7))
  frames = surroundings(origin).map(placed => camera.frame_of(placed.patch))
  lettered = frames.map(frame => frame.center()).filter(center => scale_at(center) >= 0.09)
  for frame in frames {
    pins = Shop.all.map(shop => shape_of(shop, frame))
    expect (pins[0].head - pins[1].head).length() > pins[0].size + pins[1].size
    for pin in pins {
      expect pin.size > 0.012
      for center in lettered { expect clearance(pin.head, center) > pin.size }
    }
  }
}
