// The shops' pins, which keep clear of the letters.
import ../geometry/disk { Motion, Point, scale_at }
import ../rules/shops { Shop }
import ../state/play
import ../state/viewpoint
import ./outlines { plot, radius }

// On a patch that's smaller than this scale, a pin would be too small to see.
const smallest_holding = 0.2

// `size` is the radius of the head.
data Shape { tip: Point, head: Point, size: F64 }

// The shops' pins lean opposite ways, so that both show when they share a patch.
fn shape_of(shop: Shop, frame: Motion) -> Shape {
  lean = if shop == :noodles { -1.0 } else { 1.0 }
  center = frame.center()

  // A large patch has room for it in a corner.
  if scale_at(center) >= smallest_holding {
    head = frame.apply(Point { x: 0.245 * lean, y: 0.245 })
    tip = frame.apply(Point { x: 0.1 * lean, y: 0.215 })
    return Shape { tip, head, size: 0.008 + 0.042 * scale_at(head) }
  }

  // From a small one it sticks out toward the hem, where there are no letters.
  outward = Point.at_angle(center.angle())
  Shape {
    tip: outward * (center.length() + 0.2 * scale_at(center)),
    head: outward * Point.at_angle(0.05 * lean) * 0.99,
    size: 0.018,
  }
}

pub view Pin(shop: Shop) {
  live patch = play.game.pins.of(shop)
  live shape = shape_of(shop, viewpoint.camera.frame_of(@patch))
  live size = (@shape.size * radius).round_to(1)

  <g class="pin {shop.name}" data-pinned={@patch.name()}>
    <path d="M{plot(@shape.tip)} {plot(@shape.head)}" stroke-width={@size / 4.0}/>
    <g class="head" transform="translate({plot(@shape.head)}) scale({@size})">
      <circle r="1"/>
      <circle class="shine" cx="-0.3" cy="-0.35" r="0.28"/>
    </g>
  </g>
}
