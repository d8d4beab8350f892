// The shops' signs on the quilt, and the ways to them.
import ../geometry/disk { Point, between, scale_at }
import ../rules/routes { route }
import ../rules/shops { Shop }
import ../rules/tiling { Patch }
import ../state/play
import ../state/viewpoint
import ./alphabet { tube_for }
import ./emblems { Emblem }
import ./outlines { border, letter_at, outline, plot, standing_at, steps_in_sight, stitching }

// How much of the hem a tag covers, in radians.
const tag_angle = 0.11

pub view Sign(shop: Shop) {
  live patch = play.game.signs.of(shop)
  live frame = viewpoint.camera.frame_of(@patch)
  live center = @frame.center()
  live scale = scale_at(@center)

  <g class="sign {shop.name}">
    <circle class="halo" transform="translate({plot(@center)})" r={34.0 + 300.0 * @scale}/>
    <path class="plate" d={outline(@frame, border)} stroke-width={9.0 + 6.0 * @scale}/>
    <path
      class="bulbs"
      d={outline(@frame, stitching)}
      pathLength="28"
      stroke-width={18.0 * @scale}
    />
    <path class="tube" d={tube_for(play.game.quilt.letter(@patch))} transform={letter_at(@center)}/>
    <g transform="{standing_at(@center, size: 1.7)} translate(0 -135)"><Badge shop={shop}/></g>
  </g>
}

fn bearing(shop: Shop) -> Point {
  Point.at_angle(viewpoint.camera.center_of(play.game.signs.of(shop)).angle())
}

// From far away both signs lie the same way, so their tags step aside for each other.
fn tag_position(shop: Shop) -> Point {
  apart = (bearing(:tea) / bearing(:noodles)).angle()
  aside = (max(0.0, tag_angle - apart.abs()) / 2.0).copysign(apart)
  bearing(shop) * Point.at_angle(if shop == :tea { aside } else { -aside }) * 1.062
}

// A tag on the hem, which shows where to look for a sign that's only a speck.
pub view HemTag(shop: Shop) {
  live is_needed = scale_at(viewpoint.camera.center_of(play.game.signs.of(shop))) < 0.3

  <g
    class="tag {shop.name}"
    class.idle={not @is_needed}
    transform="translate({plot(tag_position(shop))})"
  >
    <Badge shop={shop}/>
  </g>
}

view Badge(shop: Shop) {
  <circle class="disc" r="52"/>
  <g transform="scale(0.7)"><Emblem shop={shop}/></g>
}

// An arrow on each seam of a shortest route from the needle to the sign.
pub view WayHome(shop: Shop) {
  live patches: List<Patch> = [play.game.needle] + route(play.game.needle, play.game.signs.of(shop))

  for i in 1..min(@patches.size, steps_in_sight + 1) {
    (from, to) =
      (viewpoint.camera.center_of(@patches[i - 1]), viewpoint.camera.center_of(@patches[i]))
    heading = (between(from, to, 0.6) - between(from, to, 0.4)).angle().to_degrees().round()

    // The shops' arrows keep to either side of the thread, since their routes often run together.
    lane = if shop == :noodles { -3.4 } else { 3.4 }
    <path
      class="arrow {shop.name}"
      d="M-2.2-2.3 2.8 0-2.2 2.3-1 0Z"
      transform="{letter_at(between(from, to, 0.5))} rotate({heading}) translate(0 {lane})"
    />
  }
}

// The winner's sign, lit up in the middle of the quilt.
pub view Triumph(shop: Shop) {
  <g class="triumph {shop.name}">
    for ring in 0..3 {
      <circle class="wave" r="1000" style.animation-delay="{ring * 800}ms"/>
    }
    <path class="plate" d={outline(viewpoint.camera.frame, border)} stroke-width="16"/>
    <g transform="scale(3)"><Emblem shop={shop}/></g>
  </g>
}
