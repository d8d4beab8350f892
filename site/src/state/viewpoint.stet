// Which part of the quilt is in the middle of the picture.
import ../geometry/camera { Camera, surroundings }
import ../rules/shops { Signs }
import ../rules/tiling { Patch }
import ./animation { animate, ease, eased_share }

pub var camera = Camera()

// The camera moves on every frame, but this is only worked out again when its anchor changes.
live anchor = @camera.anchor
pub live in_sight = surroundings(@anchor)

pub fn reset() { @camera = Camera() }

// The quilt turns as it slides, to keep each sign on the same side of the page as its shop.
pub fn swing(to: Patch, signs: Signs, share: F64) {
  @camera.approach(to, share)
  @camera.level(signs.noodles, signs.tea, share)
}

// Swings along `way`, however long it is, for this part of an animation.
pub fn haul(way: [Patch], signs: Signs, from: F64, to: F64) {
  @camera.travel(way, ease(from) * F64(way.size), ease(to) * F64(way.size))
  @camera.level(signs.noodles, signs.tea, eased_share(from, to))
}

// Goes straight to where a swing would end, however far off that is.
pub fn jump(to: Patch, signs: Signs) {
  @camera = Camera(anchor: to)
  @camera.level(signs.noodles, signs.tea, 1.0)
}

pub fn glide(to: Patch) {
  if @camera.center_of(to).length() < 1e-6 { return }
  await animate(400ms, (from, done) => @camera.approach(to, eased_share(from, done)))
}
