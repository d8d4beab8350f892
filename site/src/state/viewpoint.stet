// Which part of the quilt is in the middle of the picture.
import ../geometry/camera { Camera, surroundings }

pub var camera = Camera()

// The camera moves on every frame, but this is only worked out again when its anchor changes.
live anchor = @camera.anchor
pub live in_sight = surroundings(@anchor)
