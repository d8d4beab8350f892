// The needle and its thread.
import math { tau }
import ../geometry/disk { Point, between, scale_at }
import ../state/tracing
import ../state/turn
import ../state/viewpoint
import ./outlines { curve, plot, steps_in_sight }

// A pull's course can be very long, so these are only the stops that are in sight of the needle.
live reached = turn.stitches_sewn.floor().to_int_clamped(0, tracing.course.size - 1)
live first = max(0, @reached - steps_in_sight)

live stops = tracing.course[@first..min(tracing.course.size, @reached + steps_in_sight + 1)].map(
  patch => viewpoint.camera.center_of(patch)
)

fn needle_point() -> Point {
  index = @reached - @first
  next = @stops.get(index + 1) else return @stops[index]
  between(@stops[index], next, turn.stitches_sewn - F64(@reached))
}

// A stitch crosses each seam of the course, and stops short of the letters.
pub view Thread() {
  for i in 1..@stops.size {
    (from, to) = (@stops[i - 1], @stops[i])
    seam = between(from, to, 0.5)
    start = between(from, to, 0.3)
    path = "M{plot(start)}{curve(start, seam, between(from, to, 0.7))}"
    <path class="thread-glow" d={path} stroke-width={44.0 * scale_at(seam)}/>
    <path class="thread" d={path} stroke-width={16.0 * scale_at(seam)}/>
  }
}

pub view Needle() {
  live point = needle_point()
  live size = (0.25 + 0.75 * scale_at(@point)).round_to(3)
  live tilt = (24.0 + 14.0 * (turn.stitches_sewn * tau).sin()).round_to(1)

  <g class="needle" transform="translate({plot(@point)}) scale({@size})">
    <circle class="ring" r="178" pathLength="48"/>
    <g transform="translate(82 140) rotate({@tilt})">
      <path class="shadow" d="M0 0 52-380 70-372Z"/>
      <path
        class="steel"
        d="M0 0C-9-90-15-300-15-385a15 28 0 0 1 30 0C15-300 9-90 0 0ZM0-392a5.5 28 0 0 0 0 56 5.5 28 0 0 0 0-56Z"
      />
      <path
        class="tail"
        d="M0-362C-70-420-120-330-180-370S-250-330-270-290M0-362C50-350 30-290 70-260"
      />
    </g>
  </g>
}
