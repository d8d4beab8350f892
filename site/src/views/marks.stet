// What's drawn over the cloth during a turn.
import ../geometry/disk { scale_at }
import ../rules/tiling { Patch }
import ../state/play
import ../state/tracing
import ../state/turn
import ../state/viewpoint
import ./alphabet { tube_for }
import ./outlines { border, letter_at, outline, standing_at, steps_in_sight }

const sparkle = "M0-30Q3-3 30 0 3 3 0 30-3 3-30 0-3-3 0-30"

pub view Glimmers() {
  for patch in tracing.trace.continuations() key patch.name() {
    <g class="glimmer" data-glimmer={patch.name()}>
      <LitPatch patch={patch}/>
      <g transform={standing_at(viewpoint.camera.center_of(patch))}>
        <path class="sparkle" d={sparkle} transform="translate(135 -125)"/>
        <path class="sparkle late" d={sparkle} transform="translate(-140 110) scale(0.7)"/>
      </g>
    </g>
  }
}

pub view TracedWord() {
  for patch in tracing.trace.path if not turn.spent.has(patch) key patch.name() {
    <g class="traced" data-traced={patch.name()}><LitPatch patch={patch}/></g>
  }
}

pub view WayToPin() {
  for patch in tracing.course[1..min(tracing.course.size, steps_in_sight + 1)] key patch.name() {
    frame = viewpoint.camera.frame_of(patch)
    <path
      class="way"
      data-way={patch.name()}
      d={outline(frame, border)}
      pathLength="40"
      stroke-width={5.0 + 10.0 * scale_at(frame.center())}
    />
  }
}

view LitPatch(patch: Patch) {
  live frame = viewpoint.camera.frame_of(patch)
  live tube = tube_for(play.game.quilt.letter(patch))

  <path
    class="edge"
    d={outline(@frame, border)}
    stroke-width={3.0 + 6.0 * scale_at(@frame.center())}
  />
  <g transform={letter_at(@frame.center())}>
    <path class="glow" d={@tube} stroke-width="4.4"/>
    <path class="glow" d={@tube} stroke-width="2.6"/>
    <path class="tube" d={@tube}/>
  </g>
}
