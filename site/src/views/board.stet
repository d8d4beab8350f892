// The round quilt, in layers, so that what twinkles doesn't have the cloth painted again.
import ../geometry/disk { Point }
import ../rules/game { Ending }
import ../rules/shops { Shop }
import ../rules/tiling { Patch }
import ../state/controls
import ../state/play
import ../state/timer
import ../state/tracing
import ../state/turn
import ../state/viewpoint
import ./cloth { Cloth }
import ./marks { Glimmers, TracedWord, WayToPin }
import ./needle { Needle, Thread }
import ./outlines { extent, radius }
import ./pins { Pin }
import ./signs { HemTag, Sign, Triumph, WayHome }

fn patch_under(event: PointerEvent) -> Patch? {
  across = Point { x: event.x / event.width, y: event.y / event.height }
  viewpoint.camera.patch_at((across * 2.0 - 1.0) * (extent / radius))
}

pub view Board() {
  <div
    class="board"
    role="img"
    aria-label="The quilt"
    on.pointerdown={
      if event.button == 0 and patch_under(event) is some(patch) { controls.press(event.id, patch) }
    }
    on.pointermove={if controls.is_holding(event.id) { controls.drag_over(patch_under(event)) }}
    on.pointerup={controls.release(event.id, patch_under(event))}
    on.pointercancel={controls.release(event.id, none)}
  >
    <Layer>
      <defs>
        <radialGradient id="mist">
          <stop offset="0.8" stop-color="#4a35b0" stop-opacity="0"/>
          <stop offset="0.96" stop-color="#4a35b0" stop-opacity="0.22"/>
          <stop offset="1" stop-color="#7a62f0" stop-opacity="0.8"/>
        </radialGradient>
      </defs>
      <circle class="backing" r={radius}/>
      <Cloth/>
      <circle fill="url(#mist)" r={radius}/>
      <circle class="hem" r={radius + 16.0}/>
      <circle class="hem-stitches" r={radius + 16.0} pathLength="360"/>
    </Layer>
    <Layer>
      <circle
        class="fuse"
        class.urgent={timer.is_urgent}
        r={radius + 16.0}
        transform="rotate(-90)"
        pathLength="1"
        stroke-dasharray="{timer.share_left} 1"
      />
      for shop in Shop.all if play.game.ending != Ending.landed(shop) { <Sign shop={shop}/> }
      <TracedWord/>
      if tracing.is_aimed and not turn.is_pulling { <WayToPin/> }
      if not turn.is_running { <Glimmers/> }
      for shop in Shop.all {
        if play.game.ending is not some(:landed(_)) and not turn.is_pulling {
          <WayHome shop={shop}/>
        }
        <HemTag shop={shop}/>
      }
      <Thread/>
      if play.game.ending is some(:landed(shop)) { <Triumph shop={shop}/> } else { <Needle/> }
      for shop in Shop.all { <Pin shop={shop}/> }
    </Layer>
  </div>
}

view Layer(children: view()) {
  <svg viewBox="{-extent} {-extent} {2.0 * extent} {2.0 * extent}" aria-hidden="true">
    children()
  </svg>
}
