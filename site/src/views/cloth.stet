// The patches and their letters.
import ../geometry/camera { Placed }
import ../geometry/disk { Motion, scale_at }
import ../rules/tiling { Patch }
import ../rules/weave { noise_at }
import ../state/play
import ../state/viewpoint
import ./alphabet { tube_for }
import ./outlines { Block, border, letter_at, outline, pieces, rough_outline, stitching }

const dye_count = 5

// Patches smaller than these scales are drawn without a letter, and without their needlework.
const smallest_lettered = 0.065
const smallest_stitched = 0.14

data Scrap { key name: Text, patch: Patch, frame: Motion, dye: Int, block: Block }

fn cut(placed: Placed) -> Scrap {
  noise = noise_at(placed.patch)
  Scrap {
    name: placed.patch.name(),
    patch: placed.patch,
    frame: placed.frame,
    dye: noise % dye_count,
    block: Block.all[(noise >> 8) % Block.all.size],
  }
}

fn is_lettered(frame: Motion) -> Bool { scale_at(frame.center()) >= smallest_lettered }

// There are hundreds of specks, so those of each dye share one path.
fn specks(scraps: [Scrap], slide: Motion) -> List<Text> {
  var paths: List<Text> = List.filled(dye_count, "")
  for scrap in scraps {
    frame = slide.after(scrap.frame)
    if not is_lettered(frame) { paths[scrap.dye].add(rough_outline(frame)) }
  }

  paths
}

pub view Cloth() {
  live scraps = viewpoint.in_sight.map(cut)

  for dye, path in specks(@scraps, viewpoint.camera.frame) key dye {
    <path class="specks dye-{dye}" d={path}/>
  }
  for scrap in @scraps if is_lettered(viewpoint.camera.frame.after(scrap.frame)) {
    <LetteredPatch scrap={scrap}/>
  }
}

view LetteredPatch(scrap: Scrap) {
  live frame = viewpoint.camera.frame.after(scrap.frame)
  live scale = scale_at(@frame.center()).round_to(3)
  live edge = outline(@frame, border)
  live tube = tube_for(play.game.quilt.letter(scrap.patch))

  <g
    class="patch dye-{scrap.dye}"
    class.spent={play.spent.has(scrap.patch)}
    class.relit={play.relit.has(scrap.patch)}
    data-patch={scrap.name}
  >
    <path class="fabric" d={@edge} stroke-width={1.5 + 5.0 * @scale}/>
    if @scale >= smallest_stitched {
      <path class="glow" d={@edge} stroke-width={26.0 * @scale}/>
      <path class="pieces" d={pieces(@frame, scrap.block)}/>
      <path
        class="stitches"
        d={outline(@frame, stitching)}
        pathLength="96"
        stroke-width={4.0 * @scale}
      />
    }
    <g transform={letter_at(@frame.center())}>
      if @scale >= smallest_stitched { <path class="glow" d={@tube} stroke-width="2.8"/> }
      <path class="letter" d={@tube}/>
    </g>
  </g>
}
