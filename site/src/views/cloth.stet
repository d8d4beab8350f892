// The patches and their letters.
import ../geometry/camera { Placed }
import ../geometry/disk { Motion, scale_at }
import ../rules/tiling { Patch }
import ../rules/weave { noise_at }
import ../state/play
import ../state/turn
import ../state/viewpoint
import ./alphabet { tube_for }
import ./outlines { Block, border, letter_at, outline, pieces, rough_outline, stitching }

const dye_count = 5

// Patches smaller than these scales are drawn without a letter, and without their needlework.
const smallest_lettered = 0.09
const smallest_stitched = 0.24

data Scrap { key name: Text, patch: Patch, frame: Motion, dye: Int, block: Block }

fn cut(placed: Placed) -> Scrap {
  noise = noise_at(placed.patch)
  Scrap {
    name: placed.patch.name(),
    patch: placed.patch,
    frame: placed.frame,
    dye: noise % dye_count,
    block: Block.all[(noise >> 8) % Block.all.size],
  }
}

// `lettered` has the index and the frame of each scrap that's large enough for its letter.
data Picture { small_fabric: List<Text>, lettered: List<(Int, Motion)> }

// There are hundreds of small patches, so those of each dye share one path.
fn lay_out(scraps: [Scrap], slide: Motion) -> Picture {
  var picture = Picture { small_fabric: List.filled(dye_count, ""), lettered: [] }
  for i, scrap in scraps {
    frame = slide.after(scrap.frame)
    scale = scale_at(frame.center())
    if scale < smallest_lettered {
      picture.small_fabric[scrap.dye].add(rough_outline(frame))
    } else {
      picture.lettered.push((i, frame))
      if scale < smallest_stitched { picture.small_fabric[scrap.dye].add(outline(frame, border)) }
    }
  }

  picture
}

pub view Cloth() {
  live scraps = viewpoint.in_sight.map(cut)
  live picture = lay_out(@scraps, viewpoint.camera.frame)

  for dye, path in @picture.small_fabric key dye { <path class="small dye-{dye}" d={path}/> }
  for (i, frame) in @picture.lettered key @scraps[i].name {
    <LetteredPatch scrap={@scraps[i]} frame={frame}/>
  }
}

view LetteredPatch(scrap: Scrap, frame: Motion) {
  live tube = tube_for(play.game.quilt.letter(scrap.patch))

  scale = scale_at(frame.center()).round_to(2)
  place = letter_at(frame.center())

  <g
    class="dye-{scrap.dye}"
    class.spent={turn.spent.has(scrap.patch)}
    class.relit={play.relit.has(scrap.patch)}
    data-patch={scrap.name}
  >
    if scale_at(frame.center()) >= smallest_stitched {
      edge = outline(frame, border)
      <path class="fabric" d={edge} stroke-width={1.5 + 5.0 * scale}/>
      <path class="glow" d={edge} stroke-width={26.0 * scale}/>
      <path class="pieces" d={pieces(frame, scrap.block)}/>
      <path
        class="stitches"
        d={outline(frame, stitching)}
        pathLength="96"
        stroke-width={4.0 * scale}
      />
      <path class="glow" d={@tube} transform={place} stroke-width="2.8"/>
    }
    <path class="letter" d={@tube} transform={place}/>
  </g>
}
