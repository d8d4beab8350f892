// The wet street that the quilt hangs in. None of it is part of the game.
import random

const width = 1600
const pavement = 690

data Building { x: Int, width: Int, height: Int, windows: Text }

fn skyline(seed: Int, tallest: Int) -> List<Building> {
  var rng = random.new(seed), buildings = List<Building>(), x = 0
  while x < width {
    (columns, floors) = (rng.between(3, 6), rng.between(tallest / 3, tallest))
    var windows = ""
    for pane in 0..columns * floors {
      if rng.chance(0.13) {
        windows.add("M{x + 12 + pane % columns * 18} {pavement - 24 - pane / columns * 24}h8v11h-8")
      }
    }

    buildings.push(Building { x, width: columns * 18 + 14, height: floors * 24 + 16, windows })
    x += columns * 18 + rng.between(16, 30)
  }

  buildings
}

const far_buildings: List<Building> = skyline(3, 24)
const near_buildings: List<Building> = skyline(8, 12)

pub view Street() {
  <svg
    class="scenery"
    viewBox="0 0 {width} {pavement}"
    preserveAspectRatio="xMidYMax slice"
    aria-hidden="true"
  >
    <g class="far"><Buildings buildings={far_buildings}/></g>
    <g class="near"><Buildings buildings={near_buildings}/></g>
  </svg>
  <div class="puddles"></div>
}

view Buildings(buildings: [Building]) {
  for building in buildings key building.x {
    <rect
      x={building.x}
      y={pavement - building.height}
      width={building.width}
      height={building.height}
    />
    <path d={building.windows}/>
  }
}

// Each sheet of rain is one picture that slides down the page, so nothing is painted again.
pub view Rain() {
  <div class="rain" aria-hidden="true">
    <svg>
      <pattern id="drops" width="260" height="400" patternUnits="userSpaceOnUse">
        <path d="M12 20v46M58 230v34M91 110v58M133 320v42M160 30v28M198 180v52M236 290v36M34 340v24M222 70v22"/>
      </pattern>
      <rect width="100%" height="100%" fill="url(#drops)"/>
    </svg>
    <svg class="drizzle"><rect width="100%" height="100%" fill="url(#drops)"/></svg>
  </div>
}
