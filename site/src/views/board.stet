// The round quilt, in layers, so that what twinkles doesn't have the cloth painted again.
import ./cloth { Cloth }
import ./outlines { extent, radius }

pub view Board() {
  <div class="board">
    <Layer>
      <defs>
        <radialGradient id="mist">
          <stop offset="0.8" stop-color="#4a35b0" stop-opacity="0"/>
          <stop offset="0.96" stop-color="#4a35b0" stop-opacity="0.22"/>
          <stop offset="1" stop-color="#7a62f0" stop-opacity="0.8"/>
        </radialGradient>
      </defs>
      <circle class="backing" r={radius}/>
      <Cloth/>
      <circle fill="url(#mist)" r={radius}/>
      <circle class="hem" r={radius + 16.0}/>
      <circle class="hem-stitches" r={radius + 16.0} pathLength="360"/>
    </Layer>
  </div>
}

view Layer(children: view()) {
  <svg viewBox="{-extent} {-extent} {2.0 * extent} {2.0 * extent}" aria-hidden="true">children()</svg>
}
