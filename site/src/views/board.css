.board {
  grid-area: board;
  place-self: center;
  position: relative;
  touch-action: none;
  user-select: none;
  -webkit-tap-highlight-color: transparent;
  width: var(--board);
  aspect-ratio: 1;
  background: radial-gradient(closest-side, #6a48ff66 86%, #6a48ff1c 94%, transparent);
}

svg { position: absolute; inset: 0; width: 100%; height: 100%; will-change: transform; }

.backing { fill: #060414; }
.hem { fill: none; stroke: #1a1140; stroke-width: 34; }
.fuse { fill: none; stroke: var(--shop); stroke-width: 13; }
.fuse.urgent { stroke: var(--gold); stroke-width: 22; }
.hem-stitches { fill: none; stroke: #9d8cf0; stroke-width: 4; stroke-dasharray: 1.1 0.9; }
