.scenery, .puddles, .rain { position: fixed; inset: 0; pointer-events: none; }

.scenery {
  z-index: -1;
  width: 100%;
  height: 76%;
  background: linear-gradient(#07051a 5%, #1d0e45 60%, #43155c);
}

.far rect { fill: #110a30; }
.far path { fill: #7c8cff; opacity: 0.22; }
.near rect { fill: #0a0620; }
.near path { fill: var(--gold); opacity: 0.17; }

/* The two signs and the quilt, smeared across the wet pavement. */
.puddles {
  --reach: calc(var(--board) / 2 + min(12rem, (100vw - var(--board)) / 4));
  z-index: -1;
  top: 76%;
  background:
    radial-gradient(8rem 110% at calc(50% - var(--reach)) 0, #ff5a7e77, transparent),
    radial-gradient(8rem 110% at calc(50% + var(--reach)) 0, #3dffb555, transparent),
    radial-gradient(calc(var(--board) * 0.6) 100% at 50% 20%, #7a55ff66, transparent);
  mask:
    repeating-linear-gradient(#000 0 1px, #0002 4px 6px, #000 9px),
    repeating-linear-gradient(178deg, #0000 0 8px, #000 11px, #0000 14px);
}

@media (orientation: portrait) {
  .puddles { opacity: 0.5; }
}

.rain { overflow: hidden; }

.rain svg {
  position: absolute;
  top: -400px;
  left: -20vh;
  width: calc(100% + 40vh);
  max-width: none;
  height: calc(100% + 400px);
  opacity: 0.2;
  transform: skewX(-9deg);
  animation: fall 0.55s linear infinite;
}

.rain .drizzle { margin-left: -70px; opacity: 0.11; animation-duration: 0.9s; }
.rain path { stroke: #c5d3ff; stroke-width: 1.2; stroke-linecap: round; }

@keyframes fall { to { transform: skewX(-9deg) translateY(400px); } }
