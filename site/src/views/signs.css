path { stroke-linecap: round; stroke-linejoin: round; }

.halo { fill: var(--shop); opacity: 0.12; animation: beckon 1.4s ease-in-out infinite alternate; }
.plate { fill: color-mix(in srgb, var(--shop) 45%, var(--night)); stroke: var(--shop); }
.tube { fill: none; stroke: #fff; stroke-width: 1.2; }
.bulbs { fill: none; stroke: #fff; stroke-dasharray: 0 1; }
.tag { transition: opacity 0.3s; }
.tag.idle { opacity: 0; }
.disc { fill: var(--night); stroke: var(--shop); stroke-width: 6; }
.arrow { fill: var(--shop); stroke: var(--night); stroke-width: 0.9; paint-order: stroke; }

.triumph .plate { fill: color-mix(in srgb, var(--shop) 25%, var(--night)); }
.wave { fill: none; stroke: var(--shop); stroke-width: 40; opacity: 0; animation: spread 2.4s ease-out infinite; }

@keyframes beckon { to { opacity: 0.4; } }
@keyframes spread { from { scale: 0.25; opacity: 0.9; } }
