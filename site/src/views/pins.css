.pin { pointer-events: none; }

path { stroke: #f1f4ff; stroke-linecap: round; }
circle { fill: var(--shop); stroke: var(--night); stroke-width: 0.12; }
.shine { fill: #fff; fill-opacity: 0.85; stroke: none; }
